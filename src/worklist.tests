fn Worklist.next_node(edit self) -> Size? {
  job = try @next()
  expect not job.is_for_piece
  job.node
}

test "small nodes go before a hub, and nodes of about the same size take turns" {
  var waiting = Worklist([1000, 5, 0, 100], Effort { reach: 0, patience: 8 })
  waiting.wake(1)
  expect waiting.next_node() == 1
  waiting.wake(1)
  expect waiting.next_node() == 2 and waiting.next_node() == 1 and waiting.next_node() == 3
  waiting.wake(2)
  expect waiting.next_node() == 2 and waiting.next_node() == 0 and waiting.next_node() is none
}

test "a woken node's piece comes after small nodes and before a hub, unless it's dropped" {
  var waiting = Worklist([1000, 5, 5], Effort { reach: 20, patience: 8 })
  for node in 0..3 { waiting.wake(node) }
  waiting.drop_pieces([2])
  expect waiting.next_node() == 1 and waiting.next_node() == 2
  expect waiting.next() == Job { node: 1, is_for_piece: true }
  expect waiting.next_node() == 0 and waiting.next() is none
}

test "a hub is restless once it has used up its patience, and a smaller node never is" {
  var waiting = Worklist([32, 31], Effort { reach: 99, patience: 2 })
  for node in [0, 1, 0, 1] {
    expect not waiting.is_restless(node)
    waiting.count_move(node)
  }

  expect waiting.is_restless(0) and not waiting.is_restless(1)
}
