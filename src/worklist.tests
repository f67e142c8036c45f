fn Worklist.next_node(edit self) -> Size? {
  job = try @next()
  expect not job.is_for_piece
  job.node
}

test "small nodes go before a hub, and nodes of about the same size take turns" {
  var waiting = Worklist([1000, 5, 0, 100], reach: 0)
  waiting.wake(1)
  expect waiting.next_node() == 1
  waiting.wake(1)
  expect waiting.next_node() == 2 and waiting.next_node() == 1 and waiting.next_node() == 3
  waiting.wake(2)
  expect waiting.next_node() == 2 and waiting.next_node() == 0 and waiting.next_node() is none
}

test "a woken node's piece comes after small nodes and before a hub, unless it's dropped" {
  var waiting = Worklist([1000, 5, 5], reach: 20)
  for node in 0..3 { waiting.wake(node) }
  waiting.drop_pieces([2])
  expect waiting.next_node() == 1 and waiting.next_node() == 2
  expect waiting.next() == Job { node: 1, is_for_piece: true }
  expect waiting.next_node() == 0 and waiting.next() is none
}
