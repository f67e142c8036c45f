const triangle: List<Edge> = [
  Edge { a: 0, b: 1, judgment: :same(9) },
  Edge { a: 1, b: 2, judgment: :same(4) },
  Edge { a: 0, b: 2, judgment: :different(7) },
]

test "a same edge is overruled between groups, and a different edge inside one" {
  expect find_overruled(triangle, [0, 0, 0]) == Overruled { edges: [2], cost: 7 }
  expect find_overruled(triangle, [0, 0, 1]) == Overruled { edges: [1], cost: 4 }
  expect find_overruled(triangle, [0, 1, 2]) == Overruled { edges: [0, 1], cost: 13 }
  expect find_overruled(triangle, [0, 1, 0]) == Overruled { edges: [0, 1, 2], cost: 20 }
}

test "an edge that weighs nothing is never overruled" (is_together: Bool) {
  edges = [Edge { a: 0, b: 1, judgment: :same(0) }, Edge { a: 0, b: 1, judgment: :different(0) }]
  expect find_overruled(edges, [0, if is_together { 0 } else { 1 }]).edges.is_empty()
}

test "each node is listed under its group" {
  expect list_members([0, 1, 0, 2, 1]) == [[0, 2], [1, 4], [3]]
  expect list_members([]).is_empty()
}
