fn same(a: Int, b: Int, weight: Size) -> Edge { Edge { a, b, judgment: :same(weight) } }
fn must_differ(a: Int, b: Int) -> Edge { Edge { a, b, judgment: :must_differ } }

fn settled(edges: [Edge], take group_of: List<Size>, reach: Size) -> List<Size> {
  _ = move_nodes(link_nodes(group_of.size, edges), edit group_of, Effort { reach, patience: 8 })
  group_of
}

// 0 leaves 2 and 3 for 1. Then those two are drawn to 4 and 5, but neither would go alone.
const deserted: List<Edge> = [
  same(0, 1, 20),
  must_differ(1, 2),
  same(0, 2, 5),
  same(2, 3, 9),
  same(4, 5, 9),
  same(3, 4, 1),
]

test "a piece next to a move joins another group, if it's in reach" {
  expect settled(deserted, [0, 1, 0, 0, 2, 2], reach: 7) == [1, 1, 2, 2, 2, 2]
  expect settled(deserted, [0, 1, 0, 0, 2, 2], reach: 6) == [1, 1, 0, 0, 2, 2]
}

test "a piece doesn't join a group that one of its nodes is barred from" {
  group_of = settled(deserted + [must_differ(2, 5)], [0, 1, 0, 0, 2, 2], reach: 99)
  expect group_of[2] == group_of[3] and group_of[3] != group_of[4]
}

test "a group is split as soon as the node that held it together leaves" {
  edges = [same(0, 1, 20), same(0, 2, 5), same(0, 3, 5), must_differ(1, 2), must_differ(1, 3)]
  group_of = settled(edges, [0, 1, 0, 0], reach: 99)
  expect group_of[0] == group_of[1] and Set.of(group_of).size == 3
}
