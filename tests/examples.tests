// Cases that were worked out by hand.

import evidence { Loop, Problem, cluster, different, must_be_same, must_differ, same }
import /test/support/graphs { sets_with_verdict, two_sets }

test "the lightest edge of a contradictory triangle is overruled" {
  found = cluster(3, [same(0, 1, 9), same(1, 2, 4), different(0, 2, 7)])
  expect found.groups == [[0, 1], [2]] and found.group_of == [0, 0, 1]
  expect found.overruled == [1] and found.cost == 4
}

test "a weak different edge gives way" {
  found = cluster(3, [same(0, 1, 9), same(1, 2, 4), different(0, 2, 3)])
  expect found.groups == [[0, 1, 2]] and found.overruled == [2] and found.cost == 3
}

test "nodes with no evidence stay alone" {
  expect cluster(0, []).groups.is_empty()
  expect cluster(4, [same(3, 1, 1), same(0, 2, 0)]).groups == [[0], [1, 3], [2]]
}

test "edges between the same two nodes add up, in either direction" {
  found = cluster(2, [same(0, 1, 3), different(0, 1, 5), same(1, 0, 3)])
  expect found.groups == [[0, 1]] and found.overruled == [1] and found.cost == 5
}

test "evidence that cancels out doesn't join two nodes" {
  found = cluster(2, [same(0, 1, 5), different(0, 1, 5)])
  expect found.groups == [[0], [1]] and found.overruled == [0]
}

test "a node is always the same as itself" {
  found = cluster(1, [same(0, 0, 3), different(0, 0, 5)])
  expect found.groups == [[0]] and found.overruled == [1] and found.cost == 5
}

test "an edge to a node that doesn't exist is refused" {
  node = each(-1, 2, Int.min_value(), Int.max_value())
  expect cluster(2, [same(0, 1, 1), same(0, node, 1)]) fails :unknown_node(1)
  expect cluster(2, [different(node, 0, 0)]) fails :unknown_node(0)
}

test "the weights may add up to the largest Int, and no more" {
  half = Int.max_value() / 2
  expect cluster(2, [same(0, 1, half + 1), different(0, 1, half)]).cost == half
  expect cluster(1, [different(0, 0, Int.max_value())]).cost == Int.max_value()
  expect cluster(2, [same(0, 1, half + 1), different(0, 1, half + 1)]) fails :too_heavy
}

test "an unknown node or too much weight is reported before a contradiction" {
  heavy = same(0, 1, Int.max_value())
  expect cluster(2, [must_differ(0, 0), same(0, 2, 1)]) fails :unknown_node(1)
  expect cluster(2, [must_differ(0, 0), heavy, heavy]) fails :too_heavy
}

test "an absolute judgment outweighs any evidence" {
  heaviest = Int.max_value()
  expect cluster(2, [different(0, 1, heaviest), must_be_same(0, 1)]).groups == [[0, 1]]
  expect cluster(2, [same(0, 1, heaviest), must_differ(0, 1)]).groups == [[0], [1]]
}

test "a must_differ holds between whole groups" {
  found = cluster(4, [same(0, 1, 9), must_be_same(2, 3), same(1, 2, 5), must_differ(0, 3)])
  expect found.groups == [[0, 1], [2, 3]] and found.overruled == [2] and found.cost == 5
}

test "contradictory absolutes are refused with their shortest chain" {
  edges = [
    must_be_same(0, 1),
    must_be_same(1, 2),
    must_be_same(2, 3),
    must_be_same(3, 1),
    same(0, 3, 9),
    must_differ(0, 3),
  ]

  expect cluster(4, edges) fails :contradiction(Loop { edge: 5, chain: [0, 3], nodes: [0, 1, 3] })
}

test "a node can't differ from itself" {
  expect cluster(2, [must_differ(1, 1)]) fails :contradiction(Loop {
    edge: 0,
    chain: [],
    nodes: [1],
  })

  expect cluster(1, [must_be_same(0, 0)]).groups == [[0]]
}

test "a refusal says what's wrong" {
  contradiction = Problem.contradiction(Loop { edge: 5, chain: [0, 3], nodes: [0, 1, 3] })
  expect "{contradiction}"
    == "edge 5 says that two nodes must differ, but they must be the same: 0 = 1 = 3"
  expect "{Problem.unknown_node(2)}" == "edge 2 names a node that doesn't exist"
  expect "{Problem.too_heavy}" == "the weights add up to more than 9223372036854775807"
}

// Greedy merges put 0 with 1, and then 2 and 3 with each other but not with them, at a cost of 12.
test "a node moves out of the group that it was first merged into" {
  edges = [same(0, 1, 10), same(2, 3, 9), same(1, 2, 6), same(1, 3, 6), different(0, 2, 20)]
  found = cluster(4, edges)
  expect found.groups == [[0], [1, 2, 3]] and found.cost == 10
}

test "nodes that must be the same move together" {
  edges = [same(0, 1, 10), same(2, 3, 9), same(1, 2, 6), same(4, 3, 6), different(0, 2, 20)]
  found = cluster(5, edges + [must_be_same(1, 4)])
  expect found.groups == [[0], [1, 2, 3, 4]] and found.cost == 10
}

test "a move that would be cheaper isn't made if it breaks a must_differ" {
  edges = [same(0, 1, 10), same(2, 3, 9), same(1, 2, 6), same(1, 3, 6), must_differ(1, 3)]
  found = cluster(4, edges)
  expect found.groups == [[0, 1], [2, 3]] and found.cost == 12
}

test "a verdict parts two sets of duplicates at their false match" {
  found = cluster(6, sets_with_verdict())
  expect found.groups == [[0, 1, 2], [3, 4, 5]] and found.cost == 95
}

test "a verdict parts two sets though one has a match elsewhere that outweighs it" {
  found = cluster(7, sets_with_verdict(weight: 50) + [same(each(0..6), 6, 200)])
  expect found.groups.size == 2 and found.cost == 95
}

test "a verdict parts two sets though it's on a record that's only tied to one" {
  found = cluster(7, two_sets(90) + [same(0, 3, 95), must_be_same(5, 6), must_differ(1, 6)])
  expect found.groups == [[0, 1, 2], [3, 4, 5, 6]] and found.cost == 95
  expect found.loops == [Loop { edge: 6, chain: [0, 8, 7, 4], nodes: [0, 1, 6, 5, 3] }]
}

// 0 and 4 are only connected through 1, which moves.
test "a group is split when the node that held it together leaves" {
  edges = [
    same(0, 1, 10),
    same(4, 1, 10),
    same(2, 3, 30),
    same(3, 5, 30),
    same(1, 2, 8),
    same(1, 3, 8),
    same(1, 5, 8),
    different(0, 2, 50),
    different(4, 2, 50),
  ]

  found = cluster(6, edges)
  expect found.groups == [[0], [1, 2, 3, 5], [4]] and found.cost == 20
}

// 0 is drawn to 4, but can't join it until 1 has left.
test "groups are joined again after a move" {
  edges = [
    same(0, 1, 10),
    same(2, 3, 9),
    same(1, 2, 6),
    same(1, 3, 6),
    different(0, 2, 20),
    same(0, 6, 5),
    same(4, 5, 5),
    same(0, 4, 1),
    must_differ(1, 5),
  ]

  found = cluster(7, edges)
  expect found.groups == [[0, 4, 5, 6], [1, 2, 3]] and found.cost == 10
}

test "an overruled different edge is shown with the shortest chain of same edges" {
  edges = [same(0, 1, 9), same(1, 2, 9), same(2, 3, 9), same(3, 1, 9), different(3, 0, 2)]
  expect cluster(4, edges).loops == [Loop { edge: 4, chain: [3, 0], nodes: [3, 1, 0] }]
}

test "an overruled same edge is shown with the edge that kept its ends apart" {
  edges = [same(0, 1, 9), must_be_same(2, 3), same(1, 2, 5), must_differ(0, 3)]
  expect cluster(4, edges).loops == [Loop { edge: 2, chain: [0, 3, 1], nodes: [1, 0, 3, 2] }]
}

// The chain 0, 3, 2, 5 is shorter, but its three "different" edges contradict nothing.
test "a loop crosses between two groups only once" {
  edges = [
    same(0, 5, 1),
    different(0, 3, 9),
    different(3, 2, 9),
    different(2, 5, 9),
    must_be_same(0, 1),
    must_be_same(1, 6),
    must_be_same(6, 2),
    must_be_same(3, 4),
    must_be_same(4, 7),
    must_be_same(7, 5),
  ]

  [shown] = cluster(8, edges).loops else panic("one edge is overruled")
  expect shown.chain.size == 4 and shown.chain.count(at => edges[at].judgment is :different(_)) == 1
}

test "max_loops keeps the loops of the heaviest edges, and changes nothing else" {
  edges = [different(0, 0, 3), different(1, 1, 8), different(2, 2, 3), different(3, 3, 5)]
  expect cluster(4, edges).loops.map(shown => shown.edge) == [1, 3, 0, 2]
  expect cluster(4, edges, max_loops: 2).loops.map(shown => shown.edge) == [1, 3]

  found = cluster(4, edges, max_loops: 0)
  expect found.loops.is_empty() and found.overruled == [0, 1, 2, 3] and found.cost == 19
}

test "there are at most 100 loops unless more are asked for" {
  edges = List.filled(101, different(0, 0, 1))
  expect cluster(1, edges).loops.size == 100 and cluster(1, edges, edges.size).loops.size == 101
}
