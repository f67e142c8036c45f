// What a rerun refuses, and in what order, worked out by hand.

import evidence { Edge, IdProblem, Loop, must_be_same, must_differ, recluster, same }

test "bad ids are refused in order, and ahead of a contradiction" {
  edges = [must_be_same(0, 1), must_differ(0, 1)]
  expect recluster(3, edges, [0, 0], -1) fails :wrong_entry_count
  expect recluster(3, edges, [-1, 0, 0], Int.max_value() - 2) fails :bad_next_id
  expect recluster(3, edges, [none, 5, -1], 5) fails :bad_earlier_id(1)
  expect recluster(3, edges, [0, 0, 0], Int.max_value() - 3) fails :contradiction(Loop {
    edge: 1,
    chain: [0],
    nodes: [0, 1],
  })
}

test "bad edges are refused too, but after bad ids" {
  edges = [same(0, 1, Int.max_value()), same(0, 1, 1)]
  expect recluster(1, edges, [0, 0], 1) fails :wrong_entry_count
  expect recluster(1, edges, [none], each(-1, Int.min_value(), Int.max_value())) fails :bad_next_id
  expect recluster(1, edges, [each(-1, Int.min_value(), 1)], 1) fails :bad_earlier_id(0)
  expect recluster(1, edges, [0], 1) fails :unknown_node(0)
  expect recluster(2, edges, [0, 0], 1) fails :too_heavy
}

test "the first master that isn't a node is refused, after bad ids and ahead of bad edges" {
  edges = [must_be_same(0, 1), must_differ(0, 1)]
  expect recluster(3, edges, [0, 0, 0], 1, masters: [1, 3, -1]) fails :unknown_master(3)
  expect recluster(3, edges, [0, 0, 0], 1, masters: [-1, 3]) fails :unknown_master(-1)
  expect recluster(3, edges, [0, 0], 1, masters: [3]) fails :wrong_entry_count
  expect recluster(3, edges, [0, 0, 0], -1, masters: [3]) fails :bad_next_id
  expect recluster(3, edges, [0, 5, 0], 1, masters: [3]) fails :bad_earlier_id(1)
  expect recluster(0, edges, [], 0, masters: [0]) fails :unknown_master(0)
  expect recluster(3, edges, [0, 0, 0], 1, masters: [2]) fails :contradiction(Loop {
    edge: 1,
    chain: [0],
    nodes: [0, 1],
  })
}

test "a refusal has its chain, though no loops are asked for" {
  ties: List<Edge> = [must_be_same(0, 1), must_be_same(1, 2)]
  edges = ties + [must_differ(0, 3), must_differ(2, 0), must_differ(0, 1)]
  expect recluster(4, edges, [0, 0, 1, 1], 2, max_loops: 0) fails :contradiction(shown)
    and shown == Loop { edge: 3, chain: [1, 0], nodes: [2, 1, 0] }
}

test "the next unused id may reach the largest Int" {
  top = Int.max_value()
  found = recluster(2, [], [none, none], top - 2)
  expect found.ids == [top - 2, top - 1] and found.next_id == top
  expect recluster(0, [], [], top).next_id == top
  expect recluster(2, [], found.node_ids(), top) fails :bad_next_id
}

test "a refusal of ids says what's wrong" {
  expect "{IdProblem.wrong_entry_count}" == "there has to be one earlier id, or none, for each node"
  expect "{IdProblem.bad_next_id}"
    == "the next unused id is negative, or leaves no room for an id for each node"
  expect "{IdProblem.bad_earlier_id(4)}"
    == "node 4's id is negative, or isn't below the next unused id"
  expect "{IdProblem.unknown_master(-1)}" == "master -1 isn't one of the nodes"
}
