// Reruns that were worked out by hand.

import evidence {
  IdProblem, Loop, Reclustering, cluster, different, must_be_same, must_differ, recluster, same,
}
import /test/support/graphs { scored_edges, sets_with_verdict, two_sets }

// Each change as (node, from, to).
fn changes(found: Reclustering) -> List<(Size, Int, Int)> {
  found.changed.map(change => (change.node, change.from, change.to))
}

// Each retirement as (id, successor).
fn retirements(found: Reclustering) -> List<(Int, Int)> {
  found.retired.map(retired => (retired.id, retired.successor))
}

test "a first run numbers the plain call's groups from the next unused id" {
  edges = [same(0, 1, 90), same(1, 2, 40), different(0, 2, 70), must_be_same(2, 3)]
  found = recluster(5, edges, [none, none, none, none, none], 20)
  expect found.clustering == cluster(5, edges)
  expect found.ids == [20, 21, 22] and found.next_id == 23
  expect found.node_ids() == [20, 20, 21, 21, 22]
  expect changes(found) == []
  expect found.created == [20, 21, 22] and retirements(found) == []
}

test "a verdict splits a group" {
  edges = [same(0, 1, 90), same(1, 2, 40), same(3, 4, 50), must_differ(0, 2)]
  found = recluster(5, edges, [7, 7, 7, 3, 3], 10)
  expect found.clustering.groups == [[0, 1], [2], [3, 4]] and found.clustering.cost == 40
  expect found.ids == [7, 10, 3] and found.next_id == 11
  expect changes(found) == [(2, 7, 10)]
  expect found.created == [10] and retirements(found) == []
  expect recluster(5, edges, [7, 7, 10, 3, 3], 11)
    == Reclustering { ..found, changed: [], created: [] }
}

test "groups merge, and new records arrive" {
  found = recluster(5, [same(0, 1, 20), same(1, 2, 30), same(2, 3, 10)], [2, 5, 5, none, none], 9)
  expect found.clustering.groups == [[0, 1, 2, 3], [4]] and found.clustering.cost == 0
  expect found.ids == [5, 9] and found.next_id == 10
  expect changes(found) == [(0, 2, 5)]
  expect found.created == [9] and retirements(found) == [(2, 5)]
}

fn rerun_triangle(first_weight: Size, earlier: [Int?]) -> Reclustering {
  edges = [same(0, 1, first_weight), same(1, 2, 50), different(0, 2, 80), same(3, 4, 5)]
  found = recluster(5, edges, earlier, 7)
  expect found.ids == [4, 6, 1] and found.clustering.cost == 50 and found.next_id == 7
  expect found.created == [] and retirements(found) == [(2, 1)]
  found
}

test "a tie stays as it was, though another island improves" {
  right = rerun_triangle(50, [4, 6, 6, 1, 2])
  expect right.clustering.groups == [[0], [1, 2], [3, 4]] and changes(right) == [(4, 2, 1)]

  left = rerun_triangle(50, [4, 4, 6, 1, 2])
  expect left.clustering.groups == [[0, 1], [2], [3, 4]] and changes(left) == [(4, 2, 1)]

  tipped = rerun_triangle(51, [4, 6, 6, 1, 2])
  expect tipped.clustering.groups == [[0, 1], [2], [3, 4]]
  expect changes(tipped) == [(1, 6, 4), (4, 2, 1)]
}

test "a tie stays as it was, though its own island gets a record or a verdict" {
  edges = [same(0, 1, 50), same(1, 2, 50), different(0, 2, 80), different(2, 3, 1), same(3, 4, 5)]
  expect recluster(5, edges, [4, 6, 6, 1, none], 7).node_ids() == [4, 6, 6, 1, 1]
  expect recluster(5, edges + [must_be_same(3, 4)], [4, 6, 6, 1, 2], 7).node_ids()
    == [4, 6, 6, 1, 1]
  expect recluster(5, edges + [must_differ(3, 4)], [4, 6, 6, 1, 1], 7).node_ids() == [4, 6, 6, 1, 7]
}

test "a group whose evidence now cancels out stays together" {
  expect recluster(2, [same(0, 1, 5), different(0, 1, 5)], [3, 3], 4).ids == [3]
}

// Only the plain call's groups mend 0 to 3, and those would also part 4 from 5.
test "an edge of weight 0 doesn't make two islands one" {
  edges = [
    same(0, 1, 50),
    same(2, 3, 50),
    same(1, 2, 10),
    different(0, 3, 30),
    same(4, 5, 5),
    different(4, 5, 5),
    each(same(3, 4, 0), different(3, 4, 0)),
  ]

  expect recluster(6, edges, [0, 0, 0, 0, 1, 1], 2).node_ids() == [0, 0, 2, 2, 1, 1]
}

test "an old mistake that no single move mends doesn't stick" {
  found = recluster(6, two_sets(50) + [same(2, 3, 10), different(0, 5, 30)], [1, 1, 1, 1, 1, 1], 2)
  expect found.clustering.groups == [[0, 1, 2], [3, 4, 5]] and found.clustering.cost == 10
  expect found.ids == [1, 2] and found.next_id == 3
  expect changes(found) == [(3, 1, 2), (4, 1, 2), (5, 1, 2)]
  expect found.created == [2] and retirements(found) == []
}

test "a group that has come apart leaves its id to its larger piece" {
  huge = 1_000_000_000_000
  found = recluster(3, [same(0, 1, 0), same(1, 2, 5)], [huge, huge, huge], huge + 5)
  expect found.clustering.groups == [[0], [1, 2]] and found.clustering.cost == 0
  expect found.ids == [huge + 5, huge] and found.next_id == huge + 6
  expect changes(found) == [(0, huge, huge + 5)]
  expect found.created == [huge + 5] and retirements(found) == []
}

test "an absolute joins two equal groups under the lower id" {
  edges = [same(0, 1, 10), same(2, 3, 10), must_be_same(1, 2), different(0, 3, 4)]
  found = recluster(4, edges, [9, 9, 4, 4], 10)
  expect found.clustering.groups == [[0, 1, 2, 3]] and found.clustering.cost == 4
  expect found.ids == [4] and found.next_id == 10
  expect changes(found) == [(0, 9, 4), (1, 9, 4)]
  expect found.created == [] and retirements(found) == [(9, 4)]
}

test "an id that loses its best group goes to its next best" {
  edges = List.filled_by(4, node => same(node, node + 1, 1))
  found = recluster(6, edges, [8, 8, 8, 2, 2, 2], 9)
  expect found.ids == [8, 2] and changes(found) == [(3, 2, 8), (4, 2, 8)]
  expect found.created == [] and retirements(found) == []
}

test "a retired id's successor has most of its nodes, or on a tie is listed first" {
  edges = [0, 1, 2, 3, 5, 6, 7, 8, 9].map(node => same(node, node + 1, 1))
  found = recluster(11, edges, [9, 9, 9, 1, 2, 8, 8, 8, 1, 2, 2], 10)
  expect found.ids == [9, 8] and retirements(found) == [(1, 9), (2, 8)]
}

test "bad ids are refused in order, and ahead of a contradiction" {
  edges = [must_be_same(0, 1), must_differ(0, 1)]
  expect recluster(3, edges, [0, 0], -1) fails :wrong_entry_count
  expect recluster(3, edges, [-1, 0, 0], Int.max_value() - 2) fails :bad_next_id
  expect recluster(3, edges, [none, 5, -1], 5) fails :bad_earlier_id(1)
  expect recluster(3, edges, [0, 0, 0], Int.max_value() - 3) fails :contradiction(Loop {
    edge: 1,
    chain: [0],
    nodes: [0, 1],
  })
}

test "bad edges are refused too, but after bad ids" {
  edges = [same(0, 1, Int.max_value()), same(0, 1, 1)]
  expect recluster(1, edges, [0, 0], 1) fails :wrong_entry_count
  expect recluster(1, edges, [none], each(-1, Int.min_value(), Int.max_value())) fails :bad_next_id
  expect recluster(1, edges, [each(-1, Int.min_value(), 1)], 1) fails :bad_earlier_id(0)
  expect recluster(1, edges, [0], 1) fails :unknown_node(0)
  expect recluster(2, edges, [0, 0], 1) fails :too_heavy
}

test "the next unused id may reach the largest Int" {
  top = Int.max_value()
  found = recluster(2, [], [none, none], top - 2)
  expect found.ids == [top - 2, top - 1] and found.next_id == top
  expect recluster(0, [], [], top).next_id == top
  expect recluster(2, [], found.node_ids(), top) fails :bad_next_id
}

test "a refusal of ids says what's wrong" {
  expect "{IdProblem.wrong_entry_count}" == "there has to be one earlier id, or none, for each node"
  expect "{IdProblem.bad_next_id}"
    == "the next unused id is negative, or leaves no room for an id for each node"
  expect "{IdProblem.bad_earlier_id(4)}"
    == "node 4's id is negative, or isn't below the next unused id"
  expect "{IdProblem.unknown_master(-1)}" == "master -1 isn't one of the nodes"
}

test "an id follows its master when a verdict parts it from its duplicates" {
  edges = [same(0, 1, 90), same(1, 2, 40), must_differ(0, 2)]
  found = recluster(3, edges, [7, 7, 7], 10, masters: [2])
  expect found.clustering.groups == [[0, 1], [2]] and found.clustering.cost == 40
  expect found.ids == [10, 7] and found.next_id == 11
  expect changes(found) == [(0, 7, 10), (1, 7, 10)]
  expect found.created == [10] and retirements(found) == []
  expect recluster(3, edges, [7, 7, 7], 10, masters: []).ids == [7, 10]
}

fn rerun_merge(masters: [Int]) -> Reclustering {
  found = recluster(3, [same(0, 1, 20), same(1, 2, 30)], [2, 5, 5], 9, masters: masters)
  expect found.clustering.groups == [[0, 1, 2]] and found.clustering.cost == 0
  expect found.next_id == 9 and found.created == []
  found
}

test "a larger group that joins a master takes its id" {
  found = rerun_merge([0])
  expect found.ids == [2] and changes(found) == [(1, 5, 2), (2, 5, 2)]
  expect retirements(found) == [(5, 2)]
}

test "the first of a group's masters decides, and listing one again changes nothing" {
  found = rerun_merge([2, 0])
  expect found.ids == [5] and changes(found) == [(0, 2, 5)] and retirements(found) == [(2, 5)]
  expect rerun_merge([0, 2, 0]) == rerun_merge([0])
}

fn rerun_move(masters: [Int]) -> Reclustering {
  edges = [same(0, 1, 10), same(2, 3, 10), same(3, 4, 10)]
  found = recluster(5, edges, [1, 1, 1, 6, 6], 8, masters: masters)
  expect found.clustering.groups == [[0, 1], [2, 3, 4]] and found.clustering.cost == 0
  found
}

test "a master that moves to another group takes its id along" {
  found = rerun_move([2])
  expect found.ids == [8, 1] and found.next_id == 9
  expect changes(found) == [(0, 1, 8), (1, 1, 8), (3, 6, 1), (4, 6, 1)]
  expect found.created == [8] and retirements(found) == [(6, 1)]
}

test "an outranked master's id is left for others" {
  found = rerun_move([3, 2])
  expect found.ids == [1, 6] and found.next_id == 8
  expect changes(found) == [(2, 1, 6)]
  expect found.created == [] and retirements(found) == []
}

test "a master that's a new node is passed over" {
  found = recluster(4, [same(0, 1, 20), same(1, 2, 30)], [none, 3, 4, none], 5, masters: [0, 3, 2])
  expect found.clustering.groups == [[0, 1, 2], [3]] and found.clustering.cost == 0
  expect found.ids == [4, 5] and found.next_id == 6
  expect changes(found) == [(1, 3, 4)]
  expect found.created == [5] and retirements(found) == [(3, 4)]
}

test "of two parted masters that had one id, the first keeps it and the other is passed over" {
  expect rerun_move([2, 0]).ids == [8, 1]
  expect rerun_move([0, 2]).ids == [1, 6]

  edges = [same(1, 2, 10), same(2, 3, 10), same(3, 4, 10)]
  expect recluster(5, edges, [1, 1, 6, 6, 7], 8, masters: [0, 1, 4]).ids == [1, 7]
}

test "a master decides its retired id's successor, even if it didn't decide its group's id" {
  edges = [same(0, 1, 10), same(2, 3, 10), same(3, 4, 10)]
  found = recluster(5, edges, [1, 5, 5, 5, 2], 8, masters: [0, 4, 1])
  expect found.ids == [1, 2] and retirements(found) == [(5, 1)]
}

fn successor_with(masters: [Int]) -> Int {
  edges = [same(0, 1, 9), same(2, 3, 9), same(3, 4, 9)]
  found = recluster(5, edges, [1, 2, 2, 2, 3], 4, masters: masters)
  expect found.clustering.groups == [[0, 1], [2, 3, 4]] and found.clustering.cost == 0
  expect found.ids == [1, 3] and found.next_id == 4 and found.created == []
  expect changes(found) == [(1, 2, 1), (2, 2, 3), (3, 2, 3)]
  [(2, successor)] = retirements(found) else panic("just id 2 is retired")
  successor
}

test "a retired id leads to the first master that had it, and not to its stray duplicates" {
  expect successor_with([0, 1, 4]) == 1 and successor_with([0, 4, 1, 2]) == 1
  expect successor_with([0, 4, 2, 1]) == 3 and successor_with([0, 4]) == 3
}

test "the first master that isn't a node is refused, after bad ids and ahead of bad edges" {
  edges = [must_be_same(0, 1), must_differ(0, 1)]
  expect recluster(3, edges, [0, 0, 0], 1, masters: [1, 3, -1]) fails :unknown_master(3)
  expect recluster(3, edges, [0, 0, 0], 1, masters: [-1, 3]) fails :unknown_master(-1)
  expect recluster(3, edges, [0, 0], 1, masters: [3]) fails :wrong_entry_count
  expect recluster(3, edges, [0, 0, 0], -1, masters: [3]) fails :bad_next_id
  expect recluster(3, edges, [0, 5, 0], 1, masters: [3]) fails :bad_earlier_id(1)
  expect recluster(0, edges, [], 0, masters: [0]) fails :unknown_master(0)
  expect recluster(3, edges, [0, 0, 0], 1, masters: [2]) fails :contradiction(Loop {
    edge: 1,
    chain: [0],
    nodes: [0, 1],
  })
}

test "a result that's fed back with its edges reversed only changes to cost less" {
  edges = scored_edges([
    (0, 1, 4),
    (0, 3, 4),
    (0, 4, -3),
    (0, 6, 5),
    (1, 2, -4),
    (1, 7, 3),
    (2, 4, 5),
    (2, 6, 5),
    (3, 6, -5),
    (3, 7, -5),
  ])

  first = recluster(8, edges, List.filled(8, none), 0)
  unchanged = Reclustering { ..first, created: [] }
  expect recluster(8, edges, first.node_ids(), first.next_id) == unchanged

  reversed = recluster(8, edges.reversed(), first.node_ids(), first.next_id)
  expect reversed.node_ids() == first.node_ids() or reversed.clustering.cost < first.clustering.cost
}

test "a gain elsewhere on their island doesn't spoil right groups" {
  right = scored_edges([(0, 1, -3), (0, 3, 7), (1, 2, -8), (1, 3, 8), (2, 3, 7)])
  wrong = scored_edges([(4, 5, 90), (6, 7, 90), (5, 6, 10), (4, 7, -50)])
  found = recluster(8, right + wrong + [different(2, 4, 1)], [0, 1, 0, 0, 2, 2, 2, 2], 3)
  expect found.clustering.groups == [[0, 2, 3], [1], [4, 5], [6, 7]] and found.clustering.cost == 18
  expect found.ids == [0, 1, 2, 3] and found.next_id == 4
  expect changes(found) == [(6, 2, 3), (7, 2, 3)]
  expect found.created == [3] and retirements(found) == []
}

test "a verdict parts two sets that were one group, or that had one record pushed out" {
  found = recluster(6, sets_with_verdict(), [0, 0, 0, 0, 0, 0], 1)
  expect found.clustering.groups == [[0, 1, 2], [3, 4, 5]] and found.clustering.cost == 95
  expect found.ids == [0, 1] and found.next_id == 2
  expect changes(found) == [(3, 0, 1), (4, 0, 1), (5, 0, 1)]
  expect found.created == [1] and retirements(found) == []
  expect recluster(6, sets_with_verdict(), [0, 0, 0, 0, 0, 1], 2)
    == Reclustering { ..found, changed: found.changed.first_items(2), created: [] }
}

test "a gain elsewhere on their island doesn't spoil groups that a verdict has parted" {
  edges = sets_with_verdict()
    + sets_with_verdict(weight: 900, false_weight: 10, first: 6)
    + [different(2, 8, 1)]
  found = recluster(12, edges, [0, 0, 0, 1, 1, 1, 2, 2, 2, 2, 2, 3], 4)
  expect found.clustering.groups == [[0, 1, 2], [3, 4, 5], [6, 7, 8], [9, 10, 11]]
  expect found.clustering.cost == 105 and found.ids == [0, 1, 2, 3] and found.next_id == 4
  expect changes(found) == [(9, 2, 3), (10, 2, 3)]
  expect found.created == [] and retirements(found) == []
}
