// Which groups a rerun keeps and which it changes, worked out by hand.

import evidence { Loop, Reclustering, different, must_be_same, must_differ, recluster, same }
import /test/support/graphs { scored_edges, sets_with_verdict, two_sets }
import ./reports { changes, retirements }

test "a verdict splits a group" {
  edges = [same(0, 1, 90), same(1, 2, 40), same(3, 4, 50), must_differ(0, 2)]
  found = recluster(5, edges, [7, 7, 7, 3, 3], 10)
  expect found.clustering.groups == [[0, 1], [2], [3, 4]] and found.clustering.cost == 40
  expect found.ids == [7, 10, 3] and found.next_id == 11
  expect changes(found) == [(2, 7, 10)]
  expect found.created == [10] and retirements(found) == []
  expect recluster(5, edges, [7, 7, 10, 3, 3], 11)
    == Reclustering { ..found, changed: [], created: [] }
}

test "a verdict parts two sets that were one group, or that had one record pushed out" {
  found = recluster(6, sets_with_verdict(), [0, 0, 0, 0, 0, 0], 1)
  expect found.clustering.groups == [[0, 1, 2], [3, 4, 5]] and found.clustering.cost == 95
  expect found.ids == [0, 1] and found.next_id == 2
  expect changes(found) == [(3, 0, 1), (4, 0, 1), (5, 0, 1)]
  expect found.created == [1] and retirements(found) == []
  expect recluster(6, sets_with_verdict(), [0, 0, 0, 0, 0, 1], 2)
    == Reclustering { ..found, changed: found.changed.first_items(2), created: [] }
}

test "groups merge, and new records arrive" {
  found = recluster(5, [same(0, 1, 20), same(1, 2, 30), same(2, 3, 10)], [2, 5, 5, none, none], 9)
  expect found.clustering.groups == [[0, 1, 2, 3], [4]] and found.clustering.cost == 0
  expect found.ids == [5, 9] and found.next_id == 10
  expect changes(found) == [(0, 2, 5)]
  expect found.created == [9] and retirements(found) == [(2, 5)]
}

test "a new record that's tied to two old groups takes a node from one to the other" {
  edges = [
    same(0, 1, 9),
    same(2, 3, 9),
    different(1, 3, 20),
    must_be_same(4, 0),
    must_be_same(4, 2),
  ]
  found = recluster(5, edges, [5, 5, 3, 3, none], 6)
  expect found.clustering.groups == [[0, 1, 2, 4], [3]] and found.clustering.cost == 9
  expect found.clustering.loops == [Loop { edge: 1, chain: [4, 3, 0, 2], nodes: [2, 4, 0, 1, 3] }]
  expect found.ids == [5, 3] and found.next_id == 6
  expect changes(found) == [(2, 3, 5)]
  expect found.created == [] and retirements(found) == []
}

test "an old mistake that no single move mends doesn't stick" {
  found = recluster(6, two_sets(50) + [same(2, 3, 10), different(0, 5, 30)], [1, 1, 1, 1, 1, 1], 2)
  expect found.clustering.groups == [[0, 1, 2], [3, 4, 5]] and found.clustering.cost == 10
  expect found.ids == [1, 2] and found.next_id == 3
  expect changes(found) == [(3, 1, 2), (4, 1, 2), (5, 1, 2)]
  expect found.created == [2] and retirements(found) == []
}

fn rerun_triangle(first_weight: Size, earlier: [Int?]) -> Reclustering {
  edges = [same(0, 1, first_weight), same(1, 2, 50), different(0, 2, 80), same(3, 4, 5)]
  found = recluster(5, edges, earlier, 7)
  expect found.ids == [4, 6, 1] and found.clustering.cost == 50 and found.next_id == 7
  expect found.created == [] and retirements(found) == [(2, 1)]
  found
}

test "a tie stays as it was, though another island improves" {
  right = rerun_triangle(50, [4, 6, 6, 1, 2])
  expect right.clustering.groups == [[0], [1, 2], [3, 4]] and changes(right) == [(4, 2, 1)]

  left = rerun_triangle(50, [4, 4, 6, 1, 2])
  expect left.clustering.groups == [[0, 1], [2], [3, 4]] and changes(left) == [(4, 2, 1)]

  tipped = rerun_triangle(51, [4, 6, 6, 1, 2])
  expect tipped.clustering.groups == [[0, 1], [2], [3, 4]]
  expect changes(tipped) == [(1, 6, 4), (4, 2, 1)]
}

test "a tie stays as it was, though its own island gets a record or a verdict" {
  edges = [same(0, 1, 50), same(1, 2, 50), different(0, 2, 80), different(2, 3, 1), same(3, 4, 5)]
  expect recluster(5, edges, [4, 6, 6, 1, none], 7).node_ids() == [4, 6, 6, 1, 1]
  expect recluster(5, edges + [must_be_same(3, 4)], [4, 6, 6, 1, 2], 7).node_ids()
    == [4, 6, 6, 1, 1]
  expect recluster(5, edges + [must_differ(3, 4)], [4, 6, 6, 1, 1], 7).node_ids() == [4, 6, 6, 1, 7]
}

test "a group whose evidence now cancels out stays together" {
  expect recluster(2, [same(0, 1, 5), different(0, 1, 5)], [3, 3], 4).ids == [3]
}

// Only the plain call's groups mend 0 to 3, and those would also part 4 from 5.
test "an edge of weight 0 doesn't make two islands one" {
  edges = [
    same(0, 1, 50),
    same(2, 3, 50),
    same(1, 2, 10),
    different(0, 3, 30),
    same(4, 5, 5),
    different(4, 5, 5),
    each(same(3, 4, 0), different(3, 4, 0)),
  ]

  expect recluster(6, edges, [0, 0, 0, 0, 1, 1], 2).node_ids() == [0, 0, 2, 2, 1, 1]
}

test "a gain elsewhere on their island doesn't spoil right groups" {
  right = scored_edges([(0, 1, -3), (0, 3, 7), (1, 2, -8), (1, 3, 8), (2, 3, 7)])
  wrong = scored_edges([(4, 5, 90), (6, 7, 90), (5, 6, 10), (4, 7, -50)])
  found = recluster(8, right + wrong + [different(2, 4, 1)], [0, 1, 0, 0, 2, 2, 2, 2], 3)
  expect found.clustering.groups == [[0, 2, 3], [1], [4, 5], [6, 7]] and found.clustering.cost == 18
  expect found.ids == [0, 1, 2, 3] and found.next_id == 4
  expect changes(found) == [(6, 2, 3), (7, 2, 3)]
  expect found.created == [3] and retirements(found) == []
}

test "a gain elsewhere on their island doesn't spoil groups that a verdict has parted" {
  edges = sets_with_verdict()
    + sets_with_verdict(weight: 900, false_weight: 10, first: 6)
    + [different(2, 8, 1)]
  found = recluster(12, edges, [0, 0, 0, 1, 1, 1, 2, 2, 2, 2, 2, 3], 4)
  expect found.clustering.groups == [[0, 1, 2], [3, 4, 5], [6, 7, 8], [9, 10, 11]]
  expect found.clustering.cost == 105 and found.ids == [0, 1, 2, 3] and found.next_id == 4
  expect changes(found) == [(9, 2, 3), (10, 2, 3)]
  expect found.created == [] and retirements(found) == []
}

test "a result that's fed back with its edges reversed only changes to cost less" {
  edges = scored_edges([
    (0, 1, 4),
    (0, 3, 4),
    (0, 4, -3),
    (0, 6, 5),
    (1, 2, -4),
    (1, 7, 3),
    (2, 4, 5),
    (2, 6, 5),
    (3, 6, -5),
    (3, 7, -5),
  ])

  first = recluster(8, edges, List.filled(8, none), 0)
  unchanged = Reclustering { ..first, created: [] }
  expect recluster(8, edges, first.node_ids(), first.next_id) == unchanged

  reversed = recluster(8, edges.reversed(), first.node_ids(), first.next_id)
  expect reversed.node_ids() == first.node_ids() or reversed.clustering.cost < first.clustering.cost
}

test "a rerun gives 100 loops unless it's asked for another number" {
  edges = List.filled_by(101, at => different(0, 0, at + 1))
  found = recluster(1, edges, [0], 1)
  expect found.clustering.groups == [[0]] and found.clustering.cost == 5151
  expect found.clustering.overruled == List.filled_by(101, at => at)
  expect found.clustering.loops
    == List.filled_by(100, at => Loop { edge: 100 - at, chain: [], nodes: [0] })
  expect found.ids == [0] and found.next_id == 1
  expect changes(found) == []
  expect found.created == [] and retirements(found) == []
}
