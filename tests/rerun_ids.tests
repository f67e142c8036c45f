// Which ids the groups get when there are no masters, worked out by hand.

import evidence { cluster, different, must_be_same, recluster, same }
import ./reports { changes, retirements }

test "a first run numbers the plain call's groups from the next unused id" {
  edges = [same(0, 1, 90), same(1, 2, 40), different(0, 2, 70), must_be_same(2, 3)]
  found = recluster(5, edges, [none, none, none, none, none], 20)
  expect found.clustering == cluster(5, edges)
  expect found.ids == [20, 21, 22] and found.next_id == 23
  expect found.node_ids() == [20, 20, 21, 21, 22]
  expect changes(found) == []
  expect found.created == [20, 21, 22] and retirements(found) == []
}

test "a group that has come apart leaves its id to its larger piece" {
  huge = 1_000_000_000_000
  found = recluster(3, [same(0, 1, 0), same(1, 2, 5)], [huge, huge, huge], huge + 5)
  expect found.clustering.groups == [[0], [1, 2]] and found.clustering.cost == 0
  expect found.ids == [huge + 5, huge] and found.next_id == huge + 6
  expect changes(found) == [(0, huge, huge + 5)]
  expect found.created == [huge + 5] and retirements(found) == []
}

test "a group that falls into three leaves its id to the first, and the others get new ones" {
  found = recluster(3, [], [4, 4, 4], 7)
  expect found.clustering.groups == [[0], [1], [2]] and found.clustering.cost == 0
  expect found.ids == [4, 7, 8] and found.next_id == 9
  expect changes(found) == [(1, 4, 7), (2, 4, 8)]
  expect found.created == [7, 8] and retirements(found) == []
}

test "an absolute joins two equal groups under the lower id" {
  edges = [same(0, 1, 10), same(2, 3, 10), must_be_same(1, 2), different(0, 3, 4)]
  found = recluster(4, edges, [9, 9, 4, 4], 10)
  expect found.clustering.groups == [[0, 1, 2, 3]] and found.clustering.cost == 4
  expect found.ids == [4] and found.next_id == 10
  expect changes(found) == [(0, 9, 4), (1, 9, 4)]
  expect found.created == [] and retirements(found) == [(9, 4)]
}

test "an id that loses its best group goes to its next best" {
  edges = List.filled_by(4, node => same(node, node + 1, 1))
  found = recluster(6, edges, [8, 8, 8, 2, 2, 2], 9)
  expect found.ids == [8, 2] and changes(found) == [(3, 2, 8), (4, 2, 8)]
  expect found.created == [] and retirements(found) == []
}

test "a retired id's successor has most of its nodes, or on a tie is listed first" {
  edges = [0, 1, 2, 3, 5, 6, 7, 8, 9].map(node => same(node, node + 1, 1))
  found = recluster(11, edges, [9, 9, 9, 1, 2, 8, 8, 8, 1, 2, 2], 10)
  expect found.ids == [9, 8] and retirements(found) == [(1, 9), (2, 8)]
}

test "a deleted record's id is neither reported nor used again" {
  edges = [same(0, 1, 5)]
  first = recluster(3, edges, [none, none, none], 0)
  expect first.clustering.groups == [[0, 1], [2]]
  expect first.ids == [0, 1] and first.next_id == 2 and first.created == [0, 1]

  deleted = recluster(2, edges, [0, 0], 2)
  expect deleted.ids == [0] and deleted.next_id == 2 and deleted.created == []

  arrived = recluster(3, edges, [0, 0, none], 2)
  expect arrived.ids == [0, 2] and arrived.next_id == 3 and arrived.created == [2]
  for found in [first, deleted, arrived] {
    expect changes(found) == [] and retirements(found) == []
  }
}
