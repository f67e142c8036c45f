// How ids follow masters, worked out by hand.

import evidence { Loop, Reclustering, must_differ, recluster, same }
import /test/support/graphs { sets_with_verdict }
import ./reports { changes, retirements }

test "an id follows its master when a verdict parts it from its duplicates" {
  edges = [same(0, 1, 90), same(1, 2, 40), must_differ(0, 2)]
  found = recluster(3, edges, [7, 7, 7], 10, masters: [2])
  expect found.clustering.groups == [[0, 1], [2]] and found.clustering.cost == 40
  expect found.ids == [10, 7] and found.next_id == 11
  expect changes(found) == [(0, 7, 10), (1, 7, 10)]
  expect found.created == [10] and retirements(found) == []
  expect recluster(3, edges, [7, 7, 7], 10, masters: []).ids == [7, 10]
}

test "of two sets that a verdict parts, the one with the master keeps the id" {
  found = recluster(6, sets_with_verdict(), [0, 0, 0, 0, 0, 0], 1, masters: [5])
  expect found.clustering.groups == [[0, 1, 2], [3, 4, 5]] and found.clustering.cost == 95
  expect found.clustering.loops == [Loop { edge: 6, chain: [0, 7, 4], nodes: [0, 1, 5, 3] }]
  expect found.ids == [1, 0] and found.next_id == 2
  expect changes(found) == [(0, 0, 1), (1, 0, 1), (2, 0, 1)]
  expect found.created == [1] and retirements(found) == []
}

fn rerun_merge(masters: [Int]) -> Reclustering {
  found = recluster(3, [same(0, 1, 20), same(1, 2, 30)], [2, 5, 5], 9, masters: masters)
  expect found.clustering.groups == [[0, 1, 2]] and found.clustering.cost == 0
  expect found.next_id == 9 and found.created == []
  found
}

test "a larger group that joins a master takes its id" {
  found = rerun_merge([0])
  expect found.ids == [2] and changes(found) == [(1, 5, 2), (2, 5, 2)]
  expect retirements(found) == [(5, 2)]
}

test "the first of a group's masters decides, and listing one again changes nothing" {
  found = rerun_merge([2, 0])
  expect found.ids == [5] and changes(found) == [(0, 2, 5)] and retirements(found) == [(2, 5)]
  expect rerun_merge([0, 2, 0]) == rerun_merge([0])
}

fn rerun_move(masters: [Int]) -> Reclustering {
  edges = [same(0, 1, 10), same(2, 3, 10), same(3, 4, 10)]
  found = recluster(5, edges, [1, 1, 1, 6, 6], 8, masters: masters)
  expect found.clustering.groups == [[0, 1], [2, 3, 4]] and found.clustering.cost == 0
  found
}

test "a master that moves to another group takes its id along" {
  found = rerun_move([2])
  expect found.ids == [8, 1] and found.next_id == 9
  expect changes(found) == [(0, 1, 8), (1, 1, 8), (3, 6, 1), (4, 6, 1)]
  expect found.created == [8] and retirements(found) == [(6, 1)]
}

test "an outranked master's id is left for others" {
  found = rerun_move([3, 2])
  expect found.ids == [1, 6] and found.next_id == 8
  expect changes(found) == [(2, 1, 6)]
  expect found.created == [] and retirements(found) == []
}

test "a master that's a new node is passed over" {
  found = recluster(4, [same(0, 1, 20), same(1, 2, 30)], [none, 3, 4, none], 5, masters: [0, 3, 2])
  expect found.clustering.groups == [[0, 1, 2], [3]] and found.clustering.cost == 0
  expect found.ids == [4, 5] and found.next_id == 6
  expect changes(found) == [(1, 3, 4)]
  expect found.created == [5] and retirements(found) == [(3, 4)]
}

test "of two parted masters that had one id, the first keeps it and the other is passed over" {
  expect rerun_move([2, 0]).ids == [8, 1]
  expect rerun_move([0, 2]).ids == [1, 6]

  edges = [same(1, 2, 10), same(2, 3, 10), same(3, 4, 10)]
  expect recluster(5, edges, [1, 1, 6, 6, 7], 8, masters: [0, 1, 4]).ids == [1, 7]
}

test "a group that falls into three leaves its id to its first master" {
  found = recluster(3, [], [4, 4, 4], 7, masters: [2, 1])
  expect found.clustering.groups == [[0], [1], [2]] and found.clustering.cost == 0
  expect found.ids == [7, 8, 4] and found.next_id == 9
  expect changes(found) == [(0, 4, 7), (1, 4, 8)]
  expect found.created == [7, 8] and retirements(found) == []
}

test "a master decides its retired id's successor, even if it didn't decide its group's id" {
  edges = [same(0, 1, 10), same(2, 3, 10), same(3, 4, 10)]
  found = recluster(5, edges, [1, 5, 5, 5, 2], 8, masters: [0, 4, 1])
  expect found.ids == [1, 2] and retirements(found) == [(5, 1)]
}

fn successor_with(masters: [Int]) -> Int {
  edges = [same(0, 1, 9), same(2, 3, 9), same(3, 4, 9)]
  found = recluster(5, edges, [1, 2, 2, 2, 3], 4, masters: masters)
  expect found.clustering.groups == [[0, 1], [2, 3, 4]] and found.clustering.cost == 0
  expect found.ids == [1, 3] and found.next_id == 4 and found.created == []
  expect changes(found) == [(1, 2, 1), (2, 2, 3), (3, 2, 3)]
  [(2, successor)] = retirements(found) else panic("just id 2 is retired")
  successor
}

test "a retired id leads to the first master that had it, and not to its stray duplicates" {
  expect successor_with([0, 1, 4]) == 1 and successor_with([0, 4, 1, 2]) == 1
  expect successor_with([0, 4, 2, 1]) == 3 and successor_with([0, 4]) == 3
}
