// Hands the earlier ids on to the groups that have their masters, or else the most of their nodes,
// and says what changed.

part proofs/ids

import ./rules {
  are_distinct, are_ids_below, are_nodes, follows_masters, had_id, leads_to_masters, lists_changes,
  lists_created, lists_members, lists_retired, was_held_by,
}

pub data Change { node: Size, from: Int, to: Int }
pub data Retirement { id: Int, successor: Int }

// Each group's id, and how that differs from the earlier ids.
pub data Handover {
  ids: List<Int>,
  changed: List<Change>,
  created: List<Int>,
  retired: List<Retirement>,
}

// A group asks for an earlier id that one of its nodes had.
data Bid { id: Int, group: Size }

// How many of the nodes that had a bid's id are now in its group.
data Overlap { bid: Bid, shared: Size }

// Each group's id, those that are new, and the earlier ids that a group took.
data Assigned { ids: List<Int>, created: List<Int>, taken: Set<Int> }

pub fn hand_on_ids(
  earlier: [Int?],
  next_id: Int,
  masters: [Int],
  groups: [List<Size>],
  group_of: [Size],
) -> Handover {
  proved require earlier.size == group_of.size, lists_members(groups, group_of)
  proved require are_ids_below(earlier, next_id), are_nodes(masters, earlier.size)
  proved require 0 <= next_id, next_id + groups.size <= Int.max_value()
  claim never panics
  claim result.ids.size == groups.size and result.created.size <= groups.size
  claim are_distinct(result.ids)
  claim every group, id in result.ids {
    0 <= id < next_id + result.created.size
      and (id >= next_id or was_held_by(earlier, groups[group], id))
  }

  claim follows_masters(masters, earlier, group_of, result.ids)
  claim lists_changes(result.changed, earlier, group_of, result.ids)
  claim lists_created(result.created, result.ids, next_id, next_id + result.created.size)
  claim lists_retired(result.retired, earlier, group_of, result.ids)
  claim leads_to_masters(result.retired, masters, earlier, group_of, result.ids)

  bids = rank_bids(earlier, masters, groups, group_of)
  Assigned { ids, created, taken } = assign_ids(bids, groups.size, next_id)
  retired = find_retired(bids, ids, taken)
  proof ids_follow_masters(bids, masters, earlier, group_of, ids)
  proof successors_follow_masters(bids, masters, earlier, group_of, ids, retired)
  Handover { changed: find_changes(earlier, group_of, ids), ids, created, retired }
}

// Returns all bids, with the best right to an id first. Any master outranks any number of nodes.
fn rank_bids(earlier: [Int?], masters: [Int], groups: [List<Size>], group_of: [Size]) -> List<Bid> {
  proved require earlier.size == group_of.size, lists_members(groups, group_of)
  proved require are_nodes(masters, earlier.size)
  claim never panics
  claim puts_masters_first(result, masters, earlier, group_of)
  claim every bid in result { is_real(bid, earlier, groups) }
  claim every node, entry in earlier {
    if entry is some(id) { has_bid(result, id, group_of[node]) }
  }

  master_bids(masters, earlier, group_of) + overlap_bids(earlier, groups)
}

// Returns a bid for each master that had an id, in the order of the masters.
fn master_bids(masters: [Int], earlier: [Int?], group_of: [Size]) -> List<Bid> {
  proved require earlier.size == group_of.size, are_nodes(masters, earlier.size)
  claim never panics
  claim are_all_of(result, masters, earlier, group_of)
  claim puts_masters_first(result, masters, earlier, group_of)

  var bids = List<Bid>()
  for node in masters {
    id = earlier[node] else continue
    bids.push(Bid { id, group: group_of[node] })
  }

  bids
}

// Returns a bid for each earlier id and group that share nodes, with the most shared nodes first.
fn overlap_bids(earlier: [Int?], groups: [List<Size>]) -> List<Bid> {
  proved require every members in groups {
    every node in members { node < earlier.size }
  }

  claim never panics
  claim every bid in result { is_real(bid, earlier, groups) }
  claim every group, members in groups {
    every node in members {
      if earlier[node] is some(id) { has_bid(result, id, group) }
    }
  }

  // These sorts are stable, so ties stay in the order of their ids, and then of their groups.
  var overlaps = count_overlaps(earlier, groups)
  overlaps.sort_by_int(overlap => overlap.bid.id)
  overlaps.sort_by_int(overlap => -overlap.shared)
  overlaps.map(overlap => overlap.bid)
}

// Returns the overlaps in the order of their groups.
fn count_overlaps(earlier: [Int?], groups: [List<Size>]) -> List<Overlap> {
  proved require every members in groups {
    every node in members { node < earlier.size }
  }

  claim never panics
  claim every overlap in result { is_real(overlap.bid, earlier, groups) }
  claim every group, members in groups { has_overlaps(result, earlier, group, members) }

  var overlaps = List<Overlap>()
  for group, members in groups {
    invariant every done in 0..group { has_overlaps(overlaps, earlier, done, groups[done]) }

    var held = members.filter_map(node => earlier[node])
    held.sort()

    proof runs_cover(held)
    for run in held.chunks_by(id => id) {
      overlaps.push(Overlap { bid: Bid { id: run[0], group }, shared: run.size })
    }
  }

  overlaps
}

// Gives each group the id of its first bid that's still free, or else a new one.
fn assign_ids(bids: [Bid], group_count: Size, next_id: Int) -> Assigned {
  proved require every bid in bids { bid.group < group_count and bid.id < next_id }
  proved require next_id + group_count <= Int.max_value()
  claim never panics
  claim result.ids.size == group_count and result.created.size <= group_count
  claim are_distinct(result.ids)
  claim every group, id in result.ids {
    next_id <= id < next_id + result.created.size or has_bid(bids, id, group)
  }

  claim is_first_come(bids, result.ids)
  claim lists_created(result.created, result.ids, next_id, next_id + result.created.size)
  claim every id: Int {
    if id < next_id { result.taken.has(id) == result.ids.has(id) }
  }

  var kept: List<Int?> = List.filled(group_count, none), taken = Set<Int>()
  taken.reserve(min(group_count, bids.size))
  for at, bid in bids {
    invariant every id in taken {
      any entry in kept { entry == id }
    }

    invariant every group, entry in kept {
      if entry is some(id) { has_bid(bids[..at], id, group) }
    }

    invariant every done in 0..at {
      any first in 0..=done {
        clashes(bids[first], bids[done]) and kept[bids[first].group] == bids[first].id
      }
    }

    invariant every group, entry in kept {
      if entry is some(id) {
        id < next_id and taken.has(id) and every other in 0..group { kept[other] != id }
      }
    }

    if kept[bid.group] is none and not taken.has(bid.id) {
      kept[bid.group] = bid.id
      taken.add(bid.id)
    }
  }

  var ids = List<Int>(), created = List<Int>()
  for entry in kept {
    invariant every done, id in ids {
      if kept[done] is some(held) { id == held } else { created.has(id) }
    }

    invariant every i, id in created { id == next_id + i and ids.has(id) }

    id = entry else (next_id + created.size)
    ids.push(id)
    if entry is none { created.push(id) }
  }

  Assigned { ids, created, taken }
}

fn find_changes(earlier: [Int?], group_of: [Size], ids: [Int]) -> List<Change> {
  proved require earlier.size == group_of.size, every group in group_of { group < ids.size }
  claim never panics
  claim lists_changes(result, earlier, group_of, ids)

  var changes = List<Change>()
  for node, entry in earlier {
    to = ids[group_of[node]]
    if entry is some(from) and from != to { changes.push(Change { node, from, to }) }
  }

  changes
}

// Each id that's left leads to the group of its first bid, since the sort is stable.
fn find_retired(bids: [Bid], ids: [Int], taken: Set<Int>) -> List<Retirement> {
  proved require every bid in bids { bid.group < ids.size }
  claim never panics
  claim every i in 1..result.size { result[i - 1].id < result[i].id }
  claim every gone in result { not taken.has(gone.id) and leads_to_first(gone, bids, ids) }

  claim every bid in bids {
    taken.has(bid.id) or any gone in result { gone.id == bid.id }
  }

  var left = bids.filter(bid => not taken.has(bid.id))
  left.sort_by_int(bid => bid.id)
  left.dedup_by(bid => bid.id)
  left.map(bid => Retirement { id: bid.id, successor: ids[bid.group] })
}
