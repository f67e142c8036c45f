// Hands the earlier ids on to the groups that have their masters, or else the most of their nodes,
// and says what changed.

import ./rules {
  are_distinct, are_nodes, follows_masters, had_id, leads_to_masters, lists_changes, lists_created,
  lists_members, was_held_by,
}

// How many of the nodes that had an id are now in a group.
pub data Overlap { id: Int, group: Size, shared: Size }

// Each group's id, those that are new, and the earlier ids that a group took.
pub data Assigned { ids: List<Int>, created: List<Int>, taken: Set<Int> }

pub data Change { node: Size, from: Int, to: Int }
pub data Retirement { id: Int, successor: Int }

// Returns each earlier id and group that share nodes, with the best right to the id first.
pub fn rank_overlaps(earlier: [Int?], groups: [List<Size>]) -> List<Overlap> {
  proved require every members in groups {
    every node in members { node < earlier.size }
  }

  claim never panics
  claim every overlap in result { is_real(overlap, earlier, groups) }
  claim every group, members in groups { has_overlaps(result, earlier, group, members) }

  var overlaps = List<Overlap>()
  for group, members in groups {
    invariant every done in 0..group { has_overlaps(overlaps, earlier, done, groups[done]) }

    var held = members.filter_map(node => earlier[node])
    held.sort()

    proof runs_cover(held)
    for run in held.chunks_by(id => id) {
      overlaps.push(Overlap { id: run[0], group, shared: run.size })
    }
  }

  // These sorts are stable, so ties stay in the order of their ids, and then of their groups.
  overlaps.sort_by_int(overlap => overlap.id)
  overlaps.sort_by_int(overlap => -overlap.shared)
  overlaps
}

// Returns an overlap of one node for each master that had an id, in the order of the masters.
pub fn master_overlaps(masters: [Int], earlier: [Int?], group_of: [Size]) -> List<Overlap> {
  proved require earlier.size == group_of.size, are_nodes(masters, earlier.size)
  claim never panics
  claim are_all_of(result, masters, earlier, group_of)
  claim every at, node in masters {
    if earlier[node] is not none { has_place(result, masters, earlier, group_of, at) }
  }

  var overlaps = List<Overlap>()
  for at, node in masters {
    invariant are_all_of(overlaps, masters[..at], earlier, group_of)

    id = earlier[node] else continue
    overlaps.push(Overlap { id, group: group_of[node], shared: 1 })
  }

  overlaps
}

// Gives each group the id of its first overlap that's still free, or else a new one.
pub fn assign_ids(overlaps: [Overlap], group_count: Size, next_id: Int) -> Assigned {
  proved require every overlap in overlaps { overlap.group < group_count and overlap.id < next_id }
  proved require next_id + group_count <= Int.max_value()
  claim never panics
  claim result.ids.size == group_count and result.created.size <= group_count
  claim are_distinct(result.ids)
  claim every group, id in result.ids {
    next_id <= id < next_id + result.created.size or has_overlap(overlaps, id, group)
  }

  claim is_first_come(overlaps, result.ids)
  claim lists_created(result.created, result.ids, next_id, next_id + result.created.size)
  claim every id: Int {
    if id < next_id { result.taken.has(id) == result.ids.has(id) }
  }

  var kept: List<Int?> = List.filled(group_count, none), taken = Set<Int>()
  taken.reserve(min(group_count, overlaps.size))
  for at, overlap in overlaps {
    invariant every id in taken {
      any entry in kept { entry == id }
    }

    invariant every group, entry in kept {
      if entry is some(id) { has_overlap(overlaps[..at], id, group) }
    }

    invariant every done in 0..at {
      any first in 0..=done {
        clashes(overlaps[first], overlaps[done])
          and kept[overlaps[first].group] == overlaps[first].id
      }
    }

    invariant every group, entry in kept {
      if entry is some(id) {
        id < next_id
          and taken.has(id)
          and has_overlap(overlaps, id, group)
          and every other in 0..group { kept[other] != id }
      }
    }

    if kept[overlap.group] is none and not taken.has(overlap.id) {
      kept[overlap.group] = overlap.id
      taken.add(overlap.id)
    }
  }

  var ids = List<Int>(), created = List<Int>()
  for entry in kept {
    invariant every done, id in ids {
      if kept[done] is some(held) { id == held } else { created.has(id) }
    }

    invariant every i, id in created { id == next_id + i and ids.has(id) }

    id = entry else (next_id + created.size)
    ids.push(id)
    if entry is none { created.push(id) }
  }

  Assigned { ids, created, taken }
}

pub fn find_changes(earlier: [Int?], group_of: [Size], ids: [Int]) -> List<Change> {
  proved require earlier.size == group_of.size, every group in group_of { group < ids.size }
  claim never panics
  claim lists_changes(result, earlier, group_of, ids)

  var changes = List<Change>()
  for node, entry in earlier {
    to = ids[group_of[node]]
    if entry is some(from) and from != to { changes.push(Change { node, from, to }) }
  }

  changes
}

// Each id that's left leads to the group of its first overlap, since the sort is stable.
pub fn find_retired(overlaps: [Overlap], ids: [Int], taken: Set<Int>) -> List<Retirement> {
  proved require every overlap in overlaps { overlap.group < ids.size }
  claim never panics
  claim every i in 1..result.size { result[i - 1].id < result[i].id }
  claim every gone in result {
    not taken.has(gone.id) and leads_to_first(gone, overlaps, ids)
  }

  claim every overlap in overlaps {
    taken.has(overlap.id) or any gone in result { gone.id == overlap.id }
  }

  var left = overlaps.filter(overlap => not taken.has(overlap.id))
  left.sort_by_int(overlap => overlap.id)
  left.dedup_by(overlap => overlap.id)
  left.map(overlap => Retirement { id: overlap.id, successor: ids[overlap.group] })
}

// The claims above are written in these terms.

pub spec fn is_real(overlap: Overlap, earlier: [Int?], groups: [List<Size>]) -> Bool {
  overlap.group < groups.size and was_held_by(earlier, groups[overlap.group], overlap.id)
}

pub spec fn has_overlap(overlaps: [Overlap], id: Int, group: Int) -> Bool {
  any overlap in overlaps { overlap.id == id and overlap.group == group }
}

// The group has an overlap with each id that one of its members had.
pub spec fn has_overlaps(
  overlaps: [Overlap],
  earlier: [Int?],
  group: Int,
  members: [Size],
) -> Bool {
  every node in members {
    if earlier.get(node) is some(some(id)) { has_overlap(overlaps, id, group) }
  }
}

pub spec fn is_of(overlap: Overlap, node: Int, earlier: [Int?], group_of: [Size]) -> Bool {
  had_id(earlier, node, overlap.id) and group_of.get(node) == overlap.group
}

pub spec fn are_all_of(
  overlaps: [Overlap],
  nodes: [Int],
  earlier: [Int?],
  group_of: [Size],
) -> Bool {
  every overlap in overlaps {
    any node in nodes { is_of(overlap, node, earlier, group_of) }
  }
}

// The master at this position has an overlap, and only masters up to it have one before that.
pub spec fn has_place(
  overlaps: [Overlap],
  masters: [Int],
  earlier: [Int?],
  group_of: [Size],
  at: Int,
) -> Bool {
  0 <= at < masters.size and any place, overlap in overlaps {
    is_of(overlap, masters[at], earlier, group_of)
      and are_all_of(overlaps[..place + 1], masters[..at + 1], earlier, group_of)
  }
}

pub spec fn clashes(a: Overlap, b: Overlap) -> Bool { a.id == b.id or a.group == b.group }

// Each overlap's group has its id, unless that's so of one before it with the same id or group.
pub spec fn is_first_come(overlaps: [Overlap], ids: [Int]) -> Bool {
  every at, overlap in overlaps {
    any first in 0..=at {
      clashes(overlaps[first], overlap) and ids.get(overlaps[first].group) == overlaps[first].id
    }
  }
}

// The successor is the id of the group of the retired id's first overlap.
pub spec fn leads_to_first(gone: Retirement, overlaps: [Overlap], ids: [Int]) -> Bool {
  any at, overlap in overlaps {
    overlap.id == gone.id
      and ids.get(overlap.group) == gone.successor
      and every before in 0..at { overlaps[before].id != gone.id }
  }
}

pub proof fn successors_follow_masters(
  masters: [Int],
  earlier: [Int?],
  group_of: [Size],
  others: [Overlap],
  ids: [Int],
  retired: [Retirement],
) {
  require earlier.size == group_of.size, are_nodes(masters, earlier.size)
  require every gone in retired {
    leads_to_first(gone, master_overlaps(masters, earlier, group_of) + others, ids)
  }

  claim leads_to_masters(retired, masters, earlier, group_of, ids)
}

pub proof fn ids_follow_masters(
  masters: [Int],
  earlier: [Int?],
  group_of: [Size],
  others: [Overlap],
  ids: [Int],
) {
  require earlier.size == group_of.size, are_nodes(masters, earlier.size)
  require is_first_come(master_overlaps(masters, earlier, group_of) + others, ids)
  claim follows_masters(masters, earlier, group_of, ids)
}

proof fn runs_cover(ids: [Int]) {
  claim every id in ids {
    any run in ids.chunks_by(each => each) { run.get(0) == id }
  }
}

pub proof fn overlaps_cover_nodes(
  overlaps: [Overlap],
  earlier: [Int?],
  groups: [List<Size>],
  group_of: [Size],
) {
  require earlier.size == group_of.size, lists_members(groups, group_of)
  require every group, members in groups { has_overlaps(overlaps, earlier, group, members) }
  claim every node, entry in earlier {
    if entry is some(id) { has_overlap(overlaps, id, group_of[node]) }
  }
}
