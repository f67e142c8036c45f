// Hands the earlier ids on to the groups that have their masters, or else the most of their nodes,
// and says what changed.

import ./rules { are_distinct, had_id, lists_changes, lists_created, lists_members, was_held_by }

// How many of the nodes that had an id are now in a group.
pub data Overlap { id: Int, group: Size, shared: Size }

// Each group's id, those that are new, and the earlier ids that a group took.
pub data Assigned { ids: List<Int>, created: List<Int>, taken: Set<Int> }

pub data Change { node: Size, from: Int, to: Int }
pub data Retirement { id: Int, successor: Int }

// Returns each earlier id and group that share nodes, with the best right to the id first.
pub fn rank_overlaps(earlier: [Int?], groups: [List<Size>]) -> List<Overlap> {
  proved require every members in groups {
    every node in members { node < earlier.size }
  }

  claim never panics
  claim every overlap in result { is_real(overlap, earlier, groups) }
  claim every group, members in groups { has_overlaps(result, earlier, group, members) }

  var overlaps = List<Overlap>()
  for group, members in groups {
    invariant every done in 0..group { has_overlaps(overlaps, earlier, done, groups[done]) }

    var held = members.filter_map(node => earlier[node])
    held.sort()

    proof runs_cover(held)
    for run in held.chunks_by(id => id) {
      overlaps.push(Overlap { id: run[0], group, shared: run.size })
    }
  }

  // These sorts are stable, so ties stay in the order of their ids, and then of their groups.
  overlaps.sort_by_int(overlap => overlap.id)
  overlaps.sort_by_int(overlap => -overlap.shared)
  overlaps
}

// Returns an overlap of one node for each master that had an id, in the order of the masters.
pub fn master_overlaps(masters: [Int], earlier: [Int?], group_of: [Size]) -> List<Overlap> {
  proved require earlier.size == group_of.size, every node in masters { 0 <= node < earlier.size }
  claim never panics
  claim every overlap in result {
    any node in masters {
      had_id(earlier, node, overlap.id) and group_of[node] == overlap.group
    }
  }

  masters.filter_map(node => Overlap { id: try earlier[node], group: group_of[node], shared: 1 })
}

// Gives each group the id of its first overlap that's still free, or else a new one.
pub fn assign_ids(overlaps: [Overlap], group_count: Size, next_id: Int) -> Assigned {
  proved require every overlap in overlaps { overlap.group < group_count and overlap.id < next_id }
  proved require next_id + group_count <= Int.max_value()
  claim never panics
  claim result.ids.size == group_count and result.created.size <= group_count
  claim are_distinct(result.ids)
  claim every group, id in result.ids {
    next_id <= id < next_id + result.created.size or has_overlap(overlaps, id, group)
  }

  claim lists_created(result.created, result.ids, next_id, next_id + result.created.size)
  claim every id: Int {
    if id < next_id { result.taken.has(id) == result.ids.has(id) }
  }

  var kept: List<Int?> = List.filled(group_count, none), taken = Set<Int>()
  taken.reserve(min(group_count, overlaps.size))
  for overlap in overlaps {
    invariant every id in taken {
      any entry in kept { entry == id }
    }

    invariant every group, entry in kept {
      if entry is some(id) {
        id < next_id
          and taken.has(id)
          and has_overlap(overlaps, id, group)
          and every other in 0..group { kept[other] != id }
      }
    }

    if kept[overlap.group] is none and not taken.has(overlap.id) {
      kept[overlap.group] = overlap.id
      taken.add(overlap.id)
    }
  }

  var ids = List<Int>(), created = List<Int>()
  for entry in kept {
    invariant every done, id in ids {
      if kept[done] is some(held) { id == held } else { created.has(id) }
    }

    invariant every i, id in created { id == next_id + i and ids.has(id) }

    id = entry else (next_id + created.size)
    ids.push(id)
    if entry is none { created.push(id) }
  }

  Assigned { ids, created, taken }
}

pub fn find_changes(earlier: [Int?], group_of: [Size], ids: [Int]) -> List<Change> {
  proved require earlier.size == group_of.size, every group in group_of { group < ids.size }
  claim never panics
  claim lists_changes(result, earlier, group_of, ids)

  var changes = List<Change>()
  for node, entry in earlier {
    to = ids[group_of[node]]
    if entry is some(from) and from != to { changes.push(Change { node, from, to }) }
  }

  changes
}

// The sort is stable, so an id's first overlap is still its best one.
pub fn find_retired(overlaps: [Overlap], ids: [Int], taken: Set<Int>) -> List<Retirement> {
  proved require every overlap in overlaps { overlap.group < ids.size }
  claim never panics
  claim every i in 1..result.size { result[i - 1].id < result[i].id }
  claim every gone in result {
    not taken.has(gone.id) and any overlap in overlaps {
      overlap.id == gone.id and ids[overlap.group] == gone.successor
    }
  }

  claim every overlap in overlaps {
    taken.has(overlap.id) or any gone in result { gone.id == overlap.id }
  }

  var left = overlaps.filter(overlap => not taken.has(overlap.id))
  left.sort_by_int(overlap => overlap.id)
  left.dedup_by(overlap => overlap.id)
  left.map(overlap => Retirement { id: overlap.id, successor: ids[overlap.group] })
}

// The claims above are written in these terms.

pub spec fn is_real(overlap: Overlap, earlier: [Int?], groups: [List<Size>]) -> Bool {
  overlap.group < groups.size and was_held_by(earlier, groups[overlap.group], overlap.id)
}

pub spec fn has_overlap(overlaps: [Overlap], id: Int, group: Int) -> Bool {
  any overlap in overlaps { overlap.id == id and overlap.group == group }
}

// The group has an overlap with each id that one of its members had.
pub spec fn has_overlaps(
  overlaps: [Overlap],
  earlier: [Int?],
  group: Int,
  members: [Size],
) -> Bool {
  every node in members {
    if earlier.get(node) is some(some(id)) { has_overlap(overlaps, id, group) }
  }
}

proof fn runs_cover(ids: [Int]) {
  claim every id in ids {
    any run in ids.chunks_by(each => each) { run.get(0) == id }
  }
}

pub proof fn overlaps_cover_nodes(
  overlaps: [Overlap],
  earlier: [Int?],
  groups: [List<Size>],
  group_of: [Size],
) {
  require earlier.size == group_of.size, lists_members(groups, group_of)
  require every group, members in groups { has_overlaps(overlaps, earlier, group, members) }
  claim every node, entry in earlier {
    if entry is some(id) { has_overlap(overlaps, id, group_of[node]) }
  }
}
