// Hands the earlier ids on to the groups that have the most of their nodes, and says what
// changed.

// How many of the nodes that had an id are now in a group.
pub data Overlap { id: Int, group: Size, shared: Size }

// Each group's id, the next unused one, and the earlier ids that a group took.
pub data Assigned { ids: List<Int>, next_id: Int, taken: Set<Int> }

pub data Change { node: Size, from: Int, to: Int }
pub data Retirement { id: Int, successor: Int }

// Returns each earlier id and group that share nodes, with the best right to the id first.
pub fn rank_overlaps(earlier: [Int?], groups: [List<Size>]) -> List<Overlap> {
  proved require every members in groups {
    every node in members { node < earlier.size }
  }

  claim never panics
  claim every overlap in result { overlap.group < groups.size }

  var overlaps = List<Overlap>()
  for group, members in groups {
    var held = members.filter_map(node => earlier[node])
    held.sort()
    for run in held.chunks_by(id => id) {
      overlaps.push(Overlap { id: run[0], group, shared: run.size })
    }
  }

  // These sorts are stable, so ties stay in the order of their ids, and then of their groups.
  overlaps.sort_by_int(overlap => overlap.id)
  overlaps.sort_by_int(overlap => -overlap.shared)
  overlaps
}

// Gives each group the id of its first overlap that's still free, or else a new one.
pub fn assign_ids(overlaps: [Overlap], group_count: Size, next_id: Int) -> Assigned {
  proved require every overlap in overlaps { overlap.group < group_count }
  proved require next_id + group_count <= Int.max_value()
  claim never panics
  claim result.ids.size == group_count and next_id <= result.next_id <= next_id + group_count

  var kept: List<Int?> = List.filled(group_count, none), taken = Set<Int>()
  taken.reserve(min(group_count, overlaps.size))
  for overlap in overlaps {
    if kept[overlap.group] is none and not taken.has(overlap.id) {
      kept[overlap.group] = overlap.id
      taken.add(overlap.id)
    }
  }

  var ids = List<Int>(), unused = next_id
  for entry in kept {
    ids.push(entry else unused)
    if entry is none { unused += 1 }
  }

  Assigned { ids, next_id: unused, taken }
}

pub fn find_changes(earlier: [Int?], group_of: [Size], ids: [Int]) -> List<Change> {
  proved require earlier.size == group_of.size, every group in group_of { group < ids.size }
  claim never panics

  var changes = List<Change>()
  for node, entry in earlier {
    to = ids[group_of[node]]
    if entry is some(from) and from != to { changes.push(Change { node, from, to }) }
  }

  changes
}

// The sort is stable, so an id's first overlap is still its best one.
pub fn find_retired(overlaps: [Overlap], ids: [Int], taken: Set<Int>) -> List<Retirement> {
  proved require every overlap in overlaps { overlap.group < ids.size }
  claim never panics

  var left = overlaps.filter(overlap => not taken.has(overlap.id))
  left.sort_by_int(overlap => overlap.id)
  left.dedup_by(overlap => overlap.id)
  left.map(overlap => Retirement { id: overlap.id, successor: ids[overlap.group] })
}
