// Hands the earlier ids on to the groups that have the most of their nodes.

// How many of the nodes that had an id are now in a group.
pub data Overlap { id: Int, group: Size, shared: Int }

pub data Assigned { ids: List<Int>, next_id: Int }

// Returns each earlier id and group that share nodes, with the best right to the id first.
pub fn rank_overlaps(earlier: [Int?], group_of: [Size]) -> List<Overlap> {
  var counts = Map<(Int, Size), Int>()
  for node, entry in earlier {
    if entry is some(id) { counts.increment((id, group_of[node])) }
  }

  var overlaps = counts.map(((id, group), shared) => Overlap { id, group, shared })
  overlaps.sort_by(overlap => (-overlap.shared, overlap.id, overlap.group))
  overlaps
}

// Gives each group the id of its first overlap that's still free, or else a new one.
pub fn assign_ids(overlaps: [Overlap], group_count: Size, next_id: Int) -> Assigned {
  var kept: List<Int?> = List.filled(group_count, none), taken = Set<Int>()
  for overlap in overlaps {
    if kept[overlap.group] is none and not taken.has(overlap.id) {
      kept[overlap.group] = overlap.id
      taken.add(overlap.id)
    }
  }

  var ids = List<Int>(), unused = next_id
  for entry in kept {
    ids.push(entry else unused)
    if entry is none { unused += 1 }
  }

  Assigned { ids, next_id: unused }
}
