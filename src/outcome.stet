// Describes a grouping: who is in each group, and which evidence it goes against.

import ./judgments { Edge }
import ./partitions { is_numbered_in_order }
import ./rules {
  are_in_range, are_in_order, cost_of, is_light, lists_members, lists_overruled, total_weight,
  weight_of,
}

pub data Overruled { edges: List<Size>, cost: Int }

// Returns the positions of the edges that the groups contradict, in order, and their total weight.
pub fn find_overruled(edges: [Edge], group_of: [Size]) -> Overruled {
  proved require is_light(edges), are_in_range(edges, group_of.size)
  claim never panics
  claim lists_overruled(result.edges, edges, group_of)
  claim result.cost == cost_of(edges, group_of)
  claim result.cost == result.edges.sum(at => weight_of(edges[at]))

  var overruled = List<Size>(), cost = 0
  for at, edge in edges {
    invariant cost <= total_weight(edges[..at])

    if edge.is_contradicted_by(group_of) {
      overruled.push(at)
      cost += edge.weight()
    }
  }

  Overruled { edges: overruled, cost }
}

// Returns each group's nodes, in ascending order.
pub fn list_members(group_of: [Size]) -> List<List<Size>> {
  proved require every group in group_of { group < group_of.size }
  proved require is_numbered_in_order(group_of)
  claim never panics
  claim lists_members(result, group_of) and are_in_order(result) and result.size <= group_of.size

  var groups = List<List<Size>>()
  for node, group in group_of {
    groups.grow_to(group + 1, [])
    groups[group].push(node)
  }

  groups
}
