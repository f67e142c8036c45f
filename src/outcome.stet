// Describes a grouping: who is in each group, and which evidence it goes against.

import ./judgments { Edge }

pub data Overruled { edges: List<Size>, cost: Int }

// Returns the positions of the edges that the groups contradict, in order, and their total weight.
pub fn find_overruled(edges: [Edge], group_of: [Size]) -> Overruled {
  var overruled = List<Size>(), cost = 0
  for at, edge in edges {
    if edge.is_contradicted_by(group_of) {
      overruled.push(at)
      cost += edge.weight()
    }
  }

  Overruled { edges: overruled, cost }
}

// Returns each group's nodes, in ascending order.
pub fn list_members(group_of: [Size]) -> List<List<Size>> {
  var groups = List<List<Size>>()
  for node, group in group_of {
    while groups.size <= group { groups.push([]) }
    groups[group].push(node)
  }

  groups
}
