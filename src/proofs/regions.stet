// When a region is made of whole groups, and what follows if it is.

part of regions

// Labels the nodes 1 in the region, and 0 outside it.
pub spec fn sides(region: [Bool], node_count: Size) -> [Size] {
  alone(node_count).map(node => Size(Int(is_in(region, node))))
}

// Numbers the marked nodes' groups from `first`, and the others' from `second`, with no clash.
spec fn mixed_labels(marked: [Bool], first: [Size], second: [Size]) -> [Size] {
  require marked.size <= 1 << 32, first.size == marked.size, second.size == marked.size
  require is_numbered_below(second, marked.size)

  alone(marked.size).map(node => {
    if is_in(marked, node) { first[node] } else { Size(marked.size + second[node]) }
  })
}

// Labels that cut none of the edges that hold a region's groups together cut none of those groups.
pub proof fn group_stays_whole(edges: [Edge], region: [Bool], group_of: [Size], labels: [Size]) {
  require group_of.size <= 1 << 32, are_in_range(edges, group_of.size)
  require respects(group_of, region), is_connected(edges, group_of), labels.size == group_of.size
  require every edge in edges {
    if is_in(region, edge.a) and says_same(edge) and is_together(edge, group_of) {
      is_together(edge, labels)
    }
  }

  claim every node in 0..group_of.size {
    every other in 0..group_of.size {
      if is_in(region, node) and group_of[node] == group_of[other] { labels[node] == labels[other] }
    }
  }

  masked = alone(group_of.size).map(node => if is_in(region, node) { labels[node] } else { 0 })
  prove cuts_no_group_edge(edges, group_of, masked)
  prove refines(group_of, masked)
}

pub proof fn groups_stay_inside(edges: [Edge], region: [Bool], group_of: [Size]) {
  require group_of.size <= 1 << 32, are_in_range(edges, group_of.size)
  require is_cut_off(edges, region), is_connected(edges, group_of)
  claim respects(group_of, region)

  prove cuts_no_group_edge(edges, group_of, sides(region, group_of.size))
}

pub proof fn same_groups_cost_the_same(
  edges: [Edge],
  region: [Bool],
  first: [Size],
  second: [Size],
) {
  require has_same_groups_in(region, first, second), are_in_range(edges, first.size)
  claim cost_in(edges, region, first) == cost_in(edges, region, second)
}
