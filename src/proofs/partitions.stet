// What carries over from the groups of a contracted graph to the groups of its nodes.

part of partitions

pub proof fn expansion_keeps_apart(
  edges: [Edge],
  part_of: [Size],
  group_of_part: [Size],
  group_of: [Size],
) {
  require every edge in edges { has_ends_below(edge, part_of.size) }
  require is_composed(group_of, part_of, group_of_part)
  require keeps_apart(edges, part_of), keeps_apart(contracted(edges, part_of), group_of_part)
  claim keeps_apart(edges, group_of)

  if edges.size > 0 {
    expansion_keeps_apart(edges[..edges.size - 1], part_of, group_of_part, group_of)
  }
}
