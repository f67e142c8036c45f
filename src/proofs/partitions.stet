// What carries over from the groups of a contracted graph to the groups of its nodes.

part of partitions

pub proof fn expansion_keeps_apart(
  edges: [Edge],
  part_of: [Size],
  group_of_part: [Size],
  group_of: [Size],
) {
  require are_in_range(edges, part_of.size)
  require is_composed(group_of, part_of, group_of_part)
  require keeps_apart(edges, part_of), keeps_apart(contracted(edges, part_of), group_of_part)
  claim keeps_apart(edges, group_of)

  if edges.size > 0 {
    expansion_keeps_apart(edges[..edges.size - 1], part_of, group_of_part, group_of)
  }
}

// What the edges inside parts cost, which no grouping of the parts can change.
spec fn cost_inside(edges: [Edge], part_of: [Size]) -> Int {
  edges.sum(edge => {
    if is_together(edge, part_of) and goes_against(part_of, edge) { weight_of(edge) } else { 0 }
  })
}

pub proof fn contraction_keeps_cost(
  edges: [Edge],
  part_of: [Size],
  group_of_part: [Size],
  group_of: [Size],
) {
  require are_in_range(edges, part_of.size)
  require is_composed(group_of, part_of, group_of_part)
  claim cost_of(edges, group_of)
    == cost_of(contracted(edges, part_of), group_of_part) + cost_inside(edges, part_of)

  if edges.size > 0 {
    contraction_keeps_cost(edges[..edges.size - 1], part_of, group_of_part, group_of)
  }
}

pub proof fn contraction_keeps_permission(
  edges: [Edge],
  part_of: [Size],
  group_of_part: [Size],
  group_of: [Size],
) {
  require are_in_range(edges, part_of.size)
  require is_composed(group_of, part_of, group_of_part)
  claim if is_permitted(edges, group_of) { is_permitted(contracted(edges, part_of), group_of_part) }

  if edges.size > 0 {
    contraction_keeps_permission(edges[..edges.size - 1], part_of, group_of_part, group_of)
  }
}

// Joining two groups of nodes is joining two groups of parts.
pub proof fn expansion_leaves_no_join(
  edges: [Edge],
  part_of: [Size],
  group_of_part: [Size],
  group_of: [Size],
) {
  require are_in_range(edges, part_of.size)
  require is_composed(group_of, part_of, group_of_part)
  require no_join_helps(contracted(edges, part_of), group_of_part)
  claim no_join_helps(edges, group_of)

  prove every kept in group_of {
    every absorbed in group_of { not join_helps(edges, group_of, kept, absorbed) }
  } by {
    (nodes, parts) = (joined(group_of, kept, absorbed), joined(group_of_part, kept, absorbed))

    // The cost changes by as much for the nodes as for the parts.
    contraction_keeps_cost(edges, part_of, parts, nodes)
    contraction_keeps_cost(edges, part_of, group_of_part, group_of)
    contraction_keeps_permission(edges, part_of, parts, nodes)
  }
}

pub proof fn expansion_adds_no_cost(
  edges: [Edge],
  part_of: [Size],
  group_of_part: [Size],
  group_of: [Size],
) {
  spec between = contracted(edges, part_of)

  require are_in_range(edges, part_of.size)
  require is_composed(group_of, part_of, group_of_part), group_of_part.size <= 1 << 32
  require cost_of(between, group_of_part) <= cost_of(between, alone(group_of_part.size))

  claim cost_of(edges, group_of) <= cost_of(edges, part_of)

  contraction_keeps_cost(edges, part_of, alone(group_of_part.size), part_of)
}

// Labels that cut no edge inside a group are the same all over each part, so they label the parts.
pub proof fn expansion_is_connected(
  edges: [Edge],
  part_of: [Size],
  group_of_part: [Size],
  group_of: [Size],
) {
  require are_in_range(edges, part_of.size)
  require is_composed(group_of, part_of, group_of_part), group_of_part.size <= 1 << 32
  require is_connected(edges, part_of), is_connected(contracted(edges, part_of), group_of_part)
  claim is_connected(edges, group_of)

  prove every labels: List<Size> {
    if cuts_no_group_edge(edges, group_of, labels) { refines(group_of, labels) }
  } by {
    part_labels = label_parts(part_of, labels, group_of_part.size)
    contraction_cuts_no_edge(edges, part_of, group_of_part, group_of, part_labels, labels)
  }
}

// Gives each part the label of its first node.
spec fn label_parts(part_of: [Size], labels: [Size], part_count: Size) -> [Size] {
  alone(part_count).map(part => labels.get(part_of.find(part) else 0) else 0)
}

proof fn contraction_cuts_no_edge(
  edges: [Edge],
  part_of: [Size],
  group_of_part: [Size],
  group_of: [Size],
  part_labels: [Size],
  labels: [Size],
) {
  require are_in_range(edges, part_of.size)
  require is_composed(group_of, part_of, group_of_part), is_composed(labels, part_of, part_labels)
  require cuts_no_group_edge(edges, group_of, labels), part_labels.size == group_of_part.size
  claim cuts_no_group_edge(contracted(edges, part_of), group_of_part, part_labels)

  if edges.size > 0 {
    contraction_cuts_no_edge(
      edges[..edges.size - 1],
      part_of,
      group_of_part,
      group_of,
      part_labels,
      labels,
    )
  }
}
