// Why the search leaves alone any island that it doesn't make cheaper: each of its steps either
// lowers the cost and touches just one island, or makes no edge dearer. This file is only here for
// its proofs.

import ./judgments { Edge }
import ./partitions { alone, contracted, is_composed }
import ./regions { groups_stay_inside }
import ./rules {
  are_in_range, cost_in, cost_of, is_connected, is_cut_off, is_in, joined, price_of, respects,
}

pub spec fn pays_same_in(edges: [Edge], region: [Bool], before: [Size], after: [Size]) -> Bool {
  every edge in edges {
    if is_in(region, edge.a) { price_of(edge, after) == price_of(edge, before) }
  }
}

pub spec fn improves_in(edges: [Edge], region: [Bool], before: [Size], after: [Size]) -> Bool {
  cost_in(edges, region, after) < cost_in(edges, region, before)
    or pays_same_in(edges, region, before, after)
}

// Each island costs strictly less than it did, or else pays for just the same edges.
pub spec fn improves(edges: [Edge], before: [Size], after: [Size]) -> Bool {
  opaque

  claim if before == after { result }

  every region: List<Bool> {
    if is_cut_off(edges, region) { improves_in(edges, region, before, after) }
  }
}

pub spec fn share_an_island(edges: [Edge], a: Int, b: Int) -> Bool {
  every region: List<Bool> {
    if is_cut_off(edges, region) { is_in(region, a) == is_in(region, b) }
  }
}

pub proof fn no_dearer_edge_improves(edges: [Edge], before: [Size], after: [Size]) {
  require every edge in edges { price_of(edge, after) <= price_of(edge, before) }
  claim improves(edges, before, after)
}

pub proof fn improvements_add_up(edges: [Edge], first: [Size], second: [Size], third: [Size]) {
  require improves(edges, first, second), improves(edges, second, third)

  about improves(edges, first, second), improves(edges, second, third)
  claim improves(edges, first, third)
}

pub proof fn local_saving_improves(edges: [Edge], before: [Size], after: [Size], center: Int) {
  require after.size == before.size, cost_of(edges, after) < cost_of(edges, before)
  require every node, group in before {
    after[node] == group or share_an_island(edges, center, node)
  }

  claim improves(edges, before, after)

  prove every region: List<Bool> {
    if is_cut_off(edges, region) { improves_in(edges, region, before, after) }
  } by {
    if is_in(region, center) { saving_is_all_inside(edges, region, before, after) }
  }
}

proof fn saving_is_all_inside(edges: [Edge], region: [Bool], before: [Size], after: [Size]) {
  require every edge in edges {
    is_in(region, edge.a) or price_of(edge, after) == price_of(edge, before)
  }

  claim cost_in(edges, region, before) - cost_in(edges, region, after)
    == cost_of(edges, before) - cost_of(edges, after)

  if edges.size > 0 {
    saving_is_all_inside(edges[..edges.size - 1], region, before, after)
  }
}

pub proof fn good_join_improves(edges: [Edge], group_of: [Size], kept: Size, absorbed: Size) {
  spec after = joined(group_of, kept, absorbed)

  require group_of.size <= 1 << 32, are_in_range(edges, group_of.size)
  require is_connected(edges, group_of), cost_of(edges, after) < cost_of(edges, group_of)

  claim improves(edges, group_of, after)

  center = group_of.find(absorbed) else 0
  prove every region: List<Bool> {
    if is_cut_off(edges, region) { respects(group_of, region) }
  } by {
    groups_stay_inside(edges, region, group_of)
  }

  local_saving_improves(edges, group_of, after, center)
}

// Each part lies on one island, so a region of nodes is a region of parts.
pub proof fn expansion_improves(
  edges: [Edge],
  part_of: [Size],
  parts_before: [Size],
  parts_after: [Size],
  before: [Size],
  after: [Size],
) {
  require part_of.size <= 1 << 32, are_in_range(edges, part_of.size)
  require parts_before.size <= 1 << 32, is_connected(edges, part_of)
  require is_composed(before, part_of, parts_before), is_composed(after, part_of, parts_after)
  require improves(contracted(edges, part_of), parts_before, parts_after)
  claim improves(edges, before, after)

  prove every region: List<Bool> {
    if is_cut_off(edges, region) { improves_in(edges, region, before, after) }
  } by {
    groups_stay_inside(edges, region, part_of)
    parts = alone(parts_before.size).map(part => is_in(region, part_of.find(part) else 0))
    contraction_keeps_savings(
      edges, part_of, parts_before, parts_after, before, after, region, parts,
    )
  }
}

proof fn contraction_keeps_savings(
  edges: [Edge],
  part_of: [Size],
  parts_before: [Size],
  parts_after: [Size],
  before: [Size],
  after: [Size],
  region: [Bool],
  parts: [Bool],
) {
  spec between = contracted(edges, part_of)

  require is_cut_off(edges, region), are_in_range(edges, part_of.size)
  require is_composed(before, part_of, parts_before), is_composed(after, part_of, parts_after)
  require every node, part in part_of { is_in(parts, part) == is_in(region, node) }

  claim is_cut_off(between, parts)
  claim cost_in(edges, region, before) - cost_in(edges, region, after)
    == cost_in(between, parts, parts_before) - cost_in(between, parts, parts_after)
  claim if pays_same_in(between, parts, parts_before, parts_after) {
    pays_same_in(edges, region, before, after)
  }

  if edges.size > 0 {
    rest = edges[..edges.size - 1]
    contraction_keeps_savings(
      rest, part_of, parts_before, parts_after, before, after, region, parts,
    )
  }
}
