// Why an island whose start keeps the absolutes only leaves it to cost less.

part of starts

// A start that keeps the absolutes in a region has nothing to mend there.
proof fn mending_spares_region(
  edges: [Edge],
  region: [Bool],
  start: [Size],
  bundle_of: [Size],
  placed: [Size],
  mended: [Size],
  expanded: [Size],
) {
  spec between = contracted(edges, bundle_of)

  require start.size <= 1 << 32, are_in_range(edges, start.size)
  require is_cut_off(edges, region),
    is_permitted_in(edges, region, start),
    is_connected(edges, start)
  require is_connected(edges, bundle_of)
  require every labels: List<Size> {
    if cuts_no_tie(edges, labels) { refines(bundle_of, labels) }
  }

  require is_placed(placed, bundle_of, start), spares_unbarred(between, placed, mended)
  require is_composed(expanded, bundle_of, mended)

  claim pays_same_in(edges, region, start, expanded)

  groups_stay_inside(edges, region, start)
  groups_stay_inside(edges, region, bundle_of)

  // Each of the region's bundles is in one group already.
  masked = alone(start.size).map(node => if is_in(region, node) { start[node] } else { 0 })
  prove cuts_no_tie(edges, masked)
  prove every node, bundle in bundle_of {
    if is_in(region, node) { placed[bundle] == start[node] }
  }

  prove every node, group in start {
    if is_in(region, node) { not has_bar(between, placed, group) }
  } by {
    contraction_adds_no_bar(edges, bundle_of, start, placed, group)
  }
}

proof fn contraction_adds_no_bar(
  edges: [Edge],
  bundle_of: [Size],
  start: [Size],
  placed: [Size],
  group: Size,
) {
  require bundle_of.size == start.size, not has_bar(edges, start, group)
  require every node, bundle in bundle_of {
    if placed.get(bundle) == group { start[node] == group }
  }

  claim not has_bar(contracted(edges, bundle_of), placed, group)

  if edges.size > 0 {
    contraction_adds_no_bar(edges[..edges.size - 1], bundle_of, start, placed, group)
  }
}

proof fn improvement_is_a_reason(edges: [Edge], start: [Size], mended: [Size], group_of: [Size]) {
  require start.size == group_of.size <= 1 << 32, are_in_range(edges, start.size)
  require is_connected(edges, start), is_connected(edges, group_of), is_permitted(edges, group_of)
  require progress.improves(edges, mended, group_of)
  require every region: List<Bool> {
    if is_cut_off(edges, region) and is_permitted_in(edges, region, start) {
      pays_same_in(edges, region, start, mended)
    }
  }

  claim changes_for_a_reason(edges, start, group_of)

  prove every region: List<Bool> {
    if is_cut_off(edges, region) and is_permitted_in(edges, region, start) {
      has_same_groups_in(region, start, group_of)
        or cost_in(edges, region, group_of) < cost_in(edges, region, start)
    }
  } by {
    if pays_same_in(edges, region, start, group_of) {
      same_prices_mean_same_groups(edges, region, start, group_of)
    }
  }
}

// Connected groups are known by the edges that they overrule.
proof fn same_prices_mean_same_groups(
  edges: [Edge],
  region: [Bool],
  first: [Size],
  second: [Size],
) {
  require first.size == second.size <= 1 << 32, are_in_range(edges, first.size)
  require is_cut_off(edges, region), pays_same_in(edges, region, first, second)
  require is_permitted_in(edges, region, first), is_connected(edges, first)
  require is_permitted_in(edges, region, second), is_connected(edges, second)
  claim has_same_groups_in(region, first, second)

  // The region is whole groups of each, and neither cuts one of the other's.
  groups_stay_inside(edges, region, first)
  groups_stay_inside(edges, region, second)
  group_stays_whole(edges, region, first, second)
  group_stays_whole(edges, region, second, first)
}

proof fn cheaper_islands_have_a_reason(
  edges: [Edge],
  start: [Size],
  kept: [Size],
  offered: [Size],
  group_of: [Size],
) {
  require kept.size == group_of.size, changes_for_a_reason(edges, start, kept)
  require every island: List<Bool> {
    if is_island(edges, island, group_of.size) {
      has_cheaper(edges, island, group_of, kept, offered)
    }
  }

  claim changes_for_a_reason(edges, start, group_of)
}

proof fn improvement_adds_no_cost(edges: [Edge], before: [Size], after: [Size]) {
  require are_in_range(edges, before.size)
  require improves(edges, before, after)
  claim cost_of(edges, after) <= cost_of(edges, before)
  claim no_island_costs_more(edges, after, before)

  prove every region: List<Bool> {
    if is_cut_off(edges, region) {
      cost_in(edges, region, after) <= cost_in(edges, region, before)
    }
  }

  everywhere = before.map(_ => true)
  prove is_cut_off(edges, everywhere)
}

proof fn improvement_keeps_reasons(edges: [Edge], start: [Size], before: [Size], after: [Size]) {
  require start.size == before.size == after.size,
    start.size <= 1 << 32,
    are_in_range(edges, start.size)
  require is_connected(edges, before), is_permitted(edges, before)
  require is_connected(edges, after), is_permitted(edges, after)
  require changes_for_a_reason(edges, start, before), improves(edges, before, after)
  claim changes_for_a_reason(edges, start, after)

  improvement_is_a_reason(edges, before, before, after)
  prove every island: List<Bool> {
    if is_island(edges, island, after.size) and is_permitted_in(edges, island, start) {
      has_same_groups_in(island, start, after)
        or cost_in(edges, island, after) < cost_in(edges, island, start)
    }
  } by {
    if has_same_groups_in(island, start, before) {
      same_groups_cost_the_same(edges, island, start, before)
    }
  }
}

proof fn unmended_start_improves(edges: [Edge], start: [Size], mended: [Size], group_of: [Size]) {
  require improves(edges, mended, group_of)
  require every region: List<Bool> {
    if is_cut_off(edges, region) and is_permitted_in(edges, region, start) {
      pays_same_in(edges, region, start, mended)
    }
  }

  require are_in_range(edges, start.size)

  claim if is_permitted(edges, start) { improves(edges, start, group_of) }
}
