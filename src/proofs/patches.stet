// Why comparing patches is enough to compare any region that's made of them.

part of patches

// What the edges cost that start in the region, and in one of the first `count` patches.
spec fn cost_below(
  edges: [Edge],
  region: [Bool],
  patch_of: [Size],
  count: Int,
  group_of: [Size],
) -> Int {
  edges.sum(
    edge => if is_in(region, edge.a) and patch_of.get(edge.a) is some(patch) and patch < count {
      price_of(edge, group_of)
    } else {
      0
    }
  )
}

spec fn saving_on(
  edges: [Edge],
  patch_of: [Size],
  patch: Int,
  before: [Size],
  after: [Size],
) -> Int {
  numbered_cost(edges, patch_of, patch, before) - numbered_cost(edges, patch_of, patch, after)
}

proof fn patch_adds_its_cost(
  edges: [Edge],
  region: [Bool],
  patch_of: [Size],
  patch: Int,
  is_inside: Bool,
  group_of: [Size],
) {
  require every node, own in patch_of {
    if own == patch { is_in(region, node) == is_inside }
  }

  claim cost_below(edges, region, patch_of, patch + 1, group_of)
      - cost_below(edges, region, patch_of, patch, group_of)
    == if is_inside { numbered_cost(edges, patch_of, patch, group_of) } else { 0 }

  if edges.size > 0 {
    patch_adds_its_cost(edges[..edges.size - 1], region, patch_of, patch, is_inside, group_of)
  }
}

// If none of a region's patches loses, the region saves at least as much as any of them.
proof fn savings_add_up(
  edges: [Edge],
  region: [Bool],
  patch_of: [Size],
  count: Int,
  before: [Size],
  after: [Size],
) {
  require count >= 0, respects(patch_of, region)
  require every node, patch in patch_of {
    if is_in(region, node) { saving_on(edges, patch_of, patch, before, after) >= 0 }
  }

  spec saving = cost_below(edges, region, patch_of, count, before)
    - cost_below(edges, region, patch_of, count, after)
  claim saving >= 0
  claim every node, patch in patch_of {
    if is_in(region, node) and patch < count {
      saving >= saving_on(edges, patch_of, patch, before, after)
    }
  }

  if count > 0 {
    is_inside = any node, patch in patch_of { patch == count - 1 and is_in(region, node) }
    savings_add_up(edges, region, patch_of, count - 1, before, after)
    patch_adds_its_cost(edges, region, patch_of, count - 1, is_inside, before)
    patch_adds_its_cost(edges, region, patch_of, count - 1, is_inside, after)
  }
}

proof fn region_saves(
  edges: [Edge],
  region: [Bool],
  patch_of: [Size],
  before: [Size],
  after: [Size],
) {
  require are_in_range(edges, patch_of.size)
  require is_numbered_below(patch_of, patch_of.size), respects(patch_of, region)
  require every node, patch in patch_of {
    if is_in(region, node) { saving_on(edges, patch_of, patch, before, after) >= 0 }
  }

  spec saving = cost_in(edges, region, before) - cost_in(edges, region, after)
  claim saving >= 0
  claim every node, patch in patch_of {
    if is_in(region, node) { saving >= saving_on(edges, patch_of, patch, before, after) }
  }

  savings_add_up(edges, region, patch_of, patch_of.size, before, after)
}

// Both groupings part the ends of an edge that leads out of the region.
proof fn only_inside_differs(edges: [Edge], region: [Bool], first: [Size], second: [Size]) {
  require first.size == second.size, are_in_range(edges, first.size)
  require respects(first, region), respects(second, region)

  spec inside = edges_inside(edges, region)
  claim cost_in(edges, region, first) - cost_in(edges, region, second)
    == cost_of(inside, first) - cost_of(inside, second)

  if edges.size > 0 {
    only_inside_differs(edges[..edges.size - 1], region, first, second)
  }
}

proof fn no_patch_means_no_region(
  edges: [Edge],
  patch_of: [Size],
  kept: [Size],
  offered: [Size],
  takes_offer: [Bool],
) {
  require are_in_range(edges, patch_of.size)
  require are_patches(edges, patch_of, kept, offered),
    is_choice(takes_offer, edges, patch_of, kept, offered)
  require not takes_offer.has(true)
  claim if is_permitted(edges, kept) { no_region_costs_more(edges, kept, offered) }

  prove every region: List<Bool> {
    inside = edges_inside(edges, region)
    if is_permitted(edges, kept)
        and respects(kept, region)
        and respects(offered, region)
        and is_permitted(inside, offered) {
      cost_of(inside, kept) <= cost_of(inside, offered)
    }
  } by {
    // The offer breaks no absolute here, so it can only have been refused for not being cheaper.
    prove every node, patch in patch_of {
      if is_in(region, node) { not breaks_patch(edges, patch_of, patch, offered) }
    }

    region_saves(edges, region, patch_of, offered, kept)
    only_inside_differs(edges, region, kept, offered)
  }
}

proof fn cheaper_patches_improve(
  edges: [Edge],
  patch_of: [Size],
  kept: [Size],
  offered: [Size],
  takes_offer: [Bool],
  mixed: [Size],
) {
  require patch_of.size <= 1 << 32, are_in_range(edges, patch_of.size)
  require are_patches(edges, patch_of, kept, offered),
    is_choice(takes_offer, edges, patch_of, kept, offered)
  require takes_offer.has(true)
  require has_same_groups_in(takes_offer, mixed, offered),
    has_same_groups_in(outside(takes_offer), mixed, kept)
  claim breaks_no_more(edges, kept, mixed)
  claim improves(edges, kept, mixed) and cost_of(edges, mixed) < cost_of(edges, kept)

  prove every edge in edges {
    is_together(edge, mixed)
      == if is_in(takes_offer, edge.a) {
        is_together(edge, offered)
      } else {
        is_together(edge, kept)
      }
  }

  prove every node, patch in patch_of {
    saving_on(edges, patch_of, patch, kept, mixed)
      == if takes_offer[node] { saving_on(edges, patch_of, patch, kept, offered) } else { 0 }
  } by {
    if takes_offer[node] {
      patch_pays_the_same(edges, patch_of, patch, mixed, offered)
    } else {
      patch_pays_the_same(edges, patch_of, patch, mixed, kept)
    }
  }

  prove every region: List<Bool> {
    if is_cut_off(edges, region) { improves_in(edges, region, kept, mixed) }
  } by {
    groups_stay_inside(edges, region, patch_of)
    region_saves(edges, region, patch_of, kept, mixed)
  }

  everywhere = patch_of.map(_ => true)
  region_saves(edges, everywhere, patch_of, kept, mixed)
  prove cost_in(edges, everywhere, kept) == cost_of(edges, kept)
  prove cost_in(edges, everywhere, mixed) == cost_of(edges, mixed)
}

proof fn patch_pays_the_same(
  edges: [Edge],
  patch_of: [Size],
  patch: Size,
  first: [Size],
  second: [Size],
) {
  require every edge in edges {
    if patch_of.get(edge.a) == patch { is_together(edge, first) == is_together(edge, second) }
  }

  claim numbered_cost(edges, patch_of, patch, first)
    == numbered_cost(edges, patch_of, patch, second)
}
