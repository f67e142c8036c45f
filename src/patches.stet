// A patch is a smallest set of nodes that's made of whole groups in each of two groupings. Both
// part the ends of any edge between patches, so each patch can take its groups from either.

part proofs/patches

import ./judgments { Edge }
import ./partitions {
  NodeCount, connect, cost_by_part, is_match_inside, is_numbered_below, numbered_cost,
}
import ./progress { improves, improves_in }
import ./regions { groups_stay_inside, mix, outside, sides }
import ./rules {
  are_in_range, cost_in, cost_of, cuts_no_group_edge, edges_inside, goes_against,
  has_same_groups_in, is_connected, is_cut_off, is_in, is_light, is_permitted, is_together,
  no_region_costs_more, price_of, refines, respects,
}

// Gives a patch the groups of `offered` if they keep the absolutes and cost strictly less there
// than those of `kept`. Returns none if that's so of no patch.
pub fn take_cheaper_patches(
  node_count: NodeCount,
  edges: [Edge],
  kept: [Size],
  offered: [Size],
) -> List<Size>? {
  proved require is_light(edges), are_in_range(edges, node_count)
  proved require kept.size == node_count,
    is_numbered_below(kept, node_count),
    is_connected(edges, kept)
  proved require offered.size == node_count,
    is_numbered_below(offered, node_count),
    is_connected(edges, offered)
  claim never panics
  claim terminates
  claim if result is none and is_permitted(edges, kept) {
    no_region_costs_more(edges, kept, offered)
  }

  claim if result is some(mixed) {
    mixed.size == node_count
      and is_numbered_below(mixed, node_count)
      and is_connected(edges, mixed)
      and breaks_no_more(edges, kept, mixed)
      and improves(edges, kept, mixed)
      and cost_of(edges, mixed) < cost_of(edges, kept)
  }

  patch_of = find_patches(node_count, edges, kept, offered)
  takes_offer = choose_patches(edges, patch_of, kept, offered)
  if not takes_offer.has(true) {
    proof no_patch_means_no_region(edges, patch_of, kept, offered, takes_offer)
    return none
  }

  mixed = mix(node_count, edges, takes_offer, offered, kept)
  proof cheaper_patches_improve(edges, patch_of, kept, offered, takes_offer, mixed)
  mixed
}

// Returns each node's patch.
fn find_patches(node_count: NodeCount, edges: [Edge], first: [Size], second: [Size]) -> List<Size> {
  proved require are_in_range(edges, node_count)
  proved require first.size == node_count, is_connected(edges, first)
  proved require second.size == node_count, is_connected(edges, second)
  claim never panics
  claim are_patches(edges, result, first, second)

  patch_of = connect(node_count, edges, edge => {
    is_match_inside(edge, first) or is_match_inside(edge, second)
  })

  prove cuts_no_group_edge(edges, first, patch_of) and cuts_no_group_edge(edges, second, patch_of)
  prove every region: List<Bool> {
    if respects(first, region) and respects(second, region) { respects(patch_of, region) }
  } by {
    prove refines(patch_of, sides(region, node_count))
  }

  patch_of
}

// Returns whether each node's patch should take the offer.
fn choose_patches(edges: [Edge], patch_of: [Size], kept: [Size], offered: [Size]) -> List<Bool> {
  proved require is_light(edges), are_in_range(edges, patch_of.size)
  proved require kept.size == patch_of.size, offered.size == patch_of.size
  proved require is_numbered_below(patch_of, 1 << 32)
  claim never panics
  claim is_choice(result, edges, patch_of, kept, offered)

  kept_costs = cost_by_part(edges, patch_of, kept)
  offered_costs = cost_by_part(edges, patch_of, offered)
  var is_broken = List.filled(kept_costs.size, false)
  for at, edge in edges {
    invariant every patch, broken in is_broken {
      broken == breaks_patch(edges[..at], patch_of, patch, offered)
    }

    if edge.judgment is :must_be_same | :must_differ and edge.is_contradicted_by(offered) {
      is_broken[patch_of[edge.a]] = true
    }
  }

  patch_of.map(patch => offered_costs[patch] < kept_costs[patch] and not is_broken[patch])
}

// The claims above are written in these terms.

// `after` keeps each absolute judgment that `before` does.
pub spec fn breaks_no_more(edges: [Edge], before: [Size], after: [Size]) -> Bool {
  every edge in edges {
    if edge.judgment is :must_be_same | :must_differ and goes_against(after, edge) {
      goes_against(before, edge)
    }
  }
}

spec fn are_patches(edges: [Edge], patch_of: [Size], first: [Size], second: [Size]) -> Bool {
  patch_of.size == first.size == second.size
    and is_numbered_below(patch_of, patch_of.size)
    and is_connected(edges, patch_of)
    and refines(first, patch_of)
    and refines(second, patch_of)
    and every region: List<Bool> {
      if respects(first, region) and respects(second, region) { respects(patch_of, region) }
    }
}

// The groups violate an absolute judgment that starts in this patch.
spec fn breaks_patch(edges: [Edge], patch_of: [Size], patch: Size, group_of: [Size]) -> Bool {
  any edge in edges {
    edge.judgment is :must_be_same | :must_differ
      and goes_against(group_of, edge)
      and patch_of.get(edge.a) == patch
  }
}

spec fn is_choice(
  takes_offer: [Bool],
  edges: [Edge],
  patch_of: [Size],
  kept: [Size],
  offered: [Size],
) -> Bool {
  takes_offer.size == patch_of.size and every node, patch in patch_of {
    takes_offer[node]
      == (numbered_cost(edges, patch_of, patch, offered)
          < numbered_cost(edges, patch_of, patch, kept)
        and not breaks_patch(edges, patch_of, patch, offered))
  }
}
