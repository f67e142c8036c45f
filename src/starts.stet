// A rerun's search, which begins at the earlier groups.

part proofs/starts

import ./absolutes { Bundles }
import ./islands { has_cheaper, keep_unless_cheaper }
import ./judgments { Edge }
import ./partitions {
  NodeCount, alone, connect, contracted, count_groups, is_composed, is_contracted,
  is_numbered_below, is_numbered_in_order, keeps_apart, split_off,
}
import ./patches { take_cheaper_patches }
import ./progress { expansion_improves, improves, pays_same_in }
import ./regions { group_stays_whole, groups_stay_inside, same_groups_cost_the_same }
import ./rules {
  are_in_range, changes_for_a_reason, cost_in, cost_of, cuts_no_tie, has_same_groups_in,
  is_connected, is_cut_off, is_in, is_island, is_light, is_permitted, is_permitted_in, is_settled,
  is_start, no_island_costs_more, no_region_costs_more, refines,
}
import ./search { search_from }

// Returns each node's group in a rerun. `plain` has the groups that a plain call gives.
pub fn regroup(
  node_count: NodeCount,
  edges: [Edge],
  earlier: [Int?],
  plain: List<Size>,
) -> List<Size> {
  proved require is_light(edges), are_in_range(edges, node_count), earlier.size == node_count
  proved require plain.size == node_count, is_numbered_below(plain, node_count)
  proved require is_settled(edges, plain)
  claim never panics
  claim terminates
  claim result.size == node_count and is_numbered_below(result, node_count)
  claim is_numbered_in_order(result) and is_settled(edges, result)
  claim no_island_costs_more(edges, result, plain)
  claim any start: List<Size> {
    is_start(edges, earlier, start)
      and changes_for_a_reason(edges, start, result)
      and no_region_costs_more(edges, result, start)
  }

  start = find_start(node_count, edges, earlier)
  resumed = resume(node_count, edges, start)
  cheaper = keep_unless_cheaper(node_count, edges, resumed, plain)
  proof cheaper_islands_have_a_reason(edges, start, resumed, plain, cheaper)
  restore_start(node_count, edges, start, cheaper)
}

// The start has each earlier group split into its connected pieces, and each new node alone.
fn find_start(node_count: NodeCount, edges: [Edge], earlier: [Int?]) -> List<Size> {
  proved require earlier.size == node_count, are_in_range(edges, node_count)
  claim never panics
  claim result.size == node_count and is_numbered_below(result, node_count)
  claim is_connected(edges, result) and is_start(edges, earlier, result)

  connect(node_count, edges, edge => {
    edge.says_same()
      and earlier.get(edge.a) is some(some(_))
      and earlier.get(edge.a) == earlier.get(edge.b)
  })
}

// Searches on from the given groups, which are the start, or an answer with some of the start put
// back. It mends them where they violate an absolute judgment. Then it moves nodes, joins groups
// and cuts them anew while that helps.
fn resume(node_count: NodeCount, edges: [Edge], given: [Size]) -> List<Size> {
  proved require is_light(edges), are_in_range(edges, node_count)
  proved require any group_of: List<Size> { is_permitted(edges, group_of) }
  proved require given.size == node_count, is_numbered_below(given, node_count)
  proved require is_connected(edges, given)
  claim never panics
  claim terminates
  claim result.size == node_count
    and is_numbered_below(result, node_count)
    and is_settled(edges, result)
  claim is_numbered_in_order(result) and changes_for_a_reason(edges, given, result)
  claim if is_permitted(edges, given) { improves(edges, given, result) }

  bundles = Bundles(node_count, edges)
  between = bundles.edges_between()
  placed = place_bundles(bundles.bundle_of, given)
  mended = dissolve_barred(between, placed)
  group_of_bundle = search_from(mended.size, between, mended)
  group_of = bundles.expand(group_of_bundle)

  spec bundle_of = bundles.bundle_of
  spec expanded = bundle_of.map(bundle => mended[bundle])
  proof expansion_improves(edges, bundle_of, mended, group_of_bundle, expanded, group_of)
  prove every region: List<Bool> {
    if is_cut_off(edges, region) and is_permitted_in(edges, region, given) {
      pays_same_in(edges, region, given, expanded)
    }
  } by {
    mending_spares_region(edges, region, given, bundle_of, placed, mended, expanded)
  }

  proof improvement_is_a_reason(edges, given, expanded, group_of)
  proof unmended_start_improves(edges, given, expanded, group_of)
  group_of
}

// Puts the start's groups back on each patch where they keep the absolutes and cost strictly less.
// That can give their neighbors a reason to move, so the search resumes, and this looks again.
fn restore_start(
  node_count: NodeCount,
  edges: [Edge],
  start: [Size],
  take group_of: List<Size>,
) -> List<Size> {
  proved require is_light(edges), are_in_range(edges, node_count)
  proved require start.size == node_count,
    is_numbered_below(start, node_count),
    is_connected(edges, start)
  proved require group_of.size == node_count, is_numbered_below(group_of, node_count)
  proved require is_numbered_in_order(group_of), is_settled(edges, group_of)
  proved require changes_for_a_reason(edges, start, group_of)
  claim never panics
  claim terminates
  claim result.size == node_count and is_numbered_below(result, node_count)
  claim is_numbered_in_order(result) and is_settled(edges, result)
  claim changes_for_a_reason(edges, start, result) and no_region_costs_more(edges, result, start)
  claim no_island_costs_more(edges, result, old group_of)

  while take_cheaper_patches(node_count, edges, group_of, start) is some(restored) {
    // Each island only gets cheaper, so the rules about whole islands still hold.
    invariant improves(edges, old group_of, group_of)
    decreases cost_of(edges, group_of)

    group_of = resume(node_count, edges, restored)
    proof improvement_adds_no_cost(edges, restored, group_of)
  }

  proof improvement_keeps_reasons(edges, start, old group_of, group_of)
  group_of
}

// Puts each bundle in the group of its lowest node.
fn place_bundles(bundle_of: [Size], group_of: [Size]) -> List<Size> {
  proved require group_of.size == bundle_of.size, is_numbered_in_order(bundle_of)
  claim never panics
  claim result.size <= bundle_of.size and is_placed(result, bundle_of, group_of)

  var group_of_bundle = List<Size>()
  for node, bundle in bundle_of {
    if bundle == group_of_bundle.size { group_of_bundle.push(group_of[node]) }
  }

  group_of_bundle
}

// Breaks up each group that has a must_differ inside it, so that greedy joins choose where it's
// cut. Taking out just the edge's ends would leave the two things that they belong to as one group.
fn dissolve_barred(edges: [Edge], group_of: [Size]) -> List<Size> {
  proved require is_contracted(edges, group_of.size), is_numbered_below(group_of, 1 << 32)
  claim never panics
  claim keeps_apart(edges, result) and spares_unbarred(edges, group_of, result)

  var is_barred = List.filled(count_groups(group_of), false)
  for at, edge in edges {
    invariant every group, barred in is_barred { barred == has_bar(edges[..at], group_of, group) }

    if edge.judgment is :must_differ and group_of[edge.a] == group_of[edge.b] {
      is_barred[group_of[edge.a]] = true
    }
  }

  split_off(group_of, node => if is_barred[group_of[node]] { node } else { none })
}

// The claims above are written in these terms.

// Each bundle is in the group of one of its nodes.
spec fn is_placed(placed: [Size], bundle_of: [Size], group_of: [Size]) -> Bool {
  bundle_of.size == group_of.size
    and is_numbered_below(bundle_of, placed.size)
    and every bundle, group in placed {
      any node in 0..bundle_of.size { bundle_of[node] == bundle and group_of[node] == group }
    }
}

spec fn has_bar(edges: [Edge], group_of: [Size], group: Size) -> Bool {
  any edge in edges {
    edge.judgment is :must_differ
      and group_of.get(edge.a) == group
      and group_of.get(edge.b) == group
  }
}

// A group with no must_differ inside it has the same nodes as before.
spec fn spares_unbarred(edges: [Edge], before: [Size], after: [Size]) -> Bool {
  after.size == before.size and every node, group in before {
    has_bar(edges, before, group) or every other, other_group in before {
      (after[node] == after[other]) == (group == other_group)
    }
  }
}
