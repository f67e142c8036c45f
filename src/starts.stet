// A rerun's search, which begins at the earlier groups.

import ./absolutes { bundle_nodes, bundles_keep_absolutes, settled_bundles_settle_ties }
import ./judgments { Edge }
import ./partitions {
  NodeCount, compose, connect, contract, count_groups, is_contracted, is_numbered_below,
  is_numbered_in_order, keeps_apart, expansion_is_connected, expansion_leaves_no_join,
}
import ./rules { has_ends_below, is_connected, is_light, is_permitted, is_settled }
import ./search { search_from }

// Splits each earlier group into its connected pieces, and leaves each new node alone.
pub fn find_start(node_count: NodeCount, edges: [Edge], earlier: [Int?]) -> List<Size> {
  proved require earlier.size == node_count,
    every edge in edges { has_ends_below(edge, node_count) }
  claim never panics
  claim result.size == node_count and is_numbered_below(result, node_count)
  claim is_connected(edges, result)

  connect(node_count, edges, edge => {
    edge.says_same()
      and earlier.get(edge.a) is some(some(_))
      and earlier.get(edge.a) == earlier.get(edge.b)
  })
}

// Mends the start where it violates an absolute judgment, and then moves and joins while that
// helps.
pub fn resume(node_count: NodeCount, edges: [Edge], start: [Size]) -> List<Size> {
  proved require is_light(edges), every edge in edges { has_ends_below(edge, node_count) }
  proved require any group_of: List<Size> { is_permitted(edges, group_of) }
  proved require start.size == node_count, is_numbered_below(start, node_count)
  claim never panics
  claim terminates
  claim result.size == node_count
    and is_numbered_below(result, node_count)
    and is_settled(edges, result)

  bundle_of = bundle_nodes(node_count, edges)
  between = contract(edges, bundle_of)
  mended = dissolve_barred(between, place_bundles(bundle_of, start))
  group_of_bundle = search_from(mended.size, between, mended)
  group_of = compose(bundle_of, group_of_bundle)
  proof bundles_keep_absolutes(edges, bundle_of, group_of_bundle, group_of)
  proof settled_bundles_settle_ties(edges, bundle_of, group_of_bundle, group_of)
  proof expansion_is_connected(edges, bundle_of, group_of_bundle, group_of)
  proof expansion_leaves_no_join(edges, bundle_of, group_of_bundle, group_of)
  group_of
}

// Puts each bundle in the group of its lowest node.
fn place_bundles(bundle_of: [Size], group_of: [Size]) -> List<Size> {
  proved require group_of.size == bundle_of.size, is_numbered_in_order(bundle_of)
  claim never panics
  claim result.size <= bundle_of.size and is_numbered_below(bundle_of, result.size)
  claim every bundle, group in result {
    any node in 0..bundle_of.size { bundle_of[node] == bundle and group_of[node] == group }
  }

  var group_of_bundle = List<Size>()
  for node, bundle in bundle_of {
    invariant group_of_bundle.size <= node
    invariant every done in 0..node { bundle_of[done] < group_of_bundle.size }

    if bundle == group_of_bundle.size { group_of_bundle.push(group_of[node]) }
  }

  group_of_bundle
}

// Breaks up each group that has a must_differ inside it, so that greedy joins choose where it's
// cut. Taking out just the edge's ends would leave the two things that they belong to as one group.
fn dissolve_barred(edges: [Edge], group_of: [Size]) -> List<Size> {
  proved require is_contracted(edges, group_of.size), is_numbered_below(group_of, 1 << 32)
  claim never panics
  claim result.size == group_of.size and keeps_apart(edges, result)

  group_count = count_groups(group_of)
  var is_barred = List.filled(group_count, false)
  for edge in edges {
    if edge.judgment is :must_differ and group_of[edge.a] == group_of[edge.b] {
      is_barred[group_of[edge.a]] = true
    }
  }

  List.filled_by(group_of.size, node => {
    if is_barred[group_of[node]] { group_count + node } else { group_of[node] }
  })
}
