// A rerun's search, which begins at the earlier groups.

import ./absolutes { bundle_nodes }
import ./judgments { Edge }
import ./partitions { NodeCount, compose, connect, contract, count_groups }
import ./search { search_from }

// Splits each earlier group into its connected pieces, and leaves each new node alone.
pub fn find_start(node_count: NodeCount, edges: [Edge], earlier: [Int?]) -> List<Size> {
  connect(node_count, edges, edge => {
    edge.says_same() and earlier[edge.a] is some(id) and earlier[edge.b] == id
  })
}

// Mends the start where it violates an absolute judgment, and then moves and joins while that
// helps. The absolutes mustn't contradict each other.
pub fn resume(node_count: NodeCount, edges: [Edge], start: [Size]) -> List<Size> {
  bundle_of = bundle_nodes(node_count, edges)
  between = contract(edges, bundle_of)
  mended = dissolve_barred(between, place_bundles(bundle_of, start))
  compose(bundle_of, search_from(mended.size, between, mended))
}

// Puts each bundle in the group of its lowest node.
fn place_bundles(bundle_of: [Size], group_of: [Size]) -> List<Size> {
  var group_of_bundle = List<Size>()
  for node, bundle in bundle_of {
    if bundle == group_of_bundle.size { group_of_bundle.push(group_of[node]) }
  }

  group_of_bundle
}

// Breaks up each group that has a must_differ inside it, so that greedy joins choose where it's
// cut. Taking out just the edge's ends would leave the two things that they belong to as one group.
fn dissolve_barred(edges: [Edge], group_of: [Size]) -> List<Size> {
  group_count = count_groups(group_of)
  var is_barred = List.filled(group_count, false)
  for edge in edges {
    if edge.judgment is :must_differ and group_of[edge.a] == group_of[edge.b] {
      is_barred[group_of[edge.a]] = true
    }
  }

  List.filled_by(group_of.size, node => {
    if is_barred[group_of[node]] { group_count + node } else { group_of[node] }
  })
}
