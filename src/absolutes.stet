// The absolute judgments. Nodes that must be the same form a bundle, which the search treats as
// one node. A node that's tied to no other is a bundle by itself.

part proofs/absolutes

import ./chains { Loop, close_loop }
import ./judgments { Edge }
import ./neighbors { Neighbors }
import ./partitions {
  NodeCount, compose, connect, contract, contracted, contraction_keeps_cost,
  contraction_keeps_permission, count_groups, expansion_is_connected, expansion_leaves_no_join,
  is_composed, is_finest, is_numbered_below, is_numbered_in_order, keeps_apart, keeps_together,
}
import ./rules {
  are_in_range, cost_of, cuts_no_tie, is_connected, is_contradiction, is_permitted, is_settled,
  move_helps, moves_only_tied, no_join_helps, no_move_helps, no_tied_move_helps,
}

// Edges, and the bundle that they put each node in.
pub type Bundles { pub readonly edges: [Edge], pub readonly bundle_of: List<Size> }
  claim @bundle_of.size <= 1 << 32 and are_in_range(@edges, @bundle_of.size)
  claim is_numbered_below(@bundle_of, @bundle_of.size) and is_numbered_in_order(@bundle_of)
  claim keeps_together(@edges, is_tie, @bundle_of) and is_finest(@edges, is_tie, @bundle_of)
  claim is_connected(@edges, @bundle_of)

pub fn Bundles.new(node_count: NodeCount, edges: [Edge]) -> Bundles {
  proved require are_in_range(edges, node_count)
  claim never panics
  claim result.edges == edges and result.bundle_of.size == node_count

  Bundles { edges, bundle_of: connect(node_count, edges, is_tie) }
}

fn is_tie(edge: Edge) -> Bool { edge.judgment is :must_be_same }

// Finds the first must_differ edge that's inside a bundle, and the chain that ties its ends.
pub fn Bundles.find_contradiction(self) -> Loop? {
  claim never panics
  claim if result is some(found) { is_contradiction(@edges, found) }
  claim (result is none) == keeps_apart(@edges, @bundle_of)

  at = try @edges.find_where(edge => {
    edge.judgment is :must_differ and @bundle_of[edge.a] == @bundle_of[edge.b]
  })

  found = close_loop(Neighbors(@edges, @bundle_of, :ties), at)
    else panic("a bundle is connected by must_be_same edges")
  found
}

pub fn Bundles.count(self) -> Int { count_groups(@bundle_of) }

// Returns the edges for the search, whose nodes are the bundles.
pub fn Bundles.edges_between(self) -> List<Edge> { contract(@edges, @bundle_of) }

// Returns each node's group, once the search has settled the groups of the bundles.
pub fn Bundles.expand(self, group_of_bundle: [Size]) -> List<Size> {
  spec between = contracted(@edges, @bundle_of)

  proved require keeps_apart(@edges, @bundle_of), group_of_bundle.size <= @bundle_of.size
  proved require is_numbered_below(@bundle_of, group_of_bundle.size)
  proved require is_numbered_below(group_of_bundle, group_of_bundle.size)
  proved require is_numbered_in_order(group_of_bundle)
  proved require keeps_apart(between, group_of_bundle), is_connected(between, group_of_bundle)
  proved require no_move_helps(between, group_of_bundle), no_join_helps(between, group_of_bundle)
  claim never panics
  claim is_composed(result, @bundle_of, group_of_bundle) and is_settled(@edges, result)
  claim is_numbered_below(result, result.size) and is_numbered_in_order(result)

  group_of = compose(@bundle_of, group_of_bundle)
  proof bundles_keep_absolutes(@edges, @bundle_of, group_of_bundle, group_of)
  proof settled_bundles_settle_ties(@edges, @bundle_of, group_of_bundle, group_of)
  proof expansion_is_connected(@edges, @bundle_of, group_of_bundle, group_of)
  proof expansion_leaves_no_join(@edges, @bundle_of, group_of_bundle, group_of)
  group_of
}
