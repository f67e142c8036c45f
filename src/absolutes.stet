// The absolute judgments. Nodes that must be the same form a bundle, which the search treats as
// one node. A node that's tied to no other is a bundle by itself.

part proofs/absolutes

import ./chains { Loop, close_loop }
import ./judgments { Edge }
import ./neighbors { Neighbors }
import ./partitions {
  NodeCount, connect, contracted, contraction_keeps_cost, contraction_keeps_permission, is_composed,
  is_finest, is_numbered_below, is_numbered_in_order, keeps_apart, keeps_together,
}
import ./rules {
  are_in_range, cost_of, cuts_no_tie, is_connected, is_contradiction, is_permitted, move_helps,
  moves_only_tied, no_move_helps, no_tied_move_helps,
}

// Returns each node's bundle.
pub fn bundle_nodes(node_count: NodeCount, edges: [Edge]) -> List<Size> {
  proved require are_in_range(edges, node_count)
  claim never panics
  claim result.size == node_count and is_numbered_below(result, node_count)
  claim is_numbered_in_order(result)
  claim keeps_together(edges, is_tie, result) and is_finest(edges, is_tie, result)
  claim is_connected(edges, result)

  connect(node_count, edges, is_tie)
}

fn is_tie(edge: Edge) -> Bool { edge.judgment is :must_be_same }

// Finds the first must_differ edge that's inside a bundle, and the chain that ties its ends.
pub fn find_contradiction(edges: [Edge], bundle_of: [Size]) -> Loop? {
  proved require are_in_range(edges, bundle_of.size)
  proved require keeps_together(edges, is_tie, bundle_of), is_finest(edges, is_tie, bundle_of)
  claim never panics
  claim if result is some(found) { is_contradiction(edges, found) }
  claim (result is none) == keeps_apart(edges, bundle_of)

  at = try edges.find_where(edge => {
    edge.judgment is :must_differ and bundle_of[edge.a] == bundle_of[edge.b]
  })

  found = close_loop(Neighbors(edges, bundle_of, :ties), at)
    else panic("a bundle is connected by must_be_same edges")
  found
}
