// The absolute judgments. Nodes that must be the same form a bundle, which the search treats as
// one node. A node that's tied to no other is a bundle by itself.

part proofs/absolutes

import ./chains { Loop, close_loop, edges_by_node }
import ./judgments { Edge }
import ./partitions { NodeCount, connect, contracted, is_composed, leaves }
import ./rules {
  cost_of, goes_against, has_ends_below, is_contradiction, is_permitted, is_together, move_helps,
  no_move_helps, weight_of,
}

// Returns each node's bundle.
pub fn bundle_nodes(node_count: NodeCount, edges: [Edge]) -> List<Size> {
  claim result.size == node_count and only_tied_nodes_share(edges, result)

  connect(node_count, edges, edge => edge.judgment is :must_be_same)
}

// Finds the first must_differ edge that's inside a bundle, and the chain that ties its ends.
pub fn find_contradiction(edges: [Edge], bundle_of: [Size]) -> Loop? {
  claim if result is some(found) { is_contradiction(edges, found) }

  at = try edges.find_where(edge => {
    edge.judgment is :must_differ and bundle_of[edge.a] == bundle_of[edge.b]
  })

  touching = edges_by_node(bundle_of.size, edges)
  found = close_loop(edges, touching, at, step => step.edge.judgment is :must_be_same)
    else panic("a bundle is connected by must_be_same edges")
  found
}

pub fn keeps_absolutes(edges: [Edge], group_of: [Size]) -> Bool {
  claim if result { is_permitted(edges, group_of) }

  edges.all(edge => not (edge.is_absolute() and edge.is_contradicted_by(group_of)))
}

// A node that shares its bundle has a must_be_same edge to some other node.
pub spec fn only_tied_nodes_share(edges: [Edge], bundle_of: [Size]) -> Bool {
  every node, bundle in bundle_of {
    every other, other_bundle in bundle_of {
      if other != node and other_bundle == bundle {
        any edge in edges { edge.judgment is :must_be_same and leaves(edge, node) }
      }
    }
  }
}
