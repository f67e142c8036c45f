// The search: greedy merges, and then moves and joins while they help.

import ./joins { join_groups }
import ./judgments { Edge }
import ./moves { link_nodes, move_nodes, content_nodes_cant_improve }
import ./partitions { NodeCount, compose, connect, contract, count_groups, is_contracted }
import ./rules { no_move_helps }

// Returns each node's group. The edges have to be contracted already, so that each joins two
// different nodes and none is a must_be_same.
//
// This ends because each move and join lowers the cost, and no split raises it.
pub fn search(node_count: NodeCount, edges: [Edge]) -> List<Size> {
  proved require is_contracted(edges, node_count)
  claim result.size == node_count
  claim no_move_helps(edges, result)

  var group_of = join_groups(node_count, edges)
  links = link_nodes(node_count, edges)
  while move_nodes(links, edit group_of) {
    // A node that left may have been all that held its group together.
    piece_of = connect(node_count, edges, edge => {
      edge.says_same() and group_of[edge.a] == group_of[edge.b]
    })

    group_of = compose(piece_of, join_groups(count_groups(piece_of), contract(edges, piece_of)))
  }

  proof content_nodes_cant_improve(edges, group_of)
  group_of
}
