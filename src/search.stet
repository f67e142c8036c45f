// The search: greedy merges, and then moves and joins while they help, and new cuts where a
// must_differ has parted the wrong nodes.

import ./joins { join_groups }
import ./judgments { Edge }
import ./moves { content_nodes_cant_improve, link_nodes, move_nodes }
import ./partitions {
  NodeCount, alone, compose, connect, contract, count_groups, expansion_adds_no_cost,
  expansion_is_connected, expansion_keeps_apart, expansion_leaves_no_join, is_contracted,
  is_match_inside, is_numbered_below, is_numbered_in_order, keeps_apart,
}
import ./patches { take_cheaper_patches }
import ./progress { expansion_improves, improves, no_dearer_edge_improves }
import ./rules { cost_of, is_connected, is_light, no_join_helps, no_move_helps }
import ./verdicts { gather_sets }
import ./worklist { Effort }

// A hub that moves no more often than this in a round is just finding its place.
const least_patience = 8

// Returns each node's group. The edges have to be contracted already, so that each joins two
// different nodes and none is a must_be_same.
pub fn search(node_count: NodeCount, edges: [Edge]) -> List<Size> {
  proved require is_contracted(edges, node_count), is_light(edges)
  claim never panics
  claim result.size == node_count and is_numbered_below(result, node_count)
  claim is_numbered_in_order(result)
  claim keeps_apart(edges, result) and no_move_helps(edges, result) and no_join_helps(edges, result)
  claim is_connected(edges, result)
  claim terminates

  settle(node_count, edges, join_groups(node_count, edges))
}

// The same search, from these groups and not from single nodes.
pub fn search_from(node_count: NodeCount, edges: [Edge], start: List<Size>) -> List<Size> {
  proved require is_contracted(edges, node_count), is_light(edges)
  proved require start.size == node_count, keeps_apart(edges, start)
  claim improves(edges, start, result)

  settle(node_count, edges, rejoin(edges, split(node_count, edges, start)))
}

// Moves nodes, joins groups and cuts them anew, until none of that helps. This ends because each of
// those lowers the cost, and no split raises it.
fn settle(node_count: NodeCount, edges: [Edge], take group_of: List<Size>) -> List<Size> {
  proved require is_contracted(edges, node_count), is_light(edges)
  proved require group_of.size == node_count, is_numbered_below(group_of, node_count)
  proved require is_numbered_in_order(group_of), keeps_apart(edges, group_of)
  proved require no_join_helps(edges, group_of), is_connected(edges, group_of)
  claim never panics
  claim result.size == node_count and is_numbered_below(result, node_count)
  claim is_numbered_in_order(result)
  claim keeps_apart(edges, result) and no_move_helps(edges, result) and no_join_helps(edges, result)
  claim is_connected(edges, result)
  claim improves(edges, old group_of, result)
  claim terminates

  graph = link_nodes(node_count, edges)
  var round = 0
  while move_nodes(graph, edit group_of, effort_in(round))
      or recut(node_count, edges, edit group_of) {
    // Each round starts from groups that joins have just settled, so if nothing changes, that's
    // all.
    invariant no_join_helps(edges, group_of) and is_connected(edges, group_of)

    // Moves, splits and joins each improve the islands that they touch.
    invariant improves(edges, old group_of, group_of)
    decreases cost_of(edges, group_of)

    group_of = rejoin(edges, split(node_count, edges, group_of))
    if effort_in(round).reach < edges.size { round += 1 }
  }

  proof content_nodes_cant_improve(edges, group_of)
  group_of
}

// A round reads every edge, and a move that waits for a join would need a round of its own. So the
// more rounds there have been, the larger the pieces that are joined or split on the spot, and the
// longer a moving hub is followed before its neighbors are left for the next round.
//
// The square starts small, so a graph that settles quickly hardly pays for it. But a piece of size
// n comes into reach after only the square root of n rounds, where a steady rise would take n.
fn effort_in(round: Size) -> Effort {
  proved require round <= 1 << 28

  square = round * round
  Effort { reach: square, patience: max(square, least_patience) }
}

// Where a verdict bars two groups from joining, cuts them in a new place that leaves their sets of
// duplicates whole, if that lowers the cost. Returns whether it did.
fn recut(node_count: NodeCount, edges: [Edge], edit group_of: List<Size>) -> Bool {
  proved require is_contracted(edges, node_count), is_light(edges)
  proved require group_of.size == node_count, is_numbered_below(group_of, node_count)
  proved require keeps_apart(edges, group_of), is_connected(edges, group_of)
  claim never panics
  claim terminates
  claim group_of.size == node_count and keeps_apart(edges, group_of)
  claim improves(edges, old group_of, group_of)
  claim if result {
    cost_of(edges, group_of) < cost_of(edges, old group_of)
  } else {
    group_of == old group_of
  }

  gathered = gather_sets(node_count, edges, group_of) else return false
  offered = rejoin(edges, split(node_count, edges, gathered))
  group_of = take_cheaper_patches(node_count, edges, group_of, offered) else return false
  true
}

// Splits each group into its connected pieces. A node that left may have been all that held its
// group together.
fn split(node_count: NodeCount, edges: [Edge], group_of: List<Size>) -> List<Size> {
  proved require is_contracted(edges, node_count), group_of.size == node_count
  proved require keeps_apart(edges, group_of)
  claim never panics
  claim result.size == node_count
    and is_numbered_below(result, node_count)
    and keeps_apart(edges, result)
  claim cost_of(edges, result) <= cost_of(edges, group_of) and is_connected(edges, result)
  claim is_numbered_in_order(result)
  claim improves(edges, group_of, result)

  piece_of = connect(node_count, edges, edge => is_match_inside(edge, group_of))

  // No "same" edge runs between two pieces of one group.
  proof no_dearer_edge_improves(edges, group_of, piece_of)
  piece_of
}

// Joins whole pieces until no permitted join lowers the cost.
fn rejoin(edges: [Edge], piece_of: [Size]) -> List<Size> {
  proved require is_contracted(edges, piece_of.size), keeps_apart(edges, piece_of)
  proved require is_connected(edges, piece_of), is_light(edges)
  proved require piece_of.size <= 1 << 32, is_numbered_below(piece_of, piece_of.size)
  proved require is_numbered_in_order(piece_of)
  claim never panics
  claim is_numbered_below(result, piece_of.size) and is_numbered_in_order(result)
  claim result.size == piece_of.size and keeps_apart(edges, result) and no_join_helps(edges, result)
  claim cost_of(edges, result) <= cost_of(edges, piece_of) and is_connected(edges, result)
  claim improves(edges, piece_of, result)

  group_of_piece = join_groups(count_groups(piece_of), contract(edges, piece_of))
  group_of = compose(piece_of, group_of_piece)
  proof expansion_keeps_apart(edges, piece_of, group_of_piece, group_of)

  // The joins cost no more than leaving each piece alone.
  proof expansion_adds_no_cost(edges, piece_of, group_of_piece, group_of)
  proof expansion_is_connected(edges, piece_of, group_of_piece, group_of)
  proof expansion_leaves_no_join(edges, piece_of, group_of_piece, group_of)
  proof expansion_improves(
    edges,
    piece_of,
    alone(group_of_piece.size),
    group_of_piece,
    piece_of,
    group_of,
  )
  group_of
}
