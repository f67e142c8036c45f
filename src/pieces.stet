// A piece is some nodes of one group that "same" edges connect. Moving a whole piece joins or
// splits groups, without a round of the search that reads every edge.

part proofs/pieces

import ./bonds { bond_of }
import ./judgments { Edge }
import ./moves { Graph, Link, Move, better_group, is_barred_from, links_of, pull_toward, strength }
import ./partitions { is_contracted, is_numbered_below, keeps_apart }
import ./progress { improves, local_saving_improves, no_dearer_edge_improves, share_an_island }
import ./rules {
  cost_of, is_cut_off, is_in, price_of, says_same, connects, total_weight, weight_of,
}

pub data Piece { nodes: List<Size>, is_whole: Bool }

// Finds as much of the piece around `start` as it can by reading `reach` nodes and links.
pub fn find_piece(graph: Graph, group_of: [Size], start: Size, reach: Size) -> Piece {
  proved require start < group_of.size, group_of.size == graph.links.size
  claim never panics
  claim terminates
  claim are_members(result.nodes, group_of, group_of[start])
  claim if result.is_whole {
    is_piece(graph.edges, result.nodes, group_of, group_of[start])
  }

  var found = Set.of([start]), done = 0, left: Int = reach
  while done < found.size {
    invariant every node in found { group_of.get(node) == group_of[start] }
    invariant every node in found { share_an_island(graph.edges, start, node) }
    invariant 0 <= done <= found.size
    invariant every at in 0..done {
      follows_links(graph.links[found.key_at(at)], group_of, group_of[start], found.keys())
    }

    decreases left

    own = graph.links[found.key_at(done)]
    proof moves.links_are_sound(graph.edges, group_of.size, found.key_at(done))
    proof attraction_stays_on_island(graph.edges, found.key_at(done))
    if own.size >= left { break }
    left -= 1 + own.size
    done += 1
    spec known = found
    for at, link in own {
      invariant known.size <= found.size and every node in known { found.has(node) }
      invariant every i in 0..known.size { found.key_at(i) == known.key_at(i) }
      invariant follows_links(own[..at], group_of, group_of[start], found.keys())

      if link.bond.attracts() and group_of[link.to] == group_of[start] { found.add(link.to) }
    }
  }

  Piece { is_whole: done == found.size, nodes: found.keys() }
}

// Returns a piece's best move, if that beats staying where it is. A piece that
// `may_be_cut_off` from its group leaves for a new one even on a tie, which is a split.
pub fn move_for_piece(
  graph: Graph,
  group_of: [Size],
  nodes: [Size],
  current: Size,
  unused_group: Size,
  may_be_cut_off: Bool,
) -> Move? {
  spec edges = graph.edges

  proved require group_of.size == graph.links.size, are_members(nodes, group_of, current)
  proved require is_numbered_below(group_of, unused_group), keeps_apart(edges, group_of)
  proved require is_piece(edges, nodes, group_of, current)
  claim never panics
  claim if result is some(move) { is_progress(edges, group_of, move, unused_group) }

  out = links_out(graph, nodes)
  proof piece_links_are_sound(edges, nodes, group_of, current)
  target = try better_group(out, group_of, current, unused_group, leaves_on_tie: may_be_cut_off)
  proof cost_of_piece_move(edges, nodes, group_of, current, target)
  proof unbarred_piece_keeps_apart(edges, nodes, group_of, current, target)
  proof piece_move_improves(edges, nodes, group_of, current, target)
  Move { nodes, target }
}

// Returns the links that lead from these nodes to any others.
fn links_out(graph: Graph, nodes: [Size]) -> List<Link> {
  proved require every node in nodes { node < graph.links.size }
  claim never panics
  claim result == links_leaving(graph.edges, nodes, nodes.size)

  inside = Set.of(nodes)
  var out = List<Link>()
  for done, node in nodes {
    invariant out == links_leaving(graph.edges, nodes, done)

    out.append(graph.links[node].filter(link => not inside.has(link.to)))
  }

  out
}
