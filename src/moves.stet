// Moves one node, or one piece of a group, at a time to the group that pulls it hardest.

part proofs/moves

import ./bonds { Bond, bond_of }
import ./judgments { Edge }
import ./partitions { count_groups, is_contracted, is_numbered_below, keeps_apart }
import ./pieces { find_piece, is_progress, move_for_piece, moved }
import ./progress { improves, local_saving_improves }
import ./rules { cost_of, is_light, is_permitted, move_helps, no_move_helps, total_weight }
import ./worklist { Effort, Worklist }

// An edge, as one of its ends sees it.
pub data Link { to: Size, bond: Bond }

// Nodes of one group, and the group that they should go to.
pub data Move { nodes: List<Size>, target: Size }

// Edges, and the links that they give each node.
pub type Graph { pub readonly edges: [Edge], pub readonly links: List<List<Link>> }
  claim is_contracted(@edges, @links.size) and is_light(@edges)
  claim every node, own in @links { own == links_of(@edges, node) }

// No edge may have the same node at both ends.
pub fn link_nodes(node_count: Size, edges: [Edge]) -> Graph {
  proved require is_contracted(edges, node_count), is_light(edges)
  claim never panics
  claim result.edges == edges and result.links.size == node_count

  var links = List.filled(node_count, List<Link>())
  for edge in edges {
    links[edge.a].push(Link { to: edge.b, bond: bond_of(edge) })
    links[edge.b].push(Link { to: edge.a, bond: bond_of(edge) })
  }

  Graph { edges, links }
}

// Makes permitted moves while they lower the cost, and returns whether it made any. It may leave
// gaps in the numbers of the groups. Next to each move it also tries whole pieces, if they have at
// most `effort.reach` nodes and links. Once a hub has moved `effort.patience` times, its further
// moves wake no neighbors, so some helpful moves may be left for the next call.
pub fn move_nodes(graph: Graph, edit group_of: List<Size>, effort: Effort) -> Bool {
  spec edges = graph.edges

  proved require group_of.size == graph.links.size, keeps_apart(edges, group_of)
  proved require is_numbered_below(group_of, group_of.size)
  claim never panics
  claim group_of.size == old group_of.size and keeps_apart(edges, group_of)
  claim if result { cost_of(edges, group_of) < cost_of(edges, old group_of) }
  claim improves(edges, old group_of, group_of)
  claim terminates
  claim if not result { group_of == old group_of }
  claim if not result {
    every node, own in graph.links { is_content(own, group_of, group_of[node]) }
  }

  links = graph.links
  var unused_group = count_groups(group_of), has_moved = false
  var waiting = Worklist(links.map(own => own.size), effort)

  // The groups that have lost a node, which may have been all that held them together.
  var thinned = Set<Size>()
  while waiting.next() is some(job) {
    invariant is_numbered_below(group_of, unused_group) and 0 <= unused_group <= 2 * links.size

    // Each move improves its island, and improvements add up.
    invariant improves(edges, old group_of, group_of)
    invariant has_moved or not waiting.has_pieces()
    invariant if has_moved {
      cost_of(edges, group_of) < cost_of(edges, old group_of)
    } else {
      group_of == old group_of
    }

    invariant has_moved or every seen, own in links {
      waiting.has(seen) or is_content(own, group_of, group_of[seen])
    }

    decreases (cost_of(edges, group_of), 2 * links.size - unused_group, waiting.count())

    current = group_of[job.node]
    better = if job.is_for_piece {
      piece = find_piece(graph, group_of, job.node, effort.reach)
      waiting.drop_pieces(piece.nodes)
      if not piece.is_whole { continue }
      move_for_piece(graph, group_of, piece.nodes, current, unused_group, thinned.has(current))
    } else {
      move_for_node(graph, group_of, job.node, unused_group)
    }

    move = better else continue
    make_move(graph, edit group_of, edit waiting, move)
    thinned.add(current)
    if move.target == unused_group { unused_group += 1 }
    has_moved = true

    // Most of the numbers are gaps by now, so the caller can close those up and call again.
    if unused_group > 2 * links.size { break }
  }

  has_moved
}

fn move_for_node(graph: Graph, group_of: [Size], node: Size, unused_group: Size) -> Move? {
  spec edges = graph.edges

  proved require group_of.size == graph.links.size, node < group_of.size
  proved require is_numbered_below(group_of, unused_group), keeps_apart(edges, group_of)
  claim never panics
  claim if result is some(move) { is_progress(edges, group_of, move, unused_group) }
  claim if result is some(move) {
    cost_of(edges, moved(group_of, move.nodes, move.nodes.size, move.target))
      < cost_of(edges, group_of)
  }

  claim if result is none { is_content(graph.links[node], group_of, group_of[node]) }

  proof links_are_sound(edges, group_of.size, node)
  target = try better_group(graph.links[node], group_of, group_of[node], unused_group)
  proof cost_of_move(edges, group_of, node, target)
  proof unbarred_move_keeps_apart(edges, group_of, node, target)
  proof local_saving_improves(edges, group_of, moved(group_of, [node], 1, target), node)
  Move { nodes: [node], target }
}

// Moves the nodes, and wakes their neighbors, which are all that this can give a reason to move.
// Those of a hub that keeps moving wait for the next round.
fn make_move(graph: Graph, edit group_of: List<Size>, edit waiting: Worklist, move: Move) {
  proved require group_of.size == graph.links.size, waiting.node_count() == group_of.size
  proved require every node in move.nodes { node < group_of.size }
  claim never panics
  claim group_of == moved(old group_of, move.nodes, move.nodes.size, move.target)
  claim waiting.node_count() == graph.links.size

  for node in move.nodes {
    group_of[node] = move.target
    if waiting.is_restless(node) { continue }
    waiting.count_move(node)
    proof links_are_sound(graph.edges, graph.links.size, node)
    for link in graph.links[node] { waiting.wake(link.to) }
  }
}

// Returns the best group that a node with these links may move to, if that beats the one it's in.
// With `leaves_on_tie`, the unused group only has to be as good.
pub fn better_group(
  links: [Link],
  group_of: [Size],
  current: Size,
  unused_group: Size,
  leaves_on_tie: Bool = false,
) -> Size? {
  proved require is_numbered_below(group_of, unused_group), strength(links) <= Int.max_value()
  proved require every link in links { link.to < group_of.size }
  claim never panics
  claim if result is none { is_content(links, group_of, current) }
  claim if result is some(target) {
    gain = pull_toward(links, group_of, target) - pull_toward(links, group_of, current)
    gain > 0 or (gain == 0 and leaves_on_tie and target == unused_group)
  }

  claim if result is some(target) {
    target <= unused_group and not is_barred_from(links, group_of, target)
  }

  var bonds = Map<Size, Bond>()
  for at, link in links {
    invariant every group: Size {
      (bonds.get(group)?.pull else 0) == pull_toward(links[..at], group_of, group)
    }

    invariant every group: Size {
      (bonds.get(group)?.is_barred else false) == is_barred_from(links[..at], group_of, group)
    }

    invariant every group, _ in bonds { group < unused_group }

    proof pull_is_bounded(links, at + 1, group_of, group_of[link.to])
    bonds.get_or_insert(group_of[link.to], Bond {}).add(link.bond)
  }

  var best: Size? = none, best_pull = bonds.get(current)?.pull else 0
  if best_pull < 0 { (best, best_pull) = (unused_group, 0) }
  for group, bond in bonds {
    invariant best_pull >= 0
    invariant if best is some(target) {
      best_pull == pull_toward(links, group_of, target)
        and best_pull > pull_toward(links, group_of, current)
    }

    invariant if best is some(target) {
      target <= unused_group and not is_barred_from(links, group_of, target)
    }

    invariant best is not none or best_pull == pull_toward(links, group_of, current)
    invariant best is not none or every seen, total in bonds {
      _rest.has(seen) or total.is_barred or total.pull <= best_pull
    }

    if bond.pull > best_pull and not bond.is_barred { (best, best_pull) = (group, bond.pull) }
  }

  prove if best is none {
    best_pull >= 0 and best_pull == pull_toward(links, group_of, current)
  }

  prove every group: Size {
    if best is none {
      is_barred_from(links, group_of, group) or pull_toward(links, group_of, group) <= best_pull
    }
  } by {
    prove (bonds.get(group)?.pull else 0) == pull_toward(links, group_of, group)
    if bonds.get(group) is some(bond) { prove bond.is_barred or bond.pull <= best_pull }
  }

  if best is none and best_pull == 0 and leaves_on_tie { unused_group } else { best }
}

// The claims above are written in these terms.

pub spec fn links_of(edges: [Edge], node: Int) -> [Link] {
  edge = edges.last() else return []
  earlier = links_of(edges[..edges.size - 1], node)
  other = if edge.a == node { edge.b } else { edge.a }
  if edge.a != node and edge.b != node { return earlier }
  to = Size.of(other) else return earlier
  earlier + [Link { to, bond: bond_of(edge) }]
}

pub spec fn pull_toward(links: [Link], group_of: [Size], group: Size) -> Int {
  links.sum(link => if group_of.get(link.to) == group { link.bond.pull } else { 0 })
}

pub spec fn strength(links: [Link]) -> Int {
  links.sum(link => max(link.bond.pull, -link.bond.pull))
}

pub spec fn is_barred_from(links: [Link], group_of: [Size], group: Size) -> Bool {
  any link in links { link.bond.is_barred and group_of.get(link.to) == group }
}

// No group that a node with these links may join pulls it harder than `current` does.
pub spec fn is_content(links: [Link], group_of: [Size], current: Size) -> Bool {
  every group: Size {
    is_barred_from(links, group_of, group)
      or pull_toward(links, group_of, group) <= pull_toward(links, group_of, current)
  }
}
