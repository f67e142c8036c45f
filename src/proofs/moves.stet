// Why a node's links are enough to tell which moves of it are permitted and would help.

part of moves

// A proof's lists can be of any size, but a link can only name a node that code's lists have room
// for.
pub const max_nodes = 1 << 48

// If no node is drawn anywhere more than to its own group, no permitted move lowers the cost.
pub proof fn content_nodes_cant_improve(edges: [Edge], group_of: [Size]) {
  require group_of.size <= max_nodes
  require is_contracted(edges, group_of.size)
  require every node in 0..group_of.size {
    is_content(links_of(edges, node), group_of, group_of[node])
  }

  claim no_move_helps(edges, group_of)

  prove every node in 0..group_of.size {
    every target: Size { not move_helps(edges, group_of, node, target) }
  } by {
    content_node_cant_improve(edges, group_of, node, target)
  }
}

proof fn content_node_cant_improve(edges: [Edge], group_of: [Size], node: Int, target: Size) {
  require group_of.size <= max_nodes
  require is_contracted(edges, group_of.size), 0 <= node < group_of.size
  require is_content(links_of(edges, node), group_of, group_of[node])
  claim not move_helps(edges, group_of, node, target)

  if is_barred_from(links_of(edges, node), group_of, target) {
    // However hard that group pulls, the move would break a must_differ.
    barred_move_is_not_permitted(edges, group_of, node, target)
  } else {
    cost_of_move(edges, group_of, node, target)
  }
}

proof fn cost_of_move(edges: [Edge], group_of: [Size], node: Int, target: Size) {
  require group_of.size <= max_nodes
  require is_contracted(edges, group_of.size), 0 <= node < group_of.size
  claim cost_of(edges, group_of.with_item_at(node, target)) - cost_of(edges, group_of)
    == pull_toward(links_of(edges, node), group_of, group_of[node])
      - pull_toward(links_of(edges, node), group_of, target)

  if edges.size > 0 {
    cost_of_move(edges[..edges.size - 1], group_of, node, target)
  }
}

proof fn barred_move_is_not_permitted(edges: [Edge], group_of: [Size], node: Int, target: Size) {
  require group_of.size <= max_nodes
  require is_contracted(edges, group_of.size), 0 <= node < group_of.size
  claim if is_barred_from(links_of(edges, node), group_of, target) {
    not is_permitted(edges, group_of.with_item_at(node, target))
  }

  if edges.size > 0 {
    barred_move_is_not_permitted(edges[..edges.size - 1], group_of, node, target)
  }
}

proof fn unbarred_move_keeps_apart(edges: [Edge], group_of: [Size], node: Int, target: Size) {
  require group_of.size <= max_nodes
  require is_contracted(edges, group_of.size), 0 <= node < group_of.size
  require keeps_apart(edges, group_of), not is_barred_from(links_of(edges, node), group_of, target)
  claim keeps_apart(edges, group_of.with_item_at(node, target))

  if edges.size > 0 {
    unbarred_move_keeps_apart(edges[..edges.size - 1], group_of, node, target)
  }
}

pub proof fn links_are_sound(edges: [Edge], node_count: Int, node: Int) {
  require is_contracted(edges, node_count)
  claim every link in links_of(edges, node) { link.to < node_count }
  claim strength(links_of(edges, node)) <= total_weight(edges)

  if edges.size > 0 { links_are_sound(edges[..edges.size - 1], node_count, node) }
}

proof fn pull_is_bounded(links: [Link], count: Int, group_of: [Size], group: Size) {
  require 0 <= count <= links.size
  claim -strength(links) <= pull_toward(links[..count], group_of, group) <= strength(links)
}
