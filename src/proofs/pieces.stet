// Why the links that leave a piece are enough to tell which moves of it are permitted and help.

part of pieces

// Each of the nodes is in this group, and is listed once.
pub spec fn are_members(nodes: [Size], group_of: [Size], group: Size) -> Bool {
  every at, node in nodes {
    group_of.get(node) == group and not is_among(nodes, at, node)
  }
}

// The nodes are on one island, and no "same" edge leads from them to the rest of their group.
pub spec fn is_piece(edges: [Edge], nodes: [Size], group_of: [Size], group: Size) -> Bool {
  every node in nodes {
    share_an_island(edges, nodes[0], node)
      and follows_links(links_of(edges, node), group_of, group, nodes)
  }
}

// `nodes` has each member of the group that one of these links is drawn to.
spec fn follows_links(links: [Link], group_of: [Size], group: Size, nodes: [Size]) -> Bool {
  every link in links {
    if link.bond.attracts() and group_of.get(link.to) == group { nodes.has(link.to) }
  }
}

// The node is one of the first `count`.
spec fn is_among(nodes: [Size], count: Int, node: Int) -> Bool {
  any at, other in nodes { at < count and other == node }
}

// The links that lead out of `nodes` from the first `count` of them.
spec fn links_leaving(edges: [Edge], nodes: [Size], count: Int) -> [Link] {
  if not 0 < count <= nodes.size { return [] }
  links_leaving(edges, nodes, count - 1) + links_outside(edges, nodes, nodes[count - 1])
}

spec fn links_outside(edges: [Edge], nodes: [Size], node: Int) -> [Link] {
  links_of(edges, node).filter(link => not nodes.has(link.to))
}

// The groups after the first `count` of the nodes have gone to `target`.
pub spec fn moved(group_of: [Size], nodes: [Size], count: Int, target: Size) -> [Size] {
  claim result.size == group_of.size
  claim if count <= nodes.size {
    every node, group in group_of {
      result[node] == if is_among(nodes, count, node) { target } else { group }
    }
  }

  if not 0 < count <= nodes.size { return group_of }
  (earlier, node) = (moved(group_of, nodes, count - 1, target), nodes[count - 1])
  if node < earlier.size { earlier.with_item_at(node, target) } else { earlier }
}

// The move is permitted. It lowers the cost, or else costs nothing and uses up a group's number.
pub spec fn is_progress(edges: [Edge], group_of: [Size], move: Move, unused_group: Size) -> Bool {
  after = moved(group_of, move.nodes, move.nodes.size, move.target)
  saving = cost_of(edges, group_of) - cost_of(edges, after)
  (every node in move.nodes { node < group_of.size })
    and move.target <= unused_group
    and keeps_apart(edges, after)
    and improves(edges, group_of, after)
    and (saving > 0 or (saving == 0 and move.target == unused_group))
}

// Where the edge ends, if it leads out of `nodes` from one of the first `count` of them.
spec fn far_end(edge: Edge, nodes: [Size], count: Int) -> Int? {
  if is_among(nodes, count, edge.a) and not is_among(nodes, nodes.size, edge.b) { return edge.b }
  if is_among(nodes, count, edge.b) and not is_among(nodes, nodes.size, edge.a) { return edge.a }
  none
}

spec fn pull_out(edges: [Edge], nodes: [Size], count: Int, group_of: [Size], group: Size) -> Int {
  edges.sum(edge => {
    if far_end(edge, nodes, count) is some(end) and group_of.get(end) == group {
      bond_of(edge).pull
    } else {
      0
    }
  })
}

spec fn weight_out(edges: [Edge], nodes: [Size], count: Int) -> Int {
  edges.sum(edge => if far_end(edge, nodes, count) is none { 0 } else { weight_of(edge) })
}

// A node's links add just the edges that no earlier node has counted.
proof fn node_adds_its_edges(edges: [Edge], nodes: [Size], at: Int, group_of: [Size], group: Size) {
  require group_of.size <= moves.max_nodes, is_contracted(edges, group_of.size)
  require 0 <= at < nodes.size, not is_among(nodes, at, nodes[at])

  spec own = links_outside(edges, nodes, nodes[at])
  claim pull_toward(own, group_of, group)
    == pull_out(edges, nodes, at + 1, group_of, group) - pull_out(edges, nodes, at, group_of, group)
  claim strength(own) == weight_out(edges, nodes, at + 1) - weight_out(edges, nodes, at)

  if edges.size > 0 {
    node_adds_its_edges(edges[..edges.size - 1], nodes, at, group_of, group)
  }
}

proof fn links_sum_edges(edges: [Edge], nodes: [Size], count: Int, group_of: [Size], group: Size) {
  require group_of.size <= moves.max_nodes, is_contracted(edges, group_of.size)
  require 0 <= count <= nodes.size, every at, node in nodes { not is_among(nodes, at, node) }

  spec out = links_leaving(edges, nodes, count)
  claim pull_toward(out, group_of, group) == pull_out(edges, nodes, count, group_of, group)
  claim strength(out) == weight_out(edges, nodes, count)
  claim every link in out { link.to < group_of.size }

  if count > 0 {
    links_sum_edges(edges, nodes, count - 1, group_of, group)
    node_adds_its_edges(edges, nodes, count - 1, group_of, group)
    moves.links_are_sound(edges, group_of.size, nodes[count - 1])
  }
}

proof fn piece_links_are_sound(edges: [Edge], nodes: [Size], group_of: [Size], current: Size) {
  require group_of.size <= moves.max_nodes, is_contracted(edges, group_of.size)
  require are_members(nodes, group_of, current)
  claim strength(links_leaving(edges, nodes, nodes.size)) <= total_weight(edges)
  claim every link in links_leaving(edges, nodes, nodes.size) { link.to < group_of.size }

  links_sum_edges(edges, nodes, nodes.size, group_of, current)
}

proof fn cost_of_piece_move(
  edges: [Edge],
  nodes: [Size],
  group_of: [Size],
  current: Size,
  target: Size,
) {
  require group_of.size <= moves.max_nodes, is_contracted(edges, group_of.size)
  require are_members(nodes, group_of, current)

  spec out = links_leaving(edges, nodes, nodes.size)
  claim cost_of(edges, moved(group_of, nodes, nodes.size, target)) - cost_of(edges, group_of)
    == pull_toward(out, group_of, current) - pull_toward(out, group_of, target)

  cost_follows_edges_out(edges, nodes, group_of, current, target)
  links_sum_edges(edges, nodes, nodes.size, group_of, current)
  links_sum_edges(edges, nodes, nodes.size, group_of, target)
}

proof fn cost_follows_edges_out(
  edges: [Edge],
  nodes: [Size],
  group_of: [Size],
  current: Size,
  target: Size,
) {
  require is_contracted(edges, group_of.size)
  require are_members(nodes, group_of, current)
  claim cost_of(edges, moved(group_of, nodes, nodes.size, target)) - cost_of(edges, group_of)
    == pull_out(edges, nodes, nodes.size, group_of, current)
      - pull_out(edges, nodes, nodes.size, group_of, target)

  if edges.size > 0 {
    cost_follows_edges_out(edges[..edges.size - 1], nodes, group_of, current, target)
  }
}

proof fn bars_have_links(edges: [Edge], node_count: Int, node: Int) {
  require node_count <= moves.max_nodes, is_contracted(edges, node_count)
  claim every edge in edges {
    if edge.judgment is :must_differ and (edge.a == node or edge.b == node) {
      any link in links_of(edges, node) { link.bond.is_barred and link.to == edge.other_end(node) }
    }
  }

  if edges.size > 0 { bars_have_links(edges[..edges.size - 1], node_count, node) }
}

proof fn bars_lead_out(edges: [Edge], node_count: Int, nodes: [Size], count: Int) {
  require node_count <= moves.max_nodes, is_contracted(edges, node_count), 0 <= count <= nodes.size
  claim every edge in edges {
    if edge.judgment is :must_differ and far_end(edge, nodes, count) is some(end) {
      any link in links_leaving(edges, nodes, count) { link.bond.is_barred and link.to == end }
    }
  }

  if count > 0 {
    bars_lead_out(edges, node_count, nodes, count - 1)
    bars_have_links(edges, node_count, nodes[count - 1])
  }
}

proof fn unbarred_piece_keeps_apart(
  edges: [Edge],
  nodes: [Size],
  group_of: [Size],
  current: Size,
  target: Size,
) {
  require group_of.size <= moves.max_nodes, is_contracted(edges, group_of.size)
  require are_members(nodes, group_of, current)
  require keeps_apart(edges, group_of)
  require not is_barred_from(links_leaving(edges, nodes, nodes.size), group_of, target)
  claim keeps_apart(edges, moved(group_of, nodes, nodes.size, target))

  bars_lead_out(edges, group_of.size, nodes, nodes.size)
}

proof fn attraction_stays_on_island(edges: [Edge], node: Int) {
  claim every link in links_of(edges, node) {
    if link.bond.attracts() { share_an_island(edges, node, link.to) }
  }

  if edges.size > 0 { attraction_stays_on_island(edges[..edges.size - 1], node) }
}

proof fn attractions_have_links(edges: [Edge], node_count: Int, node: Int) {
  require node_count <= moves.max_nodes, is_contracted(edges, node_count)
  claim every edge in edges {
    if bond_of(edge).attracts() and (edge.a == node or edge.b == node) {
      any link in links_of(edges, node) { link.bond.attracts() and link.to == edge.other_end(node) }
    }
  }

  if edges.size > 0 {
    attractions_have_links(edges[..edges.size - 1], node_count, node)
  }
}

// A piece that leaves for a new group cuts no "same" edge, so it makes no edge dearer.
proof fn piece_move_improves(
  edges: [Edge],
  nodes: [Size],
  group_of: [Size],
  current: Size,
  target: Size,
) {
  spec after = moved(group_of, nodes, nodes.size, target)

  require group_of.size <= moves.max_nodes, is_contracted(edges, group_of.size)
  require are_members(nodes, group_of, current), is_piece(edges, nodes, group_of, current)
  require cost_of(edges, after) < cost_of(edges, group_of) or is_numbered_below(group_of, target)

  claim improves(edges, group_of, after)

  if cost_of(edges, after) < cost_of(edges, group_of) {
    local_saving_improves(edges, group_of, after, nodes.get(0) else 0)
  } else {
    prove every edge in edges { price_of(edge, after) <= price_of(edge, group_of) } by {
      attractions_have_links(edges, group_of.size, edge.a)
      attractions_have_links(edges, group_of.size, edge.b)
    }
  }
}
