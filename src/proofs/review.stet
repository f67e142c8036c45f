// Why a chain that explains an overruled edge makes a contradictory loop with it.

part of review

// A chain has taken one "different" edge if it has left its first group, and otherwise none.
proof fn chain_crosses_once(
  edges: [Edge],
  group_of: [Size],
  overruled: Edge,
  chain: [Size],
  nodes: [Size],
  steps: Int,
) {
  require every edge in edges { has_ends_below(edge, group_of.size) }
  require has_ends_below(overruled, group_of.size), is_walk(edges, chain, nodes)
  require nodes[0] == overruled.a, 0 <= steps <= chain.size
  require every i, at in chain {
    may_explain(overruled, Step { edge: edges[at], from: nodes[i], to: nodes[i + 1] }, group_of)
  }

  claim count_different(edges, chain[..steps])
    == Int(group_of.get(nodes[steps]) != group_of[overruled.a])

  if steps > 0 {
    chain_crosses_once(edges, group_of, overruled, chain, nodes, steps - 1)
  }
}
