// Why each overruled edge has a chain that explains it, and why the two make a contradictory loop.

part of review

// A chain has taken one "different" edge if it has left its first group, and otherwise none.
proof fn chain_crosses_once(near: Neighbors, chain: [Size], nodes: [Size], steps: Int) {
  spec edges = near.edges
  spec group_of = near.group_of

  require are_in_range(edges, group_of.size)
  require near.usable is :upheld, is_walk(edges, chain, nodes), 0 <= steps <= chain.size
  require every i, at in chain { may_step(near, nodes[0], edges[at], nodes[i], nodes[i + 1]) }

  claim count_different(edges, chain[..steps])
    == Int(group_of.get(nodes[steps]) != group_of.get(nodes[0]))

  if steps > 0 { chain_crosses_once(near, chain, nodes, steps - 1) }
}

// An overruled edge always has a chain, since no barrier has its a on one side and its b on the
// other.
proof fn nothing_bars_an_explanation(near: Neighbors, overruled: Edge) {
  spec edges = near.edges
  spec group_of = near.group_of

  require are_in_range(edges, group_of.size)
  require near.usable is :upheld, edges.has(overruled), goes_against(group_of, overruled)
  require is_permitted(edges, group_of),
    is_connected(edges, group_of),
    no_join_helps(edges, group_of)

  claim every side_of: List<Size> {
    if is_barrier(near, overruled.a, side_of) { side_of[overruled.a] >= side_of[overruled.b] }
  } by {
    // Each group is connected, so it lies wholly on one side.
    prove refines(group_of, side_of)
    if group_of[overruled.a] != group_of[overruled.b] {
      parted_groups_are_opposed(edges, group_of, overruled)
    }
  }
}

// Two groups with a "same" edge between them also have a "different" one, or a join would help.
proof fn parted_groups_are_opposed(edges: [Edge], group_of: [Size], parted: Edge) {
  require are_in_range(edges, group_of.size)
  require edges.has(parted), says_same(parted), goes_against(group_of, parted)
  require is_permitted(edges, group_of), no_join_helps(edges, group_of)

  spec (x, y) = (group_of[parted.a], group_of[parted.b])
  claim any edge in edges { says_different(edge) and is_between(edge, group_of, x, y) }

  if every edge in edges {
    not (says_different(edge) and is_between(edge, group_of, x, y))
  } {
    // The join would uphold `parted`, and overrule nothing new.
    after = joined(group_of, x, y)
    prove every edge in edges {
      if goes_against(after, edge) { goes_against(group_of, edge) }
    }
  }
}
