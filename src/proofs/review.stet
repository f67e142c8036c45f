// Why each overruled edge has a chain that explains it, and why the two make a contradictory loop.

part of review

// What `may_explain` tests, in the terms of the rules.
spec fn is_explaining_step(overruled: Edge, step: Step, group_of: [Size]) -> Bool {
  (from, to) = (group_of.get(step.from), group_of.get(step.to))
  if from == to { return says_same(step.edge) }
  says_different(step.edge)
    and from == group_of.get(overruled.a)
    and to == group_of.get(overruled.b)
}

// A chain has taken one "different" edge if it has left its first group, and otherwise none.
proof fn chain_crosses_once(
  edges: [Edge],
  group_of: [Size],
  overruled: Edge,
  chain: [Size],
  nodes: [Size],
  steps: Int,
) {
  require every edge in edges { has_ends_below(edge, group_of.size) }
  require has_ends_below(overruled, group_of.size), is_walk(edges, chain, nodes)
  require nodes[0] == overruled.a, 0 <= steps <= chain.size
  require every i, at in chain {
    is_explaining_step(
      overruled,
      Step { edge: edges[at], from: nodes[i], to: nodes[i + 1] },
      group_of,
    )
  }

  claim count_different(edges, chain[..steps])
    == Int(group_of.get(nodes[steps]) != group_of[overruled.a])

  if steps > 0 {
    chain_crosses_once(edges, group_of, overruled, chain, nodes, steps - 1)
  }
}

// An overruled edge always has a chain, since no barrier has its a on one side and its b on the
// other.
proof fn nothing_bars_an_explanation(edges: [Edge], group_of: [Size], overruled: Edge) {
  require every edge in edges { has_ends_below(edge, group_of.size) }
  require edges.has(overruled), goes_against(group_of, overruled)
  require is_permitted(edges, group_of),
    is_connected(edges, group_of),
    no_join_helps(edges, group_of)
  claim every side_of: List<Size> {
    if side_of.size == group_of.size
        and is_barrier(edges, side_of, step => may_explain(overruled, step, group_of)) {
      side_of[overruled.a] >= side_of[overruled.b]
    }
  } by {
    // Each group is connected, so it lies wholly on one side.
    prove refines(group_of, side_of)
    if group_of[overruled.a] != group_of[overruled.b] {
      parted_groups_are_opposed(edges, group_of, overruled)
    }
  }
}

// Two groups with a "same" edge between them also have a "different" one, or a join would help.
proof fn parted_groups_are_opposed(edges: [Edge], group_of: [Size], parted: Edge) {
  require every edge in edges { has_ends_below(edge, group_of.size) }
  require edges.has(parted), says_same(parted), goes_against(group_of, parted)
  require is_permitted(edges, group_of), no_join_helps(edges, group_of)

  spec (x, y) = (group_of[parted.a], group_of[parted.b])
  claim any edge in edges { says_different(edge) and is_between(edge, group_of, x, y) }

  if every edge in edges {
    not (says_different(edge) and is_between(edge, group_of, x, y))
  } {
    // The join would uphold `parted`, and overrule nothing new.
    after = joined(group_of, x, y)
    prove every edge in edges {
      if goes_against(after, edge) { goes_against(group_of, edge) }
    }
  }
}
