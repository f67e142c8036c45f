// Why groups that are settled on each island are settled as a whole, and why each island gets the
// cheaper of its two groupings.

part of islands

// In this region, `mixed` has the groups of `source`, which are settled.
spec fn copies(edges: [Edge], region: [Bool], mixed: [Size], source: [Size]) -> Bool {
  mixed.size <= 1 << 32
    and are_in_range(edges, mixed.size)
    and is_cut_off(edges, region)
    and has_same_groups_in(region, mixed, source)
    and is_numbered_below(source, source.size)
    and is_settled(edges, source)
}

proof fn mixture_is_settled(
  edges: [Edge],
  marked: [Bool],
  first: [Size],
  second: [Size],
  mixed: [Size],
) {
  require marked.size == mixed.size, is_connected(edges, mixed)
  require copies(edges, marked, mixed, first), copies(edges, outside(marked), mixed, second)
  claim is_settled(edges, mixed)

  prove every node in 0..mixed.size {
    every after: List<Size> {
      if moves_only_tied(edges, mixed, after, node) and is_permitted(edges, after) {
        cost_of(edges, after) >= cost_of(edges, mixed)
      }
    }
  } by {
    if marked[node] {
      copy_has_no_move(edges, marked, mixed, first, after, node)
    } else {
      copy_has_no_move(edges, outside(marked), mixed, second, after, node)
    }
  }

  prove every a, kept in mixed {
    every b, absorbed in mixed { not join_helps(edges, mixed, kept, absorbed) }
  } by {
    if marked[a] {
      copy_has_no_join(edges, marked, mixed, first, a, b)
    } else {
      copy_has_no_join(edges, outside(marked), mixed, second, a, b)
    }
  }
}

// The same move could be made in the source, to a new group if its target is outside the region.
proof fn copy_has_no_move(
  edges: [Edge],
  region: [Bool],
  mixed: [Size],
  source: [Size],
  after: [Size],
  node: Int,
) {
  require copies(edges, region, mixed, source), 0 <= node < mixed.size, is_in(region, node)
  require moves_only_tied(edges, mixed, after, node), is_permitted(edges, after)
  claim cost_of(edges, after) >= cost_of(edges, mixed)

  nodes = alone(mixed.size)
  host = nodes.find_where(other => is_in(region, other) and mixed[other] == after[node])
  target: Size = if host is some(other) { source[other] } else { source.size }
  moved = nodes.map(other => if are_tied(edges, node, other) { target } else { source[other] })
  prove cuts_no_tie(edges, after) and cuts_no_tie(edges, sides(region, mixed.size))
  prove every other in 0..mixed.size {
    if are_tied(edges, node, other) {
      is_in(region, other) and after[other] == after[node] and moved[other] == target
    } else {
      after[other] == mixed[other] and moved[other] == source[other]
    }
  }

  prove moves_only_tied(edges, source, moved, node)
  same_change_costs_the_same(edges, region, mixed, after, source, moved)
}

proof fn copy_has_no_join(
  edges: [Edge],
  region: [Bool],
  mixed: [Size],
  source: [Size],
  a: Int,
  b: Int,
) {
  require copies(edges, region, mixed, source), is_connected(edges, mixed)
  require 0 <= a < mixed.size, 0 <= b < mixed.size, is_in(region, a)
  claim not join_helps(edges, mixed, mixed[a], mixed[b])

  groups_stay_inside(edges, region, mixed)
  after = joined(mixed, mixed[a], mixed[b])
  if is_in(region, b) {
    same_change_costs_the_same(
      edges,
      region,
      mixed,
      after,
      source,
      joined(source, source[a], source[b]),
    )
  } else {
    // No evidence runs between the two groups, so joining them changes nothing.
    prove every edge in edges { goes_against(after, edge) == goes_against(mixed, edge) }
  }
}

// Two groupings change alike in the region, and not at all outside it.
proof fn same_change_costs_the_same(
  edges: [Edge],
  region: [Bool],
  first: [Size],
  first_after: [Size],
  second: [Size],
  second_after: [Size],
) {
  require every edge in edges {
    if is_evidence(edge) and is_in(region, edge.a) {
      is_together(edge, first) == is_together(edge, second)
        and is_together(edge, first_after) == is_together(edge, second_after)
    }
  }

  require every edge in edges {
    if is_evidence(edge) and not is_in(region, edge.a) {
      is_together(edge, first) == is_together(edge, first_after)
        and is_together(edge, second) == is_together(edge, second_after)
    }
  }

  claim cost_of(edges, first_after) - cost_of(edges, first)
    == cost_of(edges, second_after) - cost_of(edges, second)
  claim if is_permitted(edges, first_after) and is_permitted(edges, second) {
    is_permitted(edges, second_after)
  }

  if edges.size > 0 {
    same_change_costs_the_same(
      edges[..edges.size - 1],
      region,
      first,
      first_after,
      second,
      second_after,
    )
  }
}

spec fn has_number(island: [Bool], island_of: [Size], number: Int) -> Bool {
  island.size == island_of.size and every node, own in island_of { island[node] == (own == number) }
}

proof fn island_has_a_number(edges: [Edge], island: [Bool], island_of: List<Size>, node: Int) {
  require island_of.size <= 1 << 32, are_in_range(edges, island_of.size)
  require is_island(edges, island, island_of.size), is_in(island, node)
  require cuts_no_evidence(edges, island_of)
  require every labels: List<Size> {
    if cuts_no_evidence(edges, labels) { refines(island_of, labels) }
  }

  claim has_number(island, island_of, island_of[node])

  prove cuts_no_evidence(edges, sides(island, island.size))
}

proof fn numbered_cost_is_cost_in(
  edges: [Edge],
  island: [Bool],
  island_of: [Size],
  number: Int,
  group_of: [Size],
) {
  require has_number(island, island_of, number)
  claim numbered_cost(edges, island_of, number, group_of) == cost_in(edges, island, group_of)
}
