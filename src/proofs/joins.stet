// Why the joiner's table always holds the sums of the edges between its groups, and so why each
// join that it makes is permitted and helps, and it misses none.

part of joins

// The sets are the groups, and a group's leader is one of its nodes.
spec fn has_same_groups(sets: UnionFind, leader_of: [Size]) -> Bool {
  every node, leader in leader_of {
    leader_of.get(leader) == leader and every other, other_leader in leader_of {
      (leader == other_leader) == (sets.smallest_in_set(node) == sets.smallest_in_set(other))
    }
  }
}

spec fn has_offers_in_range(offers: [Offer], group_count: Int) -> Bool {
  every offer in offers { offer.low < offer.high < group_count and offer.pull > 0 }
}

// If these two groups attract each other, and are named in order, they have an offer that's fresh.
spec fn is_offered(bonds: [Map<Size, Bond>], offers: [Offer], low: Int, high: Int) -> Bool {
  bond = bond_at(bonds, low, high)
  low >= high or bond.pull <= 0 or bond.is_barred or any offer in offers {
    offer.low == low and offer.high == high and offer.pull == bond.pull
  }
}

spec fn is_all_offered(bonds: [Map<Size, Bond>], offers: [Offer]) -> Bool {
  every x in 0..bonds.size {
    every y in 0..bonds.size { is_offered(bonds, offers, x, y) }
  }
}

spec fn keeps_offers(after: Joiner, before: Joiner) -> Bool {
  every x in 0..after.bonds.size {
    every y in 0..after.bonds.size {
      if is_offered(before.bonds, before.offers.items(), x, y) {
        is_offered(after.bonds, after.offers.items(), x, y)
      }
    }
  }
}

spec fn is_symmetric(bonds: [Map<Size, Bond>]) -> Bool {
  every x in 0..bonds.size {
    every y in 0..bonds.size { bond_at(bonds, x, y) == bond_at(bonds, y, x) }
  }
}

spec fn can_add_rows(bonds: [Map<Size, Bond>], a: Size, b: Size) -> Bool {
  every other in 0..bonds.size {
    other == a
      or other == b
      or -Int.max_value()
        <= bond_at(bonds, a, other).pull + bond_at(bonds, b, other).pull
        <= Int.max_value()
  }
}

spec fn is_sum(total: Bond, first: Bond, second: Bond) -> Bool {
  total.pull == first.pull + second.pull
    and total.is_barred == (first.is_barred or second.is_barred)
}

// The kept group has taken over the absorbed one's bonds, and the rest are as they were.
spec fn is_joined_at(
  after: [Map<Size, Bond>],
  before: [Map<Size, Bond>],
  kept: Size,
  absorbed: Size,
  x: Int,
  y: Int,
) -> Bool {
  bond = bond_at(after, x, y)
  if x == absorbed or y == absorbed or x == y { return bond == Bond {} }
  if x == kept {
    return is_sum(bond, bond_at(before, kept, y), bond_at(before, absorbed, y))
  }

  if y == kept {
    return is_sum(bond, bond_at(before, kept, x), bond_at(before, absorbed, x))
  }

  bond == bond_at(before, x, y)
}

spec fn is_join_of(
  after: [Map<Size, Bond>],
  before: [Map<Size, Bond>],
  kept: Size,
  absorbed: Size,
) -> Bool {
  every x in 0..after.size {
    every y in 0..after.size { is_joined_at(after, before, kept, absorbed, x, y) }
  }
}

spec fn attracts(edges: [Edge], group_of: [Size], x: Int, y: Int) -> Bool {
  x != y
    and pull_between(edges, group_of, x, y) > 0
    and not is_barred_between(edges, group_of, x, y)
}

proof fn attraction_makes_a_good_join(edges: [Edge], group_of: [Size], kept: Size, absorbed: Size) {
  require is_contracted(edges, group_of.size), attracts(edges, group_of, kept, absorbed)
  claim group_of.has(kept) and group_of.has(absorbed)
  claim if keeps_apart(edges, group_of) { keeps_apart(edges, joined(group_of, kept, absorbed)) }
  claim cost_of(edges, joined(group_of, kept, absorbed)) < cost_of(edges, group_of)
  claim if is_connected(edges, group_of) { is_connected(edges, joined(group_of, kept, absorbed)) }

  cost_of_join(edges, group_of, kept, absorbed)
}

proof fn sums_are_symmetric(bonds: [Map<Size, Bond>], edges: [Edge], leader_of: [Size]) {
  require sums_edges(bonds, edges, leader_of)
  claim is_symmetric(bonds)
}

proof fn join_keeps_sums(
  before: [Map<Size, Bond>],
  after: [Map<Size, Bond>],
  edges: [Edge],
  leader_of: [Size],
  kept: Size,
  absorbed: Size,
) {
  require after.size == before.size, kept < before.size, absorbed < before.size, kept != absorbed
  require sums_edges(before, edges, leader_of), is_join_of(after, before, kept, absorbed)
  claim sums_edges(after, edges, joined(leader_of, kept, absorbed))

  next = joined(leader_of, kept, absorbed)
  prove every x in 0..after.size {
    every y in 0..after.size {
      if x != y {
        bond_at(after, x, y).pull == pull_between(edges, next, x, y)
          and bond_at(after, x, y).is_barred == is_barred_between(edges, next, x, y)
      }
    }
  } by {
    pull_after_join(edges, leader_of, kept, absorbed, x, y)
  }
}

proof fn pull_after_join(
  edges: [Edge],
  group_of: [Size],
  kept: Size,
  absorbed: Size,
  x: Int,
  y: Int,
) {
  require kept != absorbed, x != y
  claim pull_between(edges, joined(group_of, kept, absorbed), x, y)
    == if x == absorbed or y == absorbed {
      0
    } else if x == kept or y == kept {
      pull_between(edges, group_of, kept, x + y - kept)
        + pull_between(edges, group_of, absorbed, x + y - kept)
    } else {
      pull_between(edges, group_of, x, y)
    }

  if edges.size > 0 {
    pull_after_join(edges[..edges.size - 1], group_of, kept, absorbed, x, y)
  }
}

proof fn cost_of_join(edges: [Edge], group_of: [Size], kept: Size, absorbed: Size) {
  require is_contracted(edges, group_of.size), kept != absorbed
  claim cost_of(edges, joined(group_of, kept, absorbed))
    == cost_of(edges, group_of) - pull_between(edges, group_of, kept, absorbed)

  if edges.size > 0 {
    cost_of_join(edges[..edges.size - 1], group_of, kept, absorbed)
  }
}

// Two numberings of the same groups.
spec fn is_renumbering(first: [Size], second: [Size]) -> Bool {
  first.size == second.size and every node, group in first {
    every other, other_group in first { (group == other_group) == (second[node] == second[other]) }
  }
}

proof fn renumbering_changes_nothing(edges: [Edge], first: [Size], second: [Size]) {
  require is_contracted(edges, first.size), is_renumbering(first, second)
  claim cost_of(edges, first) == cost_of(edges, second)
  claim is_permitted(edges, first) == is_permitted(edges, second)
  claim if is_connected(edges, second) { is_connected(edges, first) }
}

proof fn helpful_join_attracts(edges: [Edge], group_of: [Size], kept: Size, absorbed: Size) {
  require is_contracted(edges, group_of.size)
  claim if join_helps(edges, group_of, kept, absorbed) { attracts(edges, group_of, kept, absorbed) }

  if kept != absorbed { cost_of_join(edges, group_of, kept, absorbed) }
}

proof fn no_offer_means_no_join(
  bonds: [Map<Size, Bond>],
  edges: [Edge],
  leader_of: [Size],
  group_of: [Size],
) {
  require is_contracted(edges, group_of.size), is_renumbering(group_of, leader_of)
  require sums_edges(bonds, edges, leader_of), is_all_offered(bonds, [])
  require every leader in leader_of { leader < bonds.size }
  claim no_join_helps(edges, group_of)

  sums_are_symmetric(bonds, edges, leader_of)
  renumbering_changes_nothing(edges, group_of, leader_of)
  prove every a, kept in group_of {
    every b, absorbed in group_of { not join_helps(edges, group_of, kept, absorbed) }
  } by {
    (x, y) = (leader_of[a], leader_of[b])
    prove is_offered(bonds, [], x, y) and is_offered(bonds, [], y, x)
    helpful_join_attracts(edges, leader_of, x, y)
    renumbering_changes_nothing(edges, joined(group_of, kept, absorbed), joined(leader_of, x, y))
  }
}

proof fn joined_sums_fit(
  bonds: [Map<Size, Bond>],
  edges: [Edge],
  leader_of: [Size],
  kept: Size,
  absorbed: Size,
) {
  require sums_edges(bonds, edges, leader_of), is_light(edges)
  require kept < bonds.size, absorbed < bonds.size, kept != absorbed
  claim can_add_rows(bonds, kept, absorbed)

  prove every other in 0..bonds.size {
    if other != kept and other != absorbed {
      -Int.max_value()
        <= bond_at(bonds, kept, other).pull + bond_at(bonds, absorbed, other).pull
        <= Int.max_value()
    }
  } by {
    pull_after_join(edges, leader_of, kept, absorbed, kept, other)
    pull_is_bounded(edges, edges.size, joined(leader_of, kept, absorbed), kept, other)
  }
}
