// The terms that the package's claims are written in. They say what a judgment means without
// calling any of the search's code, so that one slip can't change both.

import ./chains { Loop }
import ./ids { Change, Retirement }
import ./judgments { Edge }

pub spec fn has_ends_below(edge: Edge, node_count: Int) -> Bool {
  0 <= edge.a < node_count and 0 <= edge.b < node_count
}

// Both ends of every edge are nodes.
pub spec fn are_in_range(edges: [Edge], node_count: Int) -> Bool {
  every edge in edges { has_ends_below(edge, node_count) }
}

pub spec fn is_together(edge: Edge, group_of: [Size]) -> Bool {
  group_of.get(edge.a) == group_of.get(edge.b)
}

pub spec fn weight_of(edge: Edge) -> Int {
  match edge.judgment {
    :same(weight) | :different(weight) => weight
    :must_be_same | :must_differ => 0
  }
}

pub spec fn total_weight(edges: [Edge]) -> Int { edges.sum(edge => weight_of(edge)) }

pub spec fn is_light(edges: [Edge]) -> Bool { total_weight(edges) <= Int.max_value() }

pub spec fn goes_against(group_of: [Size], edge: Edge) -> Bool {
  match edge.judgment {
    :same(weight) => weight > 0 and not is_together(edge, group_of)
    :different(weight) => weight > 0 and is_together(edge, group_of)
    :must_be_same => not is_together(edge, group_of)
    :must_differ => is_together(edge, group_of)
  }
}

pub spec fn cost_of(edges: [Edge], group_of: [Size]) -> Int {
  claim result >= 0

  edges.sum(edge => if goes_against(group_of, edge) { weight_of(edge) } else { 0 })
}

// No absolute judgment is violated.
pub spec fn is_permitted(edges: [Edge], group_of: [Size]) -> Bool {
  every edge in edges {
    if edge.judgment is :must_be_same | :must_differ { not goes_against(group_of, edge) }
  }
}

// `positions` has each edge that the groups go against, once, in order, and no others.
pub spec fn lists_overruled(positions: [Size], edges: [Edge], group_of: [Size]) -> Bool {
  is_ascending(positions)
    and (every at in positions { at < edges.size and goes_against(group_of, edges[at]) })
    and every at, edge in edges {
      if goes_against(group_of, edge) { positions.has(at) }
    }
}

// `groups` has each node once, in the group that `group_of` gives it, and nothing else.
pub spec fn lists_members(groups: [List<Size>], group_of: [Size]) -> Bool {
  (every node, group in group_of { group < groups.size and groups[group].has(node) })
    and every group, members in groups {
      is_ascending(members) and every node in members { group_of.get(node) == group }
    }
}

// No group is empty, and they come in the order of their first nodes.
pub spec fn are_in_order(groups: [List<Size>]) -> Bool {
  (every members in groups { members.size > 0 })
    and every i in 1..groups.size { groups[i - 1][0] < groups[i][0] }
}

pub spec fn is_ascending(numbers: [Size]) -> Bool {
  every i in 1..numbers.size { numbers[i - 1] < numbers[i] }
}

pub spec fn connects(edge: Edge, from: Int, to: Int) -> Bool {
  (edge.a == from and edge.b == to) or (edge.a == to and edge.b == from)
}

// Each edge of `chain` leads from one of `nodes` to the next.
pub spec fn is_walk(edges: [Edge], chain: [Size], nodes: [Size]) -> Bool {
  nodes.size == chain.size + 1 and every i, at in chain {
    at < edges.size and connects(edges[at], nodes[i], nodes[i + 1])
  }
}

// The chain leads from one end of the loop's edge to the other.
pub spec fn is_closed(edges: [Edge], found: Loop) -> Bool {
  found.edge < edges.size
    and is_walk(edges, found.chain, found.nodes)
    and found.nodes[0] == edges[found.edge].a
    and found.nodes[found.chain.size] == edges[found.edge].b
}

// A must_differ edge, and a chain of must_be_same edges between its ends.
pub spec fn is_contradiction(edges: [Edge], found: Loop) -> Bool {
  is_closed(edges, found)
    and edges[found.edge].judgment is :must_differ
    and every at in found.chain { edges[at].judgment is :must_be_same }
}

// An edge that weighs nothing says neither "same" nor "different".
pub spec fn says_same(edge: Edge) -> Bool {
  edge.judgment is :must_be_same or (edge.judgment is :same(weight) and weight > 0)
}

pub spec fn says_different(edge: Edge) -> Bool {
  edge.judgment is :must_differ or (edge.judgment is :different(weight) and weight > 0)
}

pub spec fn count_different(edges: [Edge], positions: [Size]) -> Int {
  positions.count(at => edges.get(at) is some(edge) and says_different(edge))
}

// Exactly one of the loop's edges says "different", and all of the others say "same".
pub spec fn is_contradictory(edges: [Edge], found: Loop) -> Bool {
  is_closed(edges, found)
    and (says_same(edges[found.edge]) or says_different(edges[found.edge]))
    and (every at in found.chain { says_same(edges[at]) or says_different(edges[at]) })
    and count_different(edges, found.chain) + Int(says_different(edges[found.edge])) == 1
}

// An overruled edge, and a chain of upheld edges between its ends that says the opposite.
pub spec fn explains_overruling(edges: [Edge], group_of: [Size], found: Loop) -> Bool {
  is_contradictory(edges, found)
    and goes_against(group_of, edges[found.edge])
    and every at in found.chain { not goes_against(group_of, edges[at]) }
}

// The edge at `first` is heavier than the one at `second`, or as heavy and earlier in the list.
pub spec fn outranks(edges: [Edge], first: Size, second: Size) -> Bool {
  edges.get(first) is some(x)
    and edges.get(second) is some(y)
    and (weight_of(x) > weight_of(y) or (weight_of(x) == weight_of(y) and first < second))
}

// The loops come heaviest first, so no edge has two, and they outrank each edge that has none.
pub spec fn lists_heaviest(loops: [Loop], edges: [Edge], overruled: [Size]) -> Bool {
  (every later in 0..loops.size {
    every earlier in 0..later { outranks(edges, loops[earlier].edge, loops[later].edge) }
  })
    and every at in overruled {
      (any found in loops { found.edge == at })
        or every found in loops { outranks(edges, found.edge, at) }
    }
}

// Moving just this node to that group, which may be a new one, is permitted and lowers the cost.
pub spec fn move_helps(edges: [Edge], group_of: [Size], node: Int, target: Size) -> Bool {
  if not 0 <= node < group_of.size { return false }
  moved = group_of.with_item_at(node, target)
  is_permitted(edges, moved) and cost_of(edges, moved) < cost_of(edges, group_of)
}

pub spec fn no_move_helps(edges: [Edge], group_of: [Size]) -> Bool {
  every node in 0..group_of.size {
    every target: Size { not move_helps(edges, group_of, node, target) }
  }
}

// The labels part the ends of no must_be_same edge.
pub spec fn cuts_no_tie(edges: [Edge], labels: [Size]) -> Bool {
  every edge in edges {
    if edge.judgment is :must_be_same { is_together(edge, labels) }
  }
}

// There's no parting these two without violating a must_be_same.
pub spec fn are_tied(edges: [Edge], a: Int, b: Int) -> Bool {
  every labels: List<Size> {
    if cuts_no_tie(edges, labels) { labels.get(a) == labels.get(b) }
  }
}

// No node has changed its group but this one and those that are tied to it.
pub spec fn moves_only_tied(edges: [Edge], before: [Size], after: [Size], node: Int) -> Bool {
  after.size == before.size
    and every other, group in before { after[other] == group or are_tied(edges, node, other) }
}

// A tied node has no permitted move by itself, so `no_move_helps` says nothing of it.
pub spec fn no_tied_move_helps(edges: [Edge], group_of: [Size]) -> Bool {
  every node in 0..group_of.size {
    every after: List<Size> {
      if moves_only_tied(edges, group_of, after, node) and is_permitted(edges, after) {
        cost_of(edges, after) >= cost_of(edges, group_of)
      }
    }
  }
}

// The groups after the nodes of one have all gone to another.
pub spec fn joined(group_of: [Size], kept: Size, absorbed: Size) -> [Size] {
  group_of.map(group => if group == absorbed { kept } else { group })
}

// Joining these two groups is permitted and lowers the cost.
pub spec fn join_helps(edges: [Edge], group_of: [Size], kept: Size, absorbed: Size) -> Bool {
  after = joined(group_of, kept, absorbed)
  is_permitted(edges, after) and cost_of(edges, after) < cost_of(edges, group_of)
}

pub spec fn no_join_helps(edges: [Edge], group_of: [Size]) -> Bool {
  every kept in group_of {
    every absorbed in group_of { not join_helps(edges, group_of, kept, absorbed) }
  }
}

// Nodes of one group have one label.
pub spec fn refines(group_of: [Size], labels: [Size]) -> Bool {
  every node, group in group_of {
    every other, other_group in group_of {
      if group == other_group { labels.get(node) == labels.get(other) }
    }
  }
}

// The labels cut none of the "same" edges that are inside groups.
pub spec fn cuts_no_group_edge(edges: [Edge], group_of: [Size], labels: [Size]) -> Bool {
  labels.size == group_of.size and every edge in edges {
    if says_same(edge) and is_together(edge, group_of) { is_together(edge, labels) }
  }
}

// No group can be split without cutting one of its "same" edges.
pub spec fn is_connected(edges: [Edge], group_of: [Size]) -> Bool {
  every labels: List<Size> {
    if cuts_no_group_edge(edges, group_of, labels) { refines(group_of, labels) }
  }
}

// The groups keep the absolutes, and the search has nothing left to do to them.
pub spec fn is_settled(edges: [Edge], group_of: [Size]) -> Bool {
  is_permitted(edges, group_of)
    and is_connected(edges, group_of)
    and no_tied_move_helps(edges, group_of)
    and no_join_helps(edges, group_of)
}

// The rest are the terms of a rerun. A region is some of the nodes, with a Bool for each node.

pub spec fn is_in(region: [Bool], node: Int) -> Bool { region.get(node) == true }

pub spec fn is_evidence(edge: Edge) -> Bool { says_same(edge) or says_different(edge) }

// No evidence leads out of the region, so it's made of whole islands.
pub spec fn is_cut_off(edges: [Edge], region: [Bool]) -> Bool {
  every edge in edges {
    if is_evidence(edge) { is_in(region, edge.a) == is_in(region, edge.b) }
  }
}

pub spec fn cuts_no_evidence(edges: [Edge], labels: [Size]) -> Bool {
  every edge in edges {
    if is_evidence(edge) { is_together(edge, labels) }
  }
}

// The region is cut off, and can't be split without cutting evidence.
pub spec fn is_island(edges: [Edge], region: [Bool], node_count: Int) -> Bool {
  region.size == node_count and is_cut_off(edges, region) and every labels: List<Size> {
    if cuts_no_evidence(edges, labels) { has_one_label(region, labels) }
  }
}

pub spec fn has_one_label(region: [Bool], labels: [Size]) -> Bool {
  every node in 0..region.size {
    every other in 0..region.size {
      if region[node] and region[other] { labels.get(node) == labels.get(other) }
    }
  }
}

pub spec fn price_of(edge: Edge, group_of: [Size]) -> Int {
  if goes_against(group_of, edge) { weight_of(edge) } else { 0 }
}

pub spec fn cost_in(edges: [Edge], region: [Bool], group_of: [Size]) -> Int {
  edges.sum(edge => if is_in(region, edge.a) { price_of(edge, group_of) } else { 0 })
}

pub spec fn no_island_costs_more(edges: [Edge], group_of: [Size], than: [Size]) -> Bool {
  every island: List<Bool> {
    if is_island(edges, island, group_of.size) {
      cost_in(edges, island, group_of) <= cost_in(edges, island, than)
    }
  }
}

// Each node of the region is with the same others in both.
pub spec fn has_same_groups_in(region: [Bool], first: [Size], second: [Size]) -> Bool {
  first.size == second.size and every node in 0..first.size {
    every other in 0..first.size {
      if is_in(region, node) {
        (first[node] == first[other]) == (second[node] == second[other])
      }
    }
  }
}

pub spec fn is_permitted_in(edges: [Edge], region: [Bool], group_of: [Size]) -> Bool {
  every edge in edges {
    if is_in(region, edge.a) and edge.judgment is :must_be_same | :must_differ {
      not goes_against(group_of, edge)
    }
  }
}

// Each island is as it started, unless its start violated an absolute or cost strictly more.
pub spec fn changes_for_a_reason(edges: [Edge], start: [Size], group_of: [Size]) -> Bool {
  every island: List<Bool> {
    if is_island(edges, island, group_of.size) and is_permitted_in(edges, island, start) {
      has_same_groups_in(island, start, group_of)
        or cost_in(edges, island, group_of) < cost_in(edges, island, start)
    }
  }
}

// No group has nodes both in the region and outside it.
pub spec fn respects(group_of: [Size], region: [Bool]) -> Bool {
  every node, group in group_of {
    every other, other_group in group_of {
      if group == other_group { is_in(region, node) == is_in(region, other) }
    }
  }
}

pub spec fn edges_inside(edges: [Edge], region: [Bool]) -> [Edge] {
  edges.filter(edge => is_in(region, edge.a) and is_in(region, edge.b))
}

// Take any region that's made of whole groups of both. If `than` keeps the absolutes inside it,
// `group_of` costs no more there.
pub spec fn no_region_costs_more(edges: [Edge], group_of: [Size], than: [Size]) -> Bool {
  every region: List<Bool> {
    inside = edges_inside(edges, region)
    if respects(group_of, region) and respects(than, region) and is_permitted(inside, than) {
      cost_of(inside, group_of) <= cost_of(inside, than)
    }
  }
}

// The labels cut none of the "same" edges whose ends had one id.
pub spec fn cuts_no_earlier_edge(edges: [Edge], earlier: [Int?], labels: [Size]) -> Bool {
  every edge in edges {
    if says_same(edge) and earlier.get(edge.a) is some(some(id)) and had_id(earlier, edge.b, id) {
      is_together(edge, labels)
    }
  }
}

// The groups are just the pieces that those edges connect. Only their numbers are left open.
pub spec fn is_start(edges: [Edge], earlier: [Int?], start: [Size]) -> Bool {
  start.size == earlier.size
    and cuts_no_earlier_edge(edges, earlier, start)
    and every labels: List<Size> {
      if cuts_no_earlier_edge(edges, earlier, labels) { refines(start, labels) }
    }
}

pub spec fn are_ids_below(earlier: [Int?], next_id: Int) -> Bool {
  every entry in earlier {
    if entry is some(id) { 0 <= id < next_id }
  }
}

pub spec fn is_first_bad_id(earlier: [Int?], next_id: Int, node: Size) -> Bool {
  node < earlier.size
    and are_ids_below(earlier[..node], next_id)
    and earlier[node] is some(id)
    and not 0 <= id < next_id
}

pub spec fn are_nodes(numbers: [Int], node_count: Int) -> Bool {
  every number in numbers { 0 <= number < node_count }
}

pub spec fn is_first_unknown(numbers: [Int], node_count: Int, unknown: Int) -> Bool {
  not 0 <= unknown < node_count
    and any at, number in numbers { number == unknown and are_nodes(numbers[..at], node_count) }
}

pub spec fn are_distinct(ids: [Int]) -> Bool {
  every later in 0..ids.size {
    every earlier in 0..later { ids[earlier] != ids[later] }
  }
}

pub spec fn had_id(earlier: [Int?], node: Int, id: Int) -> Bool {
  0 <= node < earlier.size and earlier[node] is some(held) and held == id
}

pub spec fn was_held_by(earlier: [Int?], members: [Size], id: Int) -> Bool {
  any node in members { had_id(earlier, node, id) }
}

pub spec fn keeps_id(earlier: [Int?], group_of: [Size], ids: [Int], node: Int) -> Bool {
  earlier.get(node) is some(some(id)) and has_id(group_of, ids, node, id)
}

// The two nodes had one id, or are now in one group. So a node is its own rival.
pub spec fn are_rivals(earlier: [Int?], group_of: [Size], a: Int, b: Int) -> Bool {
  earlier.get(a) == earlier.get(b) or group_of.get(a) == group_of.get(b)
}

// Each master that had an id keeps it, unless a rival that's listed before it keeps its own.
pub spec fn follows_masters(masters: [Int], earlier: [Int?], group_of: [Size], ids: [Int]) -> Bool {
  every at, master in masters {
    if earlier.get(master) is some(some(_)) {
      any rival in masters[..at + 1] {
        are_rivals(earlier, group_of, rival, master) and keeps_id(earlier, group_of, ids, rival)
      }
    }
  }
}

// `changed` has each node that had an id and now has another, once, in order, and no others.
pub spec fn lists_changes(
  changed: [Change],
  earlier: [Int?],
  group_of: [Size],
  ids: [Int],
) -> Bool {
  (every i in 1..changed.size { changed[i - 1].node < changed[i].node })
    and (every change in changed {
      had_id(earlier, change.node, change.from)
        and has_id(group_of, ids, change.node, change.to)
        and change.from != change.to
    })
    and every node, entry in earlier {
      if entry is some(id) and not has_id(group_of, ids, node, id) {
        any change in changed { change.node == node }
      }
    }
}

pub spec fn has_id(group_of: [Size], ids: [Int], node: Int, id: Int) -> Bool {
  group_of.get(node) is some(group) and ids.get(group) == id
}

// `created` counts up from one next unused id to the other, and has just the groups' new ids.
pub spec fn lists_created(created: [Int], ids: [Int], next_before: Int, next_after: Int) -> Bool {
  next_after == next_before + created.size
    and (every i, id in created { id == next_before + i and ids.has(id) })
    and every id in ids { id < next_before or created.has(id) }
}

// `retired` has each id that a node had and no group has, once, in order, and no others. Each
// successor is now the id of a node that had the retired one.
pub spec fn lists_retired(
  retired: [Retirement],
  earlier: [Int?],
  group_of: [Size],
  ids: [Int],
) -> Bool {
  (every i in 1..retired.size { retired[i - 1].id < retired[i].id })
    and (every gone in retired {
      not ids.has(gone.id) and any node in 0..earlier.size {
        had_id(earlier, node, gone.id) and has_id(group_of, ids, node, gone.successor)
      }
    })
    and every entry in earlier {
      if entry is some(id) and not ids.has(id) {
        any gone in retired { gone.id == id }
      }
    }
}

// Of the masters, the one at this position is the first that had the id.
pub spec fn is_first_holder(masters: [Int], earlier: [Int?], at: Int, id: Int) -> Bool {
  0 <= at < masters.size
    and had_id(earlier, masters[at], id)
    and every before in 0..at { not had_id(earlier, masters[before], id) }
}

// A retired id that a master had leads to where the first such master is now.
pub spec fn leads_to_masters(
  retired: [Retirement],
  masters: [Int],
  earlier: [Int?],
  group_of: [Size],
  ids: [Int],
) -> Bool {
  every gone in retired {
    every at, master in masters {
      if is_first_holder(masters, earlier, at, gone.id) {
        has_id(group_of, ids, master, gone.successor)
      }
    }
  }
}
