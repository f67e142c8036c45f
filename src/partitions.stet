// A partition is a list that gives each node the number of its group. The code divides the nodes
// in several other ways too, and has a word for each:
//
// - A bundle is the nodes that must_be_same edges tie together (absolutes.stet).
// - A piece is the nodes of one group that its "same" edges connect (pieces.stet).
// - A set is the nodes that well-witnessed matches connect, whatever their groups (verdicts.stet).
// - An island is the nodes that evidence of any kind connects (islands.stet).
// - A patch is the fewest nodes that make up whole groups in each of two groupings (patches.stet).
// - A part is any one of those, in code that works the same for all of them.
// - A region is any nodes at all, marked by a Bool for each node and not by a number
//   (regions.stet).

part proofs/partitions

import graph { UnionFind }
import ./judgments { Edge }
import ./rules {
  are_in_range, cost_of, cuts_no_group_edge, goes_against, has_ends_below, is_connected, is_light,
  is_permitted, is_together, join_helps, joined, no_join_helps, price_of, refines, says_same,
  total_weight, weight_of,
}

// A UnionFind keeps its nodes in 32 bits.
pub type NodeCount = Int where 0 <= it <= 1 << 32

// Numbers the sets from 0, in the order of their lowest nodes, and returns each node's number.
pub fn number_sets(sets: UnionFind, node_count: NodeCount) -> List<Size> {
  claim never panics
  claim result.size == node_count and is_numbered_below(result, node_count)
  claim is_numbered_in_order(result)
  claim every node, number in result {
    every other, other_number in result {
      (number == other_number) == (sets.smallest_in_set(node) == sets.smallest_in_set(other))
    }
  }

  var numbers = List<Size>(), set_count = 0
  for node, lowest in sets.labels(node_count) {
    invariant numbers.size == node and every number in numbers { number < set_count }

    if lowest == node {
      numbers.push(set_count)
      set_count += 1
    } else {
      numbers.push(numbers[lowest])
    }
  }

  numbers
}

// Groups the nodes that are connected by edges that pass `connects`.
pub fn connect(node_count: NodeCount, edges: [Edge], connects: fn(Edge) -> Bool) -> List<Size> {
  proved require are_in_range(edges, node_count)
  claim never panics
  claim result.size == node_count and is_numbered_below(result, node_count)
  claim is_numbered_in_order(result)
  claim keeps_together(edges, connects, result) and is_finest(edges, connects, result)
  claim if every edge in edges { says_same(edge) or not connects(edge) } {
    is_connected(edges, result)
  }

  var sets = UnionFind()
  for at, edge in edges {
    invariant every done in edges[..at] {
      if connects(done) { sets.smallest_in_set(done.a) == sets.smallest_in_set(done.b) }
    }

    invariant every labels: List<Size> {
      if keeps_together(edges, connects, labels) {
        every node: Int { labels.get(node) == labels.get(sets.smallest_in_set(node)) }
      }
    }

    if connects(edge) { _ = sets.union(edge.a, edge.b) }
  }

  number_sets(sets, node_count)
}

// Whether this is a "same" edge inside a group. Those are what hold a group together.
pub fn is_match_inside(edge: Edge, group_of: [Size]) -> Bool {
  edge.says_same() and group_of.get(edge.a) == group_of.get(edge.b)
}

pub fn count_groups(group_of: [Size]) -> Int {
  claim is_numbered_below(group_of, result)
  claim result == 0 or group_of.has(result - 1)

  if group_of.max() is some(last) { last + 1 } else { 0 }
}

// Takes each node that `part_of` gives a part out of its group, and makes a new group of each part.
// The new groups are numbered on from the old ones, so that they can't clash. That may leave gaps.
pub fn split_off(group_of: [Size], part_of: fn(Size) -> Size?) -> List<Size> {
  first_unused = count_groups(group_of)
  List.filled_by(group_of.size, node => {
    if part_of(node) is some(part) { first_unused + part } else { group_of[node] }
  })
}

// Returns the edges of the graph whose nodes are the groups. Those inside a group are left out.
pub fn contract(edges: [Edge], group_of: [Size]) -> List<Edge> {
  proved require are_in_range(edges, group_of.size)
  claim never panics
  claim result == contracted(edges, group_of) and total_weight(result) <= total_weight(edges)
  claim is_contracted(result, count_groups(group_of))

  var between = List<Edge>()
  for edge in edges {
    (a, b) = (group_of[edge.a], group_of[edge.b])
    if a != b { between.push(Edge { a, b, judgment: edge.judgment }) }
  }

  between
}

// Undoes a contraction: each node goes to the group that its part went to.
pub fn compose(part_of: [Size], group_of_part: [Size]) -> List<Size> {
  proved require is_numbered_below(part_of, group_of_part.size)
  claim never panics
  claim is_composed(result, part_of, group_of_part)
  claim if is_numbered_in_order(part_of) and is_numbered_in_order(group_of_part) {
    is_numbered_in_order(result)
  }

  part_of.map(part => group_of_part[part])
}

// Returns what the groups cost in each part. An edge counts toward the part that its first end is
// in.
pub fn cost_by_part(edges: [Edge], part_of: [Size], group_of: [Size]) -> List<Int> {
  proved require is_light(edges), are_in_range(edges, group_of.size)
  proved require part_of.size == group_of.size, is_numbered_below(part_of, 1 << 32)
  claim never panics
  claim is_numbered_below(part_of, result.size)
  claim every part, cost in result { cost == numbered_cost(edges, part_of, part, group_of) }

  var costs = List.filled(count_groups(part_of), 0)
  for at, edge in edges {
    invariant every cost in costs { 0 <= cost <= total_weight(edges[..at]) }
    invariant every part, cost in costs {
      cost == numbered_cost(edges[..at], part_of, part, group_of)
    }

    if edge.is_contradicted_by(group_of) { costs[part_of[edge.a]] += edge.weight() }
  }

  costs
}

// The claims above are written in these terms.

// Each node is a group by itself.
pub spec fn alone(node_count: Size) -> [Size] {
  opaque

  claim result.size == node_count and every node, group in result { group == node }

  if node_count == 0 { [] } else { alone(node_count - 1) + [node_count - 1] }
}

pub spec fn is_between(edge: Edge, group_of: [Size], x: Int, y: Int) -> Bool {
  group_of.get(edge.a) is some(a)
    and group_of.get(edge.b) is some(b)
    and ((a == x and b == y) or (a == y and b == x))
}

pub spec fn keeps_together(edges: [Edge], connects: fn(Edge) -> Bool, labels: [Size]) -> Bool {
  every edge in edges {
    if connects(edge) { is_together(edge, labels) }
  }
}

// No must_differ edge is inside a group.
pub spec fn keeps_apart(edges: [Edge], group_of: [Size]) -> Bool {
  every edge in edges {
    if edge.judgment is :must_differ { not is_together(edge, group_of) }
  }
}

// No group can be split without cutting an edge that passes `connects`.
pub spec fn is_finest(edges: [Edge], connects: fn(Edge) -> Bool, group_of: [Size]) -> Bool {
  every labels: List<Size> {
    if keeps_together(edges, connects, labels) { refines(group_of, labels) }
  }
}

pub spec fn is_numbered_below(group_of: [Size], limit: Int) -> Bool {
  every group in group_of { group < limit }
}

// The groups are numbered from 0 with no gaps, in the order of their lowest nodes.
pub spec fn is_numbered_in_order(group_of: [Size]) -> Bool {
  every node, group in group_of {
    every lower in 0..group {
      any earlier in 0..node { group_of[earlier] == lower }
    }
  }
}

// Each edge joins two different nodes.
pub spec fn is_contracted(edges: [Edge], node_count: Int) -> Bool {
  every edge in edges { has_ends_below(edge, node_count) and edge.a != edge.b }
}

pub spec fn contracted(edges: [Edge], group_of: [Size]) -> [Edge] {
  edge = edges.last() else return []
  earlier = contracted(edges[..edges.size - 1], group_of)
  a = group_of.get(edge.a) else return earlier
  b = group_of.get(edge.b) else return earlier
  if a == b { earlier } else { earlier + [Edge { a, b, judgment: edge.judgment }] }
}

pub spec fn is_composed(group_of: [Size], part_of: [Size], group_of_part: [Size]) -> Bool {
  group_of.size == part_of.size
    and every node, part in part_of { group_of_part.get(part) == group_of[node] }
}

pub spec fn numbered_cost(edges: [Edge], part_of: [Size], number: Int, group_of: [Size]) -> Int {
  edges.sum(edge => if part_of.get(edge.a) is some(own) and own == number {
    price_of(edge, group_of)
  } else {
    0
  })
}
