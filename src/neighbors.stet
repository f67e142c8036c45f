// The edges that a chain may follow, arranged so that a search reads only those of its own groups,
// and only one between any two nodes.

import ./judgments { Edge }
import ./rules { are_in_range, connects, goes_against, says_different, says_same }

// Which edges to follow: just the must_be_same ones, or all that the groups agree with.
pub type Usable = ties | upheld

// A node, its group, and the position of an edge that leads to it.
pub data Neighbor { group: Size, node: Size, at: Size }

pub type Neighbors {
  pub readonly edges: [Edge],
  pub readonly group_of: [Size],
  pub readonly usable: Usable,
  // Each node's neighbors, in the order of their groups.
  lists: List<List<Neighbor>>,
}
  claim @lists.size == @group_of.size
  claim are_in_range(@edges, @group_of.size)
  claim every node, own in @lists {
    is_by_group(own) and lists_neighbors(own, node, @edges, @group_of, @usable)
  }

pub fn Neighbors.new(edges: [Edge], group_of: [Size], usable: Usable) -> Neighbors {
  proved require are_in_range(edges, group_of.size)
  claim never panics
  claim result.edges == edges and result.group_of == group_of and result.usable == usable

  var lists = list_both_ends(edges, group_of, usable)
  for edit own in lists { keep_one_each(edit own) }
  Neighbors { edges, group_of, usable, lists }
}

// Returns the node's neighbors in one group.
pub fn Neighbors.in_group(self, node: Size, group: Size) -> [Neighbor] {
  proved require node < @group_of.size
  claim never panics
  claim every next in result {
    next.group == group and is_neighbor(next, node, @edges, @group_of, @usable)
  }

  claim every edge in @edges {
    other = edge.other_end(node)
    if connects(edge, node, other)
        and is_usable(edge, @group_of, @usable)
        and @group_of.get(other) == group {
      has_node(result, other)
    }
  }

  own = @lists[node]
  own[
    own.partition_point(next => next.group < group)..own.partition_point(
      next => next.group <= group
    )
  ]
}

fn list_both_ends(edges: [Edge], group_of: [Size], usable: Usable) -> List<List<Neighbor>> {
  proved require are_in_range(edges, group_of.size)
  claim never panics
  claim result.size == group_of.size
  claim every node, own in result { lists_neighbors(own, node, edges, group_of, usable) }

  var lists = List.filled(group_of.size, List<Neighbor>())
  for at, edge in edges {
    is_wanted = match usable {
      :ties => edge.judgment is :must_be_same
      :upheld => edge.is_upheld_by(group_of)
    }

    if is_wanted {
      lists[edge.a].push(Neighbor { group: group_of[edge.b], node: edge.b, at })
      lists[edge.b].push(Neighbor { group: group_of[edge.a], node: edge.a, at })
    }
  }

  lists
}

fn keep_one_each(edit own: List<Neighbor>) {
  claim never panics
  claim is_by_group(own)
  claim every next in own { (old own).has(next) }
  claim every next in old own { has_node(own, next.node) }

  own.sort_by(next => (next.group, next.node))
  own.dedup_by(next => next.node)
}

// The claims above are written in these terms.

pub spec fn is_usable(edge: Edge, group_of: [Size], usable: Usable) -> Bool {
  match usable {
    :ties => edge.judgment is :must_be_same
    :upheld => (says_same(edge) or says_different(edge)) and not goes_against(group_of, edge)
  }
}

pub spec fn is_neighbor(
  next: Neighbor,
  node: Int,
  edges: [Edge],
  group_of: [Size],
  usable: Usable,
) -> Bool {
  edges.get(next.at) is some(edge)
    and connects(edge, node, next.node)
    and is_usable(edge, group_of, usable)
    and group_of.get(next.node) == next.group
}

pub spec fn has_node(own: [Neighbor], node: Int) -> Bool {
  any next in own { next.node == node }
}

spec fn lists_neighbors(
  own: [Neighbor],
  node: Int,
  edges: [Edge],
  group_of: [Size],
  usable: Usable,
) -> Bool {
  (every next in own { is_neighbor(next, node, edges, group_of, usable) }) and every edge in edges {
    other = edge.other_end(node)
    if connects(edge, node, other) and is_usable(edge, group_of, usable) { has_node(own, other) }
  }
}

spec fn is_by_group(own: [Neighbor]) -> Bool {
  every later in 0..own.size {
    every earlier in 0..later { own[earlier].group <= own[later].group }
  }
}
