// A partition is a list that gives each node the number of its group.

import graph { UnionFind }
import ./judgments { Edge }

// A UnionFind keeps its nodes in 32 bits.
pub type NodeCount = Int where 0 <= it <= 1 << 32

// Numbers the sets from 0, in the order of their lowest nodes, and returns each node's number.
pub fn number_sets(sets: UnionFind, node_count: NodeCount) -> List<Size> {
  claim result.size == node_count

  var numbers = List<Size>(), set_count = 0
  for node, lowest in sets.labels(node_count) {
    if lowest == node {
      numbers.push(set_count)
      set_count += 1
    } else {
      numbers.push(numbers[lowest])
    }
  }

  numbers
}

// Groups the nodes that are connected by edges that pass `connects`.
pub fn connect(node_count: NodeCount, edges: [Edge], connects: fn(Edge) -> Bool) -> List<Size> {
  var sets = UnionFind()
  for edge in edges {
    if connects(edge) { _ = sets.union(edge.a, edge.b) }
  }

  number_sets(sets, node_count)
}

pub fn count_groups(group_of: [Size]) -> Size {
  if group_of.max() is some(last) { last + 1 } else { 0 }
}

// Returns the edges of the graph whose nodes are the groups. Those inside a group are left out.
pub fn contract(edges: [Edge], group_of: [Size]) -> List<Edge> {
  var between = List<Edge>()
  for edge in edges {
    (a, b) = (group_of[edge.a], group_of[edge.b])
    if a != b { between.push(Edge { a, b, judgment: edge.judgment }) }
  }

  between
}

// Undoes a contraction: each node goes to the group that its part went to.
pub fn compose(part_of: [Size], group_of_part: [Size]) -> List<Size> {
  part_of.map(part => group_of_part[part])
}
