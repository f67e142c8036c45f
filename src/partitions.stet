// A partition is a list that gives each node the number of its group.

import graph { UnionFind }

// A UnionFind keeps its nodes in 32 bits.
pub type NodeCount = Int where 0 <= it <= 1 << 32

// Numbers the sets from 0, in the order of their lowest nodes, and returns each node's number.
pub fn number_sets(sets: UnionFind, node_count: NodeCount) -> List<Size> {
  var numbers = List<Size>(), set_count = 0
  for node, lowest in sets.labels(node_count) {
    if lowest == node {
      numbers.push(set_count)
      set_count += 1
    } else {
      numbers.push(numbers[lowest])
    }
  }

  numbers
}
