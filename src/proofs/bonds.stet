// What it means for a table of bonds to sum the edges, and why those sums fit in an Int.

part of bonds

pub spec fn pull_between(edges: [Edge], group_of: [Size], x: Int, y: Int) -> Int {
  edges.sum(edge => if is_between(edge, group_of, x, y) { bond_of(edge).pull } else { 0 })
}

pub spec fn is_barred_between(edges: [Edge], group_of: [Size], x: Int, y: Int) -> Bool {
  any edge in edges {
    edge.judgment is :must_differ and is_between(edge, group_of, x, y)
  }
}

pub spec fn bond_at(bonds: [Map<Size, Bond>], x: Int, y: Int) -> Bond {
  neighbors = bonds.get(x) else return Bond {}
  key = Size.of(y) else return Bond {}
  neighbors.get(key) else Bond {}
}

pub spec fn has_neighbors_in_range(bonds: [Map<Size, Bond>]) -> Bool {
  every group, neighbors in bonds {
    every neighbor, _ in neighbors { neighbor < bonds.size and neighbor != group }
  }
}

pub spec fn sums_edges(bonds: [Map<Size, Bond>], edges: [Edge], leader_of: [Size]) -> Bool {
  every x in 0..bonds.size {
    every y in 0..bonds.size {
      x == y
        or (bond_at(bonds, x, y).pull == pull_between(edges, leader_of, x, y)
          and bond_at(bonds, x, y).is_barred == is_barred_between(edges, leader_of, x, y))
    }
  }
}

pub proof fn pull_is_bounded(edges: [Edge], count: Int, group_of: [Size], x: Int, y: Int) {
  require 0 <= count <= edges.size
  claim -total_weight(edges) <= pull_between(edges[..count], group_of, x, y) <= total_weight(edges)
}
