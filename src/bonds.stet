// What the evidence between two nodes or groups adds up to.

part proofs/bonds

import ./judgments { Edge }
import ./partitions { alone, is_between, is_contracted }
import ./rules { is_light, total_weight }

pub data Bond {
  // How much cheaper it is to have the two together than apart.
  pull: Int = 0,
  // Whether a must_differ edge keeps them apart, whatever the pull.
  is_barred: Bool = false,
}

// The search never parts the ends of a must_be_same edge, so that has no part in a bond.
pub fn bond_of(edge: Edge) -> Bond {
  match edge.judgment {
    :same(weight) => Bond { pull: weight }
    :different(weight) => Bond { pull: -weight }
    :must_differ => Bond { is_barred: true }
    :must_be_same => Bond {}
  }
}

pub fn Bond.add(edit self, other: Bond) {
  @pull += other.pull
  @is_barred = @is_barred or other.is_barred
}

// Whether it's permitted, and cheaper, to put the two together.
pub fn Bond.attracts(self) -> Bool { @pull > 0 and not @is_barred }

// Returns each node's bond with each of its neighbors. Both ends hold the same sum.
pub fn sum_edges(node_count: Size, edges: [Edge]) -> List<Map<Size, Bond>> {
  proved require is_contracted(edges, node_count), is_light(edges)
  claim never panics
  claim result.size == node_count and has_neighbors_in_range(result)
  claim sums_edges(result, edges, alone(node_count))

  var bonds = List.filled_by(node_count, _ => Map<Size, Bond>())
  for at, edge in edges {
    invariant bonds.size == node_count and has_neighbors_in_range(bonds)
    invariant sums_edges(bonds, edges[..at], alone(node_count))

    // An edge of weight 0 makes no neighbor. If it did, one island's groups could break another's
    // ties, and a rerun that mixes islands could change when it's fed back.
    if not edge.says_same() and not edge.says_different() { continue }

    proof pull_is_bounded(edges, at + 1, alone(node_count), edge.a, edge.b)
    proof pull_is_bounded(edges, at + 1, alone(node_count), edge.b, edge.a)
    bonds[edge.a].get_or_insert(edge.b, Bond {}).add(bond_of(edge))
    bonds[edge.b].get_or_insert(edge.a, Bond {}).add(bond_of(edge))
  }

  bonds
}
