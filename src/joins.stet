// Joins groups greedily: always the two that the evidence pulls together hardest.

import graph { UnionFind }
import ./bonds { Bond, bond_of }
import ./judgments { Edge }
import ./partitions { NodeCount, is_contracted, number_sets }

// A join that would have saved `pull` when it was queued. It's stale if that has changed since.
data Offer { pull: Int, low: Size, high: Size }

type Joiner {
  // For each group, the sum of the edges to each of its neighbors. Both ends hold the same sum.
  bonds: List<Map<Size, Bond>>,
  offers: Heap<Offer>,
}

// Starts with each node alone, and joins groups until no permitted join lowers the cost.
pub fn join_groups(node_count: NodeCount, edges: [Edge]) -> List<Size> {
  proved require is_contracted(edges, node_count)
  claim result.size == node_count

  var joiner = Joiner(node_count, edges), sets = UnionFind()
  while joiner.offers.pop(is_better) is some(offer) {
    if joiner.bonds[offer.low].get(offer.high) != (Bond { pull: offer.pull }) { continue }
    joiner.join(offer.low, offer.high)
    _ = sets.union(offer.low, offer.high)
  }

  number_sets(sets, node_count)
}

// Ties go to the lowest numbers, so that the answer doesn't depend on the heap's order.
fn is_better(x: Offer, y: Offer) -> Bool {
  if x.pull != y.pull { x.pull > y.pull } else { (x.low, x.high) < (y.low, y.high) }
}

fn Joiner.new(group_count: Size, edges: [Edge]) -> Joiner {
  var bonds = List.filled_by(group_count, _ => Map<Size, Bond>())
  for edge in edges {
    bonds[edge.a].get_or_insert(edge.b, Bond {}).add(bond_of(edge))
    bonds[edge.b].get_or_insert(edge.a, Bond {}).add(bond_of(edge))
  }

  var offers = List<Offer>()
  for low, neighbors in bonds {
    for high, bond in neighbors {
      if low < high and bond.attracts() { offers.push(Offer { pull: bond.pull, low, high }) }
    }
  }

  Joiner { bonds, offers: Heap.of(offers, is_better) }
}

fn Joiner.join(edit self, a: Size, b: Size) {
  // The group with fewer neighbors is the one that's absorbed, or a hub would take quadratic time.
  (kept, absorbed) = if @bonds[a].size >= @bonds[b].size { (a, b) } else { (b, a) }
  for neighbor, bond in replace(edit @bonds[absorbed], Map()) {
    @bonds[neighbor].swap_remove(absorbed)
    if neighbor == kept { continue }

    var total = @bonds[kept].get(neighbor) else Bond {}
    total.add(bond)
    @bonds[kept][neighbor] = total
    @bonds[neighbor][kept] = total
    if total.attracts() {
      offer = Offer { pull: total.pull, low: min(kept, neighbor), high: max(kept, neighbor) }
      @offers.push(offer, is_better)
    }
  }
}
