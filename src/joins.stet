// Joins groups greedily: always the two that the evidence pulls together hardest.

import graph { UnionFind }
import ./judgments { Edge }
import ./partitions { NodeCount, number_sets }

// A join that would have saved `pull` when it was queued. It's stale if that has changed since.
data Offer { pull: Int, low: Size, high: Size }

type Joiner {
  // For each group, the sum of the edges to each of its neighbors. Both ends hold the same sum.
  pulls: List<Map<Size, Int>>,
  offers: Heap<Offer>,
}

// Starts with each node alone, and joins groups until no join lowers the cost.
pub fn join_groups(node_count: NodeCount, edges: [Edge]) -> List<Size> {
  var joiner = Joiner(node_count, edges), sets = UnionFind()
  while joiner.offers.pop(is_better) is some(offer) {
    if joiner.pulls[offer.low].get(offer.high) != offer.pull { continue }
    joiner.join(offer.low, offer.high)
    _ = sets.union(offer.low, offer.high)
  }

  number_sets(sets, node_count)
}

// Ties go to the lowest numbers, so that the answer doesn't depend on the heap's order.
fn is_better(x: Offer, y: Offer) -> Bool {
  if x.pull != y.pull { x.pull > y.pull } else { (x.low, x.high) < (y.low, y.high) }
}

fn Joiner.new(group_count: Size, edges: [Edge]) -> Joiner {
  var pulls = List.filled_by(group_count, _ => Map<Size, Int>())
  for edge in edges {
    if edge.a == edge.b { continue }
    pulls[edge.a].get_or_insert(edge.b, 0) += edge.pull()
    pulls[edge.b].get_or_insert(edge.a, 0) += edge.pull()
  }

  var offers = List<Offer>()
  for low, neighbors in pulls {
    for high, pull in neighbors {
      if low < high and pull > 0 { offers.push(Offer { pull, low, high }) }
    }
  }

  Joiner { pulls, offers: Heap.of(offers, is_better) }
}

fn Joiner.join(edit self, a: Size, b: Size) {
  // The group with fewer neighbors is the one that's absorbed, or a hub would take quadratic time.
  (kept, absorbed) = if @pulls[a].size >= @pulls[b].size { (a, b) } else { (b, a) }
  for neighbor, pull in replace(edit @pulls[absorbed], Map()) {
    @pulls[neighbor].swap_remove(absorbed)
    if neighbor == kept { continue }

    total = (@pulls[kept].get(neighbor) else 0) + pull
    @pulls[kept][neighbor] = total
    @pulls[neighbor][kept] = total
    if total > 0 {
      offer = Offer { pull: total, low: min(kept, neighbor), high: max(kept, neighbor) }
      @offers.push(offer, is_better)
    }
  }
}
