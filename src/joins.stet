// Joins groups greedily: always the two that the evidence pulls together hardest.

part proofs/joins

import graph { UnionFind }
import ./bonds {
  Bond, bond_at, has_neighbors_in_range, is_barred_between, pull_between, pull_is_bounded,
  sum_edges, sums_edges,
}
import ./judgments { Edge }
import ./partitions {
  NodeCount, alone, is_contracted, is_numbered_below, is_numbered_in_order, keeps_apart,
  number_sets,
}
import ./progress { good_join_improves, improves, no_dearer_edge_improves }
import ./rules { cost_of, is_connected, is_light, is_permitted, join_helps, joined, no_join_helps }

// A join that would have saved `pull` when it was queued. It's stale if that has changed since.
data Offer { pull: Int, low: Size, high: Size }

// A group goes by the number of one of its nodes, which the proofs call its leader.
type Joiner {
  // For each group, the sum of the edges to each of its neighbors. Both ends hold the same sum.
  bonds: List<Map<Size, Bond>>,
  offers: Heap<Offer>,
}
  claim has_neighbors_in_range(@bonds) and has_offers_in_range(@offers.items(), @bonds.size)

// Starts with each node alone, and joins groups until no permitted join lowers the cost.
pub fn join_groups(node_count: NodeCount, edges: [Edge]) -> List<Size> {
  proved require is_contracted(edges, node_count), is_light(edges)
  claim never panics
  claim result.size == node_count and is_numbered_below(result, node_count)
  claim is_numbered_in_order(result)
  claim keeps_apart(edges, result) and no_join_helps(edges, result)
  claim cost_of(edges, result) <= cost_of(edges, alone(node_count)) and is_connected(edges, result)
  claim improves(edges, alone(node_count), result)
  claim terminates

  var joiner = Joiner(node_count, edges), sets = UnionFind()
  spec var leader_of = alone(node_count)
  while joiner.offers.pop(is_better) is some(offer) {
    invariant joiner.bonds.size == node_count and leader_of.size == node_count
    invariant sums_edges(joiner.bonds, edges, leader_of) and has_same_groups(sets, leader_of)
    invariant is_all_offered(joiner.bonds, joiner.offers.items())
    invariant keeps_apart(edges, leader_of) and is_connected(edges, leader_of)
    invariant cost_of(edges, leader_of) <= cost_of(edges, alone(node_count))
    invariant improves(edges, alone(node_count), leader_of)
    decreases (cost_of(edges, leader_of), joiner.offers.size)

    if joiner.bonds[offer.low].get(offer.high) != (Bond { pull: offer.pull }) { continue }
    (kept, absorbed) = joiner.larger_first(offer.low, offer.high)
    spec before = joiner.bonds
    proof sums_are_symmetric(before, edges, leader_of)
    proof joined_sums_fit(before, edges, leader_of, kept, absorbed)
    proof attraction_makes_a_good_join(edges, leader_of, kept, absorbed)
    proof good_join_improves(edges, leader_of, kept, absorbed)
    joiner.join(kept, absorbed)
    _ = sets.union(kept, absorbed)
    proof join_keeps_sums(before, joiner.bonds, edges, leader_of, kept, absorbed)
    spec leader_of = joined(leader_of, kept, absorbed)
  }

  group_of = number_sets(sets, node_count)
  proof no_offer_means_no_join(joiner.bonds, edges, leader_of, group_of)
  proof no_dearer_edge_improves(edges, leader_of, group_of)
  group_of
}

// Ties go to the lowest numbers, so that the answer doesn't depend on the heap's order.
fn is_better(x: Offer, y: Offer) -> Bool {
  if x.pull != y.pull { x.pull > y.pull } else { (x.low, x.high) < (y.low, y.high) }
}

fn Joiner.new(group_count: Size, edges: [Edge]) -> Joiner {
  proved require is_contracted(edges, group_count), is_light(edges)
  claim never panics
  claim result.bonds.size == group_count
  claim sums_edges(result.bonds, edges, alone(group_count))
  claim is_all_offered(result.bonds, result.offers.items())

  bonds = sum_edges(group_count, edges)
  Joiner { offers: Heap.of(list_offers(bonds), is_better), bonds }
}

fn list_offers(bonds: [Map<Size, Bond>]) -> List<Offer> {
  proved require has_neighbors_in_range(bonds)
  claim has_offers_in_range(result, bonds.size) and is_all_offered(bonds, result)

  var offers = List<Offer>()
  for low, neighbors in bonds {
    invariant every x in 0..low {
      every y in 0..bonds.size { is_offered(bonds, offers, x, y) }
    }

    for high, bond in neighbors {
      if low < high and bond.attracts() { offers.push(Offer { pull: bond.pull, low, high }) }
    }
  }

  offers
}

// The group with fewer neighbors is the one that's absorbed, or a hub would take quadratic time.
fn Joiner.larger_first(self, a: Size, b: Size) -> (Size, Size) {
  if @bonds[a].size >= @bonds[b].size { (a, b) } else { (b, a) }
}

fn Joiner.join(edit self, kept: Size, absorbed: Size) {
  proved require kept < @bonds.size, absorbed < @bonds.size, kept != absorbed
  proved require is_symmetric(@bonds), can_add_rows(@bonds, kept, absorbed)
  claim never panics
  claim @bonds.size == old @bonds.size
  claim is_join_of(@bonds, old @bonds, kept, absorbed)
  claim keeps_offers(self, old self)

  leaving = replace(edit @bonds[absorbed], Map())
  for neighbor, bond in leaving {
    invariant @bonds.size == old @bonds.size and keeps_offers(self, old self)

    // The bonds of the neighbors that are still to come are as they were.
    invariant every x in 0..@bonds.size {
      every y in 0..@bonds.size {
        if x == absorbed {
          bond_at(@bonds, x, y) == Bond {}
        } else if (x == kept and _rest.has(y) and y != kept)
            or (_rest.has(x) and (y == kept or y == absorbed)) {
          bond_at(@bonds, x, y) == bond_at(old @bonds, x, y)
        } else {
          is_joined_at(@bonds, old @bonds, kept, absorbed, x, y)
        }
      }
    }

    @bonds[neighbor].swap_remove(absorbed)
    if neighbor == kept { continue }

    var total = copy @bonds[kept].get(neighbor) else Bond {}
    total.add(bond)
    @set_bond(kept, neighbor, total)
  }
}

fn Joiner.set_bond(edit self, a: Size, b: Size, bond: Bond) {
  proved require a < @bonds.size, b < @bonds.size, a != b
  claim never panics
  claim @bonds.size == old @bonds.size and keeps_offers(self, old self)
  claim every x in 0..@bonds.size {
    every y in 0..@bonds.size {
      bond_at(@bonds, x, y)
        == if (x == a and y == b) or (x == b and y == a) { bond } else { bond_at(old @bonds, x, y) }
    }
  }

  @bonds[a][b] = bond
  @bonds[b][a] = bond
  if bond.attracts() {
    @offers.push(Offer { pull: bond.pull, low: min(a, b), high: max(a, b) }, is_better)
  }
}
