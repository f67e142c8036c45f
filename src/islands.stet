// An island is a largest set of nodes that evidence connects. Nothing outside one changes what its
// groups cost, so each island can take its groups from a different search.

part proofs/islands

import ./judgments { Edge }
import ./partitions {
  NodeCount, alone, connect, cost_by_part, is_numbered_below, is_numbered_in_order, numbered_cost,
}
import ./regions { groups_stay_inside, mix, outside, same_groups_cost_the_same, sides }
import ./rules {
  are_in_range, are_tied, cost_in, cost_of, cuts_no_evidence, cuts_no_tie, goes_against,
  has_same_groups_in, is_connected, is_cut_off, is_evidence, is_in, is_island, is_light,
  is_permitted, is_settled, is_together, join_helps, joined, moves_only_tied, refines,
}

// Each island keeps the groups of `kept`, unless those of `offered` cost strictly less there.
pub fn keep_unless_cheaper(
  node_count: NodeCount,
  edges: [Edge],
  kept: [Size],
  offered: [Size],
) -> List<Size> {
  proved require is_light(edges), are_in_range(edges, node_count)
  proved require kept.size == node_count,
    is_numbered_below(kept, node_count),
    is_settled(edges, kept)
  proved require offered.size == node_count,
    is_numbered_below(offered, node_count),
    is_settled(edges, offered)
  claim never panics
  claim result.size == node_count and is_numbered_below(result, node_count)
  claim is_numbered_in_order(result) and is_settled(edges, result)
  claim every island: List<Bool> {
    if is_island(edges, island, node_count) { has_cheaper(edges, island, result, kept, offered) }
  }

  island_of = find_islands(node_count, edges)
  kept_costs = cost_by_part(edges, island_of, kept)
  offered_costs = cost_by_part(edges, island_of, offered)
  takes_offer = island_of.map(island => offered_costs[island] < kept_costs[island])

  // Whole islands are whole groups, in both groupings.
  proof groups_stay_inside(edges, takes_offer, offered)
  proof groups_stay_inside(edges, takes_offer, kept)
  group_of = mix(node_count, edges, takes_offer, offered, kept)
  proof mixture_is_settled(edges, takes_offer, offered, kept, group_of)
  prove every island: List<Bool> {
    if is_island(edges, island, node_count) { has_cheaper(edges, island, group_of, kept, offered) }
  } by {
    if island.find(true) is some(node) {
      island_has_a_number(edges, island, island_of, node)
      numbered_cost_is_cost_in(edges, island, island_of, island_of[node], kept)
      numbered_cost_is_cost_in(edges, island, island_of, island_of[node], offered)
      same_groups_cost_the_same(
        edges,
        island,
        group_of,
        if takes_offer[node] { offered } else { kept },
      )
    } else {
      same_groups_cost_the_same(edges, island, group_of, kept)
      same_groups_cost_the_same(edges, island, group_of, offered)
    }
  }

  group_of
}

// Returns each node's island.
fn find_islands(node_count: NodeCount, edges: [Edge]) -> List<Size> {
  proved require are_in_range(edges, node_count)

  // So a claim about every island leaves out no node.
  claim every number in result {
    is_island(edges, result.map(own => own == number), node_count)
  }

  connect(node_count, edges, edge => edge.says_same() or edge.says_different())
}

// On this island, `group_of` costs what `offered` does if that's cheaper, and is otherwise `kept`.
pub spec fn has_cheaper(
  edges: [Edge],
  island: [Bool],
  group_of: [Size],
  kept: [Size],
  offered: [Size],
) -> Bool {
  (kept_cost, offered_cost) = (cost_in(edges, island, kept), cost_in(edges, island, offered))
  cost_in(edges, island, group_of) == min(kept_cost, offered_cost)
    and (offered_cost < kept_cost or has_same_groups_in(island, group_of, kept))
}
