// An island is a largest set of nodes that evidence connects. Nothing outside one changes what its
// groups cost, so each island can take its groups from a different search.

import ./judgments { Edge }
import ./partitions { NodeCount, connect, count_groups }

// Each island keeps the groups of `kept`, unless those of `offered` cost strictly less there.
pub fn keep_unless_cheaper(
  node_count: NodeCount,
  edges: [Edge],
  kept: [Size],
  offered: [Size],
) -> List<Size> {
  island_of = connect(node_count, edges, edge => edge.says_same() or edge.says_different())
  kept_costs = cost_by_island(edges, island_of, kept)
  offered_costs = cost_by_island(edges, island_of, offered)
  takes_offer = island_of.map(island => offered_costs[island] < kept_costs[island])
  mix(node_count, edges, takes_offer, offered, kept)
}

fn cost_by_island(edges: [Edge], island_of: [Size], group_of: [Size]) -> List<Int> {
  var costs = List.filled(count_groups(island_of), 0)
  for edge in edges {
    if edge.is_contradicted_by(group_of) { costs[island_of[edge.a]] += edge.weight() }
  }

  costs
}

// Gives the marked nodes the groups of `first`, and the rest those of `second`. Each of those is
// connected, so following its edges finds it again, under a number that's in order.
fn mix(
  node_count: NodeCount,
  edges: [Edge],
  marked: [Bool],
  first: [Size],
  second: [Size],
) -> List<Size> {
  connect(node_count, edges, edge => {
    group_of = if marked[edge.a] { first } else { second }
    edge.says_same() and group_of[edge.a] == group_of[edge.b]
  })
}
