// A region is any of the nodes, with a Bool for each node. One that's made of whole groups in each
// of two groupings can take its groups from either.

part proofs/regions

import ./judgments { Edge }
import ./partitions {
  NodeCount, alone, connect, is_match_inside, is_numbered_below, is_numbered_in_order,
}
import ./rules {
  are_in_range, cost_in, cuts_no_group_edge, has_same_groups_in, is_connected, is_cut_off, is_in,
  is_together, refines, respects, says_same,
}

// Gives the marked nodes the groups of `first`, and the rest those of `second`. Each of those is
// connected, so following its edges finds it again, under a number that's in order.
pub fn mix(
  node_count: NodeCount,
  edges: [Edge],
  marked: [Bool],
  first: [Size],
  second: [Size],
) -> List<Size> {
  proved require are_in_range(edges, node_count)
  proved require marked.size == node_count, respects(first, marked), respects(second, marked)
  proved require first.size == node_count,
    is_numbered_below(first, node_count),
    is_connected(edges, first)
  proved require second.size == node_count,
    is_numbered_below(second, node_count),
    is_connected(edges, second)
  claim never panics
  claim result.size == node_count and is_numbered_below(result, node_count)
  claim is_numbered_in_order(result) and is_connected(edges, result)
  claim has_same_groups_in(marked, result, first)
    and has_same_groups_in(outside(marked), result, second)

  mixed = connect(node_count, edges, edge => {
    is_match_inside(edge, if marked.get(edge.a) == true { first } else { second })
  })

  spec labels = mixed_labels(marked, first, second)
  prove refines(mixed, labels)
  proof group_stays_whole(edges, marked, first, mixed)
  proof group_stays_whole(edges, outside(marked), second, mixed)
  mixed
}

pub spec fn outside(region: [Bool]) -> [Bool] { region.map(is_inside => not is_inside) }
