// What a caller would fear, ruled out by way of the claims on `cluster` and `recluster`. This file
// is only here for its proofs.

import ./evidence { Clustering, Edge, Loop, NodeCount, Problem, cluster, recluster }
import ./src/rules {
  are_in_range, are_nodes, count_different, goes_against, is_contradiction, is_contradictory,
  is_light, is_permitted, is_walk, says_different, says_same,
}

// A call whose edges are in range and not too heavy gets groups if any groups could keep its
// absolutes. Otherwise it's refused for a contradiction.
pub fn cluster_valid_edges(node_count: NodeCount, edges: [Edge], max_loops: Size) -> Clustering
    fails Problem {
  proved require is_light(edges), are_in_range(edges, node_count)
  claim terminates
  claim never panics
  claim succeeds == any group_of: List<Size> {
    group_of.size == node_count and is_permitted(edges, group_of)
  }

  claim succeeds or fails :contradiction(_)

  cluster(node_count, edges, max_loops) catch problem {
    if problem is :contradiction(found) {
      prove every group_of: List<Size> { not is_permitted(edges, group_of) } by {
        nothing_keeps_a_contradiction(edges, found, group_of)
      }
    }

    fail problem
  }
}

// Naming masters never changes the groups, the cost, the overruled edges or the loops.
pub fn masters_change_only_ids(
  node_count: NodeCount,
  edges: [Edge],
  earlier: [Int?],
  next_id: Int,
  max_loops: Size,
  masters: [Int],
) -> Bool {
  proved require are_nodes(masters, node_count)
  claim result

  without = some(recluster(node_count, edges, earlier, next_id, max_loops).clustering) catch _ {
    none
  }

  named = some(
    recluster(node_count, edges, earlier, next_id, max_loops, masters).clustering
  ) catch _ {
    none
  }

  named == without
}

// A refusal for a contradiction is never a mistake: no groups at all could keep those absolutes.
pub proof fn nothing_keeps_a_contradiction(edges: [Edge], found: Loop, group_of: [Size]) {
  require is_contradiction(edges, found)
  claim not is_permitted(edges, group_of)

  nothing_upholds_a_loop(edges, found, group_of)
}

// A person is never asked to review edges that could all be right: any groups overrule one of them.
pub proof fn nothing_upholds_a_loop(edges: [Edge], found: Loop, group_of: [Size]) {
  require is_contradictory(edges, found)
  claim goes_against(group_of, edges[found.edge])
    or any at in found.chain { goes_against(group_of, edges[at]) }

  if every at in found.chain { not goes_against(group_of, edges[at]) } {
    follow_upheld_walk(edges, found.chain, found.nodes, group_of, found.chain.size)
  }
}

// A walk of upheld edges is in its first group before any "different" edge, and out of it after
// one.
proof fn follow_upheld_walk(
  edges: [Edge],
  chain: [Size],
  nodes: [Size],
  group_of: [Size],
  steps: Int,
) {
  require is_walk(edges, chain, nodes), 0 <= steps <= chain.size
  require every at in chain {
    (says_same(edges[at]) or says_different(edges[at])) and not goes_against(group_of, edges[at])
  }

  spec crossings = count_different(edges, chain[..steps])
  claim if crossings <= 1 {
    (group_of.get(nodes[steps]) == group_of.get(nodes[0])) == (crossings == 0)
  }

  if steps > 0 { follow_upheld_walk(edges, chain, nodes, group_of, steps - 1) }
}
