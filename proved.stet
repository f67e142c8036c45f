// What a caller would fear, ruled out by way of the claims on `cluster`. This file is only here for
// its proofs.

import ./evidence { Edge, Loop }
import ./src/rules { is_contradiction, is_permitted, is_walk }

// A refusal for a contradiction is never a mistake: no groups at all could keep those absolutes.
pub proof fn nothing_keeps_a_contradiction(edges: [Edge], found: Loop, group_of: [Size]) {
  require is_contradiction(edges, found)
  claim not is_permitted(edges, group_of)

  if is_permitted(edges, group_of) {
    walk_stays_in_group(edges, found.chain, found.nodes, group_of, found.chain.size)
  }
}

proof fn walk_stays_in_group(
  edges: [Edge],
  chain: [Size],
  nodes: [Size],
  group_of: [Size],
  steps: Int,
) {
  require is_permitted(edges, group_of), is_walk(edges, chain, nodes), 0 <= steps <= chain.size
  require every at in chain { edges[at].judgment is :must_be_same }
  claim group_of.get(nodes[steps]) == group_of.get(nodes[0])

  if steps > 0 {
    walk_stays_in_group(edges, chain, nodes, group_of, steps - 1)
  }
}
