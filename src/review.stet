// Explains overruled edges to a person, each by a loop in which it's the only one overruled.
//
// The search leaves such a loop for every overruled edge. Each group is connected by edges that say
// "same", which closes the loop of a "different" edge inside it. And two groups with a "same" edge
// between them would have been joined unless they also had one that says "different".

part proofs/review

import ./chains { Loop, Step, close_loop, edges_by_node, is_barrier, is_index }
import ./judgments { Edge }
import ./partitions { is_between }
import ./rules {
  connects, count_different, explains_overruling, goes_against, has_ends_below, is_ascending,
  is_connected, is_permitted, is_walk, joined, lists_heaviest, no_join_helps, outranks, refines,
  says_different, says_same,
}

// Returns a loop for each of the heaviest overruled edges, heaviest first.
pub fn find_loops(
  edges: [Edge],
  group_of: [Size],
  overruled: [Size],
  max_loops: Size,
) -> List<Loop> {
  proved require every at in overruled { at < edges.size and goes_against(group_of, edges[at]) }
  proved require every edge in edges { has_ends_below(edge, group_of.size) }
  proved require is_ascending(overruled)
  proved require is_permitted(edges, group_of),
    is_connected(edges, group_of),
    no_join_helps(edges, group_of)
  claim never panics
  claim result.size == min(max_loops, overruled.size)
  claim every found in result { explains_overruling(edges, group_of, found) }
  claim lists_heaviest(result, edges, overruled)

  var loops = List<Loop>()
  if max_loops == 0 or overruled.is_empty() { return loops }

  touching = edges_by_node(group_of.size, edges)
  heaviest_first = overruled.sorted_by(at => -edges[at].weight())
  prove every later in 0..overruled.size {
    every earlier in 0..later { overruled[earlier] < overruled[later] }
  }

  prove every later in 0..heaviest_first.size {
    every earlier in 0..later {
      outranks(edges, heaviest_first[earlier], heaviest_first[later])
    }
  }

  for at in heaviest_first.first_items(max_loops) {
    loops.push(explain(edges, touching, at, group_of))
  }

  loops
}

fn explain(edges: [Edge], touching: [List<Size>], at: Size, group_of: [Size]) -> Loop {
  proved require is_index(touching, edges), at < edges.size, goes_against(group_of, edges[at])
  proved require every edge in edges { has_ends_below(edge, group_of.size) }
  proved require touching.size == group_of.size
  proved require is_permitted(edges, group_of),
    is_connected(edges, group_of),
    no_join_helps(edges, group_of)
  claim never panics
  claim result.edge == at and explains_overruling(edges, group_of, result)

  overruled = edges[at]
  proof nothing_bars_an_explanation(edges, group_of, overruled)
  found = close_loop(edges, touching, at, step => may_explain(overruled, step, group_of))
    else panic("groups are connected, and no join would help")
  proof chain_crosses_once(edges, group_of, overruled, found.chain, found.nodes, found.chain.size)
  found
}

// Whether the chain for the `overruled` edge may use `step`. It follows "same" edges inside a
// group, and "different" edges only from the group where it starts to the one where it ends. So it
// never uses an overruled edge, and the whole loop has exactly one edge that says "different".
fn may_explain(overruled: Edge, step: Step, group_of: [Size]) -> Bool {
  claim result == is_explaining_step(overruled, step, group_of)
  claim if result and connects(step.edge, step.from, step.to) {
    not goes_against(group_of, step.edge)
  }

  (from, to) = (group_of.get(step.from), group_of.get(step.to))
  if from == to { return step.edge.says_same() }
  step.edge.says_different()
    and from == group_of.get(overruled.a)
    and to == group_of.get(overruled.b)
}
