// Explains overruled edges to a person, each by a loop in which it's the only one overruled.
//
// The search leaves such a loop for every overruled edge. Each group is connected by edges that say
// "same", which closes the loop of a "different" edge inside it. And two groups with a "same" edge
// between them would have been joined unless they also had one that says "different".

part proofs/review

import ./chains { Loop, close_loop, is_barrier, may_step }
import ./judgments { Edge }
import ./neighbors { Neighbors }
import ./partitions { is_between }
import ./rules {
  are_in_range, count_different, explains_overruling, goes_against, is_ascending, is_connected,
  is_permitted, is_walk, joined, lists_heaviest, no_join_helps, outranks, refines, says_different,
  says_same,
}

// Returns a loop for each of the heaviest overruled edges, heaviest first.
pub fn find_loops(
  edges: [Edge],
  group_of: [Size],
  overruled: [Size],
  max_loops: Size,
) -> List<Loop> {
  proved require every at in overruled { at < edges.size and goes_against(group_of, edges[at]) }
  proved require are_in_range(edges, group_of.size)
  proved require is_ascending(overruled)
  proved require is_permitted(edges, group_of),
    is_connected(edges, group_of),
    no_join_helps(edges, group_of)
  claim never panics
  claim result.size == min(max_loops, overruled.size)
  claim every found in result { explains_overruling(edges, group_of, found) }
  claim lists_heaviest(result, edges, overruled)

  var loops = List<Loop>()
  if max_loops == 0 or overruled.is_empty() { return loops }

  near = Neighbors(edges, group_of, :upheld)
  heaviest_first = overruled.sorted_by(at => -edges[at].weight())
  prove every later in 0..overruled.size {
    every earlier in 0..later { overruled[earlier] < overruled[later] }
  }

  prove every later in 0..heaviest_first.size {
    every earlier in 0..later {
      outranks(edges, heaviest_first[earlier], heaviest_first[later])
    }
  }

  for at in heaviest_first.first_items(max_loops) { loops.push(explain(near, at)) }

  loops
}

// A chain of upheld edges follows "same" edges inside a group, and a "different" one if it leaves
// its first group. So the whole loop has exactly one edge that says "different".
fn explain(near: Neighbors, at: Size) -> Loop {
  spec edges = near.edges
  spec group_of = near.group_of

  proved require near.usable is :upheld, at < edges.size, goes_against(group_of, edges[at])
  proved require is_permitted(edges, group_of),
    is_connected(edges, group_of),
    no_join_helps(edges, group_of)
  claim never panics
  claim result.edge == at and explains_overruling(edges, group_of, result)

  proof nothing_bars_an_explanation(near, edges[at])
  found = close_loop(near, at) else panic("groups are connected, and no join would help")
  proof chain_crosses_once(near, found.chain, found.nodes, found.chain.size)
  found
}
