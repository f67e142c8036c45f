// Finds the shortest chain of edges that closes a loop with a given edge.

import ./judgments { Edge }

// `chain` leads from the edge's a to its b, through `nodes`, which includes both of those.
pub data Loop { edge: Size, chain: List<Size>, nodes: List<Size> }

// An edge, in the direction that a chain would follow it.
pub data Step { edge: Edge, from: Int, to: Int }

// Returns, for each node, the positions of the edges that touch it.
pub fn edges_by_node(node_count: Size, edges: [Edge]) -> List<List<Size>> {
  var touching = List.filled(node_count, List<Size>())
  for at, edge in edges {
    touching[edge.a].push(at)
    if edge.b != edge.a { touching[edge.b].push(at) }
  }

  touching
}

// Closes the shortest loop with the edge at `closing`, by steps that pass `may_take`.
pub fn close_loop(
  edges: [Edge],
  touching: [List<Size>],
  closing: Size,
  may_take: fn(Step) -> Bool,
) -> Loop? {
  (start, goal) = (edges[closing].a, edges[closing].b)

  // The search spreads from the goal, and notes the edge that leads back toward it from each node.
  // That's a Map so that a search of one small group doesn't pay for the whole graph.
  var toward_goal = Map<Int, Size>(), queue = Deque<Int>()
  queue.push_back(goal)
  while start != goal and not toward_goal.has(start) {
    node = try queue.pop_front()
    for at in touching[node] {
      next = edges[at].other_end(node)
      step = Step { edge: edges[at], from: next, to: node }
      if next != goal and may_take(step) and not toward_goal.has(next) {
        toward_goal[next] = at
        queue.push_back(next)
      }
    }
  }

  var chain = List<Size>(), nodes: List<Size> = [start], here = start
  while here != goal {
    at = toward_goal[here]
    here = edges[at].other_end(here)
    chain.push(at)
    nodes.push(here)
  }

  Loop { edge: closing, chain, nodes }
}
