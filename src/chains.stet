// Finds the shortest chain of edges that closes a loop with a given edge.

import ./judgments { Edge }
import ./rules { connects, has_ends_below, is_closed, is_walk }

// `chain` leads from the edge's a to its b, through `nodes`, which includes both of those.
pub data Loop { edge: Size, chain: List<Size>, nodes: List<Size> }

// An edge, in the direction that a chain would follow it.
pub data Step { edge: Edge, from: Int, to: Int }

// Returns, for each node, the positions of the edges that touch it.
pub fn edges_by_node(node_count: Size, edges: [Edge]) -> List<List<Size>> {
  proved require every edge in edges { has_ends_below(edge, node_count) }
  claim result.size == node_count and is_index(result, edges)

  var touching = List.filled(node_count, List<Size>())
  for at, edge in edges {
    touching[edge.a].push(at)
    if edge.b != edge.a { touching[edge.b].push(at) }
  }

  touching
}

pub spec fn is_index(touching: [List<Size>], edges: [Edge]) -> Bool {
  (every edge in edges { has_ends_below(edge, touching.size) })
    and every node, positions in touching {
      every at in positions {
        at < edges.size and (edges[at].a == node or edges[at].b == node)
      }
    }
}

// Closes the shortest loop with the edge at `closing`, by steps that pass `may_take`.
pub fn close_loop(
  edges: [Edge],
  touching: [List<Size>],
  closing: Size,
  may_take: fn(Step) -> Bool,
) -> Loop? {
  proved require is_index(touching, edges), closing < edges.size
  claim if result is some(found) { found.edge == closing and is_closed(edges, found) }
  claim if result is some(found) {
    every i, at in found.chain {
      may_take(Step { edge: edges[at], from: found.nodes[i], to: found.nodes[i + 1] })
    }
  }

  claim terminates

  (start, goal) = (edges[closing].a, edges[closing].b)

  // The search spreads from the goal, and notes the edge that leads back toward it from each node.
  // That's a Map so that a search of one small group doesn't pay for the whole graph.
  var toward_goal = Map<Int, Size>(), queue = Deque<Int>()
  queue.push_back(goal)
  while start != goal and not toward_goal.has(start) {
    invariant leads_to_goal(toward_goal, edges, goal, may_take)
    invariant every node in queue { node == goal or toward_goal.has(node) }
    decreases (touching.size - toward_goal.size, queue.size)

    node = try queue.pop_front()
    spec (reached, queued) = (toward_goal.size, queue.size)
    for at in touching[node] {
      invariant leads_to_goal(toward_goal, edges, goal, may_take)
      invariant node == goal or toward_goal.has(node)
      invariant every other in queue { other == goal or toward_goal.has(other) }
      invariant toward_goal.size - reached == queue.size - queued >= 0

      next = edges[at].other_end(node)
      step = Step { edge: edges[at], from: next, to: node }
      if next != goal and may_take(step) and not toward_goal.has(next) {
        toward_goal[next] = at
        queue.push_back(next)
      }
    }

    proof pigeonhole_in_range(toward_goal.keys(), key => key, 0, touching.size)
  }

  var chain = List<Size>(), nodes: List<Size> = [start], here = start
  while here != goal {
    invariant is_walk(edges, chain, nodes) and nodes[0] == start and nodes[chain.size] == here
    invariant every i, via in chain {
      may_take(Step { edge: edges[via], from: nodes[i], to: nodes[i + 1] })
    }

    invariant here == goal or toward_goal.has(here)
    decreases turn_of(toward_goal, here)

    at = toward_goal[here]
    here = edges[at].other_end(here)
    chain.push(at)
    nodes.push(here)
  }

  Loop { edge: closing, chain, nodes }
}

// When the search reached the node, counting the goal as 0.
spec fn turn_of(toward_goal: Map<Int, Size>, node: Int) -> Int {
  map_index(toward_goal.entry_list(), node) + 1
}

// From each node that's been reached, a permitted step leads to one that was reached before it.
spec fn leads_to_goal(
  toward_goal: Map<Int, Size>,
  edges: [Edge],
  goal: Int,
  may_take: fn(Step) -> Bool,
) -> Bool {
  not toward_goal.has(goal) and every from, at in toward_goal {
    edges.get(at) is some(edge)
      and connects(edge, from, edge.other_end(from))
      and may_take(Step { edge, from, to: edge.other_end(from) })
      and (edge.other_end(from) == goal or toward_goal.has(edge.other_end(from)))
      and turn_of(toward_goal, edge.other_end(from)) < turn_of(toward_goal, from)
  }
}
