// Finds the shortest chain of edges that closes a loop with a given edge.

import ./judgments { Edge }
import ./rules { connects, is_closed, is_walk }

// `chain` leads from the edge's a to its b, through `nodes`, which includes both of those.
pub data Loop { edge: Size, chain: List<Size>, nodes: List<Size> }

// An edge, in the direction that a chain would follow it.
pub data Step { edge: Edge, from: Int, to: Int }

// Returns, for each node, the positions of the edges that touch it.
pub fn edges_by_node(node_count: Size, edges: [Edge]) -> List<List<Size>> {
  claim is_index(result, edges)

  var touching = List.filled(node_count, List<Size>())
  for at, edge in edges {
    touching[edge.a].push(at)
    if edge.b != edge.a { touching[edge.b].push(at) }
  }

  touching
}

pub spec fn is_index(touching: [List<Size>], edges: [Edge]) -> Bool {
  every node, positions in touching {
    every at in positions {
      at < edges.size and (edges[at].a == node or edges[at].b == node)
    }
  }
}

// Closes the shortest loop with the edge at `closing`, by steps that pass `may_take`.
pub fn close_loop(
  edges: [Edge],
  touching: [List<Size>],
  closing: Size,
  may_take: fn(Step) -> Bool,
) -> Loop? {
  proved require is_index(touching, edges)
  claim if result is some(found) { found.edge == closing and is_closed(edges, found) }
  claim if result is some(found) {
    every i, at in found.chain {
      may_take(Step { edge: edges[at], from: found.nodes[i], to: found.nodes[i + 1] })
    }
  }

  (start, goal) = (edges[closing].a, edges[closing].b)

  // The search spreads from the goal, and notes the edge that leads back toward it from each node.
  // That's a Map so that a search of one small group doesn't pay for the whole graph.
  var toward_goal = Map<Int, Size>(), queue = Deque<Int>()
  queue.push_back(goal)
  while start != goal and not toward_goal.has(start) {
    invariant every from, at in toward_goal {
      at < edges.size
        and connects(edges[at], from, edges[at].other_end(from))
        and may_take(Step { edge: edges[at], from, to: edges[at].other_end(from) })
    }

    node = try queue.pop_front()
    for at in touching[node] {
      invariant every from, via in toward_goal {
        via < edges.size
          and connects(edges[via], from, edges[via].other_end(from))
          and may_take(Step { edge: edges[via], from, to: edges[via].other_end(from) })
      }

      next = edges[at].other_end(node)
      step = Step { edge: edges[at], from: next, to: node }
      if next != goal and may_take(step) and not toward_goal.has(next) {
        toward_goal[next] = at
        queue.push_back(next)
      }
    }
  }

  var chain = List<Size>(), nodes: List<Size> = [start], here = start
  while here != goal {
    invariant is_walk(edges, chain, nodes) and nodes[0] == start and nodes[chain.size] == here
    invariant every i, via in chain {
      may_take(Step { edge: edges[via], from: nodes[i], to: nodes[i + 1] })
    }

    at = toward_goal[here]
    here = edges[at].other_end(here)
    chain.push(at)
    nodes.push(here)
  }

  Loop { edge: closing, chain, nodes }
}
