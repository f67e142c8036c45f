// Finds the shortest chain of edges that closes a loop with a given edge.

part proofs/chains

import ./judgments { Edge }
import ./partitions { alone }
import ./rules { connects, has_ends_below, is_closed, is_walk }

// `chain` leads from the edge's a to its b, through `nodes`, which includes both of those.
pub data Loop { edge: Size, chain: List<Size>, nodes: List<Size> }

// An edge, in the direction that a chain would follow it.
pub data Step { edge: Edge, from: Int, to: Int }

// Returns, for each node, the positions of the edges that touch it.
pub fn edges_by_node(node_count: Size, edges: [Edge]) -> List<List<Size>> {
  proved require every edge in edges { has_ends_below(edge, node_count) }
  claim result.size == node_count and is_index(result, edges)

  var touching = List.filled(node_count, List<Size>())
  for at, edge in edges {
    touching[edge.a].push(at)
    if edge.b != edge.a { touching[edge.b].push(at) }
  }

  touching
}

pub spec fn is_index(touching: [List<Size>], edges: [Edge]) -> Bool {
  (every at, edge in edges {
    has_ends_below(edge, touching.size) and touching[edge.a].has(at) and touching[edge.b].has(at)
  })
    and every node, positions in touching {
      every at in positions {
        at < edges.size and (edges[at].a == node or edges[at].b == node)
      }
    }
}

// No step that passes `may_take` leads from a node on side 0 to one on side 1.
pub spec fn is_barrier(edges: [Edge], side_of: [Size], may_take: fn(Step) -> Bool) -> Bool {
  (every side in side_of { side <= 1 }) and every edge in edges {
    has_ends_below(edge, side_of.size)
      and (side_of[edge.a] >= side_of[edge.b]
        or not may_take(Step { edge, from: edge.a, to: edge.b }))
      and (side_of[edge.b] >= side_of[edge.a]
        or not may_take(Step { edge, from: edge.b, to: edge.a }))
  }
}

// Closes the shortest loop with the edge at `closing`, by steps that pass `may_take`.
pub fn close_loop(
  edges: [Edge],
  touching: [List<Size>],
  closing: Size,
  may_take: fn(Step) -> Bool,
) -> Loop? {
  proved require is_index(touching, edges), closing < edges.size
  claim if result is some(found) { found.edge == closing and is_closed(edges, found) }
  claim if result is some(found) {
    every i, at in found.chain {
      may_take(Step { edge: edges[at], from: found.nodes[i], to: found.nodes[i + 1] })
    }
  }

  claim if result is none {
    any side_of: List<Size> {
      side_of.size == touching.size
        and is_barrier(edges, side_of, may_take)
        and side_of[edges[closing].a] == 0
        and side_of[edges[closing].b] == 1
    }
  }

  claim terminates

  (start, goal) = (edges[closing].a, edges[closing].b)
  toward_goal = spread(edges, touching, start, goal, may_take)
  if start != goal and not toward_goal.has(start) {
    spec side_of = sides(toward_goal, goal, touching.size)
    prove is_barrier(edges, side_of, may_take) and side_of[start] == 0 and side_of[goal] == 1
    return none
  }

  var chain = List<Size>(), nodes: List<Size> = [start], here = start
  while here != goal {
    invariant is_walk(edges, chain, nodes) and nodes[0] == start and nodes[chain.size] == here
    invariant is_reached(toward_goal, goal, here)
    decreases turn_of(toward_goal, here)

    at = toward_goal[here]
    here = edges[at].other_end(here)
    chain.push(at)
    nodes.push(here)
  }

  Loop { edge: closing, chain, nodes }
}

// Spreads from the goal until it reaches the start, and notes the edge that leads back toward the
// goal from each node. That's a Map so that a search of one small group doesn't pay for the whole
// graph.
fn spread(
  edges: [Edge],
  touching: [List<Size>],
  start: Int,
  goal: Int,
  may_take: fn(Step) -> Bool,
) -> Map<Int, Size> {
  proved require is_index(touching, edges), 0 <= goal < touching.size
  claim leads_to_goal(result, edges, goal, may_take)
  claim is_reached(result, goal, start) or every node, positions in touching {
    if is_reached(result, goal, node) { has_spread(result, edges, goal, node, positions, may_take) }
  }

  claim terminates

  var toward_goal = Map<Int, Size>(), queue = Deque<Int>()
  queue.push_back(goal)
  while start != goal and not toward_goal.has(start) {
    invariant leads_to_goal(toward_goal, edges, goal, may_take)
    invariant every other in queue { is_reached(toward_goal, goal, other) }
    invariant every other, positions in touching {
      not is_reached(toward_goal, goal, other)
        or queue.items().has(other)
        or has_spread(toward_goal, edges, goal, other, positions, may_take)
    }

    decreases (touching.size - toward_goal.size, queue.size)

    node = queue.pop_front() else break
    spec (reached, queued) = (toward_goal.size, queue.size)
    for done, at in touching[node] {
      invariant leads_to_goal(toward_goal, edges, goal, may_take)
      invariant is_reached(toward_goal, goal, node)
      invariant every other in queue { is_reached(toward_goal, goal, other) }
      invariant has_spread(toward_goal, edges, goal, node, touching[node][..done], may_take)
      invariant every other, positions in touching {
        other == node
          or not is_reached(toward_goal, goal, other)
          or queue.items().has(other)
          or has_spread(toward_goal, edges, goal, other, positions, may_take)
      }

      invariant toward_goal.size - reached == queue.size - queued >= 0

      next = edges[at].other_end(node)
      step = Step { edge: edges[at], from: next, to: node }
      if next != goal and may_take(step) and not toward_goal.has(next) {
        toward_goal[next] = at
        queue.push_back(next)
      }
    }

    proof pigeonhole_in_range(toward_goal.keys(), key => key, 0, touching.size)
  }

  toward_goal
}
