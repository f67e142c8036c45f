// Finds the shortest chain of edges that closes a loop with a given edge.

part proofs/chains

import ./judgments { Edge }
import ./neighbors { Neighbor, Neighbors, has_node, is_usable }
import ./partitions { alone }
import ./rules { connects, has_ends_below, is_closed, is_walk }

// `chain` leads from the edge's a to its b, through `nodes`, which includes both of those.
pub data Loop { edge: Size, chain: List<Size>, nodes: List<Size> }

// A chain follows usable edges, and leaves no group but the one that it starts in.
pub spec fn may_step(near: Neighbors, start: Int, edge: Edge, from: Int, to: Int) -> Bool {
  group = near.group_of.get(from)
  connects(edge, from, to)
    and is_usable(edge, near.group_of, near.usable)
    and (group == near.group_of.get(to) or group == near.group_of.get(start))
}

// No chain from `start` may step from a node on side 0 to one on side 1.
pub spec fn is_barrier(near: Neighbors, start: Int, side_of: [Size]) -> Bool {
  side_of.size == near.group_of.size
    and (every side in side_of { side <= 1 })
    and every edge in near.edges {
      has_ends_below(edge, side_of.size)
        and (side_of[edge.a] >= side_of[edge.b] or not may_step(near, start, edge, edge.a, edge.b))
        and (side_of[edge.b] >= side_of[edge.a] or not may_step(near, start, edge, edge.b, edge.a))
    }
}

// Closes the shortest loop with the edge at `closing`.
pub fn close_loop(near: Neighbors, closing: Size) -> Loop? {
  proved require closing < near.edges.size
  spec edge = near.edges[closing]
  claim never panics
  claim if result is some(found) { found.edge == closing and is_closed(near.edges, found) }
  claim if result is some(found) {
    every i, at in found.chain {
      may_step(near, edge.a, near.edges[at], found.nodes[i], found.nodes[i + 1])
    }
  }

  claim if result is none {
    any side_of: List<Size> {
      is_barrier(near, edge.a, side_of) and side_of[edge.a] == 0 and side_of[edge.b] == 1
    }
  }

  claim terminates

  edges = near.edges
  (start, goal) = (edges[closing].a, edges[closing].b)
  toward_goal = spread(near, start, goal)
  if start != goal and not toward_goal.has(start) {
    spec side_of = sides(toward_goal, goal, near.group_of.size)
    prove is_barrier(near, start, side_of) and side_of[start] == 0 and side_of[goal] == 1
    return none
  }

  var chain = List<Size>(), nodes: List<Size> = [start], here = start
  while here != goal {
    invariant is_walk(edges, chain, nodes) and nodes[0] == start and nodes[chain.size] == here
    invariant is_reached(toward_goal, goal, here)
    decreases turn_of(toward_goal, here)

    at = toward_goal[here]
    here = edges[at].other_end(here)
    chain.push(at)
    nodes.push(here)
  }

  Loop { edge: closing, chain, nodes }
}

// Spreads from the goal until it reaches the start, and notes the edge that leads back toward the
// goal from each node. That's a Map so that a search of one small group doesn't pay for the whole
// graph.
fn spread(near: Neighbors, start: Size, goal: Size) -> Map<Int, Size> {
  spec node_count = near.group_of.size

  proved require start < node_count, goal < node_count
  claim never panics
  claim leads_to_goal(result, near, start, goal)
  claim is_reached(result, goal, start) or every node in 0..node_count {
    if is_reached(result, goal, node) { has_spread(result, near, start, goal, node) }
  }

  claim terminates

  var toward_goal = Map<Int, Size>(), queue = Deque<Size>()
  queue.push_back(goal)
  while start != goal and not toward_goal.has(start) {
    invariant leads_to_goal(toward_goal, near, start, goal)
    invariant every other in queue { is_reached(toward_goal, goal, other) }
    invariant every other in 0..node_count {
      not is_reached(toward_goal, goal, other)
        or queue.items().has(other)
        or has_spread(toward_goal, near, start, goal, other)
    }

    decreases (node_count - toward_goal.size, queue.size)

    node = queue.pop_front() else break
    spec (reached, queued) = (toward_goal.size, queue.size)
    steps = steps_to(near, start, node)
    for done, next in steps {
      invariant leads_to_goal(toward_goal, near, start, goal)
      invariant is_reached(toward_goal, goal, node)
      invariant every other in queue { is_reached(toward_goal, goal, other) }
      invariant every seen in steps[..done] { is_reached(toward_goal, goal, seen.node) }
      invariant every other in 0..node_count {
        other == node
          or not is_reached(toward_goal, goal, other)
          or queue.items().has(other)
          or has_spread(toward_goal, near, start, goal, other)
      }

      invariant toward_goal.size - reached == queue.size - queued >= 0

      if next.node != goal and not toward_goal.has(next.node) {
        toward_goal[next.node] = next.at
        queue.push_back(next.node)
      }
    }

    proof pigeonhole_in_range(toward_goal.keys(), key => key, 0, node_count)
  }

  toward_goal
}

// Returns the neighbors from which a chain that began at `start` may step to `node`.
fn steps_to(near: Neighbors, start: Size, node: Size) -> List<Neighbor> {
  proved require start < near.group_of.size, node < near.group_of.size
  claim never panics
  claim every from in result {
    near.edges.get(from.at) is some(edge) and may_step(near, start, edge, from.node, node)
  }

  claim every edge in near.edges {
    if may_step(near, start, edge, edge.other_end(node), node) {
      has_node(result, edge.other_end(node))
    }
  }

  (own_group, first_group) = (near.group_of[node], near.group_of[start])
  var steps = copy near.in_group(node, own_group)
  if first_group != own_group { steps.extend(near.in_group(node, first_group)) }
  steps
}
