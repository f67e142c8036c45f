// What's true of the nodes that a search has reached.

part of chains

spec fn is_reached(toward_goal: Map<Int, Size>, goal: Int, node: Int) -> Bool {
  node == goal or toward_goal.has(node)
}

// When the search reached the node, counting the goal as 0.
spec fn turn_of(toward_goal: Map<Int, Size>, node: Int) -> Int {
  map_index(toward_goal.entry_list(), node) + 1
}

// From each node that's been reached, a permitted step leads to one that was reached before it.
spec fn leads_to_goal(
  toward_goal: Map<Int, Size>,
  edges: [Edge],
  goal: Int,
  may_take: fn(Step) -> Bool,
) -> Bool {
  not toward_goal.has(goal) and every from, at in toward_goal {
    edges.get(at) is some(edge)
      and connects(edge, from, edge.other_end(from))
      and may_take(Step { edge, from, to: edge.other_end(from) })
      and is_reached(toward_goal, goal, edge.other_end(from))
      and turn_of(toward_goal, edge.other_end(from)) < turn_of(toward_goal, from)
  }
}

// Each permitted step to this node, by an edge at one of `positions`, is from one that's been
// reached.
spec fn has_spread(
  toward_goal: Map<Int, Size>,
  edges: [Edge],
  goal: Int,
  node: Int,
  positions: [Size],
  may_take: fn(Step) -> Bool,
) -> Bool {
  every at in positions {
    if edges.get(at) is some(edge)
        and may_take(Step { edge, from: edge.other_end(node), to: node }) {
      is_reached(toward_goal, goal, edge.other_end(node))
    }
  }
}

// Puts the nodes that have been reached on side 1, and the rest on side 0.
spec fn sides(toward_goal: Map<Int, Size>, goal: Int, node_count: Size) -> [Size] {
  alone(node_count).map(node => if is_reached(toward_goal, goal, node) { 1 } else { 0 })
}
