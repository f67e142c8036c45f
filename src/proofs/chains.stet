// What's true of the nodes that a search has reached.

part of chains

spec fn is_reached(toward_goal: Map<Int, Size>, goal: Int, node: Int) -> Bool {
  node == goal or toward_goal.has(node)
}

// When the search reached the node, counting the goal as 0.
spec fn turn_of(toward_goal: Map<Int, Size>, node: Int) -> Int {
  map_index(toward_goal.entry_list(), node) + 1
}

// From each node that's been reached, a permitted step leads to one that was reached before it.
spec fn leads_to_goal(toward_goal: Map<Int, Size>, near: Neighbors, start: Int, goal: Int) -> Bool {
  not toward_goal.has(goal) and every from, at in toward_goal {
    near.edges.get(at) is some(edge)
      and may_step(near, start, edge, from, edge.other_end(from))
      and is_reached(toward_goal, goal, edge.other_end(from))
      and turn_of(toward_goal, edge.other_end(from)) < turn_of(toward_goal, from)
  }
}

// Each permitted step to this node is from one that's been reached.
spec fn has_spread(
  toward_goal: Map<Int, Size>,
  near: Neighbors,
  start: Int,
  goal: Int,
  node: Int,
) -> Bool {
  every edge in near.edges {
    from = edge.other_end(node)
    if may_step(near, start, edge, from, node) { is_reached(toward_goal, goal, from) }
  }
}

// Puts the nodes that have been reached on side 1, and the rest on side 0.
spec fn sides(toward_goal: Map<Int, Size>, goal: Int, node_count: Size) -> [Size] {
  alone(node_count).map(node => if is_reached(toward_goal, goal, node) { 1 } else { 0 })
}
