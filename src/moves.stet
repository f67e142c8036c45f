// Moves one node at a time to the group that pulls it hardest.

import ./bonds { Bond, bond_of }
import ./judgments { Edge }
import ./partitions { count_groups }

// An edge, as one of its ends sees it.
pub data Link { to: Size, bond: Bond }

// Returns each node's links. No edge may have the same node at both ends.
pub fn link_nodes(node_count: Size, edges: [Edge]) -> List<List<Link>> {
  var links = List.filled(node_count, List<Link>())
  for edge in edges {
    links[edge.a].push(Link { to: edge.b, bond: bond_of(edge) })
    links[edge.b].push(Link { to: edge.a, bond: bond_of(edge) })
  }

  links
}

// Makes permitted moves while they lower the cost, and returns whether it made any. It may leave
// gaps in the numbers of the groups.
pub fn move_nodes(links: [List<Link>], edit group_of: List<Size>) -> Bool {
  var unused_group = count_groups(group_of), has_moved = false
  var waiting = Worklist(links.size)
  for first in 0..links.size {
    // A move can only give its neighbors a reason to move, so those are looked at again at once.
    waiting.add(first)
    while waiting.next() is some(node) {
      target = better_group(links[node], group_of, group_of[node], unused_group) else continue
      if target == unused_group { unused_group += 1 }
      group_of[node] = target
      has_moved = true
      for link in links[node] {
        if link.to <= first { waiting.add(link.to) }
      }
    }
  }

  has_moved
}

// Returns the best group that a node with these links may move to, if that beats the one it's in.
fn better_group(links: [Link], group_of: [Size], current: Size, unused_group: Size) -> Size? {
  var bonds = Map<Size, Bond>()
  for link in links {
    bonds.get_or_insert(group_of[link.to], Bond {}).add(link.bond)
  }

  var best: Size? = none, best_pull = bonds.get(current)?.pull else 0
  if best_pull < 0 { (best, best_pull) = (unused_group, 0) }
  for group, bond in bonds {
    if bond.pull > best_pull and not bond.is_barred { (best, best_pull) = (group, bond.pull) }
  }

  best
}

// A queue that holds each node at most once.
type Worklist { queue: Deque<Size>, is_queued: List<Bool> }

fn Worklist.new(node_count: Size) -> Worklist {
  Worklist { queue: Deque(), is_queued: List.filled(node_count, false) }
}

fn Worklist.add(edit self, node: Size) {
  if not replace(edit @is_queued[node], true) { @queue.push_back(node) }
}

fn Worklist.next(edit self) -> Size? {
  node = try @queue.pop_front()
  @is_queued[node] = false
  node
}
