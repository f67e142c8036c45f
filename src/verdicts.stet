// A verdict is a must_differ edge, and a match is a "same" edge. A verdict bars two groups from
// joining, and so bars each match between them from being upheld.
//
// A strong false match between two sets of duplicates is merged first. A verdict between the sets
// then bars true matches in place of the false one, and no move or join can mend that. What tells a
// true match from a false one is its witnesses, which are the nodes that match both of its ends.
// Here a set is the nodes that well-witnessed matches connect.
//
// This only proposes groups. The search takes them where they prove to be cheaper.

import graph { UnionFind }
import ./bonds { Bond, bond_of, has_neighbors_in_range, sum_edges }
import ./judgments { Edge, Weight }
import ./partitions {
  NodeCount, is_contracted, is_numbered_below, keeps_apart, number_sets, split_off,
}
import ./rules { is_light, total_weight }

// A node only asks this many of its strongest matches to witness the others, since asking them all
// would take cubic time where every two nodes match.
const max_witnesses = 8

// A node that another is drawn to, and how hard.
data Match { node: Size, pull: Int }

// What the edges say for and against making one set a group.
data Tally {
  has_verdict_inside: Bool = false,
  // The weight of the "same" edges inside the set, less that of the "different" ones.
  pull_inside: Int = 0,
  // The total weight of the matches that lead out of the set, and that of the heaviest.
  weight_out: Weight = 0,
  heaviest_out: Weight = 0,
}

// The heaviest match that leads out isn't held against a set, since it can stay joined to one
// neighbor. Gathering weaker sets gains little, and along a repeating row each can make way for the
// next, at the cost of a whole round.
fn Tally.can_stand_alone(self) -> Bool {
  not @has_verdict_inside and @pull_inside > @weight_out - @heaviest_out
}

// Gives a group of its own to each set that has a barred match inside it, if it can stand alone.
// Returns none if there's no such set.
pub fn gather_sets(node_count: NodeCount, edges: [Edge], group_of: [Size]) -> List<Size>? {
  proved require is_contracted(edges, node_count), is_light(edges)
  proved require group_of.size == node_count, is_numbered_below(group_of, node_count)
  proved require keeps_apart(edges, group_of)
  claim never panics
  claim terminates
  claim if result is some(gathered) { gathered.size == node_count and keeps_apart(edges, gathered) }

  barred = find_barred_matches(edges, group_of)
  if barred.is_empty() { return none }

  set_of = find_sets(sum_edges(node_count, edges_near(barred, edges, group_of)))
  tallies = tally_sets(edges, set_of)
  var is_gathered = List.filled(node_count, false)
  for edge in barred {
    invariant every set, gathers in is_gathered {
      not (gathers and tallies[set].has_verdict_inside)
    }

    set = set_of[edge.a]
    if set == set_of[edge.b] and tallies[set].can_stand_alone() { is_gathered[set] = true }
  }

  if not is_gathered.has(true) { return none }
  split_off(group_of, node => if is_gathered[set_of[node]] { set_of[node] } else { none })
}

// Returns the matches between groups that a verdict bars from joining.
fn find_barred_matches(edges: [Edge], group_of: [Size]) -> List<Edge> {
  proved require is_contracted(edges, group_of.size)
  claim never panics
  claim is_contracted(result, group_of.size)

  var barred = Set<(Size, Size)>()
  for edge in edges {
    if edge.judgment is :must_differ { barred.add(groups_at_ends(edge, group_of)) }
  }

  if barred.is_empty() { return [] }
  edges.filter(edge => {
    edge.says_same()
      and edge.is_contradicted_by(group_of)
      and barred.has(groups_at_ends(edge, group_of))
  })
}

fn groups_at_ends(edge: Edge, group_of: [Size]) -> (Size, Size) {
  (min(group_of[edge.a], group_of[edge.b]), max(group_of[edge.a], group_of[edge.b]))
}

// Returns the edges within and between the groups that have an end of a barred match.
fn edges_near(barred: [Edge], edges: [Edge], group_of: [Size]) -> List<Edge> {
  var is_near = List.filled(group_of.size, false)
  for edge in barred {
    is_near[group_of[edge.a]] = true
    is_near[group_of[edge.b]] = true
  }

  edges.filter(edge => is_near[group_of[edge.a]] and is_near[group_of[edge.b]])
}

// Returns each node's set.
fn find_sets(bonds: [Map<Size, Bond>]) -> List<Size> {
  proved require bonds.size <= 1 << 32, has_neighbors_in_range(bonds)
  claim never panics
  claim result.size == bonds.size and is_numbered_below(result, bonds.size)

  var sets = UnionFind()
  for node, own in bonds {
    var matches = List<Match>()
    for other, bond in own {
      if bond.attracts() { matches.push(Match { node: other, pull: bond.pull }) }
    }

    matches.sort_by(found => -found.pull)
    strongest = matches.first_items(max_witnesses)
    for found in matches {
      if sets.find(node) == sets.find(found.node) { continue }
      if is_well_witnessed(strongest, found.node, bonds[found.node]) {
        _ = sets.union(node, found.node)
      }
    }
  }

  number_sets(sets, bonds.size)
}

// Whether more than half of the weight of a node's matches leads on to `other`, which has these
// bonds. Each witness passes on the weaker of its two matches.
fn is_well_witnessed(matches: [Match], other: Size, bonds: Map<Size, Bond>) -> Bool {
  var asked: i128 = 0, passed_on: i128 = 0
  for witness in matches {
    if witness.node == other { continue }
    asked += witness.pull
    if bonds.get(witness.node) is some(bond) and bond.attracts() {
      passed_on += min(witness.pull, bond.pull)
    }
  }

  2 * passed_on > asked
}

fn tally_sets(edges: [Edge], set_of: [Size]) -> List<Tally> {
  proved require is_contracted(edges, set_of.size), is_light(edges)
  proved require is_numbered_below(set_of, set_of.size)
  claim never panics
  claim result.size == set_of.size
  claim every edge in edges {
    if edge.judgment is :must_differ and set_of[edge.a] == set_of[edge.b] {
      result[set_of[edge.a]].has_verdict_inside
    }
  }

  var tallies = List.filled(set_of.size, Tally {})
  for at, edge in edges {
    invariant every tally in tallies {
      so_far = total_weight(edges[..at])
      -so_far <= tally.pull_inside <= so_far and tally.weight_out <= so_far
    }

    (a, b) = (set_of[edge.a], set_of[edge.b])
    if a == b {
      tallies[a].add_inside(edge)
    } else if edge.says_same() {
      tallies[a].add_match_out(edge.weight())
      tallies[b].add_match_out(edge.weight())
    }
  }

  tallies
}

fn Tally.add_inside(edit self, edge: Edge) {
  @pull_inside += bond_of(edge).pull
  if edge.judgment is :must_differ { @has_verdict_inside = true }
}

fn Tally.add_match_out(edit self, weight: Weight) {
  @weight_out += weight
  @heaviest_out = max(@heaviest_out, weight)
}
