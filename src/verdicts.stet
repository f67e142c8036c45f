// A strong false match between two sets of duplicates is merged first. A must_differ between them
// then cuts through one of the sets, and no move or join can mend that. What tells a true match
// from a false one is its witnesses, which are the nodes that match both of its ends. Here a set is
// the nodes that well-witnessed matches connect.
//
// This only proposes groups. The search takes them where they prove to be cheaper.

import graph { UnionFind }
import ./bonds { Bond, bond_of, has_neighbors_in_range, sum_edges }
import ./judgments { Edge }
import ./partitions { NodeCount, is_contracted, is_numbered_below, keeps_apart, number_sets }
import ./rules { is_light, total_weight }

// A node only asks this many of its strongest matches to witness the others, since asking them all
// would take cubic time where every two nodes match.
const max_witnesses = 8

// A node that another is drawn to, and how hard.
data Match { node: Size, pull: Int }

// Gives a group of its own to each set that a must_differ has cut, if it could stand alone. Returns
// none if there's no such set.
pub fn gather_cut_sets(node_count: NodeCount, edges: [Edge], group_of: [Size]) -> List<Size>? {
  proved require is_contracted(edges, node_count), is_light(edges)
  proved require group_of.size == node_count, is_numbered_below(group_of, node_count)
  proved require keeps_apart(edges, group_of)
  claim never panics
  claim terminates
  claim if result is some(gathered) { gathered.size == node_count and keeps_apart(edges, gathered) }

  vetoed = find_vetoed(edges, group_of)
  if vetoed.is_empty() { return none }

  var is_disputed = List.filled(node_count, false)
  for edge in vetoed {
    is_disputed[group_of[edge.a]] = true
    is_disputed[group_of[edge.b]] = true
  }

  nearby = edges.filter(edge => is_disputed[group_of[edge.a]] and is_disputed[group_of[edge.b]])
  set_of = find_sets(sum_edges(node_count, nearby))
  holds = weigh_sets(edges, set_of)
  var is_gathered = List.filled(node_count, false)
  for edge in vetoed {
    invariant every set, gathers in is_gathered { not (gathers and holds[set].is_barred) }

    set = set_of[edge.a]
    if set == set_of[edge.b] and holds[set].attracts() { is_gathered[set] = true }
  }

  if not is_gathered.has(true) { return none }
  List.filled_by(node_count, node => {
    if is_gathered[set_of[node]] { node_count + set_of[node] } else { group_of[node] }
  })
}

// Returns the "same" edges between groups that a must_differ keeps apart.
fn find_vetoed(edges: [Edge], group_of: [Size]) -> List<Edge> {
  proved require is_contracted(edges, group_of.size)
  claim never panics
  claim is_contracted(result, group_of.size)

  var barred = Set<(Size, Size)>()
  for edge in edges {
    if edge.judgment is :must_differ { barred.add(groups_at_ends(edge, group_of)) }
  }

  if barred.is_empty() { return [] }
  edges.filter(edge => {
    edge.says_same()
      and edge.is_contradicted_by(group_of)
      and barred.has(groups_at_ends(edge, group_of))
  })
}

fn groups_at_ends(edge: Edge, group_of: [Size]) -> (Size, Size) {
  (min(group_of[edge.a], group_of[edge.b]), max(group_of[edge.a], group_of[edge.b]))
}

// Returns each node's set.
fn find_sets(bonds: [Map<Size, Bond>]) -> List<Size> {
  proved require bonds.size <= 1 << 32, has_neighbors_in_range(bonds)
  claim never panics
  claim result.size == bonds.size and is_numbered_below(result, bonds.size)

  var sets = UnionFind()
  for node, own in bonds {
    var matches = List<Match>()
    for other, bond in own {
      if bond.attracts() { matches.push(Match { node: other, pull: bond.pull }) }
    }

    matches.sort_by(found => -found.pull)
    strongest = matches.first_items(max_witnesses)
    for found in matches {
      if sets.find(node) == sets.find(found.node) { continue }
      if is_well_witnessed(strongest, found.node, bonds[found.node]) {
        _ = sets.union(node, found.node)
      }
    }
  }

  number_sets(sets, bonds.size)
}

// Whether more than half of the weight of a node's matches leads on to `other`, which has these
// bonds. Each witness passes on the weaker of its two matches.
fn is_well_witnessed(matches: [Match], other: Size, bonds: Map<Size, Bond>) -> Bool {
  var asked: i128 = 0, passed_on: i128 = 0
  for witness in matches {
    if witness.node == other { continue }
    asked += witness.pull
    if bonds.get(witness.node) is some(bond) and bond.attracts() {
      passed_on += min(witness.pull, bond.pull)
    }
  }

  2 * passed_on > asked
}

// For each set, the sum of the edges inside it, less the matches that lead out. The heaviest of
// those isn't counted, since the set can stay joined to one neighbor. It could stand alone if the
// result attracts. Gathering weaker sets gains little, and along a repeating row each can make way
// for the next, at the cost of a whole round.
fn weigh_sets(edges: [Edge], set_of: [Size]) -> List<Bond> {
  proved require is_contracted(edges, set_of.size),
    is_light(edges),
    is_numbered_below(set_of, set_of.size)
  claim never panics
  claim result.size == set_of.size
  claim every edge in edges {
    if edge.judgment is :must_differ and set_of[edge.a] == set_of[edge.b] {
      result[set_of[edge.a]].is_barred
    }
  }

  var holds = List.filled(set_of.size, Bond {}), heaviest_out = List.filled(set_of.size, 0)
  for at, edge in edges {
    invariant every hold in holds {
      -total_weight(edges[..at]) <= hold.pull <= total_weight(edges[..at])
    }

    invariant every weight in heaviest_out { weight >= 0 }

    (a, b) = (set_of[edge.a], set_of[edge.b])
    if a == b {
      holds[a].add(bond_of(edge))
    } else if edge.says_same() {
      holds[a].pull -= min(edge.weight(), heaviest_out[a])
      holds[b].pull -= min(edge.weight(), heaviest_out[b])
      heaviest_out[a] = max(edge.weight(), heaviest_out[a])
      heaviest_out[b] = max(edge.weight(), heaviest_out[b])
    }
  }

  holds
}
