// Draws sets of duplicates with false matches and verdicts between them. The sets are the
// cheapest groups, so they're the only right answer.

import evidence { Edge, cluster, different, must_differ, recluster, same }
import random
import /test/support/graphs { shuffle_graph }

// Nodes and their edges. `set_of` has each node's set.
data Planted { set_of: List<Size> = [], edges: List<Edge> = [] }

// Returns the new set's nodes. Its weights are from 50 to 94, and often all at one end of that.
fn Planted.add_set(edit self, edit rng: random.Rng, size: Size) -> List<Size> {
  first = @set_of.size
  (low, high) = [(50, 94), (50, 94), (50, 50), (94, 94)][rng.below(4)]
  @set_of.grow_by(size, first)
  for a in first..first + size {
    for b in first..a { @edges.push(same(a, b, rng.between(low, high))) }
  }

  List.filled_by(size, at => first + at)
}

// Half of the ends are a set's first two nodes, so that edges often share one end or both.
fn drawn_end(edit rng: random.Rng, nodes: [Size]) -> Size {
  nodes[rng.below(if rng.chance(0.5) { 2 } else { nodes.size })]
}

fn Planted.confuse(edit self, edit rng: random.Rng, a: [Size], b: [Size], false_matches: Size) {
  for _ in 0..false_matches {
    @edges.push(same(drawn_end(edit rng, a), drawn_end(edit rng, b), 95))
  }

  @edges.push(must_differ(drawn_end(edit rng, a), drawn_end(edit rng, b)))
}

// Numbers the nodes and orders the edges at random, and tries a plain call and two reruns. One is
// from a single group, and one from a group that has had a verdict's record pushed out.
fn Planted.expect_found(self, edit rng: random.Rng, cost: Int) {
  node_count = @set_of.size
  (numbers, edges) = shuffle_graph(edit rng, node_count, @edges)

  var pushed_out: List<Int?> = List.filled(node_count, some(0))
  for edge in edges.filter(edge => edge.judgment is :must_differ) {
    pushed_out[edge.a] = 1 + edge.a
  }

  for found in [
    cluster(node_count, edges, max_loops: 0),
    recluster(node_count, edges, List.filled(node_count, some(0)), 1, max_loops: 0).clustering,
    recluster(node_count, edges, pushed_out, 1 + node_count, max_loops: 0).clustering,
  ] {
    expect found.cost == cost and found.groups.size == Set.of(@set_of).size
    for node, set in @set_of {
      expect found.group_of[numbers[node]] == found.group_of[numbers[set]]
    }
  }
}

// Small sets are the closest calls, so half of them are small.
fn drawn_size(edit rng: random.Rng, least: Size) -> Size {
  rng.between(least, if rng.chance(0.5) { least + 2 } else { 50 })
}

test "a verdict parts two sets at their one or two false matches" (seed: u32) {
  set_time_limit(120s)
  var rng = random.new(seed)
  for (false_matches, least) in [(1, 3), (2, 5)] {
    var planted = Planted {}
    a = planted.add_set(edit rng, drawn_size(edit rng, least))
    b = planted.add_set(edit rng, drawn_size(edit rng, least))
    planted.confuse(edit rng, a, b, false_matches)
    planted.expect_found(edit rng, 95 * false_matches)
  }
}

// The sets form a row or a tree. Each is large enough that cutting it costs more than all of its
// false matches do.
test "verdicts part many sets that false matches have linked" (seed: u32) {
  set_time_limit(120s)
  var rng = random.new(seed), planted = Planted {}, sets = List<List<Size>>()
  branches = rng.between(1, 2)
  for count in 0..8 {
    added = planted.add_set(edit rng, 2 * branches + rng.between(3, 5))
    if count > 0 {
      planted.confuse(edit rng, added, sets[(count - 1) / branches], 1)
    }

    sets.push(added)
  }

  planted.expect_found(edit rng, 95 * 7)
}

// A long row of strong matches hangs on one set, and has weak evidence against the other.
test "a verdict parts two sets though one is in a larger group" (seed: u32) {
  set_time_limit(120s)
  var rng = random.new(seed), planted = Planted {}
  a = planted.add_set(edit rng, rng.between(3, 7))
  b = planted.add_set(edit rng, rng.between(3, 7))
  planted.confuse(edit rng, a, b, 1)

  var last = drawn_end(edit rng, a)
  for _ in 0..20 {
    node = planted.set_of.size
    planted.set_of.push(a[0])
    planted.edges.extend([same(last, node, rng.between(96, 200)), different(node, b[0], 1)])
    last = node
  }

  planted.expect_found(edit rng, 95)
}
