// Clusters large graphs of awkward shapes, checks the answers, and prints how long each took. Its
// argument is the number of nodes.

import evidence { Clustering, Edge, cluster, different, must_be_same, must_differ, same }
import random
import ./support/checks { WrongAnswer, check_answer, in_linear_time, size_argument }
import ./support/graphs { Duplicates, band_edges }

// The search visits nodes by their numbers, so each shape is also tried with those reversed.
fn timed(
  shape: Str,
  node_count: Size,
  edges: [Edge],
  is_right: fn(Clustering) -> Bool,
  max_loops: Size = 100,
) {
  timed_once(shape, node_count, edges, is_right, max_loops)
  last = node_count - 1
  reversed = edges.map(edge => Edge { ..edge, a: last - edge.a, b: last - edge.b })
  timed_once("{shape}, reversed", node_count, reversed, is_right, max_loops)
}

fn timed_once(
  shape: Str,
  node_count: Size,
  edges: [Edge],
  is_right: fn(Clustering) -> Bool,
  max_loops: Size = 100,
) {
  found = in_linear_time(shape, edges.size, () => cluster(node_count, edges, max_loops))
  check_answer(shape, is_right(found))
}

// The answer has to cost no more than the truth does.
fn duplicates(node_count: Size) {
  Duplicates { edges, true_cost } = graphs.duplicates(node_count, 5 * node_count)
  timed("duplicates", node_count, edges, found => found.cost <= true_cost)
}

// There are no real groups here, so the search takes many rounds.
fn noise(node_count: Size) {
  var rng = random.new(2), edges = List<Edge>(), cost_alone = 0
  for _ in 0..5 * node_count {
    (a, b, weight) = (rng.below(node_count), rng.below(node_count), rng.between(1, 100))
    if rng.chance(0.5) {
      edges.push(same(a, b, weight))
      cost_alone += weight
    } else {
      edges.push(different(a, b, weight))
    }
  }

  timed("noise", node_count, edges, found => found.cost < cost_alone / 2)
}

// The hub is the last node, and half of the others contradict their edge to it.
fn star(node_count: Size) {
  var edges = List<Edge>()
  for leaf in 0..node_count - 1 {
    edges.push(same(node_count - 1, leaf, 2))
    if leaf % 2 == 1 { edges.push(different(leaf - 1, leaf, 1)) }
  }

  timed("star", node_count, edges, found => found.cost == (node_count - 1) / 2)
}

// Node 0 is a junk record that matches nothing, and one in every four of the others has to move.
fn junk_record(node_count: Size) {
  var edges = List<Edge>()
  for i in 1..node_count - 3 by 4 {
    edges.extend([same(i, i + 1, 10), same(i + 1, i + 2, 6), same(i + 1, i + 3, 6)])
    edges.extend([same(i + 2, i + 3, 9), different(i, i + 2, 20)])
  }

  for node in 1..node_count { edges.push(different(0, node, 1)) }
  timed("junk record", node_count, edges, found => found.cost == (node_count - 1) / 4 * 10)
}

// Each mover is first merged with its own seat, but prefers the seat before it, and can only take
// that once its mover has left. So the moves come one at a time, all next to the junk record 0.
fn musical_chairs(node_count: Size) {
  top = node_count + 10
  var edges: List<Edge> = [same(3, 4, top), must_differ(1, 4)]

  // The first mover, 3, leaves its seat for these two.
  edges.extend([same(1, 2, top - 1), same(1, 3, top - 2), same(2, 3, top - 2)])
  var settled_cost = top
  for mover in 5..node_count - 1 by 2 {
    (seat, weight) = (mover + 1, top - mover)
    edges.extend([same(mover, seat, weight), same(mover, seat - 2, weight + 1)])
    edges.extend([must_differ(mover, mover - 2), must_differ(seat, seat - 2)])
    settled_cost += weight
  }

  for node in 1..node_count { edges.push(different(0, node, 1)) }
  timed("musical chairs", node_count, edges, found => found.cost == settled_cost)
}

// Every two nodes have an edge, so each move is next to all of the others.
fn dense_noise(node_count: Size) {
  var rng = random.new(3), edges = List<Edge>(), cost_alone = 0
  for a in 0..node_count {
    for b in 0..a {
      (weight, says_same) = (rng.between(1, 100), rng.chance(0.5))
      if says_same { cost_alone += weight }
      edges.push(if says_same { same(a, b, weight) } else { different(a, b, weight) })
    }
  }

  timed("dense noise", node_count, edges, found => found.cost < cost_alone)
}

fn beats_staying_alone(found: Clustering, edges: [Edge]) -> Bool {
  found.cost < edges.sum(edge => if edge.judgment is :same(weight) { weight } else { 0 })
}

fn zipper(node_count: Size) {
  edges = graphs.zipper(node_count)
  timed("zipper", node_count, edges, found => beats_staying_alone(found, edges))
}

// Whatever one change sets off in a repeating pattern can happen again all along the row. The last
// node is a junk record, which is next to all of that.
fn drawn_bands(node_count: Size) {
  for seed in 0..200 {
    var rng = random.new(seed)
    pattern = List.filled_by(3, _ => List.filled_by(8, _ => rng.between(-9, 9)))
    var edges = band_edges(node_count - 1, pattern)
    for node in 0..node_count - 1 { edges.push(different(node_count - 1, node, 1)) }
    timed_once("band {pattern}", node_count, edges, found => beats_staying_alone(found, edges))
  }
}

// Node 0 stays alone, but looks a little like one of each pair, so every loop passes through it.
fn lookalike(node_count: Size) {
  var edges = List<Edge>()
  for i in 1..node_count - 1 by 2 {
    edges.extend([same(i, i + 1, 10), same(i, 0, 1), different(i + 1, 0, 2)])
  }

  timed("lookalike", node_count, edges, found => found.loops.size == edges.size / 3, edges.size)
}

// Each run of four nodes is a group. Small groups are quick to explain, however many edges there
// are at one node or between the same two, so each end is drawn from a few nodes, some or all.
fn drawn_small_groups(node_count: Size) {
  (few, some_runs, all_runs) = (2, node_count.isqrt(), node_count / 4)
  var rng = random.new(4)
  for a_runs in [few, some_runs, all_runs] {
    for b_runs in [few, some_runs, all_runs] {
      var edges = List.filled_by(node_count, node => must_be_same(node, node / 4 * 4))
      for _ in 0..node_count {
        (a, b) = (4 * rng.below(a_runs), 4 * rng.below(b_runs))
        edges.push(same(a + rng.below(4), b + rng.below(4), 1))
        edges.push(different(a + rng.below(4), b + rng.below(4), 2))
      }

      shape = "small groups, {a_runs} by {b_runs}"
      timed_once(shape, node_count, edges, found => found.loops.size == node_count, edges.size)
    }
  }
}

fn many_verdicts(copies: Size) {
  timed("many verdicts", 6 * copies, graphs.many_verdicts(copies), found => {
    found.cost == 95 * copies and found.groups.all(members => members.size == 3)
  })
}

// Sets of five in a row, each with a false match and a verdict against the one before it.
fn row_of_sets(set_count: Size) {
  var edges = List<Edge>()
  for first in 0..5 * set_count by 5 {
    for a in first..first + 5 {
      for b in first..a { edges.push(same(a, b, 90)) }
    }

    if first > 0 {
      edges.extend([same(first - 4, first, 95), must_differ(first - 2, first + 2)])
    }
  }

  timed("row of sets", 5 * set_count, edges, found => found.cost == 95 * (set_count - 1))
}

// All nodes look like one set, with many verdicts inside it. Pushing out a node for each is enough.
fn strays(node_count: Size) {
  var edges = band_edges(node_count, [[9, 9, 9, 9]]), cost = 0
  for stray in 10..node_count - 10 by 10 {
    edges.push(must_differ(stray, stray + 1))
    cost += 8 * 9
  }

  timed("strays", node_count, edges, found => found.cost <= cost)
}

// The only loop goes through every node.
fn ring(node_count: Size) {
  var edges = List.filled_by(node_count - 1, node => same(node, node + 1, 1))
  edges.push(must_differ(0, node_count - 1))
  timed("ring", node_count, edges, found => {
    found.cost == 1 and found.loops[0].nodes.size == node_count
  })
}

fn long_contradiction(node_count: Size) {
  var edges = List.filled_by(node_count - 1, node => must_be_same(node, node + 1))
  edges.push(must_differ(0, node_count - 1))
  _ = cluster(node_count, edges) catch problem {
    if problem is :contradiction(shown) and shown.nodes.size == node_count { return }
    fail problem
  }

  fail WrongAnswer { shape: "long contradiction" }
}

fn main() {
  node_count = size_argument(usual: 160_001)
  many_verdicts(node_count / 8)
  row_of_sets(node_count / 8)
  strays(node_count)
  drawn_small_groups(node_count / 2)
  lookalike(node_count)
  duplicates(node_count)
  star(node_count)
  junk_record(node_count)
  musical_chairs(node_count)
  drawn_bands(node_count / 10)
  zipper(node_count / 5)
  ring(node_count)
  long_contradiction(node_count)
  noise(node_count)
  dense_noise((5 * node_count).isqrt())
}
