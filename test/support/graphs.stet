// The graphs that more than one script or test uses.

import evidence { Edge, different, must_differ, same }
import random

// A negative score says "different".
pub fn scored(a: Int, b: Int, score: Int) -> Edge {
  if score < 0 { different(a, b, -score) } else { same(a, b, score) }
}

// Two nodes and a score.
pub type Score = (Int, Int, Int)

pub fn scored_edges(scores: [Score]) -> List<Edge> {
  scores.map(((a, b, score)) => scored(a, b, score))
}

// Numbers the nodes and orders the edges at random. Returns each node's new number, and the edges.
pub fn shuffle_graph(
  edit rng: random.Rng,
  node_count: Size,
  edges: [Edge],
) -> (List<Size>, List<Edge>) {
  var numbers: List<Size> = List.filled_by(node_count, node => node)
  rng.shuffle(edit numbers)
  var shuffled = edges.map(edge => Edge { ..edge, a: numbers[edge.a], b: numbers[edge.b] })
  rng.shuffle(edit shuffled)
  (numbers, shuffled)
}

// Two sets of three from node `first` on, with a match on each pair inside a set.
pub fn two_sets(weight: Size, first: Int = 0) -> List<Edge> {
  pairs = [(0, 1), (0, 2), (1, 2), (3, 4), (3, 5), (4, 5)]
  pairs.map(((a, b)) => same(first + a, first + b, weight))
}

// Those two sets, with a false match and then a verdict between them.
pub fn sets_with_verdict(weight: Size = 90, false_weight: Size = 95, first: Int = 0) -> List<Edge> {
  two_sets(weight, first)
    + [same(first, first + 3, false_weight), must_differ(first + 1, first + 5)]
}

// The same many times over, with weak edges that make it all one island.
pub fn many_verdicts(copies: Size) -> List<Edge> {
  var edges = List<Edge>()
  for first in 0..6 * copies by 6 {
    edges.extend(sets_with_verdict(first: first))
    if first > 0 { edges.push(different(first - 4, first + 2, 1)) }
  }

  edges
}

// `true_cost` is the weight of the edges that are wrong.
pub data Duplicates { edges: List<Edge>, true_cost: Int }

// Each run of five nodes is one thing, and a tenth of the judgments are wrong.
pub fn duplicates(node_count: Size, edge_count: Size) -> Duplicates {
  var rng = random.new(1), edges = List<Edge>(), true_cost = 0
  for _ in 0..edge_count {
    a = rng.below(node_count)
    b = (a + 1 + rng.below(6)) % node_count
    (weight, is_wrong) = (rng.between(1, 100), rng.chance(0.1))
    if is_wrong { true_cost += weight }
    says_same = (a / 5 == b / 5) != is_wrong
    edges.push(if says_same { same(a, b, weight) } else { different(a, b, weight) })
  }

  Duplicates { edges, true_cost }
}

// Nodes in a row, each compared with the next few. `pattern` repeats along the row, and gives a
// node's scores, nearest first.
pub fn band_edges(node_count: Size, pattern: [List<Int>]) -> List<Edge> {
  var edges = List<Edge>()
  for a in 0..node_count {
    for gap, score in pattern[a % pattern.size].first_items(node_count - 1 - a) {
      if score != 0 { edges.push(scored(a, a + 1 + gap, score)) }
    }
  }

  edges
}

// A move makes a join help, which makes the next move help, and so on along the row.
pub fn zipper(node_count: Size) -> List<Edge> {
  band_edges(node_count, [[7, 0, 0, -4], [6, 0, 0, -9, 8, -9]])
}

// A small graph that repeats around two hubs, which are nodes 0 and 1. Each copy has `size` nodes
// from 2 on. `earlier` gives those their groups for a rerun, or is empty for a plain call.
pub data Pattern { size: Size, hub_score: Int, scores: List<Score>, earlier: List<Int> = [] }

pub fn Pattern.edges(self, copies: Size) -> List<Edge> {
  var edges: List<Edge> = [scored(0, 1, @hub_score)]
  for k in 0..copies {
    shift = @size * k
    for (a, b, score) in @scores {
      edges.push(scored(if a < 2 { a } else { a + shift }, b + shift, score))
    }
  }

  edges
}

pub fn Pattern.earlier_ids(self, copies: Size) -> List<Int?> {
  var ids: List<Int?> = List.filled(2 + @size * copies, none)
  if not @earlier.is_empty() { (ids[0], ids[1]) = (0, 0) }
  for k in 0..copies {
    shift = @size * k
    for at, group in @earlier { ids[2 + shift + at] = 1 + shift + group }
  }

  ids
}

// Node 0 is drawn to each copy in turn. The copy regroups once it has come, and it goes on.
pub const moving_hub = Pattern {
  size: 5,
  hub_score: 8,
  scores: [
    (3, 2, -7),
    (4, 2, -1),
    (4, 3, 3),
    (5, 2, 6),
    (5, 3, 3),
    (5, 4, 6),
    (6, 2, -4),
    (6, 4, 5),
    (6, 5, 3),
    (0, 2, -4),
    (0, 3, -5),
    (0, 4, 7),
    (0, 5, 6),
    (1, 2, -9),
    (1, 3, -9),
    (1, 4, -9),
    (1, 5, -9),
    (1, 6, -9),
  ],
}
