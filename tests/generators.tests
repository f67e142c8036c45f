// Draws the edges, ids and masters that are tried against the models.

import evidence { Edge, Judgment }
import random

pub type Node = Int where 0 <= it < 6
pub type Kind = same(u8) | different(u8) | must_be_same | must_differ

pub fn drawn_edges(drawn: [(Node, Node, Kind)]) -> List<Edge> {
  drawn.map(((a, b, kind)) => match kind {
    :same(weight) => evidence.same(a, b, weight)
    :different(weight) => evidence.different(a, b, weight)
    :must_be_same => evidence.must_be_same(a, b)
    :must_differ => evidence.must_differ(a, b)
  })
}

// Generated lists are mostly refused or settled by greedy merges. These have few absolutes and a
// lot of conflict, so that moves, splits and later joins all happen.
pub fn noisy_edges(edit rng: random.Rng, node_count: Size) -> List<Edge> {
  heaviest = [1, 3, 100][rng.below(3)]
  List.filled_by(rng.below(6 * node_count), _ => {
    (a, b) = (rng.below(node_count), rng.below(node_count))
    match rng.below(40) {
      0 => evidence.must_be_same(a, b)
      1..=2 => evidence.must_differ(a, b)
      3..=24 => evidence.same(a, b, rng.below(heaviest + 1))
      else => evidence.different(a, b, rng.below(heaviest + 1))
    }
  })
}

// Sparse graphs have long chains, and several of different lengths between the same two nodes.
pub fn sparse_edges(edit rng: random.Rng, node_count: Size, judgments: [Judgment]) -> List<Edge> {
  List.filled_by(2 * node_count, _ => {
    (a, distance) = (rng.below(node_count), 1 + rng.below(4))
    Edge { a, b: (a + distance) % node_count, judgment: judgments[rng.below(judgments.size)] }
  })
}

// A few huge ids, which have nothing to do with the edges.
pub fn drawn_ids(edit rng: random.Rng, node_count: Size) -> List<Int?> {
  id_count = 1 + rng.below(6)
  List.filled_by(node_count, _ => if rng.chance(0.1) {
    none
  } else {
    some(rng.below(id_count) << 50)
  })
}

pub fn drawn_masters(edit rng: random.Rng, node_count: Size) -> List<Int> {
  List.filled_by(rng.below(node_count), _ => rng.below(node_count))
}
