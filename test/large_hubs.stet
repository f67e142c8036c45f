// Times small patterns that repeat around two records, which have edges to every copy. Its argument
// is the number of copies.

import evidence { Edge, cluster, recluster }
import random
import ./support/checks { in_linear_time, size_argument }
import ./support/graphs { Pattern, moving_hub, shuffle_graph }

// Node 0 keeps moving here too, but only from these earlier groups.
const moving_hub_in_rerun = Pattern {
  size: 4,
  hub_score: 1,
  scores: [
    (2, 3, 7),
    (3, 4, 6),
    (2, 5, 7),
    (2, 4, -9),
    (3, 5, -9),
    (0, 2, 4),
    (0, 3, -2),
    (0, 5, -8),
    (1, 2, -9),
    (1, 3, -9),
    (1, 4, -9),
    (1, 5, -9),
  ],
  earlier: [0, 0, 1, 2],
}

data Input { edges: List<Edge>, earlier: List<Int?> }

fn repeated(pattern: Pattern, copies: Size) -> Input {
  Input { edges: pattern.edges(copies), earlier: pattern.earlier_ids(copies) }
}

fn shuffled(edit rng: random.Rng, input: Input) -> Input {
  (numbers, edges) = shuffle_graph(edit rng, input.earlier.size, input.edges)
  var earlier = copy input.earlier
  for node, id in input.earlier { earlier[numbers[node]] = id }
  Input { edges, earlier }
}

fn timed(shape: Str, input: Input) {
  node_count = input.earlier.size
  _ = in_linear_time(shape, input.edges.size, () => {
    if input.earlier.all(id => id is none) { return cluster(node_count, input.edges) }
    recluster(node_count, input.edges, input.earlier, node_count).clustering
  })
}

// Few patterns that are drawn from nothing keep a hub moving, so this starts from one that does. It
// shifts every score, and adds a few edges.
fn varied(edit rng: random.Rng, pattern: Pattern) -> Pattern {
  var scores = pattern.scores.map(((a, b, score)) => (a, b, 10 * score + rng.between(-9, 9)))
  for _ in 0..rng.below(4) {
    scores.push((rng.below(2 + pattern.size), 2 + rng.below(pattern.size), rng.between(-30, 30)))
  }

  Pattern { ..pattern, scores, hub_score: 10 * pattern.hub_score + rng.between(-9, 9) }
}

fn main() {
  copies = size_argument(usual: 20_000)
  var rng = random.new(1)
  for (shape, pattern) in [("plain call", moving_hub), ("rerun", moving_hub_in_rerun)] {
    for draw in 0..30 {
      drawn = repeated(varied(edit rng, pattern), copies / 4)
      timed("{shape}, draw {draw}", if draw % 2 == 0 { drawn } else { shuffled(edit rng, drawn) })
    }

    input = repeated(pattern, copies)
    timed(shape, input)
    timed("{shape}, shuffled", shuffled(edit rng, input))
  }
}
