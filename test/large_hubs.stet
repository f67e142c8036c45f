// Times small patterns that repeat around two records, which have edges to every copy. Its argument
// is the number of copies.

import evidence { Edge, cluster, different, recluster, same }
import random
import ./support/checks { in_linear_time, size_argument }

// Two nodes and a score. A negative one says "different".
type Score = (Int, Int, Int)

// Nodes 0 and 1 are the hubs, and each copy has `size` nodes from 2 on. `earlier` gives those their
// groups for a rerun, or is empty for a plain call.
data Pattern { size: Size, hub_score: Int, scores: List<Score>, earlier: List<Int> = [] }

// Node 0 is drawn to each copy in turn. The copy regroups once it has come, and it goes on.
const visited = Pattern {
  size: 5,
  hub_score: 8,
  scores: [
    (3, 2, -7),
    (4, 2, -1),
    (4, 3, 3),
    (5, 2, 6),
    (5, 3, 3),
    (5, 4, 6),
    (6, 2, -4),
    (6, 4, 5),
    (6, 5, 3),
    (0, 2, -4),
    (0, 3, -5),
    (0, 4, 7),
    (0, 5, 6),
    (1, 2, -9),
    (1, 3, -9),
    (1, 4, -9),
    (1, 5, -9),
    (1, 6, -9),
  ],
}

// The same happens here, but only from these earlier groups.
const visited_in_rerun = Pattern {
  size: 4,
  hub_score: 1,
  scores: [
    (2, 3, 7),
    (3, 4, 6),
    (2, 5, 7),
    (2, 4, -9),
    (3, 5, -9),
    (0, 2, 4),
    (0, 3, -2),
    (0, 5, -8),
    (1, 2, -9),
    (1, 3, -9),
    (1, 4, -9),
    (1, 5, -9),
  ],
  earlier: [0, 0, 1, 2],
}

data Input { edges: List<Edge>, earlier: List<Int?> }

fn scored(a: Int, b: Int, score: Int) -> Edge {
  if score < 0 { different(a, b, -score) } else { same(a, b, score) }
}

fn repeated(pattern: Pattern, copies: Size) -> Input {
  var edges: List<Edge> = [scored(0, 1, pattern.hub_score)]
  var earlier: List<Int?> = List.filled(2 + pattern.size * copies, none)
  for k in 0..copies {
    shift = pattern.size * k
    for (a, b, score) in pattern.scores {
      edges.push(scored(if a < 2 { a } else { a + shift }, b + shift, score))
    }

    for at, group in pattern.earlier { earlier[2 + shift + at] = 1 + shift + group }
  }

  if not pattern.earlier.is_empty() { (earlier[0], earlier[1]) = (0, 0) }
  Input { edges, earlier }
}

fn shuffled(edit rng: random.Rng, input: Input) -> Input {
  var numbers = List.filled_by(input.earlier.size, node => node)
  rng.shuffle(edit numbers)
  var edges = input.edges.map(edge => Edge { ..edge, a: numbers[edge.a], b: numbers[edge.b] })
  rng.shuffle(edit edges)
  var earlier = copy input.earlier
  for node, id in input.earlier { earlier[numbers[node]] = id }
  Input { edges, earlier }
}

fn timed(shape: Str, input: Input) {
  node_count = input.earlier.size
  _ = in_linear_time(shape, input.edges.size, () => {
    if input.earlier.all(id => id is none) { return cluster(node_count, input.edges) }
    recluster(node_count, input.edges, input.earlier, node_count).clustering
  })
}

// Few patterns that are drawn from nothing keep a hub moving, so this starts from one that does. It
// shifts every score, and adds a few edges.
fn varied(edit rng: random.Rng, pattern: Pattern) -> Pattern {
  var scores = pattern.scores.map(((a, b, score)) => (a, b, 10 * score + rng.between(-9, 9)))
  for _ in 0..rng.below(4) {
    scores.push((rng.below(2 + pattern.size), 2 + rng.below(pattern.size), rng.between(-30, 30)))
  }

  Pattern { ..pattern, scores, hub_score: 10 * pattern.hub_score + rng.between(-9, 9) }
}

fn main() {
  copies = size_argument(usual: 20_000)
  var rng = random.new(1)
  for (shape, pattern) in [("plain call", visited), ("rerun", visited_in_rerun)] {
    for draw in 0..30 {
      drawn = repeated(varied(edit rng, pattern), copies / 4)
      timed("{shape}, draw {draw}", if draw % 2 == 0 { drawn } else { shuffled(edit rng, drawn) })
    }

    input = repeated(pattern, copies)
    timed(shape, input)
    timed("{shape}, shuffled", shuffled(edit rng, input))
  }
}
