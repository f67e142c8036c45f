// Reruns on drawn graphs, checked against the model.

import evidence { Edge, cluster, recluster }
import random
import ./generators { Kind, Node, drawn_edges, drawn_ids, drawn_masters, noisy_edges }
import ./model { meaning }
import ./rerun_model { checked_rerun, expect_reasons }

test "generated reruns keep the rules" (
  drawn: List<(Node, Node, Kind)>,
  ids: [Node?; 6],
  masters: List<Node>,
) {
  earlier = ids.map(entry => entry.map(id => Int(id)))
  _ = checked_rerun(drawn_edges(drawn), earlier, 6, masters.map(node => Int(node)))
}

test "noisy graphs keep the rules, whatever their earlier groups" (seed: u32) {
  var rng = random.new(seed)
  for node_count in [4, 9, 14, 20] {
    edges = noisy_edges(edit rng, node_count)
    earlier = drawn_ids(edit rng, node_count)
    _ = checked_rerun(edges, earlier, 1 << 60, drawn_masters(edit rng, node_count))
  }
}

// The islands' nodes are interleaved, and edges of weight 0 run between them.
test "islands that share earlier groups keep the rules" (seed: u32) {
  var rng = random.new(seed)
  var edges = List.filled_by(6, _ => evidence.same(rng.below(24), rng.below(24), 0))
  for island in 0..4 {
    for edge in noisy_edges(edit rng, 6).filter(edge => edge.a != edge.b) {
      edges.push(Edge { ..edge, a: 4 * edge.a + island, b: 4 * edge.b + island })
    }
  }

  earlier = drawn_ids(edit rng, 24)
  _ = checked_rerun(edges, earlier, 1 << 60, drawn_masters(edit rng, 24))
}

// Each run of ten nodes had the groups that a plain call gives it with other weights, which are now
// better than a plain call's on some runs and worse on others. Weak edges make the runs one island.
test "good and bad earlier groups on one island keep the rules" (seed: u32) {
  var rng = random.new(seed), edges = List<Edge>(), earlier = List<Int?>()
  for first in 0..120 by 10 {
    own = noisy_edges(edit rng, 10).filter(edge => meaning(edge).price is not none)
    outdated = own + own.filter(_ => rng.chance(0.3))
    earlier.extend(cluster(10, outdated).group_of.map(group => some(first + group)))
    edges.extend(own.map(edge => Edge { ..edge, a: first + edge.a, b: first + edge.b }))
    edges.push(evidence.different(first + rng.below(10), (first + 10) % 120, 1))
  }

  found = recluster(120, edges, earlier, 120).clustering
  expect_reasons(edges, earlier, found.group_of, cluster(120, edges).group_of)
}

// Runs of four are sets of duplicates, with false matches and verdicts anywhere, even inside them.
// So sets are gathered, and that's only sometimes cheaper.
test "sets with verdicts keep the rules, whatever their earlier groups" (seed: u32) {
  var rng = random.new(seed), edges = List<Edge>()
  for a in 0..20 {
    for b in a / 4 * 4..a { edges.push(evidence.same(a, b, rng.between(2, 4))) }
  }

  for _ in 0..rng.below(8) {
    (a, b) = (rng.below(20), rng.below(20))
    edges.push(evidence.same(a, b, rng.below(9)))
    edges.push(evidence.must_differ(a / 4 * 4 + rng.below(2), b / 4 * 4 + 2 + rng.below(2)))
  }

  _ = checked_rerun(edges, drawn_ids(edit rng, 20), 1 << 60, drawn_masters(edit rng, 20))
}

test "reruns keep the rules as records arrive, and judgments come and go" (seed: u32) {
  var rng = random.new(seed), edges = List<Edge>(), earlier = List<Int?>(), next_id = 0
  for _ in 0..8 {
    earlier.grow_by(2, none)
    edges.retain(_ => rng.chance(0.8))
    edges.extend(noisy_edges(edit rng, earlier.size).first_items(8))
    masters = drawn_masters(edit rng, earlier.size)
    found = checked_rerun(edges, earlier, next_id, masters) else continue
    (earlier, next_id) = (found.node_ids(), found.next_id)
  }
}
