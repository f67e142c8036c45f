// Plain calls on drawn graphs, checked against the model.

import evidence { Edge, Judgment, cluster }
import random
import /test/support/graphs { moving_hub, zipper }
import ./generators { Kind, Node, drawn_edges, noisy_edges, sparse_edges }
import ./model { expect_rules, least_price }

test "generated edges keep the rules" (drawn: List<(Node, Node, Kind)>) {
  expect_rules(6, drawn_edges(drawn))
}

test "noisy graphs keep the rules" (seed: u32) {
  var rng = random.new(seed)
  for node_count in [4, 9, 14, 20] { expect_rules(node_count, noisy_edges(edit rng, node_count)) }
}

test "sparse graphs are explained by their shortest chains" (seed: u32) {
  var rng = random.new(seed)
  judgments: List<Judgment> = [:same(1), :same(9), :same(9), :must_be_same, :different(2), :same(0)]
  expect_rules(18, sparse_edges(edit rng, 18, judgments + [:different(0), :different(20)]))
}

test "of many contradictions, the first is shown with its shortest chain" (seed: u32) {
  var rng = random.new(seed)
  judgments: List<Judgment> = [:must_be_same, :must_be_same, :must_be_same, :must_differ, :same(9)]
  expect_rules(18, sparse_edges(edit rng, 18, judgments))
}

// A node with more than 32 links waits in another queue than the rest.
test "graphs with hubs keep the rules" (seed: u32) {
  var rng = random.new(seed), edges = noisy_edges(edit rng, 8)
  for _ in 0..90 {
    (hub, other, weight) = (rng.below(3) / 2, rng.below(8), rng.below(9))
    judgment: Judgment = if rng.chance(0.5) { :same(weight) } else { :different(weight) }
    edges.push(Edge { a: hub, b: other, judgment })
  }

  expect_rules(8, edges)
}

// Node 0 is drawn to each run of five in turn, so it moves until it no longer wakes its neighbors.
test "graphs with a hub that keeps moving keep the rules" {
  var rng = random.new(each(0..10))
  expect_rules(52, noisy_edges(edit rng, 52).first_items(3) + moving_hub.edges(copies: 10))
}

// Moves and joins take turns along this row, so the search goes on to move whole pieces of groups.
test "graphs that take many rounds keep the rules" {
  var rng = random.new(each(0..20))
  expect_rules(60, noisy_edges(edit rng, 60).first_items(4) + zipper(60))
}

test "every graph of four nodes with these judgments keeps the rules" {
  set_time_limit(120s)
  choices: List<Judgment> = [:same(2), :same(3), :different(4), :must_be_same, :must_differ]
  pairs = [(0, 1), (0, 2), (0, 3), (1, 2), (1, 3), (2, 3)]
  for code in 0..choices.size.pow(pairs.size) {
    var edges = List<Edge>(), rest = code
    for (a, b) in pairs {
      edges.push(Edge { a, b, judgment: choices[rest % choices.size] })
      rest /= choices.size
    }

    expect_rules(4, edges)
  }
}

test "evidence that agrees with itself is never overruled" (labels: List<Node>, seed: u32) {
  var rng = random.new(seed), edges = List<Edge>()
  for _ in 0..3 * labels.size {
    (a, b, weight) = (rng.below(labels.size), rng.below(labels.size), rng.below(9))
    judgment: Judgment = if labels[a] == labels[b] { :same(weight) } else { :different(weight) }

    edges.push(Edge { a, b, judgment })
  }

  expect cluster(labels.size, edges).overruled.is_empty()
}

// The rules would allow much worse answers than the search gives, so this holds it to its quality.
test "nearly all small graphs get the cheapest groups there are" {
  set_time_limit(120s)
  var rng = random.new(7), solved = 0, cheapest = 0
  while solved < 200 {
    edges = noisy_edges(edit rng, 7)
    var labels = List<Size>()
    least = least_price(edit labels, 7, edges) else {
      expect cluster(7, edges) fails :contradiction(_)
      continue
    }

    solved += 1
    if cluster(7, edges).cost == least { cheapest += 1 }
  }

  expect cheapest >= 190
}
