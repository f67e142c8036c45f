// Checks results against the rules, by slow and plain code that calls none of the package's.

import evidence { Edge, Loop, cluster }
import random

// What a judgment says, and what it costs to go against it. An absolute one has no price.
data Meaning { is_same: Bool, price: Int? }

fn meaning(edge: Edge) -> Meaning {
  match edge.judgment {
    :same(weight) => Meaning { is_same: true, price: weight }
    :different(weight) => Meaning { is_same: false, price: weight }
    :must_be_same => Meaning { is_same: true, price: none }
    :must_differ => Meaning { is_same: false, price: none }
  }
}

fn goes_against(labels: [Size], edge: Edge) -> Bool {
  meaning(edge).price != 0 and meaning(edge).is_same != (labels[edge.a] == labels[edge.b])
}

// Returns none if the labels violate an absolute judgment.
fn price(labels: [Size], edges: [Edge]) -> Int? {
  var total = 0
  for edge in edges {
    if goes_against(labels, edge) { total += try meaning(edge).price }
  }

  total
}

// Spreads the lowest label along the edges that pass `connects`, until nothing changes.
fn components(node_count: Size, edges: [Edge], connects: fn(Edge) -> Bool) -> List<Size> {
  var labels: List<Size> = List.filled_by(node_count, node => node)
  while edges.first_where(e => connects(e) and labels[e.a] != labels[e.b]) is some(edge) {
    lowest = min(labels[edge.a], labels[edge.b])
    labels[edge.a] = lowest
    labels[edge.b] = lowest
  }

  labels
}

fn expect_contradictory(edges: [Edge], found: Loop) {
  expect found.nodes.size == found.chain.size + 1
  expect found.nodes.first() == edges[found.edge].a and found.nodes.last() == edges[found.edge].b
  expect Set.of(found.nodes).size == found.nodes.size
  for step, at in found.chain {
    (from, to) = (found.nodes[step], found.nodes[step + 1])
    expect (edges[at].a, edges[at].b) == (from, to) or (edges[at].a, edges[at].b) == (to, from)
  }

  whole = found.chain + [found.edge]
  expect whole.count(at => not meaning(edges[at]).is_same) == 1
  expect whole.all(at => meaning(edges[at]).price != 0)
}

// Moves the nodes that pass `is_moving` to each group in turn, and to a new one.
fn expect_no_better_move(labels: [Size], edges: [Edge], cost: Int, is_moving: fn(Int) -> Bool) {
  for target in 0..=labels.size {
    var moved = copy labels
    for node, edit label in moved {
      if is_moving(node) { label = target }
    }

    if price(moved, edges) is some(moved_cost) { expect moved_cost >= cost }
  }
}

fn expect_rules(node_count: Size, edges: [Edge]) {
  // These labels keep nodes apart wherever that's allowed, so if they fail, all labels do.
  bundles = components(node_count, edges, edge => edge.judgment is :must_be_same)
  found = cluster(node_count, edges, max_loops: edges.size) catch problem {
    :contradiction(shown) = problem else panic("the edges are in range and light")
    expect price(bundles, edges) is none
    expect_contradictory(edges, shown)
    expect (shown.chain + [shown.edge]).all(at => meaning(edges[at]).price is none)
    return
  }

  labels = found.group_of
  nodes: List<Size> = List.filled_by(node_count, node => node)
  expect labels.size == node_count
  expect found.groups.flat_map(members => members).sorted() == nodes
  expect found.groups.map(members => members[0]).is_sorted()
  for group, members in found.groups {
    expect members == nodes.filter(node => labels[node] == group)
  }

  positions: List<Size> = List.filled_by(edges.size, at => at)
  expect found.overruled == positions.filter(at => goes_against(labels, edges[at]))
  expect price(labels, edges) == found.cost

  for node in nodes {
    expect_no_better_move(labels, edges, found.cost, other => other == node)
    expect_no_better_move(labels, edges, found.cost, other => bundles[other] == node)
    expect_no_better_move(labels, edges, found.cost, other => labels[other] == node)
  }

  pieces = components(node_count, edges, edge => {
    meaning(edge).is_same and meaning(edge).price != 0 and labels[edge.a] == labels[edge.b]
  })

  expect Set.of(pieces).size == found.groups.size

  expect found.loops.map(shown => shown.edge).sorted() == found.overruled
  expect found.loops.map(shown => -(meaning(edges[shown.edge]).price else 0)).is_sorted()
  for shown in found.loops {
    expect_contradictory(edges, shown)
    expect not shown.chain.any(at => goes_against(labels, edges[at]))
  }
}

type Node = Int where 0 <= it < 6
type Kind = same(u8) | different(u8) | must_be_same | must_differ

test "generated edges keep the rules" (drawn: List<(Node, Node, Kind)>) {
  edges = drawn.map(((a, b, kind)) => match kind {
    :same(weight) => evidence.same(a, b, weight)
    :different(weight) => evidence.different(a, b, weight)
    :must_be_same => evidence.must_be_same(a, b)
    :must_differ => evidence.must_differ(a, b)
  })

  expect_rules(6, edges)
}

// Generated lists are mostly refused or settled by greedy merges. These have few absolutes and a
// lot of conflict, so that moves, splits and later joins all happen.
fn noisy_edges(edit rng: random.Rng, node_count: Size) -> List<Edge> {
  heaviest = [1, 3, 100][rng.below(3)]
  List.filled_by(rng.below(6 * node_count), _ => {
    (a, b) = (rng.below(node_count), rng.below(node_count))
    match rng.below(40) {
      0 => evidence.must_be_same(a, b)
      1..=2 => evidence.must_differ(a, b)
      3..=24 => evidence.same(a, b, rng.below(heaviest + 1))
      else => evidence.different(a, b, rng.below(heaviest + 1))
    }
  })
}

test "noisy graphs keep the rules" (seed: u32) {
  var rng = random.new(seed)
  for node_count in [4, 9, 14, 20] { expect_rules(node_count, noisy_edges(edit rng, node_count)) }
}

test "every graph of four nodes with these judgments keeps the rules" {
  set_time_limit(120s)
  choices: List<evidence.Judgment> = [
    :same(2),
    :same(3),
    :different(4),
    :must_be_same,
    :must_differ,
  ]
  pairs = [(0, 1), (0, 2), (0, 3), (1, 2), (1, 3), (2, 3)]
  for code in 0..choices.size.pow(pairs.size) {
    var edges = List<Edge>(), rest = code
    for (a, b) in pairs {
      edges.push(Edge { a, b, judgment: choices[rest % choices.size] })
      rest /= choices.size
    }

    expect_rules(4, edges)
  }
}

test "evidence that agrees with itself is never overruled" (labels: List<Node>, seed: u32) {
  var rng = random.new(seed), edges = List<Edge>()
  for _ in 0..3 * labels.size {
    (a, b, weight) = (rng.below(labels.size), rng.below(labels.size), rng.below(9))
    judgment: evidence.Judgment = if labels[a] == labels[b] {
      :same(weight)
    } else {
      :different(weight)
    }

    edges.push(Edge { a, b, judgment })
  }

  expect cluster(labels.size, edges).overruled.is_empty()
}

// The least price of any labels that begin with these. Each new label is one more than any before
// it, so that each grouping is tried once.
fn least_price(edit labels: List<Size>, node_count: Size, edges: [Edge]) -> Int? {
  if labels.size == node_count { return price(labels, edges) }

  var prices = List<Int>()
  for label in 0..=Set.of(labels).size {
    labels.push(label)
    if least_price(edit labels, node_count, edges) is some(least) { prices.push(least) }
    _ = labels.pop()
  }

  prices.min()
}

// The rules would allow much worse answers than the search gives, so this holds it to its quality.
test "nearly all small graphs get the cheapest groups there are" {
  set_time_limit(120s)
  var rng = random.new(7), solved = 0, cheapest = 0
  while solved < 200 {
    edges = noisy_edges(edit rng, 7)
    var labels = List<Size>()
    least = least_price(edit labels, 7, edges) else {
      expect cluster(7, edges) fails :contradiction(_)
      continue
    }

    solved += 1
    if cluster(7, edges).cost == least { cheapest += 1 }
  }

  expect cheapest >= 190
}
