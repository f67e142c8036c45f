// Checks results against the rules, by slow and plain code that calls none of the package's.

import evidence { Clustering, Edge, Judgment, Loop, cluster }
import random
import /test/support/graphs { moving_hub, zipper }

// What a judgment says, and what it costs to go against it. An absolute one has no price.
pub data Meaning { is_same: Bool, price: Int? }

pub fn meaning(edge: Edge) -> Meaning {
  match edge.judgment {
    :same(weight) => Meaning { is_same: true, price: weight }
    :different(weight) => Meaning { is_same: false, price: weight }
    :must_be_same => Meaning { is_same: true, price: none }
    :must_differ => Meaning { is_same: false, price: none }
  }
}

fn goes_against(labels: [Size], edge: Edge) -> Bool {
  meaning(edge).price != 0 and meaning(edge).is_same != (labels[edge.a] == labels[edge.b])
}

// Returns none if the labels violate an absolute judgment.
pub fn price(labels: [Size], edges: [Edge]) -> Int? {
  var total = 0
  for edge in edges {
    if goes_against(labels, edge) { total += try meaning(edge).price }
  }

  total
}

// Spreads the lowest label along the edges that pass `connects`, until nothing changes.
pub fn components(node_count: Size, edges: [Edge], connects: fn(Edge) -> Bool) -> List<Size> {
  var labels: List<Size> = List.filled_by(node_count, node => node)
  while edges.first_where(e => connects(e) and labels[e.a] != labels[e.b]) is some(edge) {
    lowest = min(labels[edge.a], labels[edge.b])
    labels[edge.a] = lowest
    labels[edge.b] = lowest
  }

  labels
}

fn expect_contradictory(edges: [Edge], found: Loop) {
  expect found.nodes.size == found.chain.size + 1
  expect found.nodes.first() == edges[found.edge].a and found.nodes.last() == edges[found.edge].b
  expect Set.of(found.nodes).size == found.nodes.size
  for step, at in found.chain {
    (from, to) = (found.nodes[step], found.nodes[step + 1])
    expect (edges[at].a, edges[at].b) == (from, to) or (edges[at].a, edges[at].b) == (to, from)
  }

  whole = found.chain + [found.edge]
  expect whole.count(at => not meaning(edges[at]).is_same) == 1
  expect whole.all(at => meaning(edges[at]).price != 0)
}

// The fewest `usable` edges that would close a loop with `closing`, so that the loop has exactly
// one edge that says "different". It lists every place that a chain can reach, one step at a time.
fn shortest_chain(closing: Edge, usable: [Edge]) -> Int? {
  // A place is a node, and how many "different" edges the loop has so far.
  var places = Set.of([(closing.a, Int(not meaning(closing).is_same))])
  for length in 0..=2 * usable.size {
    if places.has((closing.b, 1)) { return length }

    var further = Set<(Int, Int)>()
    for (node, differences) in places {
      for edge in usable {
        total = differences + Int(not meaning(edge).is_same)
        if total <= 1 and edge.a == node { further.add((edge.b, total)) }
        if total <= 1 and edge.b == node { further.add((edge.a, total)) }
      }
    }

    places = further
  }

  none
}

fn expect_first_contradiction(edges: [Edge], bundles: [Size], shown: Loop) {
  expect_contradictory(edges, shown)
  expect (shown.chain + [shown.edge]).all(at => meaning(edges[at]).price is none)

  absolutes = edges.filter(edge => meaning(edge).price is none)
  expect edges.find_where(edge => absolutes.has(edge) and goes_against(bundles, edge)) == shown.edge
  expect shortest_chain(edges[shown.edge], absolutes) == shown.chain.size
}

// `found` has to have a loop for every overruled edge.
fn expect_loops(edges: [Edge], found: Clustering) {
  heaviest_first = found.overruled.sorted_by(at => (-(meaning(edges[at]).price else 0), at))
  expect found.loops.map(shown => shown.edge) == heaviest_first

  upheld = edges.filter(edge => meaning(edge).price != 0 and not goes_against(found.group_of, edge))
  for shown in found.loops {
    expect_contradictory(edges, shown)
    expect shown.chain.all(at => upheld.has(edges[at]))
    expect shortest_chain(edges[shown.edge], upheld) == shown.chain.size
  }
}

// Moves the nodes that pass `is_moving` to each group in turn, and to a new one.
fn expect_no_better_move(labels: [Size], edges: [Edge], cost: Int, is_moving: fn(Int) -> Bool) {
  for target in 0..=labels.size {
    var moved = copy labels
    for node, edit label in moved {
      if is_moving(node) { label = target }
    }

    if price(moved, edges) is some(moved_cost) { expect moved_cost >= cost }
  }
}

fn expect_rules(node_count: Size, edges: [Edge]) {
  // These labels keep nodes apart wherever that's allowed, so if they fail, all labels do.
  bundles = components(node_count, edges, edge => edge.judgment is :must_be_same)
  found = cluster(node_count, edges, max_loops: edges.size) catch problem {
    :contradiction(shown) = problem else panic("the edges are in range and light")
    expect price(bundles, edges) is none
    expect_first_contradiction(edges, bundles, shown)
    return
  }

  expect_promises(node_count, edges, found)

  // Asking for fewer keeps the first of those, and changes nothing else.
  for max_loops in [0, 1, found.loops.size / 2, max(found.loops.size - 1, 0)] {
    expect cluster(found.group_of.size, edges, max_loops)
      == Clustering { ..found, loops: found.loops.first_items(max_loops) }
  }
}

// What a plain call and a rerun both promise of their groups and loops.
pub fn expect_promises(node_count: Size, edges: [Edge], found: Clustering) {
  bundles = components(node_count, edges, edge => edge.judgment is :must_be_same)
  labels = found.group_of
  nodes: List<Size> = List.filled_by(node_count, node => node)
  expect labels.size == node_count
  expect found.groups.flat_map(members => members).sorted() == nodes
  expect found.groups.map(members => members[0]).is_sorted()
  for group, members in found.groups {
    expect members == nodes.filter(node => labels[node] == group)
  }

  positions: List<Size> = List.filled_by(edges.size, at => at)
  expect found.overruled == positions.filter(at => goes_against(labels, edges[at]))
  expect price(labels, edges) == found.cost

  for node in nodes {
    expect_no_better_move(labels, edges, found.cost, other => other == node)
    expect_no_better_move(labels, edges, found.cost, other => bundles[other] == node)
    expect_no_better_move(labels, edges, found.cost, other => labels[other] == node)
  }

  pieces = components(node_count, edges, edge => {
    meaning(edge).is_same and meaning(edge).price != 0 and labels[edge.a] == labels[edge.b]
  })

  expect Set.of(pieces).size == found.groups.size
  expect_loops(edges, found)
}

pub type Node = Int where 0 <= it < 6
pub type Kind = same(u8) | different(u8) | must_be_same | must_differ

pub fn drawn_edges(drawn: [(Node, Node, Kind)]) -> List<Edge> {
  drawn.map(((a, b, kind)) => match kind {
    :same(weight) => evidence.same(a, b, weight)
    :different(weight) => evidence.different(a, b, weight)
    :must_be_same => evidence.must_be_same(a, b)
    :must_differ => evidence.must_differ(a, b)
  })
}

test "generated edges keep the rules" (drawn: List<(Node, Node, Kind)>) {
  expect_rules(6, drawn_edges(drawn))
}

// Generated lists are mostly refused or settled by greedy merges. These have few absolutes and a
// lot of conflict, so that moves, splits and later joins all happen.
pub fn noisy_edges(edit rng: random.Rng, node_count: Size) -> List<Edge> {
  heaviest = [1, 3, 100][rng.below(3)]
  List.filled_by(rng.below(6 * node_count), _ => {
    (a, b) = (rng.below(node_count), rng.below(node_count))
    match rng.below(40) {
      0 => evidence.must_be_same(a, b)
      1..=2 => evidence.must_differ(a, b)
      3..=24 => evidence.same(a, b, rng.below(heaviest + 1))
      else => evidence.different(a, b, rng.below(heaviest + 1))
    }
  })
}

test "noisy graphs keep the rules" (seed: u32) {
  var rng = random.new(seed)
  for node_count in [4, 9, 14, 20] { expect_rules(node_count, noisy_edges(edit rng, node_count)) }
}

// Sparse graphs have long chains, and several of different lengths between the same two nodes.
fn sparse_edges(edit rng: random.Rng, node_count: Size, judgments: [Judgment]) -> List<Edge> {
  List.filled_by(2 * node_count, _ => {
    (a, distance) = (rng.below(node_count), 1 + rng.below(4))
    Edge { a, b: (a + distance) % node_count, judgment: judgments[rng.below(judgments.size)] }
  })
}

test "sparse graphs are explained by their shortest chains" (seed: u32) {
  var rng = random.new(seed)
  judgments: List<Judgment> = [:same(1), :same(9), :same(9), :must_be_same, :different(2), :same(0)]
  expect_rules(18, sparse_edges(edit rng, 18, judgments + [:different(0), :different(20)]))
}

test "of many contradictions, the first is shown with its shortest chain" (seed: u32) {
  var rng = random.new(seed)
  judgments: List<Judgment> = [:must_be_same, :must_be_same, :must_be_same, :must_differ, :same(9)]
  expect_rules(18, sparse_edges(edit rng, 18, judgments))
}

// A node with more than 32 links waits in another queue than the rest.
test "graphs with hubs keep the rules" (seed: u32) {
  var rng = random.new(seed), edges = noisy_edges(edit rng, 8)
  for _ in 0..90 {
    (hub, other, weight) = (rng.below(3) / 2, rng.below(8), rng.below(9))
    judgment: Judgment = if rng.chance(0.5) { :same(weight) } else { :different(weight) }
    edges.push(Edge { a: hub, b: other, judgment })
  }

  expect_rules(8, edges)
}

// Node 0 is drawn to each run of five in turn, so it moves until it no longer wakes its neighbors.
test "graphs with a hub that keeps moving keep the rules" {
  var rng = random.new(each(0..10))
  expect_rules(52, noisy_edges(edit rng, 52).first_items(3) + moving_hub.edges(copies: 10))
}

// Moves and joins take turns along this row, so the search goes on to move whole pieces of groups.
test "graphs that take many rounds keep the rules" {
  var rng = random.new(each(0..20))
  expect_rules(60, noisy_edges(edit rng, 60).first_items(4) + zipper(60))
}

test "every graph of four nodes with these judgments keeps the rules" {
  set_time_limit(120s)
  choices: List<Judgment> = [:same(2), :same(3), :different(4), :must_be_same, :must_differ]
  pairs = [(0, 1), (0, 2), (0, 3), (1, 2), (1, 3), (2, 3)]
  for code in 0..choices.size.pow(pairs.size) {
    var edges = List<Edge>(), rest = code
    for (a, b) in pairs {
      edges.push(Edge { a, b, judgment: choices[rest % choices.size] })
      rest /= choices.size
    }

    expect_rules(4, edges)
  }
}

test "evidence that agrees with itself is never overruled" (labels: List<Node>, seed: u32) {
  var rng = random.new(seed), edges = List<Edge>()
  for _ in 0..3 * labels.size {
    (a, b, weight) = (rng.below(labels.size), rng.below(labels.size), rng.below(9))
    judgment: Judgment = if labels[a] == labels[b] { :same(weight) } else { :different(weight) }

    edges.push(Edge { a, b, judgment })
  }

  expect cluster(labels.size, edges).overruled.is_empty()
}

// The least price of any labels that begin with these. Each new label is one more than any before
// it, so that each grouping is tried once.
fn least_price(edit labels: List<Size>, node_count: Size, edges: [Edge]) -> Int? {
  if labels.size == node_count { return price(labels, edges) }

  var prices = List<Int>()
  for label in 0..=Set.of(labels).size {
    labels.push(label)
    if least_price(edit labels, node_count, edges) is some(least) { prices.push(least) }
    _ = labels.pop()
  }

  prices.min()
}

// The rules would allow much worse answers than the search gives, so this holds it to its quality.
test "nearly all small graphs get the cheapest groups there are" {
  set_time_limit(120s)
  var rng = random.new(7), solved = 0, cheapest = 0
  while solved < 200 {
    edges = noisy_edges(edit rng, 7)
    var labels = List<Size>()
    least = least_price(edit labels, 7, edges) else {
      expect cluster(7, edges) fails :contradiction(_)
      continue
    }

    solved += 1
    if cluster(7, edges).cost == least { cheapest += 1 }
  }

  expect cheapest >= 190
}
