// Checks results against the rules, by slow and plain code that calls none of the package's.

import evidence { Clustering, Edge, Loop, cluster }

// What a judgment says, and what it costs to go against it. An absolute one has no price.
pub data Meaning { is_same: Bool, price: Int? }

pub fn meaning(edge: Edge) -> Meaning {
  match edge.judgment {
    :same(weight) => Meaning { is_same: true, price: weight }
    :different(weight) => Meaning { is_same: false, price: weight }
    :must_be_same => Meaning { is_same: true, price: none }
    :must_differ => Meaning { is_same: false, price: none }
  }
}

fn goes_against(labels: [Size], edge: Edge) -> Bool {
  meaning(edge).price != 0 and meaning(edge).is_same != (labels[edge.a] == labels[edge.b])
}

// Returns none if the labels violate an absolute judgment.
pub fn price(labels: [Size], edges: [Edge]) -> Int? {
  var total = 0
  for edge in edges {
    if goes_against(labels, edge) { total += try meaning(edge).price }
  }

  total
}

// Spreads the lowest label along the edges that pass `connects`, until nothing changes.
pub fn components(node_count: Size, edges: [Edge], connects: fn(Edge) -> Bool) -> List<Size> {
  var labels: List<Size> = List.filled_by(node_count, node => node)
  while edges.first_where(e => connects(e) and labels[e.a] != labels[e.b]) is some(edge) {
    lowest = min(labels[edge.a], labels[edge.b])
    labels[edge.a] = lowest
    labels[edge.b] = lowest
  }

  labels
}

fn expect_contradictory(edges: [Edge], found: Loop) {
  expect found.nodes.size == found.chain.size + 1
  expect found.nodes.first() == edges[found.edge].a and found.nodes.last() == edges[found.edge].b
  expect Set.of(found.nodes).size == found.nodes.size
  for step, at in found.chain {
    (from, to) = (found.nodes[step], found.nodes[step + 1])
    expect (edges[at].a, edges[at].b) == (from, to) or (edges[at].a, edges[at].b) == (to, from)
  }

  whole = found.chain + [found.edge]
  expect whole.count(at => not meaning(edges[at]).is_same) == 1
  expect whole.all(at => meaning(edges[at]).price != 0)
}

// The fewest `usable` edges that would close a loop with `closing`, so that the loop has exactly
// one edge that says "different". It lists every place that a chain can reach, one step at a time.
fn shortest_chain(closing: Edge, usable: [Edge]) -> Int? {
  // A place is a node, and how many "different" edges the loop has so far.
  var places = Set.of([(closing.a, Int(not meaning(closing).is_same))])
  for length in 0..=2 * usable.size {
    if places.has((closing.b, 1)) { return length }

    var further = Set<(Int, Int)>()
    for (node, differences) in places {
      for edge in usable {
        total = differences + Int(not meaning(edge).is_same)
        if total <= 1 and edge.a == node { further.add((edge.b, total)) }
        if total <= 1 and edge.b == node { further.add((edge.a, total)) }
      }
    }

    places = further
  }

  none
}

fn expect_first_contradiction(edges: [Edge], bundles: [Size], shown: Loop) {
  expect_contradictory(edges, shown)
  expect (shown.chain + [shown.edge]).all(at => meaning(edges[at]).price is none)

  absolutes = edges.filter(edge => meaning(edge).price is none)
  expect edges.find_where(edge => absolutes.has(edge) and goes_against(bundles, edge)) == shown.edge
  expect shortest_chain(edges[shown.edge], absolutes) == shown.chain.size
}

// `found` has to have a loop for every overruled edge.
fn expect_loops(edges: [Edge], found: Clustering) {
  heaviest_first = found.overruled.sorted_by(at => (-(meaning(edges[at]).price else 0), at))
  expect found.loops.map(shown => shown.edge) == heaviest_first

  upheld = edges.filter(edge => meaning(edge).price != 0 and not goes_against(found.group_of, edge))
  for shown in found.loops {
    expect_contradictory(edges, shown)
    expect shown.chain.all(at => upheld.has(edges[at]))
    expect shortest_chain(edges[shown.edge], upheld) == shown.chain.size
  }
}

// Moves the nodes that pass `is_moving` to each group in turn, and to a new one.
fn expect_no_better_move(labels: [Size], edges: [Edge], cost: Int, is_moving: fn(Int) -> Bool) {
  for target in 0..=labels.size {
    var moved = copy labels
    for node, edit label in moved {
      if is_moving(node) { label = target }
    }

    if price(moved, edges) is some(moved_cost) { expect moved_cost >= cost }
  }
}

// Makes a plain call, and checks its answer or its refusal.
pub fn expect_rules(node_count: Size, edges: [Edge]) {
  // These labels keep nodes apart wherever that's allowed, so if they fail, all labels do.
  bundles = components(node_count, edges, edge => edge.judgment is :must_be_same)
  found = cluster(node_count, edges, max_loops: edges.size) catch problem {
    :contradiction(shown) = problem else panic("the edges are in range and light")
    expect price(bundles, edges) is none
    expect_first_contradiction(edges, bundles, shown)
    return
  }

  expect_promises(node_count, edges, found)

  // Asking for fewer keeps the first of those, and changes nothing else.
  for max_loops in [0, 1, found.loops.size / 2, max(found.loops.size - 1, 0)] {
    expect cluster(found.group_of.size, edges, max_loops)
      == Clustering { ..found, loops: found.loops.first_items(max_loops) }
  }
}

// What a plain call and a rerun both promise of their groups and loops.
pub fn expect_promises(node_count: Size, edges: [Edge], found: Clustering) {
  bundles = components(node_count, edges, edge => edge.judgment is :must_be_same)
  labels = found.group_of
  nodes: List<Size> = List.filled_by(node_count, node => node)
  expect labels.size == node_count
  expect found.groups.flat_map(members => members).sorted() == nodes
  expect found.groups.map(members => members[0]).is_sorted()
  for group, members in found.groups {
    expect members == nodes.filter(node => labels[node] == group)
  }

  positions: List<Size> = List.filled_by(edges.size, at => at)
  expect found.overruled == positions.filter(at => goes_against(labels, edges[at]))
  expect price(labels, edges) == found.cost

  for node in nodes {
    expect_no_better_move(labels, edges, found.cost, other => other == node)
    expect_no_better_move(labels, edges, found.cost, other => bundles[other] == node)
    expect_no_better_move(labels, edges, found.cost, other => labels[other] == node)
  }

  pieces = components(node_count, edges, edge => {
    meaning(edge).is_same and meaning(edge).price != 0 and labels[edge.a] == labels[edge.b]
  })

  expect Set.of(pieces).size == found.groups.size
  expect_loops(edges, found)
}

// The least price of any labels that begin with these. Each new label is one more than any before
// it, so that each grouping is tried once.
pub fn least_price(edit labels: List<Size>, node_count: Size, edges: [Edge]) -> Int? {
  if labels.size == node_count { return price(labels, edges) }

  var prices = List<Int>()
  for label in 0..=Set.of(labels).size {
    labels.push(label)
    if least_price(edit labels, node_count, edges) is some(least) { prices.push(least) }
    _ = labels.pop()
  }

  prices.min()
}
