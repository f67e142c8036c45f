// Checks reruns against their rules, by slow and plain code.

import evidence { Change, Edge, Reclustering, Retirement, cluster, recluster }
import random
import ./model { Kind, Node, components, drawn_edges, expect_promises, meaning, noisy_edges, price }

fn expect_reasons(edges: [Edge], earlier: [Int?], labels: [Size], plain: [Size]) {
  weighty = edges.filter(edge => meaning(edge).price != 0)
  islands = components(labels.size, weighty, _ => true)
  start = components(labels.size, weighty, edge => {
    meaning(edge).is_same and earlier[edge.a] is not none and earlier[edge.a] == earlier[edge.b]
  })

  for island in Set.of(islands) {
    own = weighty.filter(edge => islands[edge.a] == island)
    cost = price(labels, own) else panic("a rerun keeps the absolutes")
    expect price(plain, own) is some(plain_cost) and cost <= plain_cost

    if price(start, own) is some(start_cost) and cost >= start_cost {
      nodes = List.filled_by(labels.size, node => node).filter(node => islands[node] == island)
      expect nodes.all(a => nodes.all(b => (labels[a] == labels[b]) == (start[a] == start[b])))
    }
  }

  expect_no_dearer_swap(edges, start, labels)
}

// Any set of nodes that's made of whole groups of both is made of the smallest such sets, and the
// edges between those cost the same in both.
fn expect_no_dearer_swap(edges: [Edge], start: [Size], labels: [Size]) {
  sets = components(labels.size, edges, edge => {
    start[edge.a] == start[edge.b] or labels[edge.a] == labels[edge.b]
  })

  for set in Set.of(sets) {
    inside = edges.filter(edge => sets[edge.a] == set and sets[edge.b] == set)
    start_cost = price(start, inside) else continue
    expect price(labels, inside) is some(cost) and cost <= start_cost
  }
}

fn count_shared(earlier: [Int?], id: Int, members: [Size]) -> Int {
  members.count(node => earlier[node] == id)
}

// The id that each group gets from a master, if any. Each pass drops all that the first master
// beats, which are the others of its group and the others that had its id.
fn follow_masters(earlier: [Int?], groups: [List<Size>], masters: [Int]) -> List<Int?> {
  var ids: List<Int?> = List.filled(groups.size, none)
  var left = masters.filter(node => earlier[node] is not none)
  while not left.is_empty() {
    first = left[0]
    group = groups.find_where(members => members.has(first)) else panic("each node has a group")
    ids[group] = earlier[first]
    left.retain(node => not groups[group].has(node) and earlier[node] != earlier[first])
  }

  ids
}

// Looks through every id and group for the best pair that's left, again and again.
fn inherit(earlier: [Int?], groups: [List<Size>], masters: [Int]) -> List<Int?> {
  var ids = follow_masters(earlier, groups, masters)
  loop {
    var pairs = List<(Int, Int, Int)>()
    for id in earlier.filter_map(entry => entry) {
      for group, members in groups {
        count = count_shared(earlier, id, members)
        if count > 0 and ids[group] is none and not ids.has(id) { pairs.push((-count, id, group)) }
      }
    }

    (_, id, group) = pairs.min() else return ids
    ids[group] = id
  }
}

// The group that an id would lead to if it were retired.
fn find_heir(earlier: [Int?], id: Int, groups: [List<Size>], masters: [Int]) -> Int? {
  if masters.first_where(node => earlier[node] == id) is some(master) {
    return groups.find_where(members => members.has(master))
  }

  counts = groups.map(members => count_shared(earlier, id, members))
  counts.find_where(count => counts.max() == count)
}

fn expect_ids(earlier: [Int?], next_id: Int, masters: [Int], found: Reclustering) {
  groups = found.clustering.groups
  var ids = List<Int>(), created = List<Int>()
  for inherited in inherit(earlier, groups, masters) {
    ids.push(inherited else (next_id + created.size))
    if inherited is none { created.push(next_id + created.size) }
  }

  expect found.ids == ids and found.created == created and found.next_id == next_id + created.size

  var changed = List<Change>(), retired = List<Retirement>()
  for group, members in groups {
    for node in members {
      from = earlier[node] else continue
      if from != ids[group] { changed.push(Change { node, from, to: ids[group] }) }
    }
  }

  for id in Set.of(earlier.filter_map(entry => entry)).keys().sorted() {
    heir = find_heir(earlier, id, groups, masters) else panic("its nodes have groups")
    if not ids.has(id) { retired.push(Retirement { id, successor: ids[heir] }) }
  }

  expect found.changed == changed.sorted_by(change => change.node) and found.retired == retired
}

// Checks a rerun with no masters, and then one with them. Returns the second, or none if the edges
// are refused.
fn checked_rerun(edges: [Edge], earlier: [Int?], next_id: Int, masters: [Int]) -> Reclustering? {
  node_count = earlier.size
  plain = cluster(node_count, edges, edges.size) catch problem {
    :contradiction(shown) = problem else panic("the edges are in range and light")
    expect recluster(node_count, edges, earlier, next_id) fails :contradiction(again)
      and again == shown
    return none
  }

  found = recluster(node_count, edges, earlier, next_id, edges.size)
  expect_promises(node_count, edges, found.clustering)
  expect_reasons(edges, earlier, found.clustering.group_of, plain.group_of)
  expect_ids(earlier, next_id, [], found)
  if earlier.all(entry => entry is none) { expect found.clustering == plain }

  var brief = copy found
  brief.clustering.loops.truncate(1)
  expect recluster(node_count, edges, earlier, next_id, max_loops: 1) == brief

  expect recluster(node_count, edges, found.node_ids(), found.next_id, edges.size)
    == Reclustering { ..found, changed: [], created: [], retired: [] }

  reordered = recluster(node_count, edges.reversed(), found.node_ids(), found.next_id)
  expect reordered.node_ids() == found.node_ids()
    or reordered.clustering.cost < found.clustering.cost

  followed = recluster(node_count, edges, earlier, next_id, edges.size, masters)
  expect followed.clustering == found.clustering
  expect_ids(earlier, next_id, masters, followed)
  expect recluster(node_count, edges, earlier, next_id, edges.size, masters + masters.reversed())
    == followed
  expect recluster(node_count, edges, followed.node_ids(), followed.next_id, edges.size, masters)
    == Reclustering { ..followed, changed: [], created: [], retired: [] }
  followed
}

test "generated reruns keep the rules" (
  drawn: List<(Node, Node, Kind)>,
  ids: [Node?; 6],
  masters: List<Node>,
) {
  earlier = ids.map(entry => entry.map(id => Int(id)))
  _ = checked_rerun(drawn_edges(drawn), earlier, 6, masters.map(node => Int(node)))
}

// A few huge ids, which have nothing to do with the edges.
fn drawn_ids(edit rng: random.Rng, node_count: Size) -> List<Int?> {
  id_count = 1 + rng.below(6)
  List.filled_by(node_count, _ => if rng.chance(0.1) {
    none
  } else {
    some(rng.below(id_count) << 50)
  })
}

fn drawn_masters(edit rng: random.Rng, node_count: Size) -> List<Int> {
  List.filled_by(rng.below(node_count), _ => rng.below(node_count))
}

test "noisy graphs keep the rules, whatever their earlier groups" (seed: u32) {
  var rng = random.new(seed)
  for node_count in [4, 9, 14, 20] {
    edges = noisy_edges(edit rng, node_count)
    earlier = drawn_ids(edit rng, node_count)
    _ = checked_rerun(edges, earlier, 1 << 60, drawn_masters(edit rng, node_count))
  }
}

// The islands' nodes are interleaved, and edges of weight 0 run between them.
test "islands that share earlier groups keep the rules" (seed: u32) {
  var rng = random.new(seed)
  var edges = List.filled_by(6, _ => evidence.same(rng.below(24), rng.below(24), 0))
  for island in 0..4 {
    for edge in noisy_edges(edit rng, 6).filter(edge => edge.a != edge.b) {
      edges.push(Edge { ..edge, a: 4 * edge.a + island, b: 4 * edge.b + island })
    }
  }

  earlier = drawn_ids(edit rng, 24)
  _ = checked_rerun(edges, earlier, 1 << 60, drawn_masters(edit rng, 24))
}

// Each run of ten nodes had the groups that a plain call gives it with other weights, which are now
// better than a plain call's on some runs and worse on others. Weak edges make the runs one island.
test "good and bad earlier groups on one island keep the rules" (seed: u32) {
  var rng = random.new(seed), edges = List<Edge>(), earlier = List<Int?>()
  for first in 0..120 by 10 {
    own = noisy_edges(edit rng, 10).filter(edge => meaning(edge).price is not none)
    outdated = own + own.filter(_ => rng.chance(0.3))
    earlier.extend(cluster(10, outdated).group_of.map(group => some(first + group)))
    edges.extend(own.map(edge => Edge { ..edge, a: first + edge.a, b: first + edge.b }))
    edges.push(evidence.different(first + rng.below(10), (first + 10) % 120, 1))
  }

  found = recluster(120, edges, earlier, 120).clustering
  expect_reasons(edges, earlier, found.group_of, cluster(120, edges).group_of)
}

// Runs of four are sets of duplicates, with false matches and verdicts anywhere, even inside them.
// So sets are gathered, and that's only sometimes cheaper.
test "sets with verdicts keep the rules, whatever their earlier groups" (seed: u32) {
  var rng = random.new(seed), edges = List<Edge>()
  for a in 0..20 {
    for b in a / 4 * 4..a { edges.push(evidence.same(a, b, rng.between(2, 4))) }
  }

  for _ in 0..rng.below(8) {
    (a, b) = (rng.below(20), rng.below(20))
    edges.push(evidence.same(a, b, rng.below(9)))
    edges.push(evidence.must_differ(a / 4 * 4 + rng.below(2), b / 4 * 4 + 2 + rng.below(2)))
  }

  _ = checked_rerun(edges, drawn_ids(edit rng, 20), 1 << 60, drawn_masters(edit rng, 20))
}

test "reruns keep the rules as records arrive, and judgments come and go" (seed: u32) {
  var rng = random.new(seed), edges = List<Edge>(), earlier = List<Int?>(), next_id = 0
  for _ in 0..8 {
    earlier.grow_by(2, none)
    edges.retain(_ => rng.chance(0.8))
    edges.extend(noisy_edges(edit rng, earlier.size).first_items(8))
    masters = drawn_masters(edit rng, earlier.size)
    found = checked_rerun(edges, earlier, next_id, masters) else continue
    (earlier, next_id) = (found.node_ids(), found.next_id)
  }
}
