// Checks reruns against their rules, by slow and plain code.

import evidence { Change, Edge, Reclustering, Retirement, cluster, recluster }
import ./model { components, expect_promises, meaning, price }

// What a rerun promises of its groups, beside its start and the plain call's groups.
pub fn expect_reasons(edges: [Edge], earlier: [Int?], labels: [Size], plain: [Size]) {
  weighty = edges.filter(edge => meaning(edge).price != 0)
  islands = components(labels.size, weighty, _ => true)
  start = components(labels.size, weighty, edge => {
    meaning(edge).is_same and earlier[edge.a] is not none and earlier[edge.a] == earlier[edge.b]
  })

  for island in Set.of(islands) {
    own = weighty.filter(edge => islands[edge.a] == island)
    cost = price(labels, own) else panic("a rerun keeps the absolutes")
    expect price(plain, own) is some(plain_cost) and cost <= plain_cost

    if price(start, own) is some(start_cost) and cost >= start_cost {
      nodes = List.filled_by(labels.size, node => node).filter(node => islands[node] == island)
      expect nodes.all(a => nodes.all(b => (labels[a] == labels[b]) == (start[a] == start[b])))
    }
  }

  expect_no_dearer_swap(edges, start, labels)
}

// Any set of nodes that's made of whole groups of both is made of the smallest such sets, and the
// edges between those cost the same in both.
fn expect_no_dearer_swap(edges: [Edge], start: [Size], labels: [Size]) {
  patches = components(labels.size, edges, edge => {
    start[edge.a] == start[edge.b] or labels[edge.a] == labels[edge.b]
  })

  for patch in Set.of(patches) {
    inside = edges.filter(edge => patches[edge.a] == patch and patches[edge.b] == patch)
    start_cost = price(start, inside) else continue
    expect price(labels, inside) is some(cost) and cost <= start_cost
  }
}

fn count_shared(earlier: [Int?], id: Int, members: [Size]) -> Int {
  members.count(node => earlier[node] == id)
}

// The id that each group gets from a master, if any. Each pass drops all that the first master
// beats, which are the others of its group and the others that had its id.
fn follow_masters(earlier: [Int?], groups: [List<Size>], masters: [Int]) -> List<Int?> {
  var ids: List<Int?> = List.filled(groups.size, none)
  var left = masters.filter(node => earlier[node] is not none)
  while not left.is_empty() {
    first = left[0]
    group = groups.find_where(members => members.has(first)) else panic("each node has a group")
    ids[group] = earlier[first]
    left.retain(node => not groups[group].has(node) and earlier[node] != earlier[first])
  }

  ids
}

// Looks through every id and group for the best pair that's left, again and again.
fn inherit(earlier: [Int?], groups: [List<Size>], masters: [Int]) -> List<Int?> {
  var ids = follow_masters(earlier, groups, masters)
  loop {
    var pairs = List<(Int, Int, Int)>()
    for id in earlier.filter_map(entry => entry) {
      for group, members in groups {
        count = count_shared(earlier, id, members)
        if count > 0 and ids[group] is none and not ids.has(id) { pairs.push((-count, id, group)) }
      }
    }

    (_, id, group) = pairs.min() else return ids
    ids[group] = id
  }
}

// The group that an id would lead to if it were retired.
fn find_heir(earlier: [Int?], id: Int, groups: [List<Size>], masters: [Int]) -> Int? {
  if masters.first_where(node => earlier[node] == id) is some(master) {
    return groups.find_where(members => members.has(master))
  }

  counts = groups.map(members => count_shared(earlier, id, members))
  counts.find_where(count => counts.max() == count)
}

fn expect_ids(earlier: [Int?], next_id: Int, masters: [Int], found: Reclustering) {
  groups = found.clustering.groups
  var ids = List<Int>(), created = List<Int>()
  for inherited in inherit(earlier, groups, masters) {
    ids.push(inherited else (next_id + created.size))
    if inherited is none { created.push(next_id + created.size) }
  }

  expect found.ids == ids and found.created == created and found.next_id == next_id + created.size

  var changed = List<Change>(), retired = List<Retirement>()
  for group, members in groups {
    for node in members {
      from = earlier[node] else continue
      if from != ids[group] { changed.push(Change { node, from, to: ids[group] }) }
    }
  }

  for id in Set.of(earlier.filter_map(entry => entry)).keys().sorted() {
    heir = find_heir(earlier, id, groups, masters) else panic("its nodes have groups")
    if not ids.has(id) { retired.push(Retirement { id, successor: ids[heir] }) }
  }

  expect found.changed == changed.sorted_by(change => change.node) and found.retired == retired
}

// Checks a rerun with no masters, and then one with them. Returns the second, or none if the edges
// are refused.
pub fn checked_rerun(
  edges: [Edge],
  earlier: [Int?],
  next_id: Int,
  masters: [Int],
) -> Reclustering? {
  node_count = earlier.size
  plain = cluster(node_count, edges, edges.size) catch problem {
    :contradiction(shown) = problem else panic("the edges are in range and light")
    expect recluster(node_count, edges, earlier, next_id) fails :contradiction(again)
      and again == shown
    return none
  }

  found = recluster(node_count, edges, earlier, next_id, edges.size)
  expect_promises(node_count, edges, found.clustering)
  expect_reasons(edges, earlier, found.clustering.group_of, plain.group_of)
  expect_ids(earlier, next_id, [], found)
  if earlier.all(entry => entry is none) { expect found.clustering == plain }

  var brief = copy found
  brief.clustering.loops.truncate(1)
  expect recluster(node_count, edges, earlier, next_id, max_loops: 1) == brief

  expect recluster(node_count, edges, found.node_ids(), found.next_id, edges.size)
    == Reclustering { ..found, changed: [], created: [], retired: [] }

  reordered = recluster(node_count, edges.reversed(), found.node_ids(), found.next_id)
  expect reordered.node_ids() == found.node_ids()
    or reordered.clustering.cost < found.clustering.cost

  followed = recluster(node_count, edges, earlier, next_id, edges.size, masters)
  expect followed.clustering == found.clustering
  expect_ids(earlier, next_id, masters, followed)
  expect recluster(node_count, edges, earlier, next_id, edges.size, masters + masters.reversed())
    == followed
  expect recluster(node_count, edges, followed.node_ids(), followed.next_id, edges.size, masters)
    == Reclustering { ..followed, changed: [], created: [], retired: [] }
  followed
}
