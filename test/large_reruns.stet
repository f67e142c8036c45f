// Reruns large graphs, checks the answers, and compares each time with a plain call's, or for one
// with masters, with a rerun's that has none. Its argument is the number of nodes.

import evidence { Change, Edge, Reclustering, cluster, must_differ, recluster, same }
import random
import ./support/checks { check_answer, size_argument, within_factor }
import ./support/graphs { duplicates }

// A rerun may take about three times as long as a plain call, and most of these take about two.
fn timed(shape: Str, edges: [Edge], earlier: [Int?], next_id: Int) -> Reclustering {
  (plain, found) = within_factor(
    shape,
    factor: 4,
    baseline: () => cluster(earlier.size, edges),
    call: () => recluster(earlier.size, edges, earlier, next_id),
  )

  check_answer(shape, found.clustering.cost <= plain.cost)
  found
}

// Masters shouldn't double the time, even when every node is one and there are no edges to search.
fn timed_with_masters(
  shape: Str,
  edges: [Edge],
  earlier: [Int?],
  next_id: Int,
  masters: [Int],
) -> Reclustering {
  (without, found) = within_factor(
    shape,
    factor: 2,
    baseline: () => recluster(earlier.size, edges, earlier, next_id),
    call: () => recluster(earlier.size, edges, earlier, next_id, masters: masters),
  )

  check_answer(shape, found.clustering == without.clustering)
  found
}

fn many_masters(count: Size) {
  edges = List.filled_by(count, k => same(3 * k, 3 * k + 1, 90))
  earlier = List.filled_by(3 * count, node => some(node / 3))
  masters: List<Int> = List.filled_by(count, k => 3 * k + 2)
  found = timed_with_masters("many masters", edges, earlier, count, masters)

  var groups = List<List<Size>>(), ids = List<Int>(), changed = List<Change>()
  for k in 0..count {
    groups.push([3 * k, 3 * k + 1])
    groups.push([3 * k + 2])
    ids.extend([count + k, k])
    for node in [3 * k, 3 * k + 1] { changed.push(Change { node, from: k, to: count + k }) }
  }

  is_right = found.clustering.cost == 0
    and found.clustering.groups == groups
    and found.ids == ids
    and found.next_id == 2 * count
    and found.changed == changed
    and found.created == List.filled_by(count, k => count + k)
    and found.retired.is_empty()
  check_answer("many masters", is_right)
}

// Every node is a master, and they're listed in no order.
fn all_masters(shape: Str, edges: [Edge], earlier: [Int?]) {
  var rng = random.new(3), masters: List<Int> = List.filled_by(earlier.size, node => node)
  rng.shuffle(edit masters)
  found = timed_with_masters(shape, edges, earlier, earlier.size << 32, masters)
  check_answer(shape, found.node_ids()[masters[0]] == earlier[masters[0]])
}

fn one_verdict(group_count: Size) {
  var edges = List<Edge>()
  for k in 0..group_count {
    edges.extend([same(3 * k, 3 * k + 1, 90), same(3 * k + 1, 3 * k + 2, 40)])
  }

  edges.push(must_differ(0, 2))
  earlier = List.filled_by(3 * group_count, node => some(node / 3))
  found = timed("one verdict", edges, earlier, group_count)
  is_right = found.clustering.cost == 40
    and found.next_id == group_count + 1
    and found.changed == [Change { node: 2, from: 0, to: group_count }]
    and found.created == [group_count]
    and found.retired.is_empty()
  check_answer("one verdict", is_right)
}

// A first run, a rerun once the last hundredth of the edges has arrived, and one with nothing new.
fn history(shape: Str, node_count: Size, edges: [Edge]) {
  early = edges.first_items(edges.size / 100 * 99)
  first = timed("{shape}, first", early, List.filled(node_count, none), 0)
  second = timed("{shape}, more edges", edges, first.node_ids(), first.next_id)
  third = timed("{shape}, fed back", edges, second.node_ids(), second.next_id)
  check_answer(shape, third == Reclustering { ..second, changed: [], created: [], retired: [] })
}

// Each verdict had pushed out one record.
fn many_verdicts(copies: Size) {
  earlier = List.filled_by(6 * copies, node => some(node / 6 * 2 + Int(node % 6 == 5)))
  found = timed("many verdicts", graphs.many_verdicts(copies), earlier, 2 * copies)
  is_right = found.node_ids() == List.filled_by(6 * copies, node => some(node / 3))
  check_answer("many verdicts", is_right)
}

// Each node had its own id. They come in no order, and differ only in their high bits.
fn scattered_ids(shape: Str, node_count: Size, edges: [Edge]) {
  var rng = random.new(2), earlier = List.filled_by(node_count, node => some(node << 32))
  rng.shuffle(edit earlier)
  _ = timed(shape, edges, earlier, node_count << 32)
}

fn main() {
  node_count = size_argument(usual: 300_000)
  one_verdict(node_count / 3)
  dense = duplicates(node_count / 3, node_count / 3 * 5).edges
  history("duplicates", node_count / 3, dense)
  verdicts = List.filled_by(node_count / 300, k => must_differ(97 * k, 97 * k + 2))
  history("verdicts", node_count / 3, dense + verdicts)
  many_verdicts(node_count / 15)

  sparse = duplicates(node_count, node_count / 5).edges
  history("mostly alone", node_count, sparse)
  scattered_ids("scattered ids", node_count, sparse)
  row = List.filled_by(node_count - 1, a => same(a, a + 1, 1))
  scattered_ids("all merge", node_count, row)
  one_id = List.filled(node_count, some(0))
  _ = timed("all were one", duplicates(node_count, node_count).edges, one_id, 1)
  _ = timed("all part", [], one_id, 1)

  many_masters(node_count / 3)
  own_ids = List.filled_by(node_count, node => some(node << 32))
  all_masters("masters alone", [], own_ids)
  all_masters("masters merge", row, own_ids)
  all_masters("masters part", [], one_id)
}
