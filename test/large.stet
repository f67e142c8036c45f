// Clusters large graphs of awkward shapes, checks the answers, and prints how long each took. Its
// argument is the number of nodes.

import evidence { Clustering, Edge, cluster, different, must_be_same, must_differ, same }
import random

data WrongAnswer { shape: Text }

fn timed(shape: Str, node_count: Size, edges: [Edge], is_right: fn(Clustering) -> Bool) {
  start = Clock.monotonic()
  found = cluster(node_count, edges)
  elapsed = Clock.monotonic() - start
  Console.print(
    "{shape}: {edges.size} edges, {found.groups.size} groups, cost {found.cost}, {elapsed.ms()} ms"
  )

  if not is_right(found) { fail WrongAnswer { shape } }
}

// Each run of five nodes is one thing, and a tenth of the judgments are wrong. The answer has to
// cost no more than the truth does.
fn duplicates(node_count: Size) {
  var rng = random.new(1), edges = List<Edge>(), true_cost = 0
  for _ in 0..5 * node_count {
    a = rng.below(node_count)
    b = (a + 1 + rng.below(6)) % node_count
    (weight, is_wrong) = (rng.between(1, 100), rng.chance(0.1))
    if is_wrong { true_cost += weight }
    says_same = (a / 5 == b / 5) != is_wrong
    edges.push(if says_same { same(a, b, weight) } else { different(a, b, weight) })
  }

  timed("duplicates", node_count, edges, found => found.cost <= true_cost)
}

// There are no real groups here, so the search takes many rounds.
fn noise(node_count: Size) {
  var rng = random.new(2), edges = List<Edge>(), cost_alone = 0
  for _ in 0..5 * node_count {
    (a, b, weight) = (rng.below(node_count), rng.below(node_count), rng.between(1, 100))
    if rng.chance(0.5) {
      edges.push(same(a, b, weight))
      cost_alone += weight
    } else {
      edges.push(different(a, b, weight))
    }
  }

  timed("noise", node_count, edges, found => found.cost < cost_alone / 2)
}

// The hub is the last node, and half of the others contradict their edge to it.
fn star(node_count: Size) {
  var edges = List<Edge>()
  for leaf in 0..node_count - 1 {
    edges.push(same(node_count - 1, leaf, 2))
    if leaf % 2 == 1 { edges.push(different(leaf - 1, leaf, 1)) }
  }

  timed("star", node_count, edges, found => found.cost == (node_count - 1) / 2)
}

// The only loop goes through every node.
fn ring(node_count: Size) {
  var edges = List.filled_by(node_count - 1, node => same(node, node + 1, 1))
  edges.push(must_differ(0, node_count - 1))
  timed("ring", node_count, edges, found => {
    found.cost == 1 and found.loops[0].nodes.size == node_count
  })
}

fn long_contradiction(node_count: Size) {
  var edges = List.filled_by(node_count - 1, node => must_be_same(node, node + 1))
  edges.push(must_differ(0, node_count - 1))
  _ = cluster(node_count, edges) catch problem {
    if problem is :contradiction(shown) and shown.nodes.size == node_count { return }
    fail problem
  }

  fail WrongAnswer { shape: "long contradiction" }
}

fn main() {
  node_count = match Env.args() {
    [count] => count.to_int() else panic("the argument is a number of nodes")
    else => 50_000
  }

  duplicates(node_count)
  star(node_count)
  ring(node_count)
  long_contradiction(node_count)
  noise(node_count)
}
