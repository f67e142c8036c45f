// Finds the duplicates among some customer records. A matcher has scored pairs of them from 0 to
// 100, and a clerk has settled two pairs for certain.

import evidence { Edge, Loop, different, must_be_same, must_differ, same }

const records: List<Text> = [
  "Jon Smith",
  "John Smith",
  "Joan Smith",
  "J. Smyth",
  "Ana Ruiz",
  "Anna Ruiz",
  "Ana Ruiz-Vega",
  "Li Wei",
]

// A score of 50 is no evidence either way, and the further one is from 50 the more it weighs.
fn scored(a: Int, b: Int, score: Int) -> Edge {
  if score >= 50 { same(a, b, score - 50) } else { different(a, b, 50 - score) }
}

fn describe(edge: Edge) -> Text {
  verdict = match edge.judgment {
    :same(weight) => "look the same ({weight})"
    :different(weight) => "look different ({weight})"
    :must_be_same => "are certainly the same"
    :must_differ => "are certainly different"
  }

  "{records[edge.a]} and {records[edge.b]} {verdict}"
}

fn print_loop(edges: [Edge], found: Loop) {
  Console.print("Overruled: {describe(edges[found.edge])}, but")
  for at in found.chain { Console.print("  {describe(edges[at])}") }
}

fn main() {
  edges = [
    scored(0, 1, 95),
    scored(1, 2, 70),
    scored(0, 3, 80),
    must_differ(0, 2),
    scored(4, 5, 90),
    must_be_same(4, 6),
    scored(5, 6, 40),
    scored(3, 7, 5),
  ]

  found = evidence.cluster(records.size, edges)
  for members in found.groups {
    Console.print("Group: {members.map(node => records[node]).join(", ")}")
  }

  Console.print("Cost: {found.cost}")
  for each_loop in found.loops { print_loop(edges, each_loop) }
}
