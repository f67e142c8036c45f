# evidence: groups from mixed evidence
A duplicate finder often concludes that A matches B and B matches C, while A clearly differs from C. This Stet package takes such weighted judgments, plus any that are absolute, and looks for the groups that contradict the least weight. It chooses the number of groups itself, and lists the evidence that it had to overrule.

Add it to your project with `stet add PATH_TO_THIS_FOLDER local/evidence`.

```stet
import local/evidence { cluster, different, must_be_same, same }

fn main() {
  // Nodes are numbered from 0, so use the positions of your records.
  edges = [same(0, 1, 90), same(1, 2, 40), different(0, 2, 70), must_be_same(2, 3)]
  found = cluster(5, edges)

  Console.print("{found.groups}")  // [[0, 1], [2, 3], [4]]
  Console.print("{found.overruled} cost {found.cost}")  // [1] cost 40
  for shown in found.loops {
    Console.print("edge {shown.edge} against {shown.chain}")  // edge 1 against [0, 2]
  }
}
```

demo/main.stet is a longer example, which turns a matcher's scores into edges and prints the loops for a person to read.

## Using it
| Edge | What it says |
|-|-|
| `same(a, b, weight)` | Parting a and b costs `weight`. |
| `different(a, b, weight)` | Grouping a and b costs `weight`. |
| `must_be_same(a, b)` | They're never parted. |
| `must_differ(a, b)` | They're never grouped. |

Weights are whole numbers from 0 up, so scale fractional scores first. A negative weight panics, so check one from outside with `Weight.of(n)`. Edges have no direction, and several between the same nodes add up.

`cluster(node_count, edges, max_loops: 100)` returns these fields. They name an edge by its position in `edges`. It panics if `node_count` isn't from 0 to 2^32, or `max_loops` from 0 to 2^56.

| Field | What it holds |
|-|-|
| `groups` | Each group's nodes in ascending order, with the groups in the order of their lowest nodes. |
| `group_of` | For each node, the position of its group. |
| `overruled` | The edges that the groups contradict, in ascending order. |
| `cost` | Their total weight. |
| `loops` | A loop for each of the `max_loops` heaviest overruled edges, heaviest first. Pass `edges.size` for all of them. |

A loop has exactly one edge that says "different", so its edges can't all be right. `edge` is the overruled one, `chain` is the shortest run of upheld edges from its a to its b that says the opposite, and `nodes` has the nodes along that chain.

| Failure | When |
|-|-|
| `:contradiction(shown)` | The absolutes can't all hold. `shown.edge` is a `must_differ`, and `shown.chain` has the `must_be_same` edges that tie its ends together. |
| `:unknown_node(at)` | The edge at that position has an end outside `0..node_count`. |
| `:too_heavy` | The weights add up to more than an Int holds. |

## How it searches
Nodes that must be the same are treated as one. The search keeps merging the two groups that are drawn together most strongly. Then it moves nodes, splits any group that has come apart and joins groups again, until none of that helps. Nodes with few edges are tried first, so a record with an edge to every other isn't read again after each move. If the rounds go on, small groups next to a move are split and joined on the spot.

The cheapest grouping is NP-hard to find, so this one may cost more. On 200 random graphs of seven nodes, it was the cheapest in 193.

On one core, 100,000 records with 500,000 judgments took about a second. A million with five million took about 17 s, or 50 s when the judgments were pure noise, and under 1.5 GB. Even a node with no edges takes about 65 bytes, so don't use sparse ids as node numbers.

Two things can take time that grows much faster than the input:
- There's no bound on the number of moves or rounds. In a long row of nodes whose weights rise steadily, every group can creep along the whole row. One of 40,000 nodes took about 10 s.
- Each loop may search all of its one or two groups, so asking for every loop of a huge group is slow. All 9,000 loops of a group of 20,000 nodes took about 10 s.

## What's proved
These hold for every call whose weights, `node_count` and `max_loops` are in the ranges above. The claims are on `cluster`, in the terms of src/rules.stet, and in proved.stet.
- A call ends and doesn't panic.
- No result violates an absolute judgment.
- If your edges are in range and not too heavy, you get groups whenever any groups could keep your absolutes. Otherwise you're refused for a contradiction, with a real chain of them that can't all hold.
- Edges that are out of range or too heavy are always refused, ahead of any contradiction, and the reason that's given is true.
- Every node is in exactly one group, and `groups` and `group_of` agree. No group is empty, and they come in the order above. Each group is connected by "same" edges.
- `overruled` has exactly the edges that the groups contradict, and `cost` is exactly their weight.
- Moving any one node, to another group or a new one, either violates an absolute judgment or doesn't lower the cost. The same goes for moving a node with all that must be the same as it, and for joining any two groups.
- Each loop is an overruled edge and an unbroken chain of upheld edges between its ends. Exactly one of its edges says "different" and none has weight 0, so no groups at all could uphold the whole loop.
- There are as many loops as you asked for, or one for each overruled edge if that's fewer. They're those of the heaviest overruled edges, heaviest first, once each.

The proofs say nothing of how long a call takes, and suppose that memory doesn't run out. They rely on the claims of Stet's std and `graph`, among them an unproved one that a sort only asks for the keys of its own items. A project that imports the package proves many of them again in its own `stet prove`, and slow/importer.sh checks that it can.

**Only tested,** against a plain model and by examples:
- Each chain is the shortest, and visits no node twice. A refusal shows the first `must_differ` that can't hold.
- `max_loops` changes nothing but the loops.
- `same`, `different`, `must_be_same` and `must_differ` make the edges that they name, and a failure prints as it should.
- How near the cost comes to the cheapest.
- Speed. test/large.stet fails if a large graph is slow, in any of several shapes and with its nodes numbered either way. It also draws repeating rows, and small groups whose loops are all asked for.
