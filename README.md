# evidence: groups from mixed evidence
A duplicate finder often concludes that A matches B and B matches C, while A clearly differs from C. This Stet package takes such weighted judgments, plus any that are absolute, and looks for the groups that contradict the least weight. It chooses the number of groups itself, and lists the evidence that it had to overrule.

Add it to your project with `stet add PATH_TO_THIS_FOLDER local/evidence`.

```stet
import local/evidence { cluster, different, must_be_same, same }

fn main() {
  // Nodes are numbered from 0, so use the positions of your records.
  edges = [same(0, 1, 90), same(1, 2, 40), different(0, 2, 70), must_be_same(2, 3)]
  found = cluster(5, edges)

  Console.print("{found.groups}")  // [[0, 1], [2, 3], [4]]
  Console.print("{found.overruled} cost {found.cost}")  // [1] cost 40
  for shown in found.loops {
    Console.print("edge {shown.edge} against {shown.chain}")  // edge 1 against [0, 2]
  }
}
```

demo/main.stet is a longer example, which turns a matcher's scores into edges and prints the loops for a person to read.

## Using it
| Edge | What it says |
|-|-|
| `same(a, b, weight)` | Parting a and b costs `weight`. |
| `different(a, b, weight)` | Grouping a and b costs `weight`. |
| `must_be_same(a, b)` | They're never parted. |
| `must_differ(a, b)` | They're never grouped. |

Weights are whole numbers from 0 up, so scale fractional scores first. A negative weight panics, so check one from outside with `Weight.of(n)`. Edges have no direction, and several between the same nodes add up.

`cluster(node_count, edges, max_loops: 100)` returns these fields. They name an edge by its position in `edges`. It panics if `node_count` isn't from 0 to 2^32, or `max_loops` from 0 to 2^56.

| Field | What it holds |
|-|-|
| `groups` | Each group's nodes in ascending order, with the groups in the order of their lowest nodes. |
| `group_of` | For each node, the position of its group. |
| `overruled` | The edges that the groups contradict, in ascending order. |
| `cost` | Their total weight. |
| `loops` | A loop for each of the `max_loops` heaviest overruled edges, heaviest first. Pass `edges.size` for all of them. |

A loop has exactly one edge that says "different", so its edges can't all be right. `edge` is the overruled one, `chain` is the shortest run of upheld edges from its a to its b that says the opposite, and `nodes` has the nodes along that chain.

| Failure | When |
|-|-|
| `:contradiction(shown)` | The absolutes can't all hold. `shown.edge` is a `must_differ`, and `shown.chain` has the `must_be_same` edges that tie its ends together. |
| `:unknown_node(at)` | The edge at that position has an end outside `0..node_count`. |
| `:too_heavy` | The weights add up to more than an Int holds. |

## Running it again
A group's position in `groups` can change whenever a record or a verdict arrives. If you store each record's group, use `recluster`. It starts from your earlier groups, gives each group an id that lasts, and says what changed.

```stet
import local/evidence { Edge, must_differ, recluster, same }

fn main() {
  // In a first run no node has an id, and the next unused id is 0.
  var edges: List<Edge> = [same(0, 1, 90), same(1, 2, 40), same(3, 4, 50)]
  first = recluster(6, edges, List.filled(6, none), 0)
  Console.print("{first.clustering.groups}")  // [[0, 1, 2], [3, 4], [5]]
  Console.print("ids {first.ids}, next {first.next_id}")  // ids [0, 1, 2], next 3

  // Store each node's id, and next_id. Then a verdict arrives, and a new record, 6.
  edges.extend([must_differ(0, 2), same(4, 6, 30), same(5, 6, 30)])
  second = recluster(7, edges, first.node_ids() + [none], first.next_id)
  Console.print("{second.clustering.groups}")  // [[0, 1], [2], [3, 4, 5, 6]]
  Console.print("ids {second.ids}, created {second.created}")  // ids [0, 3, 1], created [3]

  moves = second.changed.map(change => "node {change.node}: {change.from} to {change.to}")
  Console.print(moves.join(", "))  // node 2: 0 to 3, node 5: 2 to 1
  for gone in second.retired {
    Console.print("id {gone.id} is now {gone.successor}")  // id 2 is now 1
  }
}
```

`recluster(node_count, edges, earlier, next_id, max_loops: 100, masters: [])` takes each node's earlier id, or none for a new node, and the next unused id. Ids are whole numbers from 0, and may be huge and sparse. Pass all of your edges, old and new. Earlier ids aren't evidence, and never count in the cost or the loops.

| Field | What it holds |
|-|-|
| `clustering` | All that `cluster` returns, with the same promises. |
| `ids` | Each group's id. The method `node_ids()` gives each node's, as the next rerun takes them. |
| `next_id` | The next unused id, to pass to the next rerun. |
| `changed` | Each `node` that had an id and now has another, with both ids as `from` and `to`, in node order. |
| `created` | The new ids, in ascending order. |
| `retired` | Each `id` that some node had and no group took, in ascending order. If a master had it, its `successor` is the id that the first such master has now. Otherwise it's the id of the group that has most of its nodes, or on a tie of the one listed first. |

**An id isn't reported if all of its records were deleted.** No node has it then, so the rerun never sees it. Retire it yourself when you delete its last record.

**Sort edges that you read from a database.** A result that's fed back with the same edges in the same order changes nothing. In another order the search may find cheaper groups, and then ids change though the evidence didn't. So sort them by something that's fixed and unique, such as their primary key.

**Groups.** The *start* is the earlier groups, each split into the pieces that its own `same` and `must_be_same` edges connect, with each new node alone. An *island* is a largest set of nodes connected by edges of any kind. An edge of weight 0 connects nothing. Where an island's start keeps the absolutes, its groups stay as they started, unless the new ones cost strictly less on that island. No island costs more than it does in `cluster`. When an island does change, ties elsewhere on it may fall another way, but none of its groups are swapped for dearer ones on the same nodes, unless an absolute requires it.

**Ids.** Any masters go first, as described below. Then every pair of an earlier id and a group that share nodes is taken in turn: most shared nodes first, then the lower id, then the group that's listed first. The group takes the id if neither is taken yet. The remaining groups, in order, get new ids, counting up from `next_id`.

These failures are an `IdProblem`. They're checked in this order, and then those of `cluster` are.

| Failure | When |
|-|-|
| `:wrong_entry_count` | `earlier` doesn't have exactly one entry for each node. |
| `:bad_next_id` | `next_id` is negative, or adding `node_count` to it passes 2^63 - 1. |
| `:bad_earlier_id(node)` | That node is the first whose id is negative, or isn't below `next_id`. |
| `:unknown_master(number)` | That number is the first in `masters` that's outside `0..node_count`. |

### Master records
An id usually goes with most of its nodes. If other systems know some records by their group's id, such as the accounts that you bill, list those nodes in `masters`, most important first. Their ids then follow them.

```stet
import local/evidence { must_differ, recluster, same }

fn main() {
  // All three records had id 7. A verdict now parts the account, 2, from two stray duplicates.
  edges = [same(0, 1, 90), same(1, 2, 40), must_differ(0, 2)]
  by_majority = recluster(3, edges, [7, 7, 7], 10)
  Console.print("{by_majority.clustering.groups} ids {by_majority.ids}")  // [[0, 1], [2]] ids [7, 10]

  by_master = recluster(3, edges, [7, 7, 7], 10, masters: [2])
  Console.print("{by_master.clustering.groups} ids {by_master.ids}")  // [[0, 1], [2]] ids [10, 7]
}
```

- A group that has a master takes that master's earlier id, however few of its nodes had it.
- If a group has several masters, the first in the list decides. The others' ids are left for other groups.
- A master that's a new node is passed over. Listing a node again changes nothing.
- **Two groups never share an id.** If masters that had one id are now apart, the first that decides its group's id keeps it. The others are passed over, like new nodes.
- If a master's id is retired, its successor is the id that the master has now, wherever its other nodes went. If several masters had it, the first in the list decides.

Masters never change `clustering`. Changes, created ids and retired ids are reported in the same way with or without them. A call with no masters never fails with `:unknown_master`, but a `match` that lists every case of `IdProblem` needs an arm for it.

## How it searches
Nodes that must be the same are treated as one. The search keeps merging the two groups that are drawn together most strongly. Then it moves nodes, splits any group that has come apart and joins groups again, until none of that helps. Nodes with few edges are tried first, so a record with an edge to every other isn't read again after each move. If such a record keeps moving itself, groups are joined before its neighbors follow, so that it needn't visit them one at a time. If the rounds go on, small groups next to a move are split and joined on the spot.

A strong false match between two sets of duplicates is merged first, so a `must_differ` between them may at first push out just one record. The search therefore also looks at the groups that a `must_differ` keeps apart. There it finds the sets whose matches are borne out by their nodes' other matches, puts back together any that was cut, and keeps the result where it's cheaper.

A rerun searches twice: once like that, and once from the start. For that second search, nodes that must be the same go to the group of the lowest of them, and a group with a `must_differ` inside it is broken up to be merged again. Each island gets the groups that came from its start, unless the plain search's are strictly cheaper. Last, any set of nodes on which the start's groups were permitted and cheaper gets them back, and the search goes on from there.

The cheapest grouping is NP-hard to find, so this one may cost more. On 200 random graphs of seven nodes, it was the cheapest in 193.

**A verdict can still leave two things merged.** It does part two sets of duplicates that have a match of 50 to 94 on each of their pairs, if they have 3 to 50 nodes and one false match of 95, or 5 to 50 nodes and two. That holds in a plain call and in a rerun, however the nodes are numbered, and for many such pairs on one island. Beyond cases like those it may push out just one record, at many times the cheapest cost. That's likeliest if:
- one record has many false matches
- few of a set's pairs have a match, as in a chain or a ring of records
- a set's matches with other nodes, apart from the heaviest, weigh as much as its own
- a set also has a `must_differ` inside it
- the verdict is a heavy `different`, and not a `must_differ`.

If that happens, remove the false match, which the loops will usually show.

On one core, 100,000 records with 500,000 judgments took about a second. A million with five million took about 17 s, or 50 s when the judgments were pure noise, and under 1.5 GB. Even a node with no edges takes about 65 bytes, so don't use sparse ids as node numbers. A rerun usually takes about twice as long as a plain call, and up to about three times if there are few edges. Verdicts that part groups can make either call take up to about twice as long, if they're many or their groups are huge. Masters add little to that. The most that was measured is 40%, with every node a master and no edges.

There's no limit on work, and some calls take time that grows much faster than the input:
- There's no bound on the number of moves or rounds. In a long row of nodes whose weights rise steadily, every group can creep along the whole row. Such a row can take minutes: one of 40,000 nodes took about 10 s, and one of 100,000 about three minutes. Earlier groups that don't fit the row can set that off in a rerun, even where a plain call is quick.
- Other shapes may be slow too, even with small weights. Of rows that repeat a random pattern of edges, verdicts and earlier groups, about one in 20,000 took quadratic time in a rerun.
- Each loop may search all of its one or two groups, so asking for every loop of a huge group is slow. All 9,000 loops of a group of 20,000 nodes took about 10 s.

## What's proved
These hold for every call whose weights, `node_count` and `max_loops` are in the ranges above. The claims are on `cluster` and `recluster`, in the terms of src/rules.stet, and in proved.stet.
- A call ends and doesn't panic.
- No result violates an absolute judgment.
- If your edges are in range and not too heavy, you get groups whenever any groups could keep your absolutes. Otherwise you're refused for a contradiction, with a real chain of them that can't all hold.
- Edges that are out of range or too heavy are always refused, ahead of any contradiction, and the reason that's given is true.
- Every node is in exactly one group, and `groups` and `group_of` agree. No group is empty, and they come in the order above. Each group is connected by `same` and `must_be_same` edges.
- `overruled` has exactly the edges that the groups contradict, and `cost` is exactly their weight. An edge of weight 0 is never overruled.
- Moving any one node, to another group or a new one, either violates an absolute judgment or doesn't lower the cost. The same goes for moving a node with all that must be the same as it, and for joining any two groups.
- Each loop is an overruled edge and an unbroken chain of upheld edges between its ends. Exactly one of its edges says "different" and none has weight 0, so no groups at all could uphold the whole loop.
- There are as many loops as you asked for, or one for each overruled edge if that's fewer. They're those of the heaviest overruled edges, heaviest first, once each.

All of that holds for a rerun whose ids and masters aren't refused, and so do these:
- A rerun's ids and masters are refused exactly when the table above says, in that order and ahead of any other refusal.
- An island's groups only change from its start if the start violates an absolute judgment, or the new groups cost strictly less.
- No island costs more than it does in a plain call.
- Take any set of nodes that's made of whole groups both in the start and in the answer, and count the edges inside it. If the start keeps the absolutes there, the answer costs no more there than the start does.
- No two groups share an id. Each group's id is new or was held by one of its nodes, and is below the `next_id` that's returned.
- A master that had an id keeps it, with two exceptions. A master before it in the list may keep that same id, or may be in its group and keep another.
- Naming masters never changes the groups, the cost, the overruled edges or the loops.
- `changed`, `created` and `retired` have exactly the nodes and ids that they should, in order. New ids count up from your `next_id` with no gaps. A successor is now the id of one of the retired id's nodes. If any master had that id, it's the id of the first that did.

The proofs say nothing of how long a call takes, and suppose that memory doesn't run out. They rely on the claims of Stet's std and `graph`, among them an unproved one that a sort only asks for the keys of its own items. A project that imports the package proves many of them again in its own `stet prove`, and slow/importer.sh checks that it can.

**Only tested,** against a plain model and by examples:
- Each chain is the shortest, and visits no node twice. A refusal shows the first `must_differ` that can't hold.
- A rerun's result, fed back with the same edges in the same order, changes nothing. A first run has the plain call's groups.
- A group with no master to decide gets its id as **Ids** says above. The proofs alone would let it get a new id, even if nothing had changed.
- Listing a master again changes nothing. A retired id that no master had leads to the group with the most of its nodes.
- `node_ids()` gives each node its group's id.
- `max_loops` changes nothing but the loops.
- `same`, `different`, `must_be_same` and `must_differ` make the edges that they name, and a failure prints as it should.
- How near the cost comes to the cheapest, on small graphs. It can be many times the cheapest.
- That a verdict parts two sets of duplicates at their false matches, within the limits above.
- Speed. test/large.stet fails if a large graph is slow, in any of several shapes and with its nodes numbered either way. It also draws repeating rows, and small groups whose loops are all asked for. test/large_hubs.stet does the same for small patterns that repeat around two records. test/large_reruns.stet fails if a large rerun takes four times as long as a plain call, or twice as long with masters as without.
