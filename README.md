# evidence: groups from mixed evidence
A duplicate finder often concludes that A matches B and B matches C, while A clearly differs from C. This Stet package takes such weighted judgments, plus any that are absolute, and looks for the groups that contradict the least weight. It chooses the number of groups itself, and lists the evidence that it had to overrule.

## Grouping records
Add the package to your project with `stet add PATH_TO_THIS_FOLDER local/evidence`. Each of your records is a *node*, and each judgment about two records is an *edge*. Save this example as src/main.stet, and run it with `stet run src/main.stet`.

```stet
import local/evidence { cluster, different, must_be_same, same }

fn main() {
  // Nodes are numbered from 0, so use the positions of your records.
  edges = [same(0, 1, 90), same(1, 2, 40), different(0, 2, 70), must_be_same(2, 3)]
  found = cluster(5, edges)

  Console.print("{found.groups}")  // [[0, 1], [2, 3], [4]]
  Console.print("{found.overruled} cost {found.cost}")  // [1] cost 40
  for shown in found.loops {
    Console.print("edge {shown.edge} against {shown.chain}")  // edge 1 against [0, 2]
  }
}
```

demo/main.stet is a longer example, which turns a matcher's scores into edges.

| Edge | What it says |
|-|-|
| `same(a, b, weight)` | Parting a and b costs `weight`. This is called a *match*. |
| `different(a, b, weight)` | Grouping a and b costs `weight`. |
| `must_be_same(a, b)` | They're never parted. |
| `must_differ(a, b)` | They're never grouped. This is called a *verdict*, as when a person has ruled that two records differ. |

The last two are the *absolute* judgments. Edges have no direction, and several between the same nodes add up. Weights are whole numbers from 0 up, so scale fractional scores first. A negative weight panics, so check one from outside with `Weight.of(n)`. An edge of weight 0 is no evidence: it connects nothing, is never overruled, and is never in a loop.

`cluster(node_count, edges, max_loops: 100)` returns these fields, which name an edge by its position in `edges`. It panics if `node_count` isn't from 0 to 2^32, or `max_loops` from 0 to 2^56.

| Field | What it holds |
|-|-|
| `groups` | Each group's nodes in ascending order, with the groups in the order of their lowest nodes. |
| `group_of` | For each node, the position of its group. |
| `overruled` | The edges that the groups contradict, in ascending order. |
| `cost` | Their total weight. |
| `loops` | A loop for each of the `max_loops` heaviest overruled edges, heaviest first. Pass `edges.size` for all of them. |

A *loop* is a ring of edges for a person to review. Exactly one says "different", so they can't all be right. Its `edge` is the overruled one, `chain` is the shortest run of upheld edges from that edge's a to its b that says the opposite, and `nodes` has the nodes along the chain.

A call is refused in three cases. The first two are reported ahead of any contradiction.

| Failure | When |
|-|-|
| `:unknown_node(at)` | The edge at that position has an end outside `0..node_count`. |
| `:too_heavy` | The weights add up to more than an Int holds. |
| `:contradiction(shown)` | The absolutes can't all hold. `shown.edge` is the first `must_differ` that can't, and `shown.chain` is the shortest run of `must_be_same` edges that ties its ends together. |

## Running it again, with ids that last
A group's position in `groups` can change whenever a record or a judgment arrives. If you store each record's group, use `recluster`. It starts from your earlier groups, gives each group an id that lasts, and says what changed. Below, a call of `recluster` is a *rerun*, and a call of `cluster` is a *plain call*.

```stet
import local/evidence { Edge, must_differ, recluster, same }

fn main() {
  // In a first run no node has an id, and the next unused id is 0.
  var edges: List<Edge> = [same(0, 1, 90), same(1, 2, 40), same(3, 4, 50)]
  first = recluster(6, edges, List.filled(6, none), 0)
  Console.print("{first.clustering.groups}")  // [[0, 1, 2], [3, 4], [5]]
  Console.print("ids {first.ids}, next {first.next_id}")  // ids [0, 1, 2], next 3

  // Store each node's id, and next_id. Then a verdict arrives, and a new record, 6.
  edges.extend([must_differ(0, 2), same(4, 6, 30), same(5, 6, 30)])
  second = recluster(7, edges, first.node_ids() + [none], first.next_id)
  Console.print("{second.clustering.groups}")  // [[0, 1], [2], [3, 4, 5, 6]]
  Console.print("ids {second.ids}, created {second.created}")  // ids [0, 3, 1], created [3]

  moves = second.changed.map(change => "node {change.node}: {change.from} to {change.to}")
  Console.print(moves.join(", "))  // node 2: 0 to 3, node 5: 2 to 1
  for gone in second.retired {
    Console.print("id {gone.id} is now {gone.successor}")  // id 2 is now 1
  }
}
```

`recluster(node_count, edges, earlier, next_id, max_loops: 100, masters: [])` takes all of your edges, old and new. It also takes each node's earlier id, or none for a new node, and the next unused id. Ids are whole numbers from 0, and may be huge and sparse. They aren't evidence, and never count in the cost or the loops.

| Field | What it holds |
|-|-|
| `clustering` | All that `cluster` returns, with the same promises. |
| `ids` | Each group's id. The method `node_ids()` gives each node's, as the next rerun takes them. |
| `next_id` | The next unused id, to pass to the next rerun. |
| `changed` | Each `node` that had an id and now has another, with both ids as `from` and `to`, in node order. |
| `created` | The new ids, which count up from your `next_id` with no gaps. |
| `retired` | Each `id` that some node had and no group took, with its `successor`, in ascending order. |

**An id isn't reported if all of its records were deleted,** since the rerun never sees it. Retire it yourself when you delete its last record.

**Sort edges that you read from a database,** by something fixed and unique such as their primary key. A result that's fed back with the same edges in the same order changes nothing. In another order the search may find cheaper groups, and then ids change though the evidence didn't.

A rerun can also fail with an `IdProblem`. These are checked in this order, ahead of a plain call's failures.

| Failure | When |
|-|-|
| `:wrong_entry_count` | `earlier` doesn't have exactly one entry for each node. |
| `:bad_next_id` | `next_id` is negative, or adding `node_count` to it passes 2^63 - 1. |
| `:bad_earlier_id(node)` | That node is the first whose id is negative, or isn't below `next_id`. |
| `:unknown_master(number)` | That number is the first in `masters` that's outside `0..node_count`. A `match` on every case needs this arm, even if you name no masters. |

### Which groups change
A rerun's *start* is the earlier groups, each split into the pieces that its own `same` and `must_be_same` edges connect, with each new node alone. An *island* is a largest set of nodes connected by edges of any kind.

- An island keeps its start's groups, unless they violate an absolute or the new ones cost strictly less there.
- No island costs more than it does in a plain call.
- Groups are never swapped for dearer ones, unless an absolute requires it. That is, take any nodes that make up whole groups both in the start and in the answer. If the start keeps the absolutes among them, the edges among them cost no more than they did in the start.

An island that has to change is mended and improved from its start, and only gets the plain call's groups if those cost strictly less than that. When an island changes, ties elsewhere on it may fall another way.

### Which group gets an id
An id usually goes with most of its nodes. Every pair of an earlier id and a group that share nodes is taken in turn: most shared nodes first, then the lower id, then the group that's listed first. The group takes the id if neither is taken yet. The remaining groups, in order, get new ids. A retired id's successor is the id of the group that has most of its nodes, or on a tie of the one listed first.

If other systems know some records by their group's id, such as the accounts that you bill, list those nodes in `masters`, most important first. These *masters* go ahead of all of those pairs, so their ids follow them.

```stet
import local/evidence { must_differ, recluster, same }

fn main() {
  // All three records had id 7. A verdict now parts the account, 2, from two stray duplicates.
  edges = [same(0, 1, 90), same(1, 2, 40), must_differ(0, 2)]
  by_majority = recluster(3, edges, [7, 7, 7], 10)
  Console.print("{by_majority.clustering.groups} ids {by_majority.ids}")  // [[0, 1], [2]] ids [7, 10]

  by_master = recluster(3, edges, [7, 7, 7], 10, masters: [2])
  Console.print("{by_master.clustering.groups} ids {by_master.ids}")  // [[0, 1], [2]] ids [10, 7]
}
```

- A group takes the earlier id of its first master in the list, however few of its nodes had it. Its other masters' ids are left for other groups.
- A master is passed over if it's a new node, or if a master before it has taken its id for another group. Listing a node again changes nothing.
- If any master had a retired id, its successor is the id that the first such master has now, wherever its other nodes went.

## Limits
### The groups may not be the cheapest
The cheapest grouping is NP-hard to find. The search merges greedily, and then moves nodes and joins groups while that helps. On 200 random graphs of seven nodes it found the cheapest in 193, but its answer can cost many times the cheapest.

**A verdict can still leave two things merged.** Take two sets of duplicates with a match of 50 to 94 on each of their own pairs. A verdict does part them at their false matches if they have 3 to 50 nodes and one false match of 95, or 5 to 50 nodes and two. That holds in a plain call and in a rerun, however the nodes are numbered, and for many such pairs on one island. Beyond cases like those, it may push out just one record. That's likeliest in these cases:
- One record has many false matches.
- Few of a set's pairs have a match, as in a chain or a ring of records.
- A set's matches with other nodes, apart from the heaviest, weigh as much as its own.
- A set also has a verdict inside it.
- You gave a heavy `different` in place of a verdict.

If that happens, remove the false match, which the loops will usually show.

### Time and memory
| On one core | Time |
|-|-|
| 100,000 records with 500,000 judgments | About a second. |
| A million with five million | About 17 s, or 50 s if the judgments are pure noise, in under 1.5 GB. |
| A rerun | About twice a plain call's, and up to about three times with few edges. |
| Verdicts that part many groups, or huge ones | Up to about twice as long, in either call. |
| Masters | At most 40% longer in what was measured, with every node a master and no edges. |

Even a node with no edges takes about 65 bytes, so don't use sparse ids as node numbers.

**There's no limit on work,** and some calls take time that grows much faster than the input:
- A long row of nodes whose weights rise steadily can take minutes. One of 40,000 nodes took about 10 s, and one of 100,000 about three minutes. Earlier groups that don't fit the row can make a rerun that slow, even where a plain call is quick.
- Other shapes may be slow too, even with small weights. Of rows that repeat a random pattern of edges, verdicts and earlier groups, about one in 20,000 took quadratic time in a rerun.
- Asking for every loop of a huge group is slow. All 9,000 loops of a group of 20,000 nodes took about 10 s.

## What's proved
These hold for every plain call whose weights, `node_count` and `max_loops` are in the ranges above:
- The call ends and doesn't panic.
- No result violates an absolute judgment.
- Edges that are out of range or too heavy are always refused, for a true reason. With any other edges, you get groups whenever some groups could keep your absolutes, and otherwise a real chain of absolutes that can't all hold.
- Every node is in exactly one group, and `groups` and `group_of` agree. No group is empty, they come in the order above, and each is connected by `same` and `must_be_same` edges.
- `overruled` has exactly the edges that the groups contradict, and `cost` is exactly their weight.
- Moving one node, to another group or a new one, either violates an absolute or doesn't lower the cost. The same goes for moving a node with all that must be the same as it, and for joining two groups.
- `loops` has one loop for each edge that the table above says, in that order. Each is an overruled edge and an unbroken chain of upheld edges between its ends. Exactly one of its edges says "different" and none has weight 0, so no groups could uphold it all.

A rerun's ids and masters are refused exactly as their table says. If they aren't refused, all of the above holds, and so do these:
- The groups keep the three rules listed under "Which groups change".
- No two groups share an id. Each group's id is new or was held by one of its nodes, and is below the `next_id` that's returned.
- A master that had an id keeps it, unless a master before it in the list keeps that same id, or is in its group and keeps another.
- Naming masters never changes the groups, the cost, the overruled edges or the loops.
- `changed`, `created` and `retired` have exactly the nodes and ids that they should, in order. A successor is now the id of one of the retired id's nodes, and of the first master that had it if there is one.

The claims are on `cluster` and `recluster`, in the terms of src/rules.stet, and in proved.stet. They say nothing of how long a call takes, and suppose that memory doesn't run out. They rely on the claims of Stet's std and `graph`, among them an unproved one that a sort only asks for the keys of its own items. A project that imports the package proves many of them again in its own `stet prove`, and slow/importer.sh checks that it can.

## What's only tested
These are checked by examples and against slow, plain models:
- Each chain is the shortest, and visits no node twice. A refusal shows the first `must_differ` that can't hold.
- A rerun's result, fed back with the same edges in the same order, changes nothing. A rerun in which every node is new has the plain call's groups.
- Where no master decides, ids and successors go with the most nodes. The proofs alone would let such a group get a new id, even if nothing had changed.
- Listing a master again changes nothing, and `max_loops` changes nothing but the loops.
- The four functions that make edges, and `node_ids()`, do what they say. A failure prints as it should.
- The cost is usually the cheapest on small graphs, and a verdict parts two sets of duplicates within the limits above.

Speed is only tested too. The scripts in test/ fail if a large graph of any of several shapes is slow, or if a large rerun takes four times as long as a plain call, or twice as long with masters as without. `stet test --scripts` runs them with the other tests.
