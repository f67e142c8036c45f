# Reviews

## 2027-01-08, of 94df617: no bug found
I called the package from a separate project, and tried:
- 40,000 random inputs of up to 60 nodes, as plain calls and as reruns with and without masters, against a model written in Python. They had many ties, weights of 0, edges from a node to itself, and weights and ids near the largest Int. Costs, shortest chains, refusals, islands, ids, successors and results fed back all agreed.
- No nodes, the edges of the limits on weight and `next_id`, and masters that clash by group and by id at once.
- Times for grids, trees, hubs, complete graphs and planted groups, up to a million nodes, and for 5,000 repeating rows. Reruns began from earlier groups that fit, and from ones that didn't. Only rows with rising weights were slow.
- Four histories of 300 verdicts each on 10,000 records. A verdict usually changed one record's id, and at most 37.
- `stet prove` and `stet prove deps` in the importing project, which both pass.

### For the owner to decide
The rules allow all of these, but each could hurt a user.

1. **A verdict can push out one record, and leave two things merged.** Take `same` of weight 90 on each pair of 0, 1, 2 and each pair of 3, 4, 5, one false match `same(0, 3, 95)`, and `must_differ(1, 5)`. The cheapest groups are [0, 1, 2], [3, 4, 5], at cost 95. A plain call gives [0, 1, 2, 3, 4], [5], at cost 180, and so does a rerun from one group. With two sets of 50 it gives groups of 99 and 1, at cost 4,410 against 95. For sets of 3 to 50 it missed the cheapest in about half of the random tries where the false match was the heaviest edge, and in 0 to 16% where it weighed like the rest. Should the search also try cutting a group in two?
2. **A rerun can undo right groups because of a gain elsewhere on their island.** Take the edges above, and the same again on nodes 6 to 11, with 900 for 90 and 10 for 95. Earlier ids are 0, 0, 0, 1, 1, 1, 2, 2, 2, 2, 2, 3, and next is 4. The rerun mends 6 to 11, leaves 0 to 5 alone, and costs 105. Now add `different(2, 8, 1)`, which those groups uphold. Nodes 3 and 4 move to id 0, and the cost is 190. README.md spoke only of ties falling another way, but this is strictly worse. Should a rerun take the plain call's groups for just the part of an island where they help?
3. **Rows with rising weights take minutes,** a little past the size that README.md quotes. The owner has settled that there's no limit on work, so these are just figures, taken with the other cores busy.
   - For 200,000 nodes with `same(a, a + 1, a + 1)` and `must_differ(a, a + 5)`, a plain call took 0.2 s. A rerun from earlier ids `node / 3` took 273 s, for the same cost.
   - A plain call took 192 s for n = 100,000 nodes, and 11 s for 40,000. Node a has scores of -5, 2, 7, 0, 9, -9 and 7, each times n + a, with its next seven nodes, where a negative one says "different". The last node has a `different` of weight 1 with every other. The nodes are then numbered in reverse.

## 2027-01-08, of 20dce8c: one bug, in speed, and no wrong answer
I looked where the review above didn't, again from a separate project:
- 300 reruns of 257 to 300,000 nodes, with huge and patterned ids and up to two masters for each node, against a model of the rules on ids. Each was fed back with its masters shuffled. All agreed.
- Results fed back with the edges reordered, the nodes renumbered, or other islands' edges removed.
- Times for rival hubs, huge sets of `must_be_same` nodes, 1,000 nodes that must all differ, and the default 100 loops in a group of a million. None was slow.
- One small pattern repeated around one or two records that have edges to every copy. None of 70,000 random patterns was slow, but a directed search found the bug below.
- The text of each failure, and a caller written before masters were added.

### Bug: a repeated pattern with small fixed weights takes minutes
Below, `a-b w` is `same(a, b, w)`, or `different(a, b, -w)` if w is negative.

**A plain call.** There are 2 + 5K nodes. The first edge is `same(0, 1, 8)`. Then for each k in `0..K` come these, with 5k added to every node but 0 and 1:

    3-2 -7, 4-2 -1, 4-3 3, 5-2 6, 5-3 3, 5-4 6, 6-2 -4, 6-4 5, 6-5 3,
    0-2 -4, 0-3 -5, 0-4 7, 0-5 6, 1-2 -9, 1-3 -9, 1-4 -9, 1-5 -9, 1-6 -9

**A rerun whose plain call is quick.** There are 2 + 4K nodes. The first edge is `same(0, 1, 1)`, and then come these, with 4k added in the same way:

    2-3 7, 3-4 6, 2-5 7, 2-4 -9, 3-5 -9,
    0-2 4, 0-3 -2, 0-5 -8, 1-2 -9, 1-3 -9, 1-4 -9, 1-5 -9

The earlier ids and `next_id` are those that a first run returns without the second line's edges.

| K | First input | Without its edge 0-1 | Second input | Its plain call |
|-|-|-|-|-|
| 2,500 | 3.8 s | 0.03 s | 2.5 s | 0.01 s |
| 5,000 | 17 s | 0.08 s | 11 s | 0.03 s |
| 10,000 | 64 s | 0.13 s | 42 s | 0.08 s |
| 20,000 | 227 s | 0.37 s | 182 s | 0.13 s |

So twice the input takes about four times as long. At K = 5,000 the first input was about as slow with `max_loops: 0`, with its nodes and edges shuffled, or with each weight multiplied by 10 and changed by up to 1.

**The right behavior** is to take about a second, as README.md gives for 100,000 records with more edges than these, or else to warn of such graphs. NOTES.md sets no limit on work, but says that README.md has to warn of the graphs that are slow. README.md says that moves aren't bounded, but names only rows with rising weights, and says that "a record with an edge to every other isn't read again after each move". These graphs aren't rows, and their weights are 1 to 9. They're built on purpose, so I'd expect them to be rare in real data.

### For the owner to decide
1. **A retired master's id can lead to an account that it didn't merge with.** Take `same(0, 1, 9)`, `same(2, 3, 9)` and `same(3, 4, 9)`, earlier ids 1, 2, 2, 2, 3, next 4, and masters 0, 1, 4. Master 1 goes from id 2 to id 1, but id 2 is retired with successor 3, where its two stray duplicates went. A system that follows successors would bill the wrong account. The ticket says that successors are "as today". Should a successor follow the master too?
2. **The same edges in another order can change ids.** Take eight nodes, and 0-1 4, 0-3 4, 0-4 -3, 0-6 5, 1-2 -4, 1-7 3, 2-4 5, 2-6 5, 3-6 -5, 3-7 -5. Feed a first run's result back with that list reversed. Nodes 3 and 7 change ids, id 2 is retired, and the cost falls from 9 to 8. On 20,000 nodes of pure noise, 5 tries in 10 changed 9 to 31 ids, and on planted duplicates none did. NOTES.md says that order can matter, but README.md says only that feeding back "the same edges" changes nothing, and a user may read them from a database in any order. Should it say "in the same order"?
3. **Some callers from before masters no longer compile.** A `match` on the three older cases of `IdProblem` runs with 51a5358, and now fails with `match-gap`. README.md warns of that, and the ticket asks for a new refusal, but it also says that calls already written still work. Is that exception acceptable?
