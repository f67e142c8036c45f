# Reviews

## 2027-01-08, of 94df617: no bug found
I called the package from a separate project, and tried:
- 40,000 random inputs of up to 60 nodes, as plain calls and as reruns with and without masters, against a model written in Python. They had many ties, weights of 0, edges from a node to itself, and weights and ids near the largest Int. Costs, shortest chains, refusals, islands, ids, successors and results fed back all agreed.
- No nodes, the edges of the limits on weight and `next_id`, and masters that clash by group and by id at once.
- Times for grids, trees, hubs, complete graphs and planted groups, up to a million nodes, and for 5,000 repeating rows. Reruns began from earlier groups that fit, and from ones that didn't. Only rows with rising weights were slow.
- Four histories of 300 verdicts each on 10,000 records. A verdict usually changed one record's id, and at most 37.
- `stet prove` and `stet prove deps` in the importing project, which both pass.

### For the owner to decide
The rules allow all of these, but each could hurt a user.

1. **A verdict can push out one record, and leave two things merged.** Take `same` of weight 90 on each pair of 0, 1, 2 and each pair of 3, 4, 5, one false match `same(0, 3, 95)`, and `must_differ(1, 5)`. The cheapest groups are [0, 1, 2], [3, 4, 5], at cost 95. A plain call gives [0, 1, 2, 3, 4], [5], at cost 180, and so does a rerun from one group. With two sets of 50 it gives groups of 99 and 1, at cost 4,410 against 95. For sets of 3 to 50 it missed the cheapest in about half of the random tries where the false match was the heaviest edge, and in 0 to 16% where it weighed like the rest. Should the search also try cutting a group in two?
2. **A rerun can undo right groups because of a gain elsewhere on their island.** Take the edges above, and the same again on nodes 6 to 11, with 900 for 90 and 10 for 95. Earlier ids are 0, 0, 0, 1, 1, 1, 2, 2, 2, 2, 2, 3, and next is 4. The rerun mends 6 to 11, leaves 0 to 5 alone, and costs 105. Now add `different(2, 8, 1)`, which those groups uphold. Nodes 3 and 4 move to id 0, and the cost is 190. README.md spoke only of ties falling another way, but this is strictly worse. Should a rerun take the plain call's groups for just the part of an island where they help?
3. **Rows with rising weights take minutes,** a little past the size that README.md quotes. The owner has settled that there's no limit on work, so these are just figures, taken with the other cores busy.
   - For 200,000 nodes with `same(a, a + 1, a + 1)` and `must_differ(a, a + 5)`, a plain call took 0.2 s. A rerun from earlier ids `node / 3` took 273 s, for the same cost.
   - A plain call took 192 s for n = 100,000 nodes, and 11 s for 40,000. Node a has scores of -5, 2, 7, 0, 9, -9 and 7, each times n + a, with its next seven nodes, where a negative one says "different". The last node has a `different` of weight 1 with every other. The nodes are then numbered in reverse.
