# Notes

## Open questions about the spec
None.

## Rules that must always hold
Rules 1 to 7 hold for a plain call and for a rerun. The rest are about a rerun.

1. My absolute judgments are never violated.
2. If my absolute judgments contradict each other, I'm refused, and shown a real chain of them that can't all hold. If they don't, I'm never told that they do.
3. The overruled edges are exactly those that the groups contradict, and the cost is exactly their weight.
4. I can't lower the cost by moving one node, unless the move breaks an absolute judgment.
5. Every node is in exactly one group.
6. Every loop that I'm asked to review is made of my own edges, and really is contradictory.
7. Every call ends, with groups or a refusal, and never panics.
8. My groups change only for a reason. An island leaves its start only to keep an absolute or to cost strictly less, and a rerun's result, fed back with the same edges in the same order, changes nothing.
9. My old mistakes don't stick: no island costs more than it does in a plain call on the same nodes and edges.
10. No two groups share an id, and each group's id is new or was held by one of its nodes.
11. The reported changes are exactly the differences between the ids that I gave and those that I got.
12. Naming masters never changes my groups, cost, overruled edges or loops.
13. A retired id that a master had leads to where the first such master is now.
14. A rerun never swaps some of my groups for dearer ones on the same records, unless an absolute judgment requires it. That is, on any set of nodes that's made of whole groups both in the start and in the answer, and inside which the start keeps the absolutes, the edges inside it cost no more than they did in the start.

The *start* is the earlier groups, each split into the pieces that its own "same" and "must be same" edges connect, with each new node alone. An *island* is a largest set of nodes connected by edges of any kind. An edge of weight 0 connects nothing.

## Other rules that a user would notice
- A permitted move is any move of one node, to another group or to a new one of its own, that breaks no absolute judgment.
- There's no limit on work. Every call runs until no move or join helps, and README.md has to warn that rows with rising weights can take minutes, and that other shapes may be slow too.
- A verdict between two sets of duplicates parts them at their false matches, in a plain call and in a rerun, however they're numbered. That has to hold for sets of 3 to 50 with 50 to 94 on each pair and one false match of 95, for sets of 5 to 50 with two, and for many such pairs on one island. README.md has to give the limit that remains.
- A small pattern that repeats around two records, as in test/large_hubs.stet, takes time roughly in step with its size.
- Loops are for the heaviest overruled edges, and each has the shortest chain of upheld edges that contradicts its edge.
- Weights are whole numbers, so that the cost is exact.
- An edge of weight 0 is no evidence. It's never overruled, and never in a loop. Adding one can still change how a tie is broken.
- An edge may have the same node at both ends. A `different` one is then always overruled, and a `must_differ` one is refused. Its loop has an empty chain.
- Groups whose evidence cancels out exactly aren't joined, and a node doesn't move for a tie.
- The same input always gives the same result. Numbering the nodes or ordering the edges another way may give other groups at another cost, even if no weights tie.
- Of several contradictions, the refusal shows the first `must_differ` edge, with its shortest chain. An unknown node or too much weight is reported before any contradiction.
- Loops of equally heavy edges come in the order of those edges.
- There can be at most 2^32 nodes.
- A rerun in which every node is new has the plain call's groups.
- An island that has to leave its start is mended and improved from there. It only gets the plain call's groups if those cost strictly less than that, and even then gets its start's groups back where rule 14 asks for them.
- A group takes the earlier id of its first master in the list, however few of its nodes had it. A master that's a new node, or whose id another group has taken, is passed over. The other groups then share out the ids that are left.
- Where masters of two groups had one id, the first that decides its group's id keeps it.
- A master that isn't a node is refused, after the three refusals about ids and before the plain call's. A caller who lists every refusal has to list that one too, even with no masters.
- A next unused id that leaves no room for an id for each node is refused, even if a rerun returned it.
