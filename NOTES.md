# Notes

## Open questions about the spec
None.

## Rules that must always hold
Rules 1 to 7 hold for a plain call and for a rerun. The rest are about a rerun, and README.md says what its *start* and an *island* are.

1. My absolute judgments are never violated.
2. If my absolute judgments contradict each other, I'm refused, and shown a real chain of them that can't all hold. If they don't, I'm never told that they do.
3. The overruled edges are exactly those that the groups contradict, and the cost is exactly their weight.
4. I can't lower the cost by moving one node, to another group or to a new one of its own, unless the move breaks an absolute judgment.
5. Every node is in exactly one group.
6. Every loop that I'm asked to review is made of my own edges, and really is contradictory.
7. Every call ends, with groups or a refusal, and never panics.
8. My groups change only for a reason. An island leaves its start only to keep an absolute or to cost strictly less, and a rerun's result, fed back with the same edges in the same order, changes nothing.
9. My old mistakes don't stick: no island costs more than it does in a plain call on the same nodes and edges.
10. No two groups share an id, and each group's id is new or was held by one of its nodes.
11. The reported changes are exactly the differences between the ids that I gave and those that I got.
12. Naming masters never changes my groups, cost, overruled edges or loops.
13. A retired id that a master had leads to where the first such master is now.
14. A rerun never swaps some of my groups for dearer ones on the same records, unless an absolute judgment requires it. That is, on any set of nodes that's made of whole groups both in the start and in the answer, and inside which the start keeps the absolutes, the edges inside it cost no more than they did in the start.

## Other rules that a user would notice
- The same input always gives the same result. Numbering the nodes or ordering the edges another way may give other groups at another cost, even if no weights tie. Adding an edge of weight 0 can change how a tie is broken.
- Groups whose evidence cancels out exactly aren't joined, and a node doesn't move for a tie.
- An edge may have the same node at both ends. A `different` one is then overruled unless it weighs 0, and a `must_differ` one is refused. Its loop has an empty chain.
- Loops of equally heavy edges come in the order of those edges.
- A small pattern that repeats around two records, as in test/large_hubs.stet, takes time roughly in step with its size.
- A rerun can return a next unused id so near the largest Int that the next rerun refuses it.
