# Notes

## Open questions about the spec
- **What is a "permitted" move?** Here it's any move of one node, to another group or to a new one of its own, that breaks no absolute judgment.
- **Does "on completion" mean that a search can be stopped early?** Here it can't. Every call runs until no move or join helps.
- **Which loops are "worth a person's review"?** Here it's one for each of the heaviest overruled edges: the shortest chain of upheld edges that contradicts it.
- **Can weights be fractions?** Here they're whole numbers, so that the cost is exact. A caller scales its scores.

## Rules that must always hold
1. My absolute judgments are never violated.
2. If my absolute judgments contradict each other, I'm refused, and shown a real chain of them that can't all hold. If they don't, I'm never told that they do.
3. The overruled edges are exactly those that the groups contradict, and the cost is exactly their weight.
4. I can't lower the cost by moving one node, unless the move breaks an absolute judgment.
5. Every node is in exactly one group.
6. Every loop that I'm asked to review is made of my own edges, and really is contradictory.
