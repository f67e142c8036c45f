# Notes

## Open questions about the spec
- **What is a "permitted" move?** Here it's any move of one node, to another group or to a new one of its own, that breaks no absolute judgment.
- **Does "on completion" mean that a search can be stopped early?** Here it can't. Every call runs until no move or join helps, which takes quadratic time on some graphs (README.md has one). The alternative is a limit on work, with a result that says it was cut short. That would keep the absolutes and the exact cost, but not rule 4. A caller with untrusted input would want it.
- **Which loops are "worth a person's review"?** Here it's one for each of the heaviest overruled edges: the shortest chain of upheld edges that contradicts it. Finding the shortest is slow for every loop of a huge group. The alternative is chains that are quicker to find and longer to read.
- **Can weights be fractions?** Here they're whole numbers, so that the cost is exact. A caller scales its scores.

## Rules that must always hold
1. My absolute judgments are never violated.
2. If my absolute judgments contradict each other, I'm refused, and shown a real chain of them that can't all hold. If they don't, I'm never told that they do.
3. The overruled edges are exactly those that the groups contradict, and the cost is exactly their weight.
4. I can't lower the cost by moving one node, unless the move breaks an absolute judgment.
5. Every node is in exactly one group.
6. Every loop that I'm asked to review is made of my own edges, and really is contradictory.
7. Every call ends, with groups or a refusal, and never panics.

## Other rules that a user would notice
- An edge of weight 0 is no evidence. It's never overruled, and never in a loop. Adding one can still change how a tie is broken.
- An edge may have the same node at both ends. A `different` one is then always overruled, and a `must_differ` one is refused. Its loop has an empty chain.
- Groups whose evidence cancels out exactly aren't joined, and a node doesn't move for a tie.
- The same input always gives the same result. Numbering the nodes or ordering the edges another way may give other groups at another cost, even if no weights tie.
- Of several contradictions, the refusal shows the first `must_differ` edge, with its shortest chain. An unknown node or too much weight is reported before any contradiction.
- Loops of equally heavy edges come in the order of those edges.
- There can be at most 2^32 nodes.
