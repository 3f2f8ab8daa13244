# Notes

## Open questions about the spec
- **What is a budget measured in?** The spec doesn't say. Here it's steps of work and not time, so that the same call gives the same answer on every machine.
- **What if the protected nodes hold an odd loop by themselves?** Then no answer exists, and the caller gets that loop.
- **May an edge join a node to itself?** Here it may. It's an odd loop of one edge, so that node has to be set aside.
- **How hard a graph should the default budget finish?** The spec doesn't say. Here only parts with no edge between them are searched separately, so a chain of nine small cliques runs out of budget. Also splitting at an edge that's on no loop would finish it, but needs new proofs.

## Rules that must always hold
1. Two nodes that I asked to separate are never on the same side.
2. A node that I protected is never set aside.
3. A loop that I'm shown is real: it follows my edges, visits no node twice, and has an odd number of edges.
4. I'm never told that there's no answer when there is one.
5. An answer is called smallest only if the search finished within my budget, and then no answer sets fewer nodes aside.
6. If the budget runs out, I still get an answer that keeps rules 1 and 2.

## Other rules that a user would notice
- The budget doesn't cover the first plan, so a budget of 0 still gives one. It's called smallest if the graph has no odd loop.
- `steps` goes over the budget by one pass over the graph at most, which is a step for each node and two for each edge. If the search stops because its next piece of work won't fit, `steps` is the budget plus one.
- A larger budget never gives a plan that sets more aside.
- Connected parts share the budget, and the smallest are searched first.
- Nothing balances the sides. `split` puts the first node of each connected part on the left.
- A name that's listed twice is one node.
