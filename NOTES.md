# Notes

## Open questions about the spec
None.

## Rules that must always hold
A link is an edge that's on no loop, and clusters are the connected pieces that remain without the links.

1. Two nodes that I asked to separate are never on the same side, even if their edge is a link.
2. A node that I protected is never set aside.
3. A loop that I'm shown is real: it follows my edges, visits no node twice, and has an odd number of edges.
4. I'm never told that there's no answer when there is one.
5. An answer is called smallest only if the search finished within my budget, and then no answer sets fewer nodes aside.
6. If the budget runs out, I still get an answer that keeps rules 1 and 2.
7. No answer sets fewer nodes aside than `at_least`.
8. Joining my clusters by links doesn't multiply their work.

## Other rules that a user would notice
- The budget is in steps of work and not time, so that the same call gives the same answer on every machine.
- The budget doesn't cover the first plan, so a budget of 0 still gives one. It's called smallest if the graph has no odd loop.
- The work that the budget leaves out is a few passes over the graph, however long a chain of clusters is.
- `steps` goes over the budget by one pass over the graph at most, which is a step for each node and two for each edge. If the search stops because its next piece of work won't fit, `steps` is the budget plus one.
- A larger budget never gives a plan that sets more aside.
- Clusters share the budget, and those with the fewest nodes are searched first. If it runs out, `at_least` adds up what was shown for every cluster.
- If the protected nodes hold an odd loop by themselves, no answer exists, and that loop is the evidence.
- An edge from a node to itself is an odd loop of one edge, so that node has to be set aside.
- Nothing balances the sides. `split` puts the first node of each connected part on the left.
- A name that's listed twice is one node.
