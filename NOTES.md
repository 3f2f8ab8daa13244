# Notes

## Open questions about the spec
None.

## Rules that must always hold
My demands are my edges, pins, together pairs and protected nodes, and an answer keeps them all. Edges and pairs both connect nodes. One that's on no loop is a link, unless both of the pieces that it joins hold a pin. Clusters are the connected pieces that remain without the links.

1. Two nodes that I asked to separate are never on the same side, even if their edge is a link.
2. A node that I protected is never set aside.
3. A loop or chain that I'm shown is real: it follows my edges and pairs, says which each step is, and holds only my nodes, none twice. A loop has an odd number of edges. A chain runs between two of my pins, and has an odd number of edges just if they're for the same side.
4. I'm never told that there's no answer when there is one.
5. An answer is called smallest only if the search finished within my budget, and then no answer sets fewer nodes aside.
6. If the budget runs out, I still get an answer that keeps rules 1, 2 and 9.
7. No answer sets fewer nodes aside than `at_least`.
8. Joining my clusters by links doesn't multiply their work. Nor do pins in parts that aren't connected to each other.
9. A node that I pinned is never on the other side, and a together pair is never on opposite sides.
10. Evening never leaves the totals of the two sides further apart than they were.
11. Evening never changes which nodes are set aside.
12. Programs that don't ask for evening still build, in Stet or another language, and it makes no difference to their answers or steps, and little to their speed.
13. A larger budget never gives a plan that sets more aside.
14. A cluster's *share* is the budget divided by the number of clusters that need a node set aside. One that would finish alone in a tenth of its share gets its smallest plan, and counts in full in `at_least`, whatever else is in the call.
15. Evening never turns over a group with a kept pinned node, and that group still counts in the totals. So five lone nodes that are all pinned left stay five to none.

## Other rules that a user would notice
- The budget is in steps of work and not time, so that the same call gives the same answer on every machine.
- The budget doesn't cover the first plan, so a budget of 0 still gives one. It's called smallest if nothing has to be set aside, or only forced nodes.
- If a cluster's search goes on for long, up to about half of its further steps go to guessing at a better plan. A plan that ran out can still be far from the smallest.
- The work that the budget leaves out is a few passes over the graph, with its pins and pairs, however long a chain of clusters is.
- `steps` goes over the budget by one pass over the graph at most, which is a step for each node, two for each edge, five for each together pair and six for each pin. If the search stops because its next piece of work won't fit, `steps` is the budget plus one.
- What one cluster doesn't need of the budget is there for the others, so a graph finishes in the steps that its clusters would take alone. If the budget runs out, `at_least` adds up what was shown for every cluster.
- If the protected nodes hold such a loop or chain by themselves, no answer exists, and that's the evidence.
- An edge from a node to itself is an odd loop of one edge, so that node has to be set aside.
- A pin doesn't protect its node. A node that's pinned to both sides is a chain of one node, so it has to be set aside.
- Those two kinds of node are *forced*. They take no steps, and count in `at_least` at any budget. If a cluster falls apart without them, its parts are searched separately, and have its one share between them. Pins in those parts still count as being in one connected part.
- Setting a node aside frees its partners from their pairs with it, and each node counts as one.
- A node that's paired with itself asks for nothing. A pair that's also an edge is a loop of two nodes, so it can't keep both.
- A pair that's listed twice, in either direction, can still be a link.
- Without evening, nothing balances the sides, and a split puts the first node of each connected part on the left, if that part has no pin.
- A pin on a node that's aside stops no group from being turned over. Nor does a protected node.
- A name that's listed twice is one node.
