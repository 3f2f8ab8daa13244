# Notes

## Open questions about the spec
None.

## Rules that must always hold
README.md says what links, clusters, shares, forced nodes and groups are.

1. Every answer keeps all of my demands, and I get one even if the budget runs out. Two nodes that I asked to separate are never on the same side, even if their edge is a link. A together pair is never on opposite sides, a pinned node is never on the other side, and a protected node is never set aside.
2. I'm never told that there's no answer when there is one, and the loop or chain that I'm shown is real. It follows my edges and pairs, says which each step is, and holds only my nodes, none twice. A loop has an odd number of edges. A chain runs between two of my pins, and has an odd number of edges just if they're for the same side.
3. No answer sets fewer nodes aside than `at_least`, or than a plan that's called smallest. A plan is called smallest only if the search finished within my budget.
4. A larger budget never gives a plan that sets more aside.
5. Joining my clusters by links doesn't multiply their work. Nor do pins in parts that aren't connected to each other.
6. A cluster that would finish alone in a tenth of its share gets its smallest plan, and counts in full in `at_least`, whatever else is in the call.
7. Evening never changes which nodes are set aside, and never leaves the totals of the two sides further apart. It never turns over a group with a kept pinned node, and that group still counts in the totals.

## Other rules that a user would notice
- If a cluster's search goes on for long, up to about half of its further steps go to guessing at a better plan.
- If the search stops because its next piece of work won't fit, `steps` is the budget plus one.
- If the budget runs out, `at_least` adds up what was shown for every cluster.
- If a cluster falls apart without its forced nodes, its parts are searched separately, and have its one share between them.
- Each node that's set aside counts as one, however many partners it has.
- As evidence, an edge from a node to itself is a loop of one node, and a pair that's also an edge is a loop of two.
- A node that's paired with itself asks for nothing.
- Without evening, a split puts the first node of each connected part on the left, if that part has no pin.
- A pin on a node that's aside stops no group from being turned over. Nor does a protected node.
- A name that's listed twice is one node.
