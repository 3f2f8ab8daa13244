# Reviews

## 2027-01-08, at d7c69a1
**No bug found.**

### What I tried
All of it was from callers outside the package.
- 30,000 random boards of up to 20,000 nodes, through all eight calls from Python, at four budgets each. A third were built from a known split. Evening matched a model written from the ticket, with NOTES.md's rule for pins. Boards of up to six nodes matched an exhaustive search. More budget never gave a worse plan or bound, and budgets of exactly `steps`, one less and 2^63 - 1 gave the right outcomes.
- The same boards and the benchmark at b3b8556, before evening. Answers and steps were the same, and the benchmark was about as fast. The old calls keep their signatures in C, Rust, Go and JavaScript, though I ran nothing from C, Rust or Go. Stet programs that pass or store `split` as a function still build.
- After `stet add`: README.md's three examples, unknown nodes, a million names, and 50,000 evened boards by name against the same by number, with repeated, empty and look-alike names.
- 4,000 boards of clusters joined by links, some repeated, with at most one pinned node. Each took exactly the steps of its clusters alone.
- Wheels, windmills, stars, cliques, grids, protected corridors, planted faults, self-edges, nodes pinned to both sides and heavy repeats, of up to a million nodes. Nothing panicked, and the slowest call took 8 s.

### For the owner to decide
README.md or NOTES.md allows each of these, but they could hurt a user. The budget is the default. A *chain of nine* is nine cliques of four nodes, 4i to 4i+3, joined by the edges (4i+3, 4i+4).

1. **A small tangle can spoil the plan for a large, easy part that it doesn't touch.** A 100 by 100 grid with one more edge, between opposite corners, needs 1 node aside, found in 436,457 steps. A chain of nine with the edge (35, 0) gets 18 aside, out of budget. Given both in one call, unconnected, the plan has **117 aside where 19 would do**, and is out of budget with `at_least` 16. Smallest first is what you asked for. Should a cluster be able to use up the budget before a larger one has had any?
2. **Evening never turns a group that holds a pin,** though the ticket's rule makes no exception. Five lone nodes pinned left stay five to none. This is NOTES.md's open question. I think it's right, since turning them would break the pins.
3. **A second pin can cost a finished search.** A chain of nine takes 837 steps. With 0 and 35 pinned left it runs out of budget, with 18 aside and `at_least` 16. A path of 1,000 nodes, all pinned left, runs out with 500 aside and `at_least` 221. Both plans are in fact the smallest, but the user can't tell.
4. **Thousands of untangled loops in one cluster use up the budget too.** 2,000 triangles that share one protected node finish in 22 million steps. 5,000 run out, with the right 5,000 aside and `at_least` 4,102.

## 2027-01-08, at f604f3d
**No bug found.** This review looked where the one above didn't.

### What I tried
- 3,007 boards of up to a million nodes, through `set_aside_evenly_with` from Python, C, Rust, Go, JavaScript and Wasm, with eight callers at once in Rust and in Go. Plans, steps, evidence and failures were the same in all six. The Python, JavaScript and Wasm libraries came from `stet release`.
- Bad arguments from Python, such as a negative budget, a pin for no side and 2^56 nodes. Each raised an error, and the host lived.
- Names that are tuples, records, variants, optionals, lists, Chars, Decimals, u8 and i128. Also the demo, and a library that adds this package and exports a `split` of its own.
- Every budget from 0 to the finishing one, on 3,664 small boards, which is 1.8 million calls. The plan and the bound never got worse.
- 77,000 boards with two to five pins, cut into clusters by NOTES.md's definition of a link. Each took exactly the steps of its clusters alone. Repeating the pairs, or pairing each node with itself, changed neither the steps nor the nodes aside.
- Work that the budget leaves out: a grid of 640,000 nodes beside as many lone nodes or leaves, and a million pairs or pins. Time grew in proportion. Loops through a million protected nodes stayed under 500 MB.
- Boards of up to a million nodes that were built from a known split, with a few wrong edges or pins, and triangular meshes.

### For the owner to decide
README.md or NOTES.md allows each of these, but they could hurt a user. The budget is the default. The *grid* is 100 by 100, numbered row by row.

5. **A plan that ran out can be many times too large, and more budget may not help.** Give the grid 20 more edges, (37i, 9999 - 37i) for i from 0 to 19. Setting one end of each aside works. The plan has **101 aside where 20 would do**, and is out of budget with `at_least` 9. It has 101 with a budget of 0 too, and with 100 times the default, which takes 48 s. A random two-sided board of 20,000 nodes, with 300 wrong edges, got 4,118 aside where 300 would do. Should some of the budget go to improving the plan, and not to showing that it's the smallest?
6. **Edges from a node to itself can use up the budget, though they leave nothing to choose.** Give one to each of the grid's nodes 0 to 99. The plan has just those 100 aside, but is out of budget with `at_least` 87. Pinning the same nodes to both sides, in place of those edges, finishes in 1.1 million steps.
7. **The default budget can last half a minute in JavaScript.** Its comment says a second, or a few on a very large graph. A random board of 200,000 nodes and 500,000 edges took 22 to 36 s there, and 8 s from C or Wasm.
