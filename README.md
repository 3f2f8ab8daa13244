# twosides
Parts for the two sides of a board, or jobs for two shifts, often come with pairs that have to be separated. Give this package those pairs as edges. It returns either the two sides, or a loop of odd length that makes them impossible. It can also find the fewest nodes to set aside so that the rest can be split, without touching the ones that you protect. And you can pin nodes to a side, and keep pairs together.

To try it, make a program with `stet new DIR tool empty`, and run `stet add PATH/TO/THIS/FOLDER you/twosides` in that folder. Then put this in its src/main.stet, and run `stet run src/main.stet`. The comments show what it prints.

```stet
import you/twosides

fn main() {
  // Five nodes, numbered from 0. The edges make two triangles that share node 2.
  edges = [(0, 1), (1, 2), (2, 0), (2, 3), (3, 4), (4, 2)]

  match twosides.split(5, edges) {
    :sides(sides) => Console.print("node 0 is on the {sides[0]}")
    :odd_loop(nodes) => Console.print("odd loop: {nodes}")  // odd loop: [0, 1, 2]
  }

  match twosides.set_aside(5, edges, protected: [2]) {
    :smallest(plan) => Console.print("set aside {plan.aside}")  // set aside [1, 4]
    :out_of_budget(plan) => Console.print("{plan.aside} works, but {plan.at_least} might do")
    :impossible(nodes) => Console.print("these protected nodes make an odd loop: {nodes}")
  }
}
```

If your nodes have names, `import you/twosides/named`. It has the same calls, which take a list of names in place of a count, and return lists called `left`, `right` and `aside`. demo/main.stet uses it to plan two shifts.

## The calls
`split(node_count, edges, even = false)` takes linear time. In a loop, each node has an edge to the next, and the last has one to the first.

`set_aside(node_count, edges, protected = [], budget = default_budget, even = false)` returns one of these:

| Outcome | What it means |
|-|-|
| `:smallest(plan)` | The search finished within its budget, and no plan sets fewer nodes aside. |
| `:out_of_budget(plan)` | The plan works, but it can be far from the smallest. None is smaller than `plan.at_least`. |
| `:impossible(nodes)` | These protected nodes make an odd loop, so there is no plan. |

A plan has `places`, which is `:left`, `:right` or `:aside` for each node, the list `aside`, and the `steps` that the search took. Both calls fail with `UnknownNode` if they're given a number outside `0..node_count`, and the named ones fail with `UnknownName`. Edges have no direction, and may be repeated.

## Pins and together pairs
`split_with` and `set_aside_with` take two more lists. The nodes of a pair in `together` go on the same side, and a node in `pins` goes on the side that's given for it.

```stet
import you/twosides

fn main() {
  // Node 0 is a connector that goes on the left, and 2 is a capacitor that stays with its chip, 1.
  edges = [(0, 1), (2, 3)]
  together = [(1, 2)]
  var pins: List<(Int, twosides.Side)> = [(0, :left)]

  if twosides.split_with(4, edges, together, pins) is :sides(sides) {
    Console.print("the capacitor is on the {sides[2]}")  // the capacitor is on the right
  }

  pins.push((3, :right))
  if twosides.split_with(4, edges, together, pins) is :conflict(:chain(chain)) {
    Console.print("{chain.nodes} by {chain.ties}")  // [0, 1, 2, 3] by [edge, together, edge]
  }

  match twosides.set_aside_with(4, edges, together, pins, protected: [0, 1, 3]) {
    :smallest(plan) => Console.print("set aside {plan.aside}")  // set aside [2]
    :out_of_budget(plan) => Console.print("{plan.aside} works, but {plan.at_least} might do")
    :impossible(_) => Console.print("the protected nodes conflict by themselves")
  }
}
```

Pins and pairs only bind the nodes that are kept. A pin doesn't protect its node, and setting one of a pair aside frees the other. Both may be repeated, pairs have no direction, and an unknown node fails as it does in an edge.

`split_with(node_count, edges, together = [], pins = [], even = false)` takes linear time, and returns `:sides(sides)` or `:conflict(conflict)`. `set_aside_with(node_count, edges, together = [], pins = [], protected = [], budget = default_budget, even = false)` has the outcomes above, except that `:impossible` holds a conflict among the protected nodes.

| Conflict | What it is |
|-|-|
| `:odd_loop(ring)` | A loop of edges and pairs, with an odd number of edges. |
| `:chain(chain)` | A chain of edges and pairs from `chain.first_pin` to `chain.last_pin`. Those are for the same side and it has an odd number of edges, or for opposite sides and it has an even number. A node that's pinned to both sides is a chain of one node. |

Both have the lists `nodes` and `ties`. `ties[i]` is `:edge` or `:together`, and says what joins `nodes[i]` to the next node. A loop's last tie leads back to its first node.

## Evening up the sides
Answers tend to lean left. Pass `even: true` to any of the four calls, by number or by name, to even them up.

```stet
import you/twosides

fn main() {
  if twosides.split(5, [], even: true) is :sides(sides) {
    Console.print("{sides}")  // [right, right, left, left, left]
  }

  if twosides.split_with(5, [], pins: [(0, :left)], even: true) is :sides(sides) {
    Console.print("{sides}")  // [left, right, right, left, left]
  }
}
```

Evening starts from the answer that you'd get without it. A *group* is a connected piece of the nodes that are kept, joined by the edges and pairs between them, and its *lean* is how many more of its nodes are on one side than on the other. Each group is taken once, largest lean first, and a tie goes to the one with the lowest number or the first name in your list. It's turned over, swapping its left and right, if that brings the totals of the two sides strictly closer. **Closer totals may exist.**

**A group that holds a pinned node is never turned over,** since that would break the pin. It still counts in the totals.

The outcome, the nodes set aside, `at_least`, `steps`, any evidence and any failure stay the same, and the named lists keep their order. Evening takes nothing from the budget, so a plan that ran out is evened too. It costs a few passes over the graph, which add 0.03 to 0.2 s to bench/main.stet's splits of a million nodes.

From another language, call `split_evenly`, `set_aside_evenly`, `split_evenly_with` or `set_aside_evenly_with`. The four other calls have no `even` there, since C, Rust and Go would have to pass it.

## The budget
Finding the fewest nodes can take a very long time, so `set_aside` and `set_aside_with` stop when they've used up a budget of steps. A step is about one look at a node or an edge, and the default is 100 million. The same call gives the same answer on every machine.

### If it runs out
You get `:out_of_budget(plan)`. That plan keeps all of your edges, pairs, pins and protected nodes, so you can use it as it is. But **it's a guess, and can be far from the smallest.** The smallest sets somewhere from `plan.at_least` to `plan.aside.size` nodes aside.

If that isn't good enough, call again with a larger `budget`, which never gives a worse plan. That helps most on a large board with a few wrong edges. It may not be enough to finish a search, since at worst each further node in the answer triples the work. The sections below say which graphs and pins are costly, in case you can change yours.

A budget of 0 still gives a plan, because the budget doesn't cover the first one, which takes a few passes over the graph. That plan is called smallest if nothing has to be set aside, or only forced nodes. A node is *forced* if it has an edge to itself, or is pinned to both sides, so that it has to be set aside. Such nodes take no steps, however many there are, and always count in `at_least`.

### How long it lasts
**The budget isn't a time limit.** A step takes longer on a large graph, and much longer in JavaScript. These are the times that the default budget has lasted on random boards, on several machines:

| Nodes | Edges | Native code | Wasm | JavaScript |
|-:|-:|-:|-:|-:|
| 100 | 300 | 0.5 to 1 s | about 1 s | about 5 s |
| 200,000 | 500,000 | under 3 to 9 s | 8 to 12 s | 16 to 36 s |

On a million nodes and three million edges, JavaScript took about a minute.

Tangled loops cost much more than size does. These are from bench/main.stet, in native code with the default budget:

| Graph | Nodes | Edges | Set aside | Time |
|-|-:|-:|-|-:|
| Separate triangles | 900,000 | 900,000 | 300,000, the smallest | 0.9 s |
| A chain of four-node cliques | 400,000 | 699,999 | 200,000, the smallest | 0.7 s |
| A grid with 30 diagonals | 1,000,000 | 1,998,030 | 30, the smallest | 0.9 s |
| Two sides and 70 stray nodes | 1,000 | 3,420 | 66, the smallest | 0.05 s |
| A grid with 20 wrong edges | 10,000 | 19,820 | 20, out of budget, at least 8 | 0.6 s |
| A grid with 20 wrong edges | 1,000,000 | 1,998,020 | 1,001, out of budget, at least 3 | 2.2 s |
| Random | 50 | 400 | 30, the smallest | 0.1 s |
| Random | 100 | 300 | 28, out of budget, at least 23 | 0.9 s |
| Random | 100,000 | 300,000 | 32,213, out of budget, at least 28 | 6 s |

### How it's shared
An edge that's on no loop is a *link*, however often it's listed, and the connected pieces that remain without the links are *clusters*. Each cluster is searched by itself, so a graph takes the steps that its clusters would take alone. A link's ends are still separated, and that never costs a node.

The clusters take turns. A cluster's *share* is the budget divided by the number of clusters that need a node set aside. One that would finish alone in a tenth of its share gets its smallest plan, and counts in full in `at_least`, whatever else is in the call. What one cluster doesn't need is there for the others.

### What uses it up
A cluster's search makes a greedy first plan, and then uses iterative compression: it adds that plan's missing nodes one by one, and shrinks the answer with minimum cuts.

**Tangles within one cluster multiply the work,** even if they're far apart. A clique is a set of nodes that all have edges to each other, and a chain of nine cliques, of four nodes each, takes 1,485 steps. One more edge that joins its two ends makes it one cluster, which runs out of the default budget.

**Thousands of loops in one cluster can use up the budget,** even through one protected node. Loops that share no node, or only protected ones, usually don't multiply each other's work, but their steps grow with the square of their number. 2,000 triangles that share a protected node finish in 22 million steps. 5,000 run out, with the right 5,000 aside and an `at_least` of 4,086.

**A very large cluster can run out before it has a good guess.** When a search goes on for long, some of its steps go to looking for regions that a wrong edge has put on the wrong side. A board that had two sides before a few edges were added then usually loses about a node for each. But that takes a few hundred passes over the cluster, where a pass is a step for each node and two for each edge. The grid of a million nodes with 20 wrong edges loses 1,001 nodes by default, and just 20 if it's given 20 times that budget.

### What pins and pairs cost
A together pair connects nodes as an edge does, and can be a link however often it's listed. One pin in a connected part of the graph adds no steps, and pins in separate parts don't multiply each other's work.

But **several pins in one part join all that lies between them into one cluster,** since an edge or a pair isn't a link if both of the pieces that it joins hold a pin. The chain of nine cliques still takes 1,485 steps with a pin at one end, and runs out of the default budget with a pin at each. Pins in one cluster also make each of its searches for a path longer, so a thousand can use up the budget even where nothing is tangled.

**Pinned pieces still count as one part when only a forced node joins them.** Nine separate cliques of four, all pinned left, finish in 5,922 steps. They run out once one more node has an edge to itself and to the first node of each.

These are from bench/main.stet too:

| Graph | Nodes | Edges | Pairs | Pins | Set aside | Time |
|-|-:|-:|-:|-:|-|-:|
| Separate cliques, all pinned left | 200,000 | 300,000 | 0 | 200,000 | 150,000, the smallest | 0.8 s |
| Cliques that are chained by pairs | 200,000 | 300,000 | 49,999 | 1 | 100,000, the smallest | 0.4 s |
| A path, all pinned left | 400 | 399 | 0 | 400 | 200, the smallest | 0.2 s |
| A path, all pinned left | 1,000 | 999 | 0 | 1,000 | 500, out of budget, at least 220 | 0.5 s |
| Random | 2,000 | 3,000 | 200 | 200 | 317, out of budget, at least 48 | 1.2 s |

## Memory
Memory is mostly in proportion to the graph, at under 300 bytes for each node and each end of an edge in most of the tests. Two things add to that as the search goes on. It takes a few bytes for each pair of nodes that one cluster sets aside. And a protected node counts once for each loop that shares it, so 40 loops through the same 10,000 protected nodes take 50 MB.

## What's proved
These hold for every answer of all four calls, by number or by name:
- Every node has one place, every remaining edge joins opposite sides, links included, and no protected node is set aside, even if the budget ran out.
- No pinned node is on the other side, and no together pair is on opposite sides, even if the budget ran out.
- Every loop or chain follows your edges and pairs, says truly which each step is, and repeats no node. A loop has an odd number of edges. A chain runs between two of your pins. Its number of edges is odd if they're for the same side, and even if not. The loop or chain of `:impossible` holds only protected nodes.
- You only get a loop or a chain if no split exists, and only get `:impossible` if no plan does.
- No plan that keeps all your demands sets aside fewer nodes than `at_least`, and a plan that's called smallest sets aside exactly that many.
- A plan is called smallest just when the steps that the search counted are within the budget. Otherwise they're over it by at most one step for each node, two for each edge, five for each pair and six for each pin.
- A call fails just when it's given a number or a name that isn't a node.

All of that holds with evening too. Two more rules, in proved.stet, compare a call with the same call without evening:
- Evening never leaves the totals of the two sides further apart.
- Evening never changes the outcome, the nodes set aside, `at_least`, `steps` or the evidence.

Every call ends, and splitting never panics. Nor does setting aside, except in two short functions that this proof leaves out. One panics on a cluster of more than 2^31 nodes, where a pair counts as one more and a pin as up to two. The other panics after 2^63 steps. That they panic at no other time is only tested.

The proofs suppose that memory doesn't run out. They rely on the claims of Stet's own libraries, and on a little of their code that isn't proved. The named calls are proved for names that are `Int` or `Text`, except that evening's two rules are only tested for `Text`. Names of other types run the same code, but aren't covered by the proofs.

## What's only tested
- That the steps match the real work. A search for a path is proved to count each node that it goes on from, and that node's edges. For the whole search, test/work.sh measures the work per step on nine kinds of graph.
- That links don't add to the steps, and that pins in separate parts don't multiply them. The clusters are compared with a slow search for links, and a graph's steps with those of its clusters alone.
- That a tenth of its share is enough for a cluster. It's tried beside hard clusters of several kinds, and so are the limits on each piece of work that the rule rests on.
- That nodes with an edge to themselves or pins to both sides take no steps.
- How close to the smallest a plan that ran out is. Grids and random boards with a few wrong edges are tried in many orders, and have to come within half as many again as those edges.
- That the work outside the budget is in proportion to the graph. test/first_plan.sh measures it on up to 100,000 clusters.
- How much memory a call takes. It's proved that the paths kept for later tries stay within a few times the graph's size, apart from those of the last three tries. test/memory.sh measures the whole call on the same nine graphs.
- That those limits on work and memory hold with pins and pairs, and that `split_with` takes linear time. test/pins.sh measures three kinds of board.
- That a larger budget never gives a worse plan. It's proved that no piece of the search makes a cluster's plan worse. Runs with different budgets are compared by tests, on up to 1,000 nodes.
- That the search finishes in a useful number of steps, that it needs none if nothing has to be set aside, and that `at_least` is any better than 0 when the budget runs out.
- That evening brings the totals any closer, and which groups it turns. It's compared with a slow model on random boards. test/evening.sh measures its work on up to 200,000 nodes.
- That the calls for other languages, in src/exports.stet, pass their arguments on. test/host.sh makes all eight from C.
- Which side a node gets if no pin decides that, the order of the named lists, and which number or name a failure reports.

The tests also compare answers with an exhaustive search of small graphs, and the named calls with the numbered ones.
