# redblue
When part of a network breaks, there may be no time to compute new routes. This package computes them beforehand, toward one node called the *root*. It gives every node a red path and a blue path to the root, which share no node or edge unless the network makes that unavoidable. A packet takes the cheapest path until it meets a failure, and then switches to a color that avoids it.

## Getting started
Add the package to your project with `stet add PATH/TO/redblue net/redblue`. Then give `Trees.new` your network, and ask the result about any node:

```stet
import net/redblue { Edge, Trees }

fn main() {
  // A triangle, with node 3 hanging from node 2. Nodes and edges are numbered from 0.
  edges = [
    Edge { a: 0, b: 1 },
    Edge { a: 1, b: 2 },
    Edge { a: 2, b: 0 },
    Edge { a: 2, b: 3, cost: 5 },
  ]

  trees = Trees.new(4, edges, root: 0)

  // Edge 2 breaks. How does node 2 get to the root now?
  if trees.detour(2, :edge(2)) is some(detour) and trees.next_hop(2, detour.color) is some(hop) {
    Console.print("to node {hop.node}, at {detour.extra_cost} more")  // to node 1, at 1 more
  }

  Console.print("{trees.survivors(3, :node(2))}")  // neither
}
```

examples/backbone.stet is a longer program of this kind.

## Terms
- An *edge* joins two nodes in both directions, and costs 1 unless you say otherwise. Edges may be parallel, or be *self-loops*, which join a node to itself. An edge's number is always its place among the edges that you gave, which `trees.edges` returns unchanged.
- A *hop* is one step of a path: an edge, and the node that it leads to. A path's *length* is its number of hops and its cost.
- A node is *connected* if it has a path to the root while nothing has failed.
- A *color* is `:red` or `:blue`. Each node has one next hop in each color, and those hops make up that color's tree.
- A *failure* is `:node(n)` or `:edge(e)`. It *blocks* a hop over that edge or to that node. A node's color *survives* a failure that isn't on its path.
- A *detour* is a node's whole path on a color that survives. Its *extra cost* is how much more it costs than the node's cheapest path did.
- A *primary hop* begins one of a node's cheapest paths. Each node has a *list* of them, and its *primary path* takes the first hop in each list on the way.
- A node's *repair* is the color that it switches a packet to when its primary hops are blocked.

## Calls
| Call | What it returns |
|-|-|
| `Trees.new(node_count, edges, root)` | The value that answers the other calls. It fails with a `Problem` if there are more than 2^30 nodes or edges, if the root isn't a node, or if an edge's end isn't one. It reports the first problem in that order, and the first bad edge. |
| `has(failure)` | Whether that node or edge exists. Its number can be any Int. |
| `is_connected(node)` | Whether the node is connected. If it isn't, it has no hops, paths, lengths or costs. |
| `next_hop(node, color)` | The node's hop in that color. The root has none. |
| `path(node, color)`, `length(node, color)` | That color's hops to the root, and their length. |
| `survives(node, color, failure)` | Whether that color survives. |
| `survivors(node, failure)` | `:both`, `:only(color)` or `:neither`. |
| `detour(node, failure)` | The `color`, `length` and `extra_cost` of the cheaper detour, which is red on a tie. It's none if the node has no path left. |
| `shortest_cost(node)` | The cost of the cheapest path, which needn't follow either color. |
| `primary_hops(node)` | The node's list, which is empty at the root. It has every hop whose edge's cost, plus its next node's `shortest_cost`, is the node's own, except as below. Parallel edges are separate hops. They're ordered by the fewest hops on the next node's primary path, then the lowest next node, then the lowest edge number. |
| `primary_hop(node)` | The first hop in that list, if there is one. |
| `primary_path(node)`, `primary_length(node)` | The primary path's hops, and their length. |
| `repair(node)` | The repair's `color`, what it `guards`, its `length` and its `extra_cost`. It's the `detour` around the next node of `primary_hop`, and guards the `:node`. Failing that, it's the one around that hop's edge, and guards the `:edge` alone. It's none if there's neither, or no primary hop. |
| `trip(start, failure)` | What happens to one packet: the `hops` that it took, their `length`, the node and color of its `switch` if it made one, and its `outcome`, which is `:arrived(extra_cost)` or `:dropped(node)`. From the failed node or an unconnected one, it's dropped at once. |
| `impact(failure)` | What happens to a packet from each node. `rerouted` counts the trips that switch and arrive, and `greatest_extra_cost` is the greatest among them, or 0. `cut_off` counts those that are dropped, apart from the failed node's and those of unconnected nodes. |

An edge that costs 0 is on a cheapest path in both directions. So that no packet can loop, it's only listed by the end whose primary path has more hops, or by the higher node if those tie. A self-loop is never listed.

Asking about a node or an edge that doesn't exist panics, so test a number from outside with `has` first.

## Forwarding a packet
Each node has a *router*, which is your code that forwards packets. Only a router next to a failure notices it, and it can't tell whether the edge or the neighbor died. So it fills in a *table* of its hops and its repair beforehand. This one keeps only its first primary hop:

```stet
import net/redblue { Color, Edge, Hop, Trees }

data Table { primary: Hop?, repair: Color?, red: Hop?, blue: Hop? }

fn main() {
  // A ring of five nodes. This router is node 2.
  edges = List.filled_by(5, node => Edge { a: node, b: (node + 1) % 5 })
  trees = Trees.new(5, edges, root: 0)
  table = Table {
    primary: trees.primary_hop(2),
    repair: trees.repair(2)?.color,
    red: trees.next_hop(2, :red),
    blue: trees.next_hop(2, :blue),
  }

  if table.primary is some(hop) and table.repair is some(color) {
    Console.print("to node {hop.node}, or else {color}")  // to node 1, or else blue
  }
}
```

A packet starts with no color, and each router but the root's forwards it like this:
1. If the packet has no color, the router picks any hop from its list, and sends it by that.
2. If that hop is blocked, it takes the first hop in its list that isn't.
3. If they're all blocked, it marks the packet with its repair's color, or drops it if there's no repair.
4. If the packet has a color, the router sends it by that color's hop, even back to a node that it has seen. If that hop is blocked, it drops the packet. **A packet keeps its color all the way to the root.**

That gets a packet past any single failure, if its node still has a path to the root. **Nothing is promised for two failures at once.**

A simpler router may use only its first hop, or try just its pick and then its first hop, and all these kinds may be mixed. But **a router has to try its first hop before its repair,** since the repair is chosen for that hop, and may lead into a failure that blocks another.

**`trip` and `impact` describe routers that use only their first hop.** So they don't count traffic over the other hops, and can report a switch that a router with another working hop wouldn't make.

### Picking a hop
Picking different hops shares the traffic among equally cheap paths. A *flow* is a stream of packets that should stay together, so pick by the flow's number:

```stet
import net/redblue { Edge, Hop, Trees }

// The root and unconnected nodes have no hop to pick.
fn pick(hops: [Hop], flow: u64) -> Hop? {
  if hops.is_empty() { none } else { hops[flow % u64(hops.size)] }
}

fn main() {
  // A square. This router is node 3, in the corner that's farthest from the root.
  edges = [Edge { a: 0, b: 1 }, Edge { a: 0, b: 2 }, Edge { a: 1, b: 3 }, Edge { a: 2, b: 3 }]
  hops = Trees.new(4, edges, root: 0).primary_hops(3)
  for flow in 0..4 {
    if pick(hops, u64(flow)) is some(hop) {
      Console.print("flow {flow} goes to node {hop.node}")  // to nodes 1, 2, 1 and 2
    }
  }
}
```

Routers that all pick by the same number make the same choices, which can leave edges idle farther on. To avoid that, hash the flow's number together with the router's own. `pick` takes any 64-bit hash.

## Keeping routers in agreement
If each router builds the trees for itself, they have to share the node count, the nodes' numbers, the root, and which edges there are at what costs. Each may give the edges in any order and with either end first, so an edge's number needn't mean the same edge to another router.

They agree because the package works on the edges' *sorted form*, which has the lower node first in each edge, and is ordered by lower node, then higher node, then cost. Earlier versions didn't sort, so a router that still runs one has to be given that form.

Edges are *alike* if they have the same ends and cost. They can only be told apart by their order, which the sorted form keeps. Routers that order them differently still send packets through the same nodes, but can disagree on which of those edges a color takes. So a color that survives by one router's `survives` or `detour` may cross the failed edge at another.

### Changing the network
**Packets can loop forever if some routers forward them by a new network and others by the old one.** On a ring where one edge is down, it only takes one router that has rebuilt without that edge. A changed cost can do it too, even if it moves no primary hop.

So number each version, or *generation*, of the network, and never use a number for two different networks. **A packet carries the generation that it began with, and every router forwards it by that generation's table alone, or drops it if it has no such table.** Routers then make a *changeover* in three steps:
1. They all build the new table, and keep the old one.
2. Once all have built it, each begins new packets with the new one, in its own time.
3. Once no packet uses the old table, they discard it.

No packet then goes around forever. If every router has the table for a packet's generation, it arrives after any single failure that leaves its node a path in that generation. **An edge or a node that has been taken out counts as the old generation's one failure.** So a packet of that generation may be dropped if a second one is taken out, or anything else fails.

## A whole router
This one picks hops by flow, repairs, and changes over to a new network:

```stet
import net/redblue { Color, Edge, Hop, Trees }

// An edge's number can differ in each generation, so a router knows its links by their names.
pub data Link { name: Text, edge: Edge }
pub data Exit { node: Size, link: Text }

pub data Table { is_root: Bool, primary: List<Exit>, repair: Color?, red: Exit?, blue: Exit? }
pub data Packet { generation: Int, flow: u64, color: Color? = none }
pub type Action = send(Exit) | deliver | drop

// It has a table for each generation that's in use, and begins new packets with `current`.
pub data Router { node: Size, tables: Map<Int, Table> = Map(), current: Int = 1 }

pub fn Router.build(edit self, generation: Int, node_count: Int, links: [Link], root: Int) {
  trees = Trees.new(node_count, links.map(link => link.edge), root)
  if not trees.has(:node(@node)) { return }
  @tables[generation] = Table {
    is_root: @node == root,
    primary: trees.primary_hops(@node).map(hop => exit_of(hop, links)),
    repair: trees.repair(@node)?.color,
    red: trees.next_hop(@node, :red).map(hop => exit_of(hop, links)),
    blue: trees.next_hop(@node, :blue).map(hop => exit_of(hop, links)),
  }
}

fn exit_of(hop: Hop, links: [Link]) -> Exit { Exit { node: hop.node, link: links[hop.edge].name } }

pub fn Router.begin(self, flow: u64) -> Packet { Packet { generation: @current, flow } }

// `down` has the links that don't work, whether it's the link or the neighbor that has failed.
pub fn Router.forward(self, edit packet: Packet, down: [Text]) -> Action {
  table = @tables.get(packet.generation) else return :drop
  if table.is_root { return :deliver }
  if packet.color is none {
    if table.primary_exit(packet.flow, down) is some(exit) { return :send(exit) }
    packet.color = table.repair
  }

  color = packet.color else return :drop
  exit = (if color == :red { table.red } else { table.blue }) else return :drop
  if down.has(exit.link) { :drop } else { :send(exit) }
}

// Returns none if the packet has to switch to the repair.
fn Table.primary_exit(self, flow: u64, down: [Text]) -> Exit? {
  if @primary.is_empty() { return none }
  pick = @primary[flow % u64(@primary.size)]
  if not down.has(pick.link) { return pick }
  @primary.first_where(exit => not down.has(exit.link))
}

fn send(routers: [Router], start: Size, flow: u64, down: [Text]) {
  var packet = routers[start].begin(flow), at = start, nodes: List<Size> = [start]
  loop {
    match routers[at].forward(edit packet, down) {
      :send(exit) => at = exit.node
      :deliver => return Console.print("arrived by {nodes}")
      :drop => return Console.print("dropped after {nodes}")
    }

    nodes.push(at)
  }
}

fn main() {
  ring = [(0, 1), (1, 2), (2, 3), (3, 4), (0, 4)].map(((a, b)) => Link {
    name: "{a}-{b}",
    edge: Edge { a, b },
  })

  var routers = List.filled_by(5, node => Router { node })
  for edit router in routers { router.build(1, 5, ring, root: 0) }

  // Link 0-1 goes down, so generation 2 leaves it out.
  down: List<Text> = ["0-1"]
  rest = ring.filter(link => link.name != "0-1")

  // 1. Every router builds the new table, and keeps the old one.
  for edit router in routers { router.build(2, 5, rest, root: 0) }

  // 2. Each begins its packets with the new one, in its own time.
  routers[1].current = 2
  send(routers, 1, flow: 7, down)  // arrived by [1, 2, 3, 4, 0]
  send(routers, 2, flow: 7, down)  // arrived by [2, 1, 2, 3, 4, 0]
  for edit router in routers { router.current = 2 }

  // 3. Once no packet uses the old table, they discard it.
  for edit router in routers { _ = router.tables.swap_remove(1) }
  send(routers, 2, flow: 7, down)  // arrived by [2, 3, 4, 0]
}
```

## Limits
### Long detours
Most detours are short, but there's no bound, and one can cost many times as much as the best path around the failure.

**A repair can take very many hops, even if its `extra_cost` is 0,** so a packet's hop limit could drop it. On a 64 by 64 grid where every edge costs 0 and the root is node 4095, node 4093's repair has 250 hops, where 4 would do.

To count a packet's hops, add those that it took to the node where it switched to that node's `repair(node).length.hops`. `trip(start, failure).length.hops` is that total. If routers share traffic it can be more, since equally cheap paths can differ in hops, but it's never more than twice the node count.

### Time and memory
Building takes O(m log m) time for m edges, plus linear time in the nodes. After that, `path`, `primary_path`, `primary_hops` and `trip` take time in proportion to their hops, and every other call takes constant time.

For a million nodes, building takes 1 to 2 seconds on a grid, and 5 to 9 on a random network of three million edges, depending on the machine. It needs up to 0.6 GB. bench/main.stet times it on yours. Even a node with no edges takes about 100 bytes, so put a limit of your own on a node count from outside.

### Ruling out panics
**A program that says `must not panic` can't be released if it calls this package.** Stet says "`new` may panic", since that line counts the package's run-time checks and `panic` calls, even those that are proved never to fail. Write `must only panic explicitly` instead, and put `claim never panics` on your own function. That claim covers the package's code too, and a release proves it:

```stet
must only panic explicitly

import net/redblue { Edge, Trees }

// Returns none if the network isn't valid, or if the node doesn't exist or has no primary hop.
fn next_node(node_count: Int, edges: [Edge], node: Int) -> Size? {
  claim never panics

  trees = Trees.new(node_count, edges, root: 0) catch _ { return none }
  if not trees.has(:node(node)) { return none }
  trees.primary_hop(node)?.node
}

fn main() {
  triangle = [Edge { a: 0, b: 1 }, Edge { a: 1, b: 2 }, Edge { a: 2, b: 0 }]
  if next_node(3, triangle, 2) is some(node) {
    Console.print("to node {node}")  // to node 0
  }
}
```

## What's proved
These hold for every network of up to 2^30 nodes and edges, with edge costs from 0 to 2^32 - 1.

**Calls** (redblue.stet and rules/no_panics.stet)
- `Trees.new` always ends, never panics, and fails just as "Calls" says.
- Every other call ends, and doesn't panic if its nodes and edges exist. `has` says exactly which do, and never panics.
- The edges that you read back are those that you gave, and the edge numbers in hops, paths and failures are places among them.

**Colors** (rules/colors.stet)
- Every connected node gets both colors, and following either reaches the root, over real edges and without a loop.
- A node's red and blue paths share only nodes and edges that all its paths to the root must use.
- A color is said to survive exactly when its path avoids the failure.
- After any single failure, every node that still has a path to the root has a color that survives, and `detour` chooses as "Calls" says.
- The length of a color or a detour is that of its path. A detour's extra cost is true, and never negative.

**Cheapest paths** (rules/primary_hops.stet)
- `shortest_cost` is the cost of a real path to the root, and no path costs less.
- The primary path reaches the root at that cost, without a loop, and `primary_length` is its length. No path of that cost has fewer hops.
- A node's list has just the hops that "Calls" describes, each once and in that order. Each is over a real edge and begins a cheapest path, and the first is `primary_hop`.
- While nothing has failed, a packet reaches the root at the cheapest cost and without a loop, whichever hop each node picks from its list.

**Failures** (rules/trips.stet)
- A repair is the detour that "Calls" says, and one that guards the next node avoids the edge to it too.
- A trip follows each node's first primary hop and then the repair. Its hops are real and never touch the failure, and its length and outcome are those of its hops. It arrives if its node still has a path to the root.
- An impact is exactly what the trips from all the nodes add up to.

**Routers, however each orders the edges** (rules/routers.stet)
- They give a node the same next node in each color, and for its `primary_hop`, over edges that are alike. Its lists have the same next nodes, in the same order.
- A packet that follows one color from router to router reaches the root without a loop.
- After any single failure, a packet from any node that still has a path arrives without touching the failure. That's so whichever hop each router picks, whichever routers try their whole list before they repair, and even if they order alike edges differently.
- In a changeover, a packet that's forwarded only by its own generation's tables takes at most twice as many hops as that generation has nodes. That's so whichever tables each router has, whatever it picks, and however many things have failed, so long as that generation's tables are all of the same network.

The proofs don't cover your routers' own code, so a packet is only proved to arrive if they all run this version, and forward it as this page says. Nor do they cover time, or running out of memory. They take Stet's own libraries, such as its heap and the graph package, at their word.

`Trees.new` also checks the red and blue hops on every call, but not its other answers. That check is proved to pass, and stays for the sake of builds that skip the proofs.

## What's only tested
- A packet's arrival during a changeover is only tested, since no claim follows the three steps. While every router has its generation's table, the proofs above apply to that generation. examples/changeovers.tests runs the steps on random changes, with packets under way.
- This page's examples are tested, including that "A whole router" only repairs when its whole list is blocked. test/readme.sh checks that they match the programs in examples/, and test/release.sh releases the one that rules out panics.
- How the time grows is tested by test/growth.sh, which counts the work on nine shapes of network, at two sizes each. test/large.stet runs networks of a million nodes.
- Many different trees would keep the rules. tests/agreement.tests pins which you get, on networks with many ties, so that a change can't make two versions disagree unnoticed. tests/sorted_form.tests checks that edges get the same hops and detours as their sorted form, even where they're alike.
- Detours are tested to be short on grids and a wheel, and a `Problem`'s wording is tested too.

The tests also compare every answer with a slow, plain search (tests/model.tests) after each possible failure. They do so on all networks of up to five nodes that have no parallel edges or self-loops, and on larger random ones.

## Working on the package
layout.stet's opening comment says how the trees are built, and each other module's says how it does its part.

| Where | What's there |
|-|-|
| redblue.stet | The public calls. The other modules beside it are private, and x.tests tests x.stet. |
| rules/ | The claims about the public calls, by subject. proved.stet only makes Stet prove rules/no_panics.stet. |
| proofs/ | The lemmas. Those behind x.stet are in proofs/x.stet. |
| tests/ | Tests of the whole package, and the helpers that tests share. `stet test` runs them. |
| test/ | Scripts, which Stet finds by this folder's name. Only `stet test --scripts` runs them. |
| examples/ | Programs that use the package, and their tests. |
| bench/ | The program that times it. |
