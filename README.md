# redblue
Gives every node of a network two next hops toward a root, a red one and a blue one, whose paths share no point of failure unless the network makes that unavoidable. When a link or a node breaks, a packet can switch to the color that survives, with no new routes to compute. Until then it can take the cheapest path, since each node also gets a primary hop, and a color that's ready for when that hop fails.

Add it to your project with `stet add PATH/TO/redblue net/redblue`.

```stet
import net/redblue { Edge, Trees }

fn main() {
  // A triangle, with node 3 hanging from node 2. Nodes and edges are numbered from 0.
  edges = [
    Edge { a: 0, b: 1 },
    Edge { a: 1, b: 2 },
    Edge { a: 2, b: 0 },
    Edge { a: 2, b: 3, cost: 5 },
  ]

  trees = Trees.new(4, edges, root: 0)

  // Edge 2 breaks. How does node 2 get to the root now?
  if trees.detour(2, :edge(2)) is some(detour) and trees.next_hop(2, detour.color) is some(hop) {
    Console.print("to node {hop.node}, at {detour.extra_cost} more")  // to node 1, at 1 more
  }

  Console.print("{trees.survivors(3, :node(2))}")  // neither
}
```

Once a packet takes a color, it has to stay on that color all the way to the root. examples/backbone.stet is a longer example.

## In a router
Only the router next to a failure notices it, and it can't tell whether the edge or the neighbor died. So it fills in its table beforehand, from its own list of the edges:

```stet
import net/redblue { Color, Edge, Hop, Trees }

data Table { primary: Hop?, repair: Color?, red: Hop?, blue: Hop? }

fn main() {
  // A ring of five nodes. This router is node 2.
  edges = List.filled_by(5, node => Edge { a: node, b: (node + 1) % 5 })
  trees = Trees.new(5, edges, root: 0)
  table = Table {
    primary: trees.primary_hop(2),
    repair: trees.repair(2)?.color,
    red: trees.next_hop(2, :red),
    blue: trees.next_hop(2, :blue),
  }

  if table.primary is some(hop) and table.repair is some(color) {
    Console.print("to node {hop.node}, or else {color}")  // to node 1, or else blue
  }
}
```

A packet starts with no color, and takes primary hops. If one is blocked, because its edge or its next node has failed, and the router has no other to try (see "Sharing traffic"), it marks the packet with its repair's color. From there on, every router sends it by that color's hop, even back through nodes that it has seen. A router drops it if there's no repair, or if its color is blocked. It never switches twice.

That gets a packet past any single failure, if its node still has a way to the root. **Nothing is promised for two failures at once.**

**A repair can take very many hops, even if its `extra_cost` is 0,** so a packet's hop limit could drop it. On a 64 by 64 grid where every edge costs 0 and the root is node 4095, node 4093's repair has 250 hops, where 4 would do. To count them, read the repair's `length.hops`, which runs from the node that switches to the root, and add the hops that the packet took to get to that node. `trip(start, failure).length.hops` is that total, if routers use only their first hop. If they share traffic it can be more, since equally cheap paths can differ in hops, but it's never more than twice the node count.

If each router computes the trees for itself, they have to share the node count, the nodes' numbers, the root, and which edges there are at what costs. Each may list the edges in any order, and with either end first. Every list gets the trees of its *sorted form*, which has the lower node first in each edge, and is ordered by lower node, then higher node, then cost. Earlier versions didn't sort, so a router that still runs one has to be given that form. When the network changes, routers have to change over as "Changing the network" says, or packets can loop.

An edge's number is always its place in your own list, which `trees.edges` gives back unchanged. So it needn't mean the same edge to another router. Edges that are alike in ends and cost can only be told apart by their order, which the sorted form keeps. Routers that list those differently still send packets through the same nodes, but can disagree on which of them a color takes, and so on which color survives when one fails.

## Sharing traffic
Where several hops are equally cheap, `primary_hops` lists them all, and a router may send each packet that has no color by any of them. Picking by the flow's number keeps a flow's packets together:

```stet
import net/redblue { Edge, Hop, Trees }

// The root and unconnected nodes have no hop to pick.
fn pick(hops: [Hop], flow: u64) -> Hop? {
  if hops.is_empty() { none } else { hops[flow % u64(hops.size)] }
}

fn main() {
  // A square. This router is node 3, in the corner that's farthest from the root.
  edges = [Edge { a: 0, b: 1 }, Edge { a: 0, b: 2 }, Edge { a: 1, b: 3 }, Edge { a: 2, b: 3 }]
  hops = Trees.new(4, edges, root: 0).primary_hops(3)
  for flow in 0..4 {
    if pick(hops, u64(flow)) is some(hop) {
      Console.print("flow {flow} goes to node {hop.node}")  // to nodes 1, 2, 1 and 2
    }
  }
}
```

Routers that all pick by the same number make the same choices, which can leave edges idle farther on. To avoid that, hash the flow's number together with the router's own. `pick` takes any 64-bit hash.

**If the picked hop is blocked, the router takes the first hop in its list that isn't, and only switches to its repair if they all are.** "A whole router" shows how. Such routers may be mixed with those that use only their first hop, and with those that try just their pick and then their first hop before they repair.

The first hop is always `primary_hop`, which primary paths and repairs go by. **Trips and impacts describe routers that use only their first hop.** So `trip` and `impact` don't count the traffic that's sent over the others, and can report a switch that a router with another working hop wouldn't make.

An edge that costs 0 is on a cheapest path in both directions. So that no packet can loop, it's only listed by the end whose primary path has more hops, or by the higher node if those tie. A self-loop is never listed.

## Changing the network
**Packets can loop forever if some routers forward them by a new network and others by the old one.** On a ring where one edge is down, it only takes one router that has rebuilt without that edge. A changed cost can do it too, even if it moves no primary hop.

So number each *generation* of the network, and never use a number for two different networks. **A packet carries the generation that it began with, and every router forwards it by that generation's table alone, or drops it if it has no such table.** Routers then change over in three steps:
1. They all build the new table, and keep the old one.
2. Once all have built it, each begins new packets with the new one, in its own time.
3. Once no packet uses the old table, they discard it.

However far each router has got, no packet goes around forever. If every router has the table for a packet's generation, that packet arrives after any single failure that leaves its node connected in that generation.

**An edge that has been taken out counts as the old generation's one failure.** So a packet of that generation may be dropped if a second edge is taken out, or anything else fails. A node that has been taken out counts in the same way.

## A whole router
This one shares its traffic, and changes over to a new network:

```stet
import net/redblue { Color, Edge, Hop, Trees }

// An edge's number can differ in each generation, so a router knows its links by their names.
pub data Link { name: Text, edge: Edge }
pub data Exit { node: Size, link: Text }

pub data Table { is_root: Bool, primary: List<Exit>, repair: Color?, red: Exit?, blue: Exit? }
pub data Packet { generation: Int, flow: u64, color: Color? = none }
pub type Action = send(Exit) | deliver | drop

// It has a table for each generation that's in use, and begins new packets with `current`.
pub data Router { node: Size, tables: Map<Int, Table> = Map(), current: Int = 1 }

pub fn Router.build(edit self, generation: Int, node_count: Int, links: [Link], root: Int) {
  trees = Trees.new(node_count, links.map(link => link.edge), root)
  if not trees.has(:node(@node)) { return }
  @tables[generation] = Table {
    is_root: @node == root,
    primary: trees.primary_hops(@node).map(hop => exit_of(hop, links)),
    repair: trees.repair(@node)?.color,
    red: trees.next_hop(@node, :red).map(hop => exit_of(hop, links)),
    blue: trees.next_hop(@node, :blue).map(hop => exit_of(hop, links)),
  }
}

fn exit_of(hop: Hop, links: [Link]) -> Exit { Exit { node: hop.node, link: links[hop.edge].name } }

pub fn Router.begin(self, flow: u64) -> Packet { Packet { generation: @current, flow } }

// `down` has the links that don't work, whether it's the link or the neighbor that has failed.
pub fn Router.forward(self, edit packet: Packet, down: [Text]) -> Action {
  table = @tables.get(packet.generation) else return :drop
  if table.is_root { return :deliver }
  if packet.color is none {
    if table.primary_exit(packet.flow, down) is some(exit) { return :send(exit) }
    packet.color = table.repair
  }

  color = packet.color else return :drop
  exit = (if color == :red { table.red } else { table.blue }) else return :drop
  if down.has(exit.link) { :drop } else { :send(exit) }
}

// Returns none if the packet has to switch to the repair.
fn Table.primary_exit(self, flow: u64, down: [Text]) -> Exit? {
  if @primary.is_empty() { return none }
  pick = @primary[flow % u64(@primary.size)]
  if not down.has(pick.link) { return pick }
  @primary.first_where(exit => not down.has(exit.link))
}

fn send(routers: [Router], start: Size, flow: u64, down: [Text]) {
  var packet = routers[start].begin(flow), at = start, nodes: List<Size> = [start]
  loop {
    match routers[at].forward(edit packet, down) {
      :send(exit) => at = exit.node
      :deliver => return Console.print("arrived by {nodes}")
      :drop => return Console.print("dropped after {nodes}")
    }

    nodes.push(at)
  }
}

fn main() {
  ring = [(0, 1), (1, 2), (2, 3), (3, 4), (0, 4)].map(((a, b)) => Link {
    name: "{a}-{b}",
    edge: Edge { a, b },
  })

  var routers = List.filled_by(5, node => Router { node })
  for edit router in routers { router.build(1, 5, ring, root: 0) }

  // Link 0-1 goes down, so generation 2 leaves it out.
  down: List<Text> = ["0-1"]
  rest = ring.filter(link => link.name != "0-1")

  // 1. Every router builds the new table, and keeps the old one.
  for edit router in routers { router.build(2, 5, rest, root: 0) }

  // 2. Each begins its packets with the new one, in its own time.
  routers[1].current = 2
  send(routers, 1, flow: 7, down)  // arrived by [1, 2, 3, 4, 0]
  send(routers, 2, flow: 7, down)  // arrived by [2, 1, 2, 3, 4, 0]
  for edit router in routers { router.current = 2 }

  // 3. Once no packet uses the old table, they discard it.
  for edit router in routers { _ = router.tables.swap_remove(1) }
  send(routers, 2, flow: 7, down)  // arrived by [2, 3, 4, 0]
}
```

## Calls
| Call | What it returns |
|-|-|
| `Trees.new(node_count, edges, root)` | Both trees. It fails if the root or an edge's end isn't a node, or there are more than 2^30 nodes or edges. |
| `next_hop(node, color)` | The next node, and the edge to it. The root has none. |
| `path(node, color)` | Every hop to the root. |
| `length(node, color)` | That path's number of hops, and its cost. |
| `shortest_cost(node)` | The cost of the cheapest path, which needn't follow either color. |
| `is_connected(node)` | Whether the node has any path to the root. If not, the four calls above return none. |
| `has(failure)` | Whether that node or edge exists. Its number can be any Int. |
| `survives(node, color, failure)` | Whether that color still reaches the root. |
| `survivors(node, failure)` | `:both`, `:only(color)` or `:neither`. |
| `detour(node, failure)` | The cheaper color that survives, its length, and how much more it costs than `shortest_cost`. It's none if the node is cut off. |
| `primary_hop(node)` | The first hop of the cheapest path. Ties go to the fewest hops, then the lowest next node, then the earliest edge in your list. The root and unconnected nodes have none. |
| `primary_hops(node)` | Every hop whose edge's cost, plus its next node's `shortest_cost`, is the node's own, but only one way over an edge that costs 0. They're ordered by the fewest hops on the next node's primary path, then the lowest next node, then the earliest edge in your list. Parallel edges are separate hops. It's empty for the root and unconnected nodes. |
| `primary_path(node)`, `primary_length(node)` | Each `primary_hop` on the way to the root, and that path's length, as for a color. |
| `repair(node)` | The `color` to switch to when the primary hop stops working, what it `guards`, its `length` and its `extra_cost`. It guards the `:node` if a color avoids that hop's next node, or else the `:edge` alone if one avoids that. Of two that would do, it's the cheaper, or red on a tie. It's none if neither would, or there's no primary hop. |
| `trip(start, failure)` | What happens to a packet, if routers use only their first hop: the `hops` that it took, their `length`, the node and color of its `switch` if it made one, and its `outcome`, which is `:arrived(extra_cost)` or `:dropped(node)`. From the failed node or an unconnected one, it's dropped at once. |
| `impact(failure)` | How many nodes are `rerouted`, since their trips switch and arrive, and the `greatest_extra_cost` among them, or 0. Also how many are `cut_off`, since their trips are dropped, apart from the failed node and those that were never connected. |

A color is `:red` or `:blue`, and a failure is `:node(n)` or `:edge(e)`. Edges are undirected and cost 1 unless you say otherwise. They may be parallel, or join a node to itself. Asking about a node or an edge that doesn't exist panics, so test a number from outside first, with `has(:node(n))` or `has(:edge(e))`.

## Ruling out panics
**A program that says `must not panic` can't be released if it calls this package.** Stet says "`new` may panic", since that line counts the package's guards and `panic` calls, even those that its claims prove can't fail. Write `must only panic explicitly` instead, and put `claim never panics` on your own function. That claim covers the package's code too, and a release proves it:

```stet
must only panic explicitly

import net/redblue { Edge, Trees }

// Returns none if the network isn't valid, or if the node doesn't exist or has no primary hop.
fn next_node(node_count: Int, edges: [Edge], node: Int) -> Size? {
  claim never panics

  trees = Trees.new(node_count, edges, root: 0) catch _ { return none }
  if not trees.has(:node(node)) { return none }
  trees.primary_hop(node)?.node
}

fn main() {
  triangle = [Edge { a: 0, b: 1 }, Edge { a: 1, b: 2 }, Edge { a: 2, b: 0 }]
  if next_node(3, triangle, 2) is some(node) {
    Console.print("to node {node}")  // to node 0
  }
}
```

## How it works
The edges are first put in sorted form (sorting.stet). The network is then built up from ears, which are paths whose two ends touch the part that's already built (ears.stet). Each ear's nodes go into one order, between its ends. Red hops go down that order and blue hops go up. Ears are cut from the tree of shortest paths, cheapest first, and each node then takes its cheapest hop in each direction. That keeps most detours short, but there's no bound, and one can be many times as long as the best way around the failure.

Primary hops come from a breadth-first search over the hops that are on cheapest paths (primary.stet). Each edge is in at most one node's list of them, and one sort puts all the lists in order (sharing.stet). An impact adds up the parts of that tree that hang from the blocked hops (impacts.stet).

Building takes O(m log m) time for m edges, plus linear time in the nodes. For a million nodes, bench/main.stet measures about a second on a grid, and 6 on a random network of three million edges, in 0.6 GB. Even a node with no edges takes about 100 bytes, so put a limit of your own on a node count from outside. After building, `path`, `primary_path`, `primary_hops` and `trip` take time in proportion to their hops, and every other call takes constant time.

## What's proved
These hold for every network of up to 2^30 nodes and edges, with edge costs from 0 to 2^32 - 1. The claims are in redblue.stet and rules/.

**Calls**
- `Trees.new` always ends, and never panics (but see "Ruling out panics"). It fails only for the reasons in the table, and reports the size first, then the root, and then the first bad edge.
- Every other call in the table ends, and doesn't panic if its nodes and edges exist. `has` says exactly which do, and never panics.
- The edges that you read back are those that you gave, and the edge numbers in hops, paths and failures are places in that list.

**Colors**
- Every node that has a path to the root gets both colors, and following either reaches the root, over real edges and without a loop.
- A node's red and blue paths share only nodes and edges that all its paths to the root must use.
- A color is said to survive exactly when its path avoids the failure.
- After any single failure, every node that's still connected has a working color. `detour` returns the cheaper one, or red if they cost the same.
- The hops and cost that are reported for a color or a detour are those of its path. A detour's `extra_cost` is its cost minus `shortest_cost`, and is never negative.

**Cheapest paths**
- `shortest_cost` is the cost of a real path to the root, and no path costs less.
- The primary path reaches the root at that cost, without a loop, and `primary_length` is its length. Ties are broken as the table says.
- `primary_hops` has just the hops that the table and "Sharing traffic" describe, each once and in the table's order. Each is over a real edge and begins a cheapest path, and the first is `primary_hop`.
- While nothing has failed, a packet reaches the root at the cheapest cost and without a loop, whichever of those hops each node picks.

**Failures**
- A repair is the `detour` around the primary hop's next node, which avoids that hop's edge too. If there's no such detour, it's the one around the edge alone.
- A trip follows each node's first primary hop and then the repair, as "In a router" says. Its hops are real and never touch the failure, and its length and outcome are those of its hops.
- After any single failure, a packet from any node that's still connected arrives, without touching the failure. That's so whichever of its `primary_hops` each node picks.
- An impact is exactly what the trips from all the nodes add up to.

**Routers that each list the same network in their own way**
- They give a node the same next node in each color, and for its primary hop, over edges that are alike in ends and cost. Its `primary_hops` have the same next nodes, in the same order.
- A packet that follows one color from router to router reaches the root without a loop.
- After any single failure, a packet from any node that's still connected arrives without touching the failure, whichever of its `primary_hops` each router picks, and whichever routers try their whole list before they repair. That's so even if they order alike edges differently.

**Routers that are changing over**
- A packet that's forwarded only by its own generation's tables takes at most twice as many hops as that generation has nodes, so it can't go around forever. That's so whichever tables each router has, whatever it picks, and however many things have failed, so long as those tables are all of the same network.

**What the proofs leave out**
- Your routers' own code. A packet is only proved to arrive if they all run this version, and forward it as "In a router" and "Sharing traffic" say. So when a picked hop is blocked, a router has to try at least its first hop before its repair, which may lead into the same failure.
- What one router says of another's edges. If they order alike edges differently, a color that survives by one's `survives` or `detour` may cross the failed edge at the other.
- Time, and running out of memory.
- Stet's own libraries, such as its heap and the graph package, which the proofs take at their word.

`Trees.new` also checks the red and blue hops on every call (soundness.stet), but not its other answers. That check is proved to pass, and stays for the sake of builds that skip the proofs.

## What's only tested
- That a packet arrives during a changeover. While every router has its generation's table, the proofs above apply to that generation, but no claim follows the three steps. examples/changeovers.tests runs them on random changes, with packets under way.
- This page's examples, and that "A whole router" only repairs when every hop in its list is blocked. They're the programs in examples/, and test/readme.sh checks that they match. test/release.sh releases a program that rules out panics.
- That building takes O(m log m) time, and how long the other calls take. test/growth.sh counts the work on nine shapes of network, at two sizes each, and test/large.stet runs networks of a million nodes.
- Which trees you get, of the many that would keep the rules. tests/agreement.tests pins them for grids, wheels and other networks with many ties, so that a change can't make two versions disagree unnoticed. tests/sorted_form.tests checks that a list gets the same hops and detours as its sorted form, even where edges are alike.
- That detours are short, on grids and a wheel.
- The wording of a `Problem`.

The tests also compare every answer with a plain search after each possible failure, on all simple networks of up to five nodes and on larger random ones.
