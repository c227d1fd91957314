# Notes

## Open questions about the spec
None.

## Rules that must always hold
1. Every node that's connected to the root has a red and a blue next hop. Following either color takes a packet to the root, over real edges and without a loop, however each router orders the edges.
2. A node's red and blue paths share only the nodes and edges that all its paths to the root must use. So after any single failure, every node that's still connected has a working color.
3. What's reported is true. A color is said to survive a failure exactly when its path avoids it, a length is that of its path, `shortest_cost` is that of the cheapest path, and an impact is exactly what the trips from all the nodes add up to.
4. `Trees.new` and `has` take any number at all, and always end without a panic. Every valid network gets its trees, and a bad number is refused.
5. A network gets the trees of its sorted form, so a node's primary hops have the same next nodes in the same order, however each router orders the edges. Edges that are in sorted form get the same answers in every version of the package.
6. Every edge number that goes in or comes out is the caller's own.
7. Every hop in a node's list of primary hops is over a real edge, and whichever one each node picks, they lead to the root without a loop and at the cheapest cost. The first is the node's `primary_hop`, which primary paths, repairs, trips and impacts go by.
8. After any single failure, a packet from any node that's still connected arrives, without touching the failure. That's so even if each router builds its table from its own order of the edges, whichever primary hop it picks, and whichever routers try their whole list before they repair.
9. However far each router has got in a changeover, no packet goes around forever, so long as each forwards it by the table of the generation that it began with, or drops it. If every router has that table, the packet arrives after any single failure that leaves its node connected in that generation.

## Other rules
- A node count of 0 or less is reported as a bad root, since no root is one of its nodes.
- A network that's within the limit of 2^30 but doesn't fit in memory isn't refused with a `Problem`.
- The root's red, blue and primary paths are empty, with a length of 0. It survives any failure but its own, with a detour of length 0.
- No color survives the failure of the root or of the node itself, or any failure at all if the node was never connected.
- Neither color has to be a shortest path, so a detour's `extra_cost` can be above 0 for a failure that's on none of the node's paths.
- A packet that's dropped by the first hop of its repair has still switched, at the node where it's dropped.
- A rerouted node counts as rerouted even if its extra cost is 0.
- The failure of a node that was never connected, or of an edge that's nobody's primary hop, has an impact of 0, 0, 0.
- In a changeover, even the root drops a packet if it has no table for that packet's generation.
