# Notes

## Open questions about the spec
None.

## Rules that must always hold
1. Every node that's connected to the root has a red and a blue next hop, and following either color takes it to the root, over real edges and without a loop.
2. A node's red and blue paths share only the nodes and edges that all its paths to the root must use.
3. After any single failure, every node that's still connected has a working color.
4. A color is said to survive a failure exactly when its path avoids that failure.
5. A reported length is the true length of that path, and `shortest_cost` is that of the cheapest path.
6. Every valid network gets its trees: `Trees.new` ends, and doesn't panic.
7. `Trees.new` and `has` take any number at all, and refuse a bad one without a panic.
8. However each router lists the same network, a packet that follows one color from router to router reaches the root without a loop.
9. Every list gets the trees of its sorted form, and a list in sorted form gets the same answers in every version of the package.
10. Every edge number that goes in or comes out is the caller's own.
11. After any single failure, a packet from any node that's still connected arrives, without touching the failure. That's so even if each router takes its primary hop, repair and colors from its own listing of the network, whichever hop it picks from its list of primary hops, and whichever routers try their whole list before they repair.
12. Primary hops lead to the root without a loop, at the cheapest cost, whichever one each node picks from its list.
13. An impact is exactly what the trips from all the nodes add up to.
14. Every hop in a node's list of primary hops is over a real edge, and begins a cheapest path to the root.
15. The first hop in that list is the node's `primary_hop`, which primary paths and repairs go by. Trips and impacts describe routers that use only that hop.
16. However two routers list the network, a node's list has the same next nodes, in the same order.
17. However far each router has got in a changeover, no packet goes around forever, so long as each forwards it by the table of the generation that it began with, or drops it. If every router has that table, the packet arrives after any single failure that leaves its node connected in that generation.

## Other rules
- In a changeover, even the root drops a packet if it has no table for that packet's generation.
- A detour is the whole way from a node to the root on a color that survives. Neither color has to be a shortest path, so `extra_cost` can be above 0 for a failure that's on none of the node's paths.
- A network that's within the limit of 2^30 but doesn't fit in memory isn't refused with a `Problem`.
- When both colors survive a failure and cost the same, the detour is red.
- No color survives the failure of the root or of the node itself. The root survives any other failure, with a detour of length 0.
- A node that was never connected has no surviving color, whatever fails.
- The root's primary path is empty, with a length of 0, as its red and blue paths are.
- A packet that's dropped by the first hop of its repair has still switched, at the node where it's dropped.
- A rerouted node counts as rerouted even if its extra cost is 0.
- The failure of a node that was never connected, or of an edge that's nobody's primary hop, has an impact of 0, 0, 0.
- An edge may cost 0. So that no packet can loop, such an edge is only listed by the end whose primary path has more hops, or by the higher node if those tie, and such a self-loop is never listed.
- A node count of 0 or less is reported as a bad root, since no root is one of its nodes.
- If the input has several problems, its size is reported first, then the root, and then the first bad edge.
