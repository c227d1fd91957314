# Notes

## Open questions about the spec
- **Must routers agree when they list the same network differently?** Today they needn't, and packets can then loop. With root 0, the edges 0-1, 1-2, 2-0 send node 1's blue hop to 2, while 0-1, 2-1, 2-0 send node 2's blue hop to 1. Reordering the edges can do the same. The README tells callers to sort their list. The package could do that itself, but some networks would get other trees than they do in this version.
- **What is a detour's length?** The spec doesn't say whether edges have costs. Here each has one, which is 1 unless it's given, and lengths are reported both in hops and in cost. A detour is the whole way from a node to the root on a color that survives.
- **Must detours be as short as possible?** The spec only asks how long they are. The package tries to keep them short and promises no bound. Neither color has to be a shortest path, so `extra_cost` can be above 0 for a failure that's on none of the node's paths. On 30 random networks of 200 nodes, each linked to its nearest four, the detour around a node's own link averaged 1.3 times the best way around, and the worst took 24 hops where 3 would do.
- **Should a caller be able to set a lower limit on the size?** The only limit is 2^30 nodes or edges, and that many nodes need over 100 GB. A network that's within the limit but doesn't fit in memory isn't refused with a `Problem`.

## Rules that must always hold
1. Every node that's connected to the root has a red and a blue next hop, and following either color takes it to the root, over real edges and without a loop.
2. A node's red and blue paths share only the nodes and edges that all its paths to the root must use.
3. After any single failure, every node that's still connected has a working color.
4. A color is said to survive a failure exactly when its path avoids that failure.
5. A reported length is the true length of that path, and `shortest_cost` is that of the cheapest path.
6. Every valid network gets its trees: `Trees.new` ends, and doesn't panic.
7. `Trees.new` and `has` take any number at all, and refuse a bad one without a panic.

## Other rules
- The same node count, root and edges, in the same order and with their ends the same way round, always give the same trees, so routers that each compute them agree. That holds from one version of the package to the next too.
- When both colors survive a failure and cost the same, the detour is red.
- No color survives the failure of the root or of the node itself. The root survives any other failure, with a detour of length 0.
- A node that was never connected has no surviving color, whatever fails.
- An edge may cost 0.
- A node count of 0 or less is reported as a bad root, since no root is one of its nodes.
- If the input has several problems, its size is reported first, then the root, and then the first bad edge.
