# Reviews

## 2027-01-09, at 285eea2
**No bug was found.**

### What was tried
All of it was from a separate program that imports the package.
- Every call, for every node after every failure, against a search written for this review, on 16,000 random networks of up to 60 nodes. They had many ties, costs of 0 and of 2^32 - 1, parallel edges, self-loops, nested blocks, unconnected nodes and any root.
- On the same networks, routers with two or three different shuffled lists. After each failure, every packet that still had a way arrived, for every pick from `primary_hops`.
- 22 awkward shapes, with 100,000 and a million nodes or edges, such as a million parallel edges, nested ears and a grid that costs 0. The slowest built in 3 s. Nothing was run near the limit of 2^30.
- Bad node counts, roots and ends, up to the extremes of an Int. Each was refused with the right `Problem`.
- 20,000 lists in sorted form, which got the same red and blue hops as at b5ee982 and 1ea1eda.
- README.md's three examples, which print what they say, and a release of the importing program.

### For the owner to decide
These all keep to the spec and the tickets, but could hurt a user. The root is 0, and edges cost 1 unless a cost follows in brackets.
1. **A router takes a costly repair while another hop in its list still works.** Take 0-1 (100), 0-2, 1-2, 1-2. Node 1 lists both edges to node 2, at a cost of 2. When edge 2 fails, a packet that picked it switches to red and pays 100, though edge 3 still costs 2. Should a router try the rest of its list before it repairs? That could also save some packets from two failures: with 0-1, 0-2, 0-3, 1-4, 2-4, 3-4 and nodes 1 and 2 both down, node 4's first hop and its repair are both blocked, though it lists node 3.
2. **`impact` misleads a planner whose routers share traffic.** On the 8 by 8 grid, it says that the root's two edges reroute 56 nodes and 7. Shared evenly, each carries the same 31.5 units. README.md warns of this. Is an impact for shared traffic wanted?
3. **README.md's `pick` panics on the hash that README.md recommends.** Its `flow` is a Size, so a hash above 2^56 stops the caller with "not a valid Size". Nearly every 63-bit hash is that large. The package isn't at fault, but callers will copy the example. Should it take a u64?
4. **`detour` can name a color that another router sends into the failure.** Take 0-1, 0-1, 1-2, where router 1 has the two alike edges the other way around. When router 2's edge 0 fails, its `detour` says red, and router 1's red hop is that very edge. README.md warns of this, and packets that switch by `repair` aren't affected. Is the warning enough?
5. **An edge that costs 0 is shared in one direction only.** With 0-1, 0-2, 1-2 (0), node 2 lists nodes 0 and 1, but node 1 lists only node 0. The ticket's words would have node 1 list node 2 too, which could loop. This is the open question in NOTES.md.

Two other gaps are still there, but the owner has settled them: a detour has no bound, and a network that doesn't fit in memory isn't refused. A node with no edges took 104 bytes.
