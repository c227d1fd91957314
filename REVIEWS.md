# Reviews

## 2027-01-09, at 285eea2
**No bug was found.**

### What was tried
All of it was from a separate program that imports the package.
- Every call, for every node after every failure, against a search written for this review, on 16,000 random networks of up to 60 nodes. They had many ties, costs of 0 and of 2^32 - 1, parallel edges, self-loops, nested blocks, unconnected nodes and any root.
- On the same networks, routers with two or three different shuffled lists. After each failure, every packet that still had a way arrived, for every pick from `primary_hops`.
- 22 awkward shapes, with 100,000 and a million nodes or edges, such as a million parallel edges, nested ears and a grid that costs 0. The slowest built in 3 s. Nothing was run near the limit of 2^30.
- Bad node counts, roots and ends, up to the extremes of an Int. Each was refused with the right `Problem`.
- 20,000 lists in sorted form, which got the same red and blue hops as at b5ee982 and 1ea1eda.
- README.md's three examples, which print what they say, and a release of the importing program.

### For the owner to decide
These all keep to the spec and the tickets, but could hurt a user. The root is 0, and edges cost 1 unless a cost follows in brackets.
1. **A router takes a costly repair while another hop in its list still works.** Take 0-1 (100), 0-2, 1-2, 1-2. Node 1 lists both edges to node 2, at a cost of 2. When edge 2 fails, a packet that picked it switches to red and pays 100, though edge 3 still costs 2. Should a router try the rest of its list before it repairs? That could also save some packets from two failures: with 0-1, 0-2, 0-3, 1-4, 2-4, 3-4 and nodes 1 and 2 both down, node 4's first hop and its repair are both blocked, though it lists node 3.
2. **`impact` misleads a planner whose routers share traffic.** On the 8 by 8 grid, it says that the root's two edges reroute 56 nodes and 7. Shared evenly, each carries the same 31.5 units. README.md warns of this. Is an impact for shared traffic wanted?
3. **README.md's `pick` panics on the hash that README.md recommends.** Its `flow` is a Size, so a hash above 2^56 stops the caller with "not a valid Size". Nearly every 63-bit hash is that large. The package isn't at fault, but callers will copy the example. Should it take a u64?
4. **`detour` can name a color that another router sends into the failure.** Take 0-1, 0-1, 1-2, where router 1 has the two alike edges the other way around. When router 2's edge 0 fails, its `detour` says red, and router 1's red hop is that very edge. README.md warns of this, and packets that switch by `repair` aren't affected. Is the warning enough?
5. **An edge that costs 0 is shared in one direction only.** With 0-1, 0-2, 1-2 (0), node 2 lists nodes 0 and 1, but node 1 lists only node 0. The ticket's words would have node 1 list node 2 too, which could loop. This is the open question in NOTES.md.

Two other gaps are still there, but the owner has settled them: a detour has no bound, and a network that doesn't fit in memory isn't refused. A node with no edges took 104 bytes.

## 2027-01-09, second review, at 5e42f25
**No bug was found.**

### What was tried
All of it was from separate programs that import the package, where the review above didn't look.
- Changes that shouldn't matter, on 20,000 random networks: scaling the costs up to near 2^32, and adding self-loops, an island, or a block that hangs from one node. No hop, list or repair's color changed. A development build gave the same answers.
- On the same networks, every cheapest hop that a list leaves out would close a loop, as NOTES.md says.
- Repairs against the best way around the failure, on 13 networks such as fat trees, tori and backbones, each with two numberings. The median was 1.0 to 1.5 times the best cost, and the worst 8.6.
- 26 shapes at two sizes, up to three million edges, most of them made to use up the ring's labels. The slowest built in 6 s, and no query slowed down at a node with many edges. README.md's times and memory hold.
- A ring of 20 million nodes at the greatest cost, whose paths cost more than 2^56. Its repair, trip and impacts were exact, and it took 7 s and 5 GB.
- Networks read from JSON, answers written to it and read back, 64 tasks that share one `Trees`, and 3,000 rebuilds, which didn't grow memory.
- Routers that are partway through a change to the network, and callers that rule out panics. Both are below.

Only native builds were run, and no JavaScript or Wasm.

### For the owner to decide
These keep to the spec and the tickets too, and the five above still stand. The root is 0, and edges cost 1 unless a cost follows in brackets.
1. **Packets can loop while some routers have rebuilt and others haven't.** README.md says that routers have to share their edges and costs, but not how to get from one network to the next, which every real network has to do.
   - Take the ring 0-1, 1-2, 2-3, 3-4, 0-4, with 0-1 down. Node 2's packet arrives by the repair. Once router 1 alone has rebuilt without that edge, the packet goes between nodes 2 and 1 forever.
   - A change that moves no primary hop can do it too. Take 0-1, 0-2, 1-2 (2), 1-3, 2-3, where router 1 alone has raised the cost of 1-2 to 3. When 0-1 fails, node 1's packet turns red, and goes between nodes 1 and 3 forever.
   - The colors can move far more than the primary hops. On a backbone of 300 nodes, removing one edge usually changed about one red hop. But one edge changed 286 of them, and only 3 primary hops.

   Should README.md warn of this, and say how to change over?
2. **A program that says `must not panic` can't be released if it calls the package,** though README.md says that `Trees.new` never panics. With one call on a triangle, `stet release` says "`new` may panic", and counts 134 places. It says so of `trip`, `impact` and `primary_hops` too, even after `has`. No call did panic. The same caller is released with `must only panic explicitly`, and `claim never panics` on its own function is proved. Should README.md tell callers that?
3. **Where edges cost 0, a repair can take so many hops that a packet's hop limit would drop it.** Take an 8 by 8 grid, numbered row by row, where every edge costs 0 and the root is node 55. Node 63's repair has 27 hops, where 3 would do. On a 64 by 64 grid with the root at 4095, node 4093's is red, with 250 hops, where blue has 126 and 4 would do. Each reports an `extra_cost` of 0, as `impact` does, so only the length shows it. No bound on a detour is promised, but should README.md mention hops?
