// Small networks whose primary hops, repairs, trips and impacts were worked out by hand. The root
// of each is node 0.
import redblue { Edge, Trees }

// Each edge is its two ends and its cost.
pub fn trees_of(node_count: Size, edges: [(Int, Int, u32)]) -> Trees {
  Trees.new(node_count, edges.map(((a, b, cost)) => Edge { a, b, cost }), root: 0)
}

pub fn ring() -> Trees {
  trees_of(5, [(0, 1, 1), (1, 2, 1), (2, 3, 1), (3, 4, 1), (4, 0, 1)])
}

// A triangle hangs from the root by a bridge, and node 4 is cut off.
pub fn stalk() -> Trees { trees_of(5, [(0, 1, 1), (1, 2, 1), (2, 3, 1), (3, 1, 1)]) }

// Nodes 2, 3 and 4 all go through node 1, and node 4 has no other way.
pub fn hub() -> Trees {
  trees_of(6, [(0, 1, 1), (1, 2, 1), (1, 3, 1), (1, 4, 1), (2, 5, 1), (0, 5, 2), (3, 5, 4)])
}

// Node 1 has two cheapest paths, and its cheaper color shares a node with them.
pub fn tempting() -> Trees {
  trees_of(6, [
    (0, 3, 1),
    (0, 5, 5),
    (1, 2, 0),
    (1, 4, 3),
    (1, 5, 5),
    (2, 4, 3),
    (3, 4, 3),
    (3, 5, 1),
  ])
}

// Node 3 has two paths that are alike in hops and cost.
pub fn square() -> Trees { trees_of(4, [(2, 3, 2), (0, 2, 1), (1, 3, 1), (0, 1, 2)]) }

pub fn parallel() -> Trees { trees_of(2, [(1, 0, 5), (0, 1, 2), (1, 0, 2), (1, 1, 0)]) }

// Node 3's cheapest path is its longest, over edges that cost 0.
pub fn free_edges() -> Trees {
  trees_of(4, [(0, 1, 5), (0, 2, 0), (0, 3, 5), (1, 2, 0), (1, 3, 1), (2, 3, 3)])
}
