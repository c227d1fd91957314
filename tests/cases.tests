// Small networks whose answers were worked out by hand. The root of each is node 0.
import ./networks { Network, network_of, network_with_costs }

pub fn ring() -> Network { network_of(5, [(0, 1), (1, 2), (2, 3), (3, 4), (0, 4)]) }

// A triangle, with node 3 hanging from node 2 by a bridge.
pub fn kite() -> Network { network_of(4, [(0, 1), (1, 2), (2, 0), (2, 3)]) }

// A triangle hangs from the root by a bridge, and node 4 is cut off.
pub fn stalk() -> Network { network_of(5, [(0, 1), (1, 2), (2, 3), (3, 1)]) }

// Nodes 2, 3 and 4 all go through node 1, and node 4 has no other way.
pub fn hub() -> Network {
  network_with_costs(6, [
    (0, 1, 1),
    (1, 2, 1),
    (1, 3, 1),
    (1, 4, 1),
    (2, 5, 1),
    (0, 5, 2),
    (3, 5, 4),
  ])
}

// Node 1 has two cheapest paths, and its cheaper color shares a node with them.
pub fn tempting() -> Network {
  network_with_costs(6, [
    (0, 3, 1),
    (0, 5, 5),
    (1, 2, 0),
    (1, 4, 3),
    (1, 5, 5),
    (2, 4, 3),
    (3, 4, 3),
    (3, 5, 1),
  ])
}

// Node 3 is in the corner that's farthest from the root.
pub fn square() -> Network { network_of(4, [(0, 1), (0, 2), (1, 3), (2, 3)]) }

// Its edges differ in cost, but node 3's two paths are still alike in hops and cost.
pub fn uneven_square() -> Network {
  network_with_costs(4, [(2, 3, 2), (0, 2, 1), (1, 3, 1), (0, 1, 2)])
}

pub fn parallel() -> Network {
  network_with_costs(2, [(1, 0, 5), (0, 1, 2), (1, 0, 2), (1, 1, 0)])
}

// Node 3's cheapest path is its longest, over edges that cost 0.
pub fn free_edges() -> Network {
  network_with_costs(4, [(0, 1, 5), (0, 2, 0), (0, 3, 5), (1, 2, 0), (1, 3, 1), (2, 3, 3)])
}
