import random
import ./links { links_of }
import ./tests/networks { network_of }

pub fn shortest_to_zero(node_count: Size, edges: [Edge]) -> Tree {
  shortest_tree(links_of(node_count, edges), edges, 0)
}

test "the shortest tree goes by cost, and not by hops" {
  tree =
    shortest_to_zero(4, [Edge { a: 0, b: 2, cost: 9 }, Edge { a: 0, b: 1 }, Edge { a: 1, b: 2 }])
  expect tree.path(2) == [Hop { node: 1, edge: 2 }, Hop { node: 0, edge: 1 }]
  expect tree.next[3] is none
}

test "of equally short paths, the one through the lowest node and its first edge is taken" {
  edges = network_of(4, [(0, 2), (0, 1), (2, 3), (1, 3), (1, 3)]).edges
  expect shortest_to_zero(4, edges).next[3] == Hop { node: 1, edge: 3 }
}

test "the costs are those that the graph package finds" (seed: u32) {
  var rng = random.new(seed)
  node_count = 1 + rng.below(200)
  edges = List.filled_by(rng.below(3 * node_count), _ => Edge {
    a: rng.below(node_count),
    b: rng.below(node_count),
    cost: u32(rng.below(4)),
  })

  paths = links_of(node_count, edges).shortest_paths([0], edges.map(edge => edge.cost))
  tree = shortest_to_zero(node_count, edges)
  for node, length in tree.lengths {
    expect paths.cost(node) == if tree.passes(node, 0) { length.cost } else { none }
  }
}
