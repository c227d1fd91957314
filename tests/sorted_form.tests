// Edges in any order get the trees of their sorted form, under the caller's own numbers.
import redblue { Color, Detour, Edge, Hop, Length, Trees }
import ./model { in_sorted_form, numbers_in_sorted_order }
import ./networks { FewEdges, FewNodes, network_of, pairs_of, small_network }

// The next hop of each node that has one.
fn next_hops(trees: Trees, color: Color) -> List<(Int, Int)> {
  by_node = List.filled_by(trees.node_count, node => trees.next_hop(node, color))
  pairs_of(by_node.filter_map(hop => hop))
}

test "it doesn't matter which end of an edge is written first" {
  middle = each((2, 1), (1, 2))
  trees = network_of(3, [(0, 1), middle, (2, 0)]).trees()
  expect next_hops(trees, :red) == [(0, 0), (1, 1)]
  expect next_hops(trees, :blue) == [(2, 1), (0, 2)]
  expect trees.edges[1] == Edge { a: middle.0, b: middle.1 }
}

test "two edges out of order get the sorted form's trees, under their own numbers" {
  trees = network_of(5, [(0, 1), (0, 2), (0, 4), (1, 3), (3, 4), (2, 3)]).trees()
  expect next_hops(trees, :red) == [(3, 3), (0, 1), (2, 5), (3, 4)]
  expect next_hops(trees, :blue) == [(0, 0), (3, 5), (1, 3), (0, 2)]
}

test "edges in reverse order get the sorted form's trees, under their own numbers" {
  trees = network_of(4, [(2, 3), (1, 3), (1, 2), (0, 3), (0, 2), (0, 1)]).trees()
  expect next_hops(trees, :red) == [(0, 5), (1, 2), (1, 1)]
  expect next_hops(trees, :blue) == [(2, 2), (0, 4), (0, 3)]
}

test "parallel edges are sorted by cost, and a failure names the caller's edge" {
  trees = Trees.new(2, [Edge { a: 1, b: 0, cost: 5 }, Edge { a: 0, b: 1, cost: 2 }], 0)
  expect next_hops(trees, :red) == [(0, 0)] and next_hops(trees, :blue) == [(0, 1)]
  expect trees.survivors(1, :edge(1)) == :only(:red)
  expect trees.detour(1, :edge(1))
    == Detour { color: :red, length: Length { hops: 1, cost: 5 }, extra_cost: 3 }
}

test "edges that are alike in ends and cost keep the caller's order" {
  trees = network_of(2, [(0, 1), each((1, 0), (0, 1))]).trees()
  expect next_hops(trees, :red) == [(0, 1)] and next_hops(trees, :blue) == [(0, 0)]
}

test "the first bad edge is the first in the caller's order" {
  expect network_of(3, [(2, 9), (0, 1), (0, 7)]).trees() fails :bad_edge(0)
}

test "any edges get their sorted form's answers, under their own numbers" (
  ends: FewEdges,
  root: FewNodes,
) {
  network = small_network(ends, root)
  trees = network.trees()
  sorted = in_sorted_form(network).trees()
  numbers = numbers_in_sorted_order(network)
  expect trees.edges == network.edges
  for node in 0..network.node_count {
    for color in Color.all {
      expect trees.next_hop(node, color)
        == sorted.next_hop(node, color).map(hop => Hop { ..hop, edge: numbers[hop.edge] })
    }

    for place, number in numbers {
      expect trees.detour(node, :edge(number)) == sorted.detour(node, :edge(place))
    }
  }
}
