import ./shortest { shortest_to_zero }
import ./tests/networks { network_of }

test "a cycle is listed just below its top, on both sides" {
  // A square hangs from node 1.
  edges = network_of(6, [(0, 1), (1, 2), (1, 3), (2, 4), (3, 5), (4, 5)]).edges
  cycle = Cycle { cost: 7, edge: 5 }
  expect cycles_below_tops(shortest_to_zero(6, edges), edges, 0)
    == [[], [], [cycle], [cycle], [], []]
}

test "a parallel edge closes a cycle, but a self-loop or an edge that's cut off doesn't" {
  edges = [
    Edge { a: 0, b: 1 },
    Edge { a: 1, b: 0, cost: 2 },
    Edge { a: 1, b: 1 },
    Edge { a: 2, b: 3 },
  ]
  expect cycles_below_tops(shortest_to_zero(4, edges), edges, 0)
    == [[], [Cycle { cost: 3, edge: 1 }], [], []]
}

// The test below takes cubic time.
type Picks = List<u8> where it.size <= 60

test "jumping finds the same node as walking" (picks: Picks) {
  var edges = List<Edge>()
  for at, pick in picks {
    edges.push(Edge { a: at + 1, b: max(at - Int(pick) % 3, 0) })
  }

  tree = shortest_to_zero(edges.size + 1, edges)
  jumps = jump_pointers(tree)
  for from in 0..=edges.size {
    nodes = [from] + tree.path(from).map(hop => hop.node)
    for other in 0..=edges.size {
      expect last_before_meeting(tree, jumps, from, other)
        == nodes.last_where(node => not tree.passes(other, node))
    }
  }
}
