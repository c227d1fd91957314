// 0 - 3 - 1, with 2 hanging from 3 as well, and 4 by itself.
fn sample() -> Tree {
  edges = [Edge { a: 0, b: 3, cost: 5 }, Edge { a: 3, b: 1, cost: 7 }, Edge { a: 2, b: 3 }]
  Tree.new(
    edges,
    [none, Hop { node: 3, edge: 1 }, Hop { node: 3, edge: 2 }, Hop { node: 0, edge: 0 }, none],
    proof_only([0, 2, 2, 1, 0]),
  )
}

test "a path follows the next hops to their end" {
  tree = sample()
  expect tree.path(1) == [Hop { node: 3, edge: 1 }, Hop { node: 0, edge: 0 }]
  expect tree.path(0).is_empty() and tree.path(4).is_empty()
}

test "a length counts the hops and adds up their costs" {
  tree = sample()
  expect tree.lengths.map(length => (length.hops, length.cost))
    == [(0, 0), (2, 12), (2, 6), (1, 5), (0, 0)]
}

test "each node is listed after its next hop, and otherwise the lowest first" {
  expect sample().parents_first().nodes == [0, 3, 1, 2, 4]
}

// The test below takes cubic time.
type Picks = List<u8> where it.size <= 60

test "a path passes the nodes that are on it, and no others" (picks: Picks) {
  // Each node leads to a later one, or to none.
  var next = List<Hop?>()
  for node, pick in picks {
    parent = node + 1 + Int(pick) % 4
    next.push(if parent < picks.size { Hop { node: parent, edge: 0 } } else { none })
  }

  tree = Tree.new([Edge { a: 0, b: 0 }], next, proof_only(range_list(0, next.size).reversed()))
  for from in 0..picks.size {
    path = tree.path(from)
    for node in 0..picks.size {
      expect tree.passes(from, node) == (node == from or path.any(hop => hop.node == node))
    }

    passing = List.filled_by(picks.size, other => tree.passes(other, from))
    expect tree.traffic(from) == passing.count(passes => passes)
  }
}
