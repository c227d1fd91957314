import random
import redblue { Edge }
import ./model { expect_rules }
import ./networks { FewEdges, FewNodes, Network, network_of, small_network }

test "the rules hold in every simple network of up to five nodes" {
  for node_count in 1..=5 {
    var pairs = List<(Int, Int)>()
    for a in 0..node_count {
      for b in 0..a { pairs.push((a, b)) }
    }

    for choice in 0..1 << pairs.size {
      var chosen = List<(Int, Int)>()
      for at, pair in pairs {
        if ((choice >> at) & 1) == 1 { chosen.push(pair) }
      }

      expect_rules(network_of(node_count, chosen))
    }
  }
}

type EdgesAtAnyCost = List<(FewNodes, FewNodes, u32)> where it.size <= 24

test "the rules hold with any edges, costs and root" (ends: EdgesAtAnyCost, root: FewNodes) {
  edges = ends.map(((a, b, cost)) => Edge { a, b, cost })
  expect_rules(Network { node_count: 8, edges, root })
}

test "the rules hold where many paths cost the same" (ends: FewEdges, root: FewNodes) {
  expect_rules(small_network(ends, root))
}

// Few edges, between nodes with nearby numbers, make for many blocks and long ears.
test "the rules hold in larger, sparse networks" (seed: u32) {
  var rng = random.new(seed), edges = List<Edge>()
  node_count = 10 + rng.below(30)
  reach = 2 + rng.below(node_count)
  for _ in 0..node_count + rng.below(node_count) {
    a = rng.below(node_count)
    edges.push(Edge { a, b: (a + 1 + rng.below(reach)) % node_count, cost: u32(rng.below(6)) })
  }

  expect_rules(Network { node_count, edges, root: rng.below(node_count) })
}
