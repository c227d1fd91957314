// Networks that several tests and scripts use.
import random
import redblue { Edge, Failure }
import ./networks { Network, network_of }

pub fn grid(side: Size) -> Network {
  var pairs = List<(Int, Int)>()
  for node in 0..side * side {
    if node % side > 0 { pairs.push((node - 1, node)) }
    if node >= side { pairs.push((node - side, node)) }
  }

  network_of(side * side, pairs)
}

// The hub is node 0.
pub fn wheel(spokes: Size) -> Network {
  var pairs = List<(Int, Int)>()
  for node in 1..=spokes { pairs.extend([(0, node), (node, node % spokes + 1)]) }
  network_of(spokes + 1, pairs)
}

pub fn complete(node_count: Size) -> Network {
  var pairs = List<(Int, Int)>()
  for a in 0..node_count {
    for b in 0..a { pairs.push((a, b)) }
  }

  network_of(node_count, pairs)
}

// A chain whose edges cost 0, so that it's the tree of shortest paths.
fn spine(node_count: Size) -> List<Edge> {
  List.filled_by(node_count - 1, node => Edge { a: node, b: node + 1, cost: 0 })
}

// Each chord closes a long cycle, whose top is far from one of its ends.
pub fn chords(node_count: Size) -> Network {
  var rng = random.new(1)
  extra = List.filled_by(node_count, _ => Edge {
    a: rng.below(node_count),
    b: rng.below(node_count),
    cost: 9,
  })

  Network { node_count, edges: spine(node_count) + extra }
}

// One ear, whose nodes are each inserted next to the last, which uses up the labels there.
pub fn circle(node_count: Size) -> Network {
  Network { node_count, edges: spine(node_count) + [Edge { a: node_count - 1, b: 0 }] }
}

// Every edge is a block of its own.
pub fn chain(node_count: Size) -> Network { Network { node_count, edges: spine(node_count) } }

// Many small blocks, which all have the root as their gate.
pub fn windmill(blades: Size) -> Network {
  var pairs = List<(Int, Int)>()
  for tip in 1..2 * blades by 2 { pairs.extend([(0, tip), (tip, tip + 1), (tip + 1, 0)]) }
  network_of(2 * blades + 1, pairs)
}

// Each node from 2 on has one edge to the root and one to node 1, which can use any of them.
pub fn spindle(ways: Size) -> Network {
  var pairs = List<(Int, Int)>()
  for node in reverse 2..ways + 2 { pairs.extend([(node, 0), (node, 1)]) }
  network_of(ways + 2, pairs)
}

// The hub has many edges, but just one primary hop.
pub fn wheel_from_its_rim(spokes: Size) -> Network { Network { ..wheel(spokes), root: 1 } }

// Builds the trees, and makes each call that should take constant time, once for every node.
pub fn use_every_node(network: Network) -> Size {
  trees = network.trees()
  var detours: Size = 0
  for node in 0..network.node_count {
    _ = (trees.next_hop(node, :red), trees.length(node, :blue), trees.shortest_cost(node))
    for failure in [Failure.node(1), :edge(0)] {
      if trees.detour(node, failure) is not none { detours += 1 }
    }

    _ = (trees.primary_hop(node), trees.primary_length(node), trees.repair(node))
    _ = (trees.impact(:node(0)), trees.impact(:node(node)), trees.impact(:edge(0)))

    // All the lists together have no more hops than there are edges, and node 0's is always short.
    _ = (trees.primary_hops(node), trees.primary_hops(0))

    // These have few hops, however large the network is. Node 1 is near the root in each shape.
    _ = (trees.primary_path(1), trees.trip(1, :node(node)))
    if trees.primary_hop(node) is some(hop) and trees.repair(node) is none {
      _ = trees.trip(node, :edge(hop.edge))
    }
  }

  detours
}
