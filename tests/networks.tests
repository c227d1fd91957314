// The network that tests describe their input by, and the helpers that they all share.
import redblue { Edge, Failure, Hop, Trees }

pub data Network { node_count: Size, edges: List<Edge>, root: Size = 0 }

// Each edge is its two ends and its cost.
pub fn network_with_costs(node_count: Size, edges: [(Int, Int, u32)]) -> Network {
  Network { node_count, edges: edges.map(((a, b, cost)) => Edge { a, b, cost }) }
}

// Each edge is its two ends, and costs 1.
pub fn network_of(node_count: Size, pairs: [(Int, Int)]) -> Network {
  network_with_costs(node_count, pairs.map(((a, b)) => (a, b, u32(1))))
}

pub fn Network.trees(self) -> Trees { Trees.new(@node_count, @edges, @root) }

pub fn Network.failures(self) -> List<Failure> {
  List<Failure>.filled_by(@node_count, node => :node(node))
    + List<Failure>.filled_by(@edges.size, edge => :edge(edge))
}

// Each hop as a node and an edge.
pub fn pairs_of(hops: [Hop]) -> List<(Int, Int)> { hops.map(hop => (Int(hop.node), Int(hop.edge))) }

// For generated networks. With so few nodes and costs, ties, self-loops and edges that are alike
// are all common.
pub type FewNodes = Int where 0 <= it < 8
pub type FewCosts = u32 where it <= 2
pub type FewEdges = List<(FewNodes, FewNodes, FewCosts)> where it.size <= 24

pub fn small_network(ends: FewEdges, root: FewNodes) -> Network {
  Network { node_count: 8, edges: ends.map(((a, b, cost)) => Edge { a, b, cost }), root }
}
