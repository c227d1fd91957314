// The network that tests describe their input by, and the helpers that they all share.
import redblue { Edge, Failure, Trees }

pub data Network { node_count: Size, edges: List<Edge>, root: Size = 0 }

// Each edge is its two ends and its cost.
pub fn network_with_costs(node_count: Size, edges: [(Int, Int, u32)], root: Size = 0) -> Network {
  Network { node_count, edges: edges.map(((a, b, cost)) => Edge { a, b, cost }), root }
}

// Each edge is its two ends, and costs 1.
pub fn network_of(node_count: Size, pairs: [(Int, Int)]) -> Network {
  network_with_costs(node_count, pairs.map(((a, b)) => (a, b, u32(1))))
}

pub fn Network.trees(self) -> Trees { Trees.new(@node_count, @edges, @root) }

pub fn Network.failures(self) -> List<Failure> {
  List<Failure>.filled_by(@node_count, node => :node(node))
    + List<Failure>.filled_by(@edges.size, edge => :edge(edge))
}
