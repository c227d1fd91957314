// The network that tests describe their input by, and the helpers that they all share.
import redblue { Edge, Failure, Trees }

pub data Network { node_count: Size, edges: List<Edge>, root: Size = 0 }

// Each edge is its two ends, and costs 1.
pub fn network_of(node_count: Size, pairs: [(Int, Int)]) -> Network {
  Network { node_count, edges: pairs.map(((a, b)) => Edge { a, b }) }
}

pub fn Network.trees(self) -> Trees { Trees.new(@node_count, @edges, @root) }

pub fn Network.failures(self) -> List<Failure> {
  List<Failure>.filled_by(@node_count, node => :node(node))
    + List<Failure>.filled_by(@edges.size, edge => :edge(edge))
}
