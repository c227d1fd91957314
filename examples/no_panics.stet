must only panic explicitly

import redblue { Edge, Trees }

// Returns none if the network isn't valid, or if the node doesn't exist or has no primary hop.
fn next_node(node_count: Int, edges: [Edge], node: Int) -> Size? {
  claim never panics

  trees = Trees.new(node_count, edges, root: 0) catch _ { return none }
  if not trees.has(:node(node)) { return none }
  trees.primary_hop(node)?.node
}

fn main() {
  triangle = [Edge { a: 0, b: 1 }, Edge { a: 1, b: 2 }, Edge { a: 2, b: 0 }]
  if next_node(3, triangle, 2) is some(node) {
    Console.print("to node {node}")  // to node 0
  }
}
