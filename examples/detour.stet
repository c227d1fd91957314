import redblue { Edge, Trees }

fn main() {
  // A triangle, with node 3 hanging from node 2. Nodes and edges are numbered from 0.
  edges = [
    Edge { a: 0, b: 1 },
    Edge { a: 1, b: 2 },
    Edge { a: 2, b: 0 },
    Edge { a: 2, b: 3, cost: 5 },
  ]

  trees = Trees.new(4, edges, root: 0)

  // Edge 2 breaks. How does node 2 get to the root now?
  if trees.detour(2, :edge(2)) is some(detour) and trees.next_hop(2, detour.color) is some(hop) {
    Console.print("to node {hop.node}, at {detour.extra_cost} more")  // to node 1, at 1 more
  }

  Console.print("{trees.survivors(3, :node(2))}")  // neither
}
