import redblue { Edge, Hop, Trees }

// The root and unconnected nodes have no hop to pick.
fn pick(hops: [Hop], flow: u64) -> Hop? {
  if hops.is_empty() { none } else { hops[flow % u64(hops.size)] }
}

fn main() {
  // A square. This router is node 3, in the corner that's farthest from the root.
  edges = [Edge { a: 0, b: 1 }, Edge { a: 0, b: 2 }, Edge { a: 1, b: 3 }, Edge { a: 2, b: 3 }]
  hops = Trees.new(4, edges, root: 0).primary_hops(3)
  for flow in 0..4 {
    if pick(hops, u64(flow)) is some(hop) {
      Console.print("flow {flow} goes to node {hop.node}")  // to nodes 1, 2, 1 and 2
    }
  }
}
