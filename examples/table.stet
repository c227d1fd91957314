import redblue { Color, Edge, Hop, Trees }

data Table { primary: Hop?, repair: Color?, red: Hop?, blue: Hop? }

fn main() {
  // A ring of five nodes. This router is node 2.
  edges = List.filled_by(5, node => Edge { a: node, b: (node + 1) % 5 })
  trees = Trees.new(5, edges, root: 0)
  table = Table {
    primary: trees.primary_hop(2),
    repair: trees.repair(2)?.color,
    red: trees.next_hop(2, :red),
    blue: trees.next_hop(2, :blue),
  }

  if table.primary is some(hop) and table.repair is some(color) {
    Console.print("to node {hop.node}, or else {color}")  // to node 1, or else blue
  }
}
