// The words that the other modules share: colors, edges, hops and failures.

pub type Color = red | blue

// Joins nodes a and b, in both directions. An edge's number is its index in the list of edges.
pub data Edge { a: Int, b: Int, cost: u32 = 1 }

// One step of a path: cross this edge, and arrive at this node.
pub data Hop { node: Size, edge: Size }

// A node or an edge, by its number. When a node fails, so do all its edges.
pub type Failure = node(Size) | edge(Size)

pub data Length { hops: Size, cost: Int }

pub fn Color.other(self) -> Color {
  if self == :red { :blue } else { :red }
}

internal fn Edge.is_within(self, node_count: Size) -> Bool {
  0 <= @a < node_count and 0 <= @b < node_count
}

internal fn Edge.joins(self, one: Int, other: Int) -> Bool {
  (@a == one and @b == other) or (@a == other and @b == one)
}

internal fn Failure.is_within(self, node_count: Size, edge_count: Size) -> Bool {
  match self {
    :node(node) => node < node_count
    :edge(edge) => edge < edge_count
  }
}
