// The words that the other modules share: colors, edges, hops and paths.

pub type Color = red | blue

// Joins nodes a and b, in both directions. An edge's number is its index in the list of edges.
pub data Edge { a: Int, b: Int, cost: u32 = 1 }

// One step of a path: cross this edge, and arrive at this node.
pub data Hop { node: Size, edge: Size }

pub data Length { hops: Size, cost: Int }

internal fn Edge.is_within(self, node_count: Size) -> Bool {
  0 <= @a < node_count and 0 <= @b < node_count
}

internal fn Edge.joins(self, one: Int, other: Int) -> Bool {
  (@a == one and @b == other) or (@a == other and @b == one)
}
