// The words that the other modules share: colors, edges, hops and failures.

// The most nodes or edges that a network may have, which is the limit of the graph package.
internal const max_count = 1 << 30

// The most that an edge can cost. With max_count, this keeps the cost of any path below 2^62.
internal const max_cost = 0xffff_ffff

pub type Color = red | blue

// Joins nodes a and b, in both directions. An edge's number is its index in the caller's edges.
pub data Edge { a: Int, b: Int, cost: u32 = 1 }

// One step of a path: cross this edge, and arrive at this node.
pub data Hop { node: Size, edge: Size }

// A node or an edge, by its number. When a node fails, so do all its edges. It can hold any number,
// so that one from outside can be tested with `Trees.has`.
pub type Failure = node(Int) | edge(Int)

pub type Cost = Int where it >= 0

pub data Length { hops: Size, cost: Cost }

pub fn Color.other(self) -> Color {
  if self == :red { :blue } else { :red }
}

internal fn Edge.is_within(self, node_count: Size) -> Bool {
  0 <= @a < node_count and 0 <= @b < node_count
}

internal fn Edge.joins(self, one: Int, other: Int) -> Bool {
  (@a == one and @b == other) or (@a == other and @b == one)
}

internal fn Failure.is_within(self, node_count: Size, edge_count: Size) -> Bool {
  match self {
    :node(node) => 0 <= node < node_count
    :edge(edge) => 0 <= edge < edge_count
  }
}

internal fn Failure.blocks(self, hop: Hop) -> Bool {
  self == :node(hop.node) or self == :edge(hop.edge)
}

// The claims of this package are written in terms of these definitions, which are never compiled.

// Whether these hops lead from one node to the other, over edges that exist.
pub spec fn leads(edges: [Edge], from: Int, hops: [Hop], to: Int) -> Bool {
  hop = hops.first() else return from == to
  crosses(edges, from, hop) and leads(edges, hop.node, hops[1..], to)
}

pub spec fn crosses(edges: [Edge], from: Int, hop: Hop) -> Bool {
  hop.edge < edges.size
    and ((edges[hop.edge].a == from and edges[hop.edge].b == hop.node)
      or (edges[hop.edge].b == from and edges[hop.edge].a == hop.node))
}

// Whether the node or edge that failed is on the path, counting both its ends.
pub spec fn runs_into(from: Int, hops: [Hop], failure: Failure) -> Bool {
  match failure {
    :node(node) => visits(from, hops, node)
    :edge(edge) => takes(hops, edge)
  }
}

pub spec fn visits(from: Int, hops: [Hop], node: Int) -> Bool {
  from == node or (hops.size > 0 and visits(hops[0].node, hops[1..], node))
}

pub spec fn takes(hops: [Hop], edge: Int) -> Bool {
  hops.size > 0 and (hops[0].edge == edge or takes(hops[1..], edge))
}

// Whether the path never comes back to a node that it has left.
pub spec fn is_loop_free(from: Int, hops: [Hop]) -> Bool {
  hop = hops.first() else return true
  not visits(hop.node, hops[1..], from) and is_loop_free(hop.node, hops[1..])
}

pub spec fn cost_of(edges: [Edge], hops: [Hop]) -> Int {
  hop = hops.first() else return 0
  (edges.get(hop.edge)?.cost else 0) + cost_of(edges, hops[1..])
}

// Whether the hop's edge or its next node has failed.
pub spec fn is_blocked(hop: Hop, failure: Failure) -> Bool {
  match failure {
    :node(node) => hop.node == node
    :edge(edge) => hop.edge == edge
  }
}

// The part of a path that comes before its first blocked hop.
pub spec fn until_blocked(hops: [Hop], failure: Failure) -> [Hop] {
  hop = hops.first() else return []
  if is_blocked(hop, failure) { [] } else { [hop] + until_blocked(hops[1..], failure) }
}

pub spec fn last_node(from: Size, hops: [Hop]) -> Size { hops.last()?.node else from }

// Whether these are the same edges at the same costs, in any order and with either end first.
pub spec fn have_same_edges(one: [Edge], other: [Edge]) -> Bool {
  is_permutation(one.map(edge => ends_and_cost(edge)), other.map(edge => ends_and_cost(edge)))
}

pub spec fn ends_and_cost(edge: Edge) -> (Int, Int, u32) {
  (min(edge.a, edge.b), max(edge.a, edge.b), edge.cost)
}
