// Next hops that never loop, and the paths that they make. Nothing here knows about colors.
import graph
import ./network { Edge, Failure, Hop, Length }

// The nodes are numbered so that those whose paths pass a node get a run of numbers, which is its
// span. The first of them is the node's own.
data Span { first: Size, size: Size }

// A node with no next hop is where paths end. That's the root, or a node that's cut off from it.
pub type Tree {
  pub readonly next: List<Hop?>,
  pub readonly lengths: List<Length>,
  spans: List<Span>,
}

// Panics if the hops loop.
pub fn Tree.new(edges: [Edge], take next: List<Hop?>) -> Tree {
  order = parents_first(next)
  lengths = measure(edges, next, order)
  spans = place_spans(next, order, pack_spans(next, order))
  Tree { next, lengths, spans }
}

// Lists the nodes so that each comes after its next hop.
pub fn parents_first(next: [Hop?]) -> List<u32> {
  hops = graph.Graph.of(next, (edit out, hop) => if hop is some(step) { out.add(step.node) })
  hops.reverse_toposort() catch _ { panic("the next hops loop") }
}

fn measure(edges: [Edge], next: [Hop?], order: [u32]) -> List<Length> {
  var lengths = List.filled(next.size, Length { hops: 0, cost: 0 })
  for node in order {
    hop = next[node] else continue
    rest = lengths[hop.node]
    lengths[node] = Length { hops: rest.hops + 1, cost: rest.cost + edges[hop.edge].cost }
  }

  lengths
}

// Sizes each span, and packs it beside its siblings. Each `first` counts from its parent's.
fn pack_spans(next: [Hop?], order: [u32]) -> List<Span> {
  var spans = List.filled(next.size, Span { first: 0, size: 1 }), total = 0
  for node in reverse order {
    size = spans[node].size
    if next[node] is some(hop) {
      spans[node].first = spans[hop.node].size
      spans[hop.node].size += size
    } else {
      spans[node].first = total
      total += size
    }
  }

  spans
}

// Makes each `first` count from 0.
fn place_spans(next: [Hop?], order: [u32], packed: [Span]) -> List<Span> {
  var spans = copy packed
  for node in order {
    if next[node] is some(hop) { spans[node].first += spans[hop.node].first }
  }

  spans
}

// Whether node is on the path that starts at from, counting both ends. It takes constant time.
pub fn Tree.passes(self, from: Size, node: Size) -> Bool {
  span = @spans[node]
  span.first <= @spans[from].first < span.first + span.size
}

// Whether the path that starts at from runs into the failure. It takes constant time.
pub fn Tree.meets(self, edges: [Edge], from: Size, failure: Failure) -> Bool {
  match failure {
    :node(node) => @passes(from, node)
    :edge(edge) => @leaves(from, edges[edge].a, edge) or @leaves(from, edges[edge].b, edge)
  }
}

// Whether the path that starts at from leaves this node by this edge.
fn Tree.leaves(self, from: Size, node: Size, edge: Size) -> Bool {
  @next[node]?.edge == edge and @passes(from, node)
}

pub fn Tree.path(self, from: Size) -> List<Hop> {
  var hops = List<Hop>(), at = from
  while @next[at] is some(hop) {
    hops.push(hop)
    at = hop.node
  }

  hops
}
