// Next hops that never loop, and the paths that they make. Nothing here knows about colors.
import graph
import ./network { Edge, Hop, Length }

// A node with no next hop is where paths end. That's the root, or a node that's cut off from it.
pub type Tree { pub readonly next: List<Hop?>, pub readonly lengths: List<Length> }

// Panics if the hops loop.
pub fn Tree.new(edges: [Edge], take next: List<Hop?>) -> Tree {
  var lengths = List.filled(next.size, Length { hops: 0, cost: 0 })
  for node in parents_first(next) {
    hop = next[node] else continue
    rest = lengths[hop.node]
    lengths[node] = Length { hops: rest.hops + 1, cost: rest.cost + edges[hop.edge].cost }
  }

  Tree { next, lengths }
}

// Lists the nodes so that each comes after its next hop.
fn parents_first(next: [Hop?]) -> List<u32> {
  hops = graph.Graph.of(next, (edit out, hop) => if hop is some(step) { out.add(step.node) })
  hops.reverse_toposort() catch _ { panic("the next hops loop") }
}

pub fn Tree.path(self, from: Size) -> List<Hop> {
  var hops = List<Hop>(), at = from
  while @next[at] is some(hop) {
    hops.push(hop)
    at = hop.node
  }

  hops
}
