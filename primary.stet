// The tree of primary hops. Of a node's cheapest paths, its primary path has the fewest hops, then
// the lowest next node, and then the earliest edge.
//
// The tree of shortest paths breaks ties another way, and has to keep doing so, since the colors
// are cut from it. But its costs say which hops are on a cheapest path, and a breadth-first search
// over just those finds the rest in linear time.
import graph
import ./network { Edge, Hop }
import ./tree { Tree }

pub fn primary_tree(links: graph.Network, edges: [Edge], shortest: Tree, root: Size) -> Tree {
  edge_costs = edges.map(edge => edge.cost)
  var sweep = Sweep.new(shortest, root), done: Size = 0
  while done < sweep.found.size {
    node = sweep.found[done]
    for at, neighbor in links.successors(node) {
      edge = links.out_edges(node)[at]
      sweep.try_hop(neighbor, Hop { node, edge }, edge_costs[edge])
    }

    done += 1
  }

  Tree.new(edges, sweep.next, proof_only(sweep.hop_counts))
}

type Sweep {
  shortest: read Tree,
  root: Size,
  // The best hop so far of each node that's been found, and how many hops its path has.
  next: List<Hop?>,
  hop_counts: List<Int>,
  // The nodes that have been found, in order, and so with the fewest hops first.
  found: List<Size>,
}

fn Sweep.new(shortest: Tree, root: Size) -> Sweep {
  Sweep {
    shortest,
    root,
    next: List<Hop?>.filled(shortest.next.size, none),
    hop_counts: List.filled(shortest.next.size, 0),
    found: [root],
  }
}

// Takes this hop to a node that's been found, if it starts the best cheapest path so far.
fn Sweep.try_hop(edit self, from: Size, hop: Hop, edge_cost: u32) {
  if from == @root { return }
  if @shortest.lengths[from].cost != @shortest.lengths[hop.node].cost + edge_cost { return }
  hop_count = @hop_counts[hop.node] + 1
  if @next[from] is some(best) {
    if (@hop_counts[from], best.node, best.edge) <= (hop_count, hop.node, hop.edge) { return }
  } else {
    @hop_counts[from] = hop_count
    @found.push(from)
  }

  @next[from] = hop
}
