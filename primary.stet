// The tree of primary hops. Of a node's cheapest paths, its primary path has the fewest hops, then
// the lowest next node, and then the earliest edge.
//
// The tree of shortest paths breaks ties another way, and has to keep doing so, since the colors
// are cut from it. But its costs say which hops are on a cheapest path, and a breadth-first search
// over just those finds the rest in linear time.
part proofs/primary

import graph
import ./links { are_links_of, edge_costs_of }
import ./network { Edge, Hop, cost_of, crosses, leads, max_count }
import ./shortest { is_attached, is_shortest, no_way_is_cheaper, spans_network }
import ./tree { Tree, adds_costs }

pub fn primary_tree(links: graph.Network, edges: [Edge], shortest: Tree, root: Size) -> Tree {
  proved require are_links_of(links, edges), shortest.next.size == links.graph.node_count
  proved require spans_network(shortest, edges, root), is_shortest(shortest, edges)
  claim result.next.size == links.graph.node_count
  claim is_primary(result, edges, root)
  claim never panics
  claim terminates

  edge_costs = edge_costs_of(edges)
  var sweep = Sweep.new(shortest, proof_only(edges), root), done: Size = 0
  while done < sweep.found.size {
    invariant if done < sweep.found.size { sweep.is_near(sweep.found[done]) }
    invariant every at in 0..done { sweep.has_tried_edges(sweep.found[at]) }
    decreases shortest.next.size + 1 - done

    node = sweep.found[done]
    spec before = sweep
    for at, neighbor in links.successors(node) {
      invariant sweep.follows_from(before) and sweep.is_near(node)
      invariant every tried in 0..at {
        sweep.has_tried(links.successors(node)[tried], node, links.out_edges(node)[tried])
      }

      edge = links.out_edges(node)[at]
      sweep.try_hop(neighbor, Hop { node, edge }, edge_costs[edge])
    }

    done += 1
  }

  spec finished = sweep
  tree = Tree.new(edges, sweep.next, proof_only(sweep.hop_counts))
  proof finished_sweep_is_primary(finished, tree)
  tree
}

type Sweep {
  shortest: read Tree,
  root: Size,
  // The best hop so far of each node that's been found, and how many hops its path has.
  next: List<Hop?>,
  hop_counts: List<Int>,
  // The nodes that have been found, in order, and so with the fewest hops first.
  found: List<Size>,
  edges: ProofOnly<List<Edge>>,
}
  claim spans_network(@shortest, @edges, @root) and is_shortest(@shortest, @edges)
  claim @has_paths()
  claim @lists_found_nodes()

fn Sweep.new(shortest: Tree, edges: ProofOnly<List<Edge>>, root: Size) -> Sweep {
  proved require spans_network(shortest, edges, root), is_shortest(shortest, edges)
  claim result.shortest == shortest, result.edges == edges, result.root == root
  claim result.found == [root], result.is_near(root)
  claim never panics

  Sweep {
    shortest,
    root,
    next: List<Hop?>.filled(shortest.next.size, none),
    hop_counts: List.filled(shortest.next.size, 0),
    found: [root],
    edges,
  }
}

// Takes this hop to a node that's been found, if it starts the best cheapest path so far.
fn Sweep.try_hop(edit self, from: Size, hop: Hop, edge_cost: u32) {
  proved require from < @next.size, @is_found(hop.node), @is_near(hop.node)
  proved require crosses(@edges, from, hop), edge_cost == @edges[hop.edge].cost
  claim @follows_from(old self), @is_near(hop.node), @has_tried(from, hop.node, hop.edge)
  claim never panics

  if from == @root { return }
  if @shortest.lengths[from].cost != @shortest.lengths[hop.node].cost + edge_cost { return }
  hop_count = @hop_counts[hop.node] + 1
  if @next[from] is some(best) {
    if (@hop_counts[from], best.node, best.edge) <= (hop_count, hop.node, hop.edge) { return }
  } else {
    @hop_counts[from] = hop_count
    @found.push(from)
  }

  @next[from] = hop
}

pub spec fn is_primary(tree: Tree, edges: [Edge], root: Int) -> Bool {
  spans_network(tree, edges, root) and is_shortest(tree, edges) and breaks_ties(tree, edges)
}

// Whether no hop that's just as cheap as a node's own would come before it.
pub spec fn breaks_ties(tree: Tree, edges: [Edge]) -> Bool {
  every index, edge in edges {
    edge.is_within(tree.next.size)
      and wins_tie(tree, edge.a, edge.b, index, edge.cost)
      and wins_tie(tree, edge.b, edge.a, index, edge.cost)
  }
}

pub spec fn wins_tie(tree: Tree, from: Int, to: Int, edge: Int, cost: Int) -> Bool {
  require 0 <= from < tree.next.size, 0 <= to < tree.next.size

  if tree.next[from] is some(own) and tree.lengths[from].cost == tree.lengths[to].cost + cost {
    (tree.depth(from), Int(own.node), Int(own.edge)) <= (tree.depth(to) + 1, to, edge)
  }
}
