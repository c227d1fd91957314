// The tree of shortest paths to the root, by Dijkstra's algorithm.
//
// The graph package has such a search, but it doesn't say how it breaks ties, which routers have to
// agree on, and isn't proved to give a tree when edges cost 0.
part proofs/shortest

import graph
import ./links { are_links_of, edge_costs_of }
import ./network { Edge, Hop, cost_of, crosses, leads, max_cost, max_count }
import ./tree { Tree, adds_costs }

pub fn shortest_tree(links: graph.Network, edges: [Edge], root: Size) -> Tree {
  proved require are_links_of(links, edges), root < links.graph.node_count
  claim result.next.size == links.graph.node_count
  claim spans_network(result, edges, root), is_shortest(result, edges)
  claim never panics
  claim terminates

  edge_costs = edge_costs_of(edges)
  var search = Search.new(links.graph.node_count, proof_only(edges), root)
  while search.settle_nearest() is some(node) {
    invariant search.costs.size == links.graph.node_count
    invariant search.edges == edges and search.root == root
    invariant every settled in 0..search.costs.size {
      if search.is_settled[settled] { has_tried_edges(edges, search.costs, settled) }
    }

    decreases search.costs.size - search.settled_count()

    spec before = search
    for at, neighbor in links.successors(node) {
      invariant search.follows_from(before)
      invariant every tried in 0..at {
        search.costs[links.successors(node)[tried]]
          <= search.radius + edges[links.out_edges(node)[tried]].cost
      }

      edge = links.out_edges(node)[at]
      search.try_hop(neighbor, Hop { node, edge }, edge_costs[edge])
    }

    prove has_tried_edges(edges, search.costs, node)
  }

  spec finished = search
  tree = Tree.new(edges, search.next, search.turns)
  prove every node in 0..tree.next.size {
    tree.lengths[node].cost == if finished.is_settled[node] { finished.costs[node] } else { 0 }
  } by {
    costs_agree(finished, tree, node)
  }

  tree
}

const unreached = Int.max_value()

// A path from this node to the root has been found, at this cost.
data Offer { cost: Int, node: Size }

// Of nodes that are equally near the root, the lowest is settled first.
fn is_nearer(one: Offer, other: Offer) -> Bool { (one.cost, one.node) < (other.cost, other.node) }

type Search {
  // The cheapest path that's been found for each node. Of equal ones, the first is kept.
  costs: List<Int>,
  next: List<Hop?>,
  is_settled: List<Bool>,
  offers: Heap<Offer>,
  edges: ProofOnly<List<Edge>>,
  root: ProofOnly<Size>,
  // How many nodes were settled before each one, or max_count if it isn't settled.
  turns: ProofOnly<List<Int>>,
  // The cost of the node that was settled last.
  radius: ProofOnly<Int>,
}
  claim @has_paths()
  claim @has_offers()

fn Search.new(node_count: Size, edges: ProofOnly<List<Edge>>, root: Size) -> Search {
  proved require root < node_count <= max_count
  claim result.costs.size == node_count, result.edges == edges, result.root == root
  claim every is_settled in result.is_settled { not is_settled }
  claim never panics

  var costs = List.filled(node_count, unreached)
  costs[root] = 0
  Search {
    costs,
    next: List<Hop?>.filled(node_count, none),
    is_settled: List.filled(node_count, false),
    offers: Heap<Offer>.of([Offer { cost: 0, node: root }], is_nearer),
    edges,
    root: proof_only(root),
    turns: proof_only(List.filled(node_count, max_count)),
    radius: proof_only(0),
  }
}

// Returns none once every node that's been reached is settled.
fn Search.settle_nearest(edit self) -> Size? {
  claim @costs == old @costs, @edges == old @edges, @root == old @root
  claim if result is some(node) {
    node < @costs.size
      and @is_settled == (old @is_settled).with_item_at(node, true)
      and @settled_count() == (old self).settled_count() + 1
      and @costs[node] == @radius
  } else {
    @is_settled == old @is_settled
      and every node, cost in @costs { @is_settled[node] == (cost != unreached) }
  }

  claim never panics
  claim terminates

  spec turn = @settled_count()
  while not @offers.is_empty() {
    invariant @has_offers()
    decreases @offers.size

    spec before = @offers.items()
    offer = @offers.pop(is_nearer) else break
    proof permutation_has_same_items(@offers.items() + [offer], before)
    prove every other in before { other == offer or @offers.items().has(other) }
    if @is_settled[offer.node] { continue }
    prove before.has(Offer { cost: @costs[offer.node], node: offer.node })
    prove offer.cost == @costs[offer.node]
    prove turn < @costs.size
    @turns = proof_only(@turns.with_item_at(offer.node, turn))
    @radius = proof_only(offer.cost)
    @is_settled[offer.node] = true
    return offer.node
  }

  none
}

// Takes this hop to the node that was just settled, if that's the cheapest way so far.
fn Search.try_hop(edit self, from: Size, hop: Hop, edge_cost: u32) {
  proved require from < @costs.size, hop.node < @costs.size
  proved require @is_settled[hop.node], @costs[hop.node] == @radius
  proved require crosses(@edges, from, hop), edge_cost == @edges[hop.edge].cost
  claim @follows_from(old self), @costs[from] <= @radius + edge_cost
  claim never panics

  cost = @costs[hop.node] + edge_cost
  if cost >= @costs[from] { return }
  @costs[from] = cost
  @next[from] = hop
  @offers.push(Offer { cost, node: from }, is_nearer)
}

// Whether the tree takes every node that has a path to the root there, over real edges.
pub spec fn spans_network(tree: Tree, edges: [Edge], root: Int) -> Bool {
  0 <= root < tree.next.size
    and edges.size <= max_count
    and tree.next[root] is none
    and tree.follows(edges)
    and (every node in 0..tree.next.size {
      if tree.next[node] is some(hop) { is_attached(tree, root, hop.node) }
    })
    and every edge in edges {
      edge.is_within(tree.next.size)
        and is_attached(tree, root, edge.a) == is_attached(tree, root, edge.b)
    }
}

pub spec fn is_attached(tree: Tree, root: Int, node: Int) -> Bool {
  node == root or tree.step(node) is not none
}

// Whether the tree's costs are true, and no edge would make one lower.
pub spec fn is_shortest(tree: Tree, edges: [Edge]) -> Bool {
  adds_costs(edges, tree.next, tree.lengths) and every edge in edges {
    edge.is_within(tree.next.size)
      and tree.lengths[edge.a].cost <= tree.lengths[edge.b].cost + edge.cost
      and tree.lengths[edge.b].cost <= tree.lengths[edge.a].cost + edge.cost
  }
}
