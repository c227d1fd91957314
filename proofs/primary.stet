// What's true of the sweep as it goes, and why no way beats a primary path.
part of primary

spec fn Sweep.is_found(self, node: Int) -> Bool {
  0 <= node < @next.size and (node == @root or @next[node] is not none)
}

// Each node that's been found has a hop on a cheapest path, to a node with one hop fewer.
spec fn Sweep.has_paths(self) -> Bool {
  @root < @next.size
    and @next.size == @hop_counts.size == @shortest.next.size
    and every node, hop_count in @hop_counts {
      0 <= hop_count < @found.size
        and if @next[node] is some(hop) {
          node != @root
            and is_attached(@shortest, @root, node)
            and crosses(@edges, node, hop)
            and @is_found(hop.node)
            and hop_count == @hop_counts[hop.node] + 1
            and @shortest.lengths[node].cost
              == @shortest.lengths[hop.node].cost + @edges[hop.edge].cost
        } else {
          hop_count == 0
        }
    }
}

spec fn Sweep.lists_found_nodes(self) -> Bool {
  @hop_counts.size == @next.size
    and @found.size == 1 + @next.count(hop => hop is not none)
    and (every node in @found { @is_found(node) })
    and (every node in 0..@next.size {
      if @is_found(node) { @found.has(node) }
    })
    and every later in 0..@found.size {
      every at in 0..later { @hop_counts[@found[at]] <= @hop_counts[@found[later]] }
    }
}

// Whether no node has been found that's more than one hop farther out than this one.
spec fn Sweep.is_near(self, node: Int) -> Bool {
  0 <= node < @hop_counts.size
    and every hop_count in @hop_counts { hop_count <= @hop_counts[node] + 1 }
}

// Whether all that's changed is that more nodes have been found, and some have better hops.
spec fn Sweep.follows_from(self, before: Sweep) -> Bool {
  @shortest == before.shortest
    and @edges == before.edges
    and @root == before.root
    and @found.size >= before.found.size
    and (every at, node in before.found { @found[at] == node })
    and every node, next in before.next {
      if next is some(was) {
        @next[node] is some(hop)
          and @hop_counts[node] == before.hop_counts[node]
          and (hop.node, hop.edge) <= (was.node, was.edge)
      }
    }
}

// Whether the node at one end of the edge has nothing to gain by a hop to the other.
spec fn Sweep.has_tried(self, from: Int, to: Int, edge: Int) -> Bool {
  0 <= from < @next.size
    and @is_found(to)
    and 0 <= edge < @edges.size
    and if from != @root
        and @shortest.lengths[from].cost == @shortest.lengths[to].cost + @edges[edge].cost {
          @next[from] is some(best)
            and (@hop_counts[from], Int(best.node), Int(best.edge))
              <= (@hop_counts[to] + 1, to, edge)
        }
}

spec fn Sweep.has_tried_edges(self, node: Int) -> Bool {
  every index, edge in @edges {
    (if edge.a == node { @has_tried(edge.b, node, index) })
      and if edge.b == node { @has_tried(edge.a, node, index) }
  }
}

spec fn Sweep.is_finished(self) -> Bool {
  every node in @found { @has_tried_edges(node) }
}

proof fn connected_node_is_found(sweep: Sweep, node: Int) {
  require sweep.is_finished(), is_attached(sweep.shortest, sweep.root, node)
  claim sweep.is_found(node)
  decreases sweep.shortest.depth(node)

  if sweep.shortest.step(node) is some(hop) { connected_node_is_found(sweep, hop.node) }
}

proof fn lengths_agree(sweep: Sweep, tree: Tree, node: Int) {
  require sweep.is_finished(),
    tree.next == sweep.next,
    adds_costs(sweep.edges, tree.next, tree.lengths)
  require 0 <= node < tree.next.size
  claim tree.lengths[node].hops == sweep.hop_counts[node]
  claim tree.lengths[node].cost == sweep.shortest.lengths[node].cost
  claim is_attached(tree, sweep.root, node) == is_attached(sweep.shortest, sweep.root, node)
  decreases tree.depth(node)

  if is_attached(sweep.shortest, sweep.root, node) { connected_node_is_found(sweep, node) }
  if tree.step(node) is some(hop) { lengths_agree(sweep, tree, hop.node) }
}

proof fn finished_sweep_is_primary(sweep: Sweep, tree: Tree) {
  require sweep.is_finished(),
    tree.next == sweep.next,
    adds_costs(sweep.edges, tree.next, tree.lengths)
  claim is_primary(tree, sweep.edges, sweep.root)

  prove every node in 0..tree.next.size {
    tree.lengths[node].hops == sweep.hop_counts[node]
      and tree.lengths[node].cost == sweep.shortest.lengths[node].cost
      and is_attached(tree, sweep.root, node) == is_attached(sweep.shortest, sweep.root, node)
  } by {
    lengths_agree(sweep, tree, node)
  }

  prove every node in 0..tree.next.size {
    if sweep.is_found(node) { sweep.has_tried_edges(node) }
  }
}

pub proof fn no_way_wins_a_tie(tree: Tree, edges: [Edge], root: Int, from: Int, way: [Hop]) {
  require is_primary(tree, edges, root), leads(edges, from, way, root)
  require 0 <= from < tree.next.size, tree.lengths[from].cost == cost_of(edges, way)
  claim tree.depth(from) <= way.size
  claim if tree.step(from) is some(own)
      and way.first() is some(hop)
      and tree.depth(from) == way.size {
    (own.node, own.edge) <= (hop.node, hop.edge)
  }

  decreases way.size

  if way.first() is some(hop) {
    no_way_is_cheaper(tree, edges, root, hop.node, way[1..])
    no_way_wins_a_tie(tree, edges, root, hop.node, way[1..])
  }
}
