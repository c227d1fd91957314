// The rules for primary hops, repairs, trips and impacts, stated in terms of the public calls as
// those in rules.stet are.
part of redblue

// Primary hops lead to the root without a loop, at the cheapest cost.
pub proof fn primary_hops_reach_the_root(trees: Trees, node: Size) {
  require node < trees.node_count
  claim trees.is_connected(node) == (trees.primary_path(node) is not none)
  claim if trees.primary_path(node) is some(path) {
    leads(trees.edges, node, path, trees.root)
      and is_loop_free(node, path)
      and trees.shortest_cost(node) == cost_of(trees.edges, path)
      and trees.primary_length(node) is some(length)
      and length.hops == path.size
      and length.cost == cost_of(trees.edges, path)
  } else {
    trees.primary_length(node) is none
  }

  tree.route_is_loop_free(trees.primary, node)
  tree.route_is_measured(trees.primary, trees.edges, node)
  primary_tree_has_the_connected_nodes(trees, node)
  if trees.is_connected(node) {
    route_reaches_root(trees.primary, trees.edges, trees.root, node)
  }
}

// A primary path is what you get by asking each node in turn for its primary hop.
pub proof fn primary_paths_follow_primary_hops(trees: Trees, node: Size) {
  require node < trees.node_count
  claim (trees.primary_hop(node) is none) == (node == trees.root or not trees.is_connected(node))
  claim if trees.primary_hop(node) is some(hop) {
    hop.node < trees.node_count
      and trees.primary_path(node) is some(path)
      and trees.primary_path(hop.node) is some(rest)
      and path == [hop] + rest
  }

  primary_tree_has_the_connected_nodes(trees, node)
  if trees.primary_hop(node) is some(hop) { primary_tree_has_the_connected_nodes(trees, hop.node) }
}

// No way comes before the primary path: by cost, then hops, then next node, and then edge.
pub proof fn no_way_beats_the_primary_path(trees: Trees, node: Size, way: [Hop]) {
  require node < trees.node_count, node != trees.root, leads(trees.edges, node, way, trees.root)
  claim trees.primary_hop(node) is some(hop)
    and trees.primary_length(node) is some(length)
    and way.first() is some(first)
    and (Int(length.cost), Int(length.hops), hop.node, hop.edge)
      <= (cost_of(trees.edges, way), way.size, first.node, first.edge)

  no_node_is_left_out(trees, node, way)
  no_way_is_cheaper(trees.primary, trees.edges, trees.root, node, way)
  if trees.primary.lengths[node].cost == cost_of(trees.edges, way) {
    no_way_wins_a_tie(trees.primary, trees.edges, trees.root, node, way)
  }
}

proof fn primary_tree_has_the_connected_nodes(trees: Trees, node: Size) {
  require node < trees.node_count
  claim trees.is_connected(node) == is_attached(trees.primary, trees.root, node)

  if trees.is_connected(node) {
    soundness.color_reaches_root(trees.plan(), :red, node)
    no_way_is_cheaper(trees.primary, trees.edges, trees.root, node, trees.red.route(node))
  } else if is_attached(trees.primary, trees.root, node) {
    route_reaches_root(trees.primary, trees.edges, trees.root, node)
    no_node_is_left_out(trees, node, trees.primary.route(node))
  }
}
