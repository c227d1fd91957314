// The lemmas behind rules/primary_hops.stet.
part of redblue

proof fn primary_tree_has_the_connected_nodes(trees: Trees, node: Size) {
  require node < trees.node_count
  claim trees.is_connected(node) == is_attached(trees.primary, trees.root, node)

  if trees.is_connected(node) {
    soundness.color_reaches_root(trees.plan(), :red, node)
    no_way_is_cheaper(trees.primary, trees.edges, trees.root, node, trees.red.route(node))
  } else if is_attached(trees.primary, trees.root, node) {
    route_reaches_root(trees.primary, trees.edges, trees.root, node)
    no_node_is_left_out(trees, node, trees.primary.route(node))
  }
}

spec fn nearness(trees: Trees, node: Int) -> (Int, Int, Int) {
  (trees.primary.lengths.get(node)?.cost else 0, trees.primary.depth(node), node)
}

proof fn listed_hop_leads_nearer(trees: Trees, node: Size, hop: Hop) {
  require node < trees.node_count, trees.primary_hops(node).has(hop)
  claim hop.node < trees.node_count, crosses(trees.edges, node, hop)
  claim nearness(trees, hop.node) < nearness(trees, node)

  sharing.lists_are_right(trees.hop_lists, trees.primary, trees.edges, node)
}

proof fn picks_never_go_back(trees: Trees, from: Size, picks: [Hop], earlier: Size) {
  require are_picked(trees, from, picks), nearness(trees, from) < nearness(trees, earlier)
  claim not visits(from, picks, earlier)
  decreases picks.size

  if picks.first() is some(hop) {
    listed_hop_leads_nearer(trees, from, hop)
    picks_never_go_back(trees, hop.node, picks[1..], earlier)
  }
}
