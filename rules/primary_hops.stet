// What's promised of the cheapest paths, which packets take while nothing has failed.
part of redblue

// Part 1. The cheapest cost, and the primary path.

// No way to the root costs less than `shortest_cost`.
pub proof fn no_way_beats_the_shortest_cost(trees: Trees, node: Size, way: [Hop]) {
  require node < trees.node_count, leads(trees.edges, node, way, trees.root)
  claim trees.shortest_cost(node) is some(cost) and cost <= cost_of(trees.edges, way)

  no_node_is_left_out(trees, node, way)
  no_way_is_cheaper(trees.primary, trees.edges, trees.root, node, way)
}

// Some way to the root costs just that much.
pub proof fn some_way_has_the_shortest_cost(trees: Trees, node: Size) {
  require node < trees.node_count
  claim trees.is_connected(node) == (trees.shortest_cost(node) is not none)
  claim if trees.shortest_cost(node) is some(cost) {
    any way: List<Hop> {
      leads(trees.edges, node, way, trees.root) and cost_of(trees.edges, way) == cost
    }
  }

  if trees.is_connected(node) {
    soundness.color_reaches_root(trees.plan(), :red, node)
    no_way_is_cheaper(trees.primary, trees.edges, trees.root, node, trees.red.route(node))
    route_reaches_root(trees.primary, trees.edges, trees.root, node)
    tree.route_is_measured(trees.primary, trees.edges, node)
  }
}

// Primary hops lead to the root without a loop, at the cheapest cost.
pub proof fn primary_hops_reach_the_root(trees: Trees, node: Size) {
  require node < trees.node_count
  claim trees.is_connected(node) == (trees.primary_path(node) is not none)
  claim if trees.primary_path(node) is some(path) {
    leads(trees.edges, node, path, trees.root)
      and is_loop_free(node, path)
      and trees.shortest_cost(node) == cost_of(trees.edges, path)
      and trees.primary_length(node) is some(length)
      and length.hops == path.size
      and length.cost == cost_of(trees.edges, path)
  } else {
    trees.primary_length(node) is none
  }

  tree.route_is_loop_free(trees.primary, node)
  tree.route_is_measured(trees.primary, trees.edges, node)
  primary_tree_has_the_connected_nodes(trees, node)
  if trees.is_connected(node) {
    route_reaches_root(trees.primary, trees.edges, trees.root, node)
  }
}

// A primary path is what you get by asking each node in turn for its primary hop.
pub proof fn primary_paths_follow_primary_hops(trees: Trees, node: Size) {
  require node < trees.node_count
  claim (trees.primary_hop(node) is none) == (node == trees.root or not trees.is_connected(node))
  claim if trees.primary_hop(node) is some(hop) {
    hop.node < trees.node_count
      and trees.primary_path(node) is some(path)
      and trees.primary_path(hop.node) is some(rest)
      and path == [hop] + rest
  }

  primary_tree_has_the_connected_nodes(trees, node)
}

// No way comes before the primary path: by cost, then hops, then next node, and then edge.
pub proof fn no_way_beats_the_primary_path(trees: Trees, node: Size, way: [Hop]) {
  require node < trees.node_count, node != trees.root, leads(trees.edges, node, way, trees.root)
  claim trees.primary_hop(node) is some(hop)
    and trees.primary_length(node) is some(length)
    and way.first() is some(first)
    and (Int(length.cost), Int(length.hops), hop.node, hop.edge)
      <= (cost_of(trees.edges, way), way.size, first.node, first.edge)

  no_node_is_left_out(trees, node, way)
  no_way_is_cheaper(trees.primary, trees.edges, trees.root, node, way)
  if trees.primary.lengths[node].cost == cost_of(trees.edges, way) {
    no_way_wins_a_tie(trees.primary, trees.edges, trees.root, node, way)
  }
}

// Part 2. Each node's list of primary hops.

// A list has just the hops whose edge's cost and next node's cheapest cost add up to the node's
// own, apart from those that would let a packet loop over an edge that costs 0.
pub proof fn a_list_has_every_cheapest_hop(trees: Trees, node: Size, hop: Hop) {
  require node < trees.node_count
  claim trees.primary_hops(node).has(hop)
    == (node != trees.root
      and hop.node < trees.node_count
      and crosses(trees.edges, node, hop)
      and trees.shortest_cost(node) is some(cost)
      and trees.shortest_cost(hop.node) is some(rest)
      and trees.edges[hop.edge].cost + rest == cost
      and (trees.edges[hop.edge].cost > 0
        or (primary_hop_count(trees, hop.node), hop.node) < (primary_hop_count(trees, node), node)))

  sharing.lists_are_right(trees.hop_lists, trees.primary, trees.edges, node)
  primary_tree_has_the_connected_nodes(trees, node)
}

pub spec fn primary_hop_count(trees: Trees, node: Size) -> Int {
  if node < trees.node_count and trees.primary_length(node) is some(length) {
    length.hops
  } else {
    0
  }
}

// It's ordered by the hops on the next node's primary path, then by next node, and then by edge. So
// no hop is there twice.
pub proof fn a_list_is_in_order(trees: Trees, node: Size, at: Size, later: Size) {
  require node < trees.node_count, at < later < trees.primary_hops(node).size

  spec (one, other) = (trees.primary_hops(node)[at], trees.primary_hops(node)[later])
  claim (primary_hop_count(trees, one.node), one.node, one.edge)
    < (primary_hop_count(trees, other.node), other.node, other.edge)

  sharing.lists_are_right(trees.hop_lists, trees.primary, trees.edges, node)
  primary_tree_has_the_connected_nodes(trees, one.node)    // So its hop count is its depth.
  primary_tree_has_the_connected_nodes(trees, other.node)  // The same goes for the later hop.
}

// The first hop in a list is the node's primary hop, and a node that has none has an empty list.
pub proof fn a_list_starts_with_the_primary_hop(trees: Trees, node: Size) {
  require node < trees.node_count
  claim trees.primary_hops(node).first() == trees.primary_hop(node)

  sharing.lists_are_right(trees.hop_lists, trees.primary, trees.edges, node)
  if trees.primary_hop(node) is some(hop) {
    prove belongs(trees.primary, trees.edges, node, hop)
    first = trees.primary_hops(node)[0]
    prove belongs(trees.primary, trees.edges, node, first)
    prove wins_tie(trees.primary, node, first.node, first.edge, trees.edges[first.edge].cost)
  }
}

// Every hop in a list is over a real edge, and begins a cheapest path to the root.
pub proof fn a_listed_hop_begins_a_cheapest_path(trees: Trees, node: Size, hop: Hop) {
  require node < trees.node_count, trees.primary_hops(node).has(hop)
  claim hop.node < trees.node_count
    and trees.primary_path(hop.node) is some(rest)
    and leads(trees.edges, node, [hop] + rest, trees.root)
    and trees.shortest_cost(node) == cost_of(trees.edges, [hop] + rest)

  a_list_has_every_cheapest_hop(trees, node, hop)
  primary_hops_reach_the_root(trees, hop.node)
}

// The harm to rule out: picks that send a packet around a loop, strand it, or cost more than they
// had to. `picks` is as far as it has gone, and it can only run out of hops at the root.
pub proof fn any_picks_lead_to_the_root(trees: Trees, node: Size, picks: [Hop]) {
  require node < trees.node_count, trees.is_connected(node), are_picked(trees, node, picks)

  spec end = last_node(node, picks)
  claim leads(trees.edges, node, picks, end), is_loop_free(node, picks)
  claim end < trees.node_count and trees.primary_hops(end).is_empty() == (end == trees.root)
  claim trees.shortest_cost(end) is some(rest)
    and trees.shortest_cost(node) == cost_of(trees.edges, picks) + rest

  decreases picks.size

  a_list_starts_with_the_primary_hop(trees, node)
  if picks.first() is some(hop) {
    a_list_has_every_cheapest_hop(trees, node, hop)
    any_picks_lead_to_the_root(trees, hop.node, picks[1..])

    // Each pick leads nearer the root, so none comes back here.
    listed_hop_leads_nearer(trees, node, hop)
    picks_never_go_back(trees, hop.node, picks[1..], node)
  }
}

// Whether each of these hops is in the list of the node that it leaves.
pub spec fn are_picked(trees: Trees, from: Size, picks: [Hop]) -> Bool {
  hop = picks.first() else return true
  from < trees.node_count
    and trees.primary_hops(from).has(hop)
    and are_picked(trees, hop.node, picks[1..])
}
