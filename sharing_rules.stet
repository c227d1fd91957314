// The rules for lists of primary hops, stated in terms of the public calls as those in rules.stet
// are.
part of redblue

// A list has just the hops whose edge's cost and next node's cheapest cost add up to the node's
// own, apart from those that would let a packet loop over an edge that costs 0.
pub proof fn a_list_has_every_cheapest_hop(trees: Trees, node: Size, hop: Hop) {
  require node < trees.node_count
  claim trees.primary_hops(node).has(hop)
    == (node != trees.root
      and hop.node < trees.node_count
      and crosses(trees.edges, node, hop)
      and trees.shortest_cost(node) is some(cost)
      and trees.shortest_cost(hop.node) is some(rest)
      and trees.edges[hop.edge].cost + rest == cost
      and (trees.edges[hop.edge].cost > 0
        or (primary_hop_count(trees, hop.node), hop.node) < (primary_hop_count(trees, node), node)))

  sharing.lists_are_right(trees.hop_lists, trees.primary, trees.edges, node)
  prove trees.primary_hops(node).has(hop) == belongs(trees.primary, trees.edges, node, hop)
  primary_tree_has_the_connected_nodes(trees, node)
  if hop.node < trees.node_count { primary_tree_has_the_connected_nodes(trees, hop.node) }
}

pub spec fn primary_hop_count(trees: Trees, node: Size) -> Int {
  if node < trees.node_count and trees.primary_length(node) is some(length) {
    length.hops
  } else {
    0
  }
}

// It's ordered by the hops on the next node's primary path, then by next node, and then by edge. So
// no hop is there twice.
pub proof fn a_list_is_in_order(trees: Trees, node: Size, at: Size, later: Size) {
  require node < trees.node_count, at < later < trees.primary_hops(node).size

  spec (one, other) = (trees.primary_hops(node)[at], trees.primary_hops(node)[later])
  claim (primary_hop_count(trees, one.node), one.node, one.edge)
    < (primary_hop_count(trees, other.node), other.node, other.edge)

  sharing.lists_are_right(trees.hop_lists, trees.primary, trees.edges, node)
  primary_tree_has_the_connected_nodes(trees, one.node)
  primary_tree_has_the_connected_nodes(trees, other.node)
}

// The first hop in a list is the node's primary hop, and a node that has none has an empty list.
pub proof fn a_list_starts_with_the_primary_hop(trees: Trees, node: Size) {
  require node < trees.node_count
  claim trees.primary_hops(node).first() == trees.primary_hop(node)

  sharing.lists_are_right(trees.hop_lists, trees.primary, trees.edges, node)
  if trees.primary_hop(node) is some(hop) {
    prove belongs(trees.primary, trees.edges, node, hop)
    first = trees.primary_hops(node)[0]
    prove belongs(trees.primary, trees.edges, node, first)
    prove wins_tie(trees.primary, node, first.node, first.edge, trees.edges[first.edge].cost)
  }
}

// Every hop in a list is over a real edge, and begins a cheapest path to the root.
pub proof fn a_listed_hop_begins_a_cheapest_path(trees: Trees, node: Size, hop: Hop) {
  require node < trees.node_count, trees.primary_hops(node).has(hop)
  claim hop.node < trees.node_count
    and trees.primary_path(hop.node) is some(rest)
    and leads(trees.edges, node, [hop] + rest, trees.root)
    and trees.shortest_cost(node) == cost_of(trees.edges, [hop] + rest)

  a_list_has_every_cheapest_hop(trees, node, hop)
  primary_hops_reach_the_root(trees, hop.node)
}

// The remaining rules are about routers that each build their own trees, from their own lists.

// They give a node the same next nodes, in the same order.
pub proof fn routers_agree_on_lists(one: Trees, other: Trees, node: Size) {
  require are_of_same_network(one, other), node < one.node_count
  claim one.primary_hops(node).map(hop => hop.node) == other.primary_hops(node).map(hop => hop.node)

  sharing.lists_are_right(one.hop_lists, one.primary, one.edges, node)
  sharing.lists_are_right(other.hop_lists, other.primary, other.edges, node)
  lists_are_twins(one, other, node, one.primary_hops(node), other.primary_hops(node))
}
