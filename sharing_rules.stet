// The rules for lists of primary hops, stated in terms of the public calls as those in rules.stet
// are.
part of redblue

// A list has just the hops whose edge's cost and next node's cheapest cost add up to the node's
// own, apart from those that would let a packet loop over an edge that costs 0.
pub proof fn a_list_has_every_cheapest_hop(trees: Trees, node: Size, hop: Hop) {
  require node < trees.node_count
  claim trees.primary_hops(node).has(hop)
    == (node != trees.root
      and hop.node < trees.node_count
      and crosses(trees.edges, node, hop)
      and trees.shortest_cost(node) is some(cost)
      and trees.shortest_cost(hop.node) is some(rest)
      and trees.edges[hop.edge].cost + rest == cost
      and (trees.edges[hop.edge].cost > 0
        or (primary_hop_count(trees, hop.node), hop.node) < (primary_hop_count(trees, node), node)))

  sharing.lists_are_right(trees.hop_lists, trees.primary, trees.edges, node)
  primary_tree_has_the_connected_nodes(trees, node)
}

pub spec fn primary_hop_count(trees: Trees, node: Size) -> Int {
  if node < trees.node_count and trees.primary_length(node) is some(length) {
    length.hops
  } else {
    0
  }
}

// It's ordered by the hops on the next node's primary path, then by next node, and then by edge. So
// no hop is there twice.
pub proof fn a_list_is_in_order(trees: Trees, node: Size, at: Size, later: Size) {
  require node < trees.node_count, at < later < trees.primary_hops(node).size

  spec (one, other) = (trees.primary_hops(node)[at], trees.primary_hops(node)[later])
  claim (primary_hop_count(trees, one.node), one.node, one.edge)
    < (primary_hop_count(trees, other.node), other.node, other.edge)

  sharing.lists_are_right(trees.hop_lists, trees.primary, trees.edges, node)
  primary_tree_has_the_connected_nodes(trees, one.node)
  primary_tree_has_the_connected_nodes(trees, other.node)  // The same goes for the later hop.
}

// The first hop in a list is the node's primary hop, and a node that has none has an empty list.
pub proof fn a_list_starts_with_the_primary_hop(trees: Trees, node: Size) {
  require node < trees.node_count
  claim trees.primary_hops(node).first() == trees.primary_hop(node)

  sharing.lists_are_right(trees.hop_lists, trees.primary, trees.edges, node)
  if trees.primary_hop(node) is some(hop) {
    prove belongs(trees.primary, trees.edges, node, hop)
    first = trees.primary_hops(node)[0]
    prove belongs(trees.primary, trees.edges, node, first)
    prove wins_tie(trees.primary, node, first.node, first.edge, trees.edges[first.edge].cost)
  }
}

// Every hop in a list is over a real edge, and begins a cheapest path to the root.
pub proof fn a_listed_hop_begins_a_cheapest_path(trees: Trees, node: Size, hop: Hop) {
  require node < trees.node_count, trees.primary_hops(node).has(hop)
  claim hop.node < trees.node_count
    and trees.primary_path(hop.node) is some(rest)
    and leads(trees.edges, node, [hop] + rest, trees.root)
    and trees.shortest_cost(node) == cost_of(trees.edges, [hop] + rest)

  a_list_has_every_cheapest_hop(trees, node, hop)
  primary_hops_reach_the_root(trees, hop.node)
}

// The harm to rule out: picks that send a packet around a loop, strand it, or cost more than they
// had to. `picks` is as far as it has gone, and it can only run out of hops at the root.
pub proof fn any_picks_lead_to_the_root(trees: Trees, node: Size, picks: [Hop]) {
  require node < trees.node_count, trees.is_connected(node), are_picked(trees, node, picks)

  spec end = last_node(node, picks)
  claim leads(trees.edges, node, picks, end), is_loop_free(node, picks)
  claim end < trees.node_count and trees.primary_hops(end).is_empty() == (end == trees.root)
  claim trees.shortest_cost(end) is some(rest)
    and trees.shortest_cost(node) == cost_of(trees.edges, picks) + rest

  decreases picks.size

  a_list_starts_with_the_primary_hop(trees, node)
  if picks.first() is some(hop) {
    a_list_has_every_cheapest_hop(trees, node, hop)
    any_picks_lead_to_the_root(trees, hop.node, picks[1..])

    // Each pick leads nearer the root, so none comes back here.
    listed_hop_leads_nearer(trees, node, hop)
    picks_never_go_back(trees, hop.node, picks[1..], node)
  }
}

// Whether each of these hops is in the list of the node that it leaves.
pub spec fn are_picked(trees: Trees, from: Size, picks: [Hop]) -> Bool {
  hop = picks.first() else return true
  from < trees.node_count
    and trees.primary_hops(from).has(hop)
    and are_picked(trees, hop.node, picks[1..])
}

// The remaining rules are about routers that each build their own trees, from their own lists.

// They give a node the same next nodes, in the same order.
pub proof fn routers_agree_on_lists(one: Trees, other: Trees, node: Size) {
  require are_of_same_network(one, other), node < one.node_count
  claim one.primary_hops(node).map(hop => hop.node) == other.primary_hops(node).map(hop => hop.node)

  // Each list has just the hops that belong in it, in order, so one is the other renumbered.
  sharing.lists_are_right(one.hop_lists, one.primary, one.edges, node)
  sharing.lists_are_right(other.hop_lists, other.primary, other.edges, node)
  lists_are_twins(one, other, node, one.primary_hops(node), other.primary_hops(node))
}

// The harm to rule out: picks that lose a packet, though its node still has a way to the root.
// `failures` has each router's own number for the failure.
pub proof fn routers_deliver_whatever_they_pick(
  trees: Trees,
  failure: Failure,
  routers: [Trees],
  failures: [Failure],
  start: Size,
  way: [Hop],
) {
  require have_same_failure(trees, failure, routers, failures), start < trees.node_count
  require leads(trees.edges, start, way, trees.root), not runs_into(start, way, failure)
  claim is_always_delivered(routers, failures, start, 2 * trees.node_count)

  a_connected_node_has_a_working_color(trees, start, failure, way)
  routers_agree_on_who_is_spared(trees, failure, routers[start], failures[start], start)
  picks_deliver(trees, failure, routers, failures, start, 2 * trees.node_count)
}

// Whether a packet with no color gets to the root within this many hops and without touching the
// failure, whichever hop each router picks from its list. If a pick is blocked, the router tries
// its whole list in order, or else just the first hop. If those are all blocked too, the packet
// switches as `is_delivered` says. A router that uses only its first hop is one that picks it.
pub spec fn is_always_delivered(
  routers: [Trees],
  failures: [Failure],
  at: Size,
  hops_left: Int,
) -> Bool {
  decreases max(hops_left, 0)

  if at >= routers.size or at >= failures.size or at >= routers[at].node_count { return false }
  (router, failure) = (routers[at], failures[at])
  if failure == :node(at) { return false }
  if at == router.root { return true }
  if hops_left <= 0 { return false }
  hops = router.primary_hops(at)
  if hops.is_empty() { return false }
  every pick in hops {
    every tries_whole_list: Bool {
      if open_hop(hops, pick, tries_whole_list, failure) is some(hop) {
        is_always_delivered(routers, failures, hop.node, hops_left - 1)
      } else {
        is_delivered(routers, failures, at, none, hops_left)
      }
    }
  }
}

// The hop that a router takes from its list, or none if it turns to its repair.
pub spec fn open_hop(hops: [Hop], pick: Hop, tries_whole_list: Bool, failure: Failure) -> Hop? {
  if not is_blocked(pick, failure) { return pick }
  at = hops.find_where(hop => not is_blocked(hop, failure)) else return none
  if tries_whole_list or at == 0 { hops[at] } else { none }
}
