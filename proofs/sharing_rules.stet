// The lemmas behind sharing_rules.stet.
part of redblue

spec fn nearness(trees: Trees, node: Int) -> (Int, Int, Int) {
  (trees.primary.lengths.get(node)?.cost else 0, trees.primary.depth(node), node)
}

proof fn listed_hop_leads_nearer(trees: Trees, node: Size, hop: Hop) {
  require node < trees.node_count, trees.primary_hops(node).has(hop)
  claim hop.node < trees.node_count, crosses(trees.edges, node, hop)
  claim nearness(trees, hop.node) < nearness(trees, node)

  sharing.lists_are_right(trees.hop_lists, trees.primary, trees.edges, node)
}

proof fn picks_never_go_back(trees: Trees, from: Size, picks: [Hop], earlier: Size) {
  require are_picked(trees, from, picks), nearness(trees, from) < nearness(trees, earlier)
  claim not visits(from, picks, earlier)
  decreases picks.size

  if picks.first() is some(hop) {
    listed_hop_leads_nearer(trees, from, hop)
    picks_never_go_back(trees, hop.node, picks[1..], earlier)
  }
}

spec fn twin_hop(one: Trees, other: Trees, hop: Hop) -> Hop {
  Hop { node: hop.node, edge: twin(one, other, hop.edge) }
}

proof fn twin_hop_belongs(one: Trees, other: Trees, node: Size, hop: Hop) {
  require are_of_same_network(one, other), belongs(one.primary, one.edges, node, hop)
  claim belongs(other.primary, other.edges, node, twin_hop(one, other, hop))
  claim twin_hop(other, one, twin_hop(one, other, hop)) == hop

  edge_has_a_twin(one, other, hop.edge)
  twins_are_mutual(one, other, hop.edge)
  primary_lengths_agree(one, other, node)
  primary_lengths_agree(one, other, hop.node)
}

proof fn twins_are_mutual(one: Trees, other: Trees, edge: Size) {
  require are_of_same_network(one, other), edge < one.edges.size
  claim twin(other, one, twin(one, other, edge)) == edge

  prove is_relisting(one.sorted, one.edges) and is_relisting(other.sorted, other.edges)
}

// Both sorted forms keep alike edges in their caller's order.
proof fn alike_twins_keep_their_order(one: Trees, other: Trees, edge: Size, later: Size) {
  require are_of_same_network(one, other), edge < later < one.edges.size
  require ends_and_cost(one.edges[edge]) == ends_and_cost(one.edges[later])
  claim twin(one, other, edge) < twin(one, other, later)

  listing.sorted_forms_agree(one.edges, one.sorted, other.edges, other.sorted)
  prove one.sorted.numbers.has(edge) and one.sorted.numbers.has(later)
  if one.sorted.numbers.find_where(number => number == edge) is some(place)
      and one.sorted.numbers.find_where(number => number == later) is some(later_place) {
    prove one.sorted.edges[place] == one.sorted.edges[later_place]
    prove place < later_place  // Alike edges are sorted by their numbers.
  }
}

// Two listed hops to the same node are over alike edges.
proof fn twin_hops_keep_their_order(one: Trees, other: Trees, node: Size, hop: Hop, later: Hop) {
  require are_of_same_network(one, other), goes_before(one.primary, hop, later)
  require belongs(one.primary, one.edges, node, hop), belongs(one.primary, one.edges, node, later)
  claim goes_before(other.primary, twin_hop(one, other, hop), twin_hop(one, other, later))

  primary_lengths_agree(one, other, hop.node)
  primary_lengths_agree(one, other, later.node)
  if hop.node == later.node {
    alike_twins_keep_their_order(one, other, hop.edge, later.edge)
  }
}

proof fn lists_are_twins(one: Trees, other: Trees, node: Size, hops: [Hop], other_hops: [Hop]) {
  require are_of_same_network(one, other), is_list_of(one.primary, one.edges, node, hops)
  require is_list_of(other.primary, other.edges, node, other_hops)
  claim other_hops == hops.map(hop => twin_hop(one, other, hop))

  twins = hops.map(hop => twin_hop(one, other, hop))
  prove every at in 0..hops.size { other_hops.has(twins[at]) } by {
    twin_hop_belongs(one, other, node, hops[at])
  }

  prove every hop in other_hops { twins.has(hop) } by {
    twin_hop_belongs(other, one, node, hop)
    prove hops.has(twin_hop(other, one, hop))
  }

  prove every later in 0..hops.size {
    every at in 0..later { goes_before(other.primary, twins[at], twins[later]) }
  } by {
    twin_hops_keep_their_order(one, other, node, hops[at], hops[later])
  }

  same_members_sorted(twins, other_hops, (hop, later) => goes_before(other.primary, hop, later))
}

// How many nodes numbered below `end` are nearer the root than this one. Each pick makes that
// fewer.
spec fn count_nearer(trees: Trees, node: Int, end: Int) -> Int {
  claim 0 <= result <= max(end, 0)
  decreases max(end, 0)

  if end <= 0 { return 0 }
  count_nearer(trees, node, end - 1) + Int(nearness(trees, end - 1) < nearness(trees, node))
}

proof fn fewer_are_nearer(trees: Trees, near: Size, far: Size, end: Int) {
  require nearness(trees, near) < nearness(trees, far)
  claim count_nearer(trees, near, end) + Int(near < end) <= count_nearer(trees, far, end)
  decreases max(end, 0)

  if end > 0 { fewer_are_nearer(trees, near, far, end - 1) }
}

proof fn open_pick_gets_nearer(
  trees: Trees,
  failure: Failure,
  routers: [Trees],
  failures: [Failure],
  at: Size,
  hop: Hop,
) {
  require have_same_failure(trees, failure, routers, failures), at < routers.size
  require routers[at].is_spared(at, failures[at])
  require routers[at].primary_hops(at).has(hop), not is_blocked(hop, failures[at])
  claim hop.node < routers.size and routers[hop.node].is_spared(hop.node, failures[hop.node])
  claim count_nearer(trees, hop.node, trees.node_count) < count_nearer(trees, at, trees.node_count)

  router = routers[at]
  listed_hop_leads_nearer(router, at, hop)
  primary_lengths_agree(trees, router, at)
  primary_lengths_agree(trees, router, hop.node)
  fewer_are_nearer(trees, hop.node, at, trees.node_count)
  next_node_is_spared(router, at, hop, failures[at])
  routers_agree_on_who_is_spared(
    router,
    failures[at],
    routers[hop.node],
    failures[hop.node],
    hop.node,
  )
}

proof fn picks_deliver(
  trees: Trees,
  failure: Failure,
  routers: [Trees],
  failures: [Failure],
  at: Size,
  hops_left: Int,
) {
  require have_same_failure(trees, failure, routers, failures), at < routers.size
  require count_nearer(trees, at, trees.node_count) + trees.node_count <= hops_left
  require routers[at].is_spared(at, failures[at])
  claim is_always_delivered(routers, failures, at, hops_left)
  decreases count_nearer(trees, at, trees.node_count)

  router = routers[at]
  prove failures[at] != :node(at)
  a_list_starts_with_the_primary_hop(router, at)
  primary_paths_follow_primary_hops(router, at)
  prove every hop in router.primary_hops(at) {
    if not is_blocked(hop, failures[at]) {
      is_always_delivered(routers, failures, hop.node, hops_left - 1)
    }
  } by {
    open_pick_gets_nearer(trees, failure, routers, failures, at, hop)
    picks_deliver(trees, failure, routers, failures, hop.node, hops_left - 1)
  }

  if router.primary_hop(at) is some(first) and is_blocked(first, failures[at]) {
    repair_delivers(trees, failure, routers, failures, at, first, hops_left)
  }
}
