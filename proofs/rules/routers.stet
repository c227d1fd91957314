// The lemmas behind rules/routers.stet, in the same three parts.
part of redblue

// Part 1. Routers agree, since each edge of one has a twin at the other.

// The other router's number for the edge that has the same place in the sorted form.
spec fn twin(one: Trees, other: Trees, edge: Int) -> Size {
  place = one.sorted.numbers.find_where(number => number == edge) else return 0
  other.sorted.numbers.get(place) else 0
}

proof fn edge_has_a_twin(one: Trees, other: Trees, edge: Int) {
  require are_of_same_network(one, other), 0 <= edge < one.edges.size
  claim one.edges.size == other.edges.size
  claim 0 <= twin(one, other, edge) < other.edges.size
  claim ends_and_cost(other.edges[twin(one, other, edge)]) == ends_and_cost(one.edges[edge])
  claim every second in 0..one.edges.size {
    second == edge or twin(one, other, second) != twin(one, other, edge)
  }

  sorting.sorted_forms_agree(one.edges, one.sorted, other.edges, other.sorted)
  prove has_each_edge_once(one.sorted, one.edges) and has_each_edge_once(other.sorted, other.edges)
}

proof fn twins_are_mutual(one: Trees, other: Trees, edge: Size) {
  require are_of_same_network(one, other), edge < one.edges.size
  claim twin(other, one, twin(one, other, edge)) == edge

  prove has_each_edge_once(one.sorted, one.edges) and has_each_edge_once(other.sorted, other.edges)
}

// Both sorted forms keep alike edges in their caller's order.
proof fn alike_twins_keep_their_order(one: Trees, other: Trees, edge: Size, later: Size) {
  require are_of_same_network(one, other), edge < later < one.edges.size
  require ends_and_cost(one.edges[edge]) == ends_and_cost(one.edges[later])
  claim twin(one, other, edge) < twin(one, other, later)

  sorting.sorted_forms_agree(one.edges, one.sorted, other.edges, other.sorted)
  prove one.sorted.numbers.has(edge) and one.sorted.numbers.has(later)
  if one.sorted.numbers.find_where(number => number == edge) is some(place)
      and one.sorted.numbers.find_where(number => number == later) is some(later_place) {
    prove one.sorted.edges[place] == one.sorted.edges[later_place]  // They're alike.
    prove place < later_place  // Alike edges are sorted by their numbers.
  }
}

// The other router has this one's primary hop to choose from, so its own is no worse.
proof fn other_primary_hop_is_no_worse(one: Trees, other: Trees, node: Size) {
  require are_of_same_network(one, other),
    node < one.node_count,
    is_attached(one.primary, one.root, node)

  spec (own, others) = (one.primary.lengths[node], other.primary.lengths[node])
  claim is_attached(other.primary, one.root, node)
  claim (others.cost, others.hops) <= (own.cost, own.hops)
  claim if others == own and one.primary.next[node] is some(hop) {
    other.primary.next[node] is some(other_hop) and other_hop.node <= hop.node
  }

  decreases one.primary.depth(node)

  if one.primary.next[node] is some(hop) {
    other_primary_hop_is_no_worse(one, other, hop.node)
    edge_has_a_twin(one, other, hop.edge)
    edge = twin(one, other, hop.edge)
    prove other.edges[edge].joins(node, hop.node)
      and other.edges[edge].cost == one.edges[hop.edge].cost
    prove wins_tie(other.primary, node, hop.node, edge, other.edges[edge].cost)
  }
}

proof fn primary_lengths_agree(one: Trees, other: Trees, node: Size) {
  require are_of_same_network(one, other), node < one.node_count
  claim one.primary.lengths[node] == other.primary.lengths[node]
  claim one.primary.next[node]?.node == other.primary.next[node]?.node

  if is_attached(one.primary, one.root, node) { other_primary_hop_is_no_worse(one, other, node) }
  if is_attached(other.primary, one.root, node) { other_primary_hop_is_no_worse(other, one, node) }
}

spec fn twin_hop(one: Trees, other: Trees, hop: Hop) -> Hop {
  Hop { node: hop.node, edge: twin(one, other, hop.edge) }
}

proof fn twin_hop_belongs(one: Trees, other: Trees, node: Size, hop: Hop) {
  require are_of_same_network(one, other), belongs(one.primary, one.edges, node, hop)
  claim belongs(other.primary, other.edges, node, twin_hop(one, other, hop))
  claim twin_hop(other, one, twin_hop(one, other, hop)) == hop

  edge_has_a_twin(one, other, hop.edge)
  twins_are_mutual(one, other, hop.edge)
  primary_lengths_agree(one, other, node)
  primary_lengths_agree(one, other, hop.node)
}

// Two listed hops to the same node are over alike edges.
proof fn twin_hops_keep_their_order(one: Trees, other: Trees, node: Size, hop: Hop, later: Hop) {
  require are_of_same_network(one, other), goes_before(one.primary, hop, later)
  require belongs(one.primary, one.edges, node, hop), belongs(one.primary, one.edges, node, later)
  claim goes_before(other.primary, twin_hop(one, other, hop), twin_hop(one, other, later))

  primary_lengths_agree(one, other, hop.node)
  primary_lengths_agree(one, other, later.node)
  if hop.node == later.node {
    alike_twins_keep_their_order(one, other, hop.edge, later.edge)
  }
}

proof fn lists_are_twins(one: Trees, other: Trees, node: Size, hops: [Hop], other_hops: [Hop]) {
  require are_of_same_network(one, other), is_hop_list_of(one.primary, one.edges, node, hops)
  require is_hop_list_of(other.primary, other.edges, node, other_hops)
  claim other_hops == hops.map(hop => twin_hop(one, other, hop))

  twins = hops.map(hop => twin_hop(one, other, hop))
  prove every at in 0..hops.size { other_hops.has(twins[at]) } by {
    twin_hop_belongs(one, other, node, hops[at])
  }

  prove every hop in other_hops { twins.has(hop) } by {
    twin_hop_belongs(other, one, node, hop)
    prove hops.has(twin_hop(other, one, hop))
  }

  prove every later in 0..hops.size {
    every at in 0..later { goes_before(other.primary, twins[at], twins[later]) }
  } by {
    twin_hops_keep_their_order(one, other, node, hops[at], hops[later])
  }

  same_members_sorted(twins, other_hops, (hop, later) => goes_before(other.primary, hop, later))
}

// Part 2. Routers deliver, since a packet gets nearer the root until it's blocked, and then has a
// repair that works.

proof fn routers_follow_the_route(trees: Trees, routers: [Trees], node: Size, color: Color) {
  require routers.size == trees.node_count, node < trees.node_count
  require every router in routers { are_of_same_network(trees, router) }
  claim is_forwarded_along(routers, color, node, trees.tree(color).route(node))
  decreases trees.tree(color).depth(node)

  routers_agree(trees, routers[node], node, color)
  if trees.next_hop(node, color) is some(hop) {
    routers_follow_the_route(trees, routers, hop.node, color)
  }
}

// The same way, under the other router's numbers. If an edge's twin has failed, it takes the twin
// of the edge that failed for this router, which is alike.
spec fn twin_way(
  one: Trees,
  failure: Failure,
  other: Trees,
  other_failure: Failure,
  way: [Hop],
) -> [Hop] {
  hop = way.first() else return []
  edge = if other_failure == :edge(twin(one, other, hop.edge)) and failure is :edge(failed) {
    twin(one, other, failed)
  } else {
    twin(one, other, hop.edge)
  }

  [Hop { node: hop.node, edge }] + twin_way(one, failure, other, other_failure, way[1..])
}

proof fn twin_way_avoids_failure(
  one: Trees,
  failure: Failure,
  other: Trees,
  other_failure: Failure,
  from: Int,
  way: [Hop],
) {
  require are_of_same_network(one, other), are_same_failure(one, failure, other, other_failure)
  require leads(one.edges, from, way, one.root), not runs_into(from, way, failure)

  spec other_way = twin_way(one, failure, other, other_failure, way)
  claim leads(other.edges, from, other_way, one.root), not runs_into(from, other_way, other_failure)

  decreases way.size

  if way.first() is some(hop) {
    twin_way_avoids_failure(one, failure, other, other_failure, hop.node, way[1..])
    edge_has_a_twin(one, other, hop.edge)
    if failure is :edge(failed) { edge_has_a_twin(one, other, failed) }
  }
}

proof fn routers_agree_on_who_is_spared(
  one: Trees,
  failure: Failure,
  other: Trees,
  other_failure: Failure,
  node: Size,
) {
  require are_of_same_network(one, other), are_same_failure(one, failure, other, other_failure)
  require node < one.node_count, one.is_spared(node, failure)
  claim other.is_spared(node, other_failure)

  way = way_of(one, node, failure)
  way_avoids_failure(one, node, failure)
  twin_way_avoids_failure(one, failure, other, other_failure, node, way)
  a_connected_node_has_a_working_color(
    other,
    node,
    other_failure,
    twin_way(one, failure, other, other_failure, way),
  )
}

proof fn any_two_routers_agree(
  trees: Trees,
  failure: Failure,
  routers: [Trees],
  failures: [Failure],
  one: Size,
  other: Size,
) {
  require have_same_failure(trees, failure, routers, failures),
    one < routers.size,
    other < routers.size
  claim are_of_same_network(routers[one], routers[other])
  claim are_same_failure(routers[one], failures[one], routers[other], failures[other])
}

// After the switch, the packet never comes back to the node that switched. If an edge failed, that
// node is one of its ends, so it doesn't matter which of several alike edges the others think it
// is.
proof fn color_delivers(
  trees: Trees,
  failure: Failure,
  routers: [Trees],
  failures: [Failure],
  turn: Size,
  color: Color,
  at: Size,
  hops_left: Int,
) {
  require have_same_failure(trees, failure, routers, failures),
    turn < routers.size,
    at < routers.size

  spec taken = routers[turn].tree(color)

  require routers[turn].is_connected(at),
    taken.depth(at) < taken.depth(turn),
    taken.depth(at) <= hops_left
  require match failures[turn] {
    :node(node) => not taken.reaches(at, node)
    :edge(edge) => routers[turn].edges[edge].a == turn or routers[turn].edges[edge].b == turn
  }

  claim is_delivered(routers, failures, at, color, hops_left)

  decreases taken.depth(at)

  any_two_routers_agree(trees, failure, routers, failures, turn, at)
  routers_agree(routers[turn], routers[at], at, color)
  paths_follow_next_hops(routers[turn], at, color)
  soundness.color_follows_edges(routers[at].plan(), color)
  if taken.step(at) is some(hop) {
    color_delivers(trees, failure, routers, failures, turn, color, hop.node, hops_left - 1)
    prove routers[at].next_hop(at, color) is some(own)
      and own.node == hop.node
      and not is_blocked(own, failures[at])
  }
}

proof fn repair_delivers(
  trees: Trees,
  failure: Failure,
  routers: [Trees],
  failures: [Failure],
  at: Size,
  hop: Hop,
  hops_left: Int,
) {
  require have_same_failure(trees, failure, routers, failures),
    at < routers.size,
    trees.node_count <= hops_left
  require routers[at].is_spared(at, failures[at])
  require routers[at].primary_hop(at) == hop, is_blocked(hop, failures[at])
  claim is_delivered(routers, failures, at, none, hops_left)

  router = routers[at]
  repair_works_if_it_can(router, at, hop, failures[at])
  if router.repair(at) is some(repair) {
    paths_follow_next_hops(router, at, repair.color)
    soundness.color_follows_edges(router.plan(), repair.color)
    if router.next_hop(at, repair.color) is some(first) {
      prove failures[at] != :node(at) and not is_blocked(first, failures[at])
      color_delivers(trees, failure, routers, failures, at, repair.color, first.node, hops_left - 1)
    }
  }
}

// How many nodes numbered below `end` are nearer the root than this one. Each pick makes that
// fewer.
spec fn count_nearer(trees: Trees, node: Int, end: Int) -> Int {
  claim 0 <= result <= max(end, 0)
  decreases max(end, 0)

  if end <= 0 { return 0 }
  count_nearer(trees, node, end - 1) + Int(nearness(trees, end - 1) < nearness(trees, node))
}

proof fn fewer_are_nearer(trees: Trees, near: Size, far: Size, end: Int) {
  require nearness(trees, near) < nearness(trees, far)
  claim count_nearer(trees, near, end) + Int(near < end) <= count_nearer(trees, far, end)
  decreases max(end, 0)

  if end > 0 { fewer_are_nearer(trees, near, far, end - 1) }
}

proof fn open_pick_gets_nearer(
  trees: Trees,
  failure: Failure,
  routers: [Trees],
  failures: [Failure],
  at: Size,
  hop: Hop,
) {
  require have_same_failure(trees, failure, routers, failures), at < routers.size
  require routers[at].is_spared(at, failures[at])
  require routers[at].primary_hops(at).has(hop), not is_blocked(hop, failures[at])
  claim hop.node < routers.size and routers[hop.node].is_spared(hop.node, failures[hop.node])
  claim count_nearer(trees, hop.node, trees.node_count) < count_nearer(trees, at, trees.node_count)

  router = routers[at]
  listed_hop_leads_nearer(router, at, hop)
  primary_lengths_agree(trees, router, at)
  primary_lengths_agree(trees, router, hop.node)
  fewer_are_nearer(trees, hop.node, at, trees.node_count)
  next_node_is_spared(router, at, hop, failures[at])
  routers_agree_on_who_is_spared(
    router,
    failures[at],
    routers[hop.node],
    failures[hop.node],
    hop.node,
  )
}

proof fn picks_deliver(
  trees: Trees,
  failure: Failure,
  routers: [Trees],
  failures: [Failure],
  at: Size,
  hops_left: Int,
) {
  require have_same_failure(trees, failure, routers, failures), at < routers.size
  require count_nearer(trees, at, trees.node_count) + trees.node_count <= hops_left
  require routers[at].is_spared(at, failures[at])
  claim is_always_delivered(routers, failures, at, hops_left)

  // A router that uses only its first hop is one that always picks it.
  claim is_delivered(routers, failures, at, none, hops_left)

  decreases count_nearer(trees, at, trees.node_count)

  router = routers[at]
  prove failures[at] != :node(at)
  a_list_starts_with_the_primary_hop(router, at)
  primary_paths_follow_primary_hops(router, at)
  prove every hop in router.primary_hops(at) {
    if not is_blocked(hop, failures[at]) {
      is_always_delivered(routers, failures, hop.node, hops_left - 1)
        and is_delivered(routers, failures, hop.node, none, hops_left - 1)
    }
  } by {
    open_pick_gets_nearer(trees, failure, routers, failures, at, hop)
    picks_deliver(trees, failure, routers, failures, hop.node, hops_left - 1)
  }

  if router.primary_hop(at) is some(first) and is_blocked(first, failures[at]) {
    repair_delivers(trees, failure, routers, failures, at, first, hops_left)
  }
}

// Part 3. Within one generation, a packet runs out of hops to take.

// Each listed hop leads nearer the root, and each hop of a color leaves less of that color's path.
proof fn legs_run_out(trees: Trees, generation: Int, from: Size, color: Color?, legs: [Leg]) {
  require agree_on_generation(trees, generation, legs), could_travel(generation, from, color, legs)
  claim legs.size
    <= if color is some(taken) {
      trees.tree(taken).depth(from)
    } else {
      count_nearer(trees, from, trees.node_count) + trees.node_count
    }

  decreases legs.size

  if legs.first() is some(leg) and leg.tables.get(generation) is some(table) {
    legs_run_out(trees, generation, leg.hop.node, leg.color, legs[1..])
    if leg.color is some(taken) {
      routers_agree(trees, table, from, taken)
    } else {
      listed_hop_leads_nearer(table, from, leg.hop)
      primary_lengths_agree(trees, table, from)
      primary_lengths_agree(trees, table, leg.hop.node)
      fewer_are_nearer(trees, leg.hop.node, from, trees.node_count)
    }
  }
}
