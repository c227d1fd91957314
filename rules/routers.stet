// What's promised of routers that each build their own trees, from their own order of the edges.
//
// 1. They agree on each node's next hops.
// 2. They deliver a packet. The three rules differ in which packet that is:
//    - `routers_deliver`: one that keeps to a color from the start, while nothing has failed.
//    - `routers_deliver_whatever_they_pick`: one that starts with no color, after one failure.
//    - `routers_deliver_after_a_failure`: the same, but only if each router uses its first hop.
// 3. They never make a packet loop while they change over to a new network.
part of redblue

pub spec fn are_of_same_network(one: Trees, other: Trees) -> Bool {
  one.node_count == other.node_count
    and one.root == other.root
    and have_same_edges(one.edges, other.edges)
}

// Part 1. Routers agree.

// They give a node the same next hop in each color, over edges that are alike in ends and cost.
pub proof fn routers_agree(one: Trees, other: Trees, node: Size, color: Color) {
  require are_of_same_network(one, other), node < one.node_count
  claim if one.next_hop(node, color) is some(hop) {
    other.next_hop(node, color) is some(other_hop)
      and other_hop.node == hop.node
      and ends_and_cost(other.edges[other_hop.edge]) == ends_and_cost(one.edges[hop.edge])
  } else {
    other.next_hop(node, color) is none
  }

  sorting.sorted_forms_agree(one.edges, one.sorted, other.edges, other.sorted)
  seats = lay_out(one.node_count, one.sorted.edges, one.root).seats
  prove are_renumbered(seats, one.seats, one.sorted.numbers)
  prove are_renumbered(seats, other.seats, other.sorted.numbers)
  if seats[node] is some(seat) {
    place = seat.next(color).hop.edge

    // This router's edge is at that place in the sorted form.
    prove one.next_hop(node, color)?.edge == one.sorted.numbers.get(place)

    // The other router's edge has the same place in the sorted form.
    prove other.next_hop(node, color)?.edge == other.sorted.numbers.get(place)
  }
}

// They give a node the same primary hop, over edges that are alike in ends and cost.
pub proof fn routers_agree_on_primary_hops(one: Trees, other: Trees, node: Size) {
  require are_of_same_network(one, other), node < one.node_count
  claim if one.primary_hop(node) is some(hop) {
    other.primary_hop(node) is some(other_hop)
      and other_hop.node == hop.node
      and ends_and_cost(other.edges[other_hop.edge]) == ends_and_cost(one.edges[hop.edge])
  } else {
    other.primary_hop(node) is none
  }

  primary_lengths_agree(one, other, node)
  if one.primary_hop(node) is some(hop) { primary_lengths_agree(one, other, hop.node) }
}

// A node's lists of primary hops have the same next nodes, in the same order.
pub proof fn routers_agree_on_lists(one: Trees, other: Trees, node: Size) {
  require are_of_same_network(one, other), node < one.node_count
  claim one.primary_hops(node).map(hop => hop.node) == other.primary_hops(node).map(hop => hop.node)

  // Each list has just the hops that belong in it, in order, so one is the other renumbered.
  sharing.lists_are_right(one.hop_lists, one.primary, one.edges, node)
  sharing.lists_are_right(other.hop_lists, other.primary, other.edges, node)
  lists_are_twins(one, other, node, one.primary_hops(node), other.primary_hops(node))
}

// Part 2. Routers deliver.

// The harm to rule out: routers that pass a packet around, and never deliver it.
pub proof fn routers_deliver(trees: Trees, routers: [Trees], node: Size, color: Color) {
  require routers.size == trees.node_count, node < trees.node_count, trees.is_connected(node)
  require every router in routers { are_of_same_network(trees, router) }
  claim trees.path(node, color) is some(path)
    and is_forwarded_along(routers, color, node, path)
    and leads(trees.edges, node, path, trees.root)
    and is_loop_free(node, path)

  colors_reach_the_root(trees, node, color)
  routers_follow_the_route(trees, routers, node, color)
}

// The harm to rule out: picks that lose a packet, though its node still has a way to the root.
// `failures` has each router's own number for the failure.
pub proof fn routers_deliver_whatever_they_pick(
  trees: Trees,
  failure: Failure,
  routers: [Trees],
  failures: [Failure],
  start: Size,
  way: [Hop],
) {
  require have_same_failure(trees, failure, routers, failures), start < trees.node_count
  require leads(trees.edges, start, way, trees.root), not runs_into(start, way, failure)
  claim is_always_delivered(routers, failures, start, 2 * trees.node_count)

  a_connected_node_has_a_working_color(trees, start, failure, way)
  routers_agree_on_who_is_spared(trees, failure, routers[start], failures[start], start)
  picks_deliver(trees, failure, routers, failures, start, 2 * trees.node_count)
}

// The special case of that rule in which each router uses only its first hop, as in a trip.
pub proof fn routers_deliver_after_a_failure(
  trees: Trees,
  failure: Failure,
  routers: [Trees],
  failures: [Failure],
  start: Size,
  way: [Hop],
) {
  require have_same_failure(trees, failure, routers, failures), start < trees.node_count
  require leads(trees.edges, start, way, trees.root), not runs_into(start, way, failure)
  claim is_delivered(routers, failures, start, none, 2 * trees.node_count)

  a_connected_node_has_a_working_color(trees, start, failure, way)
  routers_agree_on_who_is_spared(trees, failure, routers[start], failures[start], start)
  picks_deliver(trees, failure, routers, failures, start, 2 * trees.node_count)
}

// Whether a packet passes just this path's nodes and then stops, if each node asks its own router.
pub spec fn is_forwarded_along(routers: [Trees], color: Color, from: Size, path: [Hop]) -> Bool {
  if from >= routers.size or from >= routers[from].node_count { return false }
  next = routers[from].next_hop(from, color)
  hop = path.first() else return next is none
  next?.node == hop.node and is_forwarded_along(routers, color, hop.node, path[1..])
}

// Whether a packet with no color gets to the root within this many hops and without touching the
// failure, whichever hop each router picks from its list. If a pick is blocked, the router tries
// its whole list in order, or else just the first hop. If those are all blocked too, the packet
// switches as `is_delivered` says. A router that uses only its first hop is one that picks it.
pub spec fn is_always_delivered(
  routers: [Trees],
  failures: [Failure],
  at: Size,
  hops_left: Int,
) -> Bool {
  decreases max(hops_left, 0)

  if at >= routers.size or at >= failures.size or at >= routers[at].node_count { return false }
  (router, failure) = (routers[at], failures[at])
  if failure == :node(at) { return false }
  if at == router.root { return true }
  if hops_left <= 0 { return false }
  hops = router.primary_hops(at)
  if hops.is_empty() { return false }
  every pick in hops {
    every tries_whole_list: Bool {
      if open_hop(hops, pick, tries_whole_list, failure) is some(hop) {
        is_always_delivered(routers, failures, hop.node, hops_left - 1)
      } else {
        is_delivered(routers, failures, at, none, hops_left)
      }
    }
  }
}

// The hop that a router takes from its list, or none if it turns to its repair.
pub spec fn open_hop(hops: [Hop], pick: Hop, tries_whole_list: Bool, failure: Failure) -> Hop? {
  if not is_blocked(pick, failure) { return pick }
  at = hops.find_where(hop => not is_blocked(hop, failure)) else return none
  if tries_whole_list or at == 0 { hops[at] } else { none }
}

// Whether a packet gets to the root within this many hops and without touching the failure, if each
// node forwards it by its own router's answers. `color` is none until the packet has switched.
pub spec fn is_delivered(
  routers: [Trees],
  failures: [Failure],
  at: Size,
  color: Color?,
  hops_left: Int,
) -> Bool {
  decreases max(hops_left, 0)

  if at >= routers.size or at >= failures.size or at >= routers[at].node_count { return false }
  (router, failure) = (routers[at], failures[at])
  if failure == :node(at) { return false }
  if at == router.root { return true }
  if hops_left <= 0 { return false }
  if color is none and router.primary_hop(at) is some(hop) and not is_blocked(hop, failure) {
    return is_delivered(routers, failures, hop.node, none, hops_left - 1)
  }

  choice = color else router.repair(at)?.color
  taken = choice else return false
  next = router.next_hop(at, taken) else return false
  not is_blocked(next, failure) and is_delivered(routers, failures, next.node, taken, hops_left - 1)
}

// Whether each node has a router for this network, and that router's number for this failure.
pub spec fn have_same_failure(
  trees: Trees,
  failure: Failure,
  routers: [Trees],
  failures: [Failure],
) -> Bool {
  routers.size == failures.size == trees.node_count and every node, router in routers {
    are_of_same_network(trees, router) and are_same_failure(trees, failure, router, failures[node])
  }
}

// Of edges that are alike in ends and cost, the one that failed may be any of a router's.
pub spec fn are_same_failure(
  one: Trees,
  failure: Failure,
  other: Trees,
  other_failure: Failure,
) -> Bool {
  one.has(failure) and other.has(other_failure) and match failure {
    :node(_) => other_failure == failure
    :edge(edge) => other_failure is :edge(other_edge)
      and ends_and_cost(other.edges[other_edge]) == ends_and_cost(one.edges[edge])
  }
}

// Part 3. Routers change over from one generation of the network to another.

// The harm to rule out: a packet that goes around forever. `trees` is its generation's network.
// Nothing is asked of the routers' other tables, or of how many things have failed.
pub proof fn no_changeover_makes_a_packet_loop(
  trees: Trees,
  generation: Int,
  start: Size,
  legs: [Leg],
) {
  require agree_on_generation(trees, generation, legs), could_travel(generation, start, none, legs)
  claim legs.size <= 2 * trees.node_count

  legs_run_out(trees, generation, start, none, legs)
}

// One hop of a packet, and its color on that hop. `tables` has the generations that the router had
// at that moment, so routers may build and discard them while the packet is under way.
pub spec data Leg { tables: Map<Int, Trees>, color: Color?, hop: Hop }

// Whether each router that has a table for this generation built it for this network.
pub spec fn agree_on_generation(trees: Trees, generation: Int, legs: [Leg]) -> Bool {
  every leg in legs {
    if leg.tables.get(generation) is some(table) { are_of_same_network(trees, table) }
  }
}

// Whether a packet could go this far, if each router forwards it by its generation's table or drops
// it. It may take any listed hops, and then switch anywhere to either color, which it keeps.
pub spec fn could_travel(generation: Int, from: Size, color: Color?, legs: [Leg]) -> Bool {
  leg = legs.first() else return true
  table = leg.tables.get(generation) else return false
  if from >= table.node_count { return false }
  is_allowed = if leg.color is some(taken) {
    (color is none or color == taken) and table.next_hop(from, taken) == leg.hop
  } else {
    color is none and table.primary_hops(from).has(leg.hop)
  }

  is_allowed and could_travel(generation, leg.hop.node, leg.color, legs[1..])
}
