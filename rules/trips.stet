// What's promised of a packet that meets a failure: its repair, its trip, and the failure's impact.
part of redblue

// A repair is the detour around the primary hop's next node, or else the one around its edge.
// colors.stet says what a detour is.
pub proof fn a_repair_guards_all_that_it_can(trees: Trees, node: Size) {
  require node < trees.node_count
  claim if trees.primary_hop(node) is some(hop) {
    if trees.detour(node, :node(hop.node)) is some(detour) {
      is_repair_by(trees.repair(node), detour, :node)
        and trees.survives(node, detour.color, :edge(hop.edge))
    } else if trees.detour(node, :edge(hop.edge)) is some(detour) {
      is_repair_by(trees.repair(node), detour, :edge)
    } else {
      trees.repair(node) is none
    }
  } else {
    trees.repair(node) is none
  }

  primary_tree_has_the_connected_nodes(trees, node)
  if trees.primary_hop(node) is some(hop) {
    guarding_the_node_guards_the_edge(trees, node, hop, :red)
    guarding_the_node_guards_the_edge(trees, node, hop, :blue)
  }
}

pub spec fn is_repair_by(answer: Repair?, detour: Detour, guards: Guarded) -> Bool {
  answer is some(repair)
    and repair.guards == guards
    and repair.color == detour.color
    and repair.length == detour.length
    and repair.extra_cost == detour.extra_cost
}

// A packet follows primary hops until one is blocked, and then that node's repair, if it has one,
// until a hop of that is blocked.
pub proof fn a_trip_switches_once(trees: Trees, start: Size, failure: Failure) {
  require start < trees.node_count, trees.has(failure)

  spec trip = trees.trip(start, failure)
  claim if failure != :node(start) and trees.primary_path(start) is some(path) {
    first = until_blocked(path, failure)
    turn = last_node(start, first)
    if first != path and trees.repair(turn) is some(repair) {
      trip.switch == Switch { node: turn, color: repair.color }
        and trees.path(turn, repair.color) is some(rest)
        and trip.hops == first + until_blocked(rest, failure)
    } else {
      trip.switch is none and trip.hops == first
    }
  } else {
    trip.hops.is_empty() and trip.switch is none and trip.outcome == :dropped(start)
  }

  trips.walk_is_route_until_blocked(trees.primary, start, failure)
  blocked = stop(trees.primary, start, failure)
  primary_tree_has_the_connected_nodes(trees, start)
  primary_tree_has_the_connected_nodes(trees, blocked)
  if trees.repair(blocked) is some(repair) {
    trips.walk_is_route_until_blocked(trees.tree(repair.color), blocked, failure)
  }
}

// A trip's hops are real, and don't touch the failure. Its length and its outcome are theirs.
pub proof fn a_trip_is_true(trees: Trees, start: Size, failure: Failure) {
  require start < trees.node_count, trees.has(failure)

  spec trip = trees.trip(start, failure)
  claim trip.length.hops == trip.hops.size, trip.length.cost == cost_of(trees.edges, trip.hops)
  claim failure == :node(start) or not runs_into(start, trip.hops, failure)
  claim match trip.outcome {
    :arrived(extra_cost) => leads(trees.edges, start, trip.hops, trees.root)
      and failure != :node(start)
      and trees.shortest_cost(start) is some(cost)
      and extra_cost == trip.length.cost - cost
      and extra_cost >= 0
    :dropped(node) =>
      leads(trees.edges, start, trip.hops, node) and (node != trees.root or failure == :node(node))
  }

  if failure != :node(start) {
    turn = stop(trees.primary, start, failure)
    trips.walk_is_measured(trees.primary, trees.edges, start, failure)
    trips.walk_avoids_failure(trees.primary, start, failure)
    if trees.repair(turn) is some(repair) {
      taken = trees.tree(repair.color)
      trips.walk_is_measured(taken, trees.edges, turn, failure)
      trips.walk_avoids_failure(taken, turn, failure)
      trips.paths_join(
        trees.edges,
        start,
        walk(trees.primary, start, failure),
        turn,
        walk(taken, turn, failure),
        stop(taken, turn, failure),
        failure,
      )
    }

    if trip.outcome is :arrived(_) { no_way_beats_the_shortest_cost(trees, start, trip.hops) }
  }
}

// The harm to rule out: a packet that's lost, though its node still has a way to the root.
pub proof fn a_connected_packet_arrives(trees: Trees, start: Size, failure: Failure, way: [Hop]) {
  require start < trees.node_count, trees.has(failure)
  require leads(trees.edges, start, way, trees.root), not runs_into(start, way, failure)

  spec trip = trees.trip(start, failure)
  claim trip.outcome is :arrived(_)
  claim leads(trees.edges, start, trip.hops, trees.root), not runs_into(start, trip.hops, failure)

  a_connected_node_has_a_working_color(trees, start, failure, way)
  a_trip_is_true(trees, start, failure)
  stop_is_spared(trees, start, failure)
  trip_fares_as_its_stop(trees, start, failure)
}

// An impact is exactly what the trips from all the nodes add up to.
pub proof fn an_impact_adds_up_the_trips(trees: Trees, failure: Failure) {
  require trees.has(failure)

  spec impact = trees.impact(failure)
  spec nodes = range_list(0, trees.node_count)
  claim impact.rerouted == nodes.count(node => rerouting_cost(trees, node, failure) is not none)
  claim impact.cut_off == nodes.count(node => is_cut_off(trees, node, failure))
  claim every node in 0..trees.node_count {
    if rerouting_cost(trees, node, failure) is some(cost) { cost <= impact.greatest_extra_cost }
  }

  claim if impact.rerouted == 0 {
    impact.greatest_extra_cost == 0
  } else {
    any node in 0..trees.node_count {
      rerouting_cost(trees, node, failure) == impact.greatest_extra_cost
    }
  }

  (routes, count) = (trees.routes(), trees.node_count)
  prove is_tally(routes, failure, impact, count)
  prove every node in 0..count {
    rerouting_cost(trees, node, failure) == extra_cost_below(routes, node, failure, count)
      and is_cut_off(trees, node, failure) == is_lost(routes, node, failure, count)
      and if rerouting_cost(trees, node, failure) is some(cost) { cost >= 0 }
  } by {
    trip_is_tallied(trees, node, failure)
  }

  // So both counts are those of the tally.
  count_same(
    nodes,
    node => rerouting_cost(trees, node, failure) is not none,
    node => is_saved(routes, node, failure, count),
  )
  count_same(
    nodes,
    node => is_cut_off(trees, node, failure),
    node => is_lost(routes, node, failure, count),
  )
  count_range(nodes, node => rerouting_cost(trees, node, failure) is not none)
}

// The extra cost of the node's trip, if that switches and arrives.
pub spec fn rerouting_cost(trees: Trees, node: Int, failure: Failure) -> Int? {
  if not 0 <= node < trees.node_count or not trees.has(failure) { return none }
  trip = trees.trip(node, failure)
  if trip.switch is not none and trip.outcome is :arrived(extra_cost) { extra_cost } else { none }
}

pub spec fn is_cut_off(trees: Trees, node: Int, failure: Failure) -> Bool {
  0 <= node < trees.node_count
    and trees.has(failure)
    and trees.trip(node, failure).outcome is :dropped(_)
    and failure != :node(node)
    and trees.is_connected(node)
}
