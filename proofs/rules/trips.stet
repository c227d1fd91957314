// The lemmas behind rules/trips.stet.
part of redblue

// A tree that's followed from a connected node only runs out of hops at the root.
proof fn stop_is_connected(trees: Trees, from: Size, color: Color, failure: Failure) {
  require from < trees.node_count, trees.is_connected(from)
  claim trees.is_connected(stop(trees.tree(color), from, failure))
  decreases trees.tree(color).depth(from)

  paths_follow_next_hops(trees, from, color)
  if trees.next_hop(from, color) is some(hop) { stop_is_connected(trees, hop.node, color, failure) }
}

proof fn primary_stop_is_connected(trees: Trees, from: Size, failure: Failure) {
  require from < trees.node_count
  claim trees.is_connected(stop(trees.primary, from, failure)) == trees.is_connected(from)
  decreases trees.primary.depth(from)

  primary_paths_follow_primary_hops(trees, from)
  if trees.primary_hop(from) is some(hop) { primary_stop_is_connected(trees, hop.node, failure) }
}

// Whether the node has a way to the root in spite of the failure.
spec fn Trees.is_spared(self, node: Size, failure: Failure) -> Bool {
  require node < @node_count, @has(failure)

  @survives(node, :red, failure) or @survives(node, :blue, failure)
}

spec fn way_of(trees: Trees, node: Size, failure: Failure) -> [Hop] {
  require node < trees.node_count, trees.has(failure)

  if trees.survives(node, :red, failure) { trees.red.route(node) } else { trees.blue.route(node) }
}

proof fn way_avoids_failure(trees: Trees, node: Size, failure: Failure) {
  require node < trees.node_count, trees.has(failure), trees.is_spared(node, failure)
  claim leads(trees.edges, node, way_of(trees, node, failure), trees.root)
  claim not runs_into(node, way_of(trees, node, failure), failure)

  color: Color = if trees.survives(node, :red, failure) { :red } else { :blue }
  soundness.color_follows_edges(trees.plan(), color)
  soundness.color_reaches_root(trees.plan(), color, node)
}

// A packet that's come from a node with a way to the root could go back, and take that.
proof fn next_node_is_spared(trees: Trees, from: Size, hop: Hop, failure: Failure) {
  require from < trees.node_count, trees.has(failure), trees.is_spared(from, failure)
  require crosses(trees.edges, from, hop), not is_blocked(hop, failure)
  claim hop.node < trees.node_count and trees.is_spared(hop.node, failure)

  way = way_of(trees, from, failure)
  way_avoids_failure(trees, from, failure)
  back = Hop { node: from, edge: hop.edge }
  a_connected_node_has_a_working_color(trees, hop.node, failure, [back] + way)
}

proof fn stop_is_spared(trees: Trees, from: Size, failure: Failure) {
  require from < trees.node_count, trees.has(failure), trees.is_spared(from, failure)
  claim trees.is_spared(stop(trees.primary, from, failure), failure)
  decreases trees.primary.depth(from)

  if trees.primary_hop(from) is some(hop) and not is_blocked(hop, failure) {
    next_node_is_spared(trees, from, hop, failure)
    stop_is_spared(trees, hop.node, failure)
  }
}

// A color that avoids a hop's next node avoids its edge too.
proof fn guarding_the_node_guards_the_edge(trees: Trees, node: Size, hop: Hop, color: Color) {
  require node < trees.node_count, trees.primary_hop(node) == hop
  claim trees.has(:node(hop.node)) and trees.has(:edge(hop.edge))
  claim if trees.survives(node, color, :node(hop.node)) {
    trees.survives(node, color, :edge(hop.edge))
  }

  soundness.color_follows_edges(trees.plan(), color)
}

// The repair works whenever any color would.
proof fn repair_works_if_it_can(trees: Trees, node: Size, hop: Hop, failure: Failure) {
  require node < trees.node_count, trees.has(failure)
  require trees.primary_hop(node) == hop, is_blocked(hop, failure)
  claim trees.is_spared(node, failure)
    == (trees.repair(node) is some(repair) and trees.survives(node, repair.color, failure))
  claim trees.is_spared(node, failure)
    == (trees.repair(node) is some(repair) and (repair.guards == :node or failure is :edge(_)))

  primary_tree_has_the_connected_nodes(trees, node)
  guarding_the_node_guards_the_edge(trees, node, hop, :red)
  guarding_the_node_guards_the_edge(trees, node, hop, :blue)
}

// What becomes of a packet depends only on the node where its primary hops stop.
proof fn trip_fares_as_its_stop(trees: Trees, start: Size, failure: Failure) {
  require start < trees.node_count, trees.has(failure), failure != :node(start)

  spec trip = trees.trip(start, failure)
  spec turn = stop(trees.primary, start, failure)
  claim if trees.primary_hop(turn) is some(hop) {
    is_blocked(hop, failure)
      and trees.is_connected(start)
      and (trip.outcome is :arrived(_)) == trees.is_spared(turn, failure)
      and if trip.outcome is :arrived(extra_cost) {
        trip.switch is not none and trees.repair(turn)?.extra_cost == extra_cost
      }
  } else {
    trip.switch is none
      and (trip.outcome is :arrived(_)) == trees.is_connected(start)
      and trees.is_connected(start) == trees.is_connected(turn)
  }

  primary_stop_is_connected(trees, start, failure)
  primary_tree_has_the_connected_nodes(trees, turn)
  trips.walk_is_route_until_blocked(trees.primary, start, failure)
  trips.walk_avoids_failure(trees.primary, start, failure)
  if trees.primary_hop(turn) is some(hop) { repair_works_if_it_can(trees, turn, hop, failure) }
  if trees.repair(turn) is some(repair) {
    color_arrives_if_it_survives(trees, turn, repair.color, failure)
    prove is_trip(trees.routes(), start, failure, trip)
    prove trip.switch is not none
    prove (trip.outcome is :arrived(_)) == trees.survives(turn, repair.color, failure)
    prove repair.extra_cost
      == trees.tree(repair.color).lengths[turn].cost - trees.primary.lengths[turn].cost
    prove trees.tree(repair.color).lengths[trees.root].cost == 0
  }
}

proof fn color_arrives_if_it_survives(trees: Trees, from: Size, color: Color, failure: Failure) {
  require from < trees.node_count,
    trees.is_connected(from),
    trees.has(failure),
    failure != :node(from)
  claim (stop(trees.tree(color), from, failure) == trees.root)
    == trees.survives(from, color, failure)

  soundness.color_follows_edges(trees.plan(), color)
  trips.walk_avoids_failure(trees.tree(color), from, failure)
  stop_is_connected(trees, from, color, failure)
}

proof fn trip_is_tallied(trees: Trees, node: Size, failure: Failure) {
  require node < trees.node_count, trees.has(failure)
  claim rerouting_cost(trees, node, failure)
    == extra_cost_below(trees.routes(), node, failure, trees.node_count)
  claim is_cut_off(trees, node, failure) == is_lost(trees.routes(), node, failure, trees.node_count)
  claim if rerouting_cost(trees, node, failure) is some(cost) { cost >= 0 }

  a_trip_is_true(trees, node, failure)
  if failure != :node(node) {
    trip_fares_as_its_stop(trees, node, failure)
    turn = stop(trees.primary, node, failure)
    if trees.primary_hop(turn) is some(hop) { repair_works_if_it_can(trees, turn, hop, failure) }
  }
}
