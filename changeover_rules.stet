// The rule for routers that are changing over from one generation of the network to another, stated
// in terms of the public calls as those in rules.stet are.
part of redblue

// The harm to rule out: a packet that goes around forever. `trees` is its generation's network.
// Nothing is asked of the routers' other tables, or of how many things have failed.
pub proof fn no_changeover_makes_a_packet_loop(
  trees: Trees,
  generation: Int,
  start: Size,
  legs: [Leg],
) {
  require agree_on_generation(trees, generation, legs), could_travel(generation, start, none, legs)
  claim legs.size <= 2 * trees.node_count

  legs_run_out(trees, generation, start, none, legs)
}

// One hop of a packet, and its color on that hop. `tables` has the generations that the router had
// at that moment, so routers may build and discard them while the packet is under way.
pub spec data Leg { tables: Map<Int, Trees>, color: Color?, hop: Hop }

// Whether each router that has a table for this generation built it for this network.
pub spec fn agree_on_generation(trees: Trees, generation: Int, legs: [Leg]) -> Bool {
  every leg in legs {
    if leg.tables.get(generation) is some(table) { are_of_same_network(trees, table) }
  }
}

// Whether a packet could go this far, if each router forwards it by its generation's table or drops
// it. It may take any listed hops, and then switch anywhere to either color, which it keeps.
pub spec fn could_travel(generation: Int, from: Size, color: Color?, legs: [Leg]) -> Bool {
  leg = legs.first() else return true
  table = leg.tables.get(generation) else return false
  if from >= table.node_count { return false }
  is_allowed = if leg.color is some(taken) {
    (color is none or color == taken) and table.next_hop(from, taken) == leg.hop
  } else {
    color is none and table.primary_hops(from).has(leg.hop)
  }

  is_allowed and could_travel(generation, leg.hop.node, leg.color, legs[1..])
}
