// The lemma behind changeover_rules.stet.
part of redblue

// Each listed hop leads nearer the root, and each hop of a color leaves less of that color's path.
proof fn legs_run_out(trees: Trees, generation: Int, from: Size, color: Color?, legs: [Leg]) {
  require agree_on_generation(trees, generation, legs), could_travel(generation, from, color, legs)
  claim legs.size
    <= if color is some(taken) {
      trees.tree(taken).depth(from)
    } else {
      count_nearer(trees, from, trees.node_count) + trees.node_count
    }

  decreases legs.size

  if legs.first() is some(leg) and leg.tables.get(generation) is some(table) {
    legs_run_out(trees, generation, leg.hop.node, leg.color, legs[1..])
    if leg.color is some(taken) {
      routers_agree(trees, table, from, taken)
    } else {
      listed_hop_leads_nearer(table, from, leg.hop)
      primary_lengths_agree(trees, table, from)
      primary_lengths_agree(trees, table, leg.hop.node)
      fewer_are_nearer(trees, leg.hop.node, from, trees.node_count)
    }
  }
}
