// Why a sum over the blocked hops counts each packet just once.
part of impacts

// The packets that are blocked at a node are those whose paths pass it.
proof fn blocked_packets_pass(routes: Routes, start: Size, node: Size, failure: Failure) {
  require routes.fit(), is_blocked_at(routes.primary, node, failure)
  claim routes.primary.reaches(start, node)
    == (failure != :node(start) and stop(routes.primary, start, failure) == node)
  decreases routes.primary.depth(start)

  tree = routes.primary
  depth_falls_along_paths(tree, start, node)
  if tree.step(start) is some(hop) { blocked_packets_pass(routes, hop.node, node, failure) }
}

proof fn counts_add(
  nodes: [Int],
  all: fn(Int) -> Bool,
  one: fn(Int) -> Bool,
  other: fn(Int) -> Bool,
) {
  require every node in nodes { Int(all(node)) == Int(one(node)) + Int(other(node)) }
  claim nodes.count(all) == nodes.count(one) + nodes.count(other)
}

// Nothing is added for nodes whose hops aren't blocked.
proof fn tally_skips(routes: Routes, failure: Failure, impact: Impact, from: Int, to: Int) {
  require routes.fit(), from <= to, is_tally(routes, failure, impact, from)
  require every node in from..to { not is_blocked_at(routes.primary, node, failure) }
  claim is_tally(routes, failure, impact, to)

  starts = range_list(0, routes.primary.next.size)

  count_same(
    starts,
    start => is_saved(routes, start, failure, from),
    start => is_saved(routes, start, failure, to),
  )
  count_same(
    starts,
    start => is_lost(routes, start, failure, from),
    start => is_lost(routes, start, failure, to),
  )
}

proof fn tally_starts_empty(routes: Routes, failure: Failure) {
  require routes.fit()
  claim is_tally(routes, failure, no_impact, 0)
}

proof fn tally_adds(routes: Routes, failure: Failure, before: Impact, after: Impact, node: Size) {
  require routes.fit(), is_blocked_at(routes.primary, node, failure)
  require is_tally(routes, failure, before, node)

  spec packets =
    range_list(0, routes.primary.next.size).count(start => routes.primary.reaches(start, node))

  require if saving_cost(routes, node, failure) is some(cost) {
    after.rerouted == before.rerouted + packets
      and after.cut_off == before.cut_off
      and after.greatest_extra_cost == max(before.greatest_extra_cost, cost)
  } else {
    after.rerouted == before.rerouted
      and after.cut_off == before.cut_off + packets
      and after.greatest_extra_cost == before.greatest_extra_cost
  }

  claim is_tally(routes, failure, after, node + 1)

  tree = routes.primary
  starts = range_list(0, tree.next.size)
  prove every start in 0..tree.next.size {
    tree.reaches(start, node) == (failure != :node(start) and stop(tree, start, failure) == node)
  } by {
    blocked_packets_pass(routes, start, node, failure)
  }

  if saving_cost(routes, node, failure) is some(cost) {
    counts_add(
      starts,
      start => is_saved(routes, start, failure, node + 1),
      start => is_saved(routes, start, failure, node),
      start => tree.reaches(start, node),
    )
    count_same(
      starts,
      start => is_lost(routes, start, failure, node),
      start => is_lost(routes, start, failure, node + 1),
    )
    prove extra_cost_below(routes, node, failure, node + 1) == cost
  } else {
    counts_add(
      starts,
      start => is_lost(routes, start, failure, node + 1),
      start => is_lost(routes, start, failure, node),
      start => tree.reaches(start, node),
    )
    count_same(
      starts,
      start => is_saved(routes, start, failure, node),
      start => is_saved(routes, start, failure, node + 1),
    )
  }
}
