// What's true of the hops that a packet takes in one tree.
part of trips

pub proof fn walk_is_route_until_blocked(tree: Tree, from: Size, failure: Failure) {
  claim walk(tree, from, failure) == until_blocked(tree.route(from), failure)
  claim stop(tree, from, failure) == last_node(from, walk(tree, from, failure))
  claim (tree.step(stop(tree, from, failure)) is none)
    == (walk(tree, from, failure) == tree.route(from))
  claim if tree.step(stop(tree, from, failure)) is some(hop) { is_blocked(hop, failure) }
  decreases tree.depth(from)

  if tree.step(from) is some(hop) { walk_is_route_until_blocked(tree, hop.node, failure) }
}

pub proof fn walk_avoids_failure(tree: Tree, from: Size, failure: Failure) {
  require failure != :node(from)
  claim not runs_into(from, walk(tree, from, failure), failure)
  claim failure != :node(stop(tree, from, failure))
  claim runs_into(from, tree.route(from), failure)
    == (tree.step(stop(tree, from, failure)) is not none)
  decreases tree.depth(from)

  if tree.step(from) is some(hop) and not is_blocked(hop, failure) {
    walk_avoids_failure(tree, hop.node, failure)
  }
}

pub proof fn walk_is_measured(tree: Tree, edges: [Edge], from: Size, failure: Failure) {
  require from < tree.next.size, tree.follows(edges), adds_costs(edges, tree.next, tree.lengths)
  claim leads(edges, from, walk(tree, from, failure), stop(tree, from, failure))
  claim cost_of(edges, walk(tree, from, failure))
    == tree.lengths[from].cost - tree.lengths[stop(tree, from, failure)].cost
  decreases tree.depth(from)

  if tree.step(from) is some(hop) { walk_is_measured(tree, edges, hop.node, failure) }
}

pub proof fn paths_join(
  edges: [Edge],
  from: Int,
  first: [Hop],
  middle: Int,
  rest: [Hop],
  to: Int,
  failure: Failure,
) {
  require leads(edges, from, first, middle), leads(edges, middle, rest, to)
  claim leads(edges, from, first + rest, to)
  claim cost_of(edges, first + rest) == cost_of(edges, first) + cost_of(edges, rest)
  claim runs_into(from, first + rest, failure)
    == (runs_into(from, first, failure) or runs_into(middle, rest, failure))
  decreases first.size

  if first.first() is some(hop) {
    paths_join(edges, hop.node, first[1..], middle, rest, to, failure)
  }
}
