// The lemmas behind sharing_rules.stet.
part of redblue

spec fn twin_hop(one: Trees, other: Trees, hop: Hop) -> Hop {
  Hop { node: hop.node, edge: twin(one, other, hop.edge) }
}

proof fn twin_hop_belongs(one: Trees, other: Trees, node: Size, hop: Hop) {
  require are_of_same_network(one, other), belongs(one.primary, one.edges, node, hop)
  claim belongs(other.primary, other.edges, node, twin_hop(one, other, hop))
  claim twin_hop(other, one, twin_hop(one, other, hop)) == hop

  edge_has_a_twin(one, other, hop.edge)
  twins_are_mutual(one, other, hop.edge)
  primary_lengths_agree(one, other, node)
  primary_lengths_agree(one, other, hop.node)
}

proof fn twins_are_mutual(one: Trees, other: Trees, edge: Size) {
  require are_of_same_network(one, other), edge < one.edges.size
  claim twin(other, one, twin(one, other, edge)) == edge

  edge_has_a_twin(one, other, edge)
  prove is_relisting(one.sorted, one.edges) and is_relisting(other.sorted, other.edges)
}

// Both sorted forms keep alike edges in their caller's order.
proof fn alike_twins_keep_their_order(one: Trees, other: Trees, edge: Size, later: Size) {
  require are_of_same_network(one, other), edge < later < one.edges.size
  require ends_and_cost(one.edges[edge]) == ends_and_cost(one.edges[later])
  claim twin(one, other, edge) < twin(one, other, later)

  prove is_sorted_form(one.sorted, one.edges) and is_sorted_form(other.sorted, other.edges)

  listing.sorted_forms_agree(one.edges, one.sorted, other.edges, other.sorted)
  prove one.sorted.numbers.has(edge) and one.sorted.numbers.has(later)
  if one.sorted.numbers.find_where(number => number == edge) is some(place)
      and one.sorted.numbers.find_where(number => number == later) is some(later_place) {
    prove one.sorted.edges[place] == one.sorted.edges[later_place]
    prove place < later_place
    prove other.sorted.numbers[place] < other.sorted.numbers[later_place]
  }
}

// Two listed hops to the same node are over alike edges.
proof fn twin_hops_keep_their_order(one: Trees, other: Trees, node: Size, hop: Hop, later: Hop) {
  require are_of_same_network(one, other), goes_before(one.primary, hop, later)
  require belongs(one.primary, one.edges, node, hop), belongs(one.primary, one.edges, node, later)
  claim goes_before(other.primary, twin_hop(one, other, hop), twin_hop(one, other, later))

  primary_lengths_agree(one, other, hop.node)
  primary_lengths_agree(one, other, later.node)
  if hop.node == later.node {
    alike_twins_keep_their_order(one, other, hop.edge, later.edge)
  }
}

proof fn lists_are_twins(one: Trees, other: Trees, node: Size, hops: [Hop], other_hops: [Hop]) {
  require are_of_same_network(one, other), is_list_of(one.primary, one.edges, node, hops)
  require is_list_of(other.primary, other.edges, node, other_hops)
  claim other_hops == hops.map(hop => twin_hop(one, other, hop))

  twins = hops.map(hop => twin_hop(one, other, hop))
  prove every at in 0..hops.size { other_hops.has(twins[at]) } by {
    twin_hop_belongs(one, other, node, hops[at])
  }

  prove every hop in other_hops { twins.has(hop) } by {
    twin_hop_belongs(other, one, node, hop)
    prove hops.has(twin_hop(other, one, hop))
  }

  prove every later in 0..hops.size {
    every at in 0..later { goes_before(other.primary, twins[at], twins[later]) }
  } by {
    twin_hops_keep_their_order(one, other, node, hops[at], hops[later])
  }

  same_members_sorted(twins, other_hops, (hop, later) => goes_before(other.primary, hop, later))
}
