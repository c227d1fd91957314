// Why each ear belongs to the block that's being built, and keeps its seats in order.
part of ears

// Part 1. What's true of the nodes that are built, between one block and the next.

spec fn is_built(root: Int, seats: [Seat?], node: Int) -> Bool {
  node == root or (0 <= node < seats.size and seats[node] is not none)
}

// Whether the shortest path of each node that's built is built too.
spec fn hangs_together(tree: Tree, root: Int, seats: [Seat?]) -> Bool {
  seats.size == tree.next.size and every node, seat in seats {
    if seat is not none {
      tree.next[node] is some(hop) and is_built(root, seats, hop.node)
    }
  }
}

// Whether the built part is whole blocks, so that no unbuilt edge leads around a built node.
spec fn is_closed(tree: Tree, edges: [Edge], root: Int, seats: [Seat?]) -> Bool {
  every edge in edges {
    every node in 0..seats.size {
      if is_built(root, seats, node) and straddles(tree, edge, node) {
        is_built(root, seats, edge.a) and is_built(root, seats, edge.b)
      }
    }
  }
}

// Where the node's shortest path enters the built part.
spec fn first_built(tree: Tree, root: Int, seats: [Seat?], from: Int) -> Int {
  claim tree.reaches(from, result)
  claim if 0 <= from < tree.next.size { 0 <= result < tree.next.size }
  decreases tree.depth(from)

  hop = tree.step(from) else return from
  if is_built(root, seats, from) { from } else { first_built(tree, root, seats, hop.node) }
}

proof fn paths_stay_built(tree: Tree, root: Int, seats: [Seat?], from: Int, node: Int) {
  require hangs_together(tree, root, seats), tree.step(root) is none
  claim if is_built(root, seats, from) and tree.reaches(from, node) { is_built(root, seats, node) }
  decreases tree.depth(from)

  if tree.step(from) is some(hop) { paths_stay_built(tree, root, seats, hop.node, node) }
}

proof fn first_built_is_first(tree: Tree, root: Int, seats: [Seat?], from: Int, node: Int) {
  claim if is_built(root, seats, node) and tree.reaches(from, node) {
    is_built(root, seats, first_built(tree, root, seats, from))
      and tree.reaches(first_built(tree, root, seats, from), node)
  }

  decreases tree.depth(from)

  if tree.step(from) is some(hop) { first_built_is_first(tree, root, seats, hop.node, node) }
}

// A path enters the built part where the path of any unbuilt node on it does.
proof fn paths_enter_together(tree: Tree, root: Int, seats: [Seat?], from: Int, node: Int) {
  require hangs_together(tree, root, seats), tree.step(root) is none
  require tree.reaches(from, node), not is_built(root, seats, node)
  claim not is_built(root, seats, from)
  claim first_built(tree, root, seats, from) == first_built(tree, root, seats, node)
  decreases tree.depth(from)

  if from != node and tree.step(from) is some(hop) {
    paths_enter_together(tree, root, seats, hop.node, node)
  }
}

// So do the paths from the two ends of an unbuilt edge.
proof fn ends_enter_together(tree: Tree, edges: [Edge], root: Int, seats: [Seat?], index: Int) {
  require spans_network(tree, edges, root),
    seats.size == tree.next.size,
    is_closed(tree, edges, root, seats)
  require 0 <= index < edges.size
  require is_attached(tree, root, edges[index].a) or is_attached(tree, root, edges[index].b)
  require not (is_built(root, seats, edges[index].a) and is_built(root, seats, edges[index].b))
  claim first_built(tree, root, seats, edges[index].a)
    == first_built(tree, root, seats, edges[index].b)

  Edge { a, b, .. } = edges[index]
  one = first_built(tree, root, seats, a)
  other = first_built(tree, root, seats, b)

  // Both paths lead to the root, so both of those nodes are built.
  route_reaches_root(tree, edges, root, a)
  route_reaches_root(tree, edges, root, b)  // The same goes for the other end.
  first_built_is_first(tree, root, seats, a, root)
  first_built_is_first(tree, root, seats, b, root)

  // The edge leads around neither node, so each is on the other's path.
  prove not straddles(tree, edges[index], one) and not straddles(tree, edges[index], other)
  first_built_is_first(tree, root, seats, a, other)
  first_built_is_first(tree, root, seats, b, one)
  depth_falls_along_paths(tree, one, other)
  depth_falls_along_paths(tree, other, one)
}

// Part 2. What's true of the block as it grows.

spec fn Builder.is_in_block(self, node: Int) -> Bool {
  @ring.lineup.has(node) and node != @ring.start
}

spec fn Builder.was_built(self, node: Int) -> Bool { is_built(@root, @earlier, node) }

// Whether red could hop to one of these nodes, and blue to the other, from a node between them.
spec fn Builder.may_link(self, red: Int, blue: Int) -> Bool { is_in_order(@ring.lineup, red, blue) }

spec fn is_in_order(lineup: Lineup, red: Int, blue: Int) -> Bool {
  lineup.has(red) and lineup.has(blue) and lineup.position(red) < lineup.late_position(blue)
}

spec fn Builder.is_growing(self) -> Bool {
  hangs_together(@shortest, @root, @earlier)
    and is_closed(@shortest, @edges, @root, @earlier)
    and @was_built(@ring.start)
    and every node in 0..@seats.size {
      if @is_in_block(node) { @is_new_member(node) } else { @seats[node] == @earlier[node] }
    }
}

spec fn Builder.is_new_member(self, node: Int) -> Bool {
  0 <= node < @seats.size
    and not @was_built(node)
    and @shortest.next[node] is some(hop)
    and @ring.lineup.has(hop.node)
    and @seats[node] is some(seat)
    and seat.gate == @ring.start
    and crosses(@edges, node, seat.red.hop)
    and crosses(@edges, node, seat.blue.hop)
    and @may_link(seat.red.hop.node, node)
    and @may_link(node, seat.blue.hop.node)
    and 0 <= seat.red.cost <= (@ring.lineup.size() - 1) * max_cost
    and 0 <= seat.blue.cost <= (@ring.lineup.size() - 1) * max_cost
}

spec fn Builder.colors_take_different_edges(self) -> Bool {
  every node, place in @seats {
    if @is_in_block(node) and place is some(seat) { seat.red.hop.edge != seat.blue.hop.edge }
  }
}

spec fn Builder.has_built_ends(self, cycle: Cycle) -> Bool {
  cycle.edge < @edges.size
    and is_built(@root, @seats, @edges[cycle.edge].a)
    and is_built(@root, @seats, @edges[cycle.edge].b)
}

// Whether each cycle that the block has released is built, or else is still waiting.
spec fn Builder.is_complete_apart_from(self, waiting: [Cycle]) -> Bool {
  every node in 0..@seats.size {
    if @is_in_block(node) {
      every cycle in @cycles[node] { @has_built_ends(cycle) or waiting.has(cycle) }
    }
  }
}

spec fn Builder.is_complete(self) -> Bool { @is_complete_apart_from([]) }

// Whether the node is in the block, or could be its first.
spec fn Builder.is_opening(self, node: Int) -> Bool {
  @is_in_block(node)
    or (not @was_built(node) and @shortest.step(node) is some(hop) and hop.node == @ring.start)
}

spec fn Builder.is_ready(self, cycle: Cycle) -> Bool {
  any node in 0..@seats.size { @is_opening(node) and @cycles[node].has(cycle) }
}

spec fn Builder.are_ready(self, cycles: [Cycle]) -> Bool {
  every cycle in cycles { @is_ready(cycle) }
}

spec fn Builder.opening_of(self, cycle: Cycle) -> Int {
  require @is_ready(cycle)
  claim 0 <= result < @seats.size and @is_opening(result) and @cycles[result].has(cycle)

  for node in 0..@seats.size {
    if @is_opening(node) and @cycles[node].has(cycle) { return node }
  }

  -1
}

proof fn block_hangs_together(builder: Builder) {
  require builder.is_growing()
  claim hangs_together(builder.shortest, builder.root, builder.seats)
}

proof fn block_enters_at_gate(builder: Builder, node: Int) {
  require builder.is_growing(), builder.ring.lineup.has(node)
  claim first_built(builder.shortest, builder.root, builder.earlier, node) == builder.ring.start
  decreases builder.shortest.depth(node)

  if builder.is_in_block(node) and builder.shortest.step(node) is some(hop) {
    block_enters_at_gate(builder, hop.node)
  }
}

proof fn climb_ends_in_block(builder: Builder, from: Int) {
  require builder.is_growing()
  require first_built(builder.shortest, builder.root, builder.earlier, from) == builder.ring.start
  claim builder.ring.lineup.has(first_built(builder.shortest, builder.root, builder.seats, from))
  decreases builder.shortest.depth(from)

  if not is_built(builder.root, builder.seats, from) and builder.shortest.step(from) is some(hop) {
    climb_ends_in_block(builder, hop.node)
  }
}

// Part 3. The two climbs from a cycle that's ready make an ear of this block.

spec fn Climb.node_at(self, at: Int) -> Int {
  if 0 <= at < @nodes.size { @nodes[at] } else { @end }
}

spec fn Climb.start(self) -> Int { @node_at(0) }

spec fn Builder.is_climb(self, climb: Climb) -> Bool {
  climb.nodes.size == climb.edges.size
    and climb.end < @seats.size
    and @shortest.reaches(climb.start(), climb.end)
    and @shortest.depth(climb.end) == @shortest.depth(climb.start()) - climb.nodes.size
    and every at, node in climb.nodes {
      not is_built(@root, @seats, node)
        and @shortest.reaches(climb.start(), node)
        and @shortest.depth(node) == @shortest.depth(climb.start()) - at
        and @shortest.step(node) is some(hop)
        and hop.node == climb.node_at(at + 1)
        and hop.edge == climb.edges[at]
    }
}

// Whether the edge joins the starts of two climbs that don't meet before they end in the block.
spec fn Builder.are_halves(self, edge: Int, one: Climb, other: Climb) -> Bool {
  0 <= edge < @edges.size
    and ((@edges[edge].a == one.start() and @edges[edge].b == other.start())
      or (@edges[edge].b == one.start() and @edges[edge].a == other.start()))
    and not is_tree_edge(@shortest, @edges[edge], edge)
    and @is_climb(one)
    and @is_climb(other)
    and @ring.lineup.has(one.end)
    and @ring.lineup.has(other.end)
    and one.nodes.size + other.nodes.size > 0
    and every node in one.nodes {
      every another in other.nodes { node != another }
    }
}

// The paths from the cycle's two ends meet only after this node, and so in the built part.
proof fn ends_meet_in_block(builder: Builder, edge: Edge, node: Int, shared: Int) {
  require builder.is_growing(), builder.is_opening(node), straddles(builder.shortest, edge, node)
  require builder.shortest.reaches(edge.a, shared), builder.shortest.reaches(edge.b, shared)
  claim is_built(builder.root, builder.seats, shared)
  claim shared != node and builder.shortest.reaches(node, shared)

  tree = builder.shortest
  from = if tree.reaches(edge.a, node) { edge.a } else { edge.b }
  reached_nodes_are_in_line(tree, from, node, shared)
  reach_is_transitive(tree, edge.a, shared, node)
  reach_is_transitive(tree, edge.b, shared, node)
  if tree.step(node) is some(hop) {
    paths_stay_built(tree, builder.root, builder.seats, hop.node, shared)
  }
}

proof fn ready_cycle_is_behind_gate(builder: Builder, cycle: Cycle, node: Int) {
  require builder.is_growing(), 0 <= node < builder.seats.size
  require builder.is_opening(node), builder.cycles[node].has(cycle)
  claim cycle.edge < builder.edges.size
    and builder.is_behind_gate(builder.edges[cycle.edge].a)
    and builder.is_behind_gate(builder.edges[cycle.edge].b)

  tree = builder.shortest
  edge = builder.edges[cycle.edge]
  from = if tree.reaches(edge.a, node) { edge.a } else { edge.b }
  if builder.is_in_block(node) { block_enters_at_gate(builder, node) }
  paths_enter_together(tree, builder.root, builder.earlier, from, node)
  ends_enter_together(tree, builder.edges, builder.root, builder.earlier, cycle.edge)
}

spec fn Builder.is_behind_gate(self, node: Int) -> Bool {
  is_attached(@shortest, @root, node)
    and first_built(@shortest, @root, @earlier, node) == @ring.start
}

proof fn climbs_make_an_ear(builder: Builder, cycle: Cycle, node: Int, one: Climb, other: Climb) {
  require builder.is_growing(), 0 <= node < builder.seats.size
  require builder.is_opening(node),
    builder.cycles[node].has(cycle),
    not builder.has_built_ends(cycle)
  require cycle.edge < builder.edges.size
  require builder.is_climb(one), one.start() == builder.edges[cycle.edge].a
  require builder.is_climb(other), other.start() == builder.edges[cycle.edge].b
  require one.end == first_built(builder.shortest, builder.root, builder.seats, one.start())
  require other.end == first_built(builder.shortest, builder.root, builder.seats, other.start())
  claim builder.are_halves(cycle.edge, one, other), builder.are_halves(cycle.edge, other, one)
  claim one.end != other.end or one.end == builder.ring.start

  tree = builder.shortest
  edge = builder.edges[cycle.edge]
  ready_cycle_is_behind_gate(builder, cycle, node)
  climb_ends_in_block(builder, edge.a)
  climb_ends_in_block(builder, edge.b)
  prove every shared in one.nodes { not tree.reaches(edge.b, shared) } by {
    ends_meet_in_block(builder, edge, node, shared)
  }

  // If the climbs end together, they've passed the node, so it isn't built and is next to the gate.
  if one.end == other.end {
    ends_meet_in_block(builder, edge, node, one.end)
    from = if tree.reaches(edge.a, node) { edge.a } else { edge.b }
    first_built_is_first(tree, builder.root, builder.seats, from, node)
    depth_falls_along_paths(tree, node, one.end)
    depth_falls_along_paths(tree, one.end, node)
    prove not is_built(builder.root, builder.seats, node)
    block_hangs_together(builder)
    paths_enter_together(tree, builder.root, builder.seats, from, node)
    prove one.end == builder.ring.start
  }
}

spec fn Ear.is_inner(self, node: Int) -> Bool {
  any at in 1..@nodes.size - 1 { @nodes[at] == node }
}

spec fn Ear.has_shape(self, node_count: Int) -> Bool {
  @nodes.size == @edges.size + 1 >= 3
    and @middle < @edges.size
    and (every node in @nodes { node < node_count })
    and every later in 1..@nodes.size - 1 {
      every at in 1..later { @nodes[at] != @nodes[later] }
    }
}

// Whether only the ear's ends are in the ring, and those are in the right order.
spec fn Ear.fits(self, lineup: Lineup) -> Bool {
  @has_shape(lineup.capacity())
    and is_in_order(lineup, @nodes[0], @nodes[@nodes.size - 1])
    and every at in 1..@nodes.size - 1 { not lineup.has(@nodes[at]) }
}

spec fn Builder.is_ear(self, ear: Ear) -> Bool {
  ear.fits(@ring.lineup)
    and (every at, edge in ear.edges {
      edge < @edges.size and @edges[edge].joins(ear.nodes[at], ear.nodes[at + 1])
    })
    and every at in 1..ear.nodes.size - 1 {
      not is_built(@root, @seats, ear.nodes[at])
        and ear.edges[at - 1] != ear.edges[at]
        and @shortest.step(ear.nodes[at]) is some(hop)
        and hop.node == ear.nodes[if at <= ear.middle { at - 1 } else { at + 1 }]
    }
}

proof fn joined_climbs_are_an_ear(builder: Builder, edge: Size, low: Climb, high: Climb, ear: Ear) {
  require builder.is_growing(),
    builder.are_halves(edge, low, high),
    builder.may_link(low.end, high.end)
  require ear.nodes == [low.end] + low.nodes.reversed() + high.nodes + [high.end]
  require ear.edges == low.edges.reversed() + [edge] + high.edges, ear.middle == low.edges.size
  claim builder.is_ear(ear), ear.edges[ear.middle] == edge

  middle = ear.middle
  prove every at, node in ear.nodes {
    node == if at <= middle { low.node_at(middle - at) } else { high.node_at(at - middle - 1) }
  }

  prove every at, each in ear.edges {
    each
      == if at < middle {
        low.edges[middle - at - 1]
      } else if at == middle {
        edge
      } else {
        high.edges[at - middle - 1]
      }
  }

  prove ear.has_shape(builder.seats.size)
  prove ear.fits(builder.ring.lineup)
  prove every at, each in ear.edges {
    each < builder.edges.size and builder.edges[each].joins(ear.nodes[at], ear.nodes[at + 1])
  }

  prove every at in 1..ear.nodes.size - 1 { ear.edges[at - 1] != ear.edges[at] }
}

// Part 4. Adding an ear keeps the block in order.

// Whether the ear's nodes up to `low`, and from `high` on, have joined the lineup in order.
spec fn Ear.is_placed(self, before: Lineup, lineup: Lineup, low: Int, high: Int) -> Bool {
  0 <= low < high < @nodes.size
    and lineup.capacity() == before.capacity()
    and lineup.size() == before.size() + low + (@nodes.size - 1 - high)
    and (every node in 0..lineup.capacity() {
      if before.has(node) { lineup.has(node) } else if lineup.has(node) { @is_inner(node) }
    })
    and (every at in 1..@nodes.size - 1 { lineup.has(@nodes[at]) == (at <= low or at >= high) })
    and (every one in 0..lineup.capacity() {
      every other in 0..lineup.capacity() {
        if is_in_order(before, one, other) { is_in_order(lineup, one, other) }
      }
    })
    and is_in_order(lineup, @nodes[low], @nodes[high])
    and every at in 1..@nodes.size {
      if at <= low or at > high { is_in_order(lineup, @nodes[at - 1], @nodes[at]) }
    }
}

// The cost of these edges, from a position on.
spec fn total_cost(edges: [Edge], numbers: [Size], from: Int) -> Int {
  claim 0 <= result <= max(numbers.size - from, 0) * max_cost
  decreases numbers.size - from

  number = numbers.get(from) else return 0
  (edges.get(number)?.cost else 0) + total_cost(edges, numbers, from + 1)
}

spec fn Ear.is_seat_at(self, at: Int, place: Seat?, gate: Int, limit: Int) -> Bool {
  1 <= at < @edges.size < @nodes.size
    and place is some(seat)
    and seat.gate == gate
    and seat.red.hop == Hop { node: @nodes[at - 1], edge: @edges[at - 1] }
    and seat.blue.hop == Hop { node: @nodes[at + 1], edge: @edges[at] }
    and 0 <= seat.red.cost <= limit
    and 0 <= seat.blue.cost <= limit
}

spec fn Builder.has_same_block(self, before: Builder) -> Bool {
  @edges == before.edges
    and identical(@shortest, before.shortest)
    and @root == before.root
    and @cycles == before.cycles
    and @earlier == before.earlier
    and @ring.start == before.ring.start
}

proof fn ear_keeps_growing(before: Builder, builder: Builder, ear: Ear) {
  require before.is_growing(),
    before.colors_take_different_edges(),
    before.is_ear(ear),
    builder.has_same_block(before)
  require ear.is_placed(before.ring.lineup, builder.ring.lineup, ear.middle, ear.middle + 1)
  require every node in 0..builder.seats.size {
    ear.is_inner(node) or builder.seats[node] == before.seats[node]
  }

  require every at in 1..ear.nodes.size - 1 {
    ear.is_seat_at(
      at,
      builder.seats[ear.nodes[at]],
      builder.ring.start,
      (builder.ring.lineup.size() - 1) * max_cost,
    )
  }

  claim builder.is_growing(), builder.colors_take_different_edges()

  prove every at in 1..ear.nodes.size - 1 { builder.is_new_member(ear.nodes[at]) }
  prove every node in 0..builder.seats.size {
    if before.is_in_block(node) { not ear.is_inner(node) and builder.is_new_member(node) }
  }
}

proof fn progress_is_kept(before: Builder, builder: Builder) {
  require before.is_growing(), builder.is_growing(), builder.has_same_block(before)
  require every node in 0..builder.seats.size {
    if before.ring.lineup.has(node) { builder.ring.lineup.has(node) }
  }

  claim every cycle: Cycle {
    if before.is_ready(cycle) { builder.is_ready(cycle) }
  }

  claim every cycle: Cycle {
    if before.has_built_ends(cycle) { builder.has_built_ends(cycle) }
  }
}
