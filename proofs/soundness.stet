// Why seats that pass the check make two good trees. There are three parts:
// 1. Each color reaches the root, and no node that was left out can.
// 2. No path gets around a gate or a bridge.
// 3. A node's two colors share only gates and bridges.
part of soundness

// This is -1 for a node with no seat.
spec fn Plan.gate_of(self, node: Int) -> Int {
  if 0 <= node < @seats.size and @seats[node] is some(seat) { seat.gate } else { -1 }
}

// Like a rank, but the root has one too, which is the lowest.
spec fn Plan.level(self, node: Int) -> Int {
  if 0 <= node < @seats.size and @seats[node] is some(seat) { seat.rank + 1 } else { 0 }
}

spec fn Plan.is_seated(self, node: Int) -> Bool { @gate_of(node) >= 0 }

spec fn Plan.has_earlier_gate(self, node: Int) -> Bool {
  @is_seated(node) and @level(@gate_of(node)) < @level(node)
}

// Whether both of the node's colors take this edge.
spec fn Plan.has_bridge(self, node: Int, edge: Int) -> Bool {
  0 <= node < @seats.size
    and @seats[node] is some(seat)
    and seat.red.hop.edge == edge
    and seat.blue.hop.edge == edge
}

// Whether going from gate to gate leads from one node to the other.
spec fn Plan.is_behind(self, from: Int, node: Int) -> Bool {
  decreases @level(from)

  from == node or (@has_earlier_gate(from) and @is_behind(@gate_of(from), node))
}

// Going from gate to gate, the node whose gate is this one, or -1 if there's none.
spec fn Plan.entry(self, from: Int, gate: Int) -> Int {
  claim result == -1
    or (@is_behind(from, result) and @gate_of(result) == gate and @level(gate) < @level(from))
  decreases @level(from)

  if not @has_earlier_gate(from) { return -1 }
  if @gate_of(from) == gate { from } else { @entry(@gate_of(from), gate) }
}

spec fn Plan.comes_before(self, color: Color, one: Int, other: Int) -> Bool {
  if color == :red { @level(one) > @level(other) } else { @level(one) < @level(other) }
}

// Falls with each hop. Red always lowers the rank. Blue raises it, until it leaves by a gate, and
// that leads to a block whose own gate has a lower rank.
spec fn height(seats: [Seat?], place: Seat?, color: Color) -> Int {
  seat = place else return 0
  if color == :red { return seat.rank + 1 }
  gate_level = if seat.gate < seats.size and seats[seat.gate] is some(gate) {
    gate.rank + 1
  } else {
    0
  }

  (gate_level + 1) * max_count - seat.rank
}

// What the check says of one node.
proof fn node_was_checked(plan: Plan, color: Color, node: Int) {
  require plan.is_checked()
  claim not plan.is_seated(plan.root)
    and plan.is_seated(node) == (plan.tree(color).step(node) is not none)
  claim if plan.tree(color).step(node) is some(hop) {
    plan.has_earlier_gate(node)
      and crosses(plan.edges, node, hop)
      and (plan.gate_of(node) == plan.root or plan.is_seated(plan.gate_of(node)))
      and (hop.node == plan.gate_of(node)
        or (plan.gate_of(hop.node) == plan.gate_of(node)
          and plan.comes_before(color, node, hop.node)))
  }
}

// Part 1.

pub proof fn color_follows_edges(plan: Plan, color: Color) {
  require plan.is_checked()
  claim plan.tree(color).follows(plan.edges)
}

pub proof fn color_reaches_root(plan: Plan, color: Color, from: Int) {
  require plan.is_checked()
  require from == plan.root or plan.tree(color).step(from) is not none
  claim leads(plan.edges, from, plan.tree(color).route(from), plan.root)
  decreases plan.tree(color).depth(from)

  node_was_checked(plan, color, from)
  if plan.tree(color).step(from) is some(hop) { color_reaches_root(plan, color, hop.node) }
}

pub proof fn no_node_is_left_out(plan: Plan, from: Int, hops: [Hop]) {
  require plan.is_checked(), leads(plan.edges, from, hops, plan.root)
  claim from == plan.root or (0 <= from < plan.seats.size and plan.seats[from] is not none)
  decreases hops.size

  if hops.first() is some(hop) { no_node_is_left_out(plan, hop.node, hops[1..]) }
}

// Part 2.

proof fn gate_is_unavoidable(plan: Plan, from: Int, hops: [Hop], node: Int) {
  require plan.is_checked(), leads(plan.edges, from, hops, plan.root), plan.is_behind(from, node)
  claim visits(from, hops, node)
  decreases hops.size

  if from != node and hops.first() is some(hop) {
    // Only the node itself has an edge that leads out from behind it.
    prove plan.is_behind(hop.node, node)
    gate_is_unavoidable(plan, hop.node, hops[1..], node)
  }
}

proof fn bridge_is_unavoidable(plan: Plan, from: Int, hops: [Hop], node: Int, edge: Int) {
  require plan.is_checked(), leads(plan.edges, from, hops, plan.root), plan.is_behind(from, node)
  require 0 <= edge < plan.edges.size, plan.has_bridge(node, edge)
  claim takes(hops, edge)
  decreases hops.size

  if hops.first() is some(hop) and hop.edge != edge {
    bridge_is_unavoidable(plan, hop.node, hops[1..], node, edge)
  }
}

// Part 3.

// Both colors come into a block at the same node, and each then moves its own way along the order.
proof fn color_keeps_to_its_side(plan: Plan, color: Color, from: Int, node: Int) {
  require plan.is_checked()
  require plan.tree(color).reaches(from, node), plan.is_seated(node)
  claim plan.entry(from, plan.gate_of(node)) >= 0
  claim plan.entry(from, plan.gate_of(node)) == node
    or plan.comes_before(color, plan.entry(from, plan.gate_of(node)), node)
  decreases plan.tree(color).depth(from)

  node_was_checked(plan, color, from)
  if from != node and plan.tree(color).step(from) is some(hop) {
    color_keeps_to_its_side(plan, color, hop.node, node)
  }
}

pub proof fn path_ends_at_root(edges: [Edge], from: Int, hops: [Hop], root: Int) {
  require leads(edges, from, hops, root)
  claim visits(from, hops, root)
  decreases hops.size

  if hops.first() is some(hop) { path_ends_at_root(edges, hop.node, hops[1..], root) }
}

proof fn only_root_has_no_seat(plan: Plan, from: Int, node: Int) {
  require plan.is_checked()
  require plan.red.reaches(from, node), from == plan.root or plan.is_seated(from)
  claim node == plan.root or plan.is_seated(node)
  decreases plan.red.depth(from)

  if from != node and plan.red.step(from) is some(hop) {
    only_root_has_no_seat(plan, hop.node, node)
  }
}

proof fn shared_node_is_unavoidable(plan: Plan, from: Int, hops: [Hop], node: Int) {
  require plan.is_checked()
  require leads(plan.edges, from, hops, plan.root),
    plan.red.reaches(from, node),
    plan.blue.reaches(from, node)
  claim visits(from, hops, node)

  if plan.is_seated(node) {
    color_keeps_to_its_side(plan, :red, from, node)
    color_keeps_to_its_side(plan, :blue, from, node)
    gate_is_unavoidable(plan, from, hops, node)
  } else {
    no_node_is_left_out(plan, from, hops)
    only_root_has_no_seat(plan, from, node)
    path_ends_at_root(plan.edges, from, hops, plan.root)
  }
}

// The colors can't cross an edge in opposite directions, so they leave the same node by it.
proof fn shared_edge_is_bridge(plan: Plan, from: Int, red_node: Int, blue_node: Int, edge: Int) {
  require plan.is_checked()
  require plan.red.exits(from, red_node, edge), plan.blue.exits(from, blue_node, edge)
  claim plan.has_bridge(red_node, edge), plan.is_behind(from, red_node)

  node_was_checked(plan, :red, red_node)
  node_was_checked(plan, :blue, blue_node)
  color_keeps_to_its_side(plan, :red, from, red_node)
  color_keeps_to_its_side(plan, :blue, from, blue_node)

  // Otherwise red would have come from above blue in the order.
  prove red_node == blue_node
}

pub proof fn shared_part_is_unavoidable(plan: Plan, from: Int, hops: [Hop], part: Failure) {
  require plan.is_checked()
  require leads(plan.edges, from, hops, plan.root)
  require runs_into(from, plan.red.route(from), part), runs_into(from, plan.blue.route(from), part)
  claim runs_into(from, hops, part)

  match part {
    :node(node) => {
      route_visits(plan.red, from, node)
      route_visits(plan.blue, from, node)  // The same goes for blue.
      shared_node_is_unavoidable(plan, from, hops, node)
    }
    :edge(edge) => {
      route_takes(plan.red, plan.edges, from, edge)
      route_takes(plan.blue, plan.edges, from, edge)
      red_node = if plan.red.exits(from, plan.edges[edge].a, edge) {
        plan.edges[edge].a
      } else {
        plan.edges[edge].b
      }

      blue_node = if plan.blue.exits(from, plan.edges[edge].a, edge) {
        plan.edges[edge].a
      } else {
        plan.edges[edge].b
      }

      shared_edge_is_bridge(plan, from, red_node, blue_node, edge)
      bridge_is_unavoidable(plan, from, hops, red_node, edge)
    }
  }
}
