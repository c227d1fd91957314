// Builds the network up from ears, one block at a time, and seats each node in order.
//
// An ear is the part of a cycle (see cycles.stet) that isn't built yet. Once one of a cycle's nodes
// just below its top is built, the ear has two different ends, and so belongs to the same block.
// Of the cycles that are ready in this way, the cheapest goes first, which keeps paths short. When
// none is ready, the block is complete.
part proofs/blocks, proofs/ears

import ./cycles {
  Cycle, are_cycles, below_top, cycles_below_tops, is_cheaper, is_listed, is_tree_edge,
  lists_cycles, skipping_keeps_below_top, straddles,
}
import ./network { Color, Edge, Hop, crosses, max_cost, max_count }
import ./ring { Lineup, Ring }
import ./seats { NextHop, Seat, Seating, are_ranked, cost_to_gate }
import ./shortest { is_attached, route_reaches_root, spans_network }
import ./soundness { is_sound, is_well_seated, respects_gates }
import ./tree { Tree, depth_falls_along_paths, reach_is_transitive, reached_nodes_are_in_line }

// A path whose first and last nodes are built already. Red runs toward the first, and blue toward
// the last. `edges[i]` follows `nodes[i]`. The edge at `middle` closes the cycle, and the others
// are in the shortest-path tree.
data Ear { nodes: List<Size>, edges: List<Size>, middle: Size }

type Builder {
  edges: [Edge],
  shortest: read Tree,
  root: Size,
  cycles: List<List<Cycle>>,
  seats: List<Seat?>,
  // The order of the block that's being built. It starts and ends at the gate.
  ring: Ring,
  by_rank: List<Size> = [],
  // The seats as they were before this block.
  earlier: ProofOnly<List<Seat?>> = proof_only([]),
}
  claim spans_network(@shortest, @edges, @root) and are_cycles(@shortest, @edges, @cycles)
  claim lists_cycles(@shortest, @edges, @root, @cycles, @edges.size)
  claim @seats.size == @ring.lineup.capacity() == @shortest.next.size

pub fn seat_nodes(edges: [Edge], shortest: Tree, root: Size) -> Seating {
  proved require spans_network(shortest, edges, root)
  claim result.seats.size == shortest.next.size
  claim is_sound(edges, root, result.seats), are_ranked(result.seats, result.by_rank)
  claim never panics
  claim terminates

  node_count = shortest.next.size
  var builder = Builder {
    edges,
    shortest,
    root,
    cycles: cycles_below_tops(shortest, edges, root),
    seats: List<Seat?>.filled(node_count, none),
    ring: Ring.new(node_count, root),
  }

  proof nothing_crosses_the_root(shortest, edges, root)
  order = shortest.parents_first()
  for at, node in order.nodes {
    invariant are_whole_blocks(shortest, edges, root, builder.seats, builder.by_rank)
    invariant every done in 0..node_count {
      if order.positions[done] < at and shortest.next[done] is not none {
        builder.seats[done] is not none
      }
    }

    if shortest.next[node] is some(hop) and not builder.is_built(node) {
      builder.add_block(node, hop)
    }
  }

  Seating { seats: builder.seats, by_rank: builder.by_rank }
}

fn Builder.is_built(self, node: Size) -> Bool { node == @root or @seats[node] is not none }

// Adds the block that has the first hop of this node's shortest path. That hop leads to its gate.
fn Builder.add_block(edit self, first: Size, to_gate: Hop) {
  proved require are_whole_blocks(@shortest, @edges, @root, @seats, @by_rank)
  proved require first < @seats.size, @shortest.next[first] == to_gate
  proved require not is_built(@root, @seats, first), is_built(@root, @seats, to_gate.node)
  claim are_whole_blocks(@shortest, @edges, @root, @seats, @by_rank)
  claim @seats[first] is not none
  claim every node, seat in old @seats { seat is none or @seats[node] == seat }
  claim never panics
  claim terminates

  gate = to_gate.node
  @ring.restart(gate)
  @earlier = proof_only(@seats)
  if @cycles[first].min_by(cycle => cycle.cost) is some(cheapest) {
    @add_ears(cheapest)
    proof first_node_is_built(self, cheapest, first)
  } else {
    // The edge is on no cycle, so it's a bridge, and both colors have to cross it.
    bridge = NextHop { hop: to_gate, cost: @edges[to_gate.edge].cost }
    @seats[first] = Seat { gate, rank: 0, red: bridge, blue: bridge }
    @ring.insert_after(gate, first)
    prove @is_growing() and @is_bridge(first)
  }

  spec block = self
  @rank_block()
  proof block_is_whole(block, first, @seats, @by_rank)
}

fn Builder.rank_block(edit self) {
  proved require @is_growing()
  claim has_ranks(old self, @seats, @by_rank, @ring.lineup.size() - 1)
  claim never panics

  for at, node in @ring.nodes() {
    invariant has_ranks(old self, @seats, @by_rank, at)

    edit seat = @seats[node] else panic("a node is seated as it joins the ring")
    seat.rank = @by_rank.size
    @by_rank.push(node)
  }
}

// Only the first ear may have the gate at both ends.
fn Builder.add_ears(edit self, first: Cycle) {
  proved require @is_growing(),
    @colors_take_different_edges(),
    @ring.lineup.size() == 1,
    @is_ready(first)
  claim @is_growing(), @colors_take_different_edges(), @is_complete(), @has_built_ends(first)
  claim @ring.start == old @ring.start
  claim never panics
  claim terminates

  var ready = Heap<Cycle>()
  release([first], edit ready)
  while not ready.is_empty() {
    // After each ear, the block's seats are in order, and no node's colors share an edge.
    invariant @is_growing() and @colors_take_different_edges() and @ring.start == old @ring.start
    invariant @are_ready(ready.items())
    invariant @has_built_ends(first) or ready.items().has(first)
    invariant @is_complete_apart_from(ready.items())
    decreases (@seats.size - @ring.lineup.size(), ready.size)

    spec before = self
    cycle = take_cheapest(edit ready)
    edge = @edges[cycle.edge]
    if @is_built(edge.a) and @is_built(edge.b) { continue }
    ear = @ear_through(cycle)
    @add_ear(ear)
    prove @has_built_ends(cycle)
    proof progress_is_kept(before, self)
    prove @are_ready(ready.items())
    spec left = ready.items()
    for at in 1..ear.nodes.size - 1 {
      invariant @are_ready(ready.items()) and every kept in left { ready.items().has(kept) }
      invariant every done in 1..at {
        every released in @cycles[ear.nodes[done]] { ready.items().has(released) }
      }

      prove @is_in_block(ear.nodes[at])
      release(@cycles[ear.nodes[at]], edit ready)
    }

    prove every node in 0..@seats.size {
      if before.is_in_block(node) {
        every released in @cycles[node] { @has_built_ends(released) or left.has(released) }
      }
    }
  }
}

fn release(cycles: [Cycle], edit ready: Heap<Cycle>) {
  claim every cycle in ready.items() { (old ready).items().has(cycle) or cycles.has(cycle) }
  claim every cycle in (old ready).items() { ready.items().has(cycle) }
  claim every cycle in cycles { ready.items().has(cycle) }
  claim never panics

  for cycle in cycles { ready.push(cycle, is_cheaper) }
}

fn take_cheapest(edit ready: Heap<Cycle>) -> Cycle {
  proved require not ready.is_empty()
  claim (old ready).items().has(result), ready.size < old ready.size
  claim every cycle in ready.items() { (old ready).items().has(cycle) }
  claim every cycle in (old ready).items() { cycle == result or ready.items().has(cycle) }
  claim never panics

  ready.pop(is_cheaper) else panic("the heap isn't empty")
}

fn Builder.ear_through(self, cycle: Cycle) -> Ear {
  proved require @is_growing(), @is_ready(cycle), not @has_built_ends(cycle)
  claim @is_ear(result), result.edges[result.middle] == cycle.edge
  claim never panics
  claim terminates

  spec opening = @opening_of(cycle)
  proof ready_cycle_is_behind_gate(self, cycle, opening)
  edge = cycle.edge
  var low = @climb(@edges[edge].a), high = @climb(@edges[edge].b)
  proof climbs_make_an_ear(self, cycle, opening, low, high)
  if not @is_red_end(low.end, high.end) { swap(edit low, edit high) }
  spec high_half = high
  ear = Ear {
    nodes: [low.end] + low.nodes.reversed() + high.nodes + [high.end],
    edges: low.edges.reversed() + [edge] + high.edges,
    middle: low.edges.size,
  }

  proof joined_climbs_are_an_ear(self, edge, low, high_half, ear)
  ear
}

// The nodes of a shortest path that aren't built yet, the edge that leaves each, and the built
// node that they lead to.
data Climb { nodes: List<Size> = [], edges: List<Size> = [], end: Size }

fn Builder.climb(self, from: Size) -> Climb {
  proved require from < @seats.size, is_attached(@shortest, @root, from)
  claim @is_climb(result), result.start() == from
  claim result.end == first_built(@shortest, @root, @seats, from), @is_built(result.end)
  claim never panics
  claim terminates

  var climb = Climb { end: from }
  while not @is_built(climb.end) {
    invariant @is_climb(climb)
      and climb.start() == from
      and is_attached(@shortest, @root, climb.end)
    invariant first_built(@shortest, @root, @seats, climb.end)
      == first_built(@shortest, @root, @seats, from)
    decreases @shortest.depth(climb.end)

    hop = @shortest.next[climb.end] else panic("a cycle's nodes are connected to the root")
    proof reach_is_transitive(@shortest, from, climb.end, hop.node)
    climb.nodes.push(climb.end)
    climb.edges.push(hop.edge)
    climb.end = hop.node
  }

  climb
}

// Whether red should leave an ear by this end, and blue by the other. The gate is at both ends of
// the order, so an ear that touches it can run whichever way is cheaper.
fn Builder.is_red_end(self, end: Size, other: Size) -> Bool {
  proved require @is_growing(), @ring.lineup.has(end), @ring.lineup.has(other)
  proved require end != other or end == @ring.start
  claim if result { @may_link(end, other) } else { @may_link(other, end) }
  claim never panics

  if end != @ring.start and other != @ring.start { return @ring.precedes(end, other) }
  @exit_cost(end, other) <= @exit_cost(other, end)
}

fn Builder.exit_cost(self, red_end: Size, blue_end: Size) -> Int {
  proved require @is_growing(), @ring.lineup.has(red_end), @ring.lineup.has(blue_end)
  claim never panics

  @cost_to_gate(red_end, :red) + @cost_to_gate(blue_end, :blue)
}

fn Builder.cost_to_gate(self, from: Size, color: Color) -> Int {
  proved require @is_growing(), @ring.lineup.has(from)
  claim 0 <= result <= (@ring.lineup.size() - 1) * max_cost
  claim never panics

  cost_to_gate(@seats, @ring.start, from, color)
}

fn Builder.add_ear(edit self, ear: Ear) {
  proved require @is_growing(), @colors_take_different_edges(), @is_ear(ear)
  claim @is_growing(), @colors_take_different_edges(), @ring.start == old @ring.start
  claim @ring.lineup.size() > (old @ring.lineup).size()
  claim every node in 0..@seats.size {
    @ring.lineup.has(node) == ((old @ring.lineup).has(node) or ear.is_inner(node))
  }

  claim never panics

  spec before = self
  red_cost = @cost_to_gate(ear.nodes[0], :red)
  blue_cost = @cost_to_gate(ear.nodes[ear.nodes.size - 1], :blue)
  put_in_order(edit @ring, ear)
  seat_ear(@edges, edit @seats, @ring.start, ear, red_cost, blue_cost)
  proof ear_keeps_growing(before, self, ear)
}

// Anywhere between the ends would be correct. Putting each node right beside the next hop of its
// shortest path keeps neighbors close in the order, which makes for shorter paths.
fn put_in_order(edit ring: Ring, ear: Ear) {
  proved require ear.fits(ring.lineup)
  claim ring.start == old ring.start
  claim ear.is_placed(old ring.lineup, ring.lineup, ear.middle, ear.middle + 1)
  claim never panics

  Ear { nodes, middle, .. } = ear
  last = nodes.size - 1
  for at in 1..middle + 1 {
    invariant ring.start == old ring.start
      and ear.is_placed(old ring.lineup, ring.lineup, at - 1, last)

    ring.insert_after(nodes[at - 1], nodes[at])
  }

  for at in reverse middle + 1..last {
    invariant ring.start == old ring.start
      and ear.is_placed(old ring.lineup, ring.lineup, middle, at)

    ring.insert_before(nodes[at + 1], nodes[at])
  }
}

// The costs are those from the ear's ends to the gate.
fn seat_ear(
  edges: [Edge],
  edit seats: [Seat?],
  gate: Size,
  ear: Ear,
  red_exit: Int,
  blue_exit: Int,
) {
  spec limit = max(red_exit, blue_exit) + (ear.nodes.size - 2) * max_cost

  proved require ear.has_shape(seats.size), every edge in ear.edges { edge < edges.size }
  proved require red_exit >= 0, blue_exit >= 0, limit <= max_count * max_cost
  claim every node in 0..seats.size { ear.is_inner(node) or seats[node] == (old seats)[node] }
  claim every at in 1..ear.nodes.size - 1 { ear.is_seat_at(at, seats[ear.nodes[at]], gate, limit) }
  claim never panics

  nodes = ear.nodes
  var red_cost = red_exit, blue_cost = blue_exit
  for at, edge in ear.edges {
    // Blue starts with the cost of the whole ear, and the next loop takes it off edge by edge.
    invariant blue_cost
      == blue_exit + total_cost(edges, ear.edges, 0) - total_cost(edges, ear.edges, at)

    blue_cost += edges[edge].cost
  }

  for at in 1..nodes.size - 1 {
    invariant 0 <= red_cost <= red_exit + (at - 1) * max_cost
    invariant blue_cost == blue_exit + total_cost(edges, ear.edges, at - 1)

    red_cost += edges[ear.edges[at - 1]].cost
    blue_cost -= edges[ear.edges[at - 1]].cost
    seats[nodes[at]] = Seat {
      gate,
      rank: 0,  // This isn't known until the block is complete.
      red: NextHop { hop: Hop { node: nodes[at - 1], edge: ear.edges[at - 1] }, cost: red_cost },
      blue: NextHop { hop: Hop { node: nodes[at + 1], edge: ear.edges[at] }, cost: blue_cost },
    }
  }
}
