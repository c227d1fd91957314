// Builds the network up from ears, one block at a time, and seats each node in order.
//
// An ear is the part of a cycle (see cycles.stet) that isn't built yet. Once one of a cycle's nodes
// just below its top is built, the ear has two different ends, and so belongs to the same block.
// Of the cycles that are ready in this way, the cheapest goes first, which keeps paths short. When
// none is ready, the block is complete.
import ./cycles { Cycle, cycles_below_tops, is_cheaper }
import ./network { Edge, Hop }
import ./ring { Ring }
import ./seats { Seat, Way, cost_to_gate }
import ./shortest { spans_network }
import ./tree { Tree }

// A path whose first and last nodes are built already. Red runs toward the first, and blue toward
// the last. `edges[i]` follows `nodes[i]`. The edge at `middle` closes the cycle, and the others
// are in the shortest-path tree.
data Ear { nodes: List<Size>, edges: List<Size>, middle: Size }

type Builder {
  edges: [Edge],
  shortest: read Tree,
  root: Size,
  cycles: List<List<Cycle>>,
  seats: List<Seat?>,
  // The order of the block that's being built. It starts and ends at the gate.
  ring: Ring,
  next_rank: Size = 0,
}

pub fn seat_nodes(edges: [Edge], shortest: Tree, root: Size) -> List<Seat?> {
  proved require spans_network(shortest, edges, root)

  node_count = shortest.next.size
  var builder = Builder {
    edges,
    shortest,
    root,
    cycles: cycles_below_tops(shortest, edges, root),
    seats: List<Seat?>.filled(node_count, none),
    ring: Ring.new(node_count, root),
  }

  for node in shortest.parents_first().nodes {
    if shortest.next[node] is some(hop) and not builder.is_built(node) {
      builder.add_block(node, hop)
    }
  }

  builder.seats
}

fn Builder.is_built(self, node: Size) -> Bool { node == @root or @seats[node] is not none }

// Adds the block that has the first hop of this node's shortest path. That hop leads to its gate.
fn Builder.add_block(edit self, first: Size, to_gate: Hop) {
  gate = to_gate.node
  @ring.restart(gate)
  if @cycles[first].min_by(cycle => cycle.cost) is some(cheapest) {
    @add_ears(gate, cheapest)
  } else {
    // The edge is on no cycle, so it's a bridge, and both colors have to cross it.
    way = Way { hop: to_gate, cost: @edges[to_gate.edge].cost }
    @seats[first] = Seat { gate, rank: 0, red: way, blue: way }
    @ring.insert_after(gate, first)
  }

  for node in @ring.nodes() {
    edit seat = @seats[node] else panic("a node is seated as it joins the ring")
    seat.rank = @next_rank
    @next_rank += 1
  }
}

// Only the first ear may have the gate at both ends.
fn Builder.add_ears(edit self, gate: Size, first: Cycle) {
  var ready = Heap<Cycle>.of([first], is_cheaper)
  while ready.pop(is_cheaper) is some(cycle) {
    edge = @edges[cycle.edge]
    if @is_built(edge.a) and @is_built(edge.b) { continue }
    ear = @ear_through(gate, cycle.edge)
    @add_ear(gate, ear)
    for node in ear.nodes[1..ear.nodes.size - 1] {
      for released in @cycles[node] { ready.push(released, is_cheaper) }
    }
  }
}

fn Builder.ear_through(self, gate: Size, edge: Size) -> Ear {
  var low = @climb(@edges[edge].a), high = @climb(@edges[edge].b)
  if not @is_red_end(gate, low.end, high.end) { swap(edit low, edit high) }
  Ear {
    nodes: [low.end] + low.nodes.reversed() + high.nodes + [high.end],
    edges: low.edges.reversed() + [edge] + high.edges,
    middle: low.edges.size,
  }
}

// The nodes of a shortest path that aren't built yet, the edge that leaves each, and the built
// node that they lead to.
data Climb { nodes: List<Size> = [], edges: List<Size> = [], end: Size }

fn Builder.climb(self, from: Size) -> Climb {
  var climb = Climb { end: from }
  while not @is_built(climb.end) {
    hop = @shortest.next[climb.end] else panic("a cycle's nodes are connected to the root")
    climb.nodes.push(climb.end)
    climb.edges.push(hop.edge)
    climb.end = hop.node
  }

  climb
}

// Whether red should leave an ear by this end, and blue by the other. The gate is at both ends of
// the order, so an ear that touches it can run whichever way is cheaper.
fn Builder.is_red_end(self, gate: Size, end: Size, other: Size) -> Bool {
  if end != gate and other != gate { return @ring.precedes(end, other) }
  @exit_cost(gate, end, other) <= @exit_cost(gate, other, end)
}

fn Builder.exit_cost(self, gate: Size, red_end: Size, blue_end: Size) -> Int {
  cost_to_gate(@seats, gate, red_end, :red) + cost_to_gate(@seats, gate, blue_end, :blue)
}

fn Builder.add_ear(edit self, gate: Size, ear: Ear) {
  Ear { nodes, edges, middle } = ear
  last = nodes.size - 1

  // Anywhere between the ends would be correct. Putting each node right beside the next hop of its
  // shortest path keeps neighbors close in the order, which makes for shorter paths.
  for at in 1..=middle { @ring.insert_after(nodes[at - 1], nodes[at]) }
  for at in reverse middle + 1..last { @ring.insert_before(nodes[at + 1], nodes[at]) }

  var red_cost = cost_to_gate(@seats, gate, nodes[0], :red)
  var blue_cost = cost_to_gate(@seats, gate, nodes[last], :blue)
  for edge in edges { blue_cost += @edges[edge].cost }
  for at in 1..last {
    red_cost += @edges[edges[at - 1]].cost
    blue_cost -= @edges[edges[at - 1]].cost
    @seats[nodes[at]] = Seat {
      gate,
      rank: 0,  // This isn't known until the block is complete.
      red: Way { hop: Hop { node: nodes[at - 1], edge: edges[at - 1] }, cost: red_cost },
      blue: Way { hop: Hop { node: nodes[at + 1], edge: edges[at] }, cost: blue_cost },
    }
  }
}
