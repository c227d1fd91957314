// Checks the seats that the ears gave, in linear time. proofs/blocks.stet shows that they always
// pass, and proofs/soundness.stet that any seats that pass keep the package's rules.
part proofs/soundness

import ./network { Color, Edge, Failure, Hop, crosses, leads, max_count, runs_into, takes, visits }
import ./seats { Seat, may_hop }
import ./tree { Tree, adds_costs, descends, route_takes, route_visits }

pub fn is_sound(edges: [Edge], root: Size, seats: [Seat?]) -> Bool {
  root < seats.size
    and seats[root] is none
    and (every node in 0..seats.size { is_well_seated(edges, root, seats, node) })
    and every index, edge in edges {
      edge.is_within(seats.size)
        and respects_gates(root, seats, index, edge.a, edge.b)
        and respects_gates(root, seats, index, edge.b, edge.a)
    }
}

// The gates lead to the root, and both next hops cross real edges and keep to the order.
pub fn is_well_seated(edges: [Edge], root: Size, seats: [Seat?], node: Size) -> Bool {
  seat = seats[node] else return true
  seat.gate < seats.size
    and seat.rank < seats.size
    and (seat.gate == root or (seats[seat.gate] is some(gate) and gate.rank < seat.rank))
    and is_safe_hop(edges, seats, node, seat, :red)
    and is_safe_hop(edges, seats, node, seat, :blue)
}

fn is_safe_hop(edges: [Edge], seats: [Seat?], node: Size, seat: Seat, color: Color) -> Bool {
  hop = seat.next(color).hop
  hop.edge < edges.size
    and edges[hop.edge].joins(node, hop.node)
    and hop.node < seats.size
    and may_hop(seats, seat, hop.node, color)
}

// Whether crossing this edge can't get around a gate or a bridge, or reach a node that was left
// out.
pub fn respects_gates(root: Size, seats: [Seat?], edge: Size, from: Size, to: Size) -> Bool {
  if to == from or seats[to]?.gate == from { return true }
  seat = seats[from] else return from != root and to != root and seats[to] is none

  // The two colors may share an edge only if it's this node's one way out.
  if seat.red.hop.edge == seat.blue.hop.edge and edge != seat.red.hop.edge { return false }
  to == seat.gate or seats[to]?.gate == seat.gate
}

// The next hops of one color, as a tree.
pub fn color_tree(edges: [Edge], root: ProofOnly<Size>, seats: [Seat?], color: Color) -> Tree {
  proved require seats.size <= max_count, is_sound(edges, root, seats)
  claim result.next.size == seats.size
  claim every node, seat in seats { result.next[node] == seat?.next(color).hop }
  claim adds_costs(edges, result.next, result.lengths)
  claim never panics
  claim terminates

  next = seats.map(seat => seat?.next(color).hop)
  spec heights = seats.map(seat => height(seats, seat, color))
  Tree.new(edges, next, proof_only(heights))
}

// All that the proofs need to know about a network and its trees. Only proofs make one.
pub data Plan { edges: List<Edge>, root: Size, seats: List<Seat?>, red: Tree, blue: Tree }

pub spec fn Plan.is_checked(self) -> Bool {
  is_sound(@edges, @root, @seats) and @has_seated_hops(:red) and @has_seated_hops(:blue)
}

pub spec fn Plan.tree(self, color: Color) -> Tree {
  if color == :red { @red } else { @blue }
}

spec fn Plan.has_seated_hops(self, color: Color) -> Bool {
  @tree(color).next.size == @seats.size
    and every node, seat in @seats { @tree(color).next[node] == seat?.next(color).hop }
}
