// Checks the seats that the ears gave, in linear time.
import ./network { Color, Edge }
import ./seats { Seat, may_hop }

pub fn is_sound(edges: [Edge], root: Size, seats: [Seat?]) -> Bool {
  root < seats.size
    and seats[root] is none
    and (every node in 0..seats.size { is_well_seated(edges, root, seats, node) })
    and every index, edge in edges {
      edge.is_within(seats.size)
        and respects_gates(root, seats, index, edge.a, edge.b)
        and respects_gates(root, seats, index, edge.b, edge.a)
    }
}

// The gates lead to the root, and both next hops cross real edges and keep to the order.
fn is_well_seated(edges: [Edge], root: Size, seats: [Seat?], node: Size) -> Bool {
  seat = seats[node] else return true
  seat.gate < seats.size
    and (seat.gate == root or (seats[seat.gate] is some(gate) and gate.rank < seat.rank))
    and is_safe_hop(edges, seats, node, seat, :red)
    and is_safe_hop(edges, seats, node, seat, :blue)
}

fn is_safe_hop(edges: [Edge], seats: [Seat?], node: Size, seat: Seat, color: Color) -> Bool {
  hop = seat.way(color).hop
  hop.edge < edges.size
    and edges[hop.edge].joins(node, hop.node)
    and hop.node < seats.size
    and may_hop(seats, seat, hop.node, color)
}

// Whether crossing this edge can't get around a gate or a bridge, or reach a node that was left
// out.
fn respects_gates(root: Size, seats: [Seat?], edge: Size, from: Size, to: Size) -> Bool {
  if to == from or seats[to]?.gate == from { return true }
  seat = seats[from] else return from != root and to != root and seats[to] is none

  // The two colors may share an edge only if it's this node's one way out.
  if seat.red.hop.edge == seat.blue.hop.edge and edge != seat.red.hop.edge { return false }
  to == seat.gate or seats[to]?.gate == seat.gate
}
