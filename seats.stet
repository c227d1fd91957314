// Where each node sits in the order that both trees come from.
//
// A block is a largest part of the network that no single failure can split, or else a bridge. Its
// gate is its node that's nearest the root, and every path from the block to the root passes it.
// The block's other nodes are put in order. Red hops go down that order and blue hops go up, and
// both end at the gate, so within a block a node's two paths can't meet.
import ./network { Color, Hop }

// A next hop, and the cost of following its color as far as the gate.
pub data NextHop { hop: Hop, cost: Int }

// The root has no seat, and nor does a node that's cut off from it. A gate's seat is in an earlier
// block, and has a lower rank than the nodes behind it.
pub data Seat { gate: Size, rank: Size, red: NextHop, blue: NextHop }

// Each node's seat, and the nodes that have one, in order of rank.
pub data Seating { seats: List<Seat?>, by_rank: List<Size> }

pub fn Seat.next(self, color: Color) -> edit NextHop {
  match color {
    :red => @red
    :blue => @blue
  }
}

// What it costs to follow a color to the gate, from the gate itself or from a node behind it.
pub fn cost_to_gate(seats: [Seat?], gate: Size, from: Size, color: Color) -> Int {
  if from == gate { return 0 }
  seat = seats[from] else panic("a node behind a gate has a seat")
  seat.next(color).cost
}

// Whether a hop of this color, from a node with this seat, keeps to the order.
pub fn may_hop(seats: [Seat?], from: Seat, to: Size, color: Color) -> Bool {
  if to == from.gate { return true }
  seat = seats[to] else return false
  seat.gate == from.gate and match color {
    :red => seat.rank < from.rank
    :blue => seat.rank > from.rank
  }
}

// Whether the list has each node that has a seat, at that seat's rank, and no others.
pub spec fn are_ranked(seats: [Seat?], by_rank: [Size]) -> Bool {
  by_rank.size <= seats.size
    and (every rank, node in by_rank {
      node < seats.size and seats[node] is some(seat) and seat.rank == rank
    })
    and every node, place in seats {
      if place is some(seat) { seat.rank < by_rank.size and by_rank[seat.rank] == node }
    }
}
