// Why the shortcuts keep the seats sound, and why their costs can't overflow.
part of shortcuts

// Each hop leads to the gate, or to a node that has an earlier turn to choose.
spec fn turn(seats: [Seat?], seat: Seat, color: Color) -> Int {
  if color == :red { seat.rank } else { seats.size - 1 - seat.rank }
}

spec fn has_small_cost(seats: [Seat?], seat: Seat, color: Color) -> Bool {
  0 <= seat.next(color).cost <= (turn(seats, seat, color) + 1) * max_cost
}

spec fn have_chosen(seats: [Seat?], color: Color, turns: Int) -> Bool {
  every place in seats {
    if place is some(seat) and turn(seats, seat, color) < turns {
      has_small_cost(seats, seat, color)
    }
  }
}

spec fn has_same_order(before: [Seat?], seats: [Seat?]) -> Bool {
  seats.size == before.size and every node, seat in seats {
    seat?.gate == before[node]?.gate and seat?.rank == before[node]?.rank
  }
}

// Whether the hop keeps to the order, and doesn't start to share the other color's edge.
spec fn is_choice(
  edges: [Edge],
  seats: [Seat?],
  node: Size,
  seat: Seat,
  hop: Hop,
  color: Color,
) -> Bool {
  hop == seat.next(color).hop
    or (hop.edge < edges.size
      and edges[hop.edge].joins(node, hop.node)
      and hop.node < seats.size
      and may_hop(seats, seat, hop.node, color)
      and hop.edge != seat.next(color.other()).hop.edge)
}

proof fn choice_is_sound(
  edges: [Edge],
  root: Size,
  before: [Seat?],
  seats: [Seat?],
  node: Size,
  color: Color,
) {
  require is_sound(edges, root, before), has_same_order(before, seats), node < seats.size
  require every other in 0..seats.size { other == node or seats[other] == before[other] }
  require before[node] is some(earlier)
    and seats[node] is some(seat)
    and seat.next(color.other()) == earlier.next(color.other())
    and is_choice(edges, before, node, earlier, seat.next(color).hop, color)
  claim is_sound(edges, root, seats)

  prove every other in 0..seats.size { is_well_seated(edges, root, seats, other) } by {
    prove is_well_seated(edges, root, before, other)
  }
}
