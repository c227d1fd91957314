import ./shortest { shortest_to_zero }
import ./tests/networks { network_of }

fn seats_toward_zero(node_count: Size, pairs: [(Int, Int)]) -> List<Seat?> {
  edges = network_of(node_count, pairs).edges
  seat_nodes(edges, shortest_to_zero(node_count, edges), 0).seats
}

test "a ring is one ear, and its colors run opposite ranked" {
  seats = seats_toward_zero(4, [(0, 1), (1, 2), (2, 3), (3, 0)])
  expect seats[0] is none
  ranked = seats.filter_map(seat => seat).sorted_by(seat => seat.rank)
  expect ranked.map(seat => (seat.red.cost, seat.blue.cost)) == [(1, 3), (2, 2), (3, 1)]
  expect ranked[0].red.hop.node == 0 and ranked[2].blue.hop.node == 0
}

test "each block has its own gate" {
  // Two triangles are joined by the bridge from 2 to 3, and 6 is cut off.
  seats = seats_toward_zero(7, [(0, 1), (1, 2), (2, 0), (2, 3), (3, 4), (4, 5), (5, 3)])
  expect seats.map(seat => seat?.gate) == [none, 0, 0, 2, 3, 3, none]
  expect seats.map(seat => seat is some(it) and it.red == it.blue)
    == [false, false, false, true, false, false, false]
}

test "a cycle that hangs from one node isn't a block if a longer way avoids that node" {
  seats = seats_toward_zero(7, [(0, 1), (1, 2), (1, 3), (2, 3), (3, 4), (4, 5), (5, 6), (6, 0)])
  expect seats[1..].all(seat => seat?.gate == 0)
}
