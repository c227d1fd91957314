import ./network { Hop }
import ./seats { NextHop }
import ./tests/cases { kite }

// Each hop is a node and an edge.
fn seat(gate: Size, rank: Size, red: (Size, Size), blue: (Size, Size)) -> Seat? {
  Seat {
    gate,
    rank,
    red: NextHop { hop: Hop { node: red.0, edge: red.1 }, cost: 0 },
    blue: NextHop { hop: Hop { node: blue.0, edge: blue.1 }, cost: 0 },
  }
}

// A fifth node is cut off from the kite.
fn kite_seats() -> List<Seat?> {
  [none, seat(0, 0, (0, 0), (2, 1)), seat(0, 1, (1, 1), (0, 2)), seat(2, 2, (2, 3), (2, 3)), none]
}

fn is_sound_with(node: Size, changed: Seat?) -> Bool {
  var seats = kite_seats()
  seats[node] = changed
  is_sound(kite().edges, 0, seats)
}

test "good seats pass" { expect is_sound(kite().edges, 0, kite_seats()) }

test "a hop against the order, or over the wrong edge, is caught" {
  expect not is_sound_with(1, seat(0, 0, (2, 1), (0, 0)))
  expect not is_sound_with(1, seat(0, 0, (0, 2), (2, 1)))
}

test "a shared edge that isn't a bridge is caught" {
  expect not is_sound_with(1, seat(0, 0, (0, 0), (0, 0)))
  expect not is_sound(kite().edges + [Edge { a: 3, b: 2 }], 0, kite_seats())
}

test "a gate that can be avoided is caught" {
  edges = kite().edges + [Edge { a: 3, b: 2 }]
  var seats = kite_seats()
  seats[3] = seat(2, 2, (2, 3), (2, 4))
  expect is_sound(edges, 0, seats)
  expect not is_sound(edges + [Edge { a: 3, b: 1 }], 0, seats)
}

test "a connected node with no seat is caught" {
  expect not is_sound_with(3, none)
  expect not is_sound(kite().edges + [Edge { a: 4, b: 0 }], 0, kite_seats())
}
