import redblue { Failure, Hop, Length, Switch, Trip }
import ./cases { hub, parallel, ring, stalk, tempting }

// Each hop as a node and an edge.
fn hops_of(trip: Trip) -> List<(Int, Int)> { trip.hops.map(hop => (Int(hop.node), Int(hop.edge))) }

fn dropped_at_once(node: Size) -> Trip {
  Trip { hops: [], length: Length { hops: 0, cost: 0 }, switch: none, outcome: :dropped(node) }
}

test "a packet switches where it meets the failure, and may go back the way it came" {
  trip = ring().trip(2, :edge(0))
  expect hops_of(trip) == [(1, 1), (2, 1), (3, 2), (4, 3), (0, 4)]
  expect trip.length == Length { hops: 5, cost: 5 }
  expect trip.switch == Switch { node: 1, color: :blue } and trip.outcome == :arrived(3)
}

test "a packet that doesn't meet the failure keeps to its primary path" {
  trip = ring().trip(3, :edge(0))
  expect trip.hops == ring().primary_path(3)
  expect trip.switch is none and trip.outcome == :arrived(0)
}

test "a packet takes the repair, even where the detour is cheaper" {
  trip = tempting().trip(1, :edge(3))
  expect hops_of(trip) == [(5, 4), (0, 1)]
  expect trip.switch == Switch { node: 1, color: :red } and trip.outcome == :arrived(3)
}

test "a failed edge doesn't block its twin" {
  trip = parallel().trip(1, :edge(1))
  expect trip.hops == [Hop { node: 0, edge: 2 }] and trip.outcome == :arrived(0)
}

test "a packet is dropped where there's no repair" {
  trip = stalk().trip(2, :edge(0))
  expect hops_of(trip) == [(1, 1)] and trip.length == Length { hops: 1, cost: 1 }
  expect trip.switch is none and trip.outcome == :dropped(1)
}

test "a packet is dropped where its color is blocked, and doesn't switch again" {
  trip = stalk().trip(2, :node(1))
  expect hops_of(trip) == [(3, 2)]
  expect trip.switch == Switch { node: 2, color: :blue } and trip.outcome == :dropped(3)
}

test "when the root fails, a packet finds that out twice" {
  trip = hub().trip(4, :node(0))
  expect hops_of(trip) == [(1, 3), (2, 1), (5, 4)]
  expect trip.switch == Switch { node: 1, color: :blue } and trip.outcome == :dropped(5)
}

test "a packet can switch and be dropped at the same node" {
  expect parallel().trip(1, :node(0))
    == Trip { ..dropped_at_once(1), switch: Switch { node: 1, color: :red } }
}

test "a packet from the failed node is dropped at once" {
  expect stalk().trip(1, :node(1)) == dropped_at_once(1)
  expect parallel().trip(0, :node(0)) == dropped_at_once(0)
}

test "so is one from a node that was never connected" {
  failure = each(
    List<Failure>.filled_by(5, node => :node(node))
      + List<Failure>.filled_by(4, edge => :edge(edge))
  )
  expect stalk().trip(4, failure) == dropped_at_once(4)
}

test "a packet from a working root arrives with no hops" {
  expect ring().trip(0, each(Failure.node(1), :edge(0)))
    == Trip { ..dropped_at_once(0), outcome: :arrived(0) }
}
