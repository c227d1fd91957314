import redblue { Failure, Hop, Impact, Length, Switch, Trip }
import ./cases { hub, parallel, ring, stalk, tempting }
import ./networks { Network, network_of, network_with_costs, pairs_of }

fn dropped_at_once(node: Size) -> Trip {
  Trip { hops: [], length: Length { hops: 0, cost: 0 }, switch: none, outcome: :dropped(node) }
}

test "a packet switches where it meets the failure, and may go back the way it came" {
  trip = ring().trees().trip(2, :edge(0))
  expect pairs_of(trip.hops) == [(1, 1), (2, 1), (3, 2), (4, 3), (0, 4)]
  expect trip.length == Length { hops: 5, cost: 5 }
  expect trip.switch == Switch { node: 1, color: :blue } and trip.outcome == :arrived(3)
}

test "a packet that doesn't meet the failure keeps to its primary path" {
  trip = ring().trees().trip(3, :edge(0))
  expect trip.hops == ring().trees().primary_path(3)
  expect trip.switch is none and trip.outcome == :arrived(0)
}

test "a packet takes the repair, even where the detour is cheaper" {
  trip = tempting().trees().trip(1, :edge(3))
  expect pairs_of(trip.hops) == [(5, 4), (0, 1)]
  expect trip.switch == Switch { node: 1, color: :red } and trip.outcome == :arrived(3)
}

test "a failed edge doesn't block its twin" {
  trip = parallel().trees().trip(1, :edge(1))
  expect trip.hops == [Hop { node: 0, edge: 2 }] and trip.outcome == :arrived(0)
}

test "a packet is dropped where there's no repair" {
  trip = stalk().trees().trip(2, :edge(0))
  expect pairs_of(trip.hops) == [(1, 1)] and trip.length == Length { hops: 1, cost: 1 }
  expect trip.switch is none and trip.outcome == :dropped(1)
}

test "a packet is dropped where its color is blocked, and doesn't switch again" {
  trip = stalk().trees().trip(2, :node(1))
  expect pairs_of(trip.hops) == [(3, 2)]
  expect trip.switch == Switch { node: 2, color: :blue } and trip.outcome == :dropped(3)
}

test "when the root fails, a packet finds that out twice" {
  trip = hub().trees().trip(4, :node(0))
  expect pairs_of(trip.hops) == [(1, 3), (2, 1), (5, 4)]
  expect trip.switch == Switch { node: 1, color: :blue } and trip.outcome == :dropped(5)
}

test "a packet can switch and be dropped at the same node" {
  expect parallel().trees().trip(1, :node(0))
    == Trip { ..dropped_at_once(1), switch: Switch { node: 1, color: :red } }
}

test "a packet from the failed node is dropped at once" {
  expect stalk().trees().trip(1, :node(1)) == dropped_at_once(1)
  expect parallel().trees().trip(0, :node(0)) == dropped_at_once(0)
}

test "a packet from a node that was never connected is dropped at once" {
  failure = each(
    List<Failure>.filled_by(5, node => :node(node))
      + List<Failure>.filled_by(4, edge => :edge(edge))
  )
  expect stalk().trees().trip(4, failure) == dropped_at_once(4)
}

test "a packet from a working root arrives with no hops" {
  expect ring().trees().trip(0, each(Failure.node(1), :edge(0)))
    == Trip { ..dropped_at_once(0), outcome: :arrived(0) }
}

test "a packet goes around a ring whose root isn't node 0" {
  trees = Network { ..ring(), root: 3 }.trees()
  expect trees.primary_hop(1) == Hop { node: 2, edge: 1 }
  trip = trees.trip(1, :edge(2))
  expect trip.hops.map(hop => hop.node) == [2, 1, 0, 4, 3]
  expect trip.switch == Switch { node: 2, color: :red } and trip.outcome == :arrived(3)
  expect trees.impact(:edge(2)) == Impact { rerouted: 2, cut_off: 0, greatest_extra_cost: 3 }
}

test "a trip's cost and an impact's add up past 32 bits" {
  cost: u32 = 4_294_967_295
  trees = network_with_costs(4, [(0, 1, cost), (1, 2, cost), (2, 3, cost), (0, 3, cost)]).trees()
  trip = trees.trip(2, :edge(0))
  expect trip.hops.map(hop => hop.node) == [1, 2, 3, 0]
  expect trip.switch == Switch { node: 1, color: :blue }
  expect trip.length.cost == 17_179_869_180 and trip.outcome == :arrived(8_589_934_590)
  expect trees.impact(:edge(0))
    == Impact { rerouted: 2, cut_off: 0, greatest_extra_cost: 8_589_934_590 }
}

test "a lone root with a self-loop has no hops, and loses its packet only if it fails itself" {
  trees = network_of(1, [(0, 0)]).trees()
  expect trees.primary_hops(0).is_empty() and trees.repair(0) is none
  expect trees.trip(0, :edge(0)) == Trip { ..dropped_at_once(0), outcome: :arrived(0) }
  expect trees.trip(0, :node(0)) == dropped_at_once(0)
  expect trees.impact(each(Failure.edge(0), :node(0)))
    == Impact { rerouted: 0, cut_off: 0, greatest_extra_cost: 0 }
}
