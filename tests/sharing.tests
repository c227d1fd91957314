import redblue { Impact, Switch, Hop, Trees }
import ./cases { square }
import ./networks { network_with_costs, pairs_of }
import ./shapes { grid, spindle }

fn lists_of(trees: Trees) -> List<List<(Int, Int)>> {
  List.filled_by(trees.node_count, node => pairs_of(trees.primary_hops(node)))
}

test "the far corner of a square has two primary hops, and the root has none" {
  expect lists_of(square().trees()) == [[], [(0, 0)], [(0, 1)], [(1, 2), (2, 3)]]
}

test "a trip takes the first hop in a list, and needs no color if only a later one has failed" {
  trees = square().trees()
  [first, second] = trees.primary_hops(3) else panic("node 3 should have two hops")
  expect second.edge == 3
  expect [first] + trees.primary_hops(first.node)
    == [Hop { node: 1, edge: 2 }, Hop { node: 0, edge: 0 }]
  trip = trees.trip(3, :edge(3))
  expect trip.hops == [first] + trees.primary_hops(first.node) and trip.switch is none
}

test "trips and impacts go by the first hop in a list" {
  trees = square().trees()
  expect trees.impact(:edge(3)) == Impact { rerouted: 0, cut_off: 0, greatest_extra_cost: 0 }
  trip = trees.trip(3, :edge(2))
  expect trip.switch == Switch { node: 3, color: :red }
  expect trip.hops == [Hop { node: 2, edge: 3 }, Hop { node: 0, edge: 1 }]
}

test "a list starts with the hops whose paths have the fewest hops" {
  trees = network_with_costs(5, [(0, 1, 1), (1, 2, 1), (2, 4, 1), (0, 4, 3), (0, 3, 2), (3, 4, 1)])
    .trees()
  expect pairs_of(trees.primary_hops(4)) == [(0, 3), (3, 5), (2, 2)]
  expect pairs_of(trees.primary_hops(2)) == [(1, 1)]
}

test "hops that tie are listed by their next node, and one that costs more isn't listed" {
  trees = network_with_costs(4, [(2, 3, 2), (0, 2, 1), (1, 3, 1), (0, 1, 2), (0, 3, 4)]).trees()
  expect pairs_of(trees.primary_hops(3)) == [(1, 2), (2, 0)]
}

test "parallel edges are separate hops, and a node that's cut off has none" {
  trees = network_with_costs(3, [(1, 0, 5), (0, 1, 2), (1, 0, 2), (1, 1, 1)]).trees()
  expect lists_of(trees) == [[], [(0, 1), (0, 2)], []]
}

test "sharing evenly puts half of a grid's traffic on each of the root's edges" {
  trees = grid(8).trees()
  var loads = List.filled(64, 1.0)
  for node in reverse 1..64 {
    hops = trees.primary_hops(node)
    expect hops.size == if node < 8 or node % 8 == 0 { 1 } else { 2 }
    for hop in hops { loads[hop.node] += loads[node] / F64(hops.size) }
  }

  // All that these two carry goes over their one hop, to the root.
  expect loads[1] == 31.5 and loads[8] == 31.5
}

test "a node can have a hundred thousand primary hops" {
  trees = spindle(100_000).trees()
  expect trees.primary_hops(1).map(hop => hop.node) == List<Size>.filled_by(100_000, at => at + 2)
  for node in 2..100_002 { expect trees.primary_hops(node).map(hop => hop.node) == [0] }
}

test "an edge that costs 0 is only listed by the end whose primary path has more hops" {
  trees = network_with_costs(4, [(0, 2, 2), (0, 3, 1), (3, 1, 1), (1, 2, 0)]).trees()
  expect lists_of(trees) == [[], [(2, 3), (3, 2)], [(0, 0)], [(0, 1)]]
}

test "an edge that costs 0 is only listed by the higher node, if its ends' paths tie in hops" {
  trees = network_with_costs(3, [(0, 1, 1), (0, 2, 1), (1, 2, 0), (2, 1, 0)]).trees()
  expect lists_of(trees) == [[], [(0, 0)], [(0, 1), (1, 2), (1, 3)]]
}

test "an edge that costs 0 isn't listed as a self-loop, by the root or by a node that's cut off" {
  trees = network_with_costs(4, [(1, 1, 0), (0, 1, 0), (0, 0, 0), (2, 3, 0)]).trees()
  expect lists_of(trees) == [[], [(0, 1)], [], []]
}
