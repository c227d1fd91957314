import redblue { Color, Failure, Impact, Trees }
import ./cases { hub, parallel, ring, stalk, uneven_square }
import ./networks { network_of }

// The nodes that are rerouted, those that are cut off, and the greatest extra cost.
fn impact_of(trees: Trees, failure: Failure) -> (Int, Int, Int) {
  Impact { rerouted, cut_off, greatest_extra_cost } = trees.impact(failure)
  (rerouted, cut_off, greatest_extra_cost)
}

test "an edge reroutes all the nodes whose primary paths take it" {
  expect impact_of(ring().trees(), :edge(0)) == (2, 0, 3)
  expect impact_of(hub().trees(), :edge(0)) == (4, 0, 3)
}

test "a failure that's on no other node's primary path has no impact" {
  expect impact_of(ring().trees(), :edge(2)) == (0, 0, 0)
  expect impact_of(ring().trees(), :node(2)) == (0, 0, 0)
  expect impact_of(stalk().trees(), :node(4)) == (0, 0, 0)
  expect impact_of(parallel().trees(), :edge(each(0, 2, 3))) == (0, 0, 0)
}

test "the nodes that are cut off don't include the failed one, or any that was never connected" {
  expect impact_of(stalk().trees(), :node(1)) == (0, 2, 0)
  expect impact_of(stalk().trees(), :edge(0)) == (0, 3, 0)
}

test "a node can reroute some of its neighbors, and cut off others" {
  trees = hub().trees()
  expect impact_of(trees, :node(1)) == (2, 1, 4)
  trips = [2, 3, 4].map(node => trees.trip(node, :node(1)))
  expect trips[0].switch?.color == :blue and trips[0].outcome == :arrived(1)
  expect trips[1].switch?.color == :blue and trips[1].outcome == :arrived(4)
  expect trips[2].outcome is :dropped(_)
}

test "the root cuts off every other node" { expect impact_of(hub().trees(), :node(0)) == (0, 5, 0) }

test "a node that switches at no extra cost is still rerouted" {
  expect impact_of(uneven_square().trees(), :node(1)) == (1, 0, 0)
}

test "a whole triangle that's cut off has no routes, and nothing in it has an impact" {
  trees = network_of(5, [(0, 1), (2, 3), (3, 4), (2, 4)]).trees()
  for node in 2..=4 {
    expect Color.all.all(color => trees.next_hop(node, color) is none)
    expect trees.primary_hop(node) is none and trees.primary_hops(node).is_empty()
    expect trees.repair(node) is none
    expect impact_of(trees, :node(node)) == (0, 0, 0)
  }

  for edge in 1..=3 { expect impact_of(trees, :edge(edge)) == (0, 0, 0) }
  expect impact_of(trees, :node(0)) == (0, 1, 0)
}
