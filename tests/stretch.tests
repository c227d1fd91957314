// No bound on the detours is promised. These tests notice if a change makes them longer.
import random
import redblue { Color, Edge }
import ./networks { Network }
import ./shapes { grid, wheel }

// The cost of all the red and blue paths, as a percentage of the cost of the cheapest paths.
fn Network.stretch(self) -> Int {
  trees = @trees()
  var actual = 0, least = 0
  for node in 0..@node_count {
    for color in Color.all {
      actual += trees.length(node, color)?.cost else panic("these networks are connected")
      least += trees.shortest_cost(node) else panic("these networks are connected")
    }
  }

  100 * actual / least
}

test "paths in a grid are close to the shortest" {
  root = each(0, 15 * 30 + 15)
  expect Network { ..grid(30), root }.stretch() <= 102
}

test "paths in a grid with uneven costs don't wander" {
  var network = grid(30), rng = random.new(1)
  for edit edge in network.edges { edge.cost = u32(1 + rng.below(20)) }
  expect network.stretch() <= 150
}

test "a wheel's paths take one spoke, or go to a neighbor and take its spoke" {
  expect wheel(100).stretch() == 150
}
