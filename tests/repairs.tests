import redblue { Edge, Hop, Length, Repair, Trees }
import ./cases { free_edges, parallel, ring, stalk, tempting, uneven_square }
import ./networks { Network, network_with_costs }
import ./shapes { grid }

test "a repair guards the next node if it can, and the root can't be avoided" {
  trees = ring().trees()
  expect trees.repair(1)
    == Repair { color: :blue, guards: :edge, length: Length { hops: 4, cost: 4 }, extra_cost: 3 }
  expect trees.repair(2)
    == Repair { color: :blue, guards: :node, length: Length { hops: 3, cost: 3 }, extra_cost: 1 }
}

test "a repair toward a cut node guards the edge alone" {
  expect stalk().trees().repair(2) is some(Repair { color: :blue, guards: :edge, .. })
}

test "there's no repair at the root, across a bridge, or for a node that's cut off" {
  expect stalk().trees().repair(each(0, 1, 4)) is none
}

test "guarding the node comes before cost" {
  trees = tempting().trees()
  expect trees.repair(1)
    == Repair { color: :red, guards: :node, length: Length { hops: 2, cost: 10 }, extra_cost: 3 }
  expect trees.detour(1, :edge(3))?.color == :blue
  expect trees.length(1, :blue)?.cost == 7 and not trees.survives(1, :blue, :node(4))
}

test "a repair can cost nothing extra" {
  expect uneven_square().trees().repair(3)
    is some(Repair { color: :blue, guards: :node, extra_cost: 0, .. })
}

test "a parallel edge repairs its twin" {
  expect parallel().trees().repair(1)
    == Repair { color: :red, guards: :edge, length: Length { hops: 1, cost: 2 }, extra_cost: 0 }
}

test "if both colors would do, the repair is the cheaper" {
  trees = free_edges().trees()
  expect trees.survivors(3, :node(1)) == :both
  expect trees.length(3, :red)?.cost == 5 and trees.length(3, :blue)?.cost == 3
  expect trees.repair(3) is some(Repair { color: :blue, guards: :node, extra_cost: 2, .. })
}

fn free_grid(side: Size, root: Size) -> Trees {
  network = grid(side)
  Network { ..network, edges: network.edges.map(edge => Edge { ..edge, cost: 0 }), root }.trees()
}

test "a repair that costs nothing extra can take many hops, which its length and a trip count" {
  (side, root, node, hops) = each((8, 55, 63, 27), (64, 4095, 4093, 250))
  trees = free_grid(side, root)
  repair = trees.repair(node) else panic("a grid has no bridge")
  expect repair.color == :red and repair.extra_cost == 0 and repair.length.hops == hops
  expect trees.trip(node, :edge(trees.primary_hops(node)[0].edge)).length.hops == hops
}

test "if both colors would do at the same cost, the repair is red, even with more hops" {
  trees = network_with_costs(5, [
    (0, 3, 0),
    (1, 2, 1),
    (1, 3, 0),
    (1, 4, 3),
    (2, 3, 3),
    (2, 4, 1),
    (3, 4, 3),
  ]).trees()
  expect trees.primary_hop(4) == Hop { node: 2, edge: 5 }
  expect trees.survivors(4, :node(2)) == :both
  expect trees.length(4, :red) == Length { hops: 3, cost: 3 }
  expect trees.length(4, :blue) == Length { hops: 2, cost: 3 }
  expect trees.repair(4)
    == Repair { color: :red, guards: :node, length: Length { hops: 3, cost: 3 }, extra_cost: 1 }
}
