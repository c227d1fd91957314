import redblue { Hop, Length }
import ./cases { free_edges, parallel, ring, stalk, tempting, uneven_square }

test "in a ring, each node goes the short way around" {
  trees = ring().trees()
  expect [1, 2, 3, 4].map(node => trees.primary_hop(node)) == [
    Hop { node: 0, edge: 0 },
    Hop { node: 1, edge: 1 },
    Hop { node: 4, edge: 3 },
    Hop { node: 0, edge: 4 },
  ]
}

test "the root has an empty primary path, and a node that's cut off has none" {
  trees = stalk().trees()
  expect trees.primary_hop(0) is none and trees.primary_path(0) is some([])
  expect trees.primary_length(0) == Length { hops: 0, cost: 0 }
  expect trees.primary_hop(4) is none and trees.primary_path(4) is none
  expect trees.primary_length(4) is none
}

test "a cheaper path beats one with fewer hops" {
  trees = free_edges().trees()
  expect trees.primary_hop(3) == Hop { node: 1, edge: 4 }
  expect trees.primary_length(3) == Length { hops: 3, cost: 1 }
}

test "of equally cheap paths, the one with the fewest hops is taken" {
  trees = tempting().trees()
  expect trees.primary_hop(1) == Hop { node: 4, edge: 3 }
  expect trees.primary_path(1)
    == [Hop { node: 4, edge: 3 }, Hop { node: 3, edge: 6 }, Hop { node: 0, edge: 0 }]
  expect trees.primary_length(1) == Length { hops: 3, cost: 7 }
}

test "of paths that tie in cost and hops, the one with the lowest next node is taken" {
  expect uneven_square().trees().primary_hop(3) == Hop { node: 1, edge: 2 }
}

test "of paths that tie in cost, hops and next node, the one with the earliest edge is taken" {
  expect parallel().trees().primary_hop(1) == Hop { node: 0, edge: 1 }
}
