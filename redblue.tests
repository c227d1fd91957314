import ./tests/cases { kite }
import ./tests/networks { network_of }

test "a root or an edge outside the network is refused" {
  expect Trees.new(0, [], 0) fails :bad_root(0)
  expect Trees.new(2, [], 2) fails :bad_root(2)
  expect Trees.new(2, [], -1) fails :bad_root(-1)
  expect network_of(2, [(0, 1), (1, 2), (2, 2)]).trees() fails :bad_edge(1)
  expect network_of(2, [(-1, 1)]).trees() fails :bad_edge(0)
  expect Trees.new((1 << 30) + 1, [], 0) fails :too_large
}

test "a node count that's negative or huge is refused" {
  expect Trees.new(each(-1, Int.min_value()), [], 0) fails :bad_root(0)
  expect Trees.new(Int.max_value(), [], 0) fails :too_large
}

test "of several problems, the size is reported first, then the root, then the first bad edge" {
  edges = network_of(2, [(0, 1), (0, -1), (-1, 0)]).edges
  expect Trees.new((1 << 30) + 1, edges, -1) fails :too_large
  expect Trees.new(2, edges, -1) fails :bad_root(-1)
  expect Trees.new(2, edges, 0) fails :bad_edge(1)
}

test "a problem says what's wrong" {
  expect "{Problem.bad_root(7)}" == "the root, 7, isn't one of the nodes"
  expect "{Problem.bad_edge(3)}" == "edge 3 has an end that isn't one of the nodes"
  expect "{Problem.too_large}" == "the network has more than 1073741824 nodes or edges"
}

test "the root has an empty path, and a node that's cut off has none" {
  trees = Trees.new(2, [], 0)
  color = each(Color.all)
  expect trees.next_hop(0, color) is none and trees.path(0, color) is some([])
  expect trees.next_hop(1, color) is none and trees.path(1, color) is none
}

test "parallel edges protect each other" {
  trees = network_of(2, [(0, 1), (0, 1)]).trees()
  expect trees.next_hop(1, :red)?.edge != trees.next_hop(1, :blue)?.edge
}

test "one color survives a failure that can be avoided" {
  trees = kite().trees()
  :only(color) = trees.survivors(3, :edge(2)) else panic("one color should survive")
  expect trees.next_hop(2, color) == Hop { node: 1, edge: 1 }
  expect trees.survivors(3, :node(1)) is :only(other) and other != color
  expect trees.survivors(2, :edge(3)) == :both
}

test "no color survives the loss of a bridge, a cut node, the node itself or the root" {
  expect kite().trees().survivors(3, each(Failure.edge(3), :node(2), :node(3), :node(0)))
    == :neither
}

test "a failure has to be of something in the network" {
  trees = kite().trees()
  expect trees.has(:node(3)) and trees.has(:edge(3))
  expect not trees.has(:node(4)) and not trees.has(:edge(4))
}

test "a number far outside the network isn't one of its nodes or edges" {
  number: Int = each(-1, Int.min_value(), Int.max_value())
  expect not kite().trees().has(:node(number)) and not kite().trees().has(:edge(number))
}

test "a detour is measured against the cheapest path before the failure" {
  trees = Trees.new(
    3,
    [Edge { a: 0, b: 1, cost: 2 }, Edge { a: 1, b: 2, cost: 3 }, Edge { a: 2, b: 0, cost: 10 }],
    0,
  )
  expect trees.shortest_cost(1) == 2
  expect trees.detour(1, :edge(0))
    is some(Detour { length: Length { hops: 2, cost: 13 }, extra_cost: 11, .. })
  expect trees.detour(1, :node(2))?.extra_cost == 0
  expect trees.detour(1, :node(0)) is none
}

test "a color's cost adds up past 32 bits" {
  cost: u32 = 0xffff_ffff
  trees = Trees.new(3, [Edge { a: 0, b: 1, cost }, Edge { a: 1, b: 2, cost }], 0)
  expect trees.length(2, each(Color.all)) == Length { hops: 2, cost: 0x1_ffff_fffe }
}
