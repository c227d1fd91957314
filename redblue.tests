fn edges_of(pairs: [(Int, Int)]) -> List<Edge> { pairs.map(((a, b)) => Edge { a, b }) }

test "a root or an edge outside the network is refused" {
  expect Trees.new(0, [], 0) fails :bad_root(0)
  expect Trees.new(2, [], 2) fails :bad_root(2)
  expect Trees.new(2, [], -1) fails :bad_root(-1)
  expect Trees.new(2, edges_of([(0, 1), (1, 2), (2, 2)]), 0) fails :bad_edge(1)
  expect Trees.new(2, edges_of([(-1, 1)]), 0) fails :bad_edge(0)
  expect Trees.new((1 << 30) + 1, [], 0) fails :too_large
}

test "a problem says what's wrong" {
  expect "{Problem.bad_root(7)}" == "the root, 7, isn't one of the nodes"
  expect "{Problem.bad_edge(3)}" == "edge 3 has an end that isn't one of the nodes"
  expect "{Problem.too_large}" == "the network has more than 1073741824 nodes or edges"
}

test "the root has an empty path, and a node that's cut off has none" {
  trees = Trees.new(2, [], 0)
  color = each(Color.all)
  expect trees.next_hop(0, color) is none and trees.path(0, color) is some([])
  expect trees.next_hop(1, color) is none and trees.path(1, color) is none
}

test "parallel edges protect each other" {
  trees = Trees.new(2, edges_of([(0, 1), (0, 1)]), 0)
  expect trees.next_hop(1, :red)?.edge != trees.next_hop(1, :blue)?.edge
}

// A triangle, with node 3 hanging from node 2 by a bridge.
fn kite() -> Trees { Trees.new(4, edges_of([(0, 1), (1, 2), (2, 0), (2, 3)]), 0) }

test "one color survives a failure that can be avoided" {
  trees = kite()
  :only(color) = trees.survivors(3, :edge(2)) else panic("one color should survive")
  expect trees.next_hop(2, color) == Hop { node: 1, edge: 1 }
  expect trees.survivors(3, :node(1)) is :only(other) and other != color
  expect trees.survivors(2, :edge(3)) == :both
}

test "no color survives the loss of a bridge, a cut node, the node itself or the root" {
  expect kite().survivors(3, each(Failure.edge(3), :node(2), :node(3), :node(0))) == :neither
}

test "a failure has to be of something in the network" {
  trees = kite()
  expect trees.has(:node(3)) and trees.has(:edge(3))
  expect not trees.has(:node(4)) and not trees.has(:edge(4))
}
