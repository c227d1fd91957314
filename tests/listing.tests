// Each router lists the links as it happened to learn them, and they all still have to agree.
import random
import redblue { Color, Detour, Edge, Failure, Hop, Length, Trees }
import ./model { distances_after, in_sorted_form, numbers_in_sorted_order }
import ./networks { FewEdges, FewNodes, Network, network_of, pairs_of, small_network }
import ./shapes { grid }

// The next hop of each node that has one.
fn next_hops(trees: Trees, color: Color) -> List<(Int, Int)> {
  by_node = List.filled_by(trees.node_count, node => trees.next_hop(node, color))
  pairs_of(by_node.filter_map(hop => hop))
}

test "it doesn't matter which end of an edge is written first" {
  middle = each((2, 1), (1, 2))
  trees = network_of(3, [(0, 1), middle, (2, 0)]).trees()
  expect next_hops(trees, :red) == [(0, 0), (1, 1)]
  expect next_hops(trees, :blue) == [(2, 1), (0, 2)]
  expect trees.edges[1] == Edge { a: middle.0, b: middle.1 }
}

test "two edges out of order get the sorted list's trees, under their own numbers" {
  trees = network_of(5, [(0, 1), (0, 2), (0, 4), (1, 3), (3, 4), (2, 3)]).trees()
  expect next_hops(trees, :red) == [(3, 3), (0, 1), (2, 5), (3, 4)]
  expect next_hops(trees, :blue) == [(0, 0), (3, 5), (1, 3), (0, 2)]
}

test "so does a list that runs backward" {
  trees = network_of(4, [(2, 3), (1, 3), (1, 2), (0, 3), (0, 2), (0, 1)]).trees()
  expect next_hops(trees, :red) == [(0, 5), (1, 2), (1, 1)]
  expect next_hops(trees, :blue) == [(2, 2), (0, 4), (0, 3)]
}

test "parallel edges are sorted by cost, and a failure names the caller's edge" {
  trees = Trees.new(2, [Edge { a: 1, b: 0, cost: 5 }, Edge { a: 0, b: 1, cost: 2 }], 0)
  expect next_hops(trees, :red) == [(0, 0)] and next_hops(trees, :blue) == [(0, 1)]
  expect trees.survivors(1, :edge(1)) == :only(:red)
  expect trees.detour(1, :edge(1))
    == Detour { color: :red, length: Length { hops: 1, cost: 5 }, extra_cost: 3 }
}

test "edges that are alike in ends and cost keep the caller's order" {
  trees = network_of(2, [(0, 1), each((1, 0), (0, 1))]).trees()
  expect next_hops(trees, :red) == [(0, 1)] and next_hops(trees, :blue) == [(0, 0)]
}

test "the first bad edge is the first in the caller's list" {
  expect network_of(3, [(2, 9), (0, 1), (0, 7)]).trees() fails :bad_edge(0)
}

// `links` has the network's number for each edge in the router's own list.
data Router { trees: Trees, links: List<Size> }

// Lists the same network in a random order, and with its ends swapped at random.
fn Network.router(self, edit rng: random.Rng) -> Router {
  var links = List<Size>.filled_by(@edges.size, number => number)
  rng.shuffle(edit links)
  var edges = links.map(link => @edges[link])
  for edit edge in edges {
    if rng.below(2) == 1 { edge = Edge { ..edge, a: edge.b, b: edge.a } }
  }

  Router { trees: Network { ..self, edges }.trees(), links }
}

// Gives each node a router with a list of its own, and sends a packet from each in both colors.
fn Network.expect_delivery(self, edit rng: random.Rng) {
  var routers = List<Trees>()
  for _ in 0..@node_count { routers.push(@router(edit rng).trees) }
  sorted = in_sorted_form(self).trees()
  for from in 0..@node_count {
    for color in Color.all {
      var at = from
      for expected in sorted.path(from, color) else List<Hop>() {
        expect routers[at].next_hop(at, color)?.node == expected.node
        at = expected.node
      }

      expect routers[at].next_hop(at, color) is none
      expect (at == @root) == sorted.is_connected(from)
    }
  }
}

test "a packet crosses a grid whose routers each have their own list" {
  var rng = random.new(each(1, 2, 3, 4, 5))
  grid(8).expect_delivery(edit rng)
}

test "a packet is delivered however each router lists the network" (
  ends: FewEdges,
  root: FewNodes,
  seed: u32,
) {
  var rng = random.new(seed)
  small_network(ends, root).expect_delivery(edit rng)
}

test "any list gets its sorted form's answers, under its own numbers" (
  ends: FewEdges,
  root: FewNodes,
) {
  network = small_network(ends, root)
  trees = network.trees()
  sorted = in_sorted_form(network).trees()
  numbers = numbers_in_sorted_order(network)
  expect trees.edges == network.edges
  for node in 0..network.node_count {
    for color in Color.all {
      expect trees.next_hop(node, color)
        == sorted.next_hop(node, color).map(hop => Hop { ..hop, edge: numbers[hop.edge] })
    }

    for place, number in numbers {
      expect trees.detour(node, :edge(number)) == sorted.detour(node, :edge(place))
    }
  }
}

fn next_nodes(trees: Trees, node: Size) -> List<Size> {
  trees.primary_hops(node).map(hop => hop.node)
}

test "a grid's far corner lists the same next nodes, however its edges are shuffled" {
  var rng = random.new(each(0..20))
  expect next_nodes(grid(8).router(edit rng).trees, 63) == [55, 62]
}

test "any two routers give a node the same next nodes, in the same order" (
  ends: FewEdges,
  root: FewNodes,
  seed: u32,
) {
  var rng = random.new(seed)
  network = small_network(ends, root)
  (one, other) = (network.trees(), network.router(edit rng).trees)
  for node in 0..network.node_count { expect next_nodes(one, node) == next_nodes(other, node) }
}

// Whether the hop, which has this router's edge number, leads into the network's failure.
fn Router.is_blocked(self, hop: Hop, failure: Failure) -> Bool {
  failure == :node(hop.node) or failure == :edge(@links[hop.edge])
}

// Each router forwards the packet by its own answers, and only knows about its own hops.
fn arrives(routers: [Router], start: Size, failure: Failure) -> Bool {
  var at = start, color: Color? = none
  for _ in 0..2 * routers.size {
    router = routers[at]
    if at == router.trees.root { return true }
    var hop = router.trees.primary_hop(at) else return false
    if color is none and router.is_blocked(hop, failure) {
      color = router.trees.repair(at)?.color else return false
    }

    if color is some(taken) { hop = router.trees.next_hop(at, taken) else return false }
    if router.is_blocked(hop, failure) { return false }
    at = hop.node
  }

  panic("the packet is in a loop")
}

// The same, but it tries every pick that the routers could make from their lists of primary hops.
// If a pick is blocked, each may try just its first hop, or its whole list. `passed` has the nodes
// that the packet has already left.
fn always_arrives(routers: [Router], at: Size, failure: Failure, passed: [Size]) -> Bool {
  if passed.has(at) { panic("the packet is in a loop") }
  router = routers[at]
  hops = router.trees.primary_hops(at)
  if hops.is_empty() { return at == router.trees.root }
  var choices = List<Hop?>()
  for pick in hops {
    for tried in [[pick] + hops[..1], [pick] + hops] {
      choices.push_unique(tried.first_where(hop => not router.is_blocked(hop, failure)))
    }
  }

  choices.all(choice => {
    hop = choice else return arrives(routers, at, failure)
    always_arrives(routers, hop.node, failure, passed + [at])
  })
}

// Sends a packet from each working node after each failure, and returns how many were lost.
fn Network.expect_repairs(self, edit rng: random.Rng) -> Size {
  var routers = List<Router>(), lost: Size = 0
  for _ in 0..@node_count { routers.push(@router(edit rng)) }
  for failure in @failures() {
    if failure == :node(@root) { continue }
    for start, distance_left in distances_after(self, failure) {
      if failure == :node(start) { continue }
      has_arrived = arrives(routers, start, failure)
      expect has_arrived == (distance_left is not none)
      if not has_arrived { lost += 1 }
    }
  }

  lost
}

fn Network.expect_sharing(self, edit rng: random.Rng) {
  var routers = List<Router>()
  for _ in 0..@node_count { routers.push(@router(edit rng)) }
  for failure in @failures() {
    for start, distance_left in distances_after(self, failure) {
      if failure == :node(start) { continue }
      expect always_arrives(routers, start, failure, []) == (distance_left is not none)
    }
  }
}

test "every packet gets around any failure in a grid whose routers each have their own list" {
  var rng = random.new(each(1, 2, 3, 4, 5))
  expect grid(8).expect_repairs(edit rng) == 0
}

test "routers that put alike edges in different orders still get around either one" {
  var rng = random.new(each(0..20))
  doubled = network_of(4, [(0, 1), (0, 1), (1, 2), (1, 2), (2, 3), (2, 3), (3, 0), (3, 0)])
  expect doubled.expect_repairs(edit rng) == 0
}

test "a packet that has a way left arrives, however each router lists the network" (
  ends: FewEdges,
  root: FewNodes,
  seed: u32,
) {
  var rng = random.new(seed)
  _ = small_network(ends, root).expect_repairs(edit rng)
}

test "so does one that's shared among primary hops, whichever the routers pick" (
  ends: FewEdges,
  root: FewNodes,
  seed: u32,
) {
  var rng = random.new(seed)
  small_network(ends, root).expect_sharing(edit rng)
}

test "shared packets get around any failure in a grid, even if its edges cost 0" {
  var rng = random.new(1)
  cost: u32 = each(0, 1)
  Network { ..grid(5), edges: grid(5).edges.map(edge => Edge { ..edge, cost }) }.expect_sharing(
    edit rng
  )
}
