// Simulates routers that each have the edges in the order that they happened to learn them. They
// all still have to agree, and to deliver packets.
import random
import redblue { Color, Edge, Failure, Hop, Trees }
import ./model { distances_after, in_sorted_form }
import ./networks { FewEdges, FewNodes, Network, network_of, small_network }
import ./shapes { grid }

// `links` has the network's number for each of the router's own edges.
data Router { trees: Trees, links: List<Size> }

// Has the same edges in a random order, and with their ends swapped at random.
fn Network.router(self, edit rng: random.Rng) -> Router {
  var links = List<Size>.filled_by(@edges.size, number => number)
  rng.shuffle(edit links)
  var edges = links.map(link => @edges[link])
  for edit edge in edges {
    if rng.below(2) == 1 { edge = Edge { ..edge, a: edge.b, b: edge.a } }
  }

  Router { trees: Network { ..self, edges }.trees(), links }
}

fn Network.routers(self, edit rng: random.Rng) -> List<Router> {
  List.filled_by(@node_count, _ => @router(edit rng))
}

// Part 1. Routers agree.

fn next_nodes(trees: Trees, node: Size) -> List<Size> {
  trees.primary_hops(node).map(hop => hop.node)
}

test "a grid's far corner lists the same next nodes, however its edges are shuffled" {
  var rng = random.new(each(0..20))
  expect next_nodes(grid(8).router(edit rng).trees, 63) == [55, 62]
}

test "any two routers give a node the same next nodes, in the same order" (
  ends: FewEdges,
  root: FewNodes,
  seed: u32,
) {
  var rng = random.new(seed)
  network = small_network(ends, root)
  (one, other) = (network.trees(), network.router(edit rng).trees)
  for node in 0..network.node_count { expect next_nodes(one, node) == next_nodes(other, node) }
}

// Part 2. They deliver a packet that keeps to one color.

// Sends a packet from each node in both colors.
fn Network.expect_delivery_by_color(self, edit rng: random.Rng) {
  routers = @routers(edit rng)
  sorted = in_sorted_form(self).trees()
  for from in 0..@node_count {
    for color in Color.all {
      var at = from
      for expected in sorted.path(from, color) else List<Hop>() {
        expect routers[at].trees.next_hop(at, color)?.node == expected.node
        at = expected.node
      }

      expect routers[at].trees.next_hop(at, color) is none
      expect (at == @root) == sorted.is_connected(from)
    }
  }
}

test "a packet crosses a grid whose routers each order its edges differently" {
  var rng = random.new(each(1, 2, 3, 4, 5))
  grid(8).expect_delivery_by_color(edit rng)
}

test "a packet is delivered however each router orders the edges" (
  ends: FewEdges,
  root: FewNodes,
  seed: u32,
) {
  var rng = random.new(seed)
  small_network(ends, root).expect_delivery_by_color(edit rng)
}

// Part 3. They deliver a packet after a failure.

// Whether the hop, which has this router's edge number, leads into the network's failure.
fn Router.is_blocked(self, hop: Hop, failure: Failure) -> Bool {
  failure == :node(hop.node) or failure == :edge(@links[hop.edge])
}

// Each router forwards the packet by its own answers, and only knows about its own hops.
fn arrives(routers: [Router], start: Size, failure: Failure) -> Bool {
  var at = start, color: Color? = none
  for _ in 0..2 * routers.size {
    router = routers[at]
    if at == router.trees.root { return true }
    var hop = router.trees.primary_hop(at) else return false
    if color is none and router.is_blocked(hop, failure) {
      color = router.trees.repair(at)?.color else return false
    }

    if color is some(taken) { hop = router.trees.next_hop(at, taken) else return false }
    if router.is_blocked(hop, failure) { return false }
    at = hop.node
  }

  panic("the packet is in a loop")
}

// The same, but it tries every pick that the routers could make from their lists of primary hops.
// If a pick is blocked, each may try just its first hop, or its whole list. `passed` has the nodes
// that the packet has already left.
fn always_arrives(routers: [Router], at: Size, failure: Failure, passed: [Size]) -> Bool {
  if passed.has(at) { panic("the packet is in a loop") }
  router = routers[at]
  hops = router.trees.primary_hops(at)
  if hops.is_empty() { return at == router.trees.root }
  var choices = List<Hop?>()
  for pick in hops {
    for tried in [[pick] + hops[..1], [pick] + hops] {
      choices.push_unique(tried.first_where(hop => not router.is_blocked(hop, failure)))
    }
  }

  choices.all(choice => {
    hop = choice else return arrives(routers, at, failure)
    always_arrives(routers, hop.node, failure, passed + [at])
  })
}

// Trying every pick takes exponential time, so only small networks can.
type Picks = first_hop | any_hop

// Sends a packet from each working node after each failure. Returns how many were lost while the
// root was working.
fn Network.expect_delivery_after_failures(self, edit rng: random.Rng, picks: Picks) -> Size {
  routers = @routers(edit rng)
  var lost: Size = 0
  for failure in @failures() {
    for start, distance_left in distances_after(self, failure) {
      if failure == :node(start) { continue }
      has_arrived = match picks {
        :first_hop => arrives(routers, start, failure)
        :any_hop => always_arrives(routers, start, failure, [])
      }

      expect has_arrived == (distance_left is not none)
      if not has_arrived and failure != :node(@root) { lost += 1 }
    }
  }

  lost
}

test "every packet gets around any failure in a grid whose routers each order its edges differently" {
  var rng = random.new(each(1, 2, 3, 4, 5))
  expect grid(8).expect_delivery_after_failures(edit rng, :first_hop) == 0
}

test "routers that put alike edges in different orders still get around either one" {
  var rng = random.new(each(0..20))
  doubled = network_of(4, [(0, 1), (0, 1), (1, 2), (1, 2), (2, 3), (2, 3), (3, 0), (3, 0)])
  expect doubled.expect_delivery_after_failures(edit rng, :first_hop) == 0
}

test "a packet that has a way left arrives, however each router orders the edges" (
  ends: FewEdges,
  root: FewNodes,
  seed: u32,
) {
  var rng = random.new(seed)
  _ = small_network(ends, root).expect_delivery_after_failures(edit rng, :first_hop)
}

test "a packet that has a way left arrives, whichever primary hops the routers pick" (
  ends: FewEdges,
  root: FewNodes,
  seed: u32,
) {
  var rng = random.new(seed)
  _ = small_network(ends, root).expect_delivery_after_failures(edit rng, :any_hop)
}

test "packets get around any failure in a grid whatever the routers pick, even if its edges cost 0" {
  var rng = random.new(1), network = grid(5)
  cost: u32 = each(0, 1)
  for edit edge in network.edges { edge.cost = cost }
  _ = network.expect_delivery_after_failures(edit rng, :any_hop)
}
