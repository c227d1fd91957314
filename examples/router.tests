import random
import redblue { Failure }
import system { FakeLog, FakeStdout }
import ../tests/cases { ring }
import ../tests/model { distances_after }
import ../tests/networks {
  FewEdges, FewNodes, Network, network_of, network_with_costs, small_network,
}
import ../tests/shapes { grid }

test "it gets packets around the ring at each stage of a changeover" {
  var stdout = FakeStdout.new()
  code = with Console = edit stdout, Log = FakeLog.new() { main() }
  expect code == 0
  expect stdout.out.utf8_lossy().lines()
    == ["arrived by [1, 2, 3, 4, 0]", "arrived by [2, 1, 2, 3, 4, 0]", "arrived by [2, 3, 4, 0]"]
}

// Each link is named for its edge's number.
fn links_of(network: Network) -> List<Link> {
  List.filled_by(network.edges.size, at => Link { name: "{at}", edge: network.edges[at] })
}

fn routers_of(network: Network) -> List<Router> {
  var routers = List.filled_by(network.node_count, node => Router { node })
  for edit router in routers {
    router.build(1, network.node_count, links_of(network), network.root)
  }

  routers
}

// The links that stop working. An edge is named by its place in `links`.
fn down_after(links: [Link], failures: [Failure]) -> List<Text> {
  var down = List<Text>()
  for at, link in links {
    parts: List<Failure> = [:edge(at), :node(link.edge.a), :node(link.edge.b)]
    if parts.any(part => failures.has(part)) { down.push(link.name) }
  }

  down
}

type End = arrived | dropped | looped
data Journey { exits: List<Exit>, color: Color?, end: End }

fn Journey.nodes(self) -> List<Size> { @exits.map(exit => exit.node) }

fn journey(routers: [Router], start: Size, sent: Packet, down: [Text]) -> Journey {
  var packet = sent, exits = List<Exit>()

  // With more hops than this, it has been at some node twice in the same state.
  while exits.size <= 3 * routers.size {
    match routers[exits.last()?.node else start].forward(edit packet, down) {
      :send(exit) => exits.push(exit)
      :deliver => return Journey { exits, color: packet.color, end: :arrived }
      :drop => return Journey { exits, color: packet.color, end: :dropped }
    }
  }

  Journey { exits, color: packet.color, end: :looped }
}

test "a packet arrives just if it has a way left, whatever its flow" (
  ends: FewEdges,
  root: FewNodes,
  flow: u64,
) {
  network = small_network(ends, root)
  routers = routers_of(network)
  for failure in network.failures() {
    down = down_after(links_of(network), [failure])
    for start, distance_left in distances_after(network, failure) {
      if failure == :node(start) { continue }
      taken = journey(routers, start, routers[start].begin(flow), down)
      expect taken.end == if distance_left is none { :dropped } else { :arrived }
      expect taken.exits.all(exit => not down.has(exit.link))
    }
  }
}

// Generation 2 lacks link 0, which is down.
fn ring_routers(rebuilt: [Size]) -> List<Router> {
  var routers = routers_of(ring())
  for node in rebuilt { routers[node].build(2, 5, links_of(ring())[1..], root: 0) }
  routers
}

test "a packet gets around a ring after routers have rebuilt without the edge that's down" {
  rebuilt = each(List<Size>.filled(1, 1), List<Size>.filled_by(5, node => node))
  taken = journey(ring_routers(rebuilt), 2, Packet { generation: 1, flow: 0 }, ["0"])
  expect taken.end == :arrived and taken.nodes() == [1, 2, 3, 4, 0] and taken.color == :blue
}

test "a packet that's sent too soon is dropped, and needs no color once all have rebuilt" {
  packet = Packet { generation: 2, flow: 0 }
  early = journey(ring_routers([1]), 1, packet, ["0"])
  expect early.end == :dropped and early.nodes() == [2]
  later = journey(ring_routers([0, 1, 2, 3, 4]), 1, packet, ["0"])
  expect later.end == :arrived and later.nodes() == [2, 3, 4, 0] and later.color is none
}

test "even the root drops a packet if it lacks that generation's table" {
  taken = journey(ring_routers([1, 2, 3, 4]), 4, Packet { generation: 2, flow: 0 }, ["0"])
  expect taken.end == :dropped and taken.nodes() == [0]
}

test "an edge that's been taken out is the old generation's one failure" {
  // With this chord, node 1 has a way left without link 0 and any one of links 2, 3 and 5.
  network = Network { ..ring(), edges: ring().edges + [Edge { a: 2, b: 4 }] }
  var routers = routers_of(network)
  for edit router in routers { router.build(2, 5, links_of(network)[1..], root: 0) }
  second_failures = ["2", "3", "5"].map(name => List<Text>.filled(1, name) + ["0"])
  for down in second_failures {
    expect journey(routers, 1, Packet { generation: 2, flow: 0 }, down).end == :arrived
  }

  expect second_failures.any(down => {
    journey(routers, 1, Packet { generation: 1, flow: 0 }, down).end == :dropped
  })
}

test "a packet goes to its own generation's root after the root has moved" {
  var routers = routers_of(ring())
  for edit router in routers { router.build(2, 5, links_of(ring()), root: 3) }
  before = journey(routers, 3, Packet { generation: 1, flow: 0 }, [])
  expect before.end == :arrived and before.nodes() == [4, 0]
  after = journey(routers, 0, Packet { generation: 2, flow: 0 }, [])
  expect after.end == :arrived and after.nodes() == [4, 3]
}

// A square, with a link at this cost between nodes 1 and 2.
fn diamond(cost: u32) -> Network {
  network_with_costs(4, [(0, 1, 1), (0, 2, 1), (1, 2, cost), (1, 3, 1), (2, 3, 1)])
}

test "a packet keeps to its own generation's colors after a cost has changed" {
  var routers = routers_of(diamond(2))
  routers[1].build(2, 4, links_of(diamond(3)), root: 0)
  early = journey(routers, 1, routers[1].begin(0), ["0"])
  expect early.end == :arrived and early.nodes() == [2, 0] and early.color == :blue

  for edit router in routers { router.build(2, 4, links_of(diamond(3)), root: 0) }
  expect journey(routers, 1, Packet { generation: 1, flow: 0 }, ["0"]) == early
  later = journey(routers, 1, Packet { generation: 2, flow: 0 }, ["0"])
  expect later.end == :arrived and later.nodes() == [3, 2, 0] and later.color == :red
}

// A network in one generation. A link has the same name in all the generations that have it.
data Generation { number: Int, node_count: Size, links: List<Link>, root: Size }

fn Generation.build_at(self, edit router: Router) {
  router.build(@number, @node_count, @links, @root)
}

// A network before and after a change. Links may come, go or change their costs, node 7 may come or
// go, and the root may move.
fn random_change(edit rng: random.Rng) -> List<Generation> {
  var links = List<Link>(), generations = List<Generation>()
  for name in 0..8 + rng.below(12) {
    edge = Edge { a: rng.below(8), b: rng.below(8), cost: u32(rng.below(3)) }
    links.push(Link { name: "{name}", edge })
  }

  for number in 1..=2 {
    node_count = 7 + rng.below(2)
    var kept = List<Link>()
    for link in links {
      if max(link.edge.a, link.edge.b) >= node_count or rng.below(8) == 0 { continue }
      cost = if rng.below(8) == 0 { u32(rng.below(5)) } else { link.edge.cost }
      kept.push(Link { ..link, edge: Edge { ..link.edge, cost } })
    }

    generations.push(Generation { number, node_count, links: kept, root: rng.below(4) / 3 })
  }

  generations
}

test "no packet loops, however far each router has got and whatever is down" (
  seed: u32,
  flow: u64,
) {
  var rng = random.new(seed), routers = List.filled_by(8, node => Router { node })
  generations = random_change(edit rng)
  for edit router in routers {
    for generation in generations {
      if rng.below(4) > 0 { generation.build_at(edit router) }
    }
  }

  var down = List<Text>()
  for _ in 0..rng.below(5) { down.push("{rng.below(20)}") }
  for generation in 1..=2 {
    for start in 0..8 {
      expect journey(routers, start, Packet { generation, flow }, down).end != :looped
    }
  }
}

// Whether a node has a way to the root in this generation, without the links that are down.
fn Generation.connects(self, node: Size, down: [Text]) -> Bool {
  edges = @links.filter(link => not down.has(link.name)).map(link => link.edge)
  node < @node_count
    and distances_after(Network { node_count: @node_count, edges, root: @root }, none)[node]
      is not none
}

data Flight { start: Size, at: Size, packet: Packet, hops: Size = 0 }

// Routers that change over after a failure, while their packets are under way.
data Changeover {
  generations: List<Generation>,
  routers: List<Router>,
  down: List<Text>,
  flights: List<Flight> = [],
}

// A node begins a packet, and some of those that are under way take a hop.
fn Changeover.carry_traffic(edit self, edit rng: random.Rng) {
  start = rng.below(@routers.size)
  @flights.push(Flight { start, at: start, packet: @routers[start].begin(u64(rng.below(60))) })
  for _ in 0..rng.below(4) {
    if not @flights.is_empty() { @move(rng.below(@flights.size)) }
  }
}

fn Changeover.move(edit self, which: Size) {
  var flight = @flights.swap_remove(which)
  generation = @generations[flight.packet.generation - 1]
  action = @routers[flight.at].forward(edit flight.packet, @down)
  if action is :send(exit) {
    expect not @down.has(exit.link) and flight.hops + 1 < 2 * generation.node_count
    @flights.push(Flight { ..flight, at: exit.node, hops: flight.hops + 1 })
  } else {
    expect (action is :deliver) == generation.connects(flight.start, @down)
  }
}

fn Changeover.finish(edit self, generation: Int) {
  while @flights.find_where(flight => flight.packet.generation == generation) is some(which) {
    @move(which)
  }
}

type Stage = build | begin | discard

test "packets that are under way all through a changeover arrive, if they have a way" (seed: u32) {
  var rng = random.new(seed), routers = List.filled_by(8, node => Router { node })
  generations = random_change(edit rng)
  for edit router in routers { generations[0].build_at(edit router) }

  // The node or link that fails may be in either generation, or in both.
  links = generations[0].links + generations[1].links
  failure: Failure = if rng.below(2) == 0 {
    :node(rng.below(8))
  } else {
    :edge(rng.below(links.size + 1))
  }

  var changeover = Changeover { generations, routers, down: down_after(links, [failure]) }
  for stage in Stage.all {
    if stage == :discard { changeover.finish(1) }
    var order = List<Size>.filled_by(8, node => node)
    rng.shuffle(edit order)
    for node in order {
      edit router = changeover.routers[node]
      match stage {
        :build => generations[1].build_at(edit router)
        :begin => router.current = 2
        :discard => _ = router.tables.swap_remove(1)
      }

      for _ in 0..3 { changeover.carry_traffic(edit rng) }
    }
  }

  changeover.finish(2)
}

// Each hop that the packet took, as a node and an edge.
fn Journey.hops(self) -> List<Text> { @exits.map(exit => "{exit.node} by {exit.link}") }

fn send_past(network: Network, failures: [Failure], start: Size, flow: u64) -> Journey {
  down = down_after(links_of(network), failures)
  journey(routers_of(network), start, Packet { generation: 1, flow }, down)
}

test "a router takes a parallel edge before its costly repair, which is for the neighbor's failure" {
  var network = network_of(3, [(0, 1), (0, 2), (1, 2), (1, 2)])
  network.edges[0].cost = 100
  flow: u64 = each(0, 1)
  shared_on = send_past(network, [:edge(2)], 1, flow)
  expect shared_on.hops() == ["2 by 3", "0 by 1"] and shared_on.color is none
  repaired = send_past(network, [:node(2)], 1, flow)
  expect repaired.hops() == ["0 by 0"] and repaired.color == :red

  // A trip is that of routers that use only their first hop.
  trip = network.trees().trip(1, :edge(2))
  expect trip.switch?.color == :red and trip.outcome == :arrived(98)
}

test "a router whose pick is blocked takes the first hop in its list that isn't" {
  network = network_of(5, [(0, 1), (0, 2), (0, 3), (1, 4), (2, 4), (3, 4)])
  for flow, hop in ["1 by 3", "2 by 4", "3 by 5"] {
    expect send_past(network, [], 4, u64(flow)).hops()[0] == hop
  }

  last_down = send_past(network, [:node(3)], 4, flow: 2)
  expect last_down.nodes() == [1, 0] and last_down.color is none
  first_down = send_past(network, [:node(1)], 4, flow: 0)
  expect first_down.nodes() == [2, 0] and first_down.color is none
  two_down = send_past(network, [:node(1), :node(2)], 4, flow: each(0, 1, 2))
  expect two_down.nodes() == [3, 0] and two_down.color is none
}

test "in a grid, only the nodes that list one hop need their repair" {
  network = grid(8)
  trees = network.trees()
  var switched = List<Size>()
  for node in 1..64 {
    taken = send_past(network, [:edge(trees.primary_hops(node)[0].edge)], node, flow: 0)
    expect taken.end == :arrived
    if taken.color is not none { switched.push(node) }
  }

  expect switched == [1, 2, 3, 4, 5, 6, 7, 8, 16, 24, 32, 40, 48, 56]
}

test "a packet only switches where no listed hop works, whatever is down" (seed: u32, flow: u64) {
  var rng = random.new(seed), down = List<Text>()
  generation = random_change(edit rng)[0]
  trees = Trees.new(generation.node_count, generation.links.map(link => link.edge), generation.root)
  for _ in 0..rng.below(12) { down.push("{rng.below(20)}") }
  for node in 0..generation.node_count {
    var router = Router { node }, packet = router.begin(flow)
    generation.build_at(edit router)
    listed = trees.primary_hops(node).map(hop => generation.links[hop.edge].name)
    first_working = listed.first_where(link => not down.has(link)) else continue
    pick = listed[flow % u64(listed.size)]
    :send(exit) = router.forward(edit packet, down) else panic("it has a hop that works")
    expect packet.color is none
    expect exit.link == if down.has(pick) { first_working } else { pick }
  }
}
