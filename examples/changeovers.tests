// Changes the routers of router.stet over from one generation of the network to the next.
import random
import redblue { Edge, Failure }
import ./journeys { Generation, down_after, generation_of, journey, random_change }
import ./router { Packet, Router }
import ../tests/cases { ring }
import ../tests/model { distances_after }
import ../tests/networks { Network, network_with_costs }

// Generation 2 lacks link 0, which is down.
fn ring_routers(rebuilt: [Size]) -> List<Router> {
  var routers = generation_of(ring()).routers()
  for node in rebuilt {
    generation_of(ring(), 2).without(["0"]).build_at(edit routers[node])
  }

  routers
}

test "a packet gets around a ring after routers have rebuilt without the edge that's down" {
  rebuilt = each(List<Size>.filled(1, 1), List<Size>.filled_by(5, node => node))
  taken = journey(ring_routers(rebuilt), 2, Packet { generation: 1, flow: 0 }, ["0"])
  expect taken.end == :arrived and taken.nodes() == [1, 2, 3, 4, 0] and taken.color == :blue
}

test "a packet that's sent too soon is dropped, and needs no color once all have rebuilt" {
  packet = Packet { generation: 2, flow: 0 }
  early = journey(ring_routers([1]), 1, packet, ["0"])
  expect early.end == :dropped and early.nodes() == [2]
  later = journey(ring_routers([0, 1, 2, 3, 4]), 1, packet, ["0"])
  expect later.end == :arrived and later.nodes() == [2, 3, 4, 0] and later.color is none
}

test "even the root drops a packet if it lacks that generation's table" {
  taken = journey(ring_routers([1, 2, 3, 4]), 4, Packet { generation: 2, flow: 0 }, ["0"])
  expect taken.end == :dropped and taken.nodes() == [0]
}

test "an edge that's been taken out is the old generation's one failure" {
  // With this chord, node 1 has a way left without link 0 and any one of links 2, 3 and 5.
  network = Network { ..ring(), edges: ring().edges + [Edge { a: 2, b: 4 }] }
  var routers = generation_of(network).routers()
  for edit router in routers {
    generation_of(network, 2).without(["0"]).build_at(edit router)
  }

  second_failures = ["2", "3", "5"].map(name => List<Text>.filled(1, name) + ["0"])
  for down in second_failures {
    expect journey(routers, 1, Packet { generation: 2, flow: 0 }, down).end == :arrived
  }

  expect second_failures.any(down => {
    journey(routers, 1, Packet { generation: 1, flow: 0 }, down).end == :dropped
  })
}

test "a packet goes to its own generation's root after the root has moved" {
  var routers = generation_of(ring()).routers()
  moved = generation_of(Network { ..ring(), root: 3 }, 2)
  for edit router in routers { moved.build_at(edit router) }
  before = journey(routers, 3, Packet { generation: 1, flow: 0 }, [])
  expect before.end == :arrived and before.nodes() == [4, 0]
  after = journey(routers, 0, Packet { generation: 2, flow: 0 }, [])
  expect after.end == :arrived and after.nodes() == [4, 3]
}

// A square, with a link at this cost between nodes 1 and 2.
fn diamond(cost: u32) -> Network {
  network_with_costs(4, [(0, 1, 1), (0, 2, 1), (1, 2, cost), (1, 3, 1), (2, 3, 1)])
}

test "a packet keeps to its own generation's colors after a cost has changed" {
  var routers = generation_of(diamond(2)).routers()
  dearer = generation_of(diamond(3), 2)
  dearer.build_at(edit routers[1])
  early = journey(routers, 1, routers[1].begin(0), ["0"])
  expect early.end == :arrived and early.nodes() == [2, 0] and early.color == :blue

  for edit router in routers { dearer.build_at(edit router) }
  expect journey(routers, 1, Packet { generation: 1, flow: 0 }, ["0"]) == early
  later = journey(routers, 1, Packet { generation: 2, flow: 0 }, ["0"])
  expect later.end == :arrived and later.nodes() == [3, 2, 0] and later.color == :red
}

test "no packet loops, however far each router has got and whatever is down" (
  seed: u32,
  flow: u64,
) {
  var rng = random.new(seed), routers = List.filled_by(8, node => Router { node })
  generations = random_change(edit rng)
  for edit router in routers {
    for generation in generations {
      if rng.below(4) > 0 { generation.build_at(edit router) }
    }
  }

  var down = List<Text>()
  for _ in 0..rng.below(5) { down.push("{rng.below(20)}") }
  for generation in 1..=2 {
    for start in 0..8 {
      expect journey(routers, start, Packet { generation, flow }, down).end != :looped
    }
  }
}

// Whether a node has a way to the root in this generation, without the links that are down.
fn Generation.connects(self, node: Size, down: [Text]) -> Bool {
  node < @network.node_count and distances_after(@without(down).network, none)[node] is not none
}

data Flight { start: Size, at: Size, packet: Packet, hops: Size = 0 }

// Routers that change over after a failure, while their packets are under way.
data Changeover {
  generations: List<Generation>,
  routers: List<Router>,
  down: List<Text>,
  flights: List<Flight> = [],
}

// A node begins a packet, and some of those that are under way take a hop.
fn Changeover.carry_traffic(edit self, edit rng: random.Rng) {
  start = rng.below(@routers.size)
  @flights.push(Flight { start, at: start, packet: @routers[start].begin(u64(rng.below(60))) })
  for _ in 0..rng.below(4) {
    if not @flights.is_empty() { @move(rng.below(@flights.size)) }
  }
}

fn Changeover.move(edit self, which: Size) {
  var flight = @flights.swap_remove(which)
  generation = @generations[flight.packet.generation - 1]
  action = @routers[flight.at].forward(edit flight.packet, @down)
  if action is :send(exit) {
    expect not @down.has(exit.link) and flight.hops + 1 < 2 * generation.network.node_count
    @flights.push(Flight { ..flight, at: exit.node, hops: flight.hops + 1 })
  } else {
    expect (action is :deliver) == generation.connects(flight.start, @down)
  }
}

fn Changeover.finish(edit self, generation: Int) {
  while @flights.find_where(flight => flight.packet.generation == generation) is some(which) {
    @move(which)
  }
}

type Stage = build | begin | discard

test "packets that are under way all through a changeover arrive, if they have a way" (seed: u32) {
  var rng = random.new(seed), routers = List.filled_by(8, node => Router { node })
  generations = random_change(edit rng)
  for edit router in routers { generations[0].build_at(edit router) }

  // The node or link that fails may be in either generation, or in both.
  links = generations[0].links() + generations[1].links()
  failure: Failure = if rng.below(2) == 0 {
    :node(rng.below(8))
  } else {
    :edge(rng.below(links.size + 1))
  }

  var changeover = Changeover { generations, routers, down: down_after(links, [failure]) }
  for stage in Stage.all {
    if stage == :discard { changeover.finish(1) }
    var order = List<Size>.filled_by(8, node => node)
    rng.shuffle(edit order)
    for node in order {
      edit router = changeover.routers[node]
      match stage {
        :build => generations[1].build_at(edit router)
        :begin => router.current = 2
        :discard => _ = router.tables.swap_remove(1)
      }

      for _ in 0..3 { changeover.carry_traffic(edit rng) }
    }
  }

  changeover.finish(2)
}
