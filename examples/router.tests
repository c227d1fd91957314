// How the router forwards a packet within one generation. changeovers.tests has the rest.
import random
import redblue { Failure }
import system { FakeLog, FakeStdout }
import ./journeys { Journey, down_after, generation_of, journey, random_change }
import ../tests/model { distances_after }
import ../tests/networks { FewEdges, FewNodes, Network, network_of, small_network }
import ../tests/shapes { grid }

test "the example prints the paths that its comments show" {
  var stdout = FakeStdout.new()
  code = with Console = edit stdout, Log = FakeLog.new() { main() }
  expect code == 0
  expect stdout.out.utf8_lossy().lines()
    == ["arrived by [1, 2, 3, 4, 0]", "arrived by [2, 1, 2, 3, 4, 0]", "arrived by [2, 3, 4, 0]"]
}

test "a packet arrives just if it has a way left, whatever its flow" (
  ends: FewEdges,
  root: FewNodes,
  flow: u64,
) {
  network = small_network(ends, root)
  generation = generation_of(network)
  routers = generation.routers()
  for failure in network.failures() {
    down = down_after(generation.links(), [failure])
    for start, distance_left in distances_after(network, failure) {
      if failure == :node(start) { continue }
      taken = journey(routers, start, routers[start].begin(flow), down)
      expect taken.end == if distance_left is none { :dropped } else { :arrived }
      expect taken.exits.all(exit => not down.has(exit.link))
    }
  }
}

fn send_past(network: Network, failures: [Failure], start: Size, flow: u64) -> Journey {
  generation = generation_of(network)
  down = down_after(generation.links(), failures)
  journey(generation.routers(), start, Packet { generation: 1, flow }, down)
}

test "a router takes a parallel edge before its costly repair, which is for the neighbor's failure" {
  var network = network_of(3, [(0, 1), (0, 2), (1, 2), (1, 2)])
  network.edges[0].cost = 100
  flow: u64 = each(0, 1)
  shared_on = send_past(network, [:edge(2)], 1, flow)
  expect shared_on.hops() == ["2 by 3", "0 by 1"] and shared_on.color is none
  repaired = send_past(network, [:node(2)], 1, flow)
  expect repaired.hops() == ["0 by 0"] and repaired.color == :red

  // A trip is that of routers that use only their first hop.
  trip = network.trees().trip(1, :edge(2))
  expect trip.switch?.color == :red and trip.outcome == :arrived(98)
}

test "a router whose pick is blocked takes the first hop in its list that isn't" {
  network = network_of(5, [(0, 1), (0, 2), (0, 3), (1, 4), (2, 4), (3, 4)])
  for flow, hop in ["1 by 3", "2 by 4", "3 by 5"] {
    expect send_past(network, [], 4, u64(flow)).hops()[0] == hop
  }

  last_down = send_past(network, [:node(3)], 4, flow: 2)
  expect last_down.nodes() == [1, 0] and last_down.color is none
  first_down = send_past(network, [:node(1)], 4, flow: 0)
  expect first_down.nodes() == [2, 0] and first_down.color is none
  two_down = send_past(network, [:node(1), :node(2)], 4, flow: each(0, 1, 2))
  expect two_down.nodes() == [3, 0] and two_down.color is none
}

test "in a grid, only the nodes that list one hop need their repair" {
  network = grid(8)
  trees = network.trees()
  var switched = List<Size>()
  for node in 1..64 {
    taken = send_past(network, [:edge(trees.primary_hops(node)[0].edge)], node, flow: 0)
    expect taken.end == :arrived
    if taken.color is not none { switched.push(node) }
  }

  expect switched == [1, 2, 3, 4, 5, 6, 7, 8, 16, 24, 32, 40, 48, 56]
}

test "a packet only switches where no listed hop works, whatever is down" (seed: u32, flow: u64) {
  var rng = random.new(seed), down = List<Text>()
  generation = random_change(edit rng)[0]
  trees = generation.network.trees()
  for _ in 0..rng.below(12) { down.push("{rng.below(20)}") }
  for node in 0..trees.node_count {
    var router = Router { node }, packet = router.begin(flow)
    generation.build_at(edit router)
    listed = trees.primary_hops(node).map(hop => generation.link_names[hop.edge])
    first_working = listed.first_where(link => not down.has(link)) else continue
    pick = listed[flow % u64(listed.size)]
    :send(exit) = router.forward(edit packet, down) else panic("it has a hop that works")
    expect packet.color is none
    expect exit.link == if down.has(pick) { first_working } else { pick }
  }
}
