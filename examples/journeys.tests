// Sends packets through the routers of router.stet, for router.tests and changeovers.tests.
import random
import redblue { Color, Edge, Failure }
import ./router { Exit, Link, Packet, Router }
import ../tests/networks { Network }

// `link_names` has a name for each of the network's edges. A link has the same name in all the
// generations that have it.
pub data Generation { number: Int, network: Network, link_names: List<Text> }

// Each link is named for its edge's number.
pub fn generation_of(network: Network, number: Int = 1) -> Generation {
  Generation { number, network, link_names: List.filled_by(network.edges.size, at => "{at}") }
}

pub fn Generation.links(self) -> List<Link> {
  List.filled_by(@link_names.size, at => Link { name: @link_names[at], edge: @network.edges[at] })
}

fn Generation.with_links(self, links: [Link]) -> Generation {
  network = Network { ..@network, edges: links.map(link => link.edge) }
  Generation { number: @number, network, link_names: links.map(link => link.name) }
}

pub fn Generation.without(self, names: [Text]) -> Generation {
  @with_links(@links().filter(link => not names.has(link.name)))
}

pub fn Generation.build_at(self, edit router: Router) {
  router.build(@number, @network.node_count, @links(), @network.root)
}

// A router for each node, which has this generation's table and no other.
pub fn Generation.routers(self) -> List<Router> {
  var routers = List.filled_by(@network.node_count, node => Router { node })
  for edit router in routers { @build_at(edit router) }
  routers
}

// A network before and after a change. Links may come, go or change their costs, node 7 may come or
// go, and the root may move.
pub fn random_change(edit rng: random.Rng) -> List<Generation> {
  var links = List<Link>(), generations = List<Generation>()
  for name in 0..8 + rng.below(12) {
    edge = Edge { a: rng.below(8), b: rng.below(8), cost: u32(rng.below(3)) }
    links.push(Link { name: "{name}", edge })
  }

  for number in 1..=2 {
    node_count = 7 + rng.below(2)
    var kept = List<Link>()
    for link in links {
      if max(link.edge.a, link.edge.b) >= node_count or rng.below(8) == 0 { continue }
      cost = if rng.below(8) == 0 { u32(rng.below(5)) } else { link.edge.cost }
      kept.push(Link { ..link, edge: Edge { ..link.edge, cost } })
    }

    nodes = Network { node_count, edges: [], root: rng.below(4) / 3 }
    generations.push(generation_of(nodes, number).with_links(kept))
  }

  generations
}

// The links that stop working. An edge is named by its place in `links`.
pub fn down_after(links: [Link], failures: [Failure]) -> List<Text> {
  var down = List<Text>()
  for at, link in links {
    parts: List<Failure> = [:edge(at), :node(link.edge.a), :node(link.edge.b)]
    if parts.any(part => failures.has(part)) { down.push(link.name) }
  }

  down
}

pub type End = arrived | dropped | looped
pub data Journey { exits: List<Exit>, color: Color?, end: End }

pub fn Journey.nodes(self) -> List<Size> { @exits.map(exit => exit.node) }

// Each hop that the packet took, as a node and a link.
pub fn Journey.hops(self) -> List<Text> { @exits.map(exit => "{exit.node} by {exit.link}") }

pub fn journey(routers: [Router], start: Size, sent: Packet, down: [Text]) -> Journey {
  var packet = sent, exits = List<Exit>()

  // With more hops than this, it has been at some node twice in the same state.
  while exits.size <= 3 * routers.size {
    match routers[exits.last()?.node else start].forward(edit packet, down) {
      :send(exit) => exits.push(exit)
      :deliver => return Journey { exits, color: packet.color, end: :arrived }
      :drop => return Journey { exits, color: packet.color, end: :dropped }
    }
  }

  Journey { exits, color: packet.color, end: :looped }
}
