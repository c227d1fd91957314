// Runs deep and wide networks of a million nodes, whose answers are known.
import redblue { Edge, Impact, Trees }

const node_count = 1_000_000
const last = node_count - 1

data Wrong { what: Text }

fn confirm(holds: Bool, what: Str) {
  if not holds { fail Wrong { what } }
}

fn main() {
  chain = List.filled_by(last, node => Edge { a: node, b: node + 1 })
  line = Trees.new(node_count, chain, root: 0)
  confirm(line.path(last, :blue)?.size == last, "a chain's path")
  confirm(line.survivors(last, :edge(0)) == :neither, "a chain's first bridge")
  confirm(line.primary_path(last)?.size == last, "a chain's primary path")
  confirm(line.trip(last, :edge(0)).outcome == :dropped(1), "a chain's trip")
  for node in 0..node_count {
    confirm(line.impact(:node(node)).cut_off == last - node, "a chain's impact")
  }

  ring = Trees.new(node_count, chain + [Edge { a: last, b: 0 }], root: 0)
  for node in 1..node_count {
    confirm(ring.detour(node, :edge(0))?.length.hops == node_count - node, "a ring's detour")
  }

  // The farthest node's packet goes to node 1, and then all the way around.
  half = node_count / 2
  trip = ring.trip(half, :edge(0))
  confirm(trip.hops.size == half - 1 + last, "a ring's trip")
  confirm(trip.outcome == :arrived(last - 1), "a ring's extra cost")
  confirm(
    ring.impact(:edge(0)) == Impact { rerouted: half, cut_off: 0, greatest_extra_cost: last - 1 },
    "a ring's impact",
  )

  fan = Trees.new(
    node_count,
    chain + List.filled_by(last, node => Edge { a: 0, b: node + 1 }),
    root: 0,
  )
  for node in 1..node_count {
    confirm(fan.detour(node, :edge(last + node - 1)) is not none, "a fan's detour")
    confirm(fan.repair(node)?.guards == :edge, "a fan's repair")
    confirm(fan.impact(:node(0)).cut_off == last, "a fan's impact")
  }

  // The last node can reach the root through any of the others.
  spindle = Trees.new(
    node_count,
    List.filled_by(last - 1, node => Edge { a: last, b: last - 1 - node })
      + List.filled_by(last - 1, node => Edge { a: node + 1, b: 0 }),
    root: 0,
  )
  hops = spindle.primary_hops(last)
  confirm(hops.size == last - 1, "a spindle's long list")
  for at, hop in hops {
    confirm(hop.node == at + 1 and hop.edge == last - 2 - at, "the order of a spindle's long list")
    confirm(spindle.primary_hops(hop.node).size == 1, "a spindle's short lists")
  }
}
