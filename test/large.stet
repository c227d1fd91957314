// Runs deep and wide networks of a million nodes, whose answers are known.
import redblue { Edge, Trees }

const node_count = 1_000_000
const last = node_count - 1

data Wrong { what: Text }

fn confirm(holds: Bool, what: Str) {
  if not holds { fail Wrong { what } }
}

fn main() {
  chain = List.filled_by(last, node => Edge { a: node, b: node + 1 })
  line = Trees.new(node_count, chain, root: 0)
  confirm(line.path(last, :blue)?.size == last, "a chain's path")
  confirm(line.survivors(last, :edge(0)) == :neither, "a chain's first bridge")

  ring = Trees.new(node_count, chain + [Edge { a: last, b: 0 }], root: 0)
  for node in 1..node_count {
    confirm(ring.detour(node, :edge(0))?.length.hops == node_count - node, "a ring's detour")
  }

  fan = Trees.new(
    node_count,
    chain + List.filled_by(last, node => Edge { a: 0, b: node + 1 }),
    root: 0,
  )
  for node in 1..node_count {
    confirm(fan.detour(node, :edge(last + node - 1)) is not none, "a fan's detour")
  }
}
