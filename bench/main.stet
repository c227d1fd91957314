// Times the package on large networks of several shapes. Its argument is the number of nodes.
import random
import redblue { Color, Edge, Trees }

type Shape = chain | ring | ladder | wheel | triangles | grid | random

fn edges_of(shape: Shape, node_count: Size) -> List<Edge> {
  var edges = List<Edge>(), rng = random.new(1)
  side = node_count.isqrt()
  for node in 1..node_count {
    earlier: List<Int> = match shape {
      :chain => [node - 1]
      :ring => if node == node_count - 1 { [node - 1, 0] } else { [node - 1] }
      :ladder => if node % 2 == 1 { [node - 1, node - 2] } else { [node - 2] }
      :wheel => [node - 1, 0]
      :triangles => if node % 2 == 0 { [node - 1, node - 2] } else { [node - 1] }
      :grid => if node % side > 0 { [node - 1, node - side] } else { [node - side] }
      :random => [rng.below(node), rng.below(node), rng.below(node)]
    }

    for other in earlier {
      if other >= 0 {
        edges.push(Edge { a: other, b: node, cost: u32(1 + rng.below(20)) })
      }
    }
  }

  edges
}

fn time_shape(shape: Shape, node_count: Size) {
  edges = edges_of(shape, node_count)
  start = Clock.monotonic()
  trees = Trees.new(node_count, edges, root: 0)
  built = Clock.monotonic()

  // Each node loses the edge of its red next hop.
  var saved = 0
  for node in 0..node_count {
    hop = trees.next_hop(node, :red) else continue
    if trees.detour(node, :edge(hop.edge)) is not none { saved += 1 }
  }

  detoured = Clock.monotonic()

  // A planner looks for the failure that reroutes the most nodes.
  var worst = 0
  for node in 0..node_count { worst = max(worst, trees.impact(:node(node)).rerouted) }
  for edge in 0..edges.size { worst = max(worst, trees.impact(:edge(edge)).rerouted) }

  Console.print(
    "{shape.name}: {edges.size} edges, built in {(built - start).ms()} ms, "
      + "{saved} detours in {(detoured - built).ms()} ms, "
      + "all impacts in {(Clock.monotonic() - detoured).ms()} ms (at worst {worst} rerouted)"
  )
}

fn main() -> u8 {
  node_count = Env.args().first()?.to_int() else 1_000_000
  if node_count < 1 {
    Log.line("there has to be at least one node")
    return 2
  }

  for shape in Shape.all { time_shape(shape, node_count) }
  0
}
