// The slow model. It checks the rules of NOTES.md the obvious way: break each thing, and search
// what's left.
import redblue {
  Color, Detour, Edge, Failure, Guarded, Hop, Impact, Length, Outcome, Repair, Switch, Trees, Trip,
}
import ./networks { Network }

// The edges' numbers, by lower node, then higher node, then cost, and then the caller's order.
pub fn numbers_in_sorted_order(network: Network) -> List<Size> {
  List<Size>.filled_by(network.edges.size, number => number).sorted_by(number => {
    edge = network.edges[number]
    (min(edge.a, edge.b), max(edge.a, edge.b), edge.cost, number)
  })
}

// The same network, with its edges in sorted form.
pub fn in_sorted_form(network: Network) -> Network {
  edges = numbers_in_sorted_order(network).map(number => {
    edge = network.edges[number]
    Edge { a: min(edge.a, edge.b), b: max(edge.a, edge.b), cost: edge.cost }
  })

  Network { ..network, edges }
}

// The cost of each node's cheapest path to the root, if it has one.
pub fn distances_after(network: Network, failure: Failure?) -> List<Int?> {
  var distances = List<Int?>.filled(network.node_count, none), has_changed = true
  if failure != :node(network.root) { distances[network.root] = 0 }
  while has_changed {
    has_changed = false
    for index, edge in network.edges {
      for (from, to) in [(edge.a, edge.b), (edge.b, edge.a)] {
        rest = distances[to] else continue
        if failure == :edge(index) or failure == :node(from) { continue }
        if distances[from] is some(known) and known <= rest + edge.cost { continue }
        distances[from] = rest + edge.cost
        has_changed = true
      }
    }
  }

  distances
}

// Each node's primary path, if it has one. A node takes any better path that a neighbor offers,
// until there are none.
fn Network.primary_paths(self) -> List<List<Hop>?> {
  var paths = List<List<Hop>?>.filled(@node_count, none), has_changed = true
  paths[@root] = List<Hop>()
  while has_changed {
    has_changed = false
    for index, edge in @edges {
      for (from, to) in [(edge.a, edge.b), (edge.b, edge.a)] {
        rest = paths[to] else continue
        path = [Hop { node: to, edge: index }] + rest
        if paths[from] is some(known) and @rank_of(known) <= @rank_of(path) { continue }
        paths[from] = path
        has_changed = true
      }
    }
  }

  paths
}

// The lowest is the best: by cost, then by hops, and then by each hop's node and edge.
fn Network.rank_of(self, path: [Hop]) -> (Int, Int, List<(Int, Int)>) {
  (@length_of(path).cost, path.size, path.map(hop => (Int(hop.node), Int(hop.edge))))
}

// Every hop whose cost and its next node's add up to this node's, in the order of a tie. Where that
// would let a packet loop, over an edge that costs 0, NOTES.md says which hop is left out.
fn Network.primary_hops_of(self, node: Size, paths: [List<Hop>?]) -> List<Hop> {
  own = paths[node] else return []
  if node == @root { return [] }
  var ranked = List<(Int, Int, Int)>()
  for index, edge in @edges {
    if edge.a != node and edge.b != node { continue }
    next = edge.a + edge.b - node
    rest = paths[next] else continue
    if edge.cost + @length_of(rest).cost != @length_of(own).cost { continue }
    if edge.cost == 0 and (rest.size > own.size or (rest.size == own.size and next >= node)) {
      continue
    }

    ranked.push((rest.size, next, index))
  }

  ranked.sorted().map(((_, next, edge)) => Hop { node: next, edge })
}

// Takes away each node whose listed hops all lead to nodes that are gone. A loop would stay.
fn expect_no_loop(trees: Trees) {
  var is_gone = List.filled(trees.node_count, false)
  for _ in 0..trees.node_count {
    for node in 0..trees.node_count {
      is_gone[node] = trees.primary_hops(node).all(hop => is_gone[hop.node])
    }
  }

  expect not is_gone.has(false)
}

fn uses_part(from: Size, path: [Hop], part: Failure) -> Bool {
  part == :node(from) or path.any(hop => part == :node(hop.node) or part == :edge(hop.edge))
}

// Follows the next hops as a packet would.
fn Network.follow(self, trees: Trees, from: Size, color: Color) -> List<Hop> {
  var path = List<Hop>(), at = from
  while trees.next_hop(at, color) is some(hop) {
    edge = @edges[hop.edge]
    expect (edge.a, edge.b) == (at, hop.node) or (edge.b, edge.a) == (at, hop.node)
    expect not uses_part(from, path, :node(hop.node))
    path.push(hop)
    at = hop.node
  }

  path
}

fn Network.length_of(self, path: [Hop]) -> Length {
  Length { hops: path.size, cost: path.sum(hop => Int(@edges[hop.edge].cost)) }
}

fn Network.repair_of(self, node: Size, primary: List<Hop>?, paths: [List<Hop>]) -> Repair? {
  cheapest = try primary
  hop = try cheapest.first()
  for (guards, part) in [(Guarded.node, Failure.node(hop.node)), (:edge, :edge(hop.edge))] {
    avoiding = Color.all.filter(color => not uses_part(node, paths[Int(color)], part))
    color =
      avoiding.min_by(color => (@length_of(paths[Int(color)]).cost, color != :red)) else continue
    length = @length_of(paths[Int(color)])
    return Repair { color, guards, length, extra_cost: length.cost - @length_of(cheapest).cost }
  }

  none
}

// Moves a packet one hop at a time, as the routers would.
fn Network.trip_of(self, trees: Trees, start: Size, failure: Failure) -> Trip {
  var hops = List<Hop>(), at = start, switch: Switch? = none
  while failure != :node(at) {
    next = if switch is some(taken) {
      trees.next_hop(at, taken.color)
    } else {
      trees.primary_hop(at)
    }

    hop = next else break
    if failure != :node(hop.node) and failure != :edge(hop.edge) {
      hops.push(hop)
      at = hop.node
    } else if switch is none and trees.repair(at) is some(repair) {
      switch = Switch { node: at, color: repair.color }
    } else {
      break
    }
  }

  length = @length_of(hops)
  outcome: Outcome = if at == @root
      and failure != :node(at)
      and trees.shortest_cost(start) is some(cheapest) {
    :arrived(length.cost - cheapest)
  } else {
    :dropped(at)
  }

  Trip { hops, length, switch, outcome }
}

fn Network.impact_of(self, trees: Trees, failure: Failure) -> Impact {
  var extra_costs = List<Int>(), cut_off: Size = 0
  for node in 0..@node_count {
    trip = trees.trip(node, failure)
    match trip.outcome {
      :arrived(extra_cost) => if trip.switch is not none { extra_costs.push(extra_cost) }
      :dropped(_) => if trees.is_connected(node) and failure != :node(node) { cut_off += 1 }
    }
  }

  Impact { rerouted: extra_costs.size, cut_off, greatest_extra_cost: extra_costs.max() else 0 }
}

pub fn expect_rules(network: Network) {
  trees = network.trees()
  distances = distances_after(network, none)
  paths = List.filled_by(
    network.node_count,
    node => Color.all.map(color => network.follow(trees, node, color)),
  )
  for node, distance in distances { network.expect_paths(trees, node, paths[node], distance) }
  primary_paths = network.primary_paths()
  expect_no_loop(trees)
  for node, path in primary_paths {
    network.expect_primary_path(trees, node, path)
    expect trees.primary_hops(node) == network.primary_hops_of(node, primary_paths)
    expect trees.primary_hops(node).first() == trees.primary_hop(node)
    expect trees.repair(node) == network.repair_of(node, path, paths[node])
  }

  for failure in network.failures() {
    expect trees.impact(failure) == network.impact_of(trees, failure)
    for node, distance_left in distances_after(network, failure) {
      working = Color.all.filter(color => {
        distances[node] is not none and not uses_part(node, paths[node][Int(color)], failure)
      })

      // The colors fail together only where every path does.
      expect working.is_empty() == (distance_left is none)
      expect_survivors(trees, node, failure, working)

      detours = working.filter_map(color => {
        length = network.length_of(paths[node][Int(color)])
        Detour { color, length, extra_cost: length.cost - try distances[node] }
      })

      expect trees.detour(node, failure) == detours.min_by(detour => detour.length.cost)

      // A packet is lost only if it has no way left.
      trip = trees.trip(node, failure)
      expect trip == network.trip_of(trees, node, failure)
      expect (trip.outcome is :arrived(_)) == (distance_left is not none)
    }
  }
}

fn Network.expect_paths(self, trees: Trees, node: Size, paths: [List<Hop>], distance: Int?) {
  expect trees.is_connected(node) == (distance is not none)
  expect trees.shortest_cost(node) == distance
  for color in Color.all {
    path = paths[Int(color)]
    if distance is none {
      expect path.is_empty()
        and trees.path(node, color) is none
        and trees.length(node, color) is none
    } else {
      expect (path.last()?.node else node) == @root
      expect trees.path(node, color) == path and trees.length(node, color) == @length_of(path)
    }
  }
}

fn Network.expect_primary_path(self, trees: Trees, node: Size, path: List<Hop>?) {
  expect trees.primary_hop(node) == path?.first()
  expect trees.primary_path(node) == path
  expect trees.primary_length(node) == path.map(hops => @length_of(hops))
}

fn expect_survivors(trees: Trees, node: Size, failure: Failure, working: [Color]) {
  expect Color.all.filter(color => trees.survives(node, color, failure)) == working
  expect trees.survivors(node, failure) == match working {
    [] => :neither
    [color] => :only(color)
    else => :both
  }
}
