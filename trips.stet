// What happens to a packet when one thing has failed, and only its neighbors know.
part proofs/trips

import ./network {
  Color, Edge, Failure, Hop, Length, cost_of, is_blocked, last_node, leads, max_cost, max_count,
  runs_into, until_blocked,
}
import ./repairs { Routes }
import ./tree { Tree, adds_costs }

// Where a packet left the primary hops, and for which color.
pub data Switch { node: Size, color: Color }

// `extra_cost` is how much more the trip cost than its start's cheapest path.
pub type Outcome = arrived(extra_cost: Int) | dropped(node: Size)

// The hops that a packet took, and how it ended.
pub data Trip { hops: List<Hop>, length: Length, switch: Switch?, outcome: Outcome }

pub fn send_packet(routes: Routes, start: Size, failure: Failure) -> Trip {
  proved require routes.fit(), start < routes.primary.next.size
  claim is_trip(routes, start, failure, result)
  claim never panics
  claim terminates

  if failure == :node(start) {
    return Trip {
      hops: [],
      length: Length { hops: 0, cost: 0 },
      switch: none,
      outcome: :dropped(start),
    }
  }

  var packet = Packet { at: start }, switch: Switch? = none
  packet.follow(proof_only(routes.edges), routes.primary, failure)

  // It stopped at a blocked hop, or else at a node with no primary hop, which has no repair either.
  if routes.repair(packet.at) is some(repair) {
    switch = Switch { node: packet.at, color: repair.color }
    packet.follow(proof_only(routes.edges), routes.tree(repair.color), failure)
  }

  Packet { at, hops, cost } = take packet
  length = Length { hops: hops.size, cost }
  extra_cost = cost - routes.primary.lengths[start].cost
  Trip {
    hops,
    length,
    switch,
    outcome: if at == routes.root { :arrived(extra_cost) } else { :dropped(at) },
  }
}

data Packet { at: Size, hops: List<Hop> = [], cost: Int = 0 }

// Takes the tree's hops until one is blocked, or there are no more.
fn Packet.follow(edit self, edges: ProofOnly<List<Edge>>, tree: Tree, failure: Failure) {
  proved require @at < tree.next.size, adds_costs(edges, tree.next, tree.lengths)
  proved require @hops.size <= max_count, 0 <= @cost <= max_count * max_cost
  claim @at == stop(tree, old @at, failure), @at < tree.next.size
  claim @hops == old @hops + walk(tree, old @at, failure)
  claim @hops.size <= (old @hops).size + max_count
  claim @cost == old @cost + tree.lengths[old @at].cost - tree.lengths[@at].cost
  claim old @cost <= @cost <= old @cost + max_count * max_cost
  claim never panics
  claim terminates

  from = @at
  while tree.next[@at] is some(hop) and not failure.blocks(hop) {
    invariant @hops.size + tree.depth(@at) == (old @hops).size + tree.depth(from)
    invariant stop(tree, @at, failure) == stop(tree, from, failure)
    invariant @hops + walk(tree, @at, failure) == old @hops + walk(tree, from, failure)
    decreases tree.depth(@at)

    @hops.push(hop)
    @at = hop.node
  }

  @cost += tree.lengths[from].cost - tree.lengths[@at].cost
}

// The claims above are written in terms of these definitions, which are never compiled.

// The node that a packet gets to, if it follows the tree until a hop is blocked.
pub spec fn stop(tree: Tree, from: Size, failure: Failure) -> Size {
  claim if from < tree.next.size { result < tree.next.size }
  decreases tree.depth(from)

  if tree.step(from) is some(hop) and not is_blocked(hop, failure) {
    stop(tree, hop.node, failure)
  } else {
    from
  }
}

// The hops that take it there.
pub spec fn walk(tree: Tree, from: Size, failure: Failure) -> [Hop] {
  decreases tree.depth(from)

  hop = tree.step(from) else return []
  if is_blocked(hop, failure) { [] } else { [hop] + walk(tree, hop.node, failure) }
}

pub spec fn is_trip(routes: Routes, start: Size, failure: Failure, trip: Trip) -> Bool {
  require routes.fit(), start < routes.primary.next.size

  if failure == :node(start) {
    return trip.hops.is_empty()
      and trip.length == Length { hops: 0, cost: 0 }
      and trip.switch is none
      and trip.outcome == :dropped(start)
  }

  turn = stop(routes.primary, start, failure)
  first_hops = walk(routes.primary, start, failure)
  first_cost = routes.primary.lengths[start].cost - routes.primary.lengths[turn].cost
  trip.length.hops == trip.hops.size
    and if routes.repair(turn) is some(repair) {
      tree = routes.tree(repair.color)
      end = stop(tree, turn, failure)
      trip.switch == Switch { node: turn, color: repair.color }
        and trip.hops == first_hops + walk(tree, turn, failure)
        and trip.length.cost == first_cost + tree.lengths[turn].cost - tree.lengths[end].cost
        and ends_at(routes, start, trip, end)
    } else {
      trip.switch is none
        and trip.hops == first_hops
        and trip.length.cost == first_cost
        and ends_at(routes, start, trip, turn)
    }
}

spec fn ends_at(routes: Routes, start: Size, trip: Trip, end: Size) -> Bool {
  require start < routes.primary.next.size

  match trip.outcome {
    :arrived(extra_cost) =>
      end == routes.root and extra_cost == trip.length.cost - routes.primary.lengths[start].cost
    :dropped(node) => end != routes.root and node == end
  }
}
