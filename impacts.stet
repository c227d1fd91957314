// What one failure does to the packets from all the nodes.
//
// A packet is only disturbed if it comes to a node whose primary hop is blocked. All those that
// come to the same node fare alike from there, at the same extra cost, and the primary tree knows
// how many they are. So an impact is a sum over the blocked hops, and not over the packets.
part proofs/impacts

import ./network { Failure, is_blocked }
import ./repairs { Routes }
import ./tree { Tree, depth_falls_along_paths }
import ./trips { stop }

// A node is rerouted if its trip switches and arrives. It's cut off if its trip is dropped, unless
// it's the failed node or was never connected. The extra cost is 0 if none is rerouted.
pub data Impact { rerouted: Size, cut_off: Size, greatest_extra_cost: Int }

const no_impact = Impact { rerouted: 0, cut_off: 0, greatest_extra_cost: 0 }

// A node can have any number of hops to it, so these are worked out in advance.
pub fn node_impacts(routes: Routes) -> List<Impact> {
  proved require routes.fit()
  claim are_node_impacts(routes, result)
  claim never panics
  claim terminates

  var impacts = List.filled(routes.primary.next.size, no_impact)
  prove every failed in 0..impacts.size { is_tally(routes, :node(failed), no_impact, 0) } by {
    tally_starts_empty(routes, :node(failed))
  }

  for node, next in routes.primary.next {
    invariant every failed, impact in impacts { is_tally(routes, :node(failed), impact, node) }

    prove every failed, impact in impacts {
      if next?.node != failed { is_tally(routes, :node(failed), impact, node + 1) }
    } by {
      tally_skips(routes, :node(failed), impact, node, node + 1)
    }

    hop = next else continue
    impacts[hop.node].add_blocked(routes, node, :node(hop.node))
  }

  impacts
}

// An edge is the primary hop of at most one of its ends.
pub fn edge_impact(routes: Routes, edge: Size) -> Impact {
  proved require routes.fit(), edge < routes.edges.size
  claim is_tally(routes, :edge(edge), result, routes.primary.next.size)
  claim never panics
  claim terminates

  ends = routes.edges[edge]
  node = if routes.primary.next[ends.a]?.edge == edge { ends.a } else { ends.b }
  prove every other in 0..routes.primary.next.size {
    other == node or not is_blocked_at(routes.primary, other, :edge(edge))
  }

  var impact = no_impact
  proof tally_starts_empty(routes, :edge(edge))
  proof tally_skips(routes, :edge(edge), impact, 0, node)
  if routes.primary.next[node]?.edge == edge {
    impact.add_blocked(routes, node, :edge(edge))

    // No later node is blocked.
    proof tally_skips(routes, :edge(edge), impact, node + 1, routes.primary.next.size)
  } else {
    proof tally_skips(routes, :edge(edge), impact, node, routes.primary.next.size)
  }

  impact
}

// Adds the packets that come to this node, whose primary hop the failure blocks.
fn Impact.add_blocked(edit self, routes: Routes, node: Size, failure: Failure) {
  proved require routes.fit(), is_blocked_at(routes.primary, node, failure)
  proved require is_tally(routes, failure, self, node)
  claim is_tally(routes, failure, self, node + 1)
  claim never panics
  claim terminates

  packets = routes.primary.traffic(node)
  if routes.repair(node) is some(repair) and repair.avoids(failure) {
    @rerouted += packets
    @greatest_extra_cost = max(@greatest_extra_cost, repair.extra_cost)
  } else {
    @cut_off += packets
  }

  proof tally_adds(routes, failure, old self, self, node)
}

// The claims above are written in terms of these definitions, which are never compiled.

pub spec fn are_node_impacts(routes: Routes, impacts: [Impact]) -> Bool {
  opaque

  routes.fit()
    and impacts.size == routes.primary.next.size
    and every node, impact in impacts { is_tally(routes, :node(node), impact, impacts.size) }
}

// Whether the impact adds up the packets that meet the failure at a node that's below the limit.
pub spec fn is_tally(routes: Routes, failure: Failure, impact: Impact, limit: Int) -> Bool {
  require routes.fit()

  count = routes.primary.next.size
  impact.rerouted == range_list(0, count).count(start => is_saved(routes, start, failure, limit))
    and impact.cut_off
      == range_list(0, count).count(start => is_lost(routes, start, failure, limit))
    and impact.greatest_extra_cost >= 0
    and (every start in 0..count {
      if extra_cost_below(routes, start, failure, limit) is some(cost) {
        cost <= impact.greatest_extra_cost
      }
    })
    and (impact.greatest_extra_cost == 0 or any start in 0..count {
      extra_cost_below(routes, start, failure, limit) == impact.greatest_extra_cost
    })
}

pub spec fn is_saved(routes: Routes, start: Int, failure: Failure, limit: Int) -> Bool {
  extra_cost_below(routes, start, failure, limit) is not none
}

pub spec fn is_lost(routes: Routes, start: Int, failure: Failure, limit: Int) -> Bool {
  meets_below(routes, start, failure, limit) and not is_saved(routes, start, failure, limit)
}

// The extra cost of a packet that meets the failure at a node below the limit, if it's saved.
pub spec fn extra_cost_below(routes: Routes, start: Int, failure: Failure, limit: Int) -> Int? {
  if not meets_below(routes, start, failure, limit) { return none }
  saving_cost(routes, stop(routes.primary, start, failure), failure)
}

pub spec fn meets_below(routes: Routes, start: Int, failure: Failure, limit: Int) -> Bool {
  0 <= start < routes.primary.next.size
    and failure != :node(start)
    and stop(routes.primary, start, failure) < limit
    and is_blocked_at(routes.primary, stop(routes.primary, start, failure), failure)
}

// The extra cost of the node's repair, if it has one that guards against this kind of failure.
pub spec fn saving_cost(routes: Routes, node: Size, failure: Failure) -> Int? {
  opaque

  if not routes.fit() or node >= routes.primary.next.size { return none }
  repair = try routes.repair(node)
  if repair.guards == :node or failure is :edge(_) { repair.extra_cost } else { none }
}

spec fn is_blocked_at(tree: Tree, node: Int, failure: Failure) -> Bool {
  tree.step(node) is some(hop) and is_blocked(hop, failure)
}
