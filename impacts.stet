// What one failure does to the packets from all the nodes.
//
// A packet is only disturbed if it comes to a node whose primary hop is blocked. All those that
// come to the same node fare alike from there, at the same extra cost, and the primary tree knows
// how many they are. So an impact is a sum over the blocked hops, and not over the packets.
import ./network { Failure }
import ./repairs { Routes }

// A node is rerouted if its trip switches and arrives. It's cut off if its trip is dropped, unless
// it's the failed node or was never connected. The extra cost is 0 if none is rerouted.
pub data Impact { rerouted: Size, cut_off: Size, greatest_extra_cost: Int }

const no_impact = Impact { rerouted: 0, cut_off: 0, greatest_extra_cost: 0 }

// A node can have any number of hops to it, so these are worked out in advance.
pub fn node_impacts(routes: Routes) -> List<Impact> {
  var impacts = List.filled(routes.primary.next.size, no_impact)
  for node, next in routes.primary.next {
    hop = next else continue
    impacts[hop.node].add_blocked(routes, node, :node(hop.node))
  }

  impacts
}

// An edge is the primary hop of at most one of its ends.
pub fn edge_impact(routes: Routes, edge: Size) -> Impact {
  ends = routes.edges[edge]
  node = if routes.primary.next[ends.a]?.edge == edge { ends.a } else { ends.b }
  var impact = no_impact
  if routes.primary.next[node]?.edge == edge { impact.add_blocked(routes, node, :edge(edge)) }
  impact
}

// Adds the packets that come to this node, whose primary hop the failure blocks.
fn Impact.add_blocked(edit self, routes: Routes, node: Size, failure: Failure) {
  packets = routes.primary.traffic(node)
  if routes.repair(node) is some(repair) and (repair.guards == :node or failure is :edge(_)) {
    @rerouted += packets
    @greatest_extra_cost = max(@greatest_extra_cost, repair.extra_cost)
  } else {
    @cut_off += packets
  }
}
