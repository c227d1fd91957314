// Shortens the paths once the order is known. A node's ear gave it one way down the order and one
// way up, but any edge in the right direction is just as safe.
import graph
import ./network { Color, Edge, Hop }
import ./seats { Seat, Way, cost_to_gate, may_hop }

pub fn take_shortcuts(links: graph.Network, edges: [Edge], edit seats: [Seat?], by_rank: [Size]) {
  // In these orders, a node's choices all have their final costs by the time that it chooses.
  for node in by_rank { choose_way(links, edges, edit seats, node, :red) }
  for node in reverse by_rank { choose_way(links, edges, edit seats, node, :blue) }
}

fn choose_way(links: graph.Network, edges: [Edge], edit seats: [Seat?], node: Size, color: Color) {
  var seat = seats[node] else panic("a node with a rank has a seat")
  var best = way_through(edges, seats, seat.gate, seat.way(color).hop, color)
  for at, neighbor in links.successors(node) {
    hop = Hop { node: neighbor, edge: links.out_edges(node)[at] }

    // Either color may hop to the gate, but not both by the same edge.
    if hop.edge == seat.way(color.other()).hop.edge { continue }
    if not may_hop(seats, seat, neighbor, color) { continue }
    way = way_through(edges, seats, seat.gate, hop, color)
    if way.cost < best.cost { best = way }
  }

  seat.way(color) = best
  seats[node] = seat
}

fn way_through(edges: [Edge], seats: [Seat?], gate: Size, hop: Hop, color: Color) -> Way {
  Way { hop, cost: edges[hop.edge].cost + cost_to_gate(seats, gate, hop.node, color) }
}
