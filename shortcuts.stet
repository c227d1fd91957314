// Shortens the paths once the order is known. A node's ear gave it one way down the order and one
// way up, but any edge in the right direction is just as safe.
part proofs/shortcuts

import graph
import ./links { are_links_of }
import ./network { Color, Edge, Hop, max_cost }
import ./seats { Seat, Way, are_ranked, cost_to_gate, may_hop }
import ./soundness { is_sound, is_well_seated, respects_gates }

pub fn take_shortcuts(
  links: graph.Network,
  edges: [Edge],
  root: ProofOnly<Size>,
  edit seats: [Seat?],
  by_rank: [Size],
) {
  proved require are_links_of(links, edges), seats.size == links.graph.node_count
  proved require is_sound(edges, root, seats), are_ranked(seats, by_rank)
  claim is_sound(edges, root, seats)
  claim never panics
  claim terminates

  // In these orders, a node's choices all have their final costs by the time that it chooses.
  for rank, node in by_rank {
    invariant is_sound(edges, root, seats) and are_ranked(seats, by_rank)

    // The costs so far are small enough that one more hop can't overflow.
    invariant have_chosen(seats, :red, rank)

    choose_way(links, edges, root, edit seats, node, :red)
  }

  for rank, node in reverse by_rank {
    invariant is_sound(edges, root, seats) and are_ranked(seats, by_rank)
    invariant have_chosen(seats, :blue, seats.size - rank)  // The same goes for blue.

    choose_way(links, edges, root, edit seats, node, :blue)
  }
}

fn choose_way(
  links: graph.Network,
  edges: [Edge],
  root: ProofOnly<Size>,
  edit seats: [Seat?],
  node: Size,
  color: Color,
) {
  proved require are_links_of(links, edges), node < seats.size == links.graph.node_count
  proved require is_sound(edges, root, seats)
  proved require seats[node] is some(own) and have_chosen(seats, color, turn(seats, own, color))
  claim is_sound(edges, root, seats), has_same_order(old seats, seats)
  claim every other in 0..seats.size { other == node or seats[other] == (old seats)[other] }
  claim seats[node] is some(own) and has_small_cost(seats, own, color)
  claim never panics

  var seat = seats[node] else panic("a node with a rank has a seat")
  var best = way_through(edges, seats, seat.gate, seat.way(color).hop, color)
  for at, neighbor in links.successors(node) {
    invariant is_choice(edges, seats, node, seat, best.hop, color)
    invariant 0 <= best.cost <= (turn(seats, seat, color) + 1) * max_cost

    hop = Hop { node: neighbor, edge: links.out_edges(node)[at] }

    // Either color may hop to the gate, but not both by the same edge.
    if hop.edge == seat.way(color.other()).hop.edge { continue }
    if not may_hop(seats, seat, neighbor, color) { continue }
    way = way_through(edges, seats, seat.gate, hop, color)
    if way.cost < best.cost { best = way }
  }

  seat.way(color) = best
  seats[node] = seat
  proof choice_is_sound(edges, root, old seats, seats, node, color)
}

fn way_through(edges: [Edge], seats: [Seat?], gate: Size, hop: Hop, color: Color) -> Way {
  Way { hop, cost: edges[hop.edge].cost + cost_to_gate(seats, gate, hop.node, color) }
}
