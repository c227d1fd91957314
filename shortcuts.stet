// Shortens the paths once the order is known. A node's ear gave it one hop down the order and one
// hop up, but any edge in the right direction is just as safe.
part proofs/shortcuts

import graph
import ./links { are_links_of }
import ./network { Color, Edge, Hop, max_cost }
import ./seats { NextHop, Seat, are_ranked, cost_to_gate, may_hop }
import ./soundness { is_sound, is_well_seated, respects_gates }

pub fn take_shortcuts(
  links: graph.Network,
  edges: [Edge],
  root: ProofOnly<Size>,
  edit seats: [Seat?],
  by_rank: [Size],
) {
  proved require are_links_of(links, edges), seats.size == links.graph.node_count
  proved require is_sound(edges, root, seats), are_ranked(seats, by_rank)
  claim is_sound(edges, root, seats)
  claim never panics
  claim terminates

  // In these orders, a node's choices all have their final costs by the time that it chooses.
  for rank, node in by_rank {
    invariant is_sound(edges, root, seats) and are_ranked(seats, by_rank)

    // The costs so far are small enough that one more hop can't overflow.
    invariant have_chosen(seats, :red, rank)

    choose_next_hop(links, edges, root, edit seats, node, :red)
  }

  for rank, node in reverse by_rank {
    invariant is_sound(edges, root, seats) and are_ranked(seats, by_rank)
    invariant have_chosen(seats, :blue, seats.size - rank)  // The same goes for blue.

    choose_next_hop(links, edges, root, edit seats, node, :blue)
  }
}

fn choose_next_hop(
  links: graph.Network,
  edges: [Edge],
  root: ProofOnly<Size>,
  edit seats: [Seat?],
  node: Size,
  color: Color,
) {
  proved require are_links_of(links, edges), node < seats.size == links.graph.node_count
  proved require is_sound(edges, root, seats)
  proved require seats[node] is some(own) and have_chosen(seats, color, turn(seats, own, color))
  claim is_sound(edges, root, seats), has_same_order(old seats, seats)
  claim every other in 0..seats.size { other == node or seats[other] == (old seats)[other] }
  claim seats[node] is some(own) and has_small_cost(seats, own, color)
  claim never panics

  var seat = seats[node] else panic("a node with a rank has a seat")
  var best = next_hop_by(edges, seats, seat.gate, seat.next(color).hop, color)
  for at, neighbor in links.successors(node) {
    // The best hop so far is always a safe one.
    invariant is_choice(edges, seats, node, seat, best.hop, color)
    invariant 0 <= best.cost <= (turn(seats, seat, color) + 1) * max_cost

    hop = Hop { node: neighbor, edge: links.out_edges(node)[at] }

    // Either color may hop to the gate, but not both by the same edge.
    if hop.edge == seat.next(color.other()).hop.edge { continue }
    if not may_hop(seats, seat, neighbor, color) { continue }
    choice = next_hop_by(edges, seats, seat.gate, hop, color)
    if choice.cost < best.cost { best = choice }
  }

  seat.next(color) = best
  seats[node] = seat
  proof choice_is_sound(edges, root, old seats, seats, node, color)
}

fn next_hop_by(edges: [Edge], seats: [Seat?], gate: Size, hop: Hop, color: Color) -> NextHop {
  NextHop { hop, cost: edges[hop.edge].cost + cost_to_gate(seats, gate, hop.node, color) }
}
