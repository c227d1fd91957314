// Why the blocks pass the check in soundness.stet, once they've run out of ears.
part of ears

// Whether the part that's built passes the check, and would whatever blocks came later.
spec fn are_whole_blocks(
  tree: Tree,
  edges: [Edge],
  root: Size,
  seats: [Seat?],
  by_rank: [Size],
) -> Bool {
  edges.size <= max_count
    and hangs_together(tree, root, seats)
    and is_closed(tree, edges, root, seats)
    and are_ranked(seats, by_rank)
    and (every node in 0..seats.size { is_well_seated(edges, root, seats, node) })
    and every index, edge in edges {
      edge.is_within(seats.size)
        and if is_built(root, seats, edge.a) and is_built(root, seats, edge.b) {
          respects_gates(root, seats, index, edge.a, edge.b)
            and respects_gates(root, seats, index, edge.b, edge.a)
        }
    }
}

// Whether the block is just this node, and it's on no cycle.
spec fn Builder.is_bridge(self, node: Int) -> Bool {
  0 <= node < @seats.size
    and (every other in 0..@seats.size { @is_in_block(other) == (other == node) })
    and @cycles[node].is_empty()
    and @seats[node] is some(seat)
    and @shortest.next[node] == seat.red.hop
}

// Whether all that's changed is that the block's first few nodes have been given the next ranks.
spec fn has_ranks(block: Builder, seats: [Seat?], by_rank: [Size], count: Int) -> Bool {
  lineup = block.ring.lineup
  base = block.by_rank.size
  seats.size == block.seats.size
    and by_rank.size == base + count >= base
    and (every rank, node in by_rank {
      if rank < base {
        node == block.by_rank[rank]
      } else {
        block.is_in_block(node) and lineup.position(node) == rank - base + 1
      }
    })
    and every node, place in block.seats {
      if block.is_in_block(node) and lineup.position(node) <= count {
        place is some(unranked)
          and seats[node] is some(seat)
          and (seat.gate, seat.red, seat.blue) == (unranked.gate, unranked.red, unranked.blue)
          and seat.rank == base + lineup.position(node) - 1
          and seat.rank < by_rank.size
          and by_rank[seat.rank] == node
      } else {
        seats[node] == place
      }
    }
}

proof fn nothing_crosses_the_root(tree: Tree, edges: [Edge], root: Int) {
  require spans_network(tree, edges, root)
  claim every edge in edges { not straddles(tree, edge, root) }

  prove every node in 0..tree.next.size {
    if is_attached(tree, root, node) { tree.reaches(node, root) }
  } by {
    route_reaches_root(tree, edges, root, node)
  }
}

proof fn first_node_is_built(builder: Builder, cycle: Cycle, first: Int) {
  require builder.is_growing(), builder.has_built_ends(cycle)
  require 0 <= first < builder.seats.size, builder.cycles[first].has(cycle)
  claim is_built(builder.root, builder.seats, first)

  // The node is on the path from one of the cycle's ends.
  edge = builder.edges[cycle.edge]
  from = if builder.shortest.reaches(edge.a, first) { edge.a } else { edge.b }
  paths_stay_built(builder.shortest, builder.root, builder.seats, from, first)
}

// An edge that leads around one of the block's nodes closes a cycle that the block released, unless
// an earlier block did.
proof fn edge_around_block_is_built(block: Builder, index: Int, from: Int, other: Int, node: Int) {
  require block.is_growing(), block.is_complete(), block.is_in_block(node)
  require 0 <= index < block.edges.size, connects(block.edges[index], from, other)
  require block.shortest.reaches(from, node), not block.shortest.reaches(other, node)
  claim is_built(block.root, block.seats, from) and is_built(block.root, block.seats, other)

  tree = block.shortest
  last = below_top(tree, from, other)
  if not is_tree_edge(tree, block.edges[index], index) {
    skipping_keeps_below_top(tree, from, node, other)
    block_hangs_together(block)
    paths_stay_built(tree, block.root, block.seats, node, last)
    reach_is_transitive(tree, other, from, node)
    prove straddles(tree, block.edges[index], last)
    prove is_attached(tree, block.root, from)
    prove is_listed(tree, block.cycles, index, from, other)
  }
}

spec fn connects(edge: Edge, one: Int, other: Int) -> Bool {
  (edge.a == one and edge.b == other) or (edge.a == other and edge.b == one)
}

proof fn complete_block_is_closed(block: Builder) {
  require block.is_growing(), block.is_complete()
  claim is_closed(block.shortest, block.edges, block.root, block.seats)

  prove every index, edge in block.edges {
    every node in 0..block.seats.size {
      if block.is_in_block(node) and straddles(block.shortest, edge, node) {
        is_built(block.root, block.seats, edge.a) and is_built(block.root, block.seats, edge.b)
      }
    }
  } by {
    if block.shortest.reaches(edge.a, node) {
      edge_around_block_is_built(block, index, edge.a, edge.b, node)
    } else {
      edge_around_block_is_built(block, index, edge.b, edge.a, node)
    }
  }
}

// An edge from the block to the part that was built before can only lead to the gate. If the block
// is a bridge, there's no second edge like that, since it would close a cycle.
proof fn block_is_left_by_gate(block: Builder, index: Int, from: Int, to: Int) {
  require block.is_growing(), 0 <= index < block.edges.size, connects(block.edges[index], from, to)
  require block.is_in_block(from), block.was_built(to)
  claim to == block.ring.start
  claim if block.is_bridge(from) { block.shortest.step(from) is some(hop) and hop.edge == index }

  tree = block.shortest
  block_enters_at_gate(block, from)
  ends_enter_together(tree, block.edges, block.root, block.earlier, index)
  if block.is_bridge(from) {
    depth_falls_along_paths(tree, to, from)
    prove is_tree_edge(tree, block.edges[index], index)
  }
}

// What ranking the block leaves true of each node.
spec fn is_finished(block: Builder, seats: [Seat?], by_rank: [Size]) -> Bool {
  block.is_growing()
    and are_whole_blocks(block.shortest, block.edges, block.root, block.earlier, block.by_rank)
    and has_ranks(block, seats, by_rank, block.ring.lineup.size() - 1)
}

proof fn block_is_ranked(block: Builder, seats: [Seat?], by_rank: [Size]) {
  require is_finished(block, seats, by_rank)
  claim are_ranked(seats, by_rank)
  claim every node in 0..seats.size {
    if block.is_in_block(node) {
      seats[node] is not none
    } else {
      seats[node] == block.earlier[node]
    }
  }

  prove every rank, node in by_rank {
    node < seats.size and seats[node] is some(seat) and seat.rank == rank
  }

  pigeonhole_in_range(by_rank, node => node, 0, seats.size)
}

proof fn block_is_well_seated(block: Builder, seats: [Seat?], by_rank: [Size], node: Size) {
  require is_finished(block, seats, by_rank), node < seats.size
  claim is_well_seated(block.edges, block.root, seats, node)

  block_is_ranked(block, seats, by_rank)
  if block.is_in_block(node) {
    prove block.is_new_member(node)
  } else {
    prove is_well_seated(block.edges, block.root, block.earlier, node)
  }
}

proof fn block_respects_gates(
  block: Builder,
  first: Int,
  seats: [Seat?],
  by_rank: [Size],
  index: Size,
  from: Size,
  to: Size,
) {
  require is_finished(block, seats, by_rank),
    block.colors_take_different_edges() or block.is_bridge(first)
  require index < block.edges.size, connects(block.edges[index], from, to)
  require is_built(block.root, seats, from), is_built(block.root, seats, to)
  claim respects_gates(block.root, seats, index, from, to)

  if block.is_in_block(from) {
    if not block.is_in_block(to) { block_is_left_by_gate(block, index, from, to) }
  } else if block.is_in_block(to) {
    block_is_left_by_gate(block, index, to, from)
  }
}

proof fn block_is_whole(block: Builder, first: Int, seats: [Seat?], by_rank: [Size]) {
  require is_finished(block, seats, by_rank), block.is_complete()
  require block.colors_take_different_edges() or block.is_bridge(first)
  claim are_whole_blocks(block.shortest, block.edges, block.root, seats, by_rank)
  claim every node in 0..seats.size {
    if block.is_in_block(node) {
      seats[node] is not none
    } else {
      seats[node] == block.earlier[node]
    }
  }

  root = block.root
  block_is_ranked(block, seats, by_rank)
  complete_block_is_closed(block)
  prove every node in 0..seats.size {
    is_built(root, seats, node) == is_built(root, block.seats, node)
  }

  prove every node in 0..seats.size { is_well_seated(block.edges, root, seats, node) } by {
    block_is_well_seated(block, seats, by_rank, node)
  }

  prove every index, edge in block.edges {
    if is_built(root, seats, edge.a) and is_built(root, seats, edge.b) {
      respects_gates(root, seats, index, edge.a, edge.b)
        and respects_gates(root, seats, index, edge.b, edge.a)
    }
  } by {
    block_respects_gates(block, first, seats, by_rank, index, edge.a, edge.b)
    block_respects_gates(block, first, seats, by_rank, index, edge.b, edge.a)
  }
}
