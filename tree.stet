// Next hops that never loop, and the paths that they make. Nothing here knows about colors.
part proofs/tree

import ./network {
  Edge, Failure, Hop, Length, cost_of, crosses, is_loop_free, max_cost, max_count, runs_into, takes,
  visits,
}

// The nodes are numbered so that those whose paths pass a node get a run of numbers, which is its
// span. The first of them is the node's own.
data Span { first: Size, size: Size }

// A node with no next hop is where paths end. That's the root, or a node that's cut off from it.
pub type Tree {
  pub readonly next: List<Hop?>,
  pub readonly lengths: List<Length>,
  spans: List<Span>,
}
  claim counts_hops(@next, @lengths)
  claim spans_nest(@next, @spans)
  claim @next.size <= max_count
  claim every length in @lengths {
    length.hops < @next.size and length.cost <= length.hops * max_cost
  }
  claim every span in @spans { end_of(span) <= @next.size }

// `positions` says where each node is in `nodes`.
pub data Order { nodes: List<u32>, positions: ProofOnly<List<Int>> }

// The heights show that the hops don't loop.
pub fn Tree.new(edges: [Edge], take next: List<Hop?>, heights: ProofOnly<List<Int>>) -> Tree {
  proved require descends(next, heights), are_edges_within(next, edges.size)
  claim result.next == old next
  claim adds_costs(edges, result.next, result.lengths)
  claim never panics
  claim terminates

  order = parents_first(next, heights)
  lengths = measure(edges, next, order)
  spans = place_spans(next, order, pack_spans(next, order))
  Tree { next, lengths, spans }
}

pub fn Tree.parents_first(self) -> Order {
  claim is_parents_first(@next, result)
  claim never panics
  claim terminates

  parents_first(@next, proof_only(@lengths.map(length => Int(length.hops))))
}

// Lists the nodes so that each comes after its next hop, and otherwise the lowest first. Blocks
// are built in this order, so another one would give other trees.
fn parents_first(next: [Hop?], heights: ProofOnly<List<Int>>) -> Order {
  proved require descends(next, heights)
  claim is_parents_first(next, result)
  claim never panics
  claim terminates

  var nodes = List<u32>(), is_listed = List.filled(next.size, false), climbed = List<Size>()
  spec var positions: [Int] = List.filled(next.size, 0)
  for start in 0..next.size {
    invariant lists_parents_first(next, is_listed, nodes, positions) and climbed.is_empty()
    invariant every node in 0..start { is_listed[node] }

    var at = start
    while not is_listed[at] {
      invariant at < next.size and is_climb(next, heights, is_listed, climbed)
      invariant if climbed.is_empty() {
        at == start
      } else {
        climbed[0] == start and next[climbed[climbed.size - 1]]?.node == at
      }

      decreases heights[at]

      climbed.push(at)
      at = next[at]?.node else break
    }

    while climbed.pop() is some(node) {
      invariant lists_parents_first(next, is_listed, nodes, positions)
      invariant is_climb(next, heights, is_listed, climbed)
      invariant if climbed.last() is some(top) and next[top] is some(hop) { is_listed[hop.node] }
      invariant every earlier in 0..start { is_listed[earlier] }
      invariant is_listed[start] or climbed.first() == start
      decreases climbed.size

      spec positions = positions.with_item_at(node, nodes.size)
      nodes.push(u32(node))
      is_listed[node] = true
    }
  }

  Order { nodes, positions: proof_only(positions) }
}

fn measure(edges: [Edge], next: [Hop?], order: Order) -> List<Length> {
  proved require is_parents_first(next, order), are_edges_within(next, edges.size)
  claim counts_hops(next, result), adds_costs(edges, next, result)
  claim every length in result {
    length.hops < next.size and length.cost <= length.hops * max_cost
  }

  claim never panics

  var lengths = List.filled(next.size, Length { hops: 0, cost: 0 })
  for at, node in order.nodes {
    invariant every other in 0..next.size {
      if next[other] is some(hop) {
        if order.positions[other] < at {
          hop.edge < edges.size
            and lengths[other].hops == lengths[hop.node].hops + 1
            and lengths[other].cost == lengths[hop.node].cost + edges[hop.edge].cost
        }
      } else {
        lengths[other].hops == 0 and lengths[other].cost == 0
      }
    }

    invariant every other, length in lengths {
      length.hops <= order.positions[other] and length.cost <= length.hops * max_cost
    }

    hop = next[node] else continue
    rest = lengths[hop.node]
    lengths[node] = Length { hops: rest.hops + 1, cost: rest.cost + edges[hop.edge].cost }
  }

  lengths
}

// Sizes each span, and packs it beside its siblings. Each `first` counts from its parent's.
fn pack_spans(next: [Hop?], order: Order) -> List<Span> {
  proved require is_parents_first(next, order)
  claim spans_pack(next, result)
  claim never panics

  var spans = List.filled(next.size, Span { first: 0, size: 1 }), total: Size = 0

  // No size overflows, since each node is counted in the total or in one span that isn't packed.
  spec var unpacked: [Int] = List.filled(next.size, 1)
  for at, node in reverse order.nodes {
    invariant unpacked.size == next.size and unpacked.sum() + total == next.size
    invariant every other in 0..next.size {
      unpacked[other] == if order.positions[other] < at { spans[other].size } else { 0 }
    }

    invariant spans.size == next.size and every span in spans { span.size > 0 }
    invariant every done in 0..next.size {
      if order.positions[done] >= at {
        if next[done] is some(hop) {
          spans[done].first > 0 and end_of(spans[done]) <= spans[hop.node].size
        } else {
          end_of(spans[done]) <= total
        }
      }
    }

    invariant every one in 0..next.size {
      every other in 0..next.size {
        if order.positions[one] >= at
            and order.positions[other] >= at
            and are_siblings(next, one, other) {
          are_apart(spans[one], spans[other])
        }
      }
    }

    size = spans[node].size
    spec unpacked = unpacked.with_item_at(node, 0)
    if next[node] is some(hop) {
      spec unpacked = unpacked.with_item_at(hop.node, unpacked[hop.node] + size)
      spans[node].first = spans[hop.node].size
      spans[hop.node].size += size
    } else {
      spans[node].first = total
      total += size
    }
  }

  spans
}

// Makes each `first` count from 0.
fn place_spans(next: [Hop?], order: Order, packed: [Span]) -> List<Span> {
  proved require is_parents_first(next, order), spans_pack(next, packed)
  claim spans_nest(next, result)
  claim every span in result { end_of(span) <= next.size }
  claim never panics

  var spans = copy packed
  for at, node in order.nodes {
    invariant every other in 0..next.size {
      if order.positions[other] < at { end_of(spans[other]) <= next.size }
    }

    invariant every other in 0..next.size {
      spans[other].size == packed[other].size
        and spans[other].first
          == packed[other].first
            + if order.positions[other] < at and next[other] is some(hop) {
              spans[hop.node].first
            } else {
              0
            }
    }

    if next[node] is some(hop) { spans[node].first += spans[hop.node].first }
  }

  spans
}

// Whether node is on the path that starts at from, counting both ends. It takes constant time.
pub fn Tree.passes(self, from: Size, node: Size) -> Bool {
  claim result == @reaches(from, node)

  span = @spans[node]
  own = @spans[from].first
  proof spans_tell_paths(self, from, node)
  span.first <= own < span.first + span.size
}

// How many nodes' paths pass this node, counting its own. It takes constant time.
pub fn Tree.traffic(self, node: Size) -> Size {
  claim result == range_list(0, @next.size).count(from => @reaches(from, node))

  size = @spans[node].size
  proof span_counts_paths(self, node)
  size
}

// Whether the path that starts at from runs into the failure. It takes constant time.
pub fn Tree.meets(self, edges: [Edge], from: Size, failure: Failure) -> Bool {
  claim if @follows(edges) { result == runs_into(from, @route(from), failure) }

  match failure {
    :node(node) => {
      proof route_visits(self, from, node)
      @passes(from, node)
    }
    :edge(edge) => {
      proof route_takes(self, edges, from, edge)
      @leaves(from, edges[edge].a, edge) or @leaves(from, edges[edge].b, edge)
    }
  }
}

// Whether the path that starts at from leaves this node by this edge.
fn Tree.leaves(self, from: Size, node: Size, edge: Size) -> Bool {
  @next[node]?.edge == edge and @passes(from, node)
}

pub fn Tree.path(self, from: Size) -> List<Hop> {
  claim result == @route(from)
  claim terminates

  var hops = List<Hop>(), at = from
  while @next[at] is some(hop) {
    decreases @depth(at)

    hops.push(hop)
    at = hop.node
  }

  hops
}

// Gives each hop that has edge e the edge `numbers[e]`.
pub fn Tree.renumber(edit self, numbers: [Size]) {
  proved require are_edges_within(@next, numbers.size)
  claim @is_renumbered(old self, numbers)
  claim never panics

  for node in 0..@next.size {
    if edit @next[node] is some(hop) { hop.edge = numbers[hop.edge] }
  }
}

// The claims above are written in terms of these definitions, which are never compiled.

pub spec fn Tree.step(self, from: Int) -> Hop? {
  if 0 <= from < @next.size { @next[from] } else { none }
}

pub spec fn Tree.depth(self, from: Int) -> Int {
  if 0 <= from < @lengths.size { @lengths[from].hops } else { 0 }
}

// The hops that you take by following the next hops until there are none.
pub spec fn Tree.route(self, from: Int) -> [Hop] {
  decreases @depth(from)

  hop = @step(from) else return []
  [hop] + @route(hop.node)
}

pub spec fn Tree.reaches(self, from: Int, node: Int) -> Bool {
  decreases @depth(from)

  from == node or (@step(from) is some(hop) and @reaches(hop.node, node))
}

// Whether the path that starts at from leaves this node by this edge.
pub spec fn Tree.exits(self, from: Int, node: Int, edge: Int) -> Bool {
  @step(node) is some(hop) and hop.edge == edge and @reaches(from, node)
}

// Whether each next hop crosses a real edge.
pub spec fn Tree.follows(self, edges: [Edge]) -> Bool {
  every node in 0..@next.size {
    if @next[node] is some(hop) { crosses(edges, node, hop) }
  }
}

// Whether it's the same tree as before, now that edge e has the number `numbers[e]`.
pub spec fn Tree.is_renumbered(self, before: Tree, numbers: [Size]) -> Bool {
  @lengths == before.lengths and @next.size == before.next.size and every node in 0..@next.size {
    if before.next[node] is some(was) {
      @next[node] is some(hop) and hop.node == was.node and numbers.get(was.edge) == hop.edge
    } else {
      @next[node] is none
    }
  }
}

spec fn counts_hops(next: [Hop?], lengths: [Length]) -> Bool {
  lengths.size == next.size and every node in 0..next.size {
    if next[node] is some(hop) {
      hop.node < next.size and lengths[node].hops == lengths[hop.node].hops + 1
    } else {
      lengths[node].hops == 0
    }
  }
}

pub spec fn adds_costs(edges: [Edge], next: [Hop?], lengths: [Length]) -> Bool {
  lengths.size == next.size and every node in 0..next.size {
    if next[node] is some(hop) {
      hop.node < next.size
        and hop.edge < edges.size
        and lengths[node].cost == lengths[hop.node].cost + edges[hop.edge].cost
    } else {
      lengths[node].cost == 0
    }
  }
}

// Whether every hop leads to a lower node, so that the hops can't loop.
pub spec fn descends(next: [Hop?], heights: [Int]) -> Bool {
  next.size <= max_count and heights.size == next.size and every node in 0..next.size {
    heights[node] >= 0
      and if next[node] is some(hop) { hop.node < next.size and heights[hop.node] < heights[node] }
  }
}

pub spec fn are_edges_within(next: [Hop?], edge_count: Int) -> Bool {
  every node in 0..next.size {
    if next[node] is some(hop) { hop.edge < edge_count }
  }
}

pub spec fn is_parents_first(next: [Hop?], order: Order) -> Bool {
  order.nodes.size == next.size <= max_count
    and order.positions.size == next.size
    and (every at, node in order.nodes { node < next.size and order.positions[node] == at })
    and every node, at in order.positions {
      0 <= at < next.size
        and order.nodes[at] == node
        and if next[node] is some(hop) { hop.node < next.size and order.positions[hop.node] < at }
    }
}
