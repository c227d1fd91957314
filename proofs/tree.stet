// Why a tree's spans and lengths tell the truth about its paths.
part of tree

// Like is_parents_first, for the nodes that are listed so far.
spec fn lists_parents_first(
  next: [Hop?],
  is_listed: [Bool],
  nodes: [u32],
  positions: [Int],
) -> Bool {
  is_listed.size == next.size
    and positions.size == next.size
    and nodes.size == is_listed.count(flag => flag)
    and (every at, node in nodes {
      node < next.size and is_listed[node] and positions[node] == at
    })
    and every node, at in positions {
      if is_listed[node] {
        0 <= at < nodes.size
          and nodes[at] == node
          and if next[node] is some(hop) {
            hop.node < next.size and is_listed[hop.node] and positions[hop.node] < at
          }
      }
    }
}

// Whether each of these nodes leads to the next one, and none is listed yet.
spec fn is_climb(next: [Hop?], heights: [Int], is_listed: [Bool], nodes: [Size]) -> Bool {
  heights.size == next.size == is_listed.size
    and (every node in nodes { node < next.size and not is_listed[node] })
    and (every at in 1..nodes.size { next[nodes[at - 1]]?.node == nodes[at] })
    and every later in 0..nodes.size {
      every at in 0..later { heights[nodes[later]] < heights[nodes[at]] }
    }
}

spec fn end_of(span: Span) -> Int { span.first + span.size }

spec fn are_apart(one: Span, other: Span) -> Bool {
  end_of(one) <= other.first or end_of(other) <= one.first
}

// The nodes that have no next hop count as siblings too.
spec fn are_siblings(next: [Hop?], one: Int, other: Int) -> Bool {
  0 <= one < next.size
    and 0 <= other < next.size
    and one != other
    and next[one]?.node == next[other]?.node
}

spec fn siblings_are_apart(next: [Hop?], spans: [Span]) -> Bool {
  spans.size == next.size and every one in 0..next.size {
    every other in 0..next.size {
      if are_siblings(next, one, other) { are_apart(spans[one], spans[other]) }
    }
  }
}

// Each span fits inside its parent's, if it's counted from the start of that.
spec fn spans_pack(next: [Hop?], spans: [Span]) -> Bool {
  siblings_are_apart(next, spans) and every node in 0..next.size {
    spans[node].size > 0
      and if next[node] is some(hop) {
        hop.node < next.size
          and spans[node].first > 0
          and end_of(spans[node]) <= spans[hop.node].size
      } else {
        end_of(spans[node]) <= next.size
      }
  }
}

// Each span lies inside its parent's, after the parent's own number.
spec fn spans_nest(next: [Hop?], spans: [Span]) -> Bool {
  siblings_are_apart(next, spans) and every node in 0..next.size {
    spans[node].size > 0
      and if next[node] is some(hop) {
        hop.node < next.size
          and spans[node].first > spans[hop.node].first
          and end_of(spans[node]) <= end_of(spans[hop.node])
      }
  }
}

proof fn spans_tell_paths(tree: Tree, from: Int, node: Int) {
  require 0 <= from < tree.next.size, 0 <= node < tree.next.size
  claim tree.reaches(from, node)
    == (tree.spans[node].first <= tree.spans[from].first < end_of(tree.spans[node]))

  spans_grow_along_paths(tree, from, node)
  unrelated_spans_are_apart(tree, from, node)
}

proof fn spans_grow_along_paths(tree: Tree, from: Int, node: Int) {
  require 0 <= from < tree.next.size, 0 <= node < tree.next.size
  claim if tree.reaches(from, node) and from != node {
    tree.spans[node].first < tree.spans[from].first
      and end_of(tree.spans[from]) <= end_of(tree.spans[node])
  }

  decreases tree.depth(from)

  if tree.step(from) is some(hop) { spans_grow_along_paths(tree, hop.node, node) }
}

pub proof fn reach_is_transitive(tree: Tree, from: Int, middle: Int, to: Int) {
  claim if tree.reaches(from, middle) and tree.reaches(middle, to) { tree.reaches(from, to) }
  decreases tree.depth(from)

  if tree.step(from) is some(hop) { reach_is_transitive(tree, hop.node, middle, to) }
}

pub proof fn reached_nodes_are_in_line(tree: Tree, from: Int, one: Int, other: Int) {
  claim if tree.reaches(from, one) and tree.reaches(from, other) {
    tree.reaches(one, other) or tree.reaches(other, one)
  }

  decreases tree.depth(from)

  if tree.step(from) is some(hop) { reached_nodes_are_in_line(tree, hop.node, one, other) }
}

pub proof fn depth_falls_along_paths(tree: Tree, from: Int, node: Int) {
  claim if tree.reaches(from, node) and from != node { tree.depth(node) < tree.depth(from) }
  decreases tree.depth(from)

  if tree.step(from) is some(hop) { depth_falls_along_paths(tree, hop.node, node) }
}

// The deeper node climbs, until the two are siblings.
proof fn unrelated_spans_are_apart(tree: Tree, one: Int, other: Int) {
  require 0 <= one < tree.next.size, 0 <= other < tree.next.size
  claim tree.reaches(one, other)
    or tree.reaches(other, one)
    or are_apart(tree.spans[one], tree.spans[other])
  decreases tree.depth(one) + tree.depth(other)

  if tree.depth(one) >= tree.depth(other) {
    if tree.step(one) is some(hop) {
      unrelated_spans_are_apart(tree, hop.node, other)
      if tree.step(other) is some(other_hop) {
        depth_falls_along_paths(tree, other_hop.node, hop.node)
      }
    }
  } else if tree.step(other) is some(hop) {
    unrelated_spans_are_apart(tree, one, hop.node)
    depth_falls_along_paths(tree, one, hop.node)
  }
}

// How many nodes have their own numbers in this range.
spec fn numbered_within(tree: Tree, low: Int, high: Int) -> Int {
  range_list(0, tree.spans.size).count(node => low <= number_of(tree, node) < high)
}

spec fn number_of(tree: Tree, node: Int) -> Int { tree.spans.get(node)?.first else -1 }

proof fn numbers_are_distinct(tree: Tree, one: Int, other: Int) {
  require 0 <= one < tree.next.size, 0 <= other < tree.next.size, one != other
  claim number_of(tree, one) != number_of(tree, other)

  spans_tell_paths(tree, one, other)
}

proof fn range_holds_no_more_than_its_size(tree: Tree, low: Int, high: Int) {
  require low <= high
  claim numbered_within(tree, low, high) <= high - low

  within = range_list(0, tree.spans.size).filter(node => low <= number_of(tree, node) < high)
  prove every one in 0..tree.next.size {
    every other in 0..one { number_of(tree, one) != number_of(tree, other) }
  } by {
    numbers_are_distinct(tree, one, other)
  }

  pigeonhole_in_range(within, node => number_of(tree, node), low, high)
}

// There are as many numbers as nodes, so every number in a span is some node's own.
proof fn span_counts_paths(tree: Tree, node: Int) {
  require 0 <= node < tree.next.size
  claim tree.spans[node].size
    == range_list(0, tree.next.size).count(from => tree.reaches(from, node))

  (low, high, count) = (Int(tree.spans[node].first), end_of(tree.spans[node]), tree.next.size)
  range_holds_no_more_than_its_size(tree, 0, low)
  range_holds_no_more_than_its_size(tree, low, high)
  range_holds_no_more_than_its_size(tree, high, count)
  prove numbered_within(tree, 0, low)
      + numbered_within(tree, low, high)
      + numbered_within(tree, high, count)
    == count
  prove every from in 0..count {
    tree.reaches(from, node) == (low <= number_of(tree, from) < high)
  } by {
    spans_tell_paths(tree, from, node)
  }

  count_same(
    range_list(0, count),
    from => tree.reaches(from, node),
    from => low <= number_of(tree, from) < high,
  )
}

pub proof fn route_visits(tree: Tree, from: Int, node: Int) {
  claim visits(from, tree.route(from), node) == tree.reaches(from, node)
  decreases tree.depth(from)

  if tree.step(from) is some(hop) { route_visits(tree, hop.node, node) }
}

// A path that takes an edge leaves one of that edge's ends by it.
pub proof fn route_takes(tree: Tree, edges: [Edge], from: Int, edge: Int) {
  claim if tree.follows(edges) {
    takes(tree.route(from), edge)
      == (0 <= edge < edges.size
        and (tree.exits(from, edges[edge].a, edge) or tree.exits(from, edges[edge].b, edge)))
  }

  decreases tree.depth(from)

  if tree.step(from) is some(hop) { route_takes(tree, edges, hop.node, edge) }
}

pub proof fn route_is_loop_free(tree: Tree, from: Int) {
  claim is_loop_free(from, tree.route(from))
  decreases tree.depth(from)

  if tree.step(from) is some(hop) {
    route_is_loop_free(tree, hop.node)
    route_visits(tree, hop.node, from)
    depth_falls_along_paths(tree, hop.node, from)
  }
}

pub proof fn route_is_measured(tree: Tree, edges: [Edge], from: Int) {
  require 0 <= from < tree.next.size, adds_costs(edges, tree.next, tree.lengths)
  claim tree.lengths[from].hops == tree.route(from).size
  claim tree.lengths[from].cost == cost_of(edges, tree.route(from))
  decreases tree.depth(from)

  if tree.step(from) is some(hop) { route_is_measured(tree, edges, hop.node) }
}
