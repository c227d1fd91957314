// Each node's list of primary hops, among which a router may share its traffic.
//
// An edge that costs 0 is on a cheapest path in both directions, so a packet could cross it back
// and forth forever. A hop is therefore only listed if it leads to a node that's nearer the root:
// by cost, then by the hops on its primary path, and then by its number. So each edge is in at most
// one node's list, and one sort puts all the lists in order.
part proofs/sharing

import ./network { Edge, Hop, crosses, max_count }
import ./tree { Tree }

// A hop in the list of the node `from`. `hops_left` is how many its next node's primary path has.
data Entry { from: u32, hops_left: u32, node: u32, edge: u32 }

// The lists are stored end to end. Each runs from its node's start to that of the following node.
pub type HopLists { entries: List<Entry>, starts: List<u32> }
  claim are_starts_of(@entries, @starts)

pub fn HopLists.new(primary: Tree, edges: [Edge]) -> HopLists {
  proved require edges.size <= max_count, every edge in edges { edge.is_within(primary.next.size) }
  claim result.are_for(primary, edges)
  claim never panics
  claim terminates

  var entries = List<Entry>()
  for number, edge in edges {
    invariant entries.size <= number and are_entries_of(primary, edges, number, entries)

    if entry_of(primary, edge, number) is some(entry) { entries.push(entry) }
  }

  entries.sort_with(comes_before)
  starts = starts_of(entries, primary.next.size)
  HopLists { entries, starts }
}

// The hop over this edge toward its nearer end, if that's on a cheapest path.
fn entry_of(primary: Tree, edge: Edge, number: Size) -> Entry? {
  proved require edge.is_within(primary.next.size), number < max_count

  (from, to) = if is_nearer(primary, edge.a, edge.b) { (edge.b, edge.a) } else { (edge.a, edge.b) }

  // A self-loop gets no nearer, though one that costs 0 would pass the next test.
  if from == to { return none }

  // The path over this edge is dearer than the node's cheapest.
  rest = primary.lengths[to]
  if primary.lengths[from].cost != rest.cost + edge.cost { return none }

  // Neither the root nor an unconnected node lists a hop. Unconnected nodes all have a length of 0,
  // so an edge between them that costs 0 has passed the last test.
  if primary.next[from] is none { return none }
  Entry { from: u32(from), hops_left: u32(rest.hops), node: u32(to), edge: u32(number) }
}

fn is_nearer(primary: Tree, one: Size, other: Size) -> Bool {
  (primary.lengths[one].cost, primary.lengths[one].hops, one)
    < (primary.lengths[other].cost, primary.lengths[other].hops, other)
}

fn comes_before(one: Entry, other: Entry) -> Bool {
  (one.from, one.hops_left, one.node, one.edge)
    < (other.from, other.hops_left, other.node, other.edge)
}

fn starts_of(entries: [Entry], node_count: Size) -> List<u32> {
  proved require entries.size <= max_count, node_count <= max_count, entries.sorted(comes_before)
  claim result.size == node_count + 1, are_starts_of(entries, result)
  claim never panics
  claim terminates

  var starts = List.filled(node_count + 1, u32(0)), at: Size = 0
  for node in 0..node_count {
    invariant starts.size == node_count + 1 and at == starts[node]

    while at < entries.size and entries[at].from == node {
      decreases entries.size - at

      at += 1
    }

    starts[node + 1] = u32(at)
  }

  starts
}

pub fn HopLists.at(self, node: Size) -> List<Hop> {
  proved require node < @node_count()
  claim result == @list(node)
  claim never panics
  claim terminates

  @entries[@starts[node]..@starts[node + 1]].map(entry => Hop {
    node: entry.node,
    edge: entry.edge,
  })
}

// The claims above are written in terms of these definitions, which are never compiled.

pub spec fn HopLists.node_count(self) -> Int { @starts.size - 1 }

pub spec fn HopLists.list(self, node: Size) -> [Hop] {
  require node < @node_count()

  @entries[@starts[node]..@starts[node + 1]].map(entry => Hop {
    node: entry.node,
    edge: entry.edge,
  })
}

pub spec fn HopLists.are_for(self, primary: Tree, edges: [Edge]) -> Bool {
  opaque

  @node_count() == primary.next.size
    and are_entries_of(primary, edges, edges.size, @entries)
    and @entries.sorted(comes_before)
}

// Whether these are all the hops that the node should list, each once, in the order of a tie.
pub spec fn is_hop_list_of(primary: Tree, edges: [Edge], node: Int, hops: [Hop]) -> Bool {
  (every hop in hops { belongs(primary, edges, node, hop) })
    and (every hop: Hop {
      if belongs(primary, edges, node, hop) { hops.has(hop) }
    })
    and every later in 0..hops.size {
      every at in 0..later { goes_before(primary, hops[at], hops[later]) }
    }
}

pub spec fn belongs(primary: Tree, edges: [Edge], from: Int, hop: Hop) -> Bool {
  primary.step(from) is not none
    and hop.node < primary.next.size
    and crosses(edges, from, hop)
    and primary.lengths[from].cost == primary.lengths[hop.node].cost + edges[hop.edge].cost
    and (edges[hop.edge].cost > 0
      or (primary.depth(hop.node), Int(hop.node)) < (primary.depth(from), from))
}

pub spec fn goes_before(primary: Tree, one: Hop, other: Hop) -> Bool {
  (primary.depth(one.node), one.node, one.edge)
    < (primary.depth(other.node), other.node, other.edge)
}
