// Each node's list of primary hops, among which a router may share its traffic.
//
// An edge that costs 0 is on a cheapest path in both directions, so a packet could cross it back
// and forth forever. A hop is therefore only listed if it leads to a node that's nearer the root:
// by cost, then by the hops on its primary path, and then by its number.
import ./network { Edge, Hop }
import ./tree { Tree }

// A hop in the list of the node `from`. `hops_left` is how many its next node's primary path has.
data Entry { from: u32, hops_left: u32, node: u32, edge: u32 }

// The lists are stored end to end. Each runs from its node's start to that of the following node.
pub type HopLists { entries: List<Entry>, starts: List<u32> }

pub fn HopLists.new(primary: Tree, edges: [Edge]) -> HopLists {
  var entries = List<Entry>()
  for number, edge in edges {
    if entry_of(primary, edge, number) is some(entry) { entries.push(entry) }
  }

  entries.sort_with(comes_before)
  starts = starts_of(entries, primary.next.size)
  HopLists { entries, starts }
}

// The hop over this edge toward its nearer end, if that's on a cheapest path.
fn entry_of(primary: Tree, edge: Edge, number: Size) -> Entry? {
  (from, to) = if is_nearer(primary, edge.a, edge.b) { (edge.b, edge.a) } else { (edge.a, edge.b) }
  rest = primary.lengths[to]
  if from == to or primary.lengths[from].cost != rest.cost + edge.cost { return none }
  if primary.next[from] is none { return none }
  Entry { from: u32(from), hops_left: u32(rest.hops), node: u32(to), edge: u32(number) }
}

fn is_nearer(primary: Tree, one: Size, other: Size) -> Bool {
  (primary.lengths[one].cost, primary.lengths[one].hops, one)
    < (primary.lengths[other].cost, primary.lengths[other].hops, other)
}

fn comes_before(one: Entry, other: Entry) -> Bool {
  (one.from, one.hops_left, one.node, one.edge)
    < (other.from, other.hops_left, other.node, other.edge)
}

fn starts_of(entries: [Entry], node_count: Size) -> List<u32> {
  var starts = List.filled(node_count + 1, u32(0)), at: Size = 0
  for node in 0..node_count {
    while at < entries.size and entries[at].from == node { at += 1 }
    starts[node + 1] = u32(at)
  }

  starts
}

pub fn HopLists.at(self, node: Size) -> List<Hop> {
  @entries[@starts[node]..@starts[node + 1]].map(entry => Hop {
    node: entry.node,
    edge: entry.edge,
  })
}
