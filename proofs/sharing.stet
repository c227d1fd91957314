// Why each node's run of the sorted entries is its list.
part of sharing

// Whether these are the entries for the first `count` edges, each just once.
spec fn are_entries_of(primary: Tree, edges: [Edge], count: Int, entries: [Entry]) -> Bool {
  count <= edges.size <= max_count
    and (every edge in edges { edge.is_within(primary.next.size) })
    and (every entry in entries {
      entry.edge < count and entry_of(primary, edges[entry.edge], entry.edge) == entry
    })
    and (every number in 0..count {
      if entry_of(primary, edges[number], number) is some(entry) { entries.has(entry) }
    })
    and entries.all_distinct(entry => entry.edge)
}

spec fn are_starts_of(entries: [Entry], starts: [u32]) -> Bool {
  every node, start in starts { is_start_of(entries, node, start) }
}

spec fn is_start_of(entries: [Entry], node: Int, start: Int) -> Bool {
  start <= entries.size and every at, entry in entries { (at < start) == (entry.from < node) }
}

pub proof fn lists_are_right(lists: HopLists, primary: Tree, edges: [Edge], node: Size) {
  require lists.are_for(primary, edges), node < primary.next.size
  claim node < lists.node_count() and is_hop_list_of(primary, edges, node, lists.list(node))

  hops = lists.list(node)
  prove every at in 0..hops.size { belongs(primary, edges, node, hops[at]) } by {
    listed_hop_belongs(lists, primary, edges, node, at)
  }

  prove every later in 0..hops.size {
    every at in 0..later { goes_before(primary, hops[at], hops[later]) }
  } by {
    // Both entries are this node's, so they're sorted as their hops should be.
    listed_hop_belongs(lists, primary, edges, node, at)
    listed_hop_belongs(lists, primary, edges, node, later)  // The same goes for the later one.
  }
}

spec fn is_entry_for(primary: Tree, entry: Entry, from: Size, hop: Hop) -> Bool {
  entry.from == from
    and entry.hops_left == primary.depth(hop.node)
    and entry.node == hop.node
    and entry.edge == hop.edge
}

proof fn listed_hop_belongs(lists: HopLists, primary: Tree, edges: [Edge], node: Size, at: Size) {
  require lists.are_for(primary, edges), node < lists.node_count(), at < lists.list(node).size
  claim lists.starts[node] + at < lists.entries.size
  claim is_entry_for(primary, lists.entries[lists.starts[node] + at], node, lists.list(node)[at])
  claim belongs(primary, edges, node, lists.list(node)[at])

  prove lists.starts[node] + at < lists.starts[node + 1]
}
