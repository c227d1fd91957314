// The edges at each node, as the graph package stores them.
import graph
import ./network { Edge, Hop, crosses, max_count }

pub fn links_of(node_count: Size, edges: [Edge]) -> graph.Network {
  proved require node_count <= max_count, edges.size <= max_count
  proved require every edge in edges { edge.is_within(node_count) }
  claim result.graph.node_count == node_count, are_links_of(result, edges)
  claim never panics
  claim terminates

  pairs = edges.map(edge => (edge.a, edge.b))
  links =
    graph.Network.undirected(node_count, pairs) else panic("the sizes and the edges were checked")
  prove every node in 0..node_count {
    every at in links.graph.first_edge(node)..links.graph.first_edge(node + 1) {
      links.successors(node)[at - links.graph.first_edge(node)] == links.graph.targets[at]
    }
  }

  links
}

// A search jumps about among the edges, so it reads their costs from this compact copy, more of
// which stays in the processor's cache. That saves a few percent of its time at most.
pub fn edge_costs_of(edges: [Edge]) -> List<u32> { edges.map(edge => edge.cost) }

// Whether each node's links are all the edges that touch it, and no others.
pub spec fn are_links_of(links: graph.Network, edges: [Edge]) -> Bool {
  links.edge_count == edges.size <= max_count
    and links.graph.node_count <= max_count
    and (every node in 0..links.graph.node_count {
      links.out_edges(node).size == links.successors(node).size
        and every at, neighbor in links.successors(node) {
          crosses(edges, node, Hop { node: neighbor, edge: links.out_edges(node)[at] })
        }
    })
    and every index, edge in edges {
      edge.is_within(links.graph.node_count)
        and has_link(links, edge.a, edge.b, index)
        and has_link(links, edge.b, edge.a, index)
    }
}

spec fn has_link(links: graph.Network, from: Int, to: Int, edge: Int) -> Bool {
  0 <= from < links.graph.node_count and any at in 0..links.successors(from).size {
    links.successors(from)[at] == to and links.out_edges(from).get(at) == edge
  }
}
