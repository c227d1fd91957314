// What's promised to a caller that passes on numbers from outside: no call panics. This file is
// only here for its proof, and the package's users can't import it.
//
// A call's own claims start once its arguments have their types, so they can't see a panic in the
// caller that passes them. This is such a caller, in a module of its own.
import ../redblue { Color, Edge, Failure, Trees }

// A program that checks numbers from outside as the README says never panics, whatever they are,
// and gets its answers whenever they name things in a valid network.
pub fn ask_about_any_numbers(
  node_count: Int,
  edges: [Edge],
  root: Int,
  node: Int,
  color: Color,
  is_node_failure: Bool,
  failed: Int,
) -> Bool {
  claim never panics
  claim result
    == (node_count <= 1 << 30
      and edges.size <= 1 << 30
      and 0 <= root < node_count
      and edges.all(edge => 0 <= edge.a < node_count and 0 <= edge.b < node_count)
      and 0 <= node < node_count
      and 0 <= failed < if is_node_failure { node_count } else { edges.size })

  trees = Trees.new(node_count, edges, root) catch _ { return false }
  failure: Failure = if is_node_failure { :node(failed) } else { :edge(failed) }
  if not trees.has(:node(node)) or not trees.has(failure) { return false }

  _ = (trees.is_connected(node), trees.shortest_cost(node))
  _ = (trees.next_hop(node, color), trees.path(node, color), trees.length(node, color))
  _ = (trees.survives(node, color, failure), trees.survivors(node, failure))
  _ = trees.detour(node, failure)
  _ = (trees.primary_hop(node), trees.primary_path(node), trees.primary_length(node))
  _ = trees.primary_hops(node)
  _ = (trees.repair(node), trees.trip(node, failure), trees.impact(failure))
  true
}
