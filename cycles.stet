// The cycle that each edge closes with the tree of shortest paths. Ears are cut from these cycles.
import ./network { Edge }
import ./tree { Tree }

// Follows an edge that isn't in the tree, and the shortest paths from its ends until they meet. The
// cost is that of the edge and of both paths, all the way to the root.
pub data Cycle { cost: Int, edge: Size }

// Ties go to the earlier edge, so that the trees depend on nothing but the input.
pub fn is_cheaper(one: Cycle, other: Cycle) -> Bool {
  (one.cost, one.edge) < (other.cost, other.edge)
}

// A cycle's top is its node that's nearest the root. This lists each cycle under the one or two of
// its nodes whose next hop is the top.
pub fn cycles_below_tops(shortest: Tree, edges: [Edge], root: Size) -> List<List<Cycle>> {
  jumps = jump_pointers(shortest)
  var cycles = List.filled(shortest.next.size, List<Cycle>())
  for index, edge in edges {
    is_in_tree = shortest.next[edge.a]?.edge == index or shortest.next[edge.b]?.edge == index
    if is_in_tree or not shortest.passes(edge.a, root) { continue }
    cost = shortest.lengths[edge.a].cost + edge.cost + shortest.lengths[edge.b].cost
    for (from, other) in [(edge.a, edge.b), (edge.b, edge.a)] {
      if last_before_meeting(shortest, jumps, from, other) is some(node) {
        cycles[node].push(Cycle { cost, edge: index })
      }
    }
  }

  cycles
}

// The last node on from's path that isn't on other's, if there is one.
fn last_before_meeting(tree: Tree, jumps: [Size], from: Size, other: Size) -> Size? {
  if tree.passes(other, from) { return none }
  var at = from
  while tree.next[at] is some(hop) and not tree.passes(other, hop.node) {
    at = if tree.passes(other, jumps[at]) { hop.node } else { jumps[at] }
  }

  at
}

// Gives each node a shortcut along its path, such that a search of the path takes logarithmic time.
// These are Myers's skew-binary jump pointers: two jumps of the same length merge into one.
fn jump_pointers(tree: Tree) -> List<Size> {
  var jumps = List<Size>.filled_by(tree.next.size, node => node)
  for node in tree.parents_first().nodes {
    parent = tree.next[node]?.node else continue
    near = jumps[parent]
    far = jumps[near]
    first_length = tree.lengths[parent].hops - tree.lengths[near].hops
    second_length = tree.lengths[near].hops - tree.lengths[far].hops
    jumps[node] = if first_length == second_length { far } else { parent }
  }

  jumps
}
