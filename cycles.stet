// The cycle that each edge closes with the tree of shortest paths. Ears are cut from these cycles.
part proofs/cycles

import ./network { Edge }
import ./shortest { is_attached, route_reaches_root, spans_network }
import ./tree { Tree, reach_is_transitive, depth_falls_along_paths }

// Follows an edge that isn't in the tree, and the shortest paths from its ends until they meet. The
// cost is that of the edge and of both paths, all the way to the root.
pub data Cycle { cost: Int, edge: Size }

// Ties go to the edge that's earlier in the sorted form, which is the same for every router.
pub fn is_cheaper(one: Cycle, other: Cycle) -> Bool {
  (one.cost, one.edge) < (other.cost, other.edge)
}

// A cycle's top is its node that's nearest the root. This lists each cycle under the one or two of
// its nodes whose next hop is the top.
pub fn cycles_below_tops(shortest: Tree, edges: [Edge], root: Size) -> List<List<Cycle>> {
  proved require spans_network(shortest, edges, root)
  claim result.size == shortest.next.size
  claim are_cycles(shortest, edges, result), lists_cycles(shortest, edges, root, result, edges.size)
  claim never panics
  claim terminates

  jumps = jump_pointers(shortest)
  var cycles = List.filled(shortest.next.size, List<Cycle>())
  for index, edge in edges {
    invariant are_cycles(shortest, edges, cycles)
    invariant lists_cycles(shortest, edges, root, cycles, index)

    proof if is_attached(shortest, root, edge.a) {
      route_reaches_root(shortest, edges, root, edge.a)
    }

    if is_in_tree(shortest, edge, index) or not shortest.passes(edge.a, root) { continue }
    cost = shortest.lengths[edge.a].cost + edge.cost + shortest.lengths[edge.b].cost
    list_below_top(shortest, jumps, edit cycles, Cycle { cost, edge: index }, edge.a, edge.b)
    list_below_top(shortest, jumps, edit cycles, Cycle { cost, edge: index }, edge.b, edge.a)
  }

  cycles
}

fn is_in_tree(tree: Tree, edge: Edge, index: Size) -> Bool {
  tree.next[edge.a]?.edge == index or tree.next[edge.b]?.edge == index
}

// Lists the cycle on the side where its edge ends at from, unless from is the top itself.
fn list_below_top(
  tree: Tree,
  jumps: [Size],
  edit cycles: [List<Cycle>],
  cycle: Cycle,
  from: Size,
  other: Size,
) {
  proved require are_jumps(tree, jumps), cycles.size == tree.next.size
  proved require from < tree.next.size, other < tree.next.size
  claim every node in 0..cycles.size {
    every listed: Cycle {
      cycles[node].has(listed)
        == ((old cycles)[node].has(listed)
          or (listed == cycle
            and not tree.reaches(other, from)
            and node == below_top(tree, from, other)))
    }
  }

  claim never panics
  claim terminates

  if last_before_meeting(tree, jumps, from, other) is some(node) { cycles[node].push(cycle) }
}

// The last node on from's path that isn't on other's, if there is one.
fn last_before_meeting(tree: Tree, jumps: [Size], from: Size, other: Size) -> Size? {
  proved require are_jumps(tree, jumps), from < tree.next.size, other < tree.next.size
  claim (result is none) == tree.reaches(other, from)
  claim if result is some(node) {
    node == below_top(tree, from, other) and node < tree.next.size
  }

  claim never panics
  claim terminates

  if tree.passes(other, from) { return none }
  var at = from
  while tree.next[at] is some(hop) and not tree.passes(other, hop.node) {
    invariant at < tree.next.size and below_top(tree, at, other) == below_top(tree, from, other)
    decreases tree.depth(at)

    proof depth_falls_along_paths(tree, at, jumps[at])
    proof skipping_keeps_below_top(tree, at, jumps[at], other)
    at = if tree.passes(other, jumps[at]) { hop.node } else { jumps[at] }
  }

  at
}

// Gives each node a shortcut along its path, such that a search of the path takes logarithmic time.
// These are Myers's skew-binary jump pointers: two jumps of the same length merge into one.
fn jump_pointers(tree: Tree) -> List<Size> {
  claim are_jumps(tree, result)
  claim never panics
  claim terminates

  var jumps = List<Size>.filled_by(tree.next.size, node => node)
  order = tree.parents_first()
  for at, node in order.nodes {
    invariant jumps.size == tree.next.size and every other, jump in jumps {
      jump < jumps.size
        and tree.reaches(other, jump)
        and if order.positions[other] < at and tree.next[other] is not none { jump != other }
    }

    parent = tree.next[node]?.node else continue
    near = jumps[parent]
    far = jumps[near]
    proof reach_is_transitive(tree, parent, near, far)
    first_length = tree.lengths[parent].hops - tree.lengths[near].hops
    second_length = tree.lengths[near].hops - tree.lengths[far].hops
    jumps[node] = if first_length == second_length { far } else { parent }
  }

  jumps
}

// The claims above are written in terms of these definitions, which are never compiled.

// The last node on from's path before it meets other's.
pub spec fn below_top(tree: Tree, from: Int, other: Int) -> Int {
  claim tree.reaches(from, result)
  claim if not tree.reaches(other, from) { not tree.reaches(other, result) }
  claim if 0 <= from < tree.next.size { 0 <= result < tree.next.size }
  decreases tree.depth(from)

  hop = tree.step(from) else return from
  if tree.reaches(other, hop.node) { from } else { below_top(tree, hop.node, other) }
}

// Whether the path from just one of the edge's ends passes this node.
pub spec fn straddles(tree: Tree, edge: Edge, node: Int) -> Bool {
  tree.reaches(edge.a, node) != tree.reaches(edge.b, node)
}

// Whether each cycle is listed under a node that it runs through, and that isn't its top.
pub spec fn are_cycles(tree: Tree, edges: [Edge], cycles: [List<Cycle>]) -> Bool {
  cycles.size == tree.next.size and every node in 0..cycles.size {
    every cycle in cycles[node] {
      cycle.edge < edges.size
        and not is_tree_edge(tree, edges[cycle.edge], cycle.edge)
        and straddles(tree, edges[cycle.edge], node)
    }
  }
}

// Whether the cycles of the first few edges are all listed.
pub spec fn lists_cycles(
  tree: Tree,
  edges: [Edge],
  root: Int,
  cycles: [List<Cycle>],
  count: Int,
) -> Bool {
  every index, edge in edges {
    if index < count and is_attached(tree, root, edge.a) and not is_tree_edge(tree, edge, index) {
      is_listed(tree, cycles, index, edge.a, edge.b)
        and is_listed(tree, cycles, index, edge.b, edge.a)
    }
  }
}

pub spec fn is_listed(tree: Tree, cycles: [List<Cycle>], edge: Int, from: Int, other: Int) -> Bool {
  node = below_top(tree, from, other)
  tree.reaches(other, from)
    or (0 <= node < cycles.size and any cycle in cycles[node] { cycle.edge == edge })
}

pub spec fn is_tree_edge(tree: Tree, edge: Edge, index: Int) -> Bool {
  (tree.step(edge.a) is some(hop) and hop.edge == index)
    or (tree.step(edge.b) is some(hop) and hop.edge == index)
}
