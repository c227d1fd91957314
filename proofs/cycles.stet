// Why jumping along a path finds the same node as walking would.
part of cycles

// Whether each jump goes some way along the node's path.
spec fn are_jumps(tree: Tree, jumps: [Size]) -> Bool {
  jumps.size == tree.next.size and every node, jump in jumps {
    jump < jumps.size and tree.reaches(node, jump) and (jump != node or tree.next[node] is none)
  }
}

pub proof fn skipping_keeps_below_top(tree: Tree, from: Int, to: Int, other: Int) {
  claim if tree.reaches(from, to) and not tree.reaches(other, to) {
    below_top(tree, to, other) == below_top(tree, from, other)
  }

  decreases tree.depth(from)

  if tree.step(from) is some(hop) {
    skipping_keeps_below_top(tree, hop.node, to, other)
    reach_is_transitive(tree, other, hop.node, to)
  }
}
