// What's promised of the red and blue paths, which of them survives a failure, and the detours.
part of redblue

// Following either color reaches the root, over real edges and without a loop.
pub proof fn colors_reach_the_root(trees: Trees, node: Size, color: Color) {
  require node < trees.node_count
  claim trees.is_connected(node) == (trees.path(node, color) is not none)
  claim if trees.path(node, color) is some(path) {
    leads(trees.edges, node, path, trees.root) and is_loop_free(node, path)
  }

  tree.route_is_loop_free(trees.tree(color), node)
  if trees.is_connected(node) { soundness.color_reaches_root(trees.plan(), color, node) }
}

// A path is what you get by asking each node in turn for its next hop.
pub proof fn paths_follow_next_hops(trees: Trees, node: Size, color: Color) {
  require node < trees.node_count
  claim (trees.next_hop(node, color) is none)
    == (node == trees.root or not trees.is_connected(node))
  claim if trees.next_hop(node, color) is some(hop) {
    hop.node < trees.node_count
      and trees.path(node, color) is some(path)
      and trees.path(hop.node, color) is some(rest)
      and path == [hop] + rest
  }

  if trees.tree(color).step(node) is some(hop) { colors_reach_the_root(trees, node, color) }
}

// Every node that has a way to the root gets its two colors.
pub proof fn no_node_is_left_out(trees: Trees, node: Size, way: [Hop]) {
  require node < trees.node_count, leads(trees.edges, node, way, trees.root)
  claim trees.is_connected(node)

  soundness.no_node_is_left_out(trees.plan(), node, way)
}

// A node or an edge that's on both of a node's paths is on every way from that node to the root.
pub proof fn colors_share_only_what_they_must(trees: Trees, node: Size, part: Failure, way: [Hop]) {
  require node < trees.node_count, leads(trees.edges, node, way, trees.root)
  claim if trees.path(node, :red) is some(red) and trees.path(node, :blue) is some(blue) {
    if runs_into(node, red, part) and runs_into(node, blue, part) { runs_into(node, way, part) }
  }

  if runs_into(node, trees.red.route(node), part)
      and runs_into(node, trees.blue.route(node), part) {
    soundness.shared_part_is_unavoidable(trees.plan(), node, way, part)
  }
}

// A color is said to survive a failure exactly when its path avoids that failure.
pub proof fn survival_is_exact(trees: Trees, node: Size, color: Color, failure: Failure) {
  require node < trees.node_count, trees.has(failure)
  claim trees.survives(node, color, failure)
    == (trees.path(node, color) is some(path) and not runs_into(node, path, failure))

  soundness.color_follows_edges(trees.plan(), color)
}

pub proof fn survivors_names_each_color_that_survives(
  trees: Trees,
  node: Size,
  color: Color,
  failure: Failure,
) {
  require node < trees.node_count, trees.has(failure)
  claim trees.survives(node, color, failure) == match trees.survivors(node, failure) {
    :both => true
    :only(survivor) => survivor == color
    :neither => false
  }
}

// After any single failure, a node that still has a way to the root has a working color.
pub proof fn a_connected_node_has_a_working_color(
  trees: Trees,
  node: Size,
  failure: Failure,
  way: [Hop],
) {
  require node < trees.node_count, trees.has(failure)
  require leads(trees.edges, node, way, trees.root), not runs_into(node, way, failure)
  claim trees.survivors(node, failure) != :neither
  claim trees.detour(node, failure) is not none

  no_node_is_left_out(trees, node, way)
  soundness.color_follows_edges(trees.plan(), :red)
  soundness.color_follows_edges(trees.plan(), :blue)  // The same goes for blue.
  if runs_into(node, trees.red.route(node), failure)
      and runs_into(node, trees.blue.route(node), failure) {
    soundness.shared_part_is_unavoidable(trees.plan(), node, way, failure)
  }
}

// The harm to rule out: a detour that sends a packet into the failure, or never delivers it.
pub proof fn a_detour_delivers(trees: Trees, node: Size, failure: Failure) {
  require node < trees.node_count, trees.has(failure)
  claim if trees.detour(node, failure) is some(detour) {
    trees.path(node, detour.color) is some(path)
      and leads(trees.edges, node, path, trees.root)
      and not runs_into(node, path, failure)
  }

  if trees.detour(node, failure) is some(detour) {
    colors_reach_the_root(trees, node, detour.color)
    survival_is_exact(trees, node, detour.color, failure)
  }
}

// A reported length is the true length of that color's path.
pub proof fn lengths_are_true(trees: Trees, node: Size, color: Color) {
  require node < trees.node_count
  claim if trees.path(node, color) is some(path) {
    trees.length(node, color) is some(length)
      and length.hops == path.size
      and length.cost == cost_of(trees.edges, path)
  } else {
    trees.length(node, color) is none
  }

  tree.route_is_measured(trees.tree(color), trees.edges, node)
}

// A detour has its color's length, and no color that survives is cheaper.
pub proof fn a_detour_is_the_cheaper_color(
  trees: Trees,
  node: Size,
  failure: Failure,
  color: Color,
) {
  require node < trees.node_count, trees.has(failure)
  claim if trees.detour(node, failure) is some(detour) {
    trees.length(node, detour.color) == detour.length
      and if trees.survives(node, color, failure) {
        trees.length(node, color) is some(length) and detour.length.cost <= length.cost
      }
  }
}

// A detour's `extra_cost` is how much more it costs than `shortest_cost`, and is never negative.
pub proof fn extra_cost_is_true(trees: Trees, node: Size, failure: Failure) {
  require node < trees.node_count, trees.has(failure)
  claim if trees.detour(node, failure) is some(detour) {
    trees.shortest_cost(node) is some(cost)
      and detour.extra_cost == detour.length.cost - cost
      and detour.extra_cost >= 0
  }

  if trees.detour(node, failure) is some(detour) {
    soundness.color_reaches_root(trees.plan(), detour.color, node)
    no_way_beats_the_shortest_cost(trees, node, trees.tree(detour.color).route(node))
    tree.route_is_measured(trees.tree(detour.color), trees.edges, node)
  }
}

// When both colors survive and cost the same, the detour is red.
pub proof fn a_tie_goes_to_red(trees: Trees, node: Size, failure: Failure) {
  require node < trees.node_count, trees.has(failure)
  require trees.survivors(node, failure) == :both
  require trees.length(node, :red)?.cost == trees.length(node, :blue)?.cost
  claim trees.detour(node, failure)?.color == :red
}

// No color survives the failure of the root or of the node itself, or helps a node that was never
// connected.
pub proof fn some_failures_leave_no_color(trees: Trees, node: Size, failure: Failure) {
  require node < trees.node_count, trees.has(failure)
  require failure == :node(trees.root) or failure == :node(node) or not trees.is_connected(node)
  claim trees.survivors(node, failure) == :neither
  claim trees.detour(node, failure) is none

  if trees.is_connected(node) {
    // Both colors end at the root.
    soundness.color_follows_edges(trees.plan(), :red)
    soundness.color_follows_edges(trees.plan(), :blue)
    soundness.color_reaches_root(trees.plan(), :red, node)
    soundness.color_reaches_root(trees.plan(), :blue, node)
    soundness.path_ends_at_root(trees.edges, node, trees.red.route(node), trees.root)

    // The same goes for blue.
    soundness.path_ends_at_root(trees.edges, node, trees.blue.route(node), trees.root)
  }
}

// The root survives any failure but its own, with a detour of length 0.
pub proof fn the_root_needs_no_detour(trees: Trees, failure: Failure) {
  require trees.has(failure), failure != :node(trees.root)
  claim trees.survivors(trees.root, failure) == :both
  claim trees.detour(trees.root, failure)?.length == Length { hops: 0, cost: 0 }

  survival_is_exact(trees, trees.root, :red, failure)
  survival_is_exact(trees, trees.root, :blue, failure)  // The same goes for blue.
}
