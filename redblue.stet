// Gives every node of a network two next hops toward a root, a red one and a blue one, whose paths
// share no point of failure unless the network makes that unavoidable. While nothing has failed,
// packets take the node's primary hops, which are on its cheapest paths. Its repair is the color to
// switch to when those are blocked. A trip says what a failure does to one packet, and an impact
// what it does to those from all the nodes.
//
//     trees = Trees.new(3, [Edge { a: 0, b: 1 }, Edge { a: 1, b: 2 }, Edge { a: 2, b: 0 }], root: 0)
//     hop = trees.next_hop(1, :red)
//
// Nodes are numbered from 0, and an edge's number is its index in the caller's edges.

pub module

// The package's rules, stated in terms of its public calls. Each holds for any Trees. In all of
// them, a `way` is any path at all from the node to the root, and network.stet defines `leads` and
// the other words.
part rules/colors, rules/primary_hops, rules/trips, rules/routers
part proofs/rules/primary_hops, proofs/rules/trips, proofs/rules/routers

import ./impacts {
  are_node_impacts, edge_impact, extra_cost_below, is_lost, is_saved, is_tally, node_impacts,
}
import ./layout { Layout, come_from_sorted_form, lay_out }
import ./sorting { SortedForm, are_renumbered, has_each_edge_once, is_sorted_form, sorted_form }
import ./network {
  cost_of, crosses, ends_and_cost, have_same_edges, is_blocked, is_loop_free, last_node, leads,
  max_count, runs_into, until_blocked, visits,
}
import ./primary { is_primary, no_way_wins_a_tie, wins_tie }
import ./repairs { Routes }
import ./seats { Seat }
import ./sharing { HopLists, belongs, goes_before, is_hop_list_of }
import ./shortest { is_attached, no_way_is_cheaper, route_reaches_root }
import ./soundness { Plan, color_tree, is_sound }
import ./tree { Tree, adds_costs }
import ./trips { is_trip, send_packet, stop, walk }

pub type Cost = network.Cost

pub type Color = network.Color
pub type Edge = network.Edge
pub type Failure = network.Failure
pub type Hop = network.Hop
pub type Length = network.Length

pub type Detour = repairs.Detour
pub type Guarded = repairs.Guarded
pub type Repair = repairs.Repair

pub type Impact = impacts.Impact
pub type Outcome = trips.Outcome
pub type Switch = trips.Switch
pub type Trip = trips.Trip

// Which of a node's colors still take it to the root.
pub type Survivors = both | only(Color) | neither

// `bad_edge` has the number of the first edge with an end that isn't a node.
pub type Problem = bad_root(Int) | bad_edge(Int) | too_large

Problem is Shown {
  fn text(self) -> Text {
    match self {
      :bad_root(root) => "the root, {root}, isn't one of the nodes"
      :bad_edge(edge) => "edge {edge} has an end that isn't one of the nodes"
      :too_large => "the network has more than {max_count} nodes or edges"
    }
  }
}

pub type Trees {
  pub readonly node_count: Size,
  pub readonly root: Size,
  pub readonly edges: List<Edge>,
  red: Tree,
  blue: Tree,
  primary: Tree,
  hop_lists: HopLists,
  node_impacts: List<Impact>,
  seats: ProofOnly<List<Seat?>>,
  sorted: ProofOnly<SortedForm>,
}
  claim come_from_sorted_form(@node_count, @edges, @root, @sorted, @seats)
  claim @seats.size == @node_count <= max_count and @plan().is_checked()
  claim @primary.next.size == @node_count and is_primary(@primary, @edges, @root)
  claim @hop_lists.node_count() == @node_count and @hop_lists.are_for(@primary, @edges)
  claim adds_costs(@edges, @red.next, @red.lengths)
    and adds_costs(@edges, @blue.next, @blue.lengths)
  claim @node_impacts.size == @node_count and are_node_impacts(@routes(), @node_impacts)

// Edges may be parallel or join a node to itself, and nodes may be cut off from the root. The order
// of the edges doesn't change the trees, apart from that of those that are alike in ends and cost,
// and nor does which end is written first.
pub fn Trees.new(node_count: Int, edges: [Edge], root: Int) -> Trees fails Problem {
  claim succeeds
    == (node_count <= 1 << 30
      and edges.size <= 1 << 30
      and 0 <= root < node_count
      and edges.all(edge => 0 <= edge.a < node_count and 0 <= edge.b < node_count))
  claim if succeeds {
    result.node_count == node_count and result.root == root and result.edges == edges
  }

  claim never panics
  claim terminates

  // Of several problems, the size is reported first, then the root, and then the first bad edge.
  claim if node_count > 1 << 30 or edges.size > 1 << 30 {
    fails :too_large
  } else if not 0 <= root < node_count {
    fails :bad_root(reported) and reported == root
  } else if fails {
    fails :bad_edge(reported)
      and edges.find_where(edge => not (0 <= edge.a < node_count and 0 <= edge.b < node_count))
        == reported
  }

  if problem_with(node_count, edges, root) is some(problem) { fail problem }
  sorted = sorted_form(edges)
  layout = Layout.new(node_count, proof_only(edges), root, sorted)
  Trees.of_layout(node_count, edges, root, layout, proof_only(sorted))
}

fn problem_with(node_count: Int, edges: [Edge], root: Int) -> Problem? {
  if node_count > max_count or edges.size > max_count { return :too_large }
  if not 0 <= root < node_count { return :bad_root(root) }
  :bad_edge(try edges.find_where(edge => not edge.is_within(node_count)))
}

// Works out all that the calls look up. The layout has the caller's edge numbers.
fn Trees.of_layout(
  node_count: Size,
  edges: [Edge],
  root: Size,
  take layout: Layout,
  sorted: ProofOnly<SortedForm>,
) -> Trees {
  proved require layout.is_for(node_count, edges, root)
  proved require come_from_sorted_form(node_count, edges, root, sorted, layout.seats)
  claim result.node_count == node_count, result.root == root, result.edges == edges
  claim never panics
  claim terminates

  Layout { seats, primary } = take layout

  // This is proved to pass. It still runs, for the sake of builds that skip the proofs.
  if seats.size != node_count or not is_sound(edges, root, seats) {
    panic("the ears gave an unsound order")
  }

  red = color_tree(edges, proof_only(root), seats, :red)
  blue = color_tree(edges, proof_only(root), seats, :blue)
  by_node = node_impacts(Routes { edges, root, primary, red, blue })
  hop_lists = HopLists.new(primary, edges)
  Trees {
    node_count,
    root,
    edges,
    red,
    blue,
    primary,
    hop_lists,
    node_impacts: by_node,
    seats: proof_only(seats),
    sorted,
  }
}

fn Trees.tree(self, color: Color) -> read Tree { @routes().tree(color) }

fn Trees.routes(self) -> Routes {
  Routes { edges: @edges, root: @root, primary: @primary, red: @red, blue: @blue }
}

// Whether the node has a path to the root while nothing has failed.
pub fn Trees.is_connected(self, node: Size) -> Bool {
  require node < @node_count
  claim never panics
  claim terminates

  node == @root or @red.next[node] is not none
}

// Returns none for the root, and for a node that isn't connected.
pub fn Trees.next_hop(self, node: Size, color: Color) -> Hop? {
  require node < @node_count
  claim never panics
  claim terminates

  @tree(color).next[node]
}

// All the hops from the node to the root. Returns none for a node that isn't connected.
pub fn Trees.path(self, node: Size, color: Color) -> List<Hop>? {
  require node < @node_count
  claim never panics
  claim terminates

  if @is_connected(node) { @tree(color).path(node) } else { none }
}

// The length of that path, in constant time.
pub fn Trees.length(self, node: Size, color: Color) -> Length? {
  require node < @node_count
  claim never panics
  claim terminates

  if @is_connected(node) { @tree(color).lengths[node] } else { none }
}

// The cost of the node's cheapest path to the root, which needn't follow either color.
pub fn Trees.shortest_cost(self, node: Size) -> Int? {
  require node < @node_count
  claim never panics
  claim terminates

  if @is_connected(node) { @primary.lengths[node].cost } else { none }
}

// The first hop of the node's cheapest path. Of equally cheap paths, it's that of the one with the
// fewest hops, then the lowest next node, and then the earliest edge. Returns none for the root,
// and for a node that isn't connected.
pub fn Trees.primary_hop(self, node: Size) -> Hop? {
  require node < @node_count
  claim never panics
  claim terminates

  @primary.next[node]
}

// Every hop that begins a cheapest path, for a router to share its traffic among. They're in the
// order that ties are broken, so the first is `primary_hop`, which all the other calls go by. The
// list is empty for the root, and for a node that isn't connected. A router whose pick is blocked
// takes the first hop that isn't, and only switches to its repair if they all are.
//
// So that no packet can loop, an edge that costs 0 is only listed by the end whose primary path has
// more hops, or by the higher node if those tie. A self-loop is never listed.
pub fn Trees.primary_hops(self, node: Size) -> List<Hop> {
  require node < @node_count
  claim never panics
  claim terminates

  @hop_lists.at(node)
}

// The path that each node's `primary_hop` makes from this node to the root. Returns none for a node
// that isn't connected.
pub fn Trees.primary_path(self, node: Size) -> List<Hop>? {
  require node < @node_count
  claim never panics
  claim terminates

  if @is_connected(node) { @primary.path(node) } else { none }
}

// The length of that path, in constant time.
pub fn Trees.primary_length(self, node: Size) -> Length? {
  require node < @node_count
  claim never panics
  claim terminates

  if @is_connected(node) { @primary.lengths[node] } else { none }
}

// Whether the failure is of one of this network's nodes or edges.
pub fn Trees.has(self, failure: Failure) -> Bool {
  claim result == match failure {
    :node(node) => 0 <= node < @node_count
    :edge(edge) => 0 <= edge < @edges.size
  }

  claim never panics
  claim terminates

  failure.is_within(@node_count, @edges.size)
}

// Whether following this color takes the node to the root in spite of the failure. No color
// survives the failure of the root, or of the node itself.
pub fn Trees.survives(self, node: Size, color: Color, failure: Failure) -> Bool {
  require node < @node_count, @has(failure)
  claim never panics
  claim terminates

  @is_connected(node) and not @tree(color).meets(@edges, node, failure)
}

// It's `:neither` only if the node has no path left to the root.
pub fn Trees.survivors(self, node: Size, failure: Failure) -> Survivors {
  require node < @node_count, @has(failure)
  claim never panics
  claim terminates

  match (@survives(node, :red, failure), @survives(node, :blue, failure)) {
    (true, true) => :both
    (true, false) => :only(:red)
    (false, true) => :only(:blue)
    (false, false) => :neither
  }
}

// The cheaper of the colors that survive the failure, or red if they cost the same. Returns none
// only if the node has no path left to the root.
pub fn Trees.detour(self, node: Size, failure: Failure) -> Detour? {
  require node < @node_count, @has(failure)
  claim never panics
  claim terminates

  if @is_connected(node) { @routes().detour(node, failure) } else { none }
}

// The color that the node switches to when its primary hop stops working: one that avoids that
// hop's next node, or else its edge. If both would do, it's the cheaper, or red if they cost the
// same. Returns none if neither would, for the root, and for a node that isn't connected.
pub fn Trees.repair(self, node: Size) -> Repair? {
  require node < @node_count
  claim never panics
  claim terminates

  @routes().repair(node)
}

// What happens to a packet from this node, if routers use only their first primary hop. At one
// that's blocked it switches to that node's repair for good. It's dropped if there's no repair, or
// if its color is blocked too.
pub fn Trees.trip(self, start: Size, failure: Failure) -> Trip {
  require start < @node_count, @has(failure)
  claim never panics
  claim terminates

  send_packet(@routes(), start, failure)
}

// What the trips from all the nodes add up to, in constant time.
pub fn Trees.impact(self, failure: Failure) -> Impact {
  require @has(failure)
  claim never panics
  claim terminates

  match failure {
    :node(node) => @node_impacts[node]
    :edge(edge) => edge_impact(@routes(), edge)
  }
}

spec fn Trees.plan(self) -> Plan {
  Plan { edges: @edges, root: @root, seats: @seats, red: @red, blue: @blue }
}
