// Which color a node turns to when something fails.
import ./network { Color, Edge, Failure, Length }
import ./shortest { spans_network }
import ./tree { Tree, adds_costs }

// A node's whole way to the root on one color. `extra_cost` is how much more that costs than the
// node's cheapest path did before anything failed.
pub data Detour { color: Color, length: Length, extra_cost: Int }

// What a repair's path avoids: the primary hop's next node, and so its edge too, or the edge alone.
pub type Guarded = node | edge

// The color that a node switches to when its primary hop stops working. Its length and extra cost
// are those of the whole way to the root, as for a detour.
pub data Repair { color: Color, guards: Guarded, length: Length, extra_cost: Int }

// Whether the repair gets a packet around this failure, which blocks the node's primary hop and so
// is of that hop's edge or its next node. Every repair avoids the edge. One that guards the edge
// alone runs through the next node, or it would have guarded that.
internal fn Repair.avoids(self, blocking: Failure) -> Bool {
  @guards == :node or blocking is :edge(_)
}

// A network's three trees.
pub data Routes { edges: [Edge], root: Size, primary: read Tree, red: read Tree, blue: read Tree }

pub fn Routes.tree(self, color: Color) -> read Tree {
  if color == :red { @red } else { @blue }
}

// The cheaper of a connected node's colors that avoid the failure, or red if they cost the same.
// Without `inline`, a run of these on a large network takes half as long again.
pub inline fn Routes.detour(self, node: Size, failure: Failure) -> Detour? {
  color: Color = match (@red.meets(@edges, node, failure), @blue.meets(@edges, node, failure)) {
    (false, false) => if @blue.lengths[node].cost < @red.lengths[node].cost { :blue } else { :red }
    (false, true) => :red
    (true, false) => :blue
    (true, true) => return none
  }

  length = @tree(color).lengths[node]
  Detour { color, length, extra_cost: length.cost - @primary.lengths[node].cost }
}

pub fn Routes.repair(self, node: Size) -> Repair? {
  proved require @fit(), node < @primary.next.size
  claim never panics
  claim terminates

  hop = try @primary.next[node]
  if @detour(node, :node(hop.node)) is some(detour) { return repair_by(detour, :node) }
  repair_by(try @detour(node, :edge(hop.edge)), :edge)
}

fn repair_by(detour: Detour, guards: Guarded) -> Repair {
  Repair { color: detour.color, guards, length: detour.length, extra_cost: detour.extra_cost }
}

// Whether the three trees are of one network, so that asking about its nodes can't panic.
pub spec fn Routes.fit(self) -> Bool {
  @red.next.size == @blue.next.size == @primary.next.size
    and spans_network(@primary, @edges, @root)
    and adds_costs(@edges, @primary.next, @primary.lengths)
    and adds_costs(@edges, @red.next, @red.lengths)
    and adds_costs(@edges, @blue.next, @blue.lengths)
}
