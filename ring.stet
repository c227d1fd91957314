// Keeps nodes in a circular order while more are inserted, and says which of two comes first.
//
// This is Dietz and Sleator's simple scheme. Each node has a label, and labels rise around the
// ring, so a comparison takes constant time. An insertion takes amortized logarithmic time.
part proofs/ring

import ./network { max_count }

// This has to exceed the square of the number of nodes, of which there are at most 2^30.
const label_count = 1 << 62

type Place { before: Size = 0, after: Size = 0, label: Int = 0 }

pub type Ring {
  pub readonly start: Size,
  places: List<Place>,
  pub readonly lineup: ProofOnly<Lineup>,
}
  claim @lineup.starts_at(@start) and are_linked(@places, @lineup)
  claim labels_rise_from(@places, @lineup, @start)

// Has room for the nodes in 0..node_count, and holds only start.
pub fn Ring.new(node_count: Size, start: Size) -> Ring {
  proved require start < node_count <= max_count
  claim result.start == start, result.lineup.holds_only(start, node_count)
  claim never panics

  var places = List.filled(node_count, Place {})
  places[start] = Place { before: start, after: start }
  Ring { start, places, lineup: proof_only(Lineup.of(start, node_count)) }
}

// Empties the ring apart from start, in constant time.
pub fn Ring.restart(edit self, start: Size) {
  proved require start < @lineup.capacity()
  claim @start == start, @lineup.holds_only(start, (old @lineup).capacity())
  claim never panics

  @start = start
  @places[start] = Place { before: start, after: start }
  @lineup = proof_only(Lineup.of(start, @places.size))
}

// Whether you meet one before other, going around from the start.
pub fn Ring.precedes(self, one: Size, other: Size) -> Bool {
  proved require @lineup.has(one), @lineup.has(other)
  claim result == (@lineup.position(one) < @lineup.position(other))
  claim never panics

  @distance(@start, one) < @distance(@start, other)
}

pub fn Ring.insert_before(edit self, anchor: Size, node: Size) {
  proved require @lineup.has(anchor), node < @lineup.capacity(), not @lineup.has(node)
  claim @start == old @start, @lineup.adds(old @lineup, node, (old @lineup).late_position(anchor))
  claim never panics
  claim terminates

  @insert_after(@places[anchor].before, node)
}

pub fn Ring.insert_after(edit self, anchor: Size, node: Size) {
  proved require @lineup.has(anchor), node < @lineup.capacity(), not @lineup.has(node)
  claim @start == old @start, @lineup.adds(old @lineup, node, (old @lineup).position(anchor) + 1)
  claim never panics
  claim terminates

  @make_room_after(anchor)
  after = @places[anchor].after
  label = (@places[anchor].label + @room(anchor, after) / 2) % label_count
  spec before = self
  @places[node] = Place { before: anchor, after, label }
  @places[anchor].after = node
  @places[after].before = node
  @lineup = proof_only(@lineup.with_node(node, @lineup.position(anchor) + 1))
  proof insertion_keeps_links(before, @places, @lineup, anchor, node)
  proof insertion_keeps_labels_rising(before, @places, @lineup, anchor, node)
}

// The nodes in order, without the start.
pub fn Ring.nodes(self) -> List<Size> {
  claim result.size == @lineup.size() - 1
  claim every at, node in result { @lineup.has(node) and @lineup.position(node) == at + 1 }
  claim never panics
  claim terminates

  var nodes = List<Size>(), at = @places[@start].after
  while at != @start {
    invariant @lineup.has(at) and @lineup.late_position(at) == nodes.size + 1

    decreases @lineup.size() - nodes.size

    nodes.push(at)
    at = @places[at].after
  }

  nodes
}

// Finds the shortest run after anchor whose labels aren't crowded, and spreads them evenly.
fn Ring.make_room_after(edit self, anchor: Size) {
  proved require @lineup.has(anchor)
  claim @start == old @start, @lineup == old @lineup
  claim room_between(@places, anchor, @places[anchor].after) >= 2
  claim never panics
  claim terminates

  var count = 1, end = @places[anchor].after
  while @room(anchor, end) <= count * count {
    invariant 1 <= count <= @lineup.size() and @lineup.is_ahead_by(anchor, end, count)
    decreases @lineup.size() - count

    prove count * count <= 1 << 60
    count += 1
    end = @places[end].after
  }

  spacing = @room(anchor, end) / count
  spec before = self
  var at = anchor
  for step in 1..count {
    invariant @lineup.has(at) and @lineup.steps(anchor, at) == step - 1
    invariant are_spread(before, @places, anchor, step, spacing)

    at = @places[at].after
    prove 0 < step * spacing < label_count
    @places[at].label = (@places[anchor].label + step * spacing) % label_count
  }

  proof spreading_keeps_labels_rising(before, @places, anchor, end, count, spacing)
}

fn Ring.distance(self, from: Size, to: Size) -> Int {
  proved require from < @places.size, to < @places.size
  claim result == gap(@places, from, to)

  (@places[to].label - @places[from].label).floor_mod(label_count)
}

// Like distance, but from a node to itself is all the way around.
fn Ring.room(self, from: Size, to: Size) -> Int {
  proved require from < @places.size, to < @places.size
  claim result == room_between(@places, from, to)

  if from == to { label_count } else { @distance(from, to) }
}

// The claims above are written in terms of these definitions, which are never compiled.

// Which nodes are in the ring, and how many steps it takes to reach each from the start.
pub spec data Lineup { members: List<Bool>, positions: List<Int> }

pub spec fn Lineup.capacity(self) -> Int { @members.size }

pub spec fn Lineup.size(self) -> Int { @members.count(is_member => is_member) }

pub spec fn Lineup.has(self, node: Int) -> Bool { 0 <= node < @members.size and @members[node] }

pub spec fn Lineup.position(self, node: Int) -> Int {
  if 0 <= node < @positions.size { @positions[node] } else { 0 }
}

// Like position, but the start counts as the end.
pub spec fn Lineup.late_position(self, node: Int) -> Int {
  if @position(node) == 0 { @size() } else { @position(node) }
}

pub spec fn Lineup.holds_only(self, start: Int, capacity: Int) -> Bool {
  @capacity() == capacity
    and @size() == 1
    and every node in 0..capacity { @has(node) == (node == start) }
}

// Whether this is the earlier lineup, with one more node at this position.
pub spec fn Lineup.adds(self, earlier: Lineup, node: Int, position: Int) -> Bool {
  @capacity() == earlier.capacity()
    and @size() == earlier.size() + 1
    and @has(node)
    and @position(node) == position
    and every other in 0..@capacity() {
      if other != node {
        @has(other) == earlier.has(other)
          and @position(other) == earlier.position(other) + Int(earlier.position(other) >= position)
      }
    }
}
