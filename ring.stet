// Keeps nodes in a circular order while more are inserted, and says which of two comes first.
//
// This is Dietz and Sleator's simple scheme. Each node has a label, and labels rise around the
// ring, so a comparison takes constant time. An insertion takes amortized logarithmic time.

// This has to exceed the square of the number of nodes, of which there are at most 2^30.
const label_count = 1 << 62

type Place { before: Size = 0, after: Size = 0, label: Int = 0 }

pub type Ring { start: Size, places: List<Place> }

// Has room for the nodes in 0..node_count, and holds only start.
pub fn Ring.new(node_count: Size, start: Size) -> Ring {
  var ring = Ring { start, places: List.filled(node_count, Place {}) }
  ring.restart(start)
  ring
}

// Empties the ring apart from start, in constant time.
pub fn Ring.restart(edit self, start: Size) {
  @start = start
  @places[start] = Place { before: start, after: start }
}

// Whether you meet one before other, going around from the start.
pub fn Ring.precedes(self, one: Size, other: Size) -> Bool {
  @distance(@start, one) < @distance(@start, other)
}

pub fn Ring.insert_before(edit self, anchor: Size, node: Size) {
  @insert_after(@places[anchor].before, node)
}

pub fn Ring.insert_after(edit self, anchor: Size, node: Size) {
  @make_room_after(anchor)
  after = @places[anchor].after
  label = (@places[anchor].label + @room(anchor, after) / 2) % label_count
  @places[node] = Place { before: anchor, after, label }
  @places[anchor].after = node
  @places[after].before = node
}

// The nodes in order, without the start.
pub fn Ring.nodes(self) -> List<Size> {
  var nodes = List<Size>(), at = @places[@start].after
  while at != @start {
    nodes.push(at)
    at = @places[at].after
  }

  nodes
}

// Finds the shortest run after anchor whose labels aren't crowded, and spreads them evenly.
fn Ring.make_room_after(edit self, anchor: Size) {
  var count = 1, end = @places[anchor].after
  while @room(anchor, end) <= count * count {
    count += 1
    end = @places[end].after
  }

  spacing = @room(anchor, end) / count
  var at = anchor
  for step in 1..count {
    at = @places[at].after
    @places[at].label = (@places[anchor].label + step * spacing) % label_count
  }
}

fn Ring.distance(self, from: Size, to: Size) -> Int {
  (@places[to].label - @places[from].label).floor_mod(label_count)
}

// Like distance, but from a node to itself is all the way around.
fn Ring.room(self, from: Size, to: Size) -> Int {
  if from == to { label_count } else { @distance(from, to) }
}
