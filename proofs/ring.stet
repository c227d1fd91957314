// Why a ring's links and labels agree with its lineup.
part of ring

spec fn Lineup.of(start: Int, capacity: Int) -> Lineup {
  require 0 <= start < capacity <= max_count
  claim result.holds_only(start, capacity), result.starts_at(start)

  Lineup {
    members: List.filled(capacity, false).with_item_at(start, true),
    positions: List.filled(capacity, 0),
  }
}

spec fn Lineup.with_node(self, node: Int, position: Int) -> Lineup {
  require 0 <= node < @capacity(), @positions.size == @capacity(), not @has(node)
  claim result.adds(self, node, position), result.positions.size == @positions.size

  Lineup {
    members: @members.with_item_at(node, true),
    positions: @positions.map(at => at + Int(at >= position)).with_item_at(node, position),
  }
}

// Whether each member has a position of its own, and the start's is 0.
spec fn Lineup.starts_at(self, start: Int) -> Bool {
  @positions.size == @capacity() <= max_count
    and @has(start)
    and @position(start) == 0
    and (every node in 0..@capacity() {
      if @has(node) { 0 <= @position(node) < @size() }
    })
    and every one in 0..@capacity() {
      every other in 0..@capacity() {
        if @has(one) and @has(other) and @position(one) == @position(other) { one == other }
      }
    }
}

// How many links lead forward from one member to the other.
spec fn Lineup.steps(self, from: Int, to: Int) -> Int {
  @position(to) - @position(from) + if @position(to) < @position(from) { @size() } else { 0 }
}

// The count may be a whole turn.
spec fn Lineup.is_ahead_by(self, from: Int, to: Int, count: Int) -> Bool {
  @has(to) and if count == @size() { to == from } else { @steps(from, to) == count }
}

spec fn are_linked(places: [Place], lineup: Lineup) -> Bool {
  places.size == lineup.capacity() and every node, place in places {
    0 <= place.label < label_count
      and if lineup.has(node) {
        lineup.has(place.after)
          and lineup.has(place.before)
          and lineup.late_position(place.after) == lineup.position(node) + 1
          and lineup.position(place.before) == lineup.late_position(node) - 1
      }
  }
}

spec fn label_of(places: [Place], node: Int) -> Int {
  if 0 <= node < places.size { places[node].label } else { 0 }
}

spec fn gap(places: [Place], from: Int, to: Int) -> Int {
  rise = label_of(places, to) - label_of(places, from)
  if rise < 0 { rise + label_count } else { rise }
}

spec fn room_between(places: [Place], from: Int, to: Int) -> Int {
  if from == to { label_count } else { gap(places, from, to) }
}

spec fn labels_rise_from(places: [Place], lineup: Lineup, anchor: Int) -> Bool {
  every one in 0..places.size {
    every other in 0..places.size {
      if lineup.has(one)
          and lineup.has(other)
          and lineup.steps(anchor, one) < lineup.steps(anchor, other) {
        gap(places, anchor, one) < gap(places, anchor, other)
      }
    }
  }
}

// The order is circular, so it doesn't matter where you begin.
proof fn labels_rise_from_any_member(
  places: [Place],
  lineup: Lineup,
  start: Int,
  from: Int,
  to: Int,
) {
  require lineup.starts_at(start), are_linked(places, lineup), lineup.has(from), lineup.has(to)
  require labels_rise_from(places, lineup, from)
  claim labels_rise_from(places, lineup, to)
}

// Whether all that's changed is that the first few nodes from anchor have evenly spaced labels.
spec fn are_spread(ring: Ring, places: [Place], anchor: Int, count: Int, spacing: Int) -> Bool {
  places.size == ring.places.size and every node, place in places {
    place.before == ring.places[node].before
      and place.after == ring.places[node].after
      and if ring.lineup.has(node) and 0 < ring.lineup.steps(anchor, node) < count {
        0 <= place.label < label_count
          and gap(places, anchor, node) == ring.lineup.steps(anchor, node) * spacing
      } else {
        place.label == ring.places[node].label
      }
  }
}

proof fn spreading_keeps_labels_rising(
  ring: Ring,
  places: [Place],
  anchor: Int,
  end: Int,
  count: Int,
  spacing: Int,
) {
  require ring.lineup.has(anchor),
    1 <= count <= ring.lineup.size(),
    ring.lineup.is_ahead_by(anchor, end, count)
  require spacing >= 2, count * spacing <= room_between(ring.places, anchor, end)
  require are_spread(ring, places, anchor, count, spacing)
  claim are_linked(places, ring.lineup), labels_rise_from(places, ring.lineup, ring.start)
  claim room_between(places, anchor, places[anchor].after) >= 2

  lineup = ring.lineup
  labels_rise_from_any_member(ring.places, lineup, ring.start, ring.start, anchor)
  prove every node in 0..places.size {
    if lineup.has(node) {
      if lineup.steps(anchor, node) < count {
        gap(places, anchor, node) == lineup.steps(anchor, node) * spacing
      } else {
        gap(places, anchor, node) == gap(ring.places, anchor, node)
          and gap(places, anchor, node) >= count * spacing
      }
    }
  }

  labels_rise_from_any_member(places, lineup, ring.start, anchor, ring.start)
}

// Whether all that's changed is that node is linked in after anchor, halfway to the next label.
spec fn is_inserted(ring: Ring, places: [Place], lineup: Lineup, anchor: Int, node: Int) -> Bool {
  ring.lineup.has(anchor)
    and not ring.lineup.has(node)
    and lineup.adds(ring.lineup, node, ring.lineup.position(anchor) + 1)
    and lineup.positions.size == places.size == ring.places.size
    and 0 < gap(places, anchor, node) < room_between(ring.places, anchor, ring.places[anchor].after)
    and every other, place in places {
      earlier = ring.places[other]
      if other == node {
        place.before == anchor
          and place.after == ring.places[anchor].after
          and 0 <= place.label < label_count
      } else {
        place.label == earlier.label
          and place.after == (if other == anchor { node } else { earlier.after })
          and place.before == if other == ring.places[anchor].after { node } else { earlier.before }
      }
    }
}

proof fn insertion_keeps_links(
  ring: Ring,
  places: [Place],
  lineup: Lineup,
  anchor: Int,
  node: Int,
) {
  require is_inserted(ring, places, lineup, anchor, node)
  claim lineup.starts_at(ring.start), are_linked(places, lineup)
}

proof fn insertion_keeps_labels_rising(
  ring: Ring,
  places: [Place],
  lineup: Lineup,
  anchor: Int,
  node: Int,
) {
  require is_inserted(ring, places, lineup, anchor, node)
  claim labels_rise_from(places, lineup, ring.start)

  insertion_keeps_links(ring, places, lineup, anchor, node)
  labels_rise_from_any_member(ring.places, ring.lineup, ring.start, ring.start, anchor)
  prove every other in 0..places.size {
    if ring.lineup.has(other) and other != anchor {
      lineup.steps(anchor, other) == ring.lineup.steps(anchor, other) + 1
        and ring.lineup.steps(anchor, other) >= 1
        and gap(places, anchor, other) == gap(ring.places, anchor, other)
        and gap(places, anchor, other) > gap(places, anchor, node)
    }
  }

  labels_rise_from_any_member(places, lineup, ring.start, anchor, ring.start)
}
