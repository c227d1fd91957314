// The sorted form of the caller's edges, which is the same however a router orders them.
//
// The search for the trees breaks ties by an edge's place among the others, and by which end is
// first. So it only ever sees the sorted form, and its hops get the caller's edge numbers
// afterward.
part proofs/sorting

import ./network { Edge, ends_and_cost, have_same_edges, max_count }
import ./primary { is_primary, wins_tie }
import ./seats { Seat }
import ./soundness { is_sound, is_well_seated }
import ./tree { Tree }

// `numbers` says where each of these edges is among the caller's.
pub data SortedForm { edges: List<Edge>, numbers: List<Size> }

// Sorting these is much faster than sorting numbers that each have to look up their edge.
data PackedEdge { low: u32, high: u32, cost: u32, number: u32 }

pub fn sorted_form(edges: [Edge]) -> SortedForm {
  proved require edges.size <= max_count, every edge in edges { edge.is_within(max_count) }
  claim is_sorted_form(result, edges)
  claim never panics
  claim terminates

  var packed = List.filled_by(edges.size, number => pack(edges[number], number))
  spec unsorted = packed
  packed.sort_with(sorts_before)
  sorted = SortedForm {
    edges: packed.map(item => Edge { a: item.low, b: item.high, cost: item.cost }),
    numbers: packed.map(item => Size(item.number)),
  }

  proof sorting_gives_sorted_form(edges, unsorted, packed, sorted)
  sorted
}

fn pack(edge: Edge, number: Size) -> PackedEdge {
  PackedEdge {
    low: u32(min(edge.a, edge.b)),
    high: u32(max(edge.a, edge.b)),
    cost: edge.cost,
    number: u32(number),
  }
}

fn sorts_before(one: PackedEdge, other: PackedEdge) -> Bool {
  (one.low, one.high, one.cost, one.number) < (other.low, other.high, other.cost, other.number)
}

// Changes each hop's edge from its place in the sorted form to the caller's number.
pub fn renumber(edit seats: [Seat?], numbers: [Size]) {
  proved require every place in seats {
    if place is some(seat) {
      seat.red.hop.edge < numbers.size and seat.blue.hop.edge < numbers.size
    }
  }

  claim are_renumbered(old seats, seats, numbers)
  claim never panics

  for node in 0..seats.size {
    edit seat = seats[node] else continue
    seat.red.hop.edge = numbers[seat.red.hop.edge]
    seat.blue.hop.edge = numbers[seat.blue.hop.edge]
  }
}

// The claims above are written in terms of these definitions, which are never compiled.

// Each edge has its lower node first. They're ordered by lower node, then higher node, then cost,
// and those that are alike in all three keep the caller's order.
pub spec fn is_sorted_form(sorted: SortedForm, edges: [Edge]) -> Bool {
  has_each_edge_once(sorted, edges)
    and have_same_edges(sorted.edges, edges)
    and (every edge in sorted.edges { edge.a <= edge.b })
    and every later in 0..edges.size {
      every at in 0..later {
        (sorted.edges[at].a, sorted.edges[at].b, sorted.edges[at].cost, sorted.numbers[at])
          < (
            sorted.edges[later].a,
            sorted.edges[later].b,
            sorted.edges[later].cost,
            sorted.numbers[later],
          )
      }
    }
}

// Whether each of the caller's edges is there just once, with its number.
pub spec fn has_each_edge_once(sorted: SortedForm, edges: [Edge]) -> Bool {
  sorted.edges.size == sorted.numbers.size == edges.size
    and (every at, number in sorted.numbers {
      number < edges.size and ends_and_cost(edges[number]) == ends_and_cost(sorted.edges[at])
    })
    and sorted.numbers.all_distinct(number => number)
    and every number in 0..edges.size { sorted.numbers.has(number) }
}

pub spec fn are_renumbered(before: [Seat?], after: [Seat?], numbers: [Size]) -> Bool {
  before.size == after.size
    and every node in 0..before.size { is_renumbered(before[node], after[node], numbers) }
}

spec fn is_renumbered(before: Seat?, after: Seat?, numbers: [Size]) -> Bool {
  was = before else return after is none
  after is some(seat)
    and seat.gate == was.gate
    and seat.rank == was.rank
    and seat.red.hop.node == was.red.hop.node
    and seat.blue.hop.node == was.blue.hop.node
    and numbers.get(was.red.hop.edge) == seat.red.hop.edge
    and numbers.get(was.blue.hop.edge) == seat.blue.hop.edge
}
