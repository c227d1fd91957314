// Every choice that shapes the trees: each node's seat, which has its red and blue hops, and its
// primary hop. Routers agree because they all make these choices on the sorted form (sorting.stet).
//
// The network is built up from ears, which are paths whose two ends touch the part that's already
// built (ears.stet). Each ear's nodes go into one order, between its ends. Red hops go down that
// order and blue hops go up (seats.stet). To keep detours short, ears are cut from the tree of
// shortest paths, cheapest first, and each node then takes its cheapest hop in each direction
// (shortcuts.stet). Primary hops come from a search of their own (primary.stet).
import ./ears { seat_nodes }
import ./links { links_of }
import ./sorting { SortedForm, are_renumbered, is_sorted_form, renumber }
import ./network { Edge, max_count }
import ./primary { is_primary, primary_tree }
import ./seats { Seat }
import ./shortcuts { take_shortcuts }
import ./shortest { shortest_tree }
import ./soundness { is_sound }
import ./tree { Tree }

pub data Layout { seats: List<Seat?>, primary: Tree }

// Lays out the sorted form, and then gives each hop the caller's number for its edge.
pub fn Layout.new(
  node_count: Size,
  edges: ProofOnly<List<Edge>>,
  root: Size,
  sorted: SortedForm,
) -> Layout {
  proved require root < node_count <= max_count, edges.size <= max_count
  proved require is_sorted_form(sorted, edges), every edge in edges { edge.is_within(node_count) }
  claim result.is_for(node_count, edges, root)
  claim come_from_sorted_form(node_count, edges, root, sorted, result.seats)
  claim never panics
  claim terminates

  var layout = lay_out(node_count, sorted.edges, root)
  spec before = layout
  renumber(edit layout.seats, sorted.numbers)
  layout.primary.renumber(sorted.numbers)
  proof sorting.renumbered_seats_are_sound(edges, sorted, root, before.seats, layout.seats)
  proof sorting.renumbered_tree_is_primary(edges, sorted, root, before.primary, layout.primary)
  layout
}

// Its ties go by the order of the edges, so it's only ever given a sorted form.
pub fn lay_out(node_count: Size, edges: [Edge], root: Size) -> Layout {
  proved require root < node_count <= max_count, edges.size <= max_count
  proved require every edge in edges { edge.is_within(node_count) }
  claim result.is_for(node_count, edges, root)
  claim never panics
  claim terminates

  links = links_of(node_count, edges)
  shortest = shortest_tree(links, edges, root)
  var seating = seat_nodes(edges, shortest, root)
  take_shortcuts(links, edges, proof_only(root), edit seating.seats, seating.by_rank)
  Layout { seats: take seating.seats, primary: primary_tree(links, edges, shortest, root) }
}

// The claims above are written in terms of these definitions, which are never compiled.

pub spec fn Layout.is_for(self, node_count: Size, edges: [Edge], root: Size) -> Bool {
  @seats.size == @primary.next.size == node_count
    and is_sound(edges, root, @seats)
    and is_primary(@primary, edges, root)
}

// Whether these are the seats that the sorted form gets, under the caller's edge numbers.
pub spec fn come_from_sorted_form(
  node_count: Size,
  edges: [Edge],
  root: Size,
  sorted: SortedForm,
  seats: [Seat?],
) -> Bool {
  opaque

  is_sorted_form(sorted, edges)
    and root < node_count <= max_count
    and edges.size <= max_count
    and (every edge in sorted.edges { edge.is_within(node_count) })
    and lay_out(node_count, sorted.edges, root) returns _
    and are_renumbered(lay_out(node_count, sorted.edges, root).seats, seats, sorted.numbers)
}
