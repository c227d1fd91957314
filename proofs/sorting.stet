// Why a network has just one sorted form, and why what's found for that holds of the caller's
// edges.
part of sorting

proof fn sorting_gives_sorted_form(
  edges: [Edge],
  unsorted: [PackedEdge],
  packed: [PackedEdge],
  sorted: SortedForm,
) {
  require unsorted.size == packed.size == sorted.edges.size == sorted.numbers.size == edges.size
  require every number, item in unsorted {
    item.number == number and key_of(item) == ends_and_cost(edges[number])
  }

  require is_permutation(packed, unsorted), packed.sorted(sorts_before)
  require every at, item in packed {
    sorted.numbers[at] == item.number
      and (sorted.edges[at].a, sorted.edges[at].b, sorted.edges[at].cost) == key_of(item)
  }

  claim is_sorted_form(sorted, edges)

  // Sorting only moves the items, so each still describes the edge that it has the number of.
  prove every item in packed { item.number < edges.size and unsorted[item.number] == item }

  permutation_map(packed, unsorted, item => key_of(item))
  prove packed.map(item => key_of(item)) == sorted.edges.map(edge => ends_and_cost(edge))
  prove unsorted.map(item => key_of(item)) == edges.map(edge => ends_and_cost(edge))
}

spec fn key_of(item: PackedEdge) -> (Int, Int, u32) { (item.low, item.high, item.cost) }

pub proof fn sorted_forms_agree(
  one: [Edge],
  one_sorted: SortedForm,
  other: [Edge],
  other_sorted: SortedForm,
) {
  require is_sorted_form(one_sorted, one), is_sorted_form(other_sorted, other)
  require have_same_edges(one, other)
  claim one_sorted.edges == other_sorted.edges

  keys = one_sorted.edges.map(edge => ends_and_cost(edge))
  other_keys = other_sorted.edges.map(edge => ends_and_cost(edge))
  permutation_sorted(keys, other_keys, (a, b) => a < b)
}

pub proof fn renumbered_seats_are_sound(
  edges: [Edge],
  sorted: SortedForm,
  root: Size,
  before: [Seat?],
  after: [Seat?],
) {
  require has_each_edge_once(sorted, edges), are_renumbered(before, after, sorted.numbers)
  require is_sound(sorted.edges, root, before)
  claim is_sound(edges, root, after)

  prove every node in 0..after.size { is_well_seated(edges, root, after, node) }
}

pub proof fn renumbered_tree_is_primary(
  edges: [Edge],
  sorted: SortedForm,
  root: Size,
  before: Tree,
  after: Tree,
) {
  require is_sorted_form(sorted, edges), after.is_renumbered(before, sorted.numbers)
  require is_primary(before, sorted.edges, root)
  claim is_primary(after, edges, root)

  prove every index, edge in edges {
    sorted.numbers.has(index)
      and any other in sorted.edges { ends_and_cost(other) == ends_and_cost(edge) }
  }

  prove every at, number in sorted.numbers {
    edges[number].is_within(after.next.size)
      and wins_tie(after, edges[number].a, edges[number].b, number, edges[number].cost)
      and wins_tie(after, edges[number].b, edges[number].a, number, edges[number].cost)
  } by {
    // This is for a hop from the lower end.
    tie_is_still_won(edges, sorted, root, before, after, at, sorted.edges[at].a, sorted.edges[at].b)

    // The same goes for the other direction.
    tie_is_still_won(edges, sorted, root, before, after, at, sorted.edges[at].b, sorted.edges[at].a)
  }
}

// Edges only decide a tie if they're alike in ends and cost, and those keep the caller's order.
proof fn tie_is_still_won(
  edges: [Edge],
  sorted: SortedForm,
  root: Size,
  before: Tree,
  after: Tree,
  at: Int,
  from: Int,
  to: Int,
) {
  require is_sorted_form(sorted, edges), after.is_renumbered(before, sorted.numbers)
  require is_primary(before, sorted.edges, root)
  require 0 <= at < edges.size, sorted.edges[at].joins(from, to)
  claim wins_tie(after, from, to, sorted.numbers[at], sorted.edges[at].cost)
}
