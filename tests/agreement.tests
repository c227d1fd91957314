// Routers that each compute the trees have to agree, so these tests pin how ties are broken. The
// answers are the ones that the first version gave for each network's sorted form, under its
// own edge numbers. Other trees could keep every other rule, but a packet could loop between a
// router that has them and one that has these.
import random
import redblue { Color, Edge }
import ./model { in_sorted_form }
import ./networks { Network }
import ./shapes { complete, grid, wheel }

// Draws each node of a grid as an arrow toward its next hop.
fn arrows(side: Size, root: Size, color: Color) -> List<Text> {
  trees = Network { ..grid(side), root }.trees()
  var rows = List<Text>.filled(side, "")
  for node in 0..side * side {
    rows[node / side].add(match trees.next_hop(node, color) {
      none => "o"
      some(hop) if hop.node == node - 1 => "<"
      some(hop) if hop.node == node + 1 => ">"
      some(hop) => if hop.node < node { "^" } else { "v" }
    })
  }

  rows
}

test "a small grid always gets the same trees" {
  expect arrows(5, root: 7, :red) == [">>v<<", "^^o^^", ">>^<<", ">>^<<", ">>^<<"]
  expect arrows(5, root: 7, :blue) == ["vv<vv", ">>o<<", "^^<^^", "^^<^^", "^^<^^"]
}

// A hash of the edge that each node takes in each color.
fn Network.fingerprint(self) -> Int {
  trees = @trees()
  var hash = 0
  for node in 0..@node_count {
    for color in Color.all {
      hash = (hash * 1_000_003 + (trees.next_hop(node, color)?.edge else @edges.size)) % 999_999_937
    }
  }

  hash
}

test "regular networks always get the same trees" {
  expect grid(30).fingerprint() == 221_157_799
  expect Network { ..grid(30), root: 15 * 30 + 15 }.fingerprint() == 323_406_203
  expect wheel(100).fingerprint() == 586_055_130
  expect Network { ..wheel(100), root: 50 }.fingerprint() == 324_968_436
  expect complete(20).fingerprint() == 288_082_849
}

// A seed gives the same numbers in every release of Stet.
fn tangle(edge_count: Size, costs: [u32]) -> Network {
  var rng = random.new(1)
  edges = List.filled_by(edge_count, _ => Edge {
    a: rng.below(500),
    b: rng.below(500),
    cost: costs[rng.below(costs.size)],
  })

  Network { node_count: 500, edges, root: 250 }
}

test "irregular networks with few different costs always get the same trees" {
  expect tangle(600, [1]).fingerprint() == 900_958_302
  expect tangle(600, [0, 1, 2]).fingerprint() == 47_247_182
  expect tangle(3000, [0]).fingerprint() == 472_590_440
  expect tangle(3000, [1]).fingerprint() == 577_166_102
  expect tangle(3000, [0, 1, 2]).fingerprint() == 8_095_934
}

test "edges in sorted form always get the same trees" {
  expect in_sorted_form(grid(30)).fingerprint() == 137_897_081
  expect in_sorted_form(Network { ..grid(30), root: 15 * 30 + 15 }).fingerprint() == 950_611_070
  expect in_sorted_form(wheel(100)).fingerprint() == 470_556_002
  expect in_sorted_form(Network { ..wheel(100), root: 50 }).fingerprint() == 824_106_499
  expect in_sorted_form(complete(20)).fingerprint() == 1_901_031
  expect in_sorted_form(tangle(600, [1])).fingerprint() == 240_562_327
  expect in_sorted_form(tangle(600, [0, 1, 2])).fingerprint() == 761_285_071
  expect in_sorted_form(tangle(3000, [0])).fingerprint() == 299_899_820
  expect in_sorted_form(tangle(3000, [1])).fingerprint() == 924_357_671
  expect in_sorted_form(tangle(3000, [0, 1, 2])).fingerprint() == 163_511_141
}
