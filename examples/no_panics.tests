const triangle = [Edge { a: 0, b: 1 }, Edge { a: 1, b: 2 }, Edge { a: 2, b: 0 }]

test "it gives a node's next node, but none for the root or a node that doesn't exist" {
  expect next_node(3, triangle, 1) == 0
  expect next_node(3, triangle, each(0, 3, -1)) is none
}

test "it gives none if the network isn't valid" { expect next_node(2, triangle, 1) is none }

test "it gives none for a node that's cut off" { expect next_node(4, triangle, 3) is none }
