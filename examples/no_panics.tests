const triangle = [Edge { a: 0, b: 1 }, Edge { a: 1, b: 2 }, Edge { a: 2, b: 0 }]

test "a node has a next node, unless it's the root or doesn't exist" {
  expect next_node(3, triangle, 1) == 0
  expect next_node(3, triangle, each(0, 3, -1)) is none
}

test "there's no next node if the network isn't valid" { expect next_node(2, triangle, 1) is none }

test "a node that's cut off has no next node" { expect next_node(4, triangle, 3) is none }
