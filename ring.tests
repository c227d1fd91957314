fn expect_order(ring: Ring, order: [Size]) {
  expect ring.nodes() == order[1..]
  for at in 1..order.size {
    expect ring.precedes(order[at - 1], order[at]) and not ring.precedes(order[at], order[at - 1])
  }
}

// Each step inserts several nodes at one place, since that's what uses up the labels there.
data Step { pick: u8, is_before: Bool, count: u8 }

test "a ring agrees with a plain list" (steps: List<Step>) {
  var ring = Ring.new(1 + steps.size * 255, 0), order: List<Size> = [0]
  for step in steps {
    anchor = order[Int(step.pick) % order.size]
    at = order.find(anchor) else panic("the anchor came from the list")
    for earlier in 0..Int(step.count) {
      node = order.size
      if step.is_before {
        ring.insert_before(anchor, node)
        order.insert(if at == 0 { order.size } else { at + earlier }, node)
      } else {
        ring.insert_after(anchor, node)
        order.insert(at + 1, node)
      }
    }
  }

  expect_order(ring, order)
}

test "the order survives thousands of insertions at either end" {
  var ring = Ring.new(4001, 2000)
  for step in 1..=2000 {
    ring.insert_after(2000, 2000 - step)
    ring.insert_before(2000, 2000 + step)
  }

  expect_order(ring, List<Size>.filled_by(4001, at => if at == 0 {
    2000
  } else if at <= 2000 {
    at - 1
  } else {
    at
  }))
}

test "a restart forgets the other nodes" {
  var ring = Ring.new(4, 0)
  ring.insert_after(0, 1)
  ring.insert_after(1, 2)
  ring.restart(2)
  ring.insert_before(2, 3)
  expect_order(ring, [2, 3])
}
