import system { FakeLog, FakeStdout }
import ../tests/cases { square }

test "the example sends flows 0 to 3 to nodes 1, 2, 1 and 2" {
  var stdout = FakeStdout.new()
  code = with Console = edit stdout, Log = FakeLog.new() { main() }
  expect code == 0
  expect stdout.out.utf8_lossy().lines() == [
    "flow 0 goes to node 1",
    "flow 1 goes to node 2",
    "flow 2 goes to node 1",
    "flow 3 goes to node 2",
  ]
}

test "a large hash picks a hop, but none at the root" {
  (flow, node) = each(
    (u64(72057594037927937), 2),
    (u64(Int.max_value()), 2),
    (u64(1) << 63, 1),
    (u64.max_value(), 2),
  )
  expect pick(square().trees().primary_hops(3), flow)?.node == node
  expect pick(square().trees().primary_hops(0), flow) is none
}

type FewHops = List<Hop> where it.size <= 20

test "any 64-bit number picks one of the hops, and the next flows pick the others" (
  hops: FewHops,
  flow: u64,
) {
  expect pick(hops, flow).map(hop => hops.has(hop)) == if hops.is_empty() { none } else { true }
  first = min(flow, u64.max_value() - 20)
  for hop in hops {
    expect List.filled_by(hops.size, later => pick(hops, first + u64(later))).has(hop)
  }
}
