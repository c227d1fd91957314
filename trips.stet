// What happens to a packet when one thing has failed, and only its neighbors know.
import ./network { Color, Failure, Hop, Length }
import ./repairs { Routes }
import ./tree { Tree }

// Where a packet left the primary hops, and for which color.
pub data Switch { node: Size, color: Color }

// `extra_cost` is how much more the trip cost than its start's cheapest path.
pub type Outcome = arrived(extra_cost: Int) | dropped(node: Size)

// The hops that a packet took, and how it ended.
pub data Trip { hops: List<Hop>, length: Length, switch: Switch?, outcome: Outcome }

pub fn send_packet(routes: Routes, start: Size, failure: Failure) -> Trip {
  if failure == :node(start) {
    return Trip {
      hops: [],
      length: Length { hops: 0, cost: 0 },
      switch: none,
      outcome: :dropped(start),
    }
  }

  var packet = Packet { at: start }, switch: Switch? = none
  packet.follow(routes.primary, failure)

  // It stopped at a blocked hop, or else at a node with no primary hop, which has no repair either.
  if routes.repair(packet.at) is some(repair) {
    switch = Switch { node: packet.at, color: repair.color }
    packet.follow(routes.tree(repair.color), failure)
  }

  Packet { at, hops, cost } = take packet
  length = Length { hops: hops.size, cost }
  extra_cost = cost - routes.primary.lengths[start].cost
  Trip {
    hops,
    length,
    switch,
    outcome: if at == routes.root { :arrived(extra_cost) } else { :dropped(at) },
  }
}

data Packet { at: Size, hops: List<Hop> = [], cost: Int = 0 }

// Takes the tree's hops until one is blocked, or there are no more.
fn Packet.follow(edit self, tree: Tree, failure: Failure) {
  from = @at
  while tree.next[@at] is some(hop) and not failure.blocks(hop) {
    @hops.push(hop)
    @at = hop.node
  }

  @cost += tree.lengths[from].cost - tree.lengths[@at].cost
}
