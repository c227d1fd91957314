import redblue { Color, Edge, Hop, Trees }

// An edge's number is only its place in one list, so a router knows its links by their names.
data Link { name: Text, edge: Edge }
data Exit { node: Size, link: Text }

data Table { is_root: Bool, primary: List<Exit>, repair: Color?, red: Exit?, blue: Exit? }
data Packet { flow: u64, color: Color? = none }
type Action = send(Exit) | deliver | drop

type Router { node: Size, table: Table? = none }

fn Router.build(edit self, node_count: Int, links: [Link], root: Int) {
  trees = Trees.new(node_count, links.map(link => link.edge), root)
  if not trees.has(:node(@node)) { return }
  @table = Table {
    is_root: @node == root,
    primary: trees.primary_hops(@node).map(hop => exit_of(hop, links)),
    repair: trees.repair(@node)?.color,
    red: trees.next_hop(@node, :red).map(hop => exit_of(hop, links)),
    blue: trees.next_hop(@node, :blue).map(hop => exit_of(hop, links)),
  }
}

fn exit_of(hop: Hop, links: [Link]) -> Exit { Exit { node: hop.node, link: links[hop.edge].name } }

// `down` has the links that don't work, whether it's the link or the neighbor that has failed.
fn Router.forward(self, edit packet: Packet, down: [Text]) -> Action {
  table = @table else return :drop
  if table.is_root { return :deliver }
  if packet.color is none {
    if table.primary_exit(packet.flow, down) is some(exit) { return :send(exit) }
    packet.color = table.repair
  }

  color = packet.color else return :drop
  exit = (if color == :red { table.red } else { table.blue }) else return :drop
  if down.has(exit.link) { :drop } else { :send(exit) }
}

// Returns none if the packet has to switch to the repair.
fn Table.primary_exit(self, flow: u64, down: [Text]) -> Exit? {
  if @primary.is_empty() { return none }
  pick = @primary[flow % u64(@primary.size)]
  if not down.has(pick.link) { return pick }
  if down.has(@primary[0].link) { none } else { @primary[0] }
}

fn send(routers: [Router], start: Size, sent: Packet, down: [Text]) {
  var packet = sent, at = start, nodes: List<Size> = [start]
  loop {
    match routers[at].forward(edit packet, down) {
      :send(exit) => at = exit.node
      :deliver => return Console.print("arrived by {nodes}")
      :drop => return Console.print("dropped after {nodes}")
    }

    nodes.push(at)
  }
}

fn main() {
  ring = [(0, 1), (1, 2), (2, 3), (3, 4), (0, 4)].map(((a, b)) => Link {
    name: "{a}-{b}",
    edge: Edge { a, b },
  })

  var routers = List.filled_by(5, node => Router { node })
  for edit router in routers { router.build(5, ring, root: 0) }
  send(routers, 2, Packet { flow: 7 }, ["0-1"])  // arrived by [2, 1, 2, 3, 4, 0]
}
