import redblue { Color, Edge, Hop, Trees }

// An edge's number can differ in each generation, so a router knows its links by their names.
pub data Link { name: Text, edge: Edge }
pub data Exit { node: Size, link: Text }

pub data Table { is_root: Bool, primary: List<Exit>, repair: Color?, red: Exit?, blue: Exit? }
pub data Packet { generation: Int, flow: u64, color: Color? = none }
pub type Action = send(Exit) | deliver | drop

// It has a table for each generation that's in use, and begins new packets with `current`.
pub data Router { node: Size, tables: Map<Int, Table> = Map(), current: Int = 1 }

pub fn Router.build(edit self, generation: Int, node_count: Int, links: [Link], root: Int) {
  trees = Trees.new(node_count, links.map(link => link.edge), root)
  if not trees.has(:node(@node)) { return }
  @tables[generation] = Table {
    is_root: @node == root,
    primary: trees.primary_hops(@node).map(hop => exit_of(hop, links)),
    repair: trees.repair(@node)?.color,
    red: trees.next_hop(@node, :red).map(hop => exit_of(hop, links)),
    blue: trees.next_hop(@node, :blue).map(hop => exit_of(hop, links)),
  }
}

fn exit_of(hop: Hop, links: [Link]) -> Exit { Exit { node: hop.node, link: links[hop.edge].name } }

pub fn Router.begin(self, flow: u64) -> Packet { Packet { generation: @current, flow } }

// `down` has the links that don't work, whether it's the link or the neighbor that has failed.
pub fn Router.forward(self, edit packet: Packet, down: [Text]) -> Action {
  table = @tables.get(packet.generation) else return :drop
  if table.is_root { return :deliver }
  if packet.color is none {
    if table.primary_exit(packet.flow, down) is some(exit) { return :send(exit) }
    packet.color = table.repair
  }

  color = packet.color else return :drop
  exit = (if color == :red { table.red } else { table.blue }) else return :drop
  if down.has(exit.link) { :drop } else { :send(exit) }
}

// Returns none if the packet has to switch to the repair.
fn Table.primary_exit(self, flow: u64, down: [Text]) -> Exit? {
  if @primary.is_empty() { return none }
  pick = @primary[flow % u64(@primary.size)]
  if not down.has(pick.link) { return pick }
  @primary.first_where(exit => not down.has(exit.link))
}

fn send(routers: [Router], start: Size, flow: u64, down: [Text]) {
  var packet = routers[start].begin(flow), at = start, nodes: List<Size> = [start]
  loop {
    match routers[at].forward(edit packet, down) {
      :send(exit) => at = exit.node
      :deliver => return Console.print("arrived by {nodes}")
      :drop => return Console.print("dropped after {nodes}")
    }

    nodes.push(at)
  }
}

fn main() {
  ring = [(0, 1), (1, 2), (2, 3), (3, 4), (0, 4)].map(((a, b)) => Link {
    name: "{a}-{b}",
    edge: Edge { a, b },
  })

  var routers = List.filled_by(5, node => Router { node })
  for edit router in routers { router.build(1, 5, ring, root: 0) }

  // Link 0-1 goes down, so generation 2 leaves it out.
  down: List<Text> = ["0-1"]
  rest = ring.filter(link => link.name != "0-1")

  // 1. Every router builds the new table, and keeps the old one.
  for edit router in routers { router.build(2, 5, rest, root: 0) }

  // 2. Each begins its packets with the new one, in its own time.
  routers[1].current = 2
  send(routers, 1, flow: 7, down)  // arrived by [1, 2, 3, 4, 0]
  send(routers, 2, flow: 7, down)  // arrived by [2, 1, 2, 3, 4, 0]
  for edit router in routers { router.current = 2 }

  // 3. Once no packet uses the old table, they discard it.
  for edit router in routers { _ = router.tables.swap_remove(1) }
  send(routers, 2, flow: 7, down)  // arrived by [2, 3, 4, 0]
}
