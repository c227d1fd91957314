// What's true of the search as it goes, and why its paths are the shortest.
part of shortest

spec fn Search.settled_count(self) -> Int { @is_settled.count(is_settled => is_settled) }

// Each node that's been reached has a hop to a node that was settled before it, and the right cost.
spec fn Search.has_paths(self) -> Bool {
  @root < @costs.size <= max_count
    and @next.size == @is_settled.size == @turns.size == @costs.size
    and @costs[@root] == 0
    and 0 <= @radius <= max(@settled_count() - 1, 0) * max_cost
    and every node, cost in @costs {
      cost >= 0
        and (cost == unreached or cost <= @settled_count() * max_cost)
        and (if @is_settled[node] {
          cost <= @radius and 0 <= @turns[node] < @settled_count()
        } else {
          @turns[node] == max_count
        })
        and if @next[node] is some(hop) {
          node != @root
            and crosses(@edges, node, hop)
            and hop.node < @costs.size
            and @is_settled[hop.node]
            and @turns[hop.node] < @turns[node]
            and cost == @costs[hop.node] + @edges[hop.edge].cost
        } else {
          node == @root or cost == unreached
        }
    }
}

// Each node that's been reached is settled, or else its cost is on offer.
spec fn Search.has_offers(self) -> Bool {
  @is_settled.size == @costs.size
    and is_heap(@offers.items(), is_nearer)
    and (every offer in @offers.items() {
      offer.node < @costs.size
        and @costs[offer.node] <= offer.cost < unreached
        and @radius <= offer.cost
    })
    and every node, cost in @costs {
      @is_settled[node] or cost == unreached or @offers.items().has(Offer { cost, node })
    }
}

// Whether all that's changed is that some nodes that aren't settled have cheaper paths.
spec fn Search.follows_from(self, before: Search) -> Bool {
  @edges == before.edges
    and @root == before.root
    and @radius == before.radius
    and @is_settled == before.is_settled
    and @costs.size == before.costs.size
    and every node, cost in @costs {
      cost == before.costs[node] or (cost < before.costs[node] and not @is_settled[node])
    }
}

// Whether none of the node's neighbors would gain by a hop to it.
spec fn has_tried_edges(edges: [Edge], costs: [Int], node: Int) -> Bool {
  every edge in edges {
    edge.is_within(costs.size)
      and (if edge.a == node { costs[edge.b] <= costs[node] + edge.cost })
      and if edge.b == node { costs[edge.a] <= costs[node] + edge.cost }
  }
}

proof fn costs_agree(search: Search, tree: Tree, node: Int) {
  require tree.next == search.next, adds_costs(search.edges, tree.next, tree.lengths)
  require 0 <= node < tree.next.size
  claim tree.lengths[node].cost
    == if search.costs[node] == unreached { 0 } else { search.costs[node] }
  decreases tree.depth(node)

  if tree.step(node) is some(hop) { costs_agree(search, tree, hop.node) }
}

pub proof fn no_way_is_cheaper(tree: Tree, edges: [Edge], root: Int, from: Int, way: [Hop]) {
  require spans_network(tree, edges, root), is_shortest(tree, edges), leads(edges, from, way, root)
  claim 0 <= from < tree.next.size and is_attached(tree, root, from)
  claim tree.lengths[from].cost <= cost_of(edges, way)
  decreases way.size

  if way.first() is some(hop) { no_way_is_cheaper(tree, edges, root, hop.node, way[1..]) }
}

pub proof fn route_reaches_root(tree: Tree, edges: [Edge], root: Int, from: Int) {
  require spans_network(tree, edges, root), is_attached(tree, root, from)
  claim leads(edges, from, tree.route(from), root), tree.reaches(from, root)
  decreases tree.depth(from)

  if tree.step(from) is some(hop) { route_reaches_root(tree, edges, root, hop.node) }
}
