// Routes a small backbone toward London, and then breaks it in several ways.
import redblue { Color, Edge, Failure, Trees }

table City  | title: Str {
  london    | "London"
  paris     | "Paris"
  amsterdam | "Amsterdam"
  frankfurt | "Frankfurt"
  zurich    | "Zurich"
  milan     | "Milan"
  rome      | "Rome"
}

// The cost is the delay in milliseconds.
fn link(a: City, b: City, cost: u32) -> Edge { Edge { a: Int(a), b: Int(b), cost } }

fn title(node: Int) -> Str { City.all[node].title }

fn print_paths(trees: Trees, city: City) {
  for color in Color.all {
    path = trees.path(Int(city), color) else continue
    stops = path.map(hop => title(hop.node)).join(" > ")
    Console.print("{color.name.pad_end(4)} {city.title} > {stops}")
  }
}

fn print_detour(trees: Trees, city: City, failure: Failure) {
  lost = match failure {
    :node(node) => "{title(node)}"
    :edge(edge) => "{title(trees.edges[edge].a)}-{title(trees.edges[edge].b)}"
  }

  if trees.detour(Int(city), failure) is some(detour) {
    Console.print(
      "Without {lost}, {city.title} takes {detour.color.name}: "
        + "{detour.length.hops} hops, {detour.length.cost} ms, {detour.extra_cost} ms longer"
    )
  } else {
    Console.print("Without {lost}, {city.title} is cut off")
  }
}

fn main() {
  edges = [
    link(:london, :paris, 4),
    link(:london, :amsterdam, 4),
    link(:amsterdam, :frankfurt, 4),
    link(:paris, :frankfurt, 5),
    link(:paris, :zurich, 5),
    link(:frankfurt, :milan, 6),
    link(:zurich, :milan, 3),
    link(:milan, :rome, 5),
  ]

  trees = Trees.new(City.all.size, edges, root: Int(City.london))
  print_paths(trees, :rome)
  print_detour(trees, :rome, :edge(0))
  print_detour(trees, :rome, :node(Int(City.frankfurt)))
  print_detour(trees, :rome, :node(Int(City.milan)))
}
