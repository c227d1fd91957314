// Regular networks that several tests use. Every edge costs 1.
import ./model { Network, network_of }

pub fn grid(side: Size) -> Network {
  var pairs = List<(Int, Int)>()
  for node in 0..side * side {
    if node % side > 0 { pairs.push((node - 1, node)) }
    if node >= side { pairs.push((node - side, node)) }
  }

  network_of(side * side, pairs)
}

// The hub is node 0.
pub fn wheel(spokes: Size) -> Network {
  var pairs = List<(Int, Int)>()
  for node in 1..=spokes { pairs.extend([(0, node), (node, node % spokes + 1)]) }
  network_of(spokes + 1, pairs)
}

pub fn complete(node_count: Size) -> Network {
  var pairs = List<(Int, Int)>()
  for a in 0..node_count {
    for b in 0..a { pairs.push((a, b)) }
  }

  network_of(node_count, pairs)
}
