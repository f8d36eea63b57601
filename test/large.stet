// Runs inputs that are too large for the plain model, and on which a slip in cost would take hours.
import graph { Network }
import random
import spanning { Edge }

const size = 300_000

data Mismatch { what: Text }

// The library's Kruskal is a second opinion, and has the same rule for ties.
fn check_edges(shape: Str, edges: [Edge<u32>]) {
  network = Network.undirected(size, edges.map(edge => (edge.a, edge.b))) else panic("a bad edge")
  expected = network.minimum_spanning_tree(edges.map(edge => edge.weight))
  forest = spanning.of_edges(size, edges)
  if forest.links.map(link => u32(link.index)) != expected {
    fail Mismatch { what: "the links of {shape}" }
  }

  if forest.split_into(size / 2).members.size != size / 2 {
    fail Mismatch { what: "the groups of {shape}" }
  }
}

// Points on a line are joined only to their neighbors, so the tree is as long as the line.
fn check_distances(edit rng: random.Rng) {
  var points = List.filled_by(5000, at => at * at)
  rng.shuffle(edit points)
  tree = spanning.of_distances(points, (a, b) => (a - b).abs())
  if tree.links.sum(link => link.weight) != 4999 * 4999 { fail Mismatch { what: "the line" } }
}

fn main() {
  var rng = random.new(1)
  check_edges("a chain", List.filled_by(size - 1, at => Edge(at, at + 1, u32(size - at))))
  check_edges("a star of ties", List.filled_by(size, at => Edge(at, size - 1, u32(7))))
  tangle =
    List.filled_by(3 * size, _ => Edge<u32>(rng.below(size), rng.below(size), u32(rng.below(999))))
  check_edges("a tangle", tangle)
  check_distances(edit rng)
}
