// Times each call on large inputs, and sets an edge list's time beside that of sorting it.
import random
import spanning { Edge }

fn time_edges(item_count: Size, edge_count: Size) {
  var rng = random.new(1)
  var edges = List.filled_by(edge_count, _ => {
    Edge<F64>(rng.below(item_count), rng.below(item_count), rng.float())
  })

  start = Clock.monotonic()
  forest = spanning.of_edges(item_count, edges)
  grown = Clock.monotonic()
  group_count = forest.groups_at(0.1).members.size
  grouped = Clock.monotonic()
  edges.sort_with((x, y) => x.weight < y.weight)
  sorted = Clock.monotonic()

  Console.print("{item_count} items and {edges.size} edges, which sort in {sorted - grouped}:")
  Console.print("  {forest.tree_count()} trees in {grown - start}")
  Console.print("  {group_count} groups in {grouped - grown}")
}

fn time_distances(item_count: Size) {
  var rng = random.new(1)
  points = List.filled_by(item_count, _ => (rng.float(), rng.float()))
  start = Clock.monotonic()
  tree = spanning.of_distances(points, (p, q) => (p.0 - q.0).powi(2) + (p.1 - q.1).powi(2))
  Console.print("{item_count} points: {tree.links.size} links in {Clock.monotonic() - start}")
}

fn main() {
  time_edges(5000, 5_000_000)
  time_edges(100_000, 1_000_000)
  time_edges(1_000_000, 5_000_000)
  time_edges(2_000_000, 2_000_000)
  time_distances(15_000)
  time_distances(30_000)
}
