// These count every byte that a call asks for, even if it's freed again, so they also limit the
// most that it holds at once. test/costs.stet checks the time.
import random
import sim
import spanning { Edge, Goal }

// At 2,000 items, keeping even one bit for each pair would go over the limit.
test "a distance function takes linear memory" {
  item_count = each(100, 2000)
  goal = each(Goal.all)
  items = List.filled_by(item_count, item => item * 7919 % 1009)
  bytes = sim.bytes_allocated(() => {
    _ = spanning.of_distances(items, (a, b) => (a - b).abs(), goal)
  })

  expect bytes <= 300 * item_count
}

test "an edge list takes memory in proportion to its items and edges" {
  (item_count, edge_count) = each((20_000, 0), (20_000, 20_000), (20, 20_000), (200, 200))
  var rng = random.new(1)
  edges = List.filled_by(edge_count, _ => {
    Edge<Int>(rng.below(item_count), rng.below(item_count), rng.below(1000))
  })

  bytes = sim.bytes_allocated(() => { _ = spanning.of_edges(item_count, edges) })
  expect bytes <= 200 * item_count + 100 * edge_count
}

test "an item that can't be reached from the end of a long line is found out at once" {
  size = 10_000
  forest = spanning.of_edges(size + 1, List.filled_by(size - 1, at => Edge(at, at + 1, 1)))
  bytes = sim.bytes_allocated(() => { expect forest.bottleneck_path(size - 1, size) is none })
  expect bytes <= 500
}
