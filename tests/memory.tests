// These count every byte that a call asks for, even if it's freed again, so they also limit the
// most that it holds at once. test/costs.sh checks the time.
import random
import sim
import spanning { Edge, Goal }
import ./helpers { gap }

// At 2,000 items, keeping even one bit for each pair would go over the limit.
test "a distance function takes linear memory" {
  item_count = each(100, 2000)
  goal = each(Goal.all)
  items = List.filled_by(item_count, item => item * 7919 % 1009)
  bytes = sim.bytes_allocated(() => { _ = spanning.of_distances(items, gap, goal) })

  expect bytes <= 300 * item_count
}

test "adding items takes linear memory, however many they are" {
  item_count = 2000
  items = List.filled_by(item_count, item => item * 7919 % 1009)
  var forest = spanning.of_distances(items[..each(0, 1, 1000, 1950, 1999)], gap)
  bytes = sim.bytes_allocated(() => forest.add_items(items, gap))
  expect bytes <= 800 * item_count
}

test "an edge list takes memory in proportion to its items and edges" {
  (item_count, edge_count) = each((20_000, 0), (20_000, 20_000), (20, 20_000), (200, 200))
  var rng = random.new(1)
  edges = List.filled_by(edge_count, _ => {
    Edge<Int>(rng.below(item_count), rng.below(item_count), rng.below(1000))
  })

  bytes = sim.bytes_allocated(() => { _ = spanning.of_edges(item_count, edges) })
  expect bytes <= 200 * item_count + 100 * edge_count
}

test "an item that can't be reached from the end of a long line is found out at once" {
  size = 10_000
  forest = spanning.of_edges(size + 1, List.filled_by(size - 1, at => Edge(at, at + 1, 1)))
  bytes = sim.bytes_allocated(() => { expect forest.bottleneck_path(size - 1, size) is none })
  expect bytes <= 500
}

// Each item hangs from one of the `reach` before it, or now and then starts a tree. So a short
// reach makes deep trees, and a long one makes bushy ones.
fn random_trees(edit rng: random.Rng, item_count: Size, reach: Size) -> List<Edge<Int>> {
  var edges = List<Edge<Int>>()
  for item in 1..item_count {
    parent = item - 1 - rng.below(min(reach, item))
    if rng.below(200) > 0 { edges.push(Edge(parent, item, rng.below(9))) }
  }

  edges
}

test "a path takes memory in proportion to its length, whatever the forest" (seed: u32) {
  var rng = random.new(seed)
  item_count = 600
  forest = spanning.of_edges(item_count, random_trees(edit rng, item_count, each(1, 3, 600)))
  for _ in 0..20 {
    start = rng.below(item_count)
    for end in [start, max(start - 1, 0), rng.below(item_count)] {
      var length = 0
      bytes = sim.bytes_allocated(() => {
        if forest.bottleneck_path(start, end) is some(path) { length = path.links.size }
      })

      expect bytes <= 500 + 200 * length
    }
  }
}
