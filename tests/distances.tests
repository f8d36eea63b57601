import random
import spanning { BadDistance, Edge, Goal }
import ./helpers { gap, is_no_longer }
import ./model { Graph, pairs }

test "points on a line are joined to their neighbors, or to the far end" {
  points = [10, 0, 11, 4]
  shortest = spanning.of_distances(points, gap)
  expect shortest.links.map(link => (link.a, link.b, link.weight))
    == [(0, 2, 1), (1, 3, 4), (0, 3, 6)]
  longest = spanning.of_distances(points, gap, :maximum)
  expect longest.links.map(link => (link.a, link.b)) == [(1, 2), (0, 1), (2, 3)]
}

test "of two tied pairs, the one with the lower first item is earlier" {
  forest = spanning.of_distances([0, 50, 51, 1], gap)
  expect forest.links.map(link => (link.a, link.b)) == [(0, 3), (1, 2), (1, 3)]
}

test "with fewer than two items, nothing is measured" {
  items = List.filled(each(0, 1), 7)
  forest = spanning.of_distances(items, (_, _) => 0.0 / 0.0)
  expect forest.links.is_empty() and forest.tree_count() == items.size
}

test "each pair is measured once, with the earlier item first" {
  var asked = List<(Int, Int)>()
  _ = spanning.of_distances(List.filled_by(30, item => item), (a, b) => {
    asked.push((a, b))
    a * b % 7
  })

  expect asked.sorted() == pairs(30)
}

test "a NaN is refused, even between items that the tree wouldn't join" {
  expect spanning.of_distances([0, 1, 2], (a, b) => if a + b == 3 {
    0.0 / 0.0
  } else {
    1.0
  }) fails BadDistance { a: 1, b: 2 }
}

data Unreadable { name: Text }

fn size_gap(a: Str, b: Str) -> Int {
  if b.is_blank() { fail Unreadable { name: b } }
  gap(a.size, b.size)
}

test "a failure of the distance function reaches the caller" {
  expect spanning.of_distances(["fig", "pear", " "], size_gap) fails Unreadable { name: " " }
}

test "distances may be in an order of the caller's" {
  forest = spanning.of_distances_with(["aaa", "b", "cc"], (a, b) => a + b, is_no_longer)
  expect forest.links.map(link => link.weight) == ["bcc", "aaab"]
}

// The weights are those of the pairs, in order.
fn matches_kruskal(item_count: Size, weights: [Int], goal: Goal) -> Bool {
  var edges = List<Edge<Int>>(), weight_of = Map<(Int, Int), Int>()
  for at, (a, b) in pairs(item_count) {
    edges.push(Edge(a, b, weights[at]))
    weight_of[(a, b)] = weights[at]
  }

  items = List.filled_by(item_count, item => item)
  forest = spanning.of_distances(items, (a, b) => weight_of[(a, b)], goal)
  forest.links == model.kruskal(Graph { item_count, edges }, goal)
}

test "the tree is the one that sorting the pairs would give" (seed: u32, goal: Goal) {
  var rng = random.new(seed)
  item_count = rng.below(25)
  weights = List.filled_by(300, _ => rng.below(2 + item_count))
  expect matches_kruskal(item_count, weights, goal)
}

test "the tree is the one that sorting would give, for every way to give five items two distances" {
  goal = each(Goal.all)
  for number in 0..1024 {
    expect matches_kruskal(5, List.filled_by(10, at => (number >> at) & 1), goal)
  }
}
