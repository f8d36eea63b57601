import random
import spanning { BadDistance, Edge, Forest, Goal }
import ./helpers { answer_alike, gap, indexes, is_no_longer, ring, steps_round }
import ./model { Cloud, blocks_apart }

fn ends(forest: Forest<Int>) -> List<(Int, Int)> { forest.links.map(link => (link.a, link.b)) }

fn never_called(_a: Int, _b: Int) -> Int { panic("nothing should be measured") }

test "an old link can lose a tie to new pairs" {
  var forest = ring(), calls = 0
  expect ends(forest) == [(0, 2), (1, 3), (2, 3)] and indexes(forest) == [1, 4, 5]
  forest.add_items([0, 3, 1, 2, 4], (a, b) => {
    calls += 1
    steps_round(a, b)
  })

  expect calls == 4
  expect ends(forest) == [(0, 2), (0, 4), (1, 3), (1, 4)] and indexes(forest) == [1, 3, 5, 6]
}

test "a shorter list is refused, and the same list changes nothing" {
  var forest = ring()
  expect forest.add_items([0, 3, 1], never_called) fails :short_list(3, 4)
  forest.add_items([0, 3, 1, 2], never_called)
  expect answer_alike(forest, ring())
}

test "a forest made from edges takes no items by distance, even an empty one" {
  var forest = spanning.of_edges(each(0, 2, 5), List<Edge<Int>>())
  expect forest.add_items([1, 9], never_called) fails :made_from_edges
}

test "a forest that has had edges added takes no items by distance, even if they were none" {
  var forest = spanning.of_distances([1, 9, 2], gap)
  forest.add_edges(0, [Edge(0, 1, 7), Edge(0, 1, 5)].first_items(each(0, 2)))
  expect forest.add_items([1, 9, 2, 4], never_called) fails :made_from_edges
}

test "a forest of distances that refused an edge still takes items" {
  var forest = spanning.of_distances([1, 9, 2], gap)
  expect forest.add_edges(0, [Edge(0, 3, 1)]) fails :unknown_end(3)
  forest.add_items([1, 9, 2, 8], gap)
  expect indexes(forest) == [1, 4, 5]
}

test "each pair that has a new item is measured once, with the earlier item first" {
  items = List.filled_by(30, item => item)
  old_count = each(0..=30)
  var forest = spanning.of_distances(items[..old_count], (a, b) => a * b % 7)
  var asked = List<(Int, Int)>()
  forest.add_items(items, (a, b) => {
    asked.push((a, b))
    a * b % 7
  })

  expect asked.sorted() == model.pairs(30).filter(((_, b)) => b >= old_count)
}

data Unreadable { a: Int, b: Int }

test "a bad distance or a failure at any new pair is reported, and changes nothing" {
  items = [0, 1, 2, 3, 4, 5, 6, 7]
  b = each(5..8)
  a = each(0..b)
  before = spanning.of_distances(items[..5], (x, y) => F64(y - x))
  var forest = copy before
  expect forest.add_items(items, (x, y) => if (x, y) == (a, b) {
    0.0 / 0.0
  } else {
    0.5
  }) fails BadDistance { a, b }

  expect forest.add_items(items, (x, y) => if (x, y) == (a, b) {
    fail Unreadable { a, b }
  } else {
    0.5
  }) fails Unreadable { a, b }

  expect forest.item_count == 5 and forest.links == before.links

  forest.add_items(items, (x, y) => F64(y - x))
  expect forest.links == spanning.of_distances(items, (x, y) => F64(y - x)).links
}

test "new distances are ranked in the forest's own order" {
  var forest = spanning.of_distances_with(["aaa", "b"], (a, b) => a + b, is_no_longer)
  forest.add_items(["aaa", "b", "cc"], (a, b) => a + b)
  expect forest.links.map(link => link.weight) == ["bcc", "aaab"]
}

test "rounds of items give what all of them at once would" (cloud: Cloud, seed: u32, goal: Goal) {
  var rng = random.new(seed)
  var forest = spanning.of_distances(cloud.points[..0], blocks_apart, goal)
  while forest.item_count < cloud.points.size {
    points = cloud.points.first_items(forest.item_count + rng.below(5))
    forest.add_items(points, blocks_apart)
    expect forest.links == model.kruskal(Cloud { points }.graph(), goal)
    expect answer_alike(forest, spanning.of_distances(points, blocks_apart, goal))
  }
}

test "added items give the whole tree for distances that follow no pattern" (
  seed: u32,
  goal: Goal,
) {
  var rng = random.new(seed)
  items = List.filled_by(rng.below(60), item => item)
  spread = 2 + rng.below(200)
  weights = List.filled_by(60 * 60, _ => Int(rng.below(spread)))
  old_items = items[..rng.below(items.size + 1)]
  var forest = spanning.of_distances(old_items, (a, b) => weights[60 * a + b], goal)
  forest.add_items(items, (a, b) => weights[60 * a + b])
  expect forest.links == spanning.of_distances(items, (a, b) => weights[60 * a + b], goal).links
}

test "added items give the whole tree for every way to give five items two distances" {
  goal = each(Goal.all)
  items = [0, 1, 2, 3, 4]
  for number in 0..1024 {
    bit = [[0, 0, 1, 2, 3], [0, 0, 4, 5, 6], [0, 0, 0, 7, 8], [0, 0, 0, 0, 9]]
    whole = spanning.of_distances(items, (a, b) => (number >> bit[a][b]) & 1, goal)
    for old_count in 0..5 {
      var forest =
        spanning.of_distances(items[..old_count], (a, b) => (number >> bit[a][b]) & 1, goal)
      forest.add_items(items, (a, b) => (number >> bit[a][b]) & 1)
      expect forest.links == whole.links
    }
  }
}
