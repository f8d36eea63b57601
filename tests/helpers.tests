// The forests, orders and distances that several test files use. The slow model is in model.tests.
import json
import spanning { Edge, Forest, Goal, Record }

// A triangle of the items 0, 1 and 2, with item 3 hanging from it. The minimum forest's links, as
// index: (a, b, weight), are 3: (2, 3, 3), 0: (0, 1, 4) and 1: (1, 2, 6).
pub fn sample(goal: Goal = :minimum) -> Forest<Int> {
  spanning.of_edges(4, [Edge(0, 1, 4), Edge(1, 2, 6), Edge(0, 2, 7), Edge(2, 3, 3)], goal)
}

// Four of the places on a ring of five. Its links are 1: (0, 2, 1), 4: (1, 3, 1) and 5: (2, 3, 1).
pub fn ring() -> Forest<Int> { spanning.of_distances([0, 3, 1, 2], steps_round) }

// The fewest steps between two places on a ring of five.
pub fn steps_round(x: Int, y: Int) -> Int { min((x - y).abs(), 5 - (x - y).abs()) }

pub fn gap(a: Int, b: Int) -> Int { (a - b).abs() }

pub fn is_no_longer(a: Text, b: Text) -> Bool { a.size <= b.size }

pub fn is_no_larger(a: Int, b: Int) -> Bool { a.abs() <= b.abs() }

// A forest's record, once it has been written as JSON and read back.
pub fn through_json(forest: Forest<Int>) -> Record<Int> {
  json.decode<Record<Int>>(json.encode(forest.save()))
}

pub fn indexes<W: Owned>(forest: Forest<W>) -> List<Int> { forest.links.map(link => link.index) }

// Whether two forests give the same answer to every question.
pub fn answer_alike(forest: Forest<Int>, other: Forest<Int>) -> Bool {
  count = forest.item_count
  if count != other.item_count or forest.links != other.links { return false }
  for start in 0..count {
    for end in 0..count {
      if forest.bottleneck_path(start, end) != other.bottleneck_path(start, end) { return false }
    }
  }

  for group_count in forest.tree_count()..=count {
    if forest.split_into(group_count) != other.split_into(group_count) { return false }
  }

  forest.links.all(link => forest.groups_at(link.weight) == other.groups_at(link.weight))
}
