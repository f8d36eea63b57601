// An order of the caller's through saving and restoring: when a record asks for it, and that it
// isn't lost. orders.tests has how one ranks weights.
import json
import random
import spanning { Edge, Forest, Goal, Record }
import ./helpers { gap, indexes, is_no_larger, through_json }
import ./model { Cloud, Sketch, blocks_apart }

test "a forest of edges in an order of my own comes back only with an order" {
  record = through_json(spanning.of_edges_with(2, [Edge(0, 1, 2)], is_no_larger))
  expect spanning.restore(record) fails :missing_order
  var forest = spanning.restore_with(record, is_no_larger)
  forest.add_edges(0, [Edge(0, 1, -5)])
  expect indexes(forest) == [0] and forest.links[0].weight == 2
  forest.correct_weight(0, 1)
  expect spanning.restore(through_json(forest)) fails :missing_order
}

test "a forest of distances in an order of my own comes back only with an order" {
  var tree = spanning.of_distances_with([1, 9, 2], gap, is_no_larger)
  expect spanning.restore(through_json(tree)) fails :missing_order
  tree.add_items([1, 9, 2, 0], gap)
  expect spanning.restore(through_json(tree)) fails :missing_order
}

test "the missing order comes before any other reason" {
  var record = spanning.of_edges_with(3, [Edge(0, 1, 2), Edge(1, 2, -5)], is_no_larger).save()
  expect spanning.restore(record) fails :missing_order
  record.item_count = -1
  expect spanning.restore(record) fails :missing_order
  expect spanning.restore_with(record, is_no_larger) fails :impossible_count
}

test "an older record takes whichever order it's restored with" {
  text = `{"item_count":2,"goal":"minimum","source":{"edges":1},`
    + `"links":[{"index":0,"a":0,"b":1,"weight":2}]}`
  record = json.decode<Record<Int>>(text)
  var natural = spanning.restore(record), own = spanning.restore_with(record, is_no_larger)
  natural.add_edges(0, [Edge(0, 1, -5)])
  expect indexes(natural) == [1] and indexes(spanning.restore(through_json(natural))) == [1]
  own.add_edges(0, [Edge(0, 1, -5)])
  expect indexes(own) == [0]
  expect spanning.restore(through_json(own)) fails :missing_order
}

test "a restored forest keeps both its goal and my order, for groups, paths and corrections" {
  edges = [Edge(0, 1, -6), Edge(1, 2, 6), Edge(0, 2, -7), Edge(2, 3, 3), Edge(1, 3, -3)]
  record = through_json(spanning.of_edges_with(4, edges, is_no_larger, :maximum))
  var forest = spanning.restore_with(record, is_no_larger)
  expect indexes(forest) == [2, 0, 3] and forest.groups_at(-6).members == [[0, 1, 2], [3]]
  path = try forest.bottleneck_path(1, 3)
  expect path.items == [1, 0, 2, 3] and path.worst?.index == 3

  forest.correct_weight(3, -7)
  expect indexes(forest) == [2, 3, 0] and (try forest.bottleneck_path(1, 3)).worst?.index == 0
  expect forest.correct_weight(0, 5) fails :might_be_beaten(0)
}

test "a record that says it has no order of my own restores, and is saved without saying so" {
  fields = `"item_count":2,"goal":"maximum","source":"distances",`
    + `"links":[{"index":0,"a":0,"b":1,"weight":8}]`
  record = json.decode<Record<Int>>(`{` + fields + `,"has_own_order":false}`)
  expect json.encode(spanning.restore(record).save()) == `{` + fields + `}`
}

// This agrees with the natural order, so nothing in the links can give it away.
fn agrees_with_natural(a: Int, b: Int) -> Bool { a <= b }

test "a record needs an order exactly if one was given when its forest was made or last restored" (
  sketch: Sketch,
  cloud: Cloud,
  seed: u32,
  goal: Goal,
) {
  var rng = random.new(seed), points = cloud.points, was_given = each(false, true)
  var forest = match (each(false, true), was_given) {
    (false, false) => spanning.of_edges(sketch.item_count, sketch.graph().edges, goal)
    (false, true) =>
      spanning.of_edges_with(sketch.item_count, sketch.graph().edges, agrees_with_natural, goal)
    (true, false) => spanning.of_distances(points, blocks_apart, goal)
    (true, true) => spanning.of_distances_with(points, blocks_apart, agrees_with_natural, goal)
  }

  for _ in 0..8 {
    record = through_json(forest)
    if was_given {
      expect spanning.restore(record) fails :missing_order
    } else {
      expect spanning.restore(record).save() == record
    }

    match rng.below(5) {
      0 => forest.add_edges(1, [Edge<Int>(0, forest.item_count, rng.below(5))])
      1 if forest.links.first() is some(link) => {
        forest.correct_weight(link.index, link.weight - model.badness(1, goal))
      }
      2 if record.source is :distances => {
        points.push((0, 1))
        forest.add_items(points, blocks_apart)
      }
      3 => {
        forest = spanning.restore_with(record, agrees_with_natural)
        was_given = true
      }
      else => if not was_given { forest = spanning.restore(record) }
    }
  }
}
