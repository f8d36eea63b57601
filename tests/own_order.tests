import json
import spanning { Edge, Forest, Record }
import ./model { indexes }

fn is_no_larger(a: Int, b: Int) -> Bool { a.abs() <= b.abs() }

fn gap(a: Int, b: Int) -> Int { (a - b).abs() }

fn saved(forest: Forest<Int>) -> Record<Int> {
  json.decode<Record<Int>>(json.encode(forest.save()))
}

test "a forest of edges in an order of my own comes back only with an order" {
  record = saved(spanning.of_edges_with(2, [Edge(0, 1, 2)], is_no_larger))
  expect spanning.restore(record) fails _
  var forest = spanning.restore_with(record, is_no_larger)
  forest.add_edges(0, [Edge(0, 1, -5)])
  expect indexes(forest) == [0] and forest.links[0].weight == 2
  forest.correct_weight(0, 1)
  expect spanning.restore(saved(forest)) fails _
}

test "so does a forest of distances" {
  var tree = spanning.of_distances_with([1, 9, 2], gap, is_no_larger)
  expect spanning.restore(saved(tree)) fails _
  tree.add_items([1, 9, 2, 0], gap)
  expect spanning.restore(saved(tree)) fails _
}

test "an older record takes whichever order it's restored with" {
  text = `{"item_count":2,"goal":"minimum","source":{"edges":1},`
    + `"links":[{"index":0,"a":0,"b":1,"weight":2}]}`
  record = json.decode<Record<Int>>(text)
  var natural = spanning.restore(record), own = spanning.restore_with(record, is_no_larger)
  natural.add_edges(0, [Edge(0, 1, -5)])
  expect indexes(natural) == [1] and indexes(spanning.restore(saved(natural))) == [1]
  own.add_edges(0, [Edge(0, 1, -5)])
  expect indexes(own) == [0]
  expect spanning.restore(saved(own)) fails _
}
