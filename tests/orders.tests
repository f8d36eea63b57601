// How an order of the caller's ranks weights, and what happens if it's strict or isn't total.
// saved_orders.tests follows one through saving and restoring.
import random
import spanning { BadDistance, BadThreshold, Edge, Goal }
import ./helpers { is_no_larger }
import ./model { Sketch }

// A variant has no `<=` of its own.
type Road = paved | gravel | mud

fn comes_no_later(a: Road, b: Road, ranking: [Road]) -> Bool {
  (ranking.find(a) else ranking.size) <= (ranking.find(b) else ranking.size)
}

test "an order may be on any type, and may depend on data" {
  edges = [Edge(0, 1, Road.mud), Edge(0, 1, Road.paved), Edge(0, 1, Road.gravel)]
  by_fun = comes_no_later(_, _, [:gravel, :mud, :paved])
  expect spanning.of_edges_with(2, edges, by_fun).links[0].weight == :gravel
  expect spanning.of_edges_with(2, edges, by_fun, :maximum).links[0].weight == :paved
}

test "different weights tie if the order ranks them the same" (sketch: Sketch, goal: Goal) {
  graph = sketch.graph()
  sizes = graph.edges.map(edge => Edge(edge.a, edge.b, edge.weight.abs()))
  expected = model.kruskal(model.Graph { ..graph, edges: sizes }, goal)
  forest = spanning.of_edges_with(graph.item_count, graph.edges, is_no_larger, goal)
  expect forest.links.map(link => link.index) == expected.map(link => link.index)
  expect forest.links.all(link => link.weight == graph.edges[link.index].weight)
}

fn is_less(a: Int, b: Int) -> Bool { a < b }

test "an order that's strict by mistake is refused" {
  expect spanning.of_edges_with(2, [Edge(0, 1, 5)], is_less) fails :unordered_weight(0)
}

test "a strict order of distances is refused as soon as there's a weight to compare" {
  expect spanning.of_distances_with([1, 9], (a, b) => b - a, is_less) fails BadDistance {
    a: 0,
    b: 1,
  }

  var lone = spanning.of_distances_with([1], (a, b) => b - a, is_less)
  expect lone.add_items([1, 9], (a, b) => b - a) fails BadDistance { a: 0, b: 1 }
  expect lone.groups_at(3) fails BadThreshold {}
  expect lone.split_into(1).members == [[0]]
}

fn is_no_farther(a: F64, b: F64) -> Bool { b.is_nan() or a <= b }

test "an order may give NaN a place of its own" {
  edges = [Edge(0, 1, 0.0 / 0.0), Edge(0, 1, 9.0), Edge(1, 2, 0.0 / 0.0)]
  forest = spanning.of_edges_with(3, edges, is_no_farther)
  expect forest.links.map(link => link.index) == [1, 2]
  expect forest.groups_at(F64.infinity()).members == [[0, 1], [2]]
}

// Any way at all of comparing the weights 0 to 4, in which each is at most itself.
fn is_marked(a: Int, b: Int, marks: u32) -> Bool { a == b or ((marks >> (5 * a + b)) & 1) == 1 }

// No forest is best in such an order, but the caller's slip mustn't cause a panic or lose an item.
test "an order that isn't total still gives a spanning forest" (seed: u32, marks: u32, goal: Goal) {
  var rng = random.new(seed)
  item_count = 1 + rng.below(30)
  edges = List.filled_by(rng.below(90), _ => {
    Edge<Int>(rng.below(item_count), rng.below(item_count), rng.below(5))
  })

  forest = spanning.of_edges_with(item_count, edges, is_marked(_, _, marks), goal)
  expect forest.split_into(forest.tree_count()) == model.groups(item_count, edges)
  expect forest.groups_at(2).group_of.size == item_count

  // This distance gives another answer each time, so it isn't symmetric either.
  items = List.filled(item_count, 0)
  tree =
    spanning.of_distances_with(items, (_, _) => Int(rng.below(5)), is_marked(_, _, marks), goal)
  expect model.components(item_count, model.as_edges(tree.links)).all(label => label == 0)

  var grown = tree
  grown.add_items(items + List.filled(rng.below(9), 0), (_, _) => Int(rng.below(5)))
  expect grown.tree_count() == 1
  grown.add_edges(1, edges)
  expect grown.tree_count() == 2
}

test "a correction loses no link, even in an order that isn't total" (
  seed: u32,
  marks: u32,
  goal: Goal,
) {
  var rng = random.new(seed)
  edges = List.filled_by(30, at => Edge<Int>(rng.below(at + 1), at + 1, rng.below(5)))
  var forest = spanning.of_edges_with(31, edges, is_marked(_, _, marks), goal)
  forest.correct_weight(rng.below(30), rng.below(5))
  expect forest.tree_count() == 1
}
