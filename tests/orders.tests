import spanning { Edge, Goal }
import ./model { Sketch }

// A variant has no `<=` of its own.
type Road = paved | gravel | mud

fn comes_no_later(a: Road, b: Road, ranking: [Road]) -> Bool {
  (ranking.find(a) else ranking.size) <= (ranking.find(b) else ranking.size)
}

test "an order may be on any type, and may depend on data" {
  edges = [Edge(0, 1, Road.mud), Edge(0, 1, Road.paved), Edge(0, 1, Road.gravel)]
  by_fun = comes_no_later(_, _, [:gravel, :mud, :paved])
  expect spanning.of_edges_with(2, edges, by_fun).links[0].weight == :gravel
  expect spanning.of_edges_with(2, edges, by_fun, :maximum).links[0].weight == :paved
}

fn is_no_larger(a: Int, b: Int) -> Bool { a.abs() <= b.abs() }

test "different weights tie if the order ranks them the same" (sketch: Sketch, goal: Goal) {
  graph = sketch.graph()
  sizes = graph.edges.map(edge => Edge(edge.a, edge.b, edge.weight.abs()))
  expected = model.kruskal(model.Graph { ..graph, edges: sizes }, goal)
  forest = spanning.of_edges_with(graph.item_count, graph.edges, is_no_larger, goal)
  expect forest.links.map(link => link.index) == expected.map(link => link.index)
  expect forest.links.all(link => link.weight == graph.edges[link.index].weight)
}

fn is_less(a: Int, b: Int) -> Bool { a < b }

test "an order that's strict by mistake is refused" {
  expect spanning.of_edges_with(2, [Edge(0, 1, 5)], is_less) fails :unordered_weight(0)
}
