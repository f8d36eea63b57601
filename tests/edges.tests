import random
import spanning { Edge, Goal, Link }
import ./model { Graph, Sketch }

fn kept<W: Ordered + Owned + Copy>(item_count: Size, edges: [Edge<W>], goal: Goal) -> List<Int> {
  spanning.of_edges(item_count, edges, goal).links.map(link => link.index)
}

test "each connected part gets its best tree" {
  edges = [Edge(0, 1, 4), Edge(2, 1, 1), Edge(0, 2, 3), Edge(3, 4, 2)]
  forest = spanning.of_edges(6, edges)
  expect forest.tree_count() == 3
  expect forest.links[0] == Link { index: 1, a: 2, b: 1, weight: 1 }
  expect kept(6, edges, :minimum) == [1, 3, 2]
  expect kept(6, edges, :maximum) == [0, 2, 3]
}

test "a tie goes to the earlier edge, whatever the goal" {
  edges = [Edge(1, 1, 7), Edge(1, 2, 7), Edge(2, 1, 7), Edge(2, 0, 7), Edge(0, 1, 7)]
  expect kept(3, edges, each(Goal.all)) == [1, 3]
}

test "a graph may have no items" {
  forest = spanning.of_edges(0, List<Edge<Int>>())
  expect forest.links.is_empty() and forest.tree_count() == 0
}

test "weights are only compared, so the most extreme ones work" {
  ints = [Edge(0, 1, Int.max_value()), Edge(1, 2, Int.min_value()), Edge(0, 2, 0)]
  expect kept(3, ints, :minimum) == [1, 2] and kept(3, ints, :maximum) == [0, 2]
  floats = [Edge(0, 1, F64.infinity()), Edge(1, 2, 0.0), Edge(1, 2, -0.0)]
  expect kept(3, floats, :minimum) == [1, 0] and kept(3, floats, :maximum) == [0, 1]
}

test "a weight may be text or a tuple" {
  words: List<Edge<Text>> = [Edge(0, 1, "pear"), Edge(1, 2, "fig"), Edge(0, 2, "apple")]
  expect kept(3, words, :minimum) == [2, 1]
  expect kept(2, [Edge(0, 1, (1, 9)), Edge(0, 1, (2, 0)), Edge(0, 1, (1, 3))], :minimum) == [2]
}

test "an edge to an item that doesn't exist is refused" {
  item = each(-1, 2, Int.min_value(), Int.max_value())
  edges = [Edge(0, 1, 5), each(Edge(0, item, 5), Edge(item, 0, 5))]
  expect spanning.of_edges(2, edges) fails :unknown_end(1)
}

test "a NaN is refused, even on a loop or inside a tuple" {
  nan = 0.0 / 0.0
  expect spanning.of_edges(2, [Edge(0, 1, 1.0), Edge(1, 1, nan)]) fails :unordered_weight(1)
  expect spanning.of_edges(2, [Edge(0, 1, (1, nan))]) fails :unordered_weight(0)
}

test "of several bad edges, the first is named" {
  nan = 0.0 / 0.0
  expect spanning.of_edges(2, [Edge(0, 1, nan), Edge(0, 2, 1.0)]) fails :unordered_weight(0)
  expect spanning.of_edges(2, [Edge(0, 2, 1.0), Edge(0, 1, nan)]) fails :unknown_end(0)
}

test "an edge with an unknown end and a NaN is refused for its end" {
  expect spanning.of_edges(2, [Edge(0, 2, 0.0 / 0.0)]) fails :unknown_end(0)
}

fn matches_kruskal(graph: Graph, goal: Goal) -> Bool {
  spanning.of_edges(graph.item_count, graph.edges, goal).links == model.kruskal(graph, goal)
}

test "the forest is the one that sorting would give" (sketch: Sketch, goal: Goal) {
  expect matches_kruskal(sketch.graph(), goal)
}

test "the forest is the one that sorting would give, for every small graph" {
  goal = each(Goal.all)
  for number in 0..model.small_graph_count {
    expect matches_kruskal(model.small_graph(number), goal)
  }
}

test "the forest is the one that sorting would give, for larger graphs from scattered to crowded" {
  edge_count = each(100, 400, 3000)
  var rng = random.new(1)
  edges = List.filled_by(edge_count, _ => Edge<Int>(rng.below(200), rng.below(200), rng.below(30)))
  expect matches_kruskal(Graph { item_count: 200, edges }, each(Goal.all))
}

// This doesn't rely on Kruskal's algorithm being right, since it tries every set of edges.
test "no other spanning forest has a better total" (sketch: Sketch, goal: Goal) {
  item_count = sketch.item_count
  edges = sketch.graph().edges.first_items(8)
  parts = model.components(item_count, edges)
  chosen = model.as_edges(spanning.of_edges(item_count, edges, goal).links)
  expect model.components(item_count, chosen) == parts
  expect chosen.size == item_count - Set.of(parts).size

  for mask in 0..1 << edges.size {
    var other = List<Edge<Int>>()
    for at, edge in edges {
      if ((mask >> at) & 1) == 1 { other.push(edge) }
    }

    if other.size == chosen.size and model.components(item_count, other) == parts {
      expect model.badness(chosen.sum(edge => edge.weight), goal)
        <= model.badness(other.sum(edge => edge.weight), goal)
    }
  }
}
