import random
import spanning { Edge, Forest, Goal }
import ./helpers { answer_alike, gap, indexes, is_no_longer, sample }
import ./model { Cloud, Graph }

test "new edges replace worse links, and lose ties to old ones" {
  var forest = sample(:minimum)
  expect indexes(forest) == [3, 0, 1]
  forest.add_edges(2, [Edge(3, 4, 5), Edge(1, 4, 2), Edge(0, 1, 4)])
  expect indexes(forest) == [5, 3, 0, 4] and forest.item_count == 6 and forest.tree_count() == 2
  path = try forest.bottleneck_path(0, 2)
  expect path.items == [0, 1, 4, 3, 2] and path.worst?.index == 4
  expect forest.groups_at(4).members == [[0, 1, 4], [2, 3], [5]]
}

test "a maximum forest stays one" {
  var forest = sample(:maximum)
  expect indexes(forest) == [2, 1, 3]
  forest.add_edges(2, [Edge(3, 4, 5), Edge(1, 4, 2), Edge(0, 1, 4)])
  expect indexes(forest) == [2, 1, 4, 3]
  expect forest.groups_at(4).members == [[0, 1, 2], [3, 4], [5]]
}

test "new edges come after all the pairs, and after edges that weren't kept" {
  var forest = spanning.of_distances([1, 9, 2], gap)
  expect indexes(forest) == [1, 2]
  forest.add_edges(0, [Edge(0, 1, 7)])
  expect indexes(forest) == [1, 2]
  forest.add_edges(0, [Edge(0, 1, 5)])
  expect indexes(forest) == [1, 4]
}

test "a bad edge is named by the index that it would have had, and changes nothing" {
  var forest = sample(:minimum)
  expect forest.add_edges(1, [Edge(3, 4, 5), Edge(4, 5, 1)]) fails :unknown_end(5)
  expect forest.item_count == 4 and answer_alike(forest, sample(:minimum))
  forest.add_edges(1, [Edge(3, 4, 5)])
  expect indexes(forest) == [3, 0, 4, 1]
}

test "of several bad new edges, the first is named" {
  var forest = spanning.of_edges(2, [Edge(0, 1, 1.0)])
  nan = 0.0 / 0.0
  expect forest.add_edges(0, [Edge(1, 1, nan), Edge(-1, 0, 1.0)]) fails :unordered_weight(1)
  expect forest.add_edges(0, [Edge(-1, 0, 1.0), Edge(1, 1, nan)]) fails :unknown_end(1)
}

test "new edges are ranked in the forest's own order" {
  var forest = spanning.of_edges_with(2, [Edge<Text>(0, 1, "aaa")], is_no_longer)
  forest.add_edges(0, [Edge<Text>(0, 1, "zz"), Edge<Text>(0, 1, "bb")])
  expect indexes(forest) == [1]
}

fn check_rounds(take forest: Forest<Int>, take graph: Graph, seed: u32, goal: Goal) {
  var rng = random.new(seed)
  for _ in 0..5 {
    new_item_count = rng.below(3)
    count = graph.item_count + new_item_count
    edges = List.filled_by(rng.below(min(count * 3, 8) + 1), _ => {
      Edge<Int>(rng.below(count), rng.below(count), rng.below(4))
    })

    forest.add_edges(new_item_count, edges)
    graph = Graph { item_count: count, edges: graph.edges + edges }
    expect forest.links == model.kruskal(graph, goal)
    expect answer_alike(forest, spanning.of_edges(count, graph.edges, goal))
  }
}

test "rounds of edges give what all of them at once would" (seed: u32, goal: Goal) {
  empty = Graph { item_count: 0, edges: [] }
  check_rounds(spanning.of_edges(0, empty.edges, goal), empty, seed, goal)
}

test "rounds of edges after distances give what everything at once would" (
  cloud: Cloud,
  seed: u32,
  goal: Goal,
) {
  forest = spanning.of_distances(cloud.points, model.blocks_apart, goal)
  check_rounds(forest, cloud.graph(), seed, goal)
}
