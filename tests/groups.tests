import spanning { BadThreshold, Edge, Forest, Goal }
import ./model { Cloud, Graph, Sketch }

fn sample(goal: Goal) -> Forest<Int> {
  spanning.of_edges(5, [Edge(4, 0, 1), Edge(3, 1, 5), Edge(0, 3, 5), Edge(4, 1, 9)], goal)
}

test "an edge that ties with the threshold stays" {
  expect sample(:minimum).groups_at(4).members == [[0, 4], [1], [2], [3]]
  expect sample(:minimum).groups_at(5).members == [[0, 1, 3, 4], [2]]
}

test "in a maximum forest, it's the lighter edges that are removed" {
  groups = sample(:maximum).groups_at(9)
  expect groups.members == [[0], [1, 4], [2], [3]] and groups.group_of == [0, 1, 2, 3, 1]
}

fn is_no_longer(a: Text, b: Text) -> Bool { a.size <= b.size }

test "a threshold is compared in the forest's own order" {
  edges: List<Edge<Text>> = [Edge(0, 1, "zz"), Edge(1, 2, "aaa")]
  expect spanning.of_edges_with(3, edges, is_no_longer).groups_at("bb").members == [[0, 1], [2]]
}

test "a threshold of NaN is refused, but an infinite one isn't" {
  forest = spanning.of_edges(2, [Edge(0, 1, 1.5)])
  expect forest.groups_at(0.0 / 0.0) fails BadThreshold {}
  expect forest.groups_at(F64.infinity()).members == [[0, 1]]
}

fn check_thresholds(graph: Graph, forest: Forest<Int>, goal: Goal) {
  for threshold in -3..=9 {
    remaining = model.without_worse(graph, threshold, goal)
    expect forest.groups_at(threshold) == model.groups(graph.item_count, remaining)
  }
}

test "groups are the graph's parts without its worse edges" (sketch: Sketch, goal: Goal) {
  graph = sketch.graph()
  check_thresholds(graph, spanning.of_edges(graph.item_count, graph.edges, goal), goal)
}

test "so they are for items with distances" (cloud: Cloud, goal: Goal) {
  check_thresholds(
    cloud.graph(),
    spanning.of_distances(cloud.points, model.blocks_apart, goal),
    goal,
  )
}
