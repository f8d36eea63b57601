import spanning { BadThreshold, Edge, Forest, Goal, ImpossibleCount }
import ./helpers { is_no_longer }
import ./model { Cloud, Graph, Sketch }

fn square_and_loner(goal: Goal) -> Forest<Int> {
  spanning.of_edges(5, [Edge(4, 0, 1), Edge(3, 1, 5), Edge(0, 3, 5), Edge(4, 1, 9)], goal)
}

test "an edge that ties with the threshold stays" {
  expect square_and_loner(:minimum).groups_at(4).members == [[0, 4], [1], [2], [3]]
  expect square_and_loner(:minimum).groups_at(5).members == [[0, 1, 3, 4], [2]]
}

test "in a maximum forest, it's the lighter edges that are removed" {
  groups = square_and_loner(:maximum).groups_at(9)
  expect groups.members == [[0], [1, 4], [2], [3]] and groups.group_of == [0, 1, 2, 3, 1]
}

test "a threshold is compared in the forest's own order" {
  edges: List<Edge<Text>> = [Edge(0, 1, "zz"), Edge(1, 2, "aaa")]
  expect spanning.of_edges_with(3, edges, is_no_longer).groups_at("bb").members == [[0, 1], [2]]
}

test "a threshold of NaN is refused, but an infinite one isn't" {
  forest = spanning.of_edges(2, [Edge(0, 1, 1.5)])
  expect forest.groups_at(0.0 / 0.0) fails BadThreshold {}
  expect forest.groups_at(F64.infinity()).members == [[0, 1]]
}

fn check_thresholds(graph: Graph, forest: Forest<Int>, goal: Goal) {
  for threshold in -3..=9 {
    remaining = model.without_worse(graph, threshold, goal)
    expect forest.groups_at(threshold) == model.groups(graph.item_count, remaining)
  }
}

test "groups are the graph's parts without its worse edges" (sketch: Sketch, goal: Goal) {
  graph = sketch.graph()
  check_thresholds(graph, spanning.of_edges(graph.item_count, graph.edges, goal), goal)
}

test "groups of items with distances are the parts without the worse pairs" (
  cloud: Cloud,
  goal: Goal,
) {
  check_thresholds(
    cloud.graph(),
    spanning.of_distances(cloud.points, model.blocks_apart, goal),
    goal,
  )
}

test "a count that falls inside a tie cuts the later edge" {
  expect square_and_loner(:minimum).split_into(3).members == [[0, 4], [1, 3], [2]]
}

test "an impossible count is refused, with the range that's possible" {
  count = each(Int.min_value(), -1, 0, 1, 6, Int.max_value())
  forest = square_and_loner(:minimum)
  expect forest.split_into(count) fails ImpossibleCount { count, fewest: 2, most: 5 }
}

test "no items make no groups" {
  forest = spanning.of_edges(0, List<Edge<Int>>())
  expect forest.split_into(0).members.is_empty() and forest.groups_at(0).members.is_empty()
  expect forest.split_into(1) fails ImpossibleCount { count: 1, fewest: 0, most: 0 }
}

fn check_counts(graph: Graph, forest: Forest<Int>, goal: Goal) {
  merges = model.as_edges(model.kruskal(graph, goal))
  for done in 0..=merges.size {
    groups = forest.split_into(graph.item_count - done)
    expect groups.members.size == graph.item_count - done
    expect groups == model.groups(graph.item_count, merges[..done])
  }

  expect forest.split_into(graph.item_count - merges.size - 1) fails ImpossibleCount { .. }
}

test "a count gives what merging the closest groups would" (sketch: Sketch, goal: Goal) {
  graph = sketch.graph()
  check_counts(graph, spanning.of_edges(graph.item_count, graph.edges, goal), goal)
}

test "a count of items with distances gives what merging the closest groups would" (
  cloud: Cloud,
  goal: Goal,
) {
  check_counts(cloud.graph(), spanning.of_distances(cloud.points, model.blocks_apart, goal), goal)
}
