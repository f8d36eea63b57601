import spanning { Edge, Forest, Goal, UnknownItem }
import ./model { Graph, Sketch }

fn square_and_pair(goal: Goal) -> Forest<Int> {
  edges = [Edge(0, 3, 5), Edge(0, 1, 2), Edge(2, 1, 4), Edge(2, 3, 3), Edge(4, 5, 1)]
  spanning.of_edges(6, edges, goal)
}

test "a path goes the long way round to avoid a bad edge" {
  path = try square_and_pair(:minimum).bottleneck_path(3, 0)
  expect path.items == [3, 2, 1, 0]
  expect path.links.map(link => link.index) == [3, 2, 1]
  expect path.worst?.weight == 4
}

test "in a maximum forest, the worst edge is the lightest" {
  path = try square_and_pair(:maximum).bottleneck_path(0, 1)
  expect path.items == [0, 3, 2, 1] and path.worst?.weight == 3
}

test "a path from an item to itself has no worst edge" {
  path = try square_and_pair(:minimum).bottleneck_path(2, 2)
  expect path.items == [2] and path.links.is_empty() and path.worst is none
}

expect square_and_pair(:minimum).bottleneck_path(2, 5) is none

test "an item that doesn't exist is refused" {
  item = each(-1, 6)
  expect square_and_pair(:minimum).bottleneck_path(item, 0) fails UnknownItem { item }
  expect square_and_pair(:minimum).bottleneck_path(0, item) fails UnknownItem { item }
  expect square_and_pair(:minimum).bottleneck_path(item, item) fails UnknownItem { item }
}

test "if neither end of a path exists, the start is named" {
  expect spanning.of_edges(2, [Edge(0, 1, 4)]).bottleneck_path(7, -1) fails UnknownItem { item: 7 }
}

fn check_path(graph: Graph, forest: Forest<Int>, goal: Goal, start: Size, end: Size) {
  best = model.bottleneck(graph, start, end, goal)
  found = forest.bottleneck_path(start, end)
  expect (found is not none) == (start == end or best is not none)
  path = found else return
  expect path.items.first() == start and path.items.last() == end
  expect Set.of(path.items).size == path.items.size and path.links.size == path.items.size - 1
  for at, link in path.links {
    expect graph.edges[link.index] == Edge(link.a, link.b, link.weight)
    expect Set.of([link.a, link.b]) == Set.of(path.items[at..at + 2])
  }

  expect path.worst == path.links.max_by(link => (model.badness(link.weight, goal), link.index))
  if start != end { expect path.worst?.weight == best }
}

fn check_paths(graph: Graph, forest: Forest<Int>, goal: Goal) {
  for start in 0..graph.item_count {
    for end in 0..graph.item_count { check_path(graph, forest, goal, start, end) }
  }
}

test "no path in the graph has a better worst edge" (sketch: Sketch, goal: Goal) {
  graph = sketch.graph()
  check_paths(graph, spanning.of_edges(graph.item_count, graph.edges, goal), goal)
}

test "no path among items with distances has a better worst edge" (cloud: model.Cloud, goal: Goal) {
  check_paths(cloud.graph(), spanning.of_distances(cloud.points, model.blocks_apart, goal), goal)
}

test "a path may be longer than a recursion could go" {
  size = 100_000
  forest = spanning.of_edges(size, List.filled_by(size - 1, at => Edge(at, at + 1, at % 1000)))
  path = try forest.bottleneck_path(0, size - 1)
  expect path.items == List<Size>.filled_by(size, at => at) and path.worst?.weight == 999
}
