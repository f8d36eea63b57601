import json
import random
import spanning { Edge, Forest, Goal, Link, Record }
import ./helpers { answer_alike, gap, indexes, is_no_longer, sample }
import ./model { Cloud, Graph, Sketch, badness, blocks_apart }

fn corrected(take forest: Forest<Int>, index: Int, weight: Int) -> Forest<Int> {
  forest.correct_weight(index, weight)
  forest
}

test "links, paths and groups go by a corrected weight" {
  forest = corrected(sample(), 1, 2)
  expect indexes(forest) == [1, 3, 0] and forest.links.sum(link => link.weight) == 9
  path = try forest.bottleneck_path(0, 3)
  expect path.items == [0, 1, 2, 3] and path.worst?.index == 0
  expect forest.groups_at(3).members == [[0], [1, 2, 3]]
}

test "a corrected link's ties go to the earlier index" {
  ahead = corrected(sample(), 1, 3)
  expect indexes(ahead) == [1, 3, 0] and ahead.split_into(2).members == [[0], [1, 2, 3]]
  behind = corrected(sample(), 1, 4)
  expect indexes(behind) == [3, 0, 1] and behind.split_into(2).members == [[0, 1], [2, 3]]
  same = corrected(sample(), 1, 6)
  expect same.save() == sample().save() and answer_alike(same, sample())
}

test "a link can get worse if no edge was dropped" {
  line = spanning.of_edges(4, [Edge(0, 1, 4), Edge(1, 2, 6), Edge(2, 3, 3)])
  expect indexes(line) == [2, 0, 1]
  var forest = corrected(line, 2, 9)
  expect indexes(forest) == [0, 1, 2] and forest.links.sum(link => link.weight) == 19
  expect forest.split_into(2).members == [[0, 1, 2], [3]]

  // This would have lost to the old weight.
  forest.add_edges(0, [Edge(2, 3, 8)])
  expect indexes(forest) == [0, 1, 3]
}

test "in a maximum forest, a higher weight is the better one" {
  expect indexes(sample(:maximum)) == [2, 1, 3]
  forest = corrected(sample(:maximum), 3, 8)
  expect indexes(forest) == [3, 2, 1] and forest.groups_at(7).members == [[0, 2, 3], [1]]
  expect corrected(forest, 1, 3) fails :might_be_beaten(1)
}

test "an index that no link has is refused" {
  var forest = sample()
  index = each(2, 4, -1, Int.min_value(), Int.max_value())
  expect forest.correct_weight(index, 1) fails :unknown_link(named) and named == index
  expect forest.save() == sample().save() and answer_alike(forest, sample())
}

test "a weight that can't be ordered is refused, unless the index is too" {
  edges = [Edge(0, 1, 4.0), Edge(1, 2, 6.0), Edge(0, 2, 7.0), Edge(2, 3, 3.0)]
  var forest = spanning.of_edges(4, edges)
  before = forest.save()
  expect forest.correct_weight(1, 0.0 / 0.0) fails :unordered_weight(1)
  expect forest.save() == before
  expect forest.correct_weight(4, 0.0 / 0.0) fails :unknown_link(4)
  expect forest.save() == before
}

// At 9, link 1 would lose to the edge (0, 2, 7), which the forest no longer has.
test "a worse weight that a dropped edge might beat is refused" {
  var forest = each(sample(), spanning.restore(sample().save()))
  expect forest.correct_weight(1, 9) fails :might_be_beaten(1)
  expect forest.save() == sample().save() and answer_alike(forest, sample())
}

test "a corrected forest of distances counts as made from edges" {
  tree = spanning.of_distances([1, 9, 2], gap)
  expect indexes(tree) == [1, 2] and corrected(tree, 2, 7).save().source == :edges(3)
  var forest = corrected(tree, 2, 0)
  expect indexes(forest) == [2, 1]
  expect forest.add_items([1, 9, 2, 8], gap) fails :made_from_edges
  forest.add_edges(1, [Edge(2, 3, 5)])
  expect indexes(forest) == [2, 1, 3]
}

test "after a refusal, a forest of distances still takes items" {
  var forest = spanning.of_distances([1, 9, 2], gap)
  expect forest.correct_weight(0, 1) fails :unknown_link(0)
  expect forest.correct_weight(2, 9) fails :might_be_beaten(2)
  forest.add_items([1, 9, 2, 8], gap)
  expect answer_alike(forest, spanning.of_distances([1, 9, 2, 8], gap))
}

test "a correction is saved, and a restored or grown forest can be corrected" {
  text = json.encode(corrected(sample(), 1, 2).save())
  var forest = spanning.restore(json.decode<Record<Int>>(text))
  expect forest.links[0] == Link { index: 1, a: 1, b: 2, weight: 2 }
  forest.add_edges(0, [Edge(0, 2, 3)])
  expect indexes(forest) == [1, 3, 4]
  forest.correct_weight(4, 1)
  expect indexes(forest) == [4, 1, 3]
}

test "a correction goes by the caller's own order, and keeps a new weight that only ties" {
  edges = [Edge<Text>(0, 1, "bb"), Edge<Text>(1, 2, "ccc"), Edge<Text>(0, 2, "dddd")]
  var forest = spanning.of_edges_with(3, edges, is_no_longer)
  expect forest.correct_weight(1, "aaaaa") fails :might_be_beaten(1)
  forest.correct_weight(1, "z")
  forest.correct_weight(0, "yy")
  expect forest.links.map(link => link.weight) == ["z", "yy"]
}

fn keeps(graph: Graph, goal: Goal, index: Size, weight: Int) -> Bool {
  var changed = copy graph
  changed.edges[index].weight = weight
  model.kruskal(changed, goal).any(link => link.index == index)
}

// Doubling leaves room for a weight between any two others.
fn doubled(graph: Graph) -> Graph {
  Graph { ..graph, edges: graph.edges.map(edge => Edge(edge.a, edge.b, 2 * edge.weight)) }
}

// A graph with the same forest, in which each dropped edge runs beside a link, and only just lost.
fn with_rivals(graph: Graph, goal: Goal, link: Link<Int>) -> Graph {
  var edges = List.filled(graph.edges.size, Edge(link.a, link.b, link.weight + badness(1, goal)))
  for kept in model.kruskal(graph, goal) { edges[kept.index] = graph.edges[kept.index] }
  Graph { ..graph, edges }
}

test "any mix of correcting, growing and saving gives the whole forest, or has to be refused" (
  sketch: Sketch,
  seed: u32,
  goal: Goal,
) {
  var rng = random.new(seed), graph = doubled(sketch.graph())
  if each(false, true) { graph.edges = model.as_edges(model.kruskal(graph, goal)) }
  var forest = spanning.of_edges(graph.item_count, graph.edges, goal)
  for _ in 0..12 {
    weight = 2 * rng.below(7) - 6
    if forest.links.is_empty() or rng.below(4) == 0 {
      graph.item_count += 1
      edge = Edge(rng.below(graph.item_count), rng.below(graph.item_count), weight)
      graph.edges.push(edge)
      forest.add_edges(1, [edge])
    } else {
      link = forest.links[rng.below(forest.links.size)]
      twin = with_rivals(graph, goal, link)
      expect spanning.of_edges(twin.item_count, twin.edges, goal).save() == forest.save()
      if keeps(twin, goal, link.index, weight) {
        forest.correct_weight(link.index, weight)
        graph.edges[link.index].weight = weight
      } else {
        expect forest.correct_weight(link.index, weight) fails :might_be_beaten(_)
      }
    }

    whole = spanning.of_edges(graph.item_count, graph.edges, goal)
    expect forest.links == model.kruskal(graph, goal)
    expect forest.save() == whole.save() and answer_alike(forest, whole)
    if rng.below(3) == 0 { forest = spanning.restore(forest.save()) }
  }
}

// The links are 1: (0, 2, 1) and 2: (1, 2, 7), so the dropped pair is known to be worse than 7.
test "a link of distances can get worse while it comes before the links beside it" {
  tree = spanning.of_distances([1, 9, 2], gap)
  expect corrected(tree, 1, 5).groups_at(4).members == [[0], [1], [2]]
  expect indexes(corrected(tree, 1, 7)) == [1, 2]
  expect corrected(tree, 1, 8) fails :might_be_beaten(1)
  expect corrected(spanning.of_distances([1, 9], gap), 0, 99).links[0].weight == 99

  // Once it counts as made from edges, it no longer knows the ends of what it dropped.
  expect corrected(corrected(tree, 1, 5), 1, 6) fails :might_be_beaten(1)
}

// Pairs with the same forest, in which each one that was dropped only just lost.
fn with_close_pairs(graph: Graph, goal: Goal) -> Graph {
  var edges = graph.edges.map(edge => {
    worst = model.bottleneck(graph, edge.a, edge.b, goal) else panic("an edge connects its ends")
    Edge(edge.a, edge.b, worst + badness(1, goal))
  })

  for kept in model.kruskal(graph, goal) { edges[kept.index] = graph.edges[kept.index] }
  Graph { ..graph, edges }
}

fn ties_with_earlier_neighbor(links: [Link<Int>], link: Link<Int>, weight: Int) -> Bool {
  links.any(other => {
    other.weight == weight
      and other.index < link.index
      and Set.of([link.a, link.b, other.a, other.b]).size == 3
  })
}

test "but for ties, a forest of distances refuses only what some pair could beat" (
  cloud: Cloud,
  goal: Goal,
) {
  graph = doubled(cloud.graph())
  twin = with_close_pairs(graph, goal)
  tree = spanning.of_distances(cloud.points, (p, q) => 2 * blocks_apart(p, q), goal)
  expect model.kruskal(twin, goal) == tree.links
  for link in tree.links {
    for weight in link.weight - 4..=link.weight + 4 by 2 {
      is_worse = badness(weight, goal) > badness(link.weight, goal)
      if keeps(twin, goal, link.index, weight)
          and not (is_worse and ties_with_earlier_neighbor(tree.links, link, weight)) {
        var changed = copy graph
        changed.edges[link.index].weight = weight
        expect corrected(tree, link.index, weight).links == model.kruskal(changed, goal)
      } else {
        expect corrected(tree, link.index, weight) fails :might_be_beaten(_)
      }
    }
  }
}

fn routes(forest: Forest<Int>) -> Map<(Int, Int), Int> {
  Map.of(forest.links, link => ((Int(link.a), Int(link.b)), link.weight))
}

// Corrects each link in turn, by the index that it has now.
fn check_only_that_route_changes(forest: Forest<Int>, change: Int) {
  for (a, b), weight in routes(forest) {
    link = forest.links.first_where(link => link.joins(b, a)) else panic("it's one of the links")
    var expected = routes(forest)
    expected[(a, b)] = weight + change
    expect routes(corrected(forest, link.index, weight + change)) == expected
  }
}

test "however links were renumbered, the one that's found by its ends is the one that changes" (
  sketch: Sketch,
  cloud: Cloud,
  goal: Goal,
) {
  plan = spanning.of_edges(sketch.item_count, sketch.graph().edges, goal)
  kept = spanning.of_edges(plan.item_count, model.as_edges(plan.links), goal)
  expect routes(kept) == routes(plan)
  check_only_that_route_changes(kept, badness(9, goal))

  var tree = spanning.of_distances(cloud.points[..cloud.points.size / 2], blocks_apart, goal)
  tree.add_items(cloud.points, blocks_apart)
  check_only_that_route_changes(tree, badness(-9, goal))
}

test "adding edges, correcting and restoring renumber no link" (cloud: Cloud, goal: Goal) {
  tree = spanning.of_distances(cloud.points, blocks_apart, goal)
  var forest = spanning.restore(tree.save())
  if forest.links.last() is some(last) { forest.correct_weight(last.index, badness(-99, goal)) }
  forest.add_edges(1, [Edge(0, tree.item_count, 0)])
  for link in tree.links {
    expect forest.links.first_where(now => now.joins(link.a, link.b))?.index == link.index
  }
}
