// Slow, plain answers that are written from SPEC.md, and use only the package's types.
import spanning { Edge, Goal, Groups, Link }

pub data Graph { item_count: Size, edges: List<Edge<Int>> }

// A generated graph. With so few items and weights, ties, loops and parallel edges are common.
pub data Sketch { item_count: ItemCount, edges: List<(u8, u8, Weight)> }
pub type ItemCount = Int where 1 <= it <= 12
pub type Weight = Int where -2 <= it <= 2

pub fn Sketch.graph(self) -> Graph {
  edges = @edges.map(((a, b, weight)) => Edge<Int>(a % @item_count, b % @item_count, weight))
  Graph { item_count: @item_count, edges }
}

// Generated points on a small grid, and the graph that has an edge between each pair of them.
pub data Cloud { points: List<(Weight, Weight)> } where points.size <= 12

pub fn blocks_apart(p: (Weight, Weight), q: (Weight, Weight)) -> Int {
  (p.0 - q.0).abs() + (p.1 - q.1).abs()
}

pub fn Cloud.graph(self) -> Graph {
  var edges = List<Edge<Int>>()
  for a, point in @points {
    for b in a + 1..@points.size { edges.push(Edge(a, b, blocks_apart(point, @points[b]))) }
  }

  Graph { item_count: @points.size, edges }
}

// Any of the 4,096 graphs on four items in which each pair has no edge, or one that weighs 1 to 3.
pub const small_graph_count = 4096

pub fn small_graph(number: Size) -> Graph {
  var edges = List<Edge<Int>>()
  for at, (a, b) in [(2, 3), (1, 0), (0, 3), (2, 1), (0, 2), (3, 1)] {
    weight = (number >> (2 * at)) & 3
    if weight > 0 { edges.push(Edge(a, b, weight)) }
  }

  Graph { item_count: 4, edges }
}

// Lower is better, whatever the goal.
pub fn badness(weight: Int, goal: Goal) -> Int {
  if goal is :minimum { weight } else { -weight }
}

// Labels each item with the lowest one that the edges connect it to.
pub fn components(item_count: Size, edges: [Edge<Int>]) -> List<Int> {
  var labels = List.filled_by(item_count, item => item)
  for edge in edges { merge(edit labels, edge) }
  labels
}

fn merge(edit labels: List<Int>, edge: Edge<Int>) {
  low = min(labels[edge.a], labels[edge.b])
  high = max(labels[edge.a], labels[edge.b])
  for edit label in labels {
    if label == high { label = low }
  }
}

// Stably sorts the edges, and keeps each one that closes no cycle.
pub fn kruskal(graph: Graph, goal: Goal) -> List<Link<Int>> {
  var labels = components(graph.item_count, []), kept = List<Link<Int>>()
  indexes = List.filled_by(graph.edges.size, index => index)
  for index in indexes.sorted_by(index => badness(graph.edges[index].weight, goal)) {
    edge = graph.edges[index]
    if labels[edge.a] != labels[edge.b] {
      merge(edit labels, edge)
      kept.push(Link { index, a: edge.a, b: edge.b, weight: edge.weight })
    }
  }

  kept
}

pub fn as_edges(links: [Link<Int>]) -> List<Edge<Int>> {
  links.map(link => Edge(link.a, link.b, link.weight))
}

pub fn without_worse(graph: Graph, threshold: Int, goal: Goal) -> List<Edge<Int>> {
  graph.edges.filter(edge => badness(edge.weight, goal) <= badness(threshold, goal))
}

// The best weight that still connects two items once all worse edges have been removed.
pub fn bottleneck(graph: Graph, start: Size, end: Size, goal: Goal) -> Int? {
  weights = Set.of(graph.edges.map(edge => edge.weight)).keys()
  for weight in weights.sorted_by(weight => badness(weight, goal)) {
    labels = components(graph.item_count, without_worse(graph, weight, goal))
    if labels[start] == labels[end] { return weight }
  }

  none
}

// The connected parts, each in ascending order, and in the order of their first items.
pub fn groups(item_count: Size, edges: [Edge<Int>]) -> Groups {
  labels = components(item_count, edges)
  items = List<Size>.filled_by(item_count, item => item)
  firsts = items.filter(item => labels[item] == item)
  Groups {
    members: firsts.map(first => items.filter(item => labels[item] == first)),
    group_of: labels.map(label => firsts.count(first => first < label)),
  }
}

pub fn pairs(item_count: Size) -> List<(Int, Int)> {
  var all = List<(Int, Int)>()
  for a in 0..item_count {
    for b in a + 1..item_count { all.push((a, b)) }
  }

  all
}
