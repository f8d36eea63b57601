// The words in which the package's claims speak of graphs and orders. Those for a Forest are in
// forest_meaning.stet. None of this is compiled, and each is meant to be plainly right, since a
// claim says no more than its words do.
//
// A graph is a list of Links, so that each edge carries the index that breaks its ties.
import ./links { Edge, Link, Order }

// The lowest item that the links connect this one to. Each link merges the parts of its two ends.
pub spec fn part_of<W: Owned>(links: [Link<W>], item: Int) -> Int {
  claim result <= item and (result >= 0 or result == item)

  last = links.last() else return item
  earlier = links[..links.size - 1]
  part = part_of(earlier, item)
  a = part_of(earlier, last.a)
  b = part_of(earlier, last.b)
  if part == max(a, b) { min(a, b) } else { part }
}

pub spec fn connects<W: Owned>(links: [Link<W>], x: Int, y: Int) -> Bool {
  part_of(links, x) == part_of(links, y)
}

// How many connected parts the links make of the items.
pub spec fn part_count<W: Owned>(links: [Link<W>], item_count: Int) -> Int {
  range_list(0, item_count).count(item => part_of(links, item) == item)
}

// Whether each of these links leads on from where the one before it ended, from `start` to `end`.
pub spec fn is_route<W: Owned>(links: [Link<W>], start: Int, end: Int) -> Bool {
  last = links.last() else return start == end
  earlier = links[..links.size - 1]
  (last.b == end and is_route(earlier, start, last.a))
    or (last.a == end and is_route(earlier, start, last.b))
}

// Whether the links connect everything that the others do.
pub spec fn spans<W: Owned>(links: [Link<W>], others: [Link<W>]) -> Bool {
  every other in others { connects(links, other.a, other.b) }
}

// Whether no link is between items that the links before it already connect.
pub spec fn has_no_cycle<W: Owned>(links: [Link<W>]) -> Bool {
  every at, link in links { not connects(links[..at], link.a, link.b) }
}

// Whether each of these is one of the links.
pub spec fn are_among<W: Owned>(these: [Link<W>], links: [Link<W>]) -> Bool {
  every one in these {
    any link in links { identical(link, one) }
  }
}

// The graph that some edges make.
pub spec fn numbered<W: Owned + Copy>(edges: [Edge<W>]) -> [Link<W>] {
  require edges.size <= Size.largest()
  require every edge in edges {
    0 <= edge.a <= Size.largest() and 0 <= edge.b <= Size.largest()
  }

  claim result.size == edges.size
    and every at, link in result { link.index == at and link.is_from(edges) }

  last = edges.last() else return []
  index = edges.size - 1
  numbered(edges[..index]) + [Link { index, a: last.a, b: last.b, weight: last.weight }]
}

// Whether a graph is an earlier one followed by some more edges.
pub spec fn continues<W: Owned>(graph: [Link<W>], earlier: [Link<W>], edges: [Edge<W>]) -> Bool {
  graph.size == earlier.size + edges.size
    and identical(graph[..earlier.size], earlier)
    and are_numbered_from(earlier.size, graph[earlier.size..], edges)
}

// Whether the links are these edges, with indexes that count up from `first`.
pub spec fn are_numbered_from<W: Owned>(first: Int, links: [Link<W>], edges: [Edge<W>]) -> Bool {
  links.size == edges.size and every at, link in links {
    link.index == first + at
      and link.a == edges[at].a
      and link.b == edges[at].b
      and identical(link.weight, edges[at].weight)
  }
}

// Whether these are the earlier links or edges, with a new weight on the one that has this index.
pub spec fn corrects<W: Owned>(
  links: [Link<W>],
  earlier: [Link<W>],
  index: Int,
  weight: W,
) -> Bool {
  links.size == earlier.size and every at, link in earlier {
    identical(links[at], if link.index == index { Link { ..link, weight } } else { link })
  }
}

// Whether the caller kept their promise, that `is_at_most` acts as `<=` does on every weight that
// isn't refused.
pub spec fn is_total<W: Owned>(order: Order<W>) -> Bool {
  opaque

  every x: W {
    every y: W {
      every z: W { is_total_on(order, x, y, z) }
    }
  }
}

pub spec fn is_total_on<W: Owned>(order: Order<W>, x: W, y: W, z: W) -> Bool {
  opaque

  if order.is_at_most(x, x) and order.is_at_most(y, y) and order.is_at_most(z, z) {
    (order.is_at_most(x, y) or order.is_at_most(y, x))
      and if order.is_at_most(x, y) and order.is_at_most(y, z) { order.is_at_most(x, z) }
  }
}

// Whether two orders are the same, but perhaps for who gave them.
pub spec fn rank_alike<W: Owned>(order: Order<W>, other: Order<W>) -> Bool {
  identical(order.is_at_most, other.is_at_most) and order.goal == other.goal
}

pub spec fn can_rank_all<W: Owned>(order: Order<W>, links: [Link<W>]) -> Bool {
  every link in links { order.can_rank(link.weight) }
}

pub spec fn is_ascending<W: Owned>(order: Order<W>, links: [Link<W>]) -> Bool {
  links.strictly_sorted((x, y) => order.precedes(x, y))
}

// The links that an edge doesn't precede.
pub spec fn up_to<W: Owned>(order: Order<W>, links: [Link<W>], edge: Link<W>) -> [Link<W>] {
  links.filter(link => not order.precedes(edge, link))
}

// Whether the links can do without an edge, since they connect its ends by nothing that it
// precedes.
pub spec fn covers<W: Owned>(order: Order<W>, links: [Link<W>], edge: Link<W>) -> Bool {
  connects(up_to(order, links, edge), edge.a, edge.b)
}

// Whether the links are edges of the graph, best first, and no edge could improve on them.
pub spec fn are_best<W: Owned>(order: Order<W>, links: [Link<W>], graph: [Link<W>]) -> Bool {
  are_among(links, graph)
    and is_ascending(order, links)
    and every edge in graph { covers(order, links, edge) }
}

// Whether the candidates are different edges of the graph, and can do without all the others.
pub spec fn can_stand_for<W: Owned>(
  order: Order<W>,
  candidates: [Link<W>],
  graph: [Link<W>],
) -> Bool {
  can_rank_all(order, graph)
    and are_among(candidates, graph)
    and candidates.all_distinct(link => link.index)
    and every edge in graph { covers(order, candidates, edge) }
}

// Whether this is what stably sorting a graph's edges gives.
pub spec fn is_stable_sort<W: Owned>(order: Order<W>, sorted: [Link<W>], graph: [Link<W>]) -> Bool {
  sorted.sorted((x, y) => order.is_better(x.weight, y.weight))
    and keeps_ties(sorted, graph, (x, y) => order.is_better(x.weight, y.weight))
}

// Goes through some edges in order, and keeps each one that closes no cycle.
pub spec fn without_cycles<W: Owned>(edges: [Link<W>]) -> [Link<W>] {
  last = edges.last() else return []
  kept = without_cycles(edges[..edges.size - 1])
  if connects(kept, last.a, last.b) { kept } else { kept + [last] }
}

// Whether some links are edges of a graph that connect all that it does, with no cycle.
pub spec fn is_spanning_forest<W: Owned>(links: [Link<W>], graph: [Link<W>]) -> Bool {
  are_among(links, graph) and spans(links, graph) and has_no_cycle(links)
}

// What's left once every link that's worse than a threshold is removed.
pub spec fn no_worse_than<W: Owned>(order: Order<W>, links: [Link<W>], threshold: W) -> [Link<W>] {
  links.filter(link => not order.is_better(threshold, link.weight))
}

// Whether an edge is between two items, the earlier one first, and weighs what their distance is.
pub spec fn is_measured<T, W: Owned, E>(
  edge: Link<W>,
  items: [T],
  distance: fn(T, T) -> W fails E,
) -> Bool {
  edge.a < edge.b < items.size
    and distance(items[edge.a], items[edge.b]) returns weight
    and identical(weight, edge.weight)
}

// Whether a graph has an edge for each pair of items, in the order (0, 1), (0, 2), …, (1, 2),
// (1, 3) and so on.
pub spec fn lists_pairs<T, W: Owned, E>(
  graph: [Link<W>],
  items: [T],
  distance: fn(T, T) -> W fails E,
) -> Bool {
  (every at, edge in graph { edge.index == at and is_measured(edge, items, distance) })
    and has_pairs_in_order(graph, items.size)
}

pub spec fn has_pairs_in_order<W: Owned>(graph: [Link<W>], item_count: Int) -> Bool {
  graph.strictly_sorted((x, y) => x.a < y.a or (x.a == y.a and x.b < y.b))
    and every b in 0..item_count {
      every a in 0..b { has_pair(graph, a, b) }
    }
}

pub spec fn has_pair<W: Owned>(graph: [Link<W>], a: Int, b: Int) -> Bool {
  opaque

  any edge in graph { edge.a == a and edge.b == b }
}

// Whether these are two items, the earlier one first, whose distance isn't at most itself.
pub spec fn is_unordered<T, W: Owned, E>(
  a: Size,
  b: Size,
  items: [T],
  distance: fn(T, T) -> W fails E,
  order: Order<W>,
) -> Bool {
  a < b < items.size
    and distance(items[a], items[b]) returns weight
    and not order.is_at_most(weight, weight)
}

// Whether `distance` gives a weight for two items, and that weight is at most itself.
pub spec fn can_measure<T, W: Owned, E>(
  a: Int,
  b: Int,
  items: [T],
  distance: fn(T, T) -> W fails E,
  order: Order<W>,
) -> Bool {
  opaque

  0 <= a < b < items.size
    and distance(items[a], items[b]) returns weight
    and order.is_at_most(weight, weight)
}

pub spec fn can_measure_all<T, W: Owned, E>(
  items: [T],
  distance: fn(T, T) -> W fails E,
  order: Order<W>,
) -> Bool {
  every b in 0..items.size {
    every a in 0..b { can_measure(a, b, items, distance, order) }
  }
}

// The same, for just the pairs that have one of the items from `first_new` on.
pub spec fn can_measure_from<T, W: Owned, E>(
  first_new: Int,
  items: [T],
  distance: fn(T, T) -> W fails E,
  order: Order<W>,
) -> Bool {
  every b in first_new..items.size {
    every a in 0..b { can_measure(a, b, items, distance, order) }
  }
}
