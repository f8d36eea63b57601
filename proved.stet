// The rules of NOTES.md, proved of any forest that's the best for a graph. Each call that makes a
// forest claims that its own is. proofs/scaffolding.stet has what it takes to get them proved for
// any distances, and for both Int and F64.

part proofs/scaffolding

import ./links { Edge, Goal, Link }
import ./meaning {
  are_among, connects, continues, corrects, has_no_cycle, lists_pairs, part_count, part_of,
  is_route, is_spanning_forest, is_stable_sort, is_total, no_worse_than, numbered, rank_alike,
  spans, up_to, without_cycles,
}
import ./proofs/parts
import ./proofs/ranking
import ./proofs/rebuilding
import ./proofs/ties
import ./proofs/totals { cost, count_within }
import ./spanning { BadRecord, Forest, Record }

// The rules below say "better" and "worse" by the package's own comparison, so this says what that
// is.
pub proof fn better_is_lighter_or_heavier(
  forest: Forest<Int>,
  goal: Goal,
  weight: Int,
  other: Int,
) {
  require forest.ranks_by_value(goal)
  claim forest.ordering().is_better(weight, other) == match goal {
    :minimum => weight < other
    :maximum => weight > other
  }
}

// Rule 1: the links are edges of the graph, connect everything that it does, and have no cycle.
pub proof fn forest_spans_the_graph<W: Owned>(forest: Forest<W>, graph: [Link<W>]) {
  require forest.is_best_for(graph)
  claim is_spanning_forest(forest.links, graph)

  prove every edge in graph { connects(forest.links, edge.a, edge.b) } by {
    parts.more_links_connect_more(up_to(forest.ordering(), forest.links, edge), forest.links)
  }
}

// Rule 1, for weights that can't be added: any other spanning forest has as many links, and for
// each weight, no more that are at least that good.
pub proof fn no_forest_is_better<W: Owned>(
  forest: Forest<W>,
  graph: [Link<W>],
  other: [Link<W>],
  threshold: W,
) {
  spec order = forest.ordering()

  require forest.is_best_for(graph), is_spanning_forest(other, graph), order.can_rank(threshold)

  claim other.size == forest.links.size
  claim no_worse_than(order, other, threshold).size
    <= no_worse_than(order, forest.links, threshold).size

  forest_spans_the_graph(forest, graph)
  parts.forests_are_smallest(other, forest.links)
  parts.forests_are_smallest(forest.links, other)
  totals.best_links_span_at(order, forest.links, graph, threshold)
  parts.filter_has_no_cycle(other, link => not order.is_better(threshold, link.weight))
  parts.forests_are_smallest(
    no_worse_than(order, other, threshold),
    no_worse_than(order, forest.links, threshold),
  )
}

// Rule 1, for Ints: no spanning forest is lighter than the minimum one, or heavier than the
// maximum. This names `<=` itself, so it would also catch a slip in how the package compares
// weights.
pub proof fn no_forest_has_a_better_total(
  item_count: Size,
  edges: [Edge<Int>],
  goal: Goal,
  other: [Link<Int>],
) {
  claim if spanning.of_edges(item_count, edges, goal) returns forest
      and is_spanning_forest(other, numbered(edges)) {
    match goal {
      :minimum => forest.links.sum(link => link.weight) <= other.sum(link => link.weight)
      :maximum => forest.links.sum(link => link.weight) >= other.sum(link => link.weight)
    }
  }

  if spanning.of_edges(item_count, edges, goal) returns forest
      and is_spanning_forest(other, numbered(edges)) {
    total_is_best(forest, numbered(edges), other)
  }
}

// The same for any forest of Ints in their own order, such as one that of_distances makes.
pub proof fn total_is_best(forest: Forest<Int>, graph: [Link<Int>], other: [Link<Int>]) {
  spec order = forest.ordering()

  require forest.is_best_for(graph), is_spanning_forest(other, graph)
  require forest.ranks_by_value(order.goal)

  claim match order.goal {
    :minimum => forest.links.sum(link => link.weight) <= other.sum(link => link.weight)
    :maximum => forest.links.sum(link => link.weight) >= other.sum(link => link.weight)
  }

  goal = order.goal
  lowest = min(cost(goal, Int.min_value()), cost(goal, Int.max_value()))
  highest = max(cost(goal, Int.min_value()), cost(goal, Int.max_value()))
  no_forest_is_better(forest, graph, other, 0)
  prove every limit in lowest..highest {
    count_within(other, goal, limit) <= count_within(forest.links, goal, limit)
  } by {
    no_forest_is_better(forest, graph, other, cost(goal, limit))
    totals.counts_by_cost(order, other, limit)
  }

  totals.more_cheap_links_cost_less(forest.links, other, goal, lowest, highest)
  totals.costs_add_up(forest.links, goal, lowest)
  totals.costs_add_up(other, goal, lowest)
}

// Rule 2: the links are exactly what stably sorting the edges and keeping each one that closes no
// cycle would give, in the same order.
pub proof fn ties_go_to_the_earlier_edge<W: Owned>(
  forest: Forest<W>,
  graph: [Link<W>],
  sorted: [Link<W>],
) {
  require forest.is_best_for(graph), is_stable_sort(forest.ordering(), sorted, graph)
  claim identical(forest.links, without_cycles(sorted))

  // A stable sort puts the edges in the same order that ranks the links.
  ranking.stable_sort_ascends(forest.ordering(), sorted, graph)
  ties.best_links_close_no_cycle(forest.ordering(), forest.links, sorted)
}

// Rule 3: there's a path exactly when the graph connects the two items, and it follows its edges.
pub proof fn paths_follow_the_graph<W: Owned + Copy>(
  forest: Forest<W>,
  graph: [Link<W>],
  start: Int,
  end: Int,
) {
  require forest.is_best_for(graph)
  claim if forest.bottleneck_path(start, end) returns found {
    (found is not none) == connects(graph, start, end)
      and if found is some(path) {
        forest.has_path(path, start, end) and are_among(path.links, graph)
      }
  }

  forest_spans_the_graph(forest, graph)
  parts.spanning_keeps_parts(forest.links, graph)
  parts.more_links_connect_more(forest.links, graph)
}

// Rule 3: if there's any route through the graph with no edge worse than some weight, then a path
// is found, and none of its links is worse than that either.
pub proof fn no_route_has_a_better_worst_edge<W: Owned + Copy>(
  forest: Forest<W>,
  graph: [Link<W>],
  route: [Link<W>],
  start: Int,
  end: Int,
  limit: W,
) {
  spec order = forest.ordering()

  require forest.is_best_for(graph), order.can_rank(limit)
  require are_among(route, graph), is_route(route, start, end)
  require every edge in route { not order.is_better(limit, edge.weight) }

  claim if forest.bottleneck_path(start, end) returns found {
    found is some(path) and every link in path.links { not order.is_better(limit, link.weight) }
  }

  good = no_worse_than(order, forest.links, limit)
  totals.best_links_span_at(order, forest.links, graph, limit)
  parts.routes_connect(route, good, start, end)
  ranking.worse_links_come_last(order, forest.links, limit)
  ranking.good_links_come_first(order, forest.links, limit)
  parts.more_links_connect_more(good, forest.links)
}

// Rule 3: a path's `worst` is one of its links, and each other one is better, or ties and is
// earlier.
pub proof fn worst_is_the_worst<W: Owned + Copy>(
  forest: Forest<W>,
  graph: [Link<W>],
  start: Int,
  end: Int,
) {
  require forest.is_best_for(graph)
  claim if forest.bottleneck_path(start, end) returns some(path) {
    if path.worst is some(worst) {
      are_among([worst], path.links) and every link in path.links {
        identical(link, worst) or forest.ordering().precedes(link, worst)
      }
    } else {
      start == end
    }
  }
}

// Rule 4: two items share a group exactly when edges no worse than the threshold connect them.
pub proof fn groups_are_the_parts_at_a_threshold<W: Owned>(
  forest: Forest<W>,
  graph: [Link<W>],
  threshold: W,
) {
  require forest.is_best_for(graph)
  claim if forest.groups_at(threshold) returns groups {
    groups.divides(forest.item_count)
      and groups.are_parts_of(no_worse_than(forest.ordering(), graph, threshold))
  }

  if forest.ordering().can_rank(threshold) {
    ranking.worse_links_come_last(forest.ordering(), forest.links, threshold)
    totals.same_parts_at(forest.ordering(), forest.links, graph, threshold)
  }
}

// Rule 5: `split_into` takes any count from the number of the graph's connected parts up to the
// number of items.
pub proof fn each_part_has_one_tree<W: Owned>(forest: Forest<W>, graph: [Link<W>]) {
  require forest.is_best_for(graph)
  claim forest.tree_count() == part_count(graph, forest.item_count)

  forest_spans_the_graph(forest, graph)
  parts.forests_count_parts(forest.links, forest.item_count)
  parts.spanning_keeps_parts(forest.links, graph)
  parts.more_links_connect_more(forest.links, graph)
  count_same(
    range_list(0, forest.item_count),
    item => part_of(forest.links, item) == item,
    item => part_of(graph, item) == item,
  )
}

// Rule 8: only one forest is best for a graph. Growing, correcting and restoring each claim to give
// that one, so however they're mixed, the links are those that everything at once would give.
pub proof fn only_one_forest_is_best<W: Owned>(
  forest: Forest<W>,
  other: Forest<W>,
  graph: [Link<W>],
) {
  require forest.is_best_for(graph), other.is_best_for(graph)
  require rank_alike(forest.ordering(), other.ordering())
  claim identical(forest.links, other.links)

  rebuilding.best_links_agree(
    forest.ordering(),
    forest.links,
    other.links,
    graph,
    forest.links.size,
  )
  rebuilding.best_links_agree(forest.ordering(), other.links, forest.links, graph, other.links.size)
}

// Rule 8, for one round of edges. This makes the real calls, so it shows that their claims fit
// together.
pub fn edges_can_come_later<W: Ordered + Owned + Copy>(
  item_count: Size,
  edges: [Edge<W>],
  old_item_count: Size,
  old_edge_count: Size,
  goal: Goal,
) -> ProofOnly<Bool> {
  require old_item_count <= item_count, old_edge_count <= edges.size
  claim if succeeds { result }

  whole = spanning.of_edges(item_count, edges, goal)
  var grown = spanning.of_edges(old_item_count, edges[..old_edge_count], goal)
  prove continues(numbered(edges), numbered(edges[..old_edge_count]), edges[old_edge_count..])
  grown.add_edges(item_count - old_item_count, edges[old_edge_count..])
  proof only_one_forest_is_best(grown, whole, numbered(edges))
  proof_only(grown.item_count == whole.item_count and identical(grown.links, whole.links))
}

// Rule 8, for one round of items. `rows` is a table that stands for any distance function.
pub fn items_can_come_later(
  item_count: Size,
  old_item_count: Size,
  rows: [List<Int?>],
  take is_at_most: fn(Int, Int) -> Bool,
  goal: Goal,
) -> ProofOnly<Bool> {
  require old_item_count <= item_count
  claim if succeeds { result }

  items = List<Size>.filled_by(item_count, item => item)
  whole = spanning.of_distances_with(items, (a, b) => look_up(rows, a, b), is_at_most, goal)
  var grown = spanning.of_distances_with(
    items[..old_item_count],
    (a, b) => look_up(rows, a, b),
    is_at_most,
    goal,
  )
  spec before = grown
  grown.add_items(items, (a, b) => look_up(rows, a, b))

  // Both calls were given the same order.
  prove identical(before.ordering(), whole.ordering())
    and identical(grown.ordering(), whole.ordering())
  spec rule = every earlier: [Link<Int>] {
    every graph: [Link<Int>] {
      if is_total(whole.ordering())
          and lists_pairs(earlier, items[..old_item_count], (a, b) => look_up(rows, a, b))
          and lists_pairs(graph, items, (a, b) => look_up(rows, a, b)) {
        grown.is_best_for(graph)
          and whole.is_best_for(graph)
          and identical(grown.ordering(), whole.ordering())
      }
    }
  }

  proof_only(rule)
}

// Rule 8: a correction that's accepted gives what the right weight would have at first.
pub fn weights_can_come_later<W: Ordered + Owned + Copy>(
  item_count: Size,
  edges: [Edge<W>],
  index: Size,
  weight: W,
  goal: Goal,
) -> ProofOnly<Bool> {
  require index < edges.size
  claim if succeeds { result }

  var right = copy edges
  right[index].weight = weight
  whole = spanning.of_edges(item_count, right, goal)
  var corrected = spanning.of_edges(item_count, edges, goal)
  prove corrects(numbered(right), numbered(edges), index, weight)
  corrected.correct_weight(index, weight)
  proof only_one_forest_is_best(corrected, whole, numbered(right))
  proof_only(identical(corrected.links, whole.links))
}

// Rules 8 and 9: a forest's own record is never refused, and gives it back.
pub fn saving_loses_nothing<W: Ordered + Owned + Copy>(
  item_count: Size,
  edges: [Edge<W>],
  goal: Goal,
) -> ProofOnly<Bool> {
  claim if succeeds { result }
  claim never fails BadRecord

  forest = spanning.of_edges(item_count, edges, goal)
  restored = spanning.restore(forest.save())
  proof_only(
    restored.ranks_by_value(goal)
      and restored.is_best_for(numbered(edges))
      and identical(restored.links, forest.links)
  )
}

// Rule 10: however a forest got an order of my own, and however it then changed, its record never
// comes back without one.
pub fn own_order_is_never_lost(
  edges: [Edge<Int>],
  rows: [List<Int?>],
  record: Record<Int>,
  take is_at_most: fn(Int, Int) -> Bool,
  goal: Goal,
  start: Start,
  changes: [Change],
) -> ProofOnly<Bool> {
  claim if succeeds { result }

  var forest = match start {
    :edges(item_count) => spanning.of_edges_with(item_count, edges, is_at_most, goal)
    :distances(item_count) => of_any_distances(item_count, rows, is_at_most, goal)
    :record => spanning.restore_with(record, is_at_most)
  }

  for change in changes {
    match change {
      :add_edges(count, more) => forest.add_edges(count, more)
      :add_items(items) => forest.add_items(items, (a, b) => look_up(rows, a, b))
      :correct(index, weight) => forest.correct_weight(index, weight)
    }
  }

  _ = spanning.restore(forest.save()) catch _ { return proof_only(true) }
  proof_only(false)
}
