// Lemmas about the order of weights and of links.
import ../links { Link, Order }
import ../meaning {
  are_among, are_best, can_rank_all, covers, is_ascending, is_stable_sort, is_total, is_total_on,
  no_worse_than, rank_alike, up_to,
}
import ./parts

pub proof fn weights_are_ordered<W: Owned>(order: Order<W>, x: W, y: W, z: W) {
  require is_total(order), order.can_rank(x), order.can_rank(y), order.can_rank(z)
  claim not (order.is_better(x, y) and order.is_better(y, x))
  claim if order.is_better(x, z) { order.is_better(x, y) or order.is_better(y, z) }

  prove is_total_on(order, x, y, z) and is_total_on(order, z, y, x)
}

pub proof fn links_are_ordered<W: Owned>(order: Order<W>, x: Link<W>, y: Link<W>, z: Link<W>) {
  require is_total(order),
    order.can_rank(x.weight),
    order.can_rank(y.weight),
    order.can_rank(z.weight)
  claim not (order.precedes(x, y) and order.precedes(y, x))
  claim x.index == y.index or order.precedes(x, y) or order.precedes(y, x)
  claim if order.precedes(x, z) { order.precedes(x, y) or order.precedes(y, z) }

  // Indexes only settle ties, so this follows from the order of the weights.
  weights_are_ordered(order, x.weight, y.weight, z.weight)
  weights_are_ordered(order, y.weight, z.weight, x.weight)
  weights_are_ordered(order, z.weight, x.weight, y.weight)
}

// A stable sort by weight puts a graph's edges in the order of `precedes`.
pub proof fn stable_sort_ascends<W: Owned>(order: Order<W>, sorted: [Link<W>], graph: [Link<W>]) {
  require is_total(order), can_rank_all(order, graph), every at, edge in graph { edge.index == at }
  require is_stable_sort(order, sorted, graph)
  claim is_ascending(order, sorted)
}

pub proof fn like_orders_agree<W: Owned>(
  order: Order<W>,
  other: Order<W>,
  links: [Link<W>],
  graph: [Link<W>],
) {
  require rank_alike(order, other), is_total(order), are_best(order, links, graph)
  claim is_total(other) and are_best(other, links, graph)

  prove every edge in graph { covers(other, links, edge) } by {
    parts.more_links_connect_more(up_to(order, links, edge), up_to(other, links, edge))
  }
}

// The order of the links doesn't matter to what they cover.
pub proof fn more_links_cover_more<W: Owned>(
  order: Order<W>,
  fewer: [Link<W>],
  more: [Link<W>],
  edge: Link<W>,
) {
  require are_among(fewer, more), covers(order, fewer, edge)
  claim covers(order, more, edge)

  parts.more_links_connect_more(up_to(order, fewer, edge), up_to(order, more, edge))
}

pub proof fn can_be_sorted<W: Owned>(order: Order<W>, graph: [Link<W>]) {
  require is_total(order), can_rank_all(order, graph)
  claim is_strict_weak_order(graph, (x, y) => order.is_better(x.weight, y.weight))
}

// In links that are in order, those that are worse than a threshold come last.
pub proof fn worse_links_come_last<W: Owned>(order: Order<W>, links: [Link<W>], threshold: W) {
  require is_total(order),
    can_rank_all(order, links),
    is_ascending(order, links),
    order.can_rank(threshold)
  claim links.is_partitioned(link => not order.is_better(threshold, link.weight))
}

pub proof fn good_links_come_first<W: Owned>(order: Order<W>, links: [Link<W>], threshold: W) {
  require links.is_partitioned(link => not order.is_better(threshold, link.weight))

  spec good = no_worse_than(order, links, threshold)
  claim identical(good, links[..good.size])

  if links.last() is some(last) and order.is_better(threshold, last.weight) {
    good_links_come_first(order, links[..links.size - 1], threshold)
  }
}
