// Why no spanning forest beats the best links, at any threshold or in total.
import ../links { Goal, Link, Order }
import ../meaning {
  are_among, are_best, can_rank_all, connects, covers, is_total, no_worse_than, part_of, spans,
  up_to,
}
import ./parts
import ./ranking

// At any threshold, the best links connect all that the graph's edges do.
pub proof fn best_links_span_at<W: Owned>(
  order: Order<W>,
  links: [Link<W>],
  graph: [Link<W>],
  threshold: W,
) {
  require is_total(order),
    can_rank_all(order, graph),
    are_best(order, links, graph),
    order.can_rank(threshold)

  spec kept = no_worse_than(order, links, threshold)
  claim spans(kept, no_worse_than(order, graph, threshold))

  prove every edge in graph {
    if not order.is_better(threshold, edge.weight) { connects(kept, edge.a, edge.b) }
  } by {
    prove every link in links {
      if order.is_better(threshold, link.weight) { order.precedes(edge, link) }
    } by {
      ranking.weights_are_ordered(order, threshold, edge.weight, link.weight)
      ranking.weights_are_ordered(order, edge.weight, link.weight, link.weight)
    }

    parts.more_links_connect_more(up_to(order, links, edge), kept)
  }
}

// So at any threshold, they connect just what the graph's edges do.
pub proof fn same_parts_at<W: Owned>(
  order: Order<W>,
  links: [Link<W>],
  graph: [Link<W>],
  threshold: W,
) {
  require is_total(order),
    can_rank_all(order, graph),
    are_best(order, links, graph),
    order.can_rank(threshold)
  claim every x: Int {
    part_of(no_worse_than(order, links, threshold), x)
      == part_of(no_worse_than(order, graph, threshold), x)
  }

  best_links_span_at(order, links, graph, threshold)
  parts.spanning_keeps_parts(
    no_worse_than(order, links, threshold),
    no_worse_than(order, graph, threshold),
  )
  parts.more_links_connect_more(
    no_worse_than(order, links, threshold),
    no_worse_than(order, graph, threshold),
  )
}

// Lower is better, whatever the goal.
pub spec fn cost(goal: Goal, weight: Int) -> Int {
  if goal is :minimum { weight } else { -weight }
}

pub spec fn count_within(links: [Link<Int>], goal: Goal, limit: Int) -> Int {
  links.count(link => cost(goal, link.weight) <= limit)
}

// The total cost, if each link costs at least `floor`.
pub spec fn total_above(links: [Link<Int>], goal: Goal, floor: Int) -> Int {
  links.sum(link => max(cost(goal, link.weight), floor))
}

pub proof fn counts_by_cost(order: Order<Int>, links: [Link<Int>], limit: Int) {
  spec threshold = cost(order.goal, limit)

  require Int.min_value() <= threshold <= Int.max_value()
  require every x: Int {
    every y: Int { order.is_at_most(x, y) == (x <= y) }
  }

  claim no_worse_than(order, links, threshold).size == count_within(links, order.goal, limit)
}

// Lowering the floor by 1 saves 1 on each link that's under it, so whoever has more of those saves
// more.
pub proof fn more_cheap_links_cost_less(
  ours: [Link<Int>],
  theirs: [Link<Int>],
  goal: Goal,
  floor: Int,
  highest: Int,
) {
  require ours.size == theirs.size, floor <= highest
  require every link in ours { cost(goal, link.weight) <= highest }
  require every link in theirs { cost(goal, link.weight) <= highest }
  require every limit in floor..highest {
    count_within(theirs, goal, limit) <= count_within(ours, goal, limit)
  }

  decreases highest - floor
  claim total_above(ours, goal, floor) <= total_above(theirs, goal, floor)

  if floor < highest {
    more_cheap_links_cost_less(ours, theirs, goal, floor + 1, highest)
    raising_the_floor(ours, goal, floor)

    // The step compares what each of the two saves.
    raising_the_floor(theirs, goal, floor)
  }
}

proof fn raising_the_floor(links: [Link<Int>], goal: Goal, floor: Int) {
  claim total_above(links, goal, floor + 1)
    == total_above(links, goal, floor) + count_within(links, goal, floor)
}

pub proof fn costs_add_up(links: [Link<Int>], goal: Goal, floor: Int) {
  require every link in links { floor <= cost(goal, link.weight) }
  claim total_above(links, goal, floor) == cost(goal, links.sum(link => link.weight))
}
