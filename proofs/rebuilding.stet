// Why a forest can be rebuilt from its links alone, without the edges that it dropped.
import ../links { Edge, Link, Order }
import ../meaning {
  are_among, are_best, are_numbered_from, can_rank_all, can_stand_for, connects, continues, covers,
  has_no_cycle, is_ascending, is_total, up_to, without_cycles,
}
import ./parts
import ./ranking
import ./ties

pub proof fn links_cover_themselves<W: Owned>(order: Order<W>, links: [Link<W>], edge: Link<W>) {
  require are_among([edge], links), order.can_rank(edge.weight)
  claim covers(order, links, edge)
}

// Links that cover some others also cover whatever those do.
pub proof fn covering_passes_on<W: Owned>(
  order: Order<W>,
  links: [Link<W>],
  others: [Link<W>],
  edge: Link<W>,
) {
  require is_total(order), can_rank_all(order, links), can_rank_all(order, others)
  require order.can_rank(edge.weight), covers(order, others, edge)
  require every other in others { covers(order, links, other) }
  claim covers(order, links, edge)

  good = up_to(order, links, edge)
  prove every other in others {
    if not order.precedes(edge, other) { connects(good, other.a, other.b) }
  } by {
    prove every link in links {
      if order.precedes(edge, link) { order.precedes(other, link) }
    } by {
      ranking.links_are_ordered(order, edge, other, link)
    }

    parts.more_links_connect_more(up_to(order, links, other), good)
  }

  parts.spanning_keeps_parts(good, up_to(order, others, edge))
}

pub proof fn links_can_be_sorted<W: Owned>(order: Order<W>, links: [Link<W>]) {
  require is_total(order), can_rank_all(order, links)
  claim is_strict_weak_order(links, (x, y) => order.precedes(x, y))
}

pub proof fn sorted_links_ascend<W: Owned>(order: Order<W>, sorted: [Link<W>], links: [Link<W>]) {
  require is_total(order), can_rank_all(order, links), links.all_distinct(link => link.index)
  require is_permutation(sorted, links), sorted.sorted((x, y) => order.precedes(x, y))
  claim can_rank_all(order, sorted) and is_ascending(order, sorted)
}

pub proof fn best_candidates_are_best<W: Owned>(
  order: Order<W>,
  links: [Link<W>],
  candidates: [Link<W>],
  graph: [Link<W>],
) {
  require is_total(order),
    can_stand_for(order, candidates, graph),
    are_best(order, links, candidates)
  claim are_best(order, links, graph)

  prove every edge in graph { covers(order, links, edge) } by {
    covering_passes_on(order, links, candidates, edge)
  }
}

// The best links of a graph, and some more edges, can stand for that graph and those edges.
pub proof fn links_stand_for_their_graph<W: Owned>(
  order: Order<W>,
  links: [Link<W>],
  earlier: [Link<W>],
  added: [Link<W>],
) {
  require can_rank_all(order, earlier), can_rank_all(order, added), are_best(order, links, earlier)
  require every at, edge in earlier { edge.index == at }
  require every at, edge in added { edge.index == earlier.size + at }
  claim can_stand_for(order, links + added, earlier + added)

  prove every edge in earlier { covers(order, links + added, edge) } by {
    ranking.more_links_cover_more(order, links, links + added, edge)
  }

  prove every edge in added { covers(order, links + added, edge) } by {
    links_cover_themselves(order, links + added, edge)
  }
}

pub proof fn best_links_differ<W: Owned>(order: Order<W>, links: [Link<W>], graph: [Link<W>]) {
  require are_best(order, links, graph), every at, edge in graph { edge.index == at }
  claim every link in links {
    link.index < graph.size and identical(graph[link.index], link)
  }

  claim links.all_distinct(link => link.index)
}

// Two lists of a graph's best links agree as far as any count.
pub proof fn best_links_agree<W: Owned>(
  order: Order<W>,
  ours: [Link<W>],
  theirs: [Link<W>],
  graph: [Link<W>],
  count: Int,
) {
  require is_total(order), can_rank_all(order, graph), every at, edge in graph { edge.index == at }
  require are_best(order, ours, graph), are_best(order, theirs, graph)
  require has_no_cycle(ours), has_no_cycle(theirs), 0 <= count <= ours.size
  decreases count
  claim count <= theirs.size and identical(ours[..count], theirs[..count])

  if count > 0 {
    at = count - 1
    best_links_agree(order, ours, theirs, graph, at)
    next_link_is_matched(order, ours, theirs, graph, at)
    next_link_is_matched(order, theirs, ours, graph, at)
    ranking.links_are_ordered(order, ours[at], theirs[at], theirs[at])
  }
}

// The links before ours don't connect its ends, so they need another to cover it.
proof fn next_link_is_matched<W: Owned>(
  order: Order<W>,
  ours: [Link<W>],
  theirs: [Link<W>],
  graph: [Link<W>],
  at: Int,
) {
  require is_total(order), can_rank_all(order, graph), are_among(ours, graph), has_no_cycle(ours)
  require are_best(order, theirs, graph)
  require 0 <= at < ours.size, at <= theirs.size, identical(ours[..at], theirs[..at])
  claim at < theirs.size and not order.precedes(ours[at], theirs[at])

  if at == theirs.size or order.precedes(ours[at], theirs[at]) {
    prove every later in at..theirs.size { order.precedes(ours[at], theirs[later]) } by {
      ranking.links_are_ordered(order, ours[at], theirs[later], theirs[at])
    }

    parts.more_links_connect_more(up_to(order, theirs, ours[at]), theirs[..at])
  }
}

// A graph that's in order and has no cycle is its own best forest.
pub proof fn forests_keep_every_link<W: Owned>(
  order: Order<W>,
  links: [Link<W>],
  graph: [Link<W>],
) {
  require is_ascending(order, graph), has_no_cycle(graph)
  require are_best(order, links, graph), has_no_cycle(links)
  claim identical(links, graph)

  ties.best_links_close_no_cycle(order, links, graph)
  no_cycle_is_dropped(graph)
}

proof fn no_cycle_is_dropped<W: Owned>(links: [Link<W>]) {
  require has_no_cycle(links)
  claim identical(without_cycles(links), links)

  if links.size > 0 { no_cycle_is_dropped(links[..links.size - 1]) }
}
