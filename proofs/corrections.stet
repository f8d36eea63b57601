// Why a correction that's accepted never needs an edge that the forest dropped.
part of spanning

// `after` is rebuilt from the candidates, which are the links of `before` with one corrected.
proof fn corrections_are_best<W: Owned>(
  before: Forest<W>,
  after: Forest<W>,
  position: Int,
  candidates: [Link<W>],
) {
  spec corrected = candidates[position]

  require 0 <= position < candidates.size, is_accepted(before, position, corrected, candidates)
  require after.item_count == before.item_count, identical(after.order, before.order)
  require after.source is :edges(count) and count == before.next_index() and count <= Size.largest()
  require are_among(after.links, candidates)
  require every graph: [Link<W>] {
    if is_total(after.order) and can_stand_for(after.order, candidates, graph) {
      are_best(after.order, after.links, graph)
    }
  }

  claim every earlier: [Link<W>] {
    every graph: [Link<W>] {
      if before.is_best_for(earlier)
          and corrects(graph, earlier, corrected.index, corrected.weight) {
        after.is_best_for(graph) and after.has_indexes_of(before.links)
      }
    }
  } by {
    corrected_links_stand_for_all(before, earlier, position, corrected, candidates, graph)
    no_link_is_lost(before, after, candidates, graph)
  }
}

proof fn corrected_links_stand_for_all<W: Owned>(
  forest: Forest<W>,
  earlier: [Link<W>],
  position: Int,
  corrected: Link<W>,
  candidates: [Link<W>],
  graph: [Link<W>],
) {
  require forest.is_best_for(earlier), is_accepted(forest, position, corrected, candidates)
  require corrects(graph, earlier, corrected.index, corrected.weight)

  claim is_total(forest.order) and can_stand_for(forest.order, candidates, graph)
  claim graph.size == forest.next_index()
  claim every at, edge in graph {
    edge.index == at and edge.a < forest.item_count and edge.b < forest.item_count
  }

  next_index_counts_edges(forest, earlier)

  prove every at, edge in graph { covers(forest.order, candidates, edge) } by {
    if at == corrected.index {
      rebuilding.links_cover_themselves(forest.order, candidates, edge)
    } else {
      other_edges_stay_covered(forest, earlier, position, corrected, candidates, at)
    }
  }
}

// Whether the candidates are the forest's links, with a new weight that it accepts on one of them.
spec fn is_accepted<W: Owned>(
  forest: Forest<W>,
  position: Int,
  corrected: Link<W>,
  candidates: [Link<W>],
) -> Bool {
  link = forest.links.get(position) else return false
  identical(corrected, Link { ..link, weight: corrected.weight })
    and forest.order.can_rank(corrected.weight)
    and not (forest.order.is_better(link.weight, corrected.weight)
      and forest.might_have_a_rival(corrected))
    and candidates.size == forest.links.size
    and every at, candidate in candidates {
      identical(candidate, if at == position { corrected } else { forest.links[at] })
    }
}

proof fn other_edges_stay_covered<W: Owned>(
  forest: Forest<W>,
  earlier: [Link<W>],
  position: Int,
  corrected: Link<W>,
  candidates: [Link<W>],
  at: Int,
) {
  require forest.is_best_for(earlier), is_accepted(forest, position, corrected, candidates)
  require 0 <= at < earlier.size, at != corrected.index
  claim covers(forest.order, candidates, earlier[at])

  order = forest.order
  link = forest.links[position]
  edge = earlier[at]
  had = up_to(order, forest.links, edge)
  has = up_to(order, candidates, edge)
  rebuilding.best_links_differ(order, forest.links, earlier)
  parts.links_connect_their_ends(has)
  prove every other, kept in forest.links {
    if other != position and not order.precedes(edge, kept) { connects(has, kept.a, kept.b) }
  }

  if order.precedes(edge, link) or not order.precedes(edge, corrected) {
    // The link hasn't fallen behind this edge.
    prove identical(candidates[position], corrected)
    parts.spanning_keeps_parts(has, had)
  } else {
    ranking.links_are_ordered(order, edge, link, corrected)
    if forest.is_from_distances() {
      // The links beside it are behind this edge too, so it was of no use to the edge.
      prove every kept in forest.links {
        if not order.precedes(edge, kept) { identical(kept, link) or not kept.meets(link) }
      } by {
        ranking.links_are_ordered(order, edge, kept, corrected)
      }

      // No two pairs have the same ends, which is why this holds only for distances.
      prove not link.joins(edge.a, edge.b) by {
        pairs.pairs_keep_their_order(earlier, forest.item_count, at, link.index)
        pairs.pairs_keep_their_order(earlier, forest.item_count, link.index, at)
      }

      parts.lone_links_connect_only_their_ends(had, has, link, edge.a, edge.b)
    } else {
      // Nothing was dropped, so this edge is a link itself.
      every_edge_is_kept(forest.links, at)
    }
  }
}

proof fn every_edge_is_kept<W: Owned>(kept: [Link<W>], index: Int) {
  require kept.all_distinct(link => link.index), every link in kept { link.index < kept.size }
  require 0 <= index < kept.size
  claim any link in kept { link.index == index }

  if every link in kept { link.index != index } {
    pigeonhole_in_range(
      kept,
      link => if link.index > index { link.index - 1 } else { link.index },
      0,
      kept.size - 1,
    )
  }
}

// Without one of the candidates, there would be too few to connect what the forest did before.
proof fn no_link_is_lost<W: Owned>(
  before: Forest<W>,
  after: Forest<W>,
  candidates: [Link<W>],
  graph: [Link<W>],
) {
  require after.is_best_for(graph), are_among(after.links, candidates), are_among(candidates, graph)
  require candidates.size == before.links.size,
    every at, link in before.links {
      candidates[at].index == link.index and candidates[at].joins(link.a, link.b)
    }

  claim after.has_indexes_of(before.links)

  forest_has_no_cycle(before)
  prove every edge in candidates { connects(after.links, edge.a, edge.b) } by {
    parts.more_links_connect_more(up_to(after.order, after.links, edge), after.links)
  }

  prove every at, link in before.links {
    any kept in after.links { kept.index == link.index }
  } by {
    if every kept in after.links { kept.index != link.index } {
      rest = candidates[..at] + candidates[at + 1..]
      parts.more_links_connect_more(after.links, rest)
      parts.forests_are_smallest(before.links, rest)
    }
  }
}
