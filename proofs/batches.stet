// Why the old tree and the best trees of the batches can stand for all the pairs.
part of dense

// Whether the new pairs whose earlier item is `start` or later can all be measured, and the links
// are different ones of those that cover them all.
spec fn stand_for_new_pairs<T, W: Owned, E>(
  links: [Link<W>],
  start: Int,
  first_new: Int,
  items: [T],
  distance: fn(T, T) -> W fails E,
  order: Order<W>,
) -> Bool {
  (every b in 0..items.size {
    every a in 0..b {
      if a >= start and b >= first_new { can_measure(a, b, items, distance, order) }
    }
  })
    and (every link in links {
      is_pair(link, items, distance, order) and link.a >= start and link.b >= first_new
    })
    and links.all_distinct(link => (link.a, link.b))
    and if is_total(order) {
      every edge: Link<W> {
        if is_pair(edge, items, distance, order) and edge.a >= start and edge.b >= first_new {
          covers(order, links, edge)
        }
      }
    }
}

// Whether `earlier` lists the pairs of the old items, and these are its best links.
pub spec fn are_best_before<T, W: Owned, E>(
  first_new: Int,
  links: [Link<W>],
  earlier: [Link<W>],
  items: [T],
  distance: fn(T, T) -> W fails E,
  order: Order<W>,
) -> Bool {
  0 <= first_new <= items.size
    and lists_pairs(earlier, items[..first_new], distance)
    and can_rank_all(order, earlier)
    and are_best(order, links, earlier)
}

// Whether two links differ only in their indexes.
spec fn is_like<W: Owned>(link: Link<W>, other: Link<W>) -> Bool {
  link.a == other.a and link.b == other.b and identical(link.weight, other.weight)
}

spec fn are_renumbered<W: Owned>(kept: [Link<W>], links: [Link<W>], item_count: Int) -> Bool {
  kept.size == links.size and every at, link in kept {
    is_like(link, links[at]) and link.index == pair_number(item_count, link.a, link.b)
  }
}

proof fn offers_are_ready<T, W: Owned, E>(
  old_offers: [Offer<W>],
  new_offers: [Offer<W>],
  batch: Batch,
  items: [T],
  distance: fn(T, T) -> W fails E,
  order: Order<W>,
) {
  spec root = batch.first_new

  require batch.start <= batch.end
  require old_offers.size == min(batch.end, root) - batch.start,
    new_offers.size == items.size - root - 1
  require are_offers_from(root, batch.start, old_offers, items, distance, order)
  require are_offers_from(root, root + 1, new_offers, items, distance, order)

  claim are_first_offers(old_offers + new_offers, batch, items, distance, order)

  offers = old_offers + new_offers
  prove every item in batch.start..min(batch.end, root) { offers[item - batch.start].item == item }
  prove every item in root + 1..items.size {
    offers[old_offers.size + item - root - 1].item == item
  }
}

// A link that the batch chose and doesn't own is between two new items, so it's already covered.
proof fn batch_adds_its_pairs<T, W: Owned, E>(
  links: [Link<W>],
  own: [Link<W>],
  branches: [Branch<W>],
  batch: Batch,
  items: [T],
  distance: fn(T, T) -> W fails E,
  order: Order<W>,
) {
  spec chosen = branches.map(branch => branch.link)

  require batch.start <= batch.end, identical(own, chosen.filter(link => link.a < batch.end))
  require stand_for_new_pairs(links, batch.end, batch.first_new, items, distance, order)
  require are_chosen(branches, batch, items, distance, order)
  require cover_all_pairs(branches, batch, items, distance, order)
  require can_measure_batch(batch, items, distance, order)

  claim stand_for_new_pairs(links + own, batch.start, batch.first_new, items, distance, order)

  more = links + own
  prove every link in chosen { is_in_batch(link, batch, items, distance, order) }

  if is_total(order) {
    prove every link in chosen { covers(order, more, link) } by {
      if link.a < batch.end {
        rebuilding.links_cover_themselves(order, more, link)
      } else {
        ranking.more_links_cover_more(order, links, more, link)
      }
    }

    prove every edge: Link<W> {
      if is_pair(edge, items, distance, order)
          and edge.a >= batch.start
          and edge.b >= batch.first_new {
        covers(order, more, edge)
      }
    } by {
      if edge.a < batch.end {
        rebuilding.covering_passes_on(order, more, chosen, edge)
      } else {
        ranking.more_links_cover_more(order, links, more, edge)
      }
    }
  }
}

// A longer list numbers the old pairs differently, but in the same order.
proof fn old_pair_stays_covered<W: Owned>(
  order: Order<W>,
  links: [Link<W>],
  kept: [Link<W>],
  was: Link<W>,
  edge: Link<W>,
) {
  require covers(order, links, was), is_like(edge, was), kept.size == links.size
  require every at, link in kept {
    is_like(link, links[at]) and (edge.index < link.index) == (was.index < links[at].index)
  }

  claim covers(order, kept, edge)

  good = up_to(order, kept, edge)
  prove every at, link in links {
    if not order.precedes(was, link) { connects(good, link.a, link.b) }
  } by {
    prove not order.precedes(edge, kept[at])
    parts.links_connect_their_ends(good)
  }

  parts.spanning_keeps_parts(good, up_to(order, links, was))
}

// A pair that's measured, and has its number, is the graph's edge with that index.
proof fn pair_is_listed<T, W: Owned, E>(
  link: Link<W>,
  graph: [Link<W>],
  items: [T],
  distance: fn(T, T) -> W fails E,
) {
  require lists_pairs(graph, items, distance), is_measured(link, items, distance)
  require link.index == pair_number(items.size, link.a, link.b)
  claim link.index < graph.size and identical(graph[link.index], link)

  prove has_pair(graph, link.a, link.b)

  if graph.find_where(edge => edge.a == link.a and edge.b == link.b) is some(at) {
    pairs.pairs_are_numbered(graph, items.size, at)
  }
}

proof fn old_pairs_are_covered<T, W: Owned, E>(
  links: [Link<W>],
  kept: [Link<W>],
  earlier: [Link<W>],
  graph: [Link<W>],
  edge: Link<W>,
  first_new: Int,
  items: [T],
  distance: fn(T, T) -> W fails E,
  order: Order<W>,
) {
  require are_best_before(first_new, links, earlier, items, distance, order)
  require lists_pairs(graph, items, distance), are_renumbered(kept, links, items.size)
  require every link in kept {
    link.index < graph.size and identical(graph[link.index], link)
  }

  require edge.index < graph.size, identical(graph[edge.index], edge), edge.b < first_new
  claim order.can_rank(edge.weight) and covers(order, kept, edge)

  prove has_pair(earlier, edge.a, edge.b)

  if earlier.first_where(was => was.a == edge.a and was.b == edge.b) is some(was) {
    rebuilding.best_links_differ(order, links, earlier)

    // Both lists put the old pairs in dictionary order, so their ties go the same way.
    prove every at, link in kept { (edge.index < link.index) == (was.index < links[at].index) } by {
      pairs.pairs_keep_their_order(graph, items.size, edge.index, link.index)
      pairs.pairs_keep_their_order(earlier, first_new, was.index, links[at].index)
    }

    old_pair_stays_covered(order, links, kept, was, edge)
  }
}

proof fn candidates_stand_for_all_pairs<T, W: Owned, E>(
  links: [Link<W>],
  kept: [Link<W>],
  added: [Link<W>],
  earlier: [Link<W>],
  graph: [Link<W>],
  first_new: Int,
  items: [T],
  distance: fn(T, T) -> W fails E,
  order: Order<W>,
) {
  require is_total(order), are_best_before(first_new, links, earlier, items, distance, order)
  require lists_pairs(graph, items, distance), are_renumbered(kept, links, items.size)
  require stand_for_new_pairs(added, 0, first_new, items, distance, order)
  claim can_stand_for(order, kept + added, graph)

  all = kept + added
  prove every link in all {
    link.index < graph.size and identical(graph[link.index], link)
  } by {
    pair_is_listed(link, graph, items, distance)
  }

  prove every at, edge in graph { order.can_rank(edge.weight) and covers(order, all, edge) } by {
    if edge.b < first_new {
      old_pairs_are_covered(links, kept, earlier, graph, edge, first_new, items, distance, order)
    } else {
      pairs.pairs_are_numbered(graph, items.size, at)
      prove can_measure(edge.a, edge.b, items, distance, order)
      ranking.more_links_cover_more(order, added, all, edge)
    }
  }
}

pub proof fn pairs_have_one_list<T, W: Owned, E>(items: [T], distance: fn(T, T) -> W fails E) {
  claim every graph: [Link<W>] {
    every other: [Link<W>] {
      if lists_pairs(graph, items, distance) and lists_pairs(other, items, distance) {
        identical(graph, other)
      }
    }
  } by {
    lists_of_pairs_agree(graph, other, items, distance)
  }
}

proof fn lists_of_pairs_agree<T, W: Owned, E>(
  graph: [Link<W>],
  other: [Link<W>],
  items: [T],
  distance: fn(T, T) -> W fails E,
) {
  require lists_pairs(graph, items, distance), lists_pairs(other, items, distance)
  claim identical(graph, other)

  pairs.pairs_are_counted(graph, items.size)
  pairs.pairs_are_counted(other, items.size)
  prove every at, edge in graph { identical(other[at], edge) } by {
    pairs.pairs_are_numbered(graph, items.size, at)
    pair_is_listed(edge, other, items, distance)
  }
}
