// Why each step of dense.stet's run_prim keeps its offers and choices the best.
part of dense

proof fn prim_starts<T, W: Owned, E>(
  offers: [Offer<W>],
  batch: Batch,
  items: [T],
  distance: fn(T, T) -> W fails E,
  order: Order<W>,
) {
  claim if are_first_offers(offers, batch, items, distance, order) {
    is_partway([], offers, batch, items, distance, order)
  } by {
    has_joined = joined_items(offers, items.size)
    first_offers_are_best(offers, has_joined, batch, items, distance, order)
  }
}

// Once offers[best] joins, improving the rest either finds a pair that can't be measured, or leaves
// run_prim ready for its next step.
proof fn prim_steps<T, W: Owned, E>(
  branches: [Branch<W>],
  offers: [Offer<W>],
  best: Int,
  rest: [Offer<W>],
  batch: Batch,
  items: [T],
  distance: fn(T, T) -> W fails E,
  order: Order<W>,
) {
  spec newest = offers[best].item
  spec more = branches + [Branch { item: newest, turn: branches.size, link: offers[best].link }]
  spec was_partway = is_partway(branches, offers, batch, items, distance, order)
  spec can_go_on = every offer in rest {
    is_measurable(newest, offer.item, batch, items, distance, order)
  }

  require branches.size <= Size.largest(), is_taken_out(offers, best, rest, order)

  claim if was_partway and can_measure_batch(batch, items, distance, order) { can_go_on }
  claim every after: [Offer<W>] {
    if was_partway
        and can_go_on
        and are_improved(after, rest, newest, batch, items, distance, order) {
      is_partway(more, after, batch, items, distance, order)
    }
  } by {
    step_keeps_partway(
      branches,
      more[branches.size],
      offers,
      best,
      rest,
      after,
      batch,
      items,
      distance,
      order,
    )
  }

  unfold is_partway(branches, offers, batch, items, distance, order)
}

// Whether offers[best] is the best of the offers, and `rest` is what swap_remove leaves of them.
spec fn is_taken_out<W: Owned>(
  offers: [Offer<W>],
  best: Int,
  rest: [Offer<W>],
  order: Order<W>,
) -> Bool {
  0 <= best < offers.size
    and rest.size == offers.size - 1
    and (every at, offer in rest {
      identical(offer, offers[if at == best { rest.size } else { at }])
    })
    and if is_total(order) and every offer in offers { order.can_rank(offer.link.weight) } {
      every offer in offers { not order.precedes(offer.link, offers[best].link) }
    }
}

proof fn step_keeps_partway<T, W: Owned, E>(
  branches: [Branch<W>],
  next: Branch<W>,
  offers: [Offer<W>],
  best: Int,
  rest: [Offer<W>],
  after: [Offer<W>],
  batch: Batch,
  items: [T],
  distance: fn(T, T) -> W fails E,
  order: Order<W>,
) {
  require is_partway(branches, offers, batch, items, distance, order),
    is_taken_out(offers, best, rest, order)
  require next.item == offers[best].item, identical(next.link, offers[best].link)
  require every offer in rest {
    is_measurable(next.item, offer.item, batch, items, distance, order)
  }

  require are_improved(after, rest, next.item, batch, items, distance, order)
  claim is_partway(branches + [next], after, batch, items, distance, order)

  unfold is_partway(branches, offers, batch, items, distance, order)
  had_joined = joined_items(offers, items.size)
  has_joined = had_joined.with_item_at(next.item, true)
  prove offers.all_distinct(offer => offer.item)
  prove every at, offer in after { offer.item == rest[at].item }
  one_offer_goes(offers, best, rest, after, items.size, order)
  prove identical(joined_items(after, items.size), has_joined)

  prove every offer in rest {
    is_best_offer(offer, had_joined, batch, items, distance, order)
      and not batch.is_done_with(offer.item)
      and offer.item != next.item
  }

  prove not batch.is_done_with(next.item) and next.item < items.size and not had_joined[next.item]
  prove every at, offer in after {
    is_best_offer(offer, has_joined, batch, items, distance, order)
  } by {
    improved_offer_is_best(offer, rest[at], next.item, had_joined, batch, items, distance, order)
  }

  prove are_best_offers(after, has_joined, batch, items, distance, order)
  prove every item, joined in had_joined {
    joined or item == next.item or any offer in rest { offer.item == item }
  }

  prove has_measured(has_joined, batch, items, distance, order)
  prove are_chosen(branches + [next], batch, items, distance, order)
  latest = branches.last()?.item else batch.first_new
  best_offer_stays_on_track(
    branches, next, offers, had_joined, latest, batch, items, distance, order,
  )
  unfold is_partway(branches + [next], after, batch, items, distance, order)
}

proof fn one_offer_goes<W: Owned>(
  offers: [Offer<W>],
  best: Int,
  rest: [Offer<W>],
  after: [Offer<W>],
  item_count: Int,
  order: Order<W>,
) {
  require is_taken_out(offers, best, rest, order), offers.all_distinct(offer => offer.item)
  require offers[best].item < item_count
  require after.size == rest.size, every at, offer in after { offer.item == rest[at].item }
  claim after.all_distinct(offer => offer.item)
  claim identical(
    joined_items(after, item_count),
    joined_items(offers, item_count).with_item_at(offers[best].item, true),
  )

  prove every at, offer in offers {
    at == best or after[if at == rest.size { best } else { at }].item == offer.item
  }
}

proof fn first_offers_are_best<T, W: Owned, E>(
  offers: [Offer<W>],
  has_joined: [Bool],
  batch: Batch,
  items: [T],
  distance: fn(T, T) -> W fails E,
  order: Order<W>,
) {
  require are_first_offers(offers, batch, items, distance, order), has_joined.size == items.size
  require every item, joined in has_joined { joined == batch.is_done_with(item) }
  claim are_best_offers(offers, has_joined, batch, items, distance, order)
  claim has_measured(has_joined, batch, items, distance, order)
  claim are_on_track([], has_joined, batch.first_new, batch, items, distance, order)
}

// The best of the offers is the best of all the links that leave the tree.
proof fn best_offer_is_best_link<T, W: Owned, E>(
  best: Link<W>,
  edge: Link<W>,
  offers: [Offer<W>],
  has_joined: [Bool],
  batch: Batch,
  items: [T],
  distance: fn(T, T) -> W fails E,
  order: Order<W>,
) {
  require is_total(order), are_best_offers(offers, has_joined, batch, items, distance, order)
  require is_in_batch(edge, batch, items, distance, order), order.can_rank(best.weight)
  require every offer in offers { not order.precedes(offer.link, best) }
  claim if crosses(edge, has_joined) { not order.precedes(edge, best) }

  if offers.first_where(offer => brings(edge, offer.item, has_joined)) is some(offer) {
    ranking.links_are_ordered(order, edge, offer.link, best)
  }
}

proof fn best_offer_stays_on_track<T, W: Owned, E>(
  branches: [Branch<W>],
  next: Branch<W>,
  offers: [Offer<W>],
  has_joined: [Bool],
  newest: Int,
  batch: Batch,
  items: [T],
  distance: fn(T, T) -> W fails E,
  order: Order<W>,
) {
  require are_best_offers(offers, has_joined, batch, items, distance, order),
    are_chosen(branches, batch, items, distance, order)
  require are_on_track(branches, has_joined, newest, batch, items, distance, order)
  require is_in_batch(next.link, batch, items, distance, order),
    brings(next.link, next.item, has_joined)
  require if is_total(order) {
    every offer in offers { not order.precedes(offer.link, next.link) }
  }

  claim are_on_track(
    branches + [next],
    has_joined.with_item_at(next.item, true),
    next.item,
    batch,
    items,
    distance,
    order,
  )

  if is_total(order) {
    chosen = branches.map(branch => branch.link)
    prove can_rank_all(order, chosen) and is_on_track(order, chosen, has_joined, newest, next.link)
    prove every edge: Link<W> {
      if is_in_batch(edge, batch, items, distance, order) {
        is_on_track(
          order,
          chosen + [next.link],
          has_joined.with_item_at(next.item, true),
          next.item,
          edge,
        )
      }
    } by {
      prove is_on_track(order, chosen, has_joined, newest, edge)
      best_offer_is_best_link(next.link, edge, offers, has_joined, batch, items, distance, order)
      prim.stays_on_track(order, chosen, has_joined, newest, next.link, edge)
      prim.joining_keeps_on_track(order, chosen + [next.link], has_joined, next.item, edge)
    }

    prove identical((branches + [next]).map(branch => branch.link), chosen + [next.link])
  }
}

proof fn improved_offer_is_best<T, W: Owned, E>(
  after: Offer<W>,
  before: Offer<W>,
  newest: Size,
  had_joined: [Bool],
  batch: Batch,
  items: [T],
  distance: fn(T, T) -> W fails E,
  order: Order<W>,
) {
  require is_best_offer(before, had_joined, batch, items, distance, order)
  require is_improved(after, before, newest, batch, items, distance, order)
  require newest < had_joined.size, not had_joined[newest], newest != before.item
  require not batch.is_done_with(newest), not batch.is_done_with(before.item)
  claim is_best_offer(after, had_joined.with_item_at(newest, true), batch, items, distance, order)

  if batch.measures(min(newest, before.item), max(newest, before.item)) {
    prove every link: Link<W> {
      if is_pair(link, items, distance, order)
          and link.joins(newest, before.item)
          and identical(
            after.link,
            if order.precedes(link, before.link) { link } else { before.link },
          ) {
        is_best_offer(after, had_joined.with_item_at(newest, true), batch, items, distance, order)
      }
    } by {
      better_offer_is_best(before, link, newest, had_joined, batch, items, distance, order)
    }
  } else {
    offer_stays_best(before, newest, had_joined, batch, items, distance, order)
  }
}

proof fn better_offer_is_best<T, W: Owned, E>(
  before: Offer<W>,
  link: Link<W>,
  newest: Int,
  had_joined: [Bool],
  batch: Batch,
  items: [T],
  distance: fn(T, T) -> W fails E,
  order: Order<W>,
) {
  require is_best_offer(before, had_joined, batch, items, distance, order),
    is_in_batch(link, batch, items, distance, order)
  require 0 <= newest < had_joined.size, not had_joined[newest], link.joins(newest, before.item)

  spec after = if order.precedes(link, before.link) {
    Offer { item: before.item, link }
  } else {
    before
  }

  claim is_best_offer(after, had_joined.with_item_at(newest, true), batch, items, distance, order)
}

// An item that joins can't improve an offer if the batch doesn't have their pair.
proof fn offer_stays_best<T, W: Owned, E>(
  offer: Offer<W>,
  newest: Int,
  had_joined: [Bool],
  batch: Batch,
  items: [T],
  distance: fn(T, T) -> W fails E,
  order: Order<W>,
) {
  require is_best_offer(offer, had_joined, batch, items, distance, order)
  require 0 <= newest < had_joined.size, not had_joined[newest], newest != offer.item
  require not batch.has_pair(min(newest, offer.item), max(newest, offer.item))
  claim is_best_offer(offer, had_joined.with_item_at(newest, true), batch, items, distance, order)
}

proof fn branches_can_be_sorted<W: Owned>(order: Order<W>, branches: [Branch<W>]) {
  require is_total(order), every branch in branches { order.can_rank(branch.link.weight) }
  claim is_strict_weak_order(branches, (x, y) => order.precedes(x.link, y.link))
}

proof fn sorted_choices_are_best<T, W: Owned, E>(
  chosen: [Branch<W>],
  sorted: [Branch<W>],
  graph: [Link<W>],
  items: [T],
  distance: fn(T, T) -> W fails E,
  order: Order<W>,
) {
  spec batch = Batch.whole(items.size)

  require items.size <= Size.largest()
  require is_total(order),
    lists_pairs(graph, items, distance),
    are_chosen(chosen, batch, items, distance, order)
  require can_measure_all(items, distance, order),
    cover_all_pairs(chosen, batch, items, distance, order)
  require is_permutation(sorted, chosen), sorted.sorted((x, y) => order.precedes(x.link, y.link))

  spec links = sorted.map(branch => branch.link)
  claim can_rank_all(order, graph) and are_best(order, links, graph)

  prove every at, edge in graph { is_in_batch(edge, batch, items, distance, order) } by {
    pairs.pairs_are_numbered(graph, items.size, at)
  }

  prove every link in links {
    any edge in graph { identical(edge, link) }
  } by {
    prove has_pair(graph, link.a, link.b)
  }

  permutation_distinct(sorted, chosen, branch => (branch.link.a, branch.link.b))
  prove every late in 0..links.size {
    every early in 0..late {
      order.precedes(links[early], links[late]) and not order.precedes(links[late], links[early])
    }
  } by {
    ranking.links_are_ordered(order, links[early], links[late], links[late])
  }

  prove every edge in graph { covers(order, links, edge) } by {
    ranking.more_links_cover_more(order, chosen.map(branch => branch.link), links, edge)
  }
}
