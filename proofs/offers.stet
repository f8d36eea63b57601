// What dense.stet's offers and choices are at each step.
part of dense

// Whether a link is what `measure` gives for its two items.
spec fn is_pair<T, W: Owned, E>(
  link: Link<W>,
  items: [T],
  distance: fn(T, T) -> W fails E,
  order: Order<W>,
) -> Bool {
  is_measured(link, items, distance)
    and link.index == pair_number(items.size, link.a, link.b)
    and order.can_rank(link.weight)
}

spec fn Batch.has_item(self, item: Int) -> Bool { @start <= item < @end or item >= @first_new }

// Whether a pair is one that the batch measures, or one with its root.
spec fn Batch.has_pair(self, a: Int, b: Int) -> Bool {
  b >= @first_new and (@start <= a < @end or a == @first_new)
}

// Whether an item needs no link. One that isn't in the batch counts as having joined.
spec fn Batch.is_done_with(self, item: Int) -> Bool { item == @first_new or not @has_item(item) }

spec fn is_in_batch<T, W: Owned, E>(
  link: Link<W>,
  batch: Batch,
  items: [T],
  distance: fn(T, T) -> W fails E,
  order: Order<W>,
) -> Bool {
  is_pair(link, items, distance, order) and batch.has_pair(link.a, link.b)
}

// Whether a link is from the tree to this item outside it.
spec fn brings<W: Owned>(link: Link<W>, item: Int, has_joined: [Bool]) -> Bool {
  crosses(link, has_joined) and item == if has_joined[link.a] { link.b } else { link.a }
}

// Whether an offer's link is from the tree to its item, and no other such link precedes it.
spec fn is_best_offer<T, W: Owned, E>(
  offer: Offer<W>,
  has_joined: [Bool],
  batch: Batch,
  items: [T],
  distance: fn(T, T) -> W fails E,
  order: Order<W>,
) -> Bool {
  is_in_batch(offer.link, batch, items, distance, order)
    and brings(offer.link, offer.item, has_joined)
    and if is_total(order) {
      every edge: Link<W> {
        if is_in_batch(edge, batch, items, distance, order)
            and brings(edge, offer.item, has_joined) {
          not order.precedes(edge, offer.link)
        }
      }
    }
}

// Whether each item that's outside the tree has one offer, which is its best.
spec fn are_best_offers<T, W: Owned, E>(
  offers: [Offer<W>],
  has_joined: [Bool],
  batch: Batch,
  items: [T],
  distance: fn(T, T) -> W fails E,
  order: Order<W>,
) -> Bool {
  offers.all_distinct(offer => offer.item)
    and (every item, joined in has_joined {
      joined or any offer in offers { offer.item == item }
    })
    and every offer in offers {
      is_best_offer(offer, has_joined, batch, items, distance, order)
    }
}

// Whether these are the links from a root to the items start, start + 1 and so on.
spec fn are_offers_from<T, W: Owned, E>(
  root: Int,
  start: Int,
  offers: [Offer<W>],
  items: [T],
  distance: fn(T, T) -> W fails E,
  order: Order<W>,
) -> Bool {
  every at, offer in offers {
    offer.item == start + at
      and offer.link.joins(root, offer.item)
      and is_pair(offer.link, items, distance, order)
  }
}

// Whether these are the links from a batch's root to each of its other items.
spec fn are_first_offers<T, W: Owned, E>(
  offers: [Offer<W>],
  batch: Batch,
  items: [T],
  distance: fn(T, T) -> W fails E,
  order: Order<W>,
) -> Bool {
  offers.all_distinct(offer => offer.item)
    and (every item in 0..items.size {
      batch.is_done_with(item) or any offer in offers { offer.item == item }
    })
    and every offer in offers {
      offer.link.joins(batch.first_new, offer.item)
        and is_in_batch(offer.link, batch, items, distance, order)
    }
}

spec fn can_measure_batch<T, W: Owned, E>(
  batch: Batch,
  items: [T],
  distance: fn(T, T) -> W fails E,
  order: Order<W>,
) -> Bool {
  every b in 0..items.size {
    every a in 0..b {
      if batch.has_pair(a, b) { can_measure(a, b, items, distance, order) }
    }
  }
}

// Whether two items, in either order, can be measured if the batch measures them.
spec fn is_measurable<T, W: Owned, E>(
  x: Size,
  y: Size,
  batch: Batch,
  items: [T],
  distance: fn(T, T) -> W fails E,
  order: Order<W>,
) -> Bool {
  if batch.measures(min(x, y), max(x, y)) {
    can_measure(min(x, y), max(x, y), items, distance, order)
  }
}

// Whether an offer has the better of its old link and the one from the newest item.
spec fn is_improved<T, W: Owned, E>(
  after: Offer<W>,
  before: Offer<W>,
  newest: Size,
  batch: Batch,
  items: [T],
  distance: fn(T, T) -> W fails E,
  order: Order<W>,
) -> Bool {
  after.item == before.item
    and if batch.measures(min(newest, before.item), max(newest, before.item)) {
      any link: Link<W> {
        is_pair(link, items, distance, order)
          and link.joins(newest, before.item)
          and identical(
            after.link,
            if order.precedes(link, before.link) { link } else { before.link },
          )
      }
    } else {
      identical(after.link, before.link)
    }
}

spec fn are_improved<T, W: Owned, E>(
  after: [Offer<W>],
  before: [Offer<W>],
  newest: Size,
  batch: Batch,
  items: [T],
  distance: fn(T, T) -> W fails E,
  order: Order<W>,
) -> Bool {
  after.size == before.size and every at, offer in after {
    is_improved(offer, before[at], newest, batch, items, distance, order)
  }
}

// Whether each pair with an item in the tree has been measured, and wasn't refused.
spec fn has_measured<T, W: Owned, E>(
  has_joined: [Bool],
  batch: Batch,
  items: [T],
  distance: fn(T, T) -> W fails E,
  order: Order<W>,
) -> Bool {
  every b in 0..has_joined.size {
    every a in 0..b {
      if batch.has_pair(a, b) and (has_joined[a] or has_joined[b]) {
        can_measure(a, b, items, distance, order)
      }
    }
  }
}

// Whether each branch is for a different pair.
spec fn are_chosen<T, W: Owned, E>(
  branches: [Branch<W>],
  batch: Batch,
  items: [T],
  distance: fn(T, T) -> W fails E,
  order: Order<W>,
) -> Bool {
  (every branch in branches { is_in_batch(branch.link, batch, items, distance, order) })
    and branches.all_distinct(branch => (branch.link.a, branch.link.b))
}

spec fn are_on_track<T, W: Owned, E>(
  branches: [Branch<W>],
  has_joined: [Bool],
  newest: Int,
  batch: Batch,
  items: [T],
  distance: fn(T, T) -> W fails E,
  order: Order<W>,
) -> Bool {
  if is_total(order) {
    every edge: Link<W> {
      if is_in_batch(edge, batch, items, distance, order) {
        is_on_track(order, branches.map(branch => branch.link), has_joined, newest, edge)
      }
    }
  }
}

spec fn cover_all_pairs<T, W: Owned, E>(
  branches: [Branch<W>],
  batch: Batch,
  items: [T],
  distance: fn(T, T) -> W fails E,
  order: Order<W>,
) -> Bool {
  if is_total(order) {
    every edge: Link<W> {
      if is_in_batch(edge, batch, items, distance, order) {
        covers(order, branches.map(branch => branch.link), edge)
      }
    }
  }
}

// For each item, whether it's done with, which is when it has no offer.
spec fn joined_items<W: Owned>(offers: [Offer<W>], item_count: Int) -> [Bool] {
  opaque

  require item_count >= 0
  claim result.size == item_count
  claim every item, joined in result {
    joined == every offer in offers { offer.item != item }
  }

  range_list(0, item_count).map(item => every offer in offers { offer.item != item })
}

// What holds between any two steps of run_prim.
spec fn is_partway<T, W: Owned, E>(
  branches: [Branch<W>],
  offers: [Offer<W>],
  batch: Batch,
  items: [T],
  distance: fn(T, T) -> W fails E,
  order: Order<W>,
) -> Bool {
  opaque

  has_joined = joined_items(offers, items.size)
  newest = branches.last()?.item else batch.first_new
  (every offer in offers { not batch.is_done_with(offer.item) })
    and are_best_offers(offers, has_joined, batch, items, distance, order)
    and has_measured(has_joined, batch, items, distance, order)
    and are_chosen(branches, batch, items, distance, order)
    and are_on_track(branches, has_joined, newest, batch, items, distance, order)
    and every branch in branches { has_joined[branch.link.a] and has_joined[branch.link.b] }
}
