// Prim's algorithm for a distance function. It measures each pair once, when the first of the two
// joins the tree, and remembers only the best link to each item that's still outside. To add items,
// it runs on one batch of the new pairs at a time.

part proofs/batches, proofs/choices, proofs/offers

import ./links { Link, Order }
import ./meaning {
  are_among, are_best, can_measure, can_measure_all, can_measure_from, can_rank_all, can_stand_for,
  connects, covers, has_pair, is_measured, is_total, is_unordered, lists_pairs, up_to,
}
import ./pairs { pair_number }
import ./proofs/parts
import ./proofs/prim { crosses, is_on_track }
import ./proofs/ranking
import ./proofs/rebuilding
import ./trees { Branch }

// The distance between these two items can't be ordered.
pub data BadDistance { a: Size, b: Size }

BadDistance is Shown {
  fn text(self) -> Text {
    "the distance between items {@a} and {@b} can't be ordered, since it isn't at most itself"
  }
}

// The best link so far from the tree to an item outside it.
type Offer<W: Owned> { item: Size, link: Link<W> }

// The items that one run of Prim's algorithm joins, and the pairs that it measures. Its items are
// the old ones in start..end, and all the new ones, and the first new one is its root. Its pairs
// are those whose earlier item is in start..end, and whose later one is new.
type Batch { start: Size, end: Size, first_new: Size } where start <= first_new

// Making a tree is like adding all of its items to an empty one. So every item is new, item 0 is
// the root, and one batch has every pair.
fn Batch.whole(item_count: Size) -> Batch { Batch { start: 0, end: item_count, first_new: 0 } }

// Whether to measure two of the batch's items, where `a` is the earlier.
fn Batch.measures(self, a: Size, b: Size) -> Bool { a < @end and b >= @first_new }

// Returns the tree's branches, best first.
pub fn best_tree<T, W: Owned + Copy, E>(
  items: [T],
  distance: fn(T, T) -> W fails E,
  order: Order<W>,
) -> List<Branch<W>> fails BadDistance | E {
  claim if succeeds { result.size == max(items.size - 1, 0) }
  claim if fails BadDistance { a, b } { is_unordered(a, b, items, distance, order) }
  claim succeeds == can_measure_all(items, distance, order)
  claim if succeeds and is_total(order) {
    every graph: [Link<W>] {
      if lists_pairs(graph, items, distance) {
        can_rank_all(order, graph) and are_best(order, result.map(branch => branch.link), graph)
      }
    }
  }

  claim terminates

  batch = Batch.whole(items.size)
  offers = first_offers(items, 0, 1, items.size, distance, order)
  prove every item in 1..items.size { offers[item - 1].item == item }
  prove are_first_offers(offers, batch, items, distance, order)
  var branches = run_prim(batch, offers, items, distance, order)
  spec chosen = branches
  proof if is_total(order) { branches_can_be_sorted(order, chosen) }
  branches.sort_with((x, y) => order.precedes(x.link, y.link))
  spec links = branches.map(branch => branch.link)
  prove every graph: [Link<W>] {
    if is_total(order) and lists_pairs(graph, items, distance) {
      can_rank_all(order, graph) and are_best(order, links, graph)
    }
  } by {
    sorted_choices_are_best(chosen, branches, graph, items, distance, order)
  }

  branches
}

// Finds a batch's tree, given the links from its root to its other items. At each step, the item
// with the best offer joins. Returns the branches in the order that they were chosen.
// proofs/prim.stet says why they're the best.
fn run_prim<T, W: Owned + Copy, E>(
  batch: Batch,
  take offers: List<Offer<W>>,
  items: [T],
  distance: fn(T, T) -> W fails E,
  order: Order<W>,
) -> List<Branch<W>> fails BadDistance | E {
  spec is_ready = are_first_offers(old offers, batch, items, distance, order)
  claim if succeeds { result.size == (old offers).size }
  claim if is_ready { succeeds == can_measure_batch(batch, items, distance, order) }
  claim if is_ready and succeeds {
    are_chosen(result, batch, items, distance, order)
      and cover_all_pairs(result, batch, items, distance, order)
  }

  claim if fails BadDistance { a, b } {
    b >= batch.first_new and is_unordered(a, b, items, distance, order)
  }

  proof prim_starts(offers, batch, items, distance, order)
  var branches = List<Branch<W>>()
  while not offers.is_empty() {
    invariant if is_ready { is_partway(branches, offers, batch, items, distance, order) }

    spec before = offers
    best = find_best(offers, order)
    Offer { item, link } = offers.swap_remove(best)
    proof prim_steps(branches, before, best, offers, batch, items, distance, order)
    branches.push(Branch { item, turn: branches.size, link })
    improve_offers(edit offers, item, batch, items, distance, order)
  }

  branches
}

// Gives each offer the link from the item that has just joined the tree, if that's better.
inline fn improve_offers<T, W: Owned, E>(
  edit offers: [Offer<W>],
  newest: Size,
  batch: Batch,
  items: [T],
  distance: fn(T, T) -> W fails E,
  order: Order<W>,
) fails BadDistance | E {
  spec before = old offers
  claim if succeeds {
    are_improved(offers, before, newest, batch, items, distance, order)
  }

  claim succeeds == every offer in before {
    is_measurable(newest, offer.item, batch, items, distance, order)
  }

  claim if fails BadDistance { a, b } {
    b >= batch.first_new and is_unordered(a, b, items, distance, order)
  }

  for edit offer in offers {
    a = min(newest, offer.item)
    b = max(newest, offer.item)
    if not batch.measures(a, b) { continue }
    link = measure(items, a, b, distance, order)
    if order.precedes(link, offer.link) { offer.link = link }
  }
}

fn find_best<W: Owned>(offers: [Offer<W>], order: Order<W>) -> Size {
  require not offers.is_empty()
  spec can_compare = is_total(order) and every offer in offers { order.can_rank(offer.link.weight) }
  claim result < offers.size
  claim if can_compare {
    every offer in offers { not order.precedes(offer.link, offers[result].link) }
  }

  var best: Size = 0
  for at in 1..offers.size {
    if order.precedes(offers[at].link, offers[best].link) { best = at }
  }

  best
}

// Returns the links from a root to each of the items start..end.
fn first_offers<T, W: Owned, E>(
  items: [T],
  root: Size,
  start: Size,
  end: Size,
  distance: fn(T, T) -> W fails E,
  order: Order<W>,
) -> List<Offer<W>> fails BadDistance | E {
  claim if succeeds {
    result.size == max(end - start, 0)
      and are_offers_from(root, start, result, items, distance, order)
  }

  claim if fails BadDistance { a, b } { b >= root and is_unordered(a, b, items, distance, order) }
  claim succeeds == every item in start..end {
    can_measure(min(root, item), max(root, item), items, distance, order)
  }

  var offers = List<Offer<W>>()
  for item in start..end {
    invariant offers.size == item - start
      and are_offers_from(root, start, offers, items, distance, order)
    invariant every done in start..item {
      can_measure(min(root, done), max(root, done), items, distance, order)
    }

    link = measure(items, min(root, item), max(root, item), distance, order)
    offers.push(Offer { item, link })
  }

  offers
}

inline fn measure<T, W: Owned, E>(
  items: [T],
  a: Size,
  b: Size,
  distance: fn(T, T) -> W fails E,
  order: Order<W>,
) -> Link<W> fails BadDistance | E {
  require a < b < items.size
  claim if succeeds {
    result.a == a and result.b == b and is_pair(result, items, distance, order)
  }

  claim succeeds == can_measure(a, b, items, distance, order)

  weight = distance(items[a], items[b])
  if not order.can_rank(weight) { fail BadDistance { a, b } }
  Link { index: pairs.index(items.size, a, b), a, b, weight }
}

// Returns the links that may be in the tree over all the items, given the tree over the old ones:
// that tree's own links, renumbered, and the best of the new pairs.
pub fn candidates<T, W: Owned + Copy, E>(
  old_links: [Link<W>],
  first_new: Size,
  items: [T],
  distance: fn(T, T) -> W fails E,
  order: Order<W>,
) -> List<Link<W>> fails BadDistance | E {
  require first_new < items.size
  claim if fails BadDistance { a, b } {
    b >= first_new and is_unordered(a, b, items, distance, order)
  }

  claim succeeds == can_measure_from(first_new, items, distance, order)
  claim if succeeds and is_total(order) {
    every earlier: [Link<W>] {
      every graph: [Link<W>] {
        if are_best_before(first_new, old_links, earlier, items, distance, order)
            and lists_pairs(graph, items, distance) {
          can_stand_for(order, result, graph)
        }
      }
    }
  }

  kept = old_links.map(link => Link { ..link, index: pairs.index(items.size, link.a, link.b) })
  added = best_of_batches(first_new, items, distance, order)
  prove every earlier: [Link<W>] {
    every graph: [Link<W>] {
      if is_total(order)
          and are_best_before(first_new, old_links, earlier, items, distance, order)
          and lists_pairs(graph, items, distance) {
        can_stand_for(order, kept + added, graph)
      }
    }
  } by {
    if is_total(order)
        and are_best_before(first_new, old_links, earlier, items, distance, order)
        and lists_pairs(graph, items, distance) {
      candidates_stand_for_all_pairs(
        old_links, kept, added, earlier, graph, first_new, items, distance, order,
      )
    }
  }

  kept + added
}

// Measures each pair that has a new item, and returns the links of each batch's best tree.
//
// A single run over all the items would search the old ones' offers at every step, which takes time
// for each old pair. A batch has only as many old items as there are new ones, so it measures at
// least half of the pairs that it looks at. The last may have fewer, and costs less than the first.
fn best_of_batches<T, W: Owned + Copy, E>(
  first_new: Size,
  items: [T],
  distance: fn(T, T) -> W fails E,
  order: Order<W>,
) -> List<Link<W>> fails BadDistance | E {
  require first_new < items.size
  claim if fails BadDistance { a, b } {
    b >= first_new and is_unordered(a, b, items, distance, order)
  }

  claim succeeds == can_measure_from(first_new, items, distance, order)
  claim if succeeds {
    stand_for_new_pairs(result, 0, first_new, items, distance, order)
  }

  new_offers = first_offers(items, first_new, first_new + 1, items.size, distance, order)

  // The first batch reaches to the end of the list, so it also has the pairs of two new items.
  var links = List<Link<W>>(), end: Size = items.size
  while end > 0 {
    // The links so far can do without every new pair whose earlier item is `end` or later.
    invariant stand_for_new_pairs(links, end, first_new, items, distance, order)
    decreases end

    old_end = min(end, first_new)
    batch = Batch { start: max(old_end - (items.size - first_new), 0), end, first_new }
    var offers = first_offers(items, first_new, batch.start, old_end, distance, order)
    proof offers_are_ready(offers, new_offers, batch, items, distance, order)
    offers.extend(new_offers)
    branches = run_prim(batch, offers, items, distance, order)

    // Every batch starts with new_offers, but only the first has those pairs as its own.
    spec before = links
    spec chosen = branches.map(branch => branch.link)
    for at, branch in branches {
      invariant identical(links, before + chosen[..at].filter(link => link.a < end))

      if branch.link.a < end { links.push(branch.link) }
    }

    spec own = chosen.filter(link => link.a < end)
    proof batch_adds_its_pairs(before, own, branches, batch, items, distance, order)
    end = batch.start
  }

  links
}
