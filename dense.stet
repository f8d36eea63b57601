// Prim's algorithm for a distance function. It measures each pair once, when the first of the two
// joins the tree, and remembers only the best link to each item that's still outside.
import ./links { Link, Order }
import ./trees { Branch }

// The distance between these two items can't be ordered.
pub data BadDistance { a: Size, b: Size }

BadDistance is Shown {
  fn text(self) -> Text {
    "the distance between items {@a} and {@b} can't be ordered, since it isn't at most itself"
  }
}

// The best link so far from the tree to an item outside it.
type Offer<W: Owned> { item: Size, link: Link<W> }

// Returns the tree's branches, best first.
pub fn grow<T, W: Owned + Copy, E>(
  items: [T],
  distance: fn(T, T) -> W fails E,
  order: Order<W>,
) -> List<Branch<W>> fails BadDistance | E {
  claim if succeeds { result.size == max(items.size - 1, 0) }

  var offers = List<Offer<W>>(), branches = List<Branch<W>>()
  for item in 1..items.size {
    offers.push(Offer { item, link: measure(items, 0, item, distance, order) })
  }

  while not offers.is_empty() {
    newest = offers.swap_remove(find_best(offers, order))
    for edit offer in offers {
      a = min(newest.item, offer.item)
      b = max(newest.item, offer.item)
      link = measure(items, a, b, distance, order)
      if order.precedes(link, offer.link) { offer.link = link }
    }

    branches.push(Branch { item: newest.item, turn: branches.size, link: newest.link })
  }

  branches.sort_with((x, y) => order.precedes(x.link, y.link))
  branches
}

fn find_best<W: Owned>(offers: [Offer<W>], order: Order<W>) -> Size {
  require not offers.is_empty()
  claim result < offers.size

  var best: Size = 0
  for at in 1..offers.size {
    if order.precedes(offers[at].link, offers[best].link) { best = at }
  }

  best
}

inline fn measure<T, W: Owned, E>(
  items: [T],
  a: Size,
  b: Size,
  distance: fn(T, T) -> W fails E,
  order: Order<W>,
) -> Link<W> fails BadDistance | E {
  require a < b < items.size

  weight = distance(items[a], items[b])
  if not order.can_rank(weight) { fail BadDistance { a, b } }
  Link { index: pair_index(items.size, a, b), a, b, weight }
}

// Where (a, b) comes among the pairs (0, 1), (0, 2), …, (1, 2), (1, 3) and so on.
fn pair_index(item_count: Size, a: Size, b: Size) -> Size {
  require a < b < item_count

  a * (2 * item_count - a - 1) / 2 + (b - a - 1)
}
