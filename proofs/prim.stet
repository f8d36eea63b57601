// Why Prim's algorithm picks the best links.
//
// Think of every item that hasn't joined as standing where the newest one does. Then at each step,
// the links so far connect the ends of every edge, by links that the edge doesn't precede. Once all
// the items have joined, that says that the links cover every edge.
import ../links { Link, Order }
import ../meaning { can_rank_all, connects, is_total, up_to }
import ./parts { more_links_connect_more }
import ./ranking

// Whether exactly one of an edge's ends has joined.
pub spec fn crosses<W: Owned>(edge: Link<W>, has_joined: [Bool]) -> Bool {
  edge.a < has_joined.size and edge.b < has_joined.size and has_joined[edge.a] != has_joined[edge.b]
}

pub spec fn is_on_track<W: Owned>(
  order: Order<W>,
  chosen: [Link<W>],
  has_joined: [Bool],
  newest: Int,
  edge: Link<W>,
) -> Bool {
  edge.a < has_joined.size
    and edge.b < has_joined.size
    and connects(
      up_to(order, chosen, edge),
      if has_joined[edge.a] { edge.a } else { newest },
      if has_joined[edge.b] { edge.b } else { newest },
    )
}

// Choosing the best edge that crosses keeps every edge on track.
pub proof fn stays_on_track<W: Owned>(
  order: Order<W>,
  chosen: [Link<W>],
  has_joined: [Bool],
  newest: Int,
  best: Link<W>,
  edge: Link<W>,
) {
  require is_total(order),
    can_rank_all(order, chosen),
    order.can_rank(best.weight),
    order.can_rank(edge.weight)
  require is_on_track(order, chosen, has_joined, newest, best),
    is_on_track(order, chosen, has_joined, newest, edge)
  require crosses(best, has_joined), if crosses(edge, has_joined) { not order.precedes(edge, best) }
  claim is_on_track(
    order,
    chosen + [best],
    has_joined,
    if has_joined[best.a] { best.b } else { best.a },
    edge,
  )

  unfold is_on_track(order, chosen, has_joined, newest, best)
  unfold is_on_track(order, chosen, has_joined, newest, edge)
  unfold is_on_track(
    order,
    chosen + [best],
    has_joined,
    if has_joined[best.a] { best.b } else { best.a },
    edge,
  )
  grown = up_to(order, chosen + [best], edge)
  more_links_connect_more(up_to(order, chosen, edge), grown)
  if crosses(edge, has_joined) {
    prove every link in chosen {
      if order.precedes(edge, link) { order.precedes(best, link) }
    } by {
      ranking.links_are_ordered(order, edge, best, link)
    }

    more_links_connect_more(up_to(order, chosen, best), grown)
    parts.links_connect_their_ends(grown)
    prove connects(grown, best.a, best.b)
    prove connects(grown, if has_joined[best.a] { best.a } else { best.b }, newest)
    prove connects(grown, if has_joined[edge.a] { edge.a } else { edge.b }, newest)
  }
}

pub proof fn joining_keeps_on_track<W: Owned>(
  order: Order<W>,
  chosen: [Link<W>],
  has_joined: [Bool],
  newest: Int,
  edge: Link<W>,
) {
  require 0 <= newest < has_joined.size, is_on_track(order, chosen, has_joined, newest, edge)
  claim is_on_track(order, chosen, has_joined.with_item_at(newest, true), newest, edge)
}
