// Why the best links are the ones that Kruskal's algorithm would keep.
import ../links { Link, Order }
import ../meaning {
  are_among, are_best, connects, covers, has_no_cycle, is_ascending, up_to, without_cycles,
}
import ./parts

// The last edge is either the last link, or one that the links can do without.
pub proof fn best_links_close_no_cycle<W: Owned>(
  order: Order<W>,
  links: [Link<W>],
  sorted: [Link<W>],
) {
  require is_ascending(order, sorted), are_best(order, links, sorted), has_no_cycle(links)
  decreases sorted.size
  claim identical(links, without_cycles(sorted))

  if sorted.last() is some(last) {
    earlier = sorted[..sorted.size - 1]
    if links.size > 0 and identical(links[links.size - 1], last) {
      rest = links[..links.size - 1]
      prove identical(links, rest + [last])
      prove are_among(rest, earlier)
      prove every edge in earlier {
        identical(up_to(order, links, edge), up_to(order, rest, edge))
      }

      prove every at, link in rest { identical(rest[..at], links[..at]) }
      best_links_close_no_cycle(order, rest, earlier)
    } else {
      prove are_among(links, earlier)
      best_links_close_no_cycle(order, links, earlier)
      parts.more_links_connect_more(up_to(order, links, last), links)
      prove covers(order, links, last)
      prove connects(links, last.a, last.b)
    }
  } else {
    prove links.size == 0
  }
}
