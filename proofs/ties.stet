// Why the best links are the ones that Kruskal's algorithm would keep.
import ../links { Link, Order }
import ../meaning {
  are_among, are_best, connects, covers, has_no_cycle, is_ascending, up_to, without_cycles,
}
import ./parts

// The last edge is either the last link, or one that the links can do without.
pub proof fn best_links_close_no_cycle<W: Owned>(
  order: Order<W>,
  links: [Link<W>],
  sorted: [Link<W>],
) {
  require is_ascending(order, sorted), are_best(order, links, sorted), has_no_cycle(links)
  decreases sorted.size
  claim identical(links, without_cycles(sorted))

  if sorted.last() is some(last) {
    earlier = sorted[..sorted.size - 1]
    if links.size > 0 and identical(links[links.size - 1], last) {
      rest = links[..links.size - 1]
      best_links_close_no_cycle(order, rest, earlier)
    } else {
      best_links_close_no_cycle(order, links, earlier)

      // The links cover the last edge, so it would close a cycle.
      parts.more_links_connect_more(up_to(order, links, last), links)
    }
  }
}
