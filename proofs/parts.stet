// Lemmas about which items some links connect.
import ../links { Link }
import ../meaning { are_among, connects, has_no_cycle, is_route, part_count, part_of, spans }

pub proof fn links_connect_their_ends<W: Owned>(links: [Link<W>]) {
  claim spans(links, links)

  if links.size > 0 { links_connect_their_ends(links[..links.size - 1]) }
}

// Links connect nothing more than they have to: a labelling that's the same at both ends of each
// link is the same throughout each part.
pub proof fn labels_spread<W: Owned>(links: [Link<W>], label: fn(Int) -> Int, item: Int) {
  require every link in links { label(link.a) == label(link.b) }
  claim label(part_of(links, item)) == label(item)

  if links.last() is some(last) {
    earlier = links[..links.size - 1]
    labels_spread(earlier, label, item)
    labels_spread(earlier, label, last.a)
    labels_spread(earlier, label, last.b)
  }
}

pub proof fn spanning_keeps_parts<W: Owned>(links: [Link<W>], others: [Link<W>]) {
  require spans(links, others)
  claim every x: Int { connects(links, part_of(others, x), x) }
}

pub proof fn more_links_connect_more<W: Owned>(fewer: [Link<W>], more: [Link<W>]) {
  require are_among(fewer, more)
  claim every x: Int { connects(more, part_of(fewer, x), x) }

  links_connect_their_ends(more)
  spanning_keeps_parts(more, fewer)
}

// A link that meets no other is needed only to connect its own two ends.
pub proof fn lone_links_connect_only_their_ends<W: Owned>(
  links: [Link<W>],
  rest: [Link<W>],
  lone: Link<W>,
  x: Size,
  y: Size,
) {
  require every link in links {
    identical(link, lone) or (not link.meets(lone) and connects(rest, link.a, link.b))
  }

  require connects(links, x, y), not lone.joins(x, y)
  claim connects(rest, x, y)

  labels_spread(links, item => part_away_from(lone, rest, item), x)
  labels_spread(links, item => part_away_from(lone, rest, item), y)
}

spec fn part_away_from<W: Owned>(lone: Link<W>, links: [Link<W>], item: Int) -> Int {
  if item == lone.a or item == lone.b { -1 } else { part_of(links, item) }
}

pub proof fn routes_connect<W: Owned>(route: [Link<W>], links: [Link<W>], start: Int, end: Int) {
  require is_route(route, start, end), spans(links, route)
  claim connects(links, start, end)

  if route.last() is some(last) {
    routes_connect(
      route[..route.size - 1],
      links,
      start,
      if last.b == end { last.a } else { last.b },
    )
  }
}

// Each link of a forest leaves one part fewer.
pub proof fn forests_count_parts<W: Owned>(links: [Link<W>], item_count: Int) {
  require item_count >= 0,
    has_no_cycle(links),
    every link in links { link.a < item_count and link.b < item_count }
  claim part_count(links, item_count) == item_count - links.size

  if links.last() is some(last) {
    earlier = links[..links.size - 1]
    forests_count_parts(earlier, item_count)
    merging_counts_parts(earlier, last, item_count)
  }
}

// A link takes away one part if it closes no cycle, and otherwise none.
proof fn merging_counts_parts<W: Owned>(links: [Link<W>], link: Link<W>, item_count: Int) {
  require link.a < item_count and link.b < item_count
  claim part_count(links + [link], item_count)
    == part_count(links, item_count) - Int(not connects(links, link.a, link.b))

  more = links + [link]
  a = part_of(links, link.a)
  b = part_of(links, link.b)
  more_links_connect_more(links, links)

  count_differs_at(
    range_list(0, item_count),
    max(a, b),
    item => part_of(links, item) == item,
    item => part_of(more, item) == item,
  )
}

proof fn links_bound_parts<W: Owned>(links: [Link<W>], item_count: Int) {
  require item_count >= 0, every link in links { link.a < item_count and link.b < item_count }
  claim part_count(links, item_count) >= item_count - links.size

  if links.last() is some(last) {
    earlier = links[..links.size - 1]
    links_bound_parts(earlier, item_count)
    merging_counts_parts(earlier, last, item_count)
  }
}

// It takes at least as many links as a forest has to connect all that it does.
pub proof fn forests_are_smallest<W: Owned>(forest: [Link<W>], links: [Link<W>]) {
  require has_no_cycle(forest), spans(links, forest)
  claim forest.size <= links.size

  item_count = Size.largest() + 1
  forests_count_parts(forest, item_count)
  links_bound_parts(links, item_count)
  spanning_keeps_parts(links, forest)
}

pub proof fn filter_has_no_cycle<W: Owned>(links: [Link<W>], keep: fn(Link<W>) -> Bool) {
  require has_no_cycle(links)
  claim has_no_cycle(links.filter(keep))

  if links.last() is some(last) {
    earlier = links[..links.size - 1]
    filter_has_no_cycle(earlier, keep)
    kept = earlier.filter(keep)
    if keep(last) { more_links_connect_more(kept, earlier) }
  }
}
