// Lemmas about which items some links connect.
import ../links { Link }
import ../meaning { are_among, connects, part_of, spans }

pub proof fn links_connect_their_ends<W: Owned>(links: [Link<W>]) {
  claim spans(links, links)

  if links.size > 0 { links_connect_their_ends(links[..links.size - 1]) }
}

// Links connect nothing more than they have to: a labelling that's the same at both ends of each
// link is the same throughout each part.
pub proof fn labels_spread<W: Owned>(links: [Link<W>], label: fn(Int) -> Int, item: Int) {
  require every link in links { label(link.a) == label(link.b) }
  claim label(part_of(links, item)) == label(item)

  if links.last() is some(last) {
    earlier = links[..links.size - 1]
    labels_spread(earlier, label, item)
    labels_spread(earlier, label, last.a)
    labels_spread(earlier, label, last.b)
  }
}

pub proof fn spanning_keeps_parts<W: Owned>(links: [Link<W>], others: [Link<W>]) {
  require spans(links, others)
  claim every x: Int { connects(links, part_of(others, x), x) } by {
    labels_spread(others, item => part_of(links, item), x)
  }
}

pub proof fn more_links_connect_more<W: Owned>(fewer: [Link<W>], more: [Link<W>]) {
  require are_among(fewer, more)
  claim every x: Int { connects(more, part_of(fewer, x), x) }

  links_connect_their_ends(more)
  spanning_keeps_parts(more, fewer)
}
