// The steps that the calls in spanning.stet are made of.
part of spanning

fn from_edges<W: Owned + Copy>(
  item_count: Size,
  edges: [Edge<W>],
  take order: Order<W>,
) -> Forest<W> fails BadEdge {
  check_edges(item_count, 0, edges, order)
  assemble(item_count, sparse.best_of_edges(item_count, edges, order), order, :edges(edges.size))
}

fn from_distances<T, W: Owned + Copy, E>(
  items: [T],
  distance: fn(T, T) -> W fails E,
  take order: Order<W>,
) -> Forest<W> fails BadDistance | E {
  assemble(items.size, dense.best_tree(items, distance, order), order, :distances)
}

fn from_record<W: Owned + Copy>(record: Record<W>, take order: Order<W>) -> Forest<W>
    fails BadRecord {
  proof real_records_are_accepted(record, order)
  saved = records.checked_links(record, order)
  branches = sparse.best_of_ranked(record.item_count, saved, order)
  forest = assemble(record.item_count, branches, order, record.source)
  proof real_records_come_back(record, saved, forest)
  proof no_link_is_added(forest, saved)
  records.check_for_cycle(saved, forest.links)
  forest
}

// Makes the forest again in its own order, from the only links that could be in it.
fn Forest.rebuild<W: Owned + Copy>(
  edit self,
  item_count: Size,
  take candidates: List<Link<W>>,
  source: Source,
) {
  self = assemble(item_count, sparse.best_of_links(item_count, candidates, @order), @order, source)
}

fn assemble<W: Owned + Copy>(
  item_count: Size,
  branches: [Branch<W>],
  take order: Order<W>,
  source: Source,
) -> Forest<W> {
  Forest {
    item_count,
    links: branches.map(branch => branch.link),
    order,
    source,
    trees: Trees(item_count, branches),
  }
}

fn check_edges<W: Owned>(item_count: Size, first_index: Size, edges: [Edge<W>], order: Order<W>)
    fails BadEdge {
  for at, Edge { a, b, weight } in edges {
    if not (0 <= a < item_count and 0 <= b < item_count) { fail :unknown_end(first_index + at) }
    if not order.can_rank(weight) { fail :unordered_weight(first_index + at) }
  }
}

// Returns some links, and then some edges, whose indexes count up from first_index.
fn followed_by<W: Owned + Copy>(
  kept: [Link<W>],
  first_index: Size,
  edges: [Edge<W>],
) -> List<Link<W>> {
  claim result.size >= kept.size and identical(result[..kept.size], kept)
  claim are_numbered_from(first_index, result[kept.size..], edges)

  var all = List<Link<W>>()
  all.reserve(kept.size + edges.size)
  all.extend(kept)
  for at, Edge { a, b, weight } in edges {
    all.push(Link { index: first_index + at, a, b, weight })
  }

  all
}

// Whether the forest can tell that no dropped edge would take a link's place once it's corrected.
fn Forest.is_sure_to_keep(self, link: Link<W>, corrected: Link<W>) -> Bool {
  if not @order.is_better(link.weight, corrected.weight) { return true }
  match @source {
    :edges(count) => count == @links.size

    // Only one pair has the link's ends, so any pair that lost to it lost to a link beside it too.
    :distances => @links.all(other => {
      other.index == link.index or not other.meets(link) or @order.precedes(corrected, other)
    })
  }
}

// The groups that the first `kept` links make.
fn Forest.groups_joined_by(self, kept: Size) -> Groups {
  require kept <= @links.size
  claim result.divides(@item_count) and result.members.size == @item_count - kept
  claim result.are_parts_of(@links[..kept]) by { leaders_are_parts(self, kept) }

  groups.by_leader(@trees.leaders(kept))
}
