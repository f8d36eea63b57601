// Why a forest's own record is accepted, and gives that forest back.
part of spanning

proof fn real_records_are_accepted<W: Owned>(record: Record<W>, order: Order<W>) {
  claim every original: Forest<W> {
    every graph: [Link<W>] {
      if original.could_give(record, graph, order) { is_well_formed(record, order) }
    }
  } by {
    real_records_are_well_formed(original, graph, record)
  }
}

// `forest` is made from `saved`, which are the record's links.
proof fn real_records_come_back<W: Owned>(record: Record<W>, saved: [Link<W>], forest: Forest<W>) {
  spec order = forest.order

  require are_saved_as(saved, record.links)
  require forest.item_count == record.item_count, forest.source == record.source
  require if is_total(order) and can_rank_all(order, saved) and is_ascending(order, saved) {
    are_best(order, forest.links, saved)
  }

  claim every original: Forest<W> {
    every graph: [Link<W>] {
      if original.could_give(record, graph, order) {
        identical(forest.links, saved) and forest.is_best_for(graph)
      }
    }
  } by {
    ranking.like_orders_agree(original.order, order, original.links, graph)
    forest_has_no_cycle(forest)
    rebuilding.forests_keep_every_link(order, forest.links, saved)
  }
}

// A forest has no more links than it was made from, so if it kept them all, it has just those.
proof fn no_link_is_added<W: Owned>(forest: Forest<W>, saved: [Link<W>]) {
  require are_among(forest.links, saved), saved.all_distinct(link => link.index)
  claim has_no_cycle(forest.links)
  claim if are_all_kept(saved, forest.links) { identical(forest.links, saved) }

  forest_has_no_cycle(forest)

  // The saved links connect all that the forest does, so there are at least as many of them.
  parts.links_connect_their_ends(saved)
  parts.forests_are_smallest(forest.links, saved)
}

proof fn real_records_are_well_formed<W: Owned>(
  forest: Forest<W>,
  graph: [Link<W>],
  record: Record<W>,
) {
  require forest.is_best_for(graph), forest.is_saved_as(record)
  claim is_well_formed(record, forest.order)

  next_index_counts_edges(forest, graph)
  if forest.is_from_distances() {
    prove every link in forest.links {
      link.a < link.b and link.index == pairs.pair_number(forest.item_count, link.a, link.b)
    } by {
      pairs.pairs_are_numbered(graph, forest.item_count, link.index)
    }

    pairs_make_one_tree(forest, graph)
  }
}

proof fn pairs_make_one_tree<W: Owned>(forest: Forest<W>, graph: [Link<W>]) {
  require forest.is_best_for(graph), forest.is_from_distances()
  claim forest.links.size >= forest.item_count - 1

  prove every item in 1..forest.item_count { part_of(forest.links, item) != item } by {
    prove has_pair(graph, 0, item)
    if graph.first_where(edge => edge.a == 0 and edge.b == item) is some(edge) {
      parts.more_links_connect_more(up_to(forest.order, forest.links, edge), forest.links)
    }
  }

  parts.forests_count_parts(forest.links, forest.item_count)
}
