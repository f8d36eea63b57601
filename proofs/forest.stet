// Lemmas that tie the shape of a forest's trees to what its links connect.
part of spanning

// The first `kept` links connect two items exactly when those have the same leader.
proof fn leaders_are_parts<W: Owned>(forest: Forest<W>, kept: Int) {
  require 0 <= kept <= forest.links.size
  claim every x in 0..forest.item_count {
    every y in 0..forest.item_count {
      connects(forest.links[..kept], x, y)
        == (forest.trees.leader(x, kept) == forest.trees.leader(y, kept))
    }
  } by {
    connected_to_leader(forest, kept, x)
    parts.labels_spread(forest.links[..kept], item => leader_of(forest, item, kept), x)
    parts.labels_spread(forest.links[..kept], item => leader_of(forest, item, kept), y)
  }
}

spec fn leader_of<W: Owned>(forest: Forest<W>, item: Int, kept: Int) -> Int {
  if 0 <= item < forest.item_count { forest.trees.leader(item, kept) } else { item }
}

proof fn connected_to_leader<W: Owned>(forest: Forest<W>, kept: Int, item: Int) {
  require 0 <= kept <= forest.links.size, 0 <= item < forest.item_count
  decreases forest.trees.turn(item) + 1
  claim connects(forest.links[..kept], item, forest.trees.leader(item, kept))

  if forest.trees.positions[item] is some(position) and position < kept {
    connected_to_leader(forest, kept, forest.trees.stems[position].parent)
    parts.links_connect_their_ends(forest.links[..kept])
  }
}

proof fn forest_has_no_cycle<W: Owned>(forest: Forest<W>) {
  claim has_no_cycle(forest.links)

  prove every at, link in forest.links { not connects(forest.links[..at], link.a, link.b) } by {
    leaders_are_parts(forest, at)
  }
}

proof fn good_links_end_at<W: Owned>(forest: Forest<W>, threshold: W, kept: Int) {
  spec before = forest.links[..kept]
  spec after = forest.links[kept..]

  require 0 <= kept <= forest.links.size

  claim if (every link in before { not forest.order.is_better(threshold, link.weight) })
      and every link in after { forest.order.is_better(threshold, link.weight) } {
    identical(no_worse_than(forest.order, forest.links, threshold), before)
  } by {
    // The threshold removes none of the first links.
    prove identical(no_worse_than(forest.order, before, threshold), before)

    // It removes all of the others.
    prove no_worse_than(forest.order, after, threshold).size == 0
  }
}

proof fn next_index_counts_edges<W: Owned>(forest: Forest<W>, graph: [Link<W>]) {
  require forest.is_best_for(graph)
  claim forest.next_index() == graph.size

  if forest.is_from_distances() { pairs.pairs_are_counted(graph, forest.item_count) }
}

proof fn real_records_are_well_formed<W: Owned>(
  forest: Forest<W>,
  graph: [Link<W>],
  record: Record<W>,
) {
  require forest.is_best_for(graph), forest.is_saved_as(record)
  claim is_well_formed(record, forest.order)

  regrowth.best_links_differ(forest.order, forest.links, graph)
  next_index_counts_edges(forest, graph)
  prove if graph.size > 0 { graph[0].a < forest.item_count }
  if forest.is_from_distances() {
    prove every link in forest.links {
      link.a < link.b and link.index == pairs.pair_number(forest.item_count, link.a, link.b)
    } by {
      pairs.pairs_are_numbered(graph, forest.item_count, link.index)
    }

    pairs_make_one_tree(forest, graph)
  }
}

proof fn pairs_make_one_tree<W: Owned>(forest: Forest<W>, graph: [Link<W>]) {
  require forest.is_best_for(graph), forest.is_from_distances()
  claim forest.links.size >= forest.item_count - 1

  prove every item in 1..forest.item_count { part_of(forest.links, item) != item } by {
    prove has_pair(graph, 0, item)
    if graph.first_where(edge => edge.a == 0 and edge.b == item) is some(edge) {
      parts.more_links_connect_more(up_to(forest.order, forest.links, edge), forest.links)
    }
  }

  parts.forests_count_parts(forest.links, forest.item_count)
}

proof fn links_and_edges_stand_for_all<W: Owned>(
  forest: Forest<W>,
  earlier: [Link<W>],
  edges: [Edge<W>],
  candidates: [Link<W>],
  graph: [Link<W>],
  item_count: Int,
) {
  spec kept = forest.links.size

  require forest.is_best_for(earlier),
    continues(graph, earlier, edges),
    item_count >= forest.item_count
  require candidates.size >= kept, identical(candidates[..kept], forest.links)
  require are_numbered_from(forest.next_index(), candidates[kept..], edges)
  require every edge in edges {
    edge.a < item_count and edge.b < item_count and forest.order.can_rank(edge.weight)
  }

  claim is_total(forest.order) and can_stand_for(forest.order, candidates, graph)
  claim graph.size == forest.next_index() + edges.size
  claim every at, edge in graph {
    edge.index == at and edge.a < item_count and edge.b < item_count
  }

  next_index_counts_edges(forest, earlier)
  added = candidates[kept..]
  regrowth.links_stand_for_their_graph(forest.order, forest.links, earlier, added)
}

proof fn same_links_are_as_good<W: Owned>(forest: Forest<W>, other: Forest<W>, graph: [Link<W>]) {
  require other.is_best_for(graph), identical(forest.links, other.links)
  require forest.item_count == other.item_count, forest.source == other.source
  require identical(forest.order, other.order)
  claim forest.is_best_for(graph)

  prove every edge in graph { covers(forest.order, forest.links, edge) } by {
    theirs = up_to(other.order, other.links, edge)
    parts.more_links_connect_more(theirs, up_to(forest.order, forest.links, edge))
  }
}
