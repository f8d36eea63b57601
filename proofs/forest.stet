// Lemmas that tie the shape of a forest's trees to what its links connect.
part of spanning

// The first `kept` links connect two items exactly when those have the same leader.
proof fn leaders_are_parts<W: Owned>(forest: Forest<W>, kept: Int) {
  require 0 <= kept <= forest.links.size
  claim every x in 0..forest.item_count {
    every y in 0..forest.item_count {
      connects(forest.links[..kept], x, y)
        == (forest.trees.leader(x, kept) == forest.trees.leader(y, kept))
    }
  } by {
    connected_to_leader(forest, kept, x)
    parts.labels_spread(forest.links[..kept], item => leader_of(forest, item, kept), x)
    parts.labels_spread(forest.links[..kept], item => leader_of(forest, item, kept), y)
  }
}

spec fn leader_of<W: Owned>(forest: Forest<W>, item: Int, kept: Int) -> Int {
  if 0 <= item < forest.item_count { forest.trees.leader(item, kept) } else { item }
}

proof fn connected_to_leader<W: Owned>(forest: Forest<W>, kept: Int, item: Int) {
  require 0 <= kept <= forest.links.size, 0 <= item < forest.item_count
  decreases forest.trees.turn(item) + 1
  claim connects(forest.links[..kept], item, forest.trees.leader(item, kept))

  if forest.trees.positions[item] is some(position) and position < kept {
    connected_to_leader(forest, kept, forest.trees.stems[position].parent)
    parts.links_connect_their_ends(forest.links[..kept])
  }
}

proof fn forest_has_no_cycle<W: Owned>(forest: Forest<W>) {
  claim has_no_cycle(forest.links)

  prove every at, link in forest.links { not connects(forest.links[..at], link.a, link.b) } by {
    leaders_are_parts(forest, at)
  }
}

proof fn good_links_end_at<W: Owned>(forest: Forest<W>, threshold: W, kept: Int) {
  spec before = forest.links[..kept]
  spec after = forest.links[kept..]

  require 0 <= kept <= forest.links.size

  claim if (every link in before { not forest.order.is_better(threshold, link.weight) })
      and every link in after { forest.order.is_better(threshold, link.weight) } {
    identical(no_worse_than(forest.order, forest.links, threshold), before)
  } by {
    // The threshold removes none of the first links.
    prove identical(no_worse_than(forest.order, before, threshold), before)

    // It removes all of the others.
    prove no_worse_than(forest.order, after, threshold).size == 0
  }
}
