// The words in which claims speak of a Forest. None of this is compiled. They read its private
// fields, so they're part of its module, and can't be with the words for graphs in meaning.stet.
part of spanning

// How the forest compares weights.
internal spec fn Forest.ordering(self) -> Order<W> { @order }

// Whether the forest has this goal, and compares weights just as `<=` does. That can be so even if
// it has an order of the caller's.
pub spec fn Forest.ranks_by_value<W: Ordered + Owned>(self, goal: Goal) -> Bool {
  @order.goal == goal and every x: W {
    every y: W { @order.is_at_most(x, y) == (x <= y) }
  }
}

// Whether this is the best forest for a graph. proved.stet says what follows from that.
pub spec fn Forest.is_best_for(self, graph: [Link<W>]) -> Bool {
  claim if result { has_no_cycle(@links) } by { forest_has_no_cycle(self) }

  is_total(@order)
    and can_rank_all(@order, graph)
    and (every at, edge in graph {
      edge.index == at and edge.a < @item_count and edge.b < @item_count
    })
    and are_best(@order, @links, graph)
    and match @source {
      :edges(count) => graph.size == count and count <= Size.largest()
      :distances => has_pairs_in_order(graph, @item_count)
        and every edge in graph { edge.a < edge.b }
    }
}

pub spec fn Forest.is_from_distances(self) -> Bool { @source is :distances }

// Whether the caller gave the forest's order, when it was made or last restored.
pub spec fn Forest.has_own_order(self) -> Bool { @order.is_own }

pub spec fn Forest.is_saved_as(self, record: Record<W>) -> Bool {
  record.item_count == @item_count
    and record.goal == @order.goal
    and record.has_own_order == @order.is_own
    and record.source == @source
    and are_saved_as(@links, record.links)
}

// Whether this is a forest in this order, is the best for a graph, and is saved as this record.
internal spec fn Forest.could_give(
  self,
  record: Record<W>,
  graph: [Link<W>],
  order: Order<W>,
) -> Bool {
  rank_alike(@order, order) and @is_best_for(graph) and @is_saved_as(record)
}

// The index that the next edge would get.
pub spec fn Forest.next_index(self) -> Int {
  match @source {
    :edges(count) => count
    :distances => pairs.number_of_pairs(@item_count)
  }
}

// Whether an edge was dropped, and isn't known to lose to this link, which has been made worse.
pub spec fn Forest.might_have_a_rival(self, link: Link<W>) -> Bool {
  if not @is_from_distances() { return @next_index() != @links.size }
  any other in @links {
    other.index != link.index
      and (other.a == link.a or other.a == link.b or other.b == link.a or other.b == link.b)
      and not @order.precedes(link, other)
  }
}

pub spec fn Forest.has_indexes_of(self, others: [Link<W>]) -> Bool {
  every other in others {
    any link in @links { link.index == other.index }
  }
}

// Whether a path goes from start to end, by the forest's own links.
pub spec fn Forest.has_path(self, path: BottleneckPath<W>, start: Int, end: Int) -> Bool {
  path.items.first() == start
    and path.items.last() == end
    and path.links.size == path.items.size - 1
    and every at, link in path.links {
      link.joins(path.items[at], path.items[at + 1])
        and any kept in @links { identical(kept, link) }
    }
}

// Whether a path's `worst` is the one of its links that comes last among the forest's.
pub spec fn Forest.names_its_worst(self, path: BottleneckPath<W>) -> Bool {
  worst = path.worst else return path.links.is_empty()
  (any link in path.links { identical(link, worst) }) and any last in 0..@links.size {
    identical(@links[last], worst) and every link in path.links {
      any at in 0..=last { identical(@links[at], link) }
    }
  }
}
