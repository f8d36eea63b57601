// Minimum and maximum spanning forests by Prim's algorithm.
//
// Items are numbered from 0. Ties go to the earlier edge, so a forest is exactly what stably
// sorting the edges and keeping each one that closes no cycle would give.
//
// Each call has its claims first, and then its steps. meaning.stet and forest_meaning.stet define
// the claims' words, and proved.stet says what follows from them.

pub module

part failures, forest_meaning, steps
part proofs/additions, proofs/corrections, proofs/forest, proofs/restoring

import ./dense
import ./groups
import ./links { Order, natural_order }
import ./meaning {
  are_among, are_best, are_numbered_from, can_measure_all, can_measure_from, can_rank_all,
  can_stand_for, connects, continues, corrects, covers, has_no_cycle, has_pair, has_pairs_in_order,
  is_ascending, is_total, is_unordered, lists_pairs, no_worse_than, numbered, part_of, rank_alike,
  spans, up_to,
}
import ./pairs
import ./proofs/parts
import ./proofs/ranking
import ./proofs/rebuilding
import ./records { are_all_kept, are_saved_as, is_well_formed }
import ./sparse
import ./trees { Branch, Trees }

pub type Edge<W: Owned> = links.Edge<W>
pub type Link<W: Owned> = links.Link<W>
pub type Goal = links.Goal
pub type BadDistance = dense.BadDistance
pub type Groups = groups.Groups
pub type Record<W: Owned> = records.Record<W>
pub type SavedLink<W: Owned> = records.SavedLink<W>
pub type Source = records.Source
pub type BadRecord = records.BadRecord

// The best tree for each connected part of a graph.
pub type Forest<W: Owned> {
  pub readonly item_count: Size,
  // The edges that were kept, best first, and earliest first among equals.
  pub readonly links: List<Link<W>>,
  order: Order<W>,
  source: Source,
  trees: Trees,
}
  where trees.positions.size == item_count and trees.stems.size == links.size,
    every position, link in links {
      link.joins(trees.stems[position].item, trees.stems[position].parent)
    }

// Finds the best forest over the items 0..item_count. The edges may include loops, and several
// between the same two items.
pub fn of_edges<W: Ordered + Owned + Copy>(
  item_count: Size,
  edges: [Edge<W>],
  goal: Goal = :minimum,
) -> Forest<W> fails BadEdge {
  claim fails == edges.any(edge => {
    not (0 <= edge.a < item_count and 0 <= edge.b < item_count and edge.weight <= edge.weight)
  })

  claim if succeeds {
    result.item_count == item_count and result.ranks_by_value(goal)
  }

  claim if succeeds {
    result.is_best_for(numbered(edges)) and not result.has_own_order()
  }

  from_edges(item_count, edges, natural_order<W>(goal))
}

// Like of_edges, for weights in an order of your own. `is_at_most` must be a total order, as `<=`
// is, and two weights tie if each is at most the other. It's a named function and not a closure,
// since the forest keeps it.
pub fn of_edges_with<W: Owned + Copy>(
  item_count: Size,
  edges: [Edge<W>],
  take is_at_most: fn(W, W) -> Bool,
  goal: Goal = :minimum,
) -> Forest<W> fails BadEdge {
  spec order = Order { is_at_most: old is_at_most, goal, is_own: true }
  spec first_bad = edges.find_where(edge => {
    not (0 <= edge.a < item_count
      and 0 <= edge.b < item_count
      and order.is_at_most(edge.weight, edge.weight))
  })

  claim fails == (first_bad is not none)
  claim if fails :unknown_end(index) {
    first_bad == index
      and not (0 <= edges[index].a < item_count and 0 <= edges[index].b < item_count)
  }

  claim if fails :unordered_weight(index) {
    first_bad == index and not is_at_most(edges[index].weight, edges[index].weight)
  }

  claim if succeeds {
    result.item_count == item_count and every link in result.links { link.is_from(edges) }
  }

  claim if succeeds {
    not result.is_from_distances() and result.next_index() == edges.size
  }

  claim if succeeds {
    identical(result.ordering(), order) and result.has_own_order()
  }

  claim if succeeds and is_total(order) { result.is_best_for(numbered(edges)) }

  from_edges(item_count, edges, Order { is_at_most, goal, is_own: true })
}

// Finds the best tree over some items, each of which is then known by its position. The answer is
// that of of_edges for an edge between each pair, in the order (0, 1), (0, 2), …, (1, 2), (1, 3)
// and so on, but it needs only linear memory. `distance` is called once for each pair, with the
// earlier item first. If it fails, so does this call.
pub fn of_distances<T, W: Ordered + Owned + Copy, E>(
  items: [T],
  distance: fn(T, T) -> W fails E,
  goal: Goal = :minimum,
) -> Forest<W> fails BadDistance | E {
  claim succeeds == can_measure_all(items, distance, natural_order<W>(goal))
  claim if succeeds {
    result.item_count == items.size and result.ranks_by_value(goal)
  }

  claim if succeeds { result.is_from_distances() and not result.has_own_order() }
  claim if succeeds {
    every graph: [Link<W>] {
      if lists_pairs(graph, items, distance) { result.is_best_for(graph) }
    }
  }

  from_distances(items, distance, natural_order<W>(goal))
}

// Like of_distances, for weights in an order of your own, which is as in of_edges_with.
pub fn of_distances_with<T, W: Owned + Copy, E>(
  items: [T],
  distance: fn(T, T) -> W fails E,
  take is_at_most: fn(W, W) -> Bool,
  goal: Goal = :minimum,
) -> Forest<W> fails BadDistance | E {
  spec order = Order { is_at_most: old is_at_most, goal, is_own: true }
  claim if succeeds {
    result.item_count == items.size and result.tree_count() == min(items.size, 1)
  }

  claim if fails BadDistance { a, b } { is_unordered(a, b, items, distance, order) }
  claim succeeds == can_measure_all(items, distance, order)
  claim if succeeds { result.is_from_distances() }
  claim if succeeds {
    identical(result.ordering(), order) and result.has_own_order()
  }

  claim if succeeds and is_total(order) {
    every graph: [Link<W>] {
      if lists_pairs(graph, items, distance) { result.is_best_for(graph) }
    }
  }

  from_distances(items, distance, Order { is_at_most, goal, is_own: true })
}

// Adds some items, which are numbered on from the old ones, and some edges between any items. The
// forest becomes what of_edges would give for all of its earlier edges, or its pairs, followed by
// these. From then on it counts as made from edges. If this fails, the forest is unchanged.
pub fn Forest.add_edges<W: Owned + Copy>(edit self, new_item_count: Size, edges: [Edge<W>])
    fails BadEdge | TooManyEdges {
  spec before = old self
  spec count = before.item_count + new_item_count
  spec is_full = before.next_index() + edges.size > Size.largest()
  spec first_bad = edges.find_where(edge => {
    not (0 <= edge.a < count
      and 0 <= edge.b < count
      and before.ordering().is_at_most(edge.weight, edge.weight))
  })

  claim fails == (is_full or first_bad is not none)
  claim if fails TooManyEdges {} { is_full }
  claim if fails :unknown_end(index) {
    first_bad is some(at)
      and index == before.next_index() + at
      and not (0 <= edges[at].a < count and 0 <= edges[at].b < count)
  }

  claim if fails :unordered_weight(index) {
    first_bad is some(at)
      and index == before.next_index() + at
      and not before.ordering().is_at_most(edges[at].weight, edges[at].weight)
  }

  claim if fails { identical(self, before) }
  claim @has_own_order() == before.has_own_order()
  claim if succeeds {
    @item_count == count and identical(@ordering(), before.ordering()) and not @is_from_distances()
  }

  claim if succeeds {
    every earlier: [Link<W>] {
      every graph: [Link<W>] {
        if before.is_best_for(earlier) and continues(graph, earlier, edges) { @is_best_for(graph) }
      }
    }
  }

  item_count: Size = @item_count + new_item_count
  first_index = @source.edge_count(@item_count)
  if edges.size > Size.largest() - first_index { fail TooManyEdges {} }
  check_edges(item_count, first_index, edges, @order)

  // An edge that lost to better ones before would lose to them again, so only the links compete.
  candidates = followed_by(@links, first_index, edges)
  proof links_and_edges_stand_for_all(before, edges, candidates, item_count)
  @rebuild(item_count, candidates, :edges(first_index + edges.size))
}

// Adds items to a forest that was made from distances, which becomes what of_distances would give
// for the longer list. `items` is that whole list, with the old items first and unchanged, and
// `distance` is the same function as before. It's called once for each pair that has a new item,
// with the earlier item first. If this fails, the forest is unchanged.
pub fn Forest.add_items<W: Owned + Copy, T, E>(
  edit self,
  items: [T],
  distance: fn(T, T) -> W fails E,
) fails CantAddItems | BadDistance | E {
  spec before = old self
  claim succeeds
    == (before.is_from_distances()
      and before.item_count <= items.size
      and can_measure_from(before.item_count, items, distance, before.ordering()))

  claim if not before.is_from_distances() { fails CantAddItems.made_from_edges }
  claim if before.is_from_distances() and items.size < before.item_count {
    fails CantAddItems.short_list(size, item_count)
      and size == items.size
      and item_count == before.item_count
  }

  claim if fails BadDistance { a, b } {
    b >= before.item_count and is_unordered(a, b, items, distance, before.ordering())
  }

  claim if fails or items.size == before.item_count { identical(self, before) }
  claim @has_own_order() == before.has_own_order()
  claim if succeeds {
    @item_count == items.size and identical(@ordering(), before.ordering()) and @is_from_distances()
  }

  claim if succeeds {
    every earlier: [Link<W>] {
      every graph: [Link<W>] {
        if before.is_best_for(earlier)
            and lists_pairs(earlier, items[..before.item_count], distance)
            and lists_pairs(graph, items, distance) {
          @is_best_for(graph)
        }
      }
    }
  }

  if @source is not :distances { fail CantAddItems.made_from_edges }
  if items.size < @item_count { fail CantAddItems.short_list(items.size, @item_count) }
  proof dense.pairs_have_one_list(items, distance)
  if items.size == @item_count { return }

  candidates = dense.candidates(@links, @item_count, items, distance, @order)
  @rebuild(items.size, candidates, :distances)
}

// Gives a new weight to the link that has this index among the edges or pairs. The forest becomes
// what of_edges would give for all of them with that weight changed, and from then on it counts as
// made from edges. A worse weight is refused if an edge that wasn't kept might beat it, since the
// forest no longer has those. If this fails, the forest is unchanged.
//
// An index always means the link that has it now. add_items renumbers links, and so does making a
// forest from another list, so after either, find the link again with Link.joins.
pub fn Forest.correct_weight<W: Owned + Copy>(edit self, index: Int, take weight: W)
    fails BadCorrection {
  spec before = old self
  spec given = old weight
  spec found = before.links.first_where(link => link.index == index)

  claim if found is none { fails :unknown_link(named) and named == index }
  claim if found is some(link) {
    if not before.ordering().is_at_most(given, given) {
      fails :unordered_weight(named) and named == index
    } else if before.ordering().is_better(link.weight, given)
        and before.might_have_a_rival(Link { ..link, weight: given }) {
      fails :might_be_beaten(named) and named == index
    } else {
      succeeds
    }
  }

  claim if fails { identical(self, before) }
  claim @has_own_order() == before.has_own_order()
  claim if succeeds {
    @item_count == before.item_count
      and @next_index() == before.next_index()
      and identical(@ordering(), before.ordering())
      and not @is_from_distances()
  }

  // No dropped edge could improve on the corrected forest, and every link is still in it.
  claim if succeeds {
    every earlier: [Link<W>] {
      every graph: [Link<W>] {
        if before.is_best_for(earlier) and corrects(graph, earlier, index, given) {
          @is_best_for(graph) and @has_indexes_of(before.links)
        }
      }
    }
  }

  position = @links.find_where(link => link.index == index) else fail :unknown_link(index)
  if not @order.can_rank(weight) { fail :unordered_weight(index) }
  corrected = Link { ..@links[position], weight }
  if not @is_sure_to_keep(@links[position], corrected) { fail :might_be_beaten(index) }

  var candidates = copy @links
  candidates[position] = corrected
  spec all = candidates
  @rebuild(@item_count, candidates, :edges(@source.edge_count(@item_count)))
  proof corrections_are_best(before, self, position, all)
}

// Returns a plain record of the forest, which can be written as JSON if its weights can. It has the
// goal, and says whether the order is your own, but has neither that order, the items nor the
// distance function.
pub fn Forest.save<W: Owned + Copy>(self) -> Record<W> {
  claim @is_saved_as(result)

  Record {
    item_count: @item_count,
    goal: @order.goal,
    source: @source,
    links: @links.map(Link { index, a, b, weight } => SavedLink { index, a, b, weight }),
    has_own_order: @order.is_own,
  }
}

// Returns the forest that gave a record. It refuses one that says it had an order of your own.
pub fn restore<W: Ordered + Owned + Copy>(record: Record<W>) -> Forest<W> fails BadRecord {
  claim if record.has_own_order { fails :missing_order }
  claim if fails :missing_order { record.has_own_order }
  claim if succeeds {
    result.is_saved_as(record) and result.ranks_by_value(record.goal)
  }

  claim every original: Forest<W> {
    every graph: [Link<W>] {
      if not record.has_own_order
          and original.could_give(record, graph, natural_order<W>(record.goal)) {
        succeeds and result.is_best_for(graph)
      }
    }
  }

  if record.has_own_order { fail :missing_order }
  from_record(record, natural_order<W>(record.goal))
}

// Like restore, for any record. From then on the forest has this order of your own, and it's up to
// you that it's the right one.
pub fn restore_with<W: Owned + Copy>(
  record: Record<W>,
  take is_at_most: fn(W, W) -> Bool,
) -> Forest<W> fails BadRecord {
  spec order = Order { is_at_most: old is_at_most, goal: record.goal, is_own: true }
  claim if succeeds {
    result.is_saved_as(Record { ..record, has_own_order: true })
      and identical(result.ordering(), order)
      and is_well_formed(record, result.ordering())
      and has_no_cycle(result.links)
  }

  claim every original: Forest<W> {
    every graph: [Link<W>] {
      if original.could_give(record, graph, order) { succeeds and result.is_best_for(graph) }
    }
  }

  from_record(record, Order { is_at_most, goal: record.goal, is_own: true })
}

// How many connected parts the graph has. An item with no edges is a tree of its own.
pub fn Forest.tree_count(self) -> Size { @item_count - @links.size }

pub data BottleneckPath<W: Owned> {
  // The items that it visits, including both ends.
  items: List<Size>,
  // links[i] joins items[i] and items[i + 1]. Its `a` and `b` are as given, so may face either way.
  links: List<Link<W>>,
  // The worst link, or the latest edge of those that tie. A path from an item to itself has none.
  worst: Link<W>?,
}

// Returns a path whose worst edge is as good as that of any path in the original graph, or none if
// the items aren't connected. It takes time in proportion to the path's length, or constant time if
// there's none.
pub fn Forest.bottleneck_path<W: Owned + Copy>(self, start: Int, end: Int) -> BottleneckPath<W>?
    fails UnknownItem {
  claim fails == not (0 <= start < @item_count and 0 <= end < @item_count)
  claim if fails UnknownItem { item } {
    (item == start or item == end) and not 0 <= item < @item_count
  }

  claim if succeeds and result is some(path) { @has_path(path, start, end) }
  claim if succeeds and result is some(path) { @names_its_worst(path) }
  claim if succeeds { (result is not none) == connects(@links, start, end) }

  // Any of the best links that connect the two items include the whole path.
  claim if succeeds and result is some(path) {
    every kept in 0..=@links.size {
      if connects(@links[..kept], start, end) { are_among(path.links, @links[..kept]) }
    }
  } by {
    leaders_are_parts(self, kept)
  }

  if not 0 <= start < @item_count { fail UnknownItem { item: start } }
  if not 0 <= end < @item_count { fail UnknownItem { item: end } }

  proof leaders_are_parts(self, @links.size)
  walk = try @trees.walk(start, end)
  BottleneckPath {
    items: walk.items,
    links: walk.positions.map(position => @links[position]),
    worst: walk.positions.max().map(position => @links[position]),
  }
}

// Returns the connected parts of the original graph once every edge that's worse than the threshold
// is removed. One that ties with it stays. This takes linear time.
pub fn Forest.groups_at(self, threshold: W) -> Groups fails BadThreshold {
  claim fails == not @order.can_rank(threshold)
  claim if succeeds { result.divides(@item_count) }

  // proved.stet shows that this condition holds, and that the graph's own edges give the same
  // groups.
  claim if succeeds
      and @links.is_partitioned(link => not @order.is_better(threshold, link.weight)) {
    result.are_parts_of(no_worse_than(@order, @links, threshold))
  }

  if not @order.can_rank(threshold) { fail BadThreshold {} }
  kept = @links.partition_point(link => not @order.is_better(threshold, link.weight))
  proof good_links_end_at(self, threshold, kept)
  @groups_joined_by(kept)
}

// Returns exactly `count` groups, by cutting the forest's worst links. Of those that tie, the later
// edge is cut first. This takes linear time.
pub fn Forest.split_into(self, count: Int) -> Groups fails ImpossibleCount {
  claim fails == (count < @item_count - @links.size or count > @item_count)
  claim if fails ImpossibleCount { fewest, most, .. } {
    fewest == @tree_count() and most == @item_count
  }

  claim if succeeds { result.divides(@item_count) and result.members.size == count }
  claim if succeeds { result.are_parts_of(@links[..@item_count - count]) }

  if not @tree_count() <= count <= @item_count {
    fail ImpossibleCount { count, fewest: @tree_count(), most: @item_count }
  }

  @groups_joined_by(@item_count - count)
}
