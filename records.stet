// The plain record that a forest is saved as, and the checks on one that comes back.
import json { Json }
import ./links { Goal, Link, Order }
import ./pairs { number_of_pairs, pair_number }

// Its numbers are Ints, as an Edge's are, so that a bad one is refused with a reason.
pub data Record<W: Owned> {
  item_count: Int,
  goal: Goal,
  source: Source,
  links: List<SavedLink<W>>,
  // Whether it can only be restored with an order. Older records don't say, so they count as false.
  has_own_order: Bool = false,
}

pub Record<W: Owned + Json> is Json {
  is_saved = true
  omits_defaults = true
}

// What a forest was made from. The count includes the edges that weren't kept.
pub type Source = edges(count: Int) | distances

pub data SavedLink<W: Owned> { index: Int, a: Int, b: Int, weight: W }

// Why a record was refused: it needs the caller's order, or no forest could have given it. A
// position is a link's place among the record's links, counting from 0.
pub type BadRecord =
  | missing_order
  | impossible_count
  | unconnected_item
  | unknown_end(position: Size)
  | unordered_weight(position: Size)
  | index_out_of_range(position: Size)
  | wrong_pair(position: Size)
  | repeated_index(index: Size)
  | out_of_order(position: Size)
  | cycle(position: Size)

BadRecord is Shown {
  fn text(self) -> Text {
    match self {
      :missing_order => "the forest had an order of your own, so give that order to restore_with"
      :impossible_count => "no forest has that number of items or edges"
      :unconnected_item => "there are too few links to connect all the items"
      :unknown_end(position) => "the link at position {position} ends at an item that doesn't exist"
      :unordered_weight(position) =>
        "the weight of the link at position {position} can't be ordered, "
          + "since it isn't at most itself"
      :index_out_of_range(position) =>
        "the index of the link at position {position} is out of range"
      :wrong_pair(position) => "the index of the link at position {position} isn't that of its pair"
      :repeated_index(index) => "more than one link has the index {index}"
      :out_of_order(position) =>
        "the link at position {position} belongs before the one that it follows"
      :cycle(position) => "the link at position {position} closes a cycle"
    }
  }
}

// How many edges or pairs a forest was made from.
internal fn Source.edge_count(self, item_count: Size) -> Size {
  match self {
    :edges(count) => count
    :distances => pairs.count(item_count)
  }
}

// Returns the record's links, once it has passed every check but those for an order and a cycle.
pub fn checked_links<W: Owned + Copy>(record: Record<W>, order: Order<W>) -> List<Link<W>>
    fails BadRecord {
  claim succeeds == is_well_formed(record, order)
  claim if succeeds { are_saved_as(result, record.links) }

  if not record.has_possible_counts() { fail :impossible_count }
  item_count: Size = record.item_count

  // With enough links and no cycle, every item is connected. This comes first, since a false number
  // of items might have more pairs than can be counted.
  if record.source is :distances and record.links.size < item_count - 1 { fail :unconnected_item }

  edge_count = record.source.edge_count(item_count)
  var checked = List<Link<W>>()
  checked.reserve(record.links.size)
  for position, SavedLink { index, a, b, weight } in record.links {
    invariant are_saved_as(checked, record.links[..position])
    invariant every done in 0..position { fits(record.links[done], record, order) }

    if not (0 <= a < item_count and 0 <= b < item_count) { fail :unknown_end(position) }
    if not order.can_rank(weight) { fail :unordered_weight(position) }
    if not 0 <= index < edge_count { fail :index_out_of_range(position) }
    if record.source is :distances and not (a < b and index == pairs.index(item_count, a, b)) {
      fail :wrong_pair(position)
    }

    checked.push(Link { index, a, b, weight })
  }

  if find_repeated_index(checked) is some(index) { fail :repeated_index(index) }
  for position in 1..checked.size {
    invariant every done in 1..position {
      follows(record.links[done], record.links[done - 1], order)
    }

    if not order.precedes(checked[position - 1], checked[position]) { fail :out_of_order(position) }
  }

  checked
}

// `kept` is what Prim's algorithm made of the checked links. It leaves out just those that close a
// cycle, so the first that's missing is the one to name.
pub fn check_for_cycle<W: Owned>(checked: [Link<W>], kept: [Link<W>]) fails BadRecord {
  claim succeeds == are_all_kept(checked, kept)

  for position, link in checked {
    if kept.get(position)?.index != link.index { fail :cycle(position) }
  }
}

// A forest has lists with an entry for each item, and even a loop needs an item to end at.
fn Record.has_possible_counts(self) -> Bool {
  0 <= @item_count <= Size.max_items() and match @source {
    :edges(count) => 0 <= count <= Size.largest() and (count == 0 or @item_count > 0)
    :distances => true
  }
}

fn find_repeated_index<W: Owned>(checked: [Link<W>]) -> Size? {
  claim (result is none) == checked.all_distinct(link => link.index)

  var indexes = checked.map(link => link.index)
  spec unsorted = indexes
  indexes.sort()
  proof permutation_distinct(indexes, unsorted, index => index)
  for at in 1..indexes.size {
    if indexes[at - 1] == indexes[at] { return indexes[at] }
  }

  none
}

// The claims about records are written in terms of these definitions, which are never compiled.

pub spec fn are_saved_as<W: Owned>(links: [Link<W>], saved: [SavedLink<W>]) -> Bool {
  links.size == saved.size and every at, link in links {
    link.index == saved[at].index
      and link.a == saved[at].a
      and link.b == saved[at].b
      and identical(link.weight, saved[at].weight)
  }
}

pub spec fn are_all_kept<W: Owned>(checked: [Link<W>], kept: [Link<W>]) -> Bool {
  checked.size <= kept.size and every at, link in checked { kept[at].index == link.index }
}

// Whether a record has none of the faults that BadRecord names, but for an order or a cycle.
pub spec fn is_well_formed<W: Owned>(record: Record<W>, order: Order<W>) -> Bool {
  0 <= record.item_count <= Size.max_items()
    and match record.source {
      :edges(count) => 0 <= count <= Size.largest() and (count == 0 or record.item_count > 0)
      :distances => record.links.size >= record.item_count - 1
    }
    and (every link in record.links { fits(link, record, order) })
    and record.links.all_distinct(link => link.index)
    and every at in 1..record.links.size { follows(record.links[at], record.links[at - 1], order) }
}

spec fn fits<W: Owned>(link: SavedLink<W>, record: Record<W>, order: Order<W>) -> Bool {
  count = record.item_count
  0 <= link.a < count
    and 0 <= link.b < count
    and order.is_at_most(link.weight, link.weight)
    and match record.source {
      :edges(edge_count) => 0 <= link.index < edge_count
      :distances => link.a < link.b
        and link.index == pair_number(count, link.a, link.b)
        and 0 <= link.index < number_of_pairs(count)
    }
}

// Whether a link is worse than another, or ties with it and is later.
spec fn follows<W: Owned>(link: SavedLink<W>, other: SavedLink<W>, order: Order<W>) -> Bool {
  not order.is_better(link.weight, other.weight)
    and (order.is_better(other.weight, link.weight) or other.index < link.index)
}
