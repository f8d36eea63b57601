// What the calls in spanning.stet fail with, and each failure's message. BadDistance is in
// dense.stet, and BadRecord in records.stet.
part of spanning

// Why an edge list was refused. Each case holds the index of the first bad edge.
pub type BadEdge = unknown_end(Size) | unordered_weight(Size)

BadEdge is Shown {
  fn text(self) -> Text {
    match self {
      :unknown_end(index) => "edge {index} ends at an item that doesn't exist"
      :unordered_weight(index) =>
        "the weight of edge {index} can't be ordered, since it isn't at most itself"
    }
  }
}

// An index is a Size. In practice, only a record with a false count of edges can use them all up.
pub data TooManyEdges {}

TooManyEdges is Shown {
  fn text(self) -> Text { "there are no indexes left for more edges" }
}

// Why add_items refused. `short_list` holds the size of the list, and the forest's number of items.
pub type CantAddItems = made_from_edges | short_list(size: Size, item_count: Size)

CantAddItems is Shown {
  fn text(self) -> Text {
    match self {
      :made_from_edges => "items can't be added by distance to a forest that was made from edges"
      :short_list(size, item_count) =>
        "the list has only {size} of the forest's {item_count.with_noun("item", "items")}"
    }
  }
}

// Why correct_weight refused. Each case holds the index that it was given.
pub type BadCorrection = unknown_link(Int) | unordered_weight(Size) | might_be_beaten(Size)

BadCorrection is Shown {
  fn text(self) -> Text {
    match self {
      :unknown_link(index) => "no link has the index {index}"
      :unordered_weight(index) =>
        "the new weight of link {index} can't be ordered, since it isn't at most itself"
      :might_be_beaten(index) =>
        "link {index} can't take that worse weight, since an edge that wasn't kept might beat it"
    }
  }
}

pub data UnknownItem { item: Int }

UnknownItem is Shown {
  fn text(self) -> Text { "item {@item} doesn't exist" }
}

pub data BadThreshold {}

BadThreshold is Shown {
  fn text(self) -> Text {
    "the threshold can't be ordered, since it isn't at most itself"
  }
}

// The counts that are possible are `fewest..=most`, from one group for each tree to one for each
// item.
pub data ImpossibleCount { count: Int, fewest: Size, most: Size }

ImpossibleCount is Shown {
  fn text(self) -> Text {
    "the number of groups can't be {@count}, only from {@fewest} to {@most}"
  }
}
