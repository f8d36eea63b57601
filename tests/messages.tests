import spanning {
  BadCorrection, BadDistance, BadEdge, BadRecord, BadThreshold, CantAddItems, ImpossibleCount,
  TooManyEdges, UnknownItem,
}

expect "{BadEdge.unknown_end(1)}" == "edge 1 ends at an item that doesn't exist"

expect "{BadEdge.unordered_weight(2)}"
  == "the weight of edge 2 can't be ordered, since it isn't at most itself"

expect "{BadDistance { a: 1, b: 2 }}"
  == "the distance between items 1 and 2 can't be ordered, since it isn't at most itself"

expect "{UnknownItem { item: -1 }}" == "item -1 doesn't exist"
expect "{BadThreshold {}}" == "the threshold can't be ordered, since it isn't at most itself"

expect "{ImpossibleCount { count: 9, fewest: 2, most: 5 }}"
  == "the number of groups can't be 9, only from 2 to 5"

expect "{CantAddItems.made_from_edges}"
  == "items can't be added by distance to a forest that was made from edges"

expect "{CantAddItems.short_list(3, 4)}" == "the list has only 3 of the forest's 4 items"
expect "{TooManyEdges {}}" == "there are no indexes left for more edges"

expect "{BadRecord.missing_order}"
  == "the forest had an order of your own, so give that order to restore_with"

expect "{BadRecord.impossible_count}" == "no forest has that number of items or edges"
expect "{BadRecord.unconnected_item}" == "there are too few links to connect all the items"
expect "{BadRecord.unknown_end(1)}" == "the link at position 1 ends at an item that doesn't exist"
expect "{BadRecord.index_out_of_range(1)}" == "the index of the link at position 1 is out of range"
expect "{BadRecord.wrong_pair(1)}" == "the index of the link at position 1 isn't that of its pair"
expect "{BadRecord.repeated_index(7)}" == "more than one link has the index 7"

expect "{BadRecord.out_of_order(1)}"
  == "the link at position 1 belongs before the one that it follows"

expect "{BadRecord.cycle(1)}" == "the link at position 1 closes a cycle"

expect "{BadRecord.unordered_weight(1)}"
  == "the weight of the link at position 1 can't be ordered, since it isn't at most itself"

expect "{BadCorrection.unknown_link(-1)}" == "no link has the index -1"

expect "{BadCorrection.unordered_weight(1)}"
  == "the new weight of link 1 can't be ordered, since it isn't at most itself"

expect "{BadCorrection.might_be_beaten(1)}"
  == "link 1 can't take that worse weight, since an edge that wasn't kept might beat it"
