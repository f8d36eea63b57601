import spanning { BadDistance, BadEdge, BadThreshold, CantAddItems, ImpossibleCount, UnknownItem }

expect "{BadEdge.unknown_end(1)}" == "edge 1 ends at an item that doesn't exist"

expect "{BadEdge.unordered_weight(2)}"
  == "the weight of edge 2 can't be ordered, since it isn't at most itself"

expect "{BadDistance { a: 1, b: 2 }}"
  == "the distance between items 1 and 2 can't be ordered, since it isn't at most itself"

expect "{UnknownItem { item: -1 }}" == "item -1 doesn't exist"
expect "{BadThreshold {}}" == "the threshold can't be ordered, since it isn't at most itself"

expect "{ImpossibleCount { count: 9, fewest: 2, most: 5 }}"
  == "the number of groups can't be 9, only from 2 to 5"

expect "{CantAddItems.made_from_edges}"
  == "items can't be added by distance to a forest that was made from edges"

expect "{CantAddItems.short_list(3, 4)}" == "the list has only 3 of the forest's 4 items"
