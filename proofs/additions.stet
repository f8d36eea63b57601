// Why adding edges never needs one that the forest dropped.
part of spanning

proof fn next_index_counts_edges<W: Owned>(forest: Forest<W>, graph: [Link<W>]) {
  require forest.is_best_for(graph)
  claim forest.next_index() == graph.size

  if forest.is_from_distances() { pairs.pairs_are_counted(graph, forest.item_count) }
}

proof fn links_and_edges_stand_for_all<W: Owned>(
  forest: Forest<W>,
  edges: [Edge<W>],
  candidates: [Link<W>],
  item_count: Int,
) {
  spec kept = forest.links.size

  require item_count >= forest.item_count
  require candidates.size >= kept, identical(candidates[..kept], forest.links)
  require are_numbered_from(forest.next_index(), candidates[kept..], edges)
  require every edge in edges {
    edge.a < item_count and edge.b < item_count and forest.order.can_rank(edge.weight)
  }

  claim every earlier: [Link<W>] {
    every graph: [Link<W>] {
      if forest.is_best_for(earlier) and continues(graph, earlier, edges) {
        can_stand_for(forest.order, candidates, graph)
          and graph.size == forest.next_index() + edges.size
          and every at, edge in graph {
            edge.index == at and edge.a < item_count and edge.b < item_count
          }
      }
    }
  } by {
    next_index_counts_edges(forest, earlier)
    rebuilding.links_stand_for_their_graph(forest.order, forest.links, earlier, candidates[kept..])
  }
}
