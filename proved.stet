// The rules of NOTES.md, proved of any forest that's the best for a graph. of_edges_with claims
// that its forest is.
import ./links { Link }
import ./meaning { are_among, is_stable_sort, without_cycles }
import ./proofs/ranking
import ./proofs/ties
import ./spanning { Forest }

// Rule 2: the links are exactly what stably sorting the edges and keeping each one that closes no
// cycle would give, in the same order.
pub proof fn ties_go_to_the_earlier_edge<W: Owned>(
  forest: Forest<W>,
  graph: [Link<W>],
  sorted: [Link<W>],
) {
  require forest.is_best_for(graph), is_stable_sort(forest.ordering(), sorted, graph)
  claim identical(forest.links, without_cycles(sorted))

  ranking.stable_sort_ascends(forest.ordering(), sorted, graph)
  prove are_among(sorted, graph) and are_among(graph, sorted)
  ties.best_links_close_no_cycle(forest.ordering(), forest.links, sorted)
}
