// Why a formula gives each pair's place in the list of pairs.
part of pairs

proof fn pairs_before_is(item_count: Int, a: Int) {
  require a >= 0
  claim 2 * pairs_before(item_count, a) == a * (2 * item_count - a - 1)

  if a > 0 { pairs_before_is(item_count, a - 1) }
}

// Each edge is for the pair that comes next after the one before it, since that pair is somewhere.
pub proof fn pairs_are_numbered<W: Owned>(graph: [Link<W>], item_count: Int, at: Int) {
  require has_pairs_in_order(graph, item_count),
    every edge in graph { edge.a < edge.b < item_count }
  require 0 <= at < graph.size
  claim pair_number(item_count, graph[at].a, graph[at].b) == at

  if at == 0 {
    prove has_pair(graph, 0, 1)
  } else {
    pairs_are_numbered(graph, item_count, at - 1)
    before = graph[at - 1]
    a = if before.b + 1 < item_count { before.a } else { before.a + 1 }
    b = if before.b + 1 < item_count { before.b + 1 } else { before.a + 2 }
    prove has_pair(graph, a, b)
  }
}

// The last pair is that of the last two items, so its number says how many there are.
pub proof fn pairs_are_counted<W: Owned>(graph: [Link<W>], item_count: Int) {
  require item_count >= 0, has_pairs_in_order(graph, item_count)
  require every edge in graph { edge.a < edge.b < item_count }
  claim graph.size == number_of_pairs(item_count)

  if item_count >= 2 {
    pairs_are_numbered(graph, item_count, graph.size - 1)
    pairs_before_is(item_count, item_count - 2)
  }
}

pub proof fn pairs_keep_their_order<W: Owned>(graph: [Link<W>], item_count: Int, x: Int, y: Int) {
  require has_pairs_in_order(graph, item_count), 0 <= x < graph.size, 0 <= y < graph.size
  claim (x < y)
    == (graph[x].a < graph[y].a or (graph[x].a == graph[y].a and graph[x].b < graph[y].b))
}
