// Prim's algorithm for a list of edges.
//
// The edges are sorted once, and from then on each is known by its rank in that order. That settles
// ties, and lets a RankSet stand in for the usual heap, which is several times slower.
import ./adjacency { Adjacency }
import ./links { Edge, Link, Order }
import ./rank_set { RankSet }
import ./trees { Branch }

// A Branch whose link is known by its rank.
type Choice { rank: Size, item: Size, turn: Size }

// Returns the forest's branches, best first.
pub fn grow<W: Owned + Copy>(
  item_count: Size,
  edges: [Edge<W>],
  order: Order<W>,
) -> List<Branch<W>> {
  proved require every edge in edges { 0 <= edge.a < item_count and 0 <= edge.b < item_count }
  claim every branch in result { branch.link.is_from(edges) }
  claim terminates

  var ranked = List.filled_by(edges.size, index => {
    Edge { a, b, weight } = edges[index]
    Link { index, a, b, weight }
  })

  ranked.sort_with((x, y) => order.is_better(x.weight, y.weight))
  adjacency = Adjacency(item_count, ranked)

  // The frontier holds the edges that have exactly one end in the tree. So an edge enters it when
  // its first end joins, and leaves when its second does.
  var frontier = RankSet(ranked.size), has_joined = List.filled(item_count, false)
  var choices = List<Choice>()
  for root in 0..item_count {
    var newest: Size = root
    while not has_joined[newest] {
      decreases has_joined.count(joined => not joined)

      has_joined[newest] = true
      for rank in adjacency.around(newest) { frontier.toggle(rank) }
      best = frontier.lowest() else break
      newest = if has_joined[ranked[best].a] { ranked[best].b } else { ranked[best].a }
      choices.push(Choice { rank: best, item: newest, turn: choices.size })
    }
  }

  choices.sort_by_int(choice => choice.rank)
  choices.map(Choice { rank, item, turn } => Branch { item, turn, link: ranked[rank] })
}
