// Prim's algorithm for a list of edges.
//
// The edges are sorted once, and from then on each is known by its rank in that order. That settles
// ties, and lets a RankSet stand in for the usual heap, which is several times slower.
import ./links { Edge, Link, Order }
import ./rank_set { RankSet }
import ./trees { Branch }

// The ranks of the edges that touch each item, one item after another.
type Adjacency { starts: List<Size>, ranks: List<Size> }

fn adjacency_of<W: Owned>(item_count: Size, ranked: [Link<W>]) -> Adjacency {
  var starts = List<Size>.filled(item_count + 1, 0)
  for link in ranked {
    starts[link.a] += 1
    starts[link.b] += 1
  }

  for item in 0..item_count { starts[item + 1] += starts[item] }

  // Each entry of starts is now where its item's part ends, and falls as that part is filled.
  var ranks = List<Size>.filled(2 * ranked.size, 0)
  for rank, link in ranked {
    for item in [link.a, link.b] {
      starts[item] -= 1
      ranks[starts[item]] = rank
    }
  }

  Adjacency { starts, ranks }
}

fn Adjacency.around(self, item: Size) -> [Size] { @ranks[@starts[item]..@starts[item + 1]] }

// A Branch whose link is known by its rank.
type Choice { rank: Size, item: Size, turn: Size }

// Returns the forest's branches, best first.
pub fn grow<W: Owned + Copy>(
  item_count: Size,
  edges: [Edge<W>],
  order: Order<W>,
) -> List<Branch<W>> {
  proved require every edge in edges { 0 <= edge.a < item_count and 0 <= edge.b < item_count }
  claim every branch in result { branch.link.is_from(edges) }
  claim terminates

  var ranked = List.filled_by(edges.size, index => {
    Edge { a, b, weight } = edges[index]
    Link { index, a, b, weight }
  })

  ranked.sort_with((x, y) => order.is_better(x.weight, y.weight))
  adjacency = adjacency_of(item_count, ranked)

  // The frontier holds the edges that have exactly one end in the tree. So an edge enters it when
  // its first end joins, and leaves when its second does.
  var frontier = RankSet(ranked.size), has_joined = List.filled(item_count, false)
  var choices = List<Choice>()
  for root in 0..item_count {
    var newest: Size = root
    while not has_joined[newest] {
      decreases has_joined.count(joined => not joined)

      has_joined[newest] = true
      for rank in adjacency.around(newest) { frontier.toggle(rank) }
      best = frontier.lowest() else break
      newest = if has_joined[ranked[best].a] { ranked[best].b } else { ranked[best].a }
      choices.push(Choice { rank: best, item: newest, turn: choices.size })
    }
  }

  choices.sort_by_int(choice => choice.rank)
  choices.map(Choice { rank, item, turn } => Branch { item, turn, link: ranked[rank] })
}
