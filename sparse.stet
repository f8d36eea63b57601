// Prim's algorithm for a list of edges.
//
// The edges are sorted once, and from then on each is known by its rank in that order. That settles
// ties, and lets a RankSet stand in for the usual heap, which is several times slower.
import ./adjacency { Adjacency, touching }
import ./links { Edge, Link, Order }
import ./meaning {
  are_among, are_best, can_rank_all, can_stand_for, covers, is_ascending, is_total, numbered,
}
import ./proofs/prim { crosses, is_on_track }
import ./proofs/ranking
import ./proofs/rebuilding
import ./rank_set { RankSet }
import ./trees { Branch }

// A Branch whose link is known by its rank.
type Choice { rank: Size, item: Size, turn: Size }

// Returns the forest's branches, best first.
pub fn best_of_edges<W: Owned + Copy>(
  item_count: Size,
  edges: [Edge<W>],
  order: Order<W>,
) -> List<Branch<W>> {
  claim every branch in result { branch.link.is_from(edges) }
  claim if can_sort(order, edges) {
    are_best(order, result.map(branch => branch.link), numbered(edges))
  }

  claim terminates

  best_of_ranked(item_count, rank_edges(edges, order), order)
}

// Like best_of_edges, for edges that already have their indexes, and may be in any order.
pub fn best_of_links<W: Owned + Copy>(
  item_count: Size,
  take candidates: List<Link<W>>,
  order: Order<W>,
) -> List<Branch<W>> {
  spec given = old candidates
  claim are_among(result.map(branch => branch.link), given)
  claim every graph: [Link<W>] {
    if is_total(order) and can_stand_for(order, given, graph) {
      are_best(order, result.map(branch => branch.link), graph)
    }
  }

  claim terminates

  candidates.sort_with((x, y) => order.precedes(x, y))
  branches = best_of_ranked(item_count, candidates, order)
  spec links = branches.map(branch => branch.link)
  prove every graph: [Link<W>] {
    if is_total(order) and can_stand_for(order, given, graph) { are_best(order, links, graph) }
  } by {
    prove can_rank_all(order, given)
    rebuilding.links_can_be_sorted(order, given)
    rebuilding.sorted_links_ascend(order, candidates, given)
    prove are_among(candidates, given) and are_among(given, candidates)
    prove are_best(order, links, given)
    rebuilding.best_candidates_are_best(order, links, given, graph)
  }

  branches
}

// Like best_of_edges, for edges that already have their indexes, and are best first.
pub fn best_of_ranked<W: Owned + Copy>(
  item_count: Size,
  ranked: [Link<W>],
  order: Order<W>,
) -> List<Branch<W>> {
  spec is_ranked = is_total(order) and can_rank_all(order, ranked) and is_ascending(order, ranked)
  claim are_among(result.map(branch => branch.link), ranked)
  claim if is_ranked { are_best(order, result.map(branch => branch.link), ranked) }
  claim terminates

  var choices = run_prim(item_count, ranked, proof_only(order))
  spec chosen = links_of(choices, ranked)
  choices.sort_by_int(choice => choice.rank)
  branches = choices.map(Choice { rank, item, turn } => Branch { item, turn, link: ranked[rank] })
  proof if is_ranked {
    links = branches.map(branch => branch.link)

    // Each link is one of the ranked edges, so sorting by rank puts them in order.
    prove are_among(links, ranked)
    prove choices.strictly_sorted((x, y) => x.rank < y.rank)
    prove is_ascending(order, links)
    prove every edge in ranked { covers(order, links, edge) } by {
      ranking.more_links_cover_more(order, chosen, links, edge)
    }
  }

  branches
}

// Returns the edges, best first, and earliest first among equals.
fn rank_edges<W: Owned + Copy>(edges: [Edge<W>], order: Order<W>) -> List<Link<W>> {
  claim are_among(result, numbered(edges)) and are_among(numbered(edges), result)
  claim if can_sort(order, edges) { is_ascending(order, result) }

  var ranked = List.filled_by(edges.size, index => {
    Edge { a, b, weight } = edges[index]
    Link { index, a, b, weight }
  })

  prove identical(ranked, numbered(edges))
  ranked.sort_with((x, y) => order.is_better(x.weight, y.weight))
  proof if can_sort(order, edges) {
    ranking.can_be_sorted(order, numbered(edges))

    // The sort is stable, so tied edges stay in the order of their indexes.
    ranking.stable_sort_ascends(order, ranked, numbered(edges))
  }

  ranked
}

spec fn can_sort<W: Owned>(order: Order<W>, edges: [Edge<W>]) -> Bool {
  is_total(order) and every edge in edges { order.can_rank(edge.weight) }
}

spec fn links_of<W: Owned>(choices: [Choice], ranked: [Link<W>]) -> [Link<W>] {
  require every choice in choices { choice.rank < ranked.size }
  claim result.size == choices.size
    and every at, choice in choices { identical(result[at], ranked[choice.rank]) }

  last = choices.last() else return []
  links_of(choices[..choices.size - 1], ranked) + [ranked[last.rank]]
}

// Runs Prim's algorithm from each item that hasn't yet joined a tree. proofs/prim.stet says
// why its choices are the best.
fn run_prim<W: Owned>(
  item_count: Size,
  ranked: [Link<W>],
  order: ProofOnly<Order<W>>,
) -> List<Choice> {
  spec is_ranked = is_total(order) and can_rank_all(order, ranked) and is_ascending(order, ranked)
  claim (every choice in result { choice.rank < ranked.size })
    and result.all_distinct(choice => choice.rank)
  claim if is_ranked {
    every edge in ranked { covers(order, links_of(result, ranked), edge) }
  }

  claim terminates

  adjacency = Adjacency(item_count, ranked)

  // The frontier holds the edges that have exactly one end in the tree. So an edge enters it when
  // its first end joins, and leaves when its second does.
  var frontier = RankSet(ranked.size), has_joined = List.filled(item_count, false)
  var choices = List<Choice>()
  for root in 0..item_count {
    invariant has_joined.size == item_count and every item in 0..root { has_joined[item] }
    invariant every rank: Int { not frontier.has(rank) }
    invariant every edge in ranked { not crosses(edge, has_joined) }
    invariant every choice in choices {
      choice.rank < ranked.size and has_joined[ranked[choice.rank].a]
    }

    invariant choices.all_distinct(choice => choice.rank)
    invariant if is_ranked {
      every edge in ranked {
        if has_joined[edge.a] { covers(order, links_of(choices, ranked), edge) }
      }
    }

    var newest: Size = root
    while not has_joined[newest] {
      invariant has_joined.size == item_count
        and newest < item_count
        and every item in 0..root { has_joined[item] }
      invariant newest == root or has_joined[root]
      invariant is_frontier(frontier, ranked, has_joined)
      invariant if has_joined[newest] {
        every edge in ranked { not crosses(edge, has_joined) }
      }

      invariant every choice in choices {
        choice.rank < ranked.size
          and (has_joined[ranked[choice.rank].a] or ranked[choice.rank].a == newest)
          and (has_joined[ranked[choice.rank].b] or ranked[choice.rank].b == newest)
      }

      invariant choices.all_distinct(choice => choice.rank)
      invariant if is_ranked {
        every edge in ranked {
          is_on_track(order, links_of(choices, ranked), has_joined, newest, edge)
        }
      }

      decreases has_joined.count(joined => not joined)

      spec before = frontier
      spec touched = touching(ranked, newest)
      has_joined[newest] = true
      prove adjacency.around(newest) == touched
      for at, rank in adjacency.around(newest) {
        invariant every other: Int {
          frontier.has(other) == (before.has(other) != (touched[..at].count_of(other) % 2 == 1))
        }

        frontier.toggle(rank)
      }

      prove is_frontier(frontier, ranked, has_joined)
      prove every rank, edge in ranked { frontier.has(rank) == crosses(edge, has_joined) }
      spec chosen = links_of(choices, ranked)
      prove if is_ranked {
        every edge in ranked { is_on_track(order, chosen, has_joined, newest, edge) }
      }

      best = frontier.lowest() else break
      proof if is_ranked {
        prove every rank, edge in ranked {
          is_on_track(
            order,
            chosen + [ranked[best]],
            has_joined,
            if has_joined[ranked[best].a] { ranked[best].b } else { ranked[best].a },
            edge,
          )
        } by {
          prim.stays_on_track(order, chosen, has_joined, newest, ranked[best], edge)
        }
      }

      newest = if has_joined[ranked[best].a] { ranked[best].b } else { ranked[best].a }
      choices.push(Choice { rank: best, item: newest, turn: choices.size })
      prove identical(links_of(choices, ranked), chosen + [ranked[best]])
    }
  }

  choices
}

spec fn is_frontier<W: Owned>(frontier: RankSet, ranked: [Link<W>], has_joined: [Bool]) -> Bool {
  every rank: Int {
    frontier.has(rank) == (0 <= rank < ranked.size and crosses(ranked[rank], has_joined))
  }
}
