// The ranks of the edges that touch each item, one item after another.
import ./links { Link }

pub type Adjacency { starts: List<Size>, ranks: List<Size> }

// The ranks of the edges that touch an item, latest first. A loop is there twice.
pub spec fn touching<W: Owned>(ranked: [Link<W>], item: Int) -> [Int] {
  claim every rank in result { 0 <= rank < ranked.size }
  claim every rank, link in ranked {
    result.count_of(rank) == Int(link.a == item) + Int(link.b == item)
  }

  last = ranked.last() else return []
  rank = ranked.size - 1
  at_a = if last.a == item { [rank] } else { [] }
  at_b = if last.b == item { [rank] } else { [] }
  at_b + (at_a + touching(ranked[..rank], item))
}

pub fn Adjacency.new<W: Owned>(item_count: Size, ranked: [Link<W>]) -> Adjacency {
  require every link in ranked { link.a < item_count and link.b < item_count }
  claim every item in 0..item_count { result.holds(item, touching(ranked, item)) }

  var starts = List<Size>.filled(item_count + 1, 0)
  for rank, link in ranked {
    invariant starts.size == item_count + 1 and starts[item_count] == 0
    invariant every item in 0..item_count { starts[item] == touching(ranked[..rank], item).size }

    starts[link.a] += 1
    starts[link.b] += 1
  }

  spec sizes = starts
  for item in 0..item_count {
    invariant starts.size == item_count + 1
    invariant every at in 0..=item_count {
      starts[at] == sizes[at] + if 0 < at <= item { starts[at - 1] } else { 0 }
    }

    invariant every late in 0..=item {
      every early in 0..late { starts[early] <= starts[late] - sizes[late] }
    }

    starts[item + 1] += starts[item]
  }

  // Each entry of starts is now where its item's part ends, and falls as that part is filled.
  spec ends = starts
  var ranks = List<Size>.filled(2 * ranked.size, 0)
  for rank, link in ranked {
    invariant starts.size == item_count + 1 and starts[item_count] == ends[item_count]
    invariant ranks.size == 2 * ranked.size
    invariant every item in 0..item_count {
      fills(ranks, starts[item], ends[item], touching(ranked[..rank], item))
    }

    prove every item in 0..item_count {
      touching(ranked[..rank + 1], item).size <= sizes[item]
    } by {
      part_only_grows(ranked, rank + 1, item)
    }

    for side, item in [link.a, link.b] {
      invariant starts.size == item_count + 1 and starts[item_count] == ends[item_count]
      invariant ranks.size == 2 * ranked.size
      invariant every other in 0..item_count {
        fills(ranks, starts[other], ends[other], partway(ranked, rank, side, other))
      }

      starts[item] -= 1
      ranks[starts[item]] = rank
    }
  }

  Adjacency { starts, ranks }
}

// An item's part once the edges before `rank` are in place, and also `sides` ends of that one.
spec fn partway<W: Owned>(ranked: [Link<W>], rank: Int, sides: Int, item: Int) -> [Int] {
  require 0 <= rank < ranked.size

  at_a = if sides > 0 and ranked[rank].a == item { [rank] } else { [] }
  at_b = if sides > 1 and ranked[rank].b == item { [rank] } else { [] }
  at_b + (at_a + touching(ranked[..rank], item))
}

proof fn part_only_grows<W: Owned>(ranked: [Link<W>], count: Int, item: Int) {
  require 0 <= count <= ranked.size
  claim touching(ranked[..count], item).size <= touching(ranked, item).size
}

// Whether ranks[start..end] is this part.
spec fn fills(ranks: [Size], start: Int, end: Int, part: [Int]) -> Bool {
  0 <= start
    and end == start + part.size
    and every at in start..end { at < ranks.size and ranks[at] == part[at - start] }
}

// Whether `around` gives this part for an item.
pub spec fn Adjacency.holds(self, item: Int, part: [Int]) -> Bool {
  0 <= item < @starts.size - 1 and fills(@ranks, @starts[item], @starts[item + 1], part)
}

pub fn Adjacency.around(self, item: Size) -> [Size] { @ranks[@starts[item]..@starts[item + 1]] }
