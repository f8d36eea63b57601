// A set of small numbers that can find its lowest one quickly. It takes little more than a bit for
// each possible number, so it stays in the cache where a heap wouldn't.

// The first level has a bit for each number. Each later one has a bit for each word of the level
// before it, which is set if that word isn't 0. The last level is a single word.
pub type RankSet { levels: List<List<u64>> }
  claim @levels.size > 0 and @levels[@levels.size - 1].size == 1
  claim every level in 1..@levels.size { summarizes(@levels[level], @levels[level - 1]) }

pub spec fn RankSet.has(self, rank: Int) -> Bool { is_set(@levels[0], rank) }

spec fn is_set(words: [u64], at: Int) -> Bool {
  0 <= at < 64 * words.size and has_bit(words[at / 64], at % 64)
}

spec fn summarizes(upper: [u64], lower: [u64]) -> Bool {
  0 < lower.size <= 64 * upper.size
    and every at in 0..64 * upper.size { is_set(upper, at) == (at < lower.size and lower[at] != 0) }
}

// Makes an empty set that can hold the numbers 0..capacity.
pub fn RankSet.new(capacity: Size) -> RankSet {
  claim every rank: Int { not result.has(rank) }

  var levels = List<List<u64>>(), word_count = max(capacity.ceil_div(64), 1)
  while word_count > 1 {
    invariant every words in levels {
      words.size > 0 and every word in words { word == 0 }
    }

    invariant every level in 1..levels.size { levels[level - 1].size <= 64 * levels[level].size }
    invariant levels.size == 0 or levels[levels.size - 1].size <= 64 * word_count

    levels.push(List.filled(word_count, u64(0)))
    word_count = word_count.ceil_div(64)
  }

  levels.push([0])
  RankSet { levels }
}

// Adds a number if it's absent, and removes it if it's present.
pub fn RankSet.toggle(edit self, rank: Size) {
  claim every other: Int { @has(other) == ((old self).has(other) != (other == rank)) }

  var at = rank
  for level, edit words in @levels {
    invariant every done in 1..level { summarizes(@levels[done], @levels[done - 1]) }
    invariant if level == 0 {
      at == rank
    } else {
      is_flipped(@levels[0], (old @levels)[0], rank)
        and at < @levels[level - 1].size
        and every other, word in @levels[level - 1] {
          (word != 0) == (((old @levels)[level - 1][other] != 0) != (other == at))
        }
    }

    before = words[at >> 6]
    after = before ^ (u64(1) << (at & 63))
    words[at >> 6] = after
    prove is_flipped(words, (old @levels)[level], at)
    if before != 0 and after != 0 { return }
    at >>= 6
  }
}

spec fn is_flipped(after: [u64], before: [u64], at: Int) -> Bool {
  0 <= at < 64 * before.size and after.size == before.size and every other in 0..64 * before.size {
    is_set(after, other) == (is_set(before, other) != (other == at))
  }
}

pub fn RankSet.lowest(self) -> Size? {
  claim if result is some(rank) { @has(rank) }
  claim every other: Int {
    if @has(other) { result is some(rank) and rank <= other }
  }

  var at = 0
  for level, words in reverse @levels {
    invariant if level == @levels.size { at == 0 } else { is_lowest(@levels[level], at) }

    if words[at] == 0 {
      proof empty_throughout(self, 0)
      return none
    }

    at = at * 64 + words[at].trailing_zeros()
  }

  at
}

spec fn is_lowest(words: [u64], at: Int) -> Bool {
  is_set(words, at) and every other in 0..at { not is_set(words, other) }
}

proof fn empty_throughout(set: RankSet, level: Int) {
  require 0 <= level < set.levels.size, set.levels[set.levels.size - 1][0] == 0
  decreases set.levels.size - level
  claim every word in set.levels[level] { word == 0 }

  if level + 1 < set.levels.size { empty_throughout(set, level + 1) }
}
