// A set of small numbers that can find its lowest one quickly. It takes little more than a bit for
// each possible number, so it stays in the cache where a heap wouldn't.

// The first level has a bit for each number. Each later one has a bit for each word of the level
// before it, which is set if that word isn't 0. The last level is a single word.
pub type RankSet { levels: List<List<u64>> }

// Makes an empty set that can hold the numbers 0..capacity.
pub fn RankSet.new(capacity: Size) -> RankSet {
  var levels = List<List<u64>>(), word_count = max(capacity.ceil_div(64), 1)
  while word_count > 1 {
    levels.push(List.filled(word_count, u64(0)))
    word_count = word_count.ceil_div(64)
  }

  levels.push([0])
  RankSet { levels }
}

// Adds a number if it's absent, and removes it if it's present.
pub fn RankSet.toggle(edit self, rank: Size) {
  var at = rank
  for edit words in @levels {
    before = words[at >> 6]
    after = before ^ (u64(1) << (at & 63))
    words[at >> 6] = after
    if before != 0 and after != 0 { return }
    at >>= 6
  }
}

pub fn RankSet.lowest(self) -> Size? {
  var at = 0
  for words in reverse @levels {
    if words[at] == 0 { return none }
    at = at * 64 + words[at].trailing_zeros()
  }

  at
}
