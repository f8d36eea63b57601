// The pairs of some items, in the order (0, 1), (0, 2), …, (1, 2), (1, 3) and so on. A forest of
// distances uses a pair's place in that order as its index.

part proofs/pairs

import ./links { Link }
import ./meaning { has_pair, has_pairs_in_order }

pub fn count(item_count: Size) -> Size { item_count * (item_count - 1) / 2 }

// Where (a, b) comes among the pairs.
pub fn index(item_count: Size, a: Size, b: Size) -> Size {
  require a < b < item_count
  claim result == pair_number(item_count, a, b) by { pairs_before_is(item_count, a) }

  a * (2 * item_count - a - 1) / 2 + (b - a - 1)
}

// Claims use these definitions, which are never compiled.

pub spec fn number_of_pairs(item_count: Int) -> Int { item_count * (item_count - 1) / 2 }

// How many pairs have a first item below `a`.
spec fn pairs_before(item_count: Int, a: Int) -> Int {
  if a <= 0 { 0 } else { pairs_before(item_count, a - 1) + item_count - a }
}

pub spec fn pair_number(item_count: Int, a: Int, b: Int) -> Int {
  pairs_before(item_count, a) + (b - a - 1)
}
