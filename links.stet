// Edges, and the order in which a forest prefers them.

// An undirected edge between two items, which are numbered from 0.
pub data Edge<W: Owned> { a: Int, b: Int, weight: W }

pub fn Edge.new(a: Int, b: Int, take weight: W) -> Edge<W> { Edge { a, b, weight } }

// An edge that a forest kept. `index` is its position among the edges that were given.
pub data Link<W: Owned> { index: Size, a: Size, b: Size, weight: W }

// One step of Prim's algorithm, in which `link` brings `item` into a tree that has its other end.
pub data Branch<W: Owned> { item: Size, link: Link<W> }

// Whether lighter or heavier edges are better.
pub type Goal = minimum | maximum

pub fn is_as_good<W>(weight: W, other: W, goal: Goal, is_at_most: fn(W, W) -> Bool) -> Bool {
  match goal {
    :minimum => is_at_most(weight, other)
    :maximum => is_at_most(other, weight)
  }
}

// The better weight comes first, and the earlier edge breaks a tie. Since no two edges rank the
// same, only one forest is best, and so Prim's algorithm finds the same one as Kruskal's.
pub fn precedes<W>(
  weight: W,
  index: Size,
  other_weight: W,
  other_index: Size,
  is_as_good_as: fn(W, W) -> Bool,
) -> Bool {
  if index < other_index {
    is_as_good_as(weight, other_weight)
  } else {
    not is_as_good_as(other_weight, weight)
  }
}

pub fn Link.precedes(self, other: Link<W>, is_as_good_as: fn(W, W) -> Bool) -> Bool {
  precedes(@weight, @index, other.weight, other.index, is_as_good_as)
}
