// Edges, and the order in which a forest prefers them.

// An undirected edge between two items, which are numbered from 0.
pub data Edge<W: Owned> { a: Int, b: Int, weight: W }

pub fn Edge.new(a: Int, b: Int, take weight: W) -> Edge<W> { Edge { a, b, weight } }

// An edge that a forest kept. `index` is its position among the edges that were given.
pub data Link<W: Owned> { index: Size, a: Size, b: Size, weight: W }

// Whether lighter or heavier edges are better.
pub type Goal = minimum | maximum

pub fn is_as_good<W>(weight: W, other: W, goal: Goal, is_at_most: fn(W, W) -> Bool) -> Bool {
  match goal {
    :minimum => is_at_most(weight, other)
    :maximum => is_at_most(other, weight)
  }
}
