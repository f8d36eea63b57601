// Edges, and the order in which a forest prefers them.

// An undirected edge between two items, which are numbered from 0.
pub data Edge<W: Owned> { a: Int, b: Int, weight: W }

pub fn Edge.new(a: Int, b: Int, take weight: W) -> Edge<W> { Edge { a, b, weight } }

// An edge that a forest kept. `index` is its position among the edges that were given.
pub data Link<W: Owned> { index: Size, a: Size, b: Size, weight: W }

// Whether a link is between these two items, either way round.
pub fn Link.joins(self, x: Int, y: Int) -> Bool { (@a == x and @b == y) or (@a == y and @b == x) }

// Whether two links share an item.
internal fn Link.meets(self, other: Link<W>) -> Bool {
  @a == other.a or @a == other.b or @b == other.a or @b == other.b
}

// Whether a link is the edge that its index names.
pub spec fn Link.is_from(self, edges: [Edge<W>]) -> Bool {
  @index < edges.size
    and edges[@index].a == @a
    and edges[@index].b == @b
    and identical(edges[@index].weight, @weight)
}

// Whether lighter or heavier edges are better.
pub type Goal = minimum | maximum

// How a forest compares weights. `is_at_most` is a total order, as `<=` is.
pub data Order<W: Owned> {
  is_at_most: fn(W, W) -> Bool,
  goal: Goal,
  // Whether the caller gave `is_at_most`, and so has to give it again to restore the forest.
  is_own: Bool,
}

// The weights' own `<=`.
pub fn natural_order<W: Ordered + Owned>(goal: Goal) -> Order<W> {
  Order { is_at_most: in_natural_order, goal, is_own: false }
}

fn in_natural_order<W: Ordered>(a: W, b: W) -> Bool { a <= b }

pub fn Order.is_better(self, weight: W, other: W) -> Bool {
  match @goal {
    :minimum => not @is_at_most(other, weight)
    :maximum => not @is_at_most(weight, other)
  }
}

// A NaN is neither better nor worse than anything, so with one, no forest would be the best. This
// also catches a caller who gives `<` for `<=`, which would send ties the wrong way.
pub fn Order.can_rank(self, weight: W) -> Bool { @is_at_most(weight, weight) }

// The better weight comes first, and the earlier edge breaks a tie. Since no two edges rank the
// same, only one forest is best, and so Prim's algorithm finds the same one as Kruskal's.
pub fn Order.precedes(self, link: Link<W>, other: Link<W>) -> Bool {
  if @is_better(other.weight, link.weight) { return false }
  link.index < other.index or @is_better(link.weight, other.weight)
}
