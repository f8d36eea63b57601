// Minimum and maximum spanning forests by Prim's algorithm.
//
// Items are numbered from 0. Ties go to the earlier edge, so a forest is exactly what stably
// sorting the edges and keeping each one that closes no cycle would give.

pub module

import ./links { is_as_good }
import ./sparse

pub type Edge<W: Owned> = links.Edge<W>
pub type Link<W: Owned> = links.Link<W>
pub type Goal = links.Goal

// The best tree for each connected part of a graph.
pub type Forest<W: Owned> {
  pub readonly item_count: Size,
  // The edges that were kept, best first, and earliest first among equals.
  pub readonly links: List<Link<W>>,
}

// Each case holds the index of the first edge that was refused.
pub type BadEdge = unknown_end(Size) | unordered_weight(Size)

BadEdge is Shown {
  fn text(self) -> Text {
    match self {
      :unknown_end(index) => "edge {index} ends at an item that doesn't exist"
      :unordered_weight(index) => "the weight of edge {index} {unordered}"
    }
  }
}

const unordered = "can't be ordered, since it isn't at most itself"

// Finds the best forest over the items 0..item_count. The edges may include loops, and several
// between the same two items.
pub fn of_edges<W: Ordered + Owned + Copy>(
  item_count: Size,
  edges: [Edge<W>],
  goal: Goal = :minimum,
) -> Forest<W> fails BadEdge {
  check_edges(item_count, edges, (a, b) => a <= b)
  kept = sparse.grow(item_count, edges, (a, b) => is_as_good(a, b, goal, (x, y) => x <= y))
  Forest { item_count, links: kept }
}

fn check_edges<W: Owned>(item_count: Size, edges: [Edge<W>], is_at_most: fn(W, W) -> Bool) {
  for index, Edge { a, b, weight } in edges {
    if not (0 <= a < item_count and 0 <= b < item_count) { fail BadEdge.unknown_end(index) }

    // A NaN is neither better nor worse than anything, so no forest would be the best.
    if not is_at_most(weight, weight) { fail BadEdge.unordered_weight(index) }
  }
}

// How many connected parts the graph has. An item with no edges is a tree of its own.
pub fn Forest.tree_count(self) -> Size { @item_count - @links.size }
