// Prim's algorithm for a list of edges, with a heap of the edges that leave the growing tree.
import ./links { Branch, Edge, Link, precedes }

// The indexes of the edges that touch each item, one item after another.
type Adjacency { starts: List<Size>, indexes: List<Size> }

fn adjacency_of<W: Owned>(item_count: Size, edges: [Edge<W>]) -> Adjacency {
  var starts = List<Size>.filled(item_count + 1, 0)
  for edge in edges {
    starts[edge.a] += 1
    starts[edge.b] += 1
  }

  for item in 0..item_count { starts[item + 1] += starts[item] }

  // Each entry of starts is now where its item's part ends, and falls as that part is filled.
  var indexes = List<Size>.filled(2 * edges.size, 0)
  for index, edge in edges {
    for item in [edge.a, edge.b] {
      starts[item] -= 1
      indexes[starts[item]] = index
    }
  }

  Adjacency { starts, indexes }
}

fn Adjacency.around(self, item: Size) -> [Size] { @indexes[@starts[item]..@starts[item + 1]] }

// An item that's been offered edges remembers the best, so that worse ones stay out of the heap.
type Status<W: Owned> = unseen | offered(W, Size) | joined

// Returns the forest's branches in the order that they grew. Every edge's ends must be items.
pub fn grow<W: Owned + Copy>(
  item_count: Size,
  edges: [Edge<W>],
  is_as_good_as: fn(W, W) -> Bool,
) -> List<Branch<W>> {
  adjacency = adjacency_of(item_count, edges)
  var statuses = List<Status<W>>.filled(item_count, :unseen)
  var offers = Heap<Branch<W>>(), branches = List<Branch<W>>()
  for root in 0..item_count {
    if statuses[root] is :joined { continue }

    var newest: Size = root
    loop {
      statuses[newest] = :joined
      for index in adjacency.around(newest) {
        Edge { a, b, weight } = edges[index]
        item = a + b - newest
        is_best_yet = match statuses[item] {
          :unseen => true
          :offered(best, best_index) => precedes(weight, index, best, best_index, is_as_good_as)
          :joined => false
        }

        if is_best_yet {
          statuses[item] = :offered(weight, index)
          offer = Branch { item, link: Link { index, a, b, weight } }
          offers.push(offer, (x, y) => x.link.precedes(y.link, is_as_good_as))
        }
      }

      branch = pop_best(edit offers, statuses, is_as_good_as) else break
      newest = branch.item
      branches.push(branch)
    }
  }

  branches
}

// Returns the best offer to an item that hasn't joined yet, and discards any ahead of it.
fn pop_best<W: Owned>(
  edit offers: Heap<Branch<W>>,
  statuses: [Status<W>],
  is_as_good_as: fn(W, W) -> Bool,
) -> Branch<W>? {
  while offers.pop((x, y) => x.link.precedes(y.link, is_as_good_as)) is some(offer) {
    if statuses[offer.item] is not :joined { return offer }
  }

  none
}
