// The shape of a forest: each item's way up to the root that Prim's algorithm started from.
import ./links { Link }

// One step of Prim's algorithm. `link` brought `item` into a tree, after `turn` other steps.
pub data Branch<W: Owned> { item: Size, turn: Size, link: Link<W> }

// An item's way to its parent, by the link at this position among the forest's.
type Stem { parent: Size, position: Size, turn: Size }

// A root has no stem. `arrivals` has all the other items, in the order of their turns.
pub type Trees { stems: List<Stem?>, arrivals: List<Size> }

// The branches must be in the order of the forest's links.
pub fn Trees.new<W: Owned>(item_count: Size, branches: [Branch<W>]) -> Trees {
  var stems = List<Stem?>.filled(item_count, none), arrivals = List<Size>.filled(branches.size, 0)
  for position, Branch { item, turn, link } in branches {
    stems[item] = Stem { parent: if link.a == item { link.b } else { link.a }, position, turn }
    arrivals[turn] = item
  }

  Trees { stems, arrivals }
}

// An item's turn is always later than its parent's.
fn Trees.turn(self, item: Size) -> Int { @stems[item]?.turn else -1 }

// For each item, the highest one that it can climb to by the forest's first `kept` links.
pub fn Trees.leaders(self, kept: Size) -> List<Size> {
  var leaders = List<Size>.filled_by(@stems.size, item => item)
  for item in @arrivals {
    if @stems[item] is some(stem) and stem.position < kept { leaders[item] = leaders[stem.parent] }
  }

  leaders
}

// The items along a path, and the position of the link between each and the next.
pub data Walk { items: List<Size>, positions: List<Size> }

// Returns the only path between two items, or none if they're in different trees.
pub fn Trees.walk(self, start: Size, end: Size) -> Walk? {
  var front = Walk { items: [start], positions: [] }, back = Walk { items: [end], positions: [] }
  var a = start, b = end

  // The item that joined later can't be above the other, so it's the one to climb.
  while a != b {
    if @turn(a) >= @turn(b) {
      a = front.climb(try @stems[a])
    } else {
      b = back.climb(try @stems[b])
    }
  }

  Walk {
    items: front.items + back.items[..back.positions.size].reversed(),
    positions: front.positions + back.positions.reversed(),
  }
}

// Goes on to the stem's parent, and returns it.
fn Walk.climb(edit self, stem: Stem) -> Size {
  @items.push(stem.parent)
  @positions.push(stem.position)
  stem.parent
}
