// The shape of a forest: each item's way up to the root that Prim's algorithm started from.
import ./links { Link }

// One step of Prim's algorithm. `link` brought `item` into a tree, after `turn` other steps.
pub data Branch<W: Owned> { item: Size, turn: Size, link: Link<W> }

// A link, seen as an item's way to its parent.
pub data Stem { item: Size, parent: Size, turn: Size }

// A position is a link's place among the forest's links. The clauses are checked once, in linear
// time, so that paths and groups can rely on them without a proof of Prim's algorithm.
pub type Trees {
  // One for each link.
  pub readonly stems: List<Stem>,
  // For each item, the position of its stem. A root has none.
  pub readonly positions: List<Size?>,
  // For each turn, the position of the stem that was chosen then.
  arrivals: List<Size>,
  // For each item, the root of its tree.
  roots: List<Size>,
}
  where stems.size <= positions.size and roots.size == positions.size,
    every item, found in positions {
      if found is some(position) {
        position < stems.size and stems[position].item == item
      } else {
        roots[item] == item
      }
    },
    every turn, position in arrivals { position < stems.size and stems[position].turn == turn },
    every position, stem in stems {
      stem.item < positions.size
        and positions[stem.item] == position
        and stem.turn < arrivals.size
        and arrivals[stem.turn] == position
        and stem.parent < positions.size
        and roots[stem.item] == roots[stem.parent]
        // A parent joins before its children, so there's no cycle.
        and if positions[stem.parent] is some(above) { stems[above].turn < stem.turn }
    }

// The branches must be in the order of the forest's links.
pub fn Trees.new<W: Owned>(item_count: Size, branches: [Branch<W>]) -> Trees {
  var positions = List<Size?>.filled(item_count, none)
  var arrivals = List<Size>.filled(branches.size, 0)
  for position, branch in branches {
    positions[branch.item] = position
    arrivals[branch.turn] = position
  }

  stems = branches.map(Branch { item, turn, link } => {
    Stem { item, parent: if link.a == item { link.b } else { link.a }, turn }
  })

  var roots = List<Size>.filled_by(item_count, item => item)
  for position in arrivals { roots[stems[position].item] = roots[stems[position].parent] }

  Trees { stems, positions, arrivals, roots }
}

// When an item joined its tree. A root comes before all the others.
pub fn Trees.turn(self, item: Size) -> Int {
  if @positions[item] is some(position) { @stems[position].turn } else { -1 }
}

// The highest item that this one can climb to by the forest's first `kept` links.
pub spec fn Trees.leader(self, item: Int, kept: Int) -> Int {
  require 0 <= item < @positions.size
  claim 0 <= result < @positions.size and @leads(result, kept)
  claim result == item or @turn(result) < @turn(item)
  decreases @turn(item) + 1

  if @positions[item] is some(position) and position < kept {
    @leader(@stems[position].parent, kept)
  } else {
    item
  }
}

spec fn Trees.leads(self, item: Int, kept: Int) -> Bool {
  not (@positions[item] is some(position) and position < kept)
}

// Returns each item's leader.
pub fn Trees.leaders(self, kept: Size) -> List<Size> {
  require kept <= @stems.size
  claim result.size == @positions.size
  claim every item, leader in result { leader == @leader(item, kept) }
  claim every leader in result { leader < result.size and result[leader] == leader }
  claim every position, stem in @stems {
    (result[stem.item] == result[stem.parent]) == (position < kept)
  }

  claim range_list(0, result.size).count(item => result[item] == item) == result.size - kept by {
    each_link_takes_one_leader(self, kept)
    count_same(range_list(0, result.size), item => result[item] == item, item => @leads(item, kept))
  }

  var leaders = List<Size>.filled_by(@positions.size, item => item)
  for turn, position in @arrivals {
    invariant every item, leader in leaders {
      leader == if @turn(item) < turn { @leader(item, kept) } else { item }
    }

    if position < kept {
      leaders[@stems[position].item] = leaders[@stems[position].parent]
    }
  }

  leaders
}

proof fn each_link_takes_one_leader(trees: Trees, kept: Int) {
  require 0 <= kept <= trees.stems.size
  claim range_list(0, trees.positions.size).count(item => trees.leads(item, kept))
    == trees.positions.size - kept

  if kept > 0 {
    each_link_takes_one_leader(trees, kept - 1)
    count_differs_at(
      range_list(0, trees.positions.size),
      trees.stems[kept - 1].item,
      item => trees.leads(item, kept),
      item => trees.leads(item, kept - 1),
    )
  }
}

// The items along a path, and the position of the link between each and the next.
pub data Walk { items: List<Size>, positions: List<Size> }

// Whether a walk goes from start to end, along stems.
pub spec fn Trees.has_walk(self, walk: Walk, start: Int, end: Int) -> Bool {
  walk.items.size == walk.positions.size + 1
    and walk.items[0] == start
    and walk.items[walk.positions.size] == end
    and every at, position in walk.positions {
      position < @stems.size and @stems[position].joins(walk.items[at], walk.items[at + 1])
    }
}

// Whether two items can't have the same leader unless all of these links are kept.
pub spec fn Trees.needs(self, positions: [Size], start: Int, end: Int) -> Bool {
  require 0 <= start < @positions.size and 0 <= end < @positions.size

  every kept in 0..=@stems.size {
    if @leader(start, kept) == @leader(end, kept) {
      every position in positions { position < kept }
    }
  }
}

pub spec fn Stem.joins(self, x: Int, y: Int) -> Bool {
  (@item == x and @parent == y) or (@item == y and @parent == x)
}

pub spec fn Trees.root(self, item: Int) -> Int {
  require 0 <= item < @positions.size

  @leader(item, @stems.size)
}

proof fn root_is_stored(trees: Trees, item: Int) {
  require 0 <= item < trees.positions.size
  decreases trees.turn(item) + 1
  claim trees.roots[item] == trees.root(item)

  if trees.positions[item] is some(position) { root_is_stored(trees, trees.stems[position].parent) }
}

// Returns the only path between two items, or none if they're in different trees.
pub fn Trees.walk(self, start: Size, end: Size) -> Walk? {
  require start < @positions.size and end < @positions.size
  claim (result is not none) == (@root(start) == @root(end))
  claim if result is some(walk) {
    @has_walk(walk, start, end) and @needs(walk.positions, start, end)
  }

  claim terminates
  claim never panics

  proof root_is_stored(self, start)
  proof root_is_stored(self, end)
  if @roots[start] != @roots[end] { return none }

  var front = Walk { items: [start], positions: [] }, back = Walk { items: [end], positions: [] }
  var a = start, b = end

  // The item that joined later can't be above the other, so it's the one to climb.
  while a != b {
    invariant @root(a) == @root(start) and @root(b) == @root(end)
    invariant @has_walk(front, start, a) and @has_walk(back, end, b)
    invariant @needs(front.positions, start, end) and @needs(back.positions, start, end)
    invariant every kept in 0..=@stems.size {
      if @leader(start, kept) == @leader(end, kept) { @leader(a, kept) == @leader(b, kept) }
    }

    decreases @turn(a) + @turn(b) + 2

    if @turn(a) >= @turn(b) {
      position = @positions[a] else panic("a tree has only one root")
      a = @stems[position].parent
      front.step(position, a)
    } else {
      position = @positions[b] else panic("a tree has only one root")
      b = @stems[position].parent
      back.step(position, b)
    }
  }

  Walk {
    items: front.items + back.items[..back.positions.size].reversed(),
    positions: front.positions + back.positions.reversed(),
  }
}

fn Walk.step(edit self, position: Size, item: Size) {
  @positions.push(position)
  @items.push(item)
}
