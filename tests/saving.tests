import json
import random
import spanning { BadRecord, Edge, Forest, Goal, Record, SavedLink, TooManyEdges }
import ./helpers { answer_alike, indexes, is_no_larger, ring, sample, steps_round, through_json }
import ./model { Cloud, Sketch, blocks_apart }

fn reloaded(forest: Forest<Int>) -> Forest<Int> { spanning.restore(through_json(forest)) }

// Users have files like these, so later versions have to read them.
test "a record is written as plain JSON" {
  edges = spanning.of_edges(3, [Edge(1, 0, 4), Edge(0, 1, 6)], :maximum)
  expect json.encode(edges.save())
    == `{"item_count":3,"goal":"maximum","source":{"edges":2},`
      + `"links":[{"index":1,"a":0,"b":1,"weight":6}]}`
  expect json.encode(spanning.of_distances([0, 3], steps_round).save())
    == `{"item_count":2,"goal":"minimum","source":"distances",`
      + `"links":[{"index":0,"a":0,"b":1,"weight":2}]}`
  expect json.encode(spanning.of_edges(0, List<Edge<Int>>()).save())
    == `{"item_count":0,"goal":"minimum","source":{"edges":0},"links":[]}`
  expect json.encode(spanning.of_edges_with(2, [Edge(0, 1, 0)], is_no_larger).save())
    == `{"item_count":2,"goal":"minimum","source":{"edges":1},`
      + `"links":[{"index":0,"a":0,"b":1,"weight":0}],"has_own_order":true}`
}

test "a restored forest takes more edges, with its own goal" {
  more = [Edge(3, 4, 5), Edge(1, 4, 2), Edge(0, 1, 4)]
  var least = reloaded(sample(:minimum)), most = reloaded(sample(:maximum))
  least.add_edges(2, more)
  expect indexes(least) == [5, 3, 0, 4] and least.item_count == 6 and least.tree_count() == 2
  path = try least.bottleneck_path(0, 2)
  expect path.items == [0, 1, 4, 3, 2] and path.worst?.index == 4
  expect least.groups_at(4).members == [[0, 1, 4], [2, 3], [5]]

  most.add_edges(2, more)
  expect indexes(most) == [2, 1, 4, 3] and most.groups_at(4).members == [[0, 1, 2], [3, 4], [5]]
  expect most.add_items([0, 1, 2, 3, 4, 0], steps_round) fails :made_from_edges
}

test "a restored forest of distances takes more items" {
  var forest = reloaded(ring()), calls = 0
  expect forest.add_items([0, 3, 1], steps_round) fails :short_list(3, 4)
  forest.add_items([0, 3, 1, 2, 4], (a, b) => {
    calls += 1
    steps_round(a, b)
  })

  expect calls == 4 and indexes(forest) == [1, 3, 5, 6]
  expect forest.links.map(link => (link.a, link.b)) == [(0, 2), (0, 4), (1, 3), (1, 4)]
}

test "floats come back exactly" {
  weights = [-F64.infinity(), -0.0, 5e-324, 0.1 + 0.2, F64.max_value(), F64.infinity()]
  forest = spanning.of_edges(7, List.filled_by(6, at => Edge(at, at + 1, weights[at])))
  restored = spanning.restore(json.decode<Record<F64>>(json.encode(forest.save())))
  expect restored.links.map(link => link.weight.bits()) == weights.map(weight => weight.bits())
}

// It has no `<=`, and can't be written as JSON.
type Rope { knots: Int }

fn is_no_knottier(a: Rope, b: Rope) -> Bool { a.knots.abs() <= b.knots.abs() }

test "a forest is restored with the caller's own order, whatever its weights" {
  edges = [Edge(0, 1, Rope { knots: -5 }), Edge(1, 2, Rope { knots: 2 })]
  record = spanning.of_edges_with(3, edges, is_no_knottier).save()
  var forest = spanning.restore_with(record, is_no_knottier)
  forest.add_edges(0, [Edge(0, 2, Rope { knots: 4 })])
  expect indexes(forest) == [1, 2]
}

test "any mix of growing and saving gives the whole forest" (cloud: Cloud, seed: u32, goal: Goal) {
  var rng = random.new(seed)
  var forest = reloaded(spanning.of_distances(cloud.points[..0], blocks_apart, goal))
  while forest.item_count < cloud.points.size {
    points = cloud.points.first_items(forest.item_count + rng.below(5))
    forest.add_items(points, blocks_apart)
    if rng.below(2) == 0 { forest = reloaded(forest) }
    expect answer_alike(forest, spanning.of_distances(points, blocks_apart, goal))
  }

  var edges = cloud.graph().edges
  for _ in 0..3 {
    count = forest.item_count + 1
    more =
      List.filled_by(rng.below(5), _ => Edge<Int>(rng.below(count), rng.below(count), rng.below(4)))
    forest.add_edges(1, more)
    edges.extend(more)
    if rng.below(2) == 0 { forest = reloaded(forest) }
    expect answer_alike(forest, spanning.of_edges(count, edges, goal))
  }
}

fn changed(forest: Forest<Int>, change: fn(edit Record<Int>)) -> Forest<Int> {
  var record = forest.save()
  change(edit record)
  spanning.restore(record)
}

test "a record of edges that no forest could have given is refused" {
  forest = sample(:minimum)
  expect changed(forest, record => record.links.swap(0, 1)) fails :out_of_order(1)
  expect changed(forest, record => record.goal = :maximum) fails :out_of_order(1)
  expect changed(forest, record => record.links[0].weight = 4) fails :out_of_order(1)
  expect changed(forest, record => record.links[2].b = each(4, -1)) fails :unknown_end(2)
  expect changed(forest, record => record.links[2].b = each(0, 1)) fails :cycle(2)
  expect changed(forest, record => record.links[0].a = 3) fails :cycle(0)
  expect changed(forest, record => record.links[2].index = each(4, -1)) fails :index_out_of_range(2)
  expect changed(forest, record => record.links[2].index = 3) fails :repeated_index(3)
}

test "a record is refused for an unknown end, then for its order, and then for a cycle" {
  var record = sample(:minimum).save()
  expect record.links.map(link => link.index) == [3, 0, 1]
  record.links.swap(0, 1)
  record.links[2].b = 9
  expect spanning.restore(record) fails :unknown_end(2)
  record.links[2].b = 0
  expect spanning.restore(record) fails :out_of_order(1)
  record.links.swap(0, 1)
  expect spanning.restore(record) fails :cycle(2)
}

test "a damaged link is named by its position, which isn't its index" {
  var record = sample(:minimum).save()
  expect record.links[1].index == 0
  record.links[1].b = 9
  expect spanning.restore(record) fails BadRecord(reason)
    and "{reason}" == "the link at position 1 ends at an item that doesn't exist"
}

test "a record of distances that no forest could have given is refused" {
  expect changed(ring(), record => record.links.truncate(2)) fails :unconnected_item
  expect changed(ring(), record => record.item_count = each(5, 1 << 40)) fails :unconnected_item
  expect changed(ring(), record => record.links[0].index = 0) fails :wrong_pair(0)
  expect changed(ring(), record => record.links[2].index = 6) fails :index_out_of_range(2)

  backward = SavedLink { index: 1, a: 2, b: 0, weight: 1 }
  expect changed(ring(), record => record.links[0] = backward) fails :wrong_pair(0)
  extra = SavedLink { index: 0, a: 0, b: 1, weight: 2 }
  expect changed(ring(), record => record.links.push(extra)) fails :cycle(3)
}

test "a record with an impossible count is refused" {
  count = each(-1, Int.min_value(), Size.largest() + 1, Int.max_value())
  expect changed(ring(), record => record.item_count = count) fails :impossible_count
  expect changed(ring(), record => record.source = :edges(count)) fails :impossible_count
  expect changed(
    sample(:minimum),
    record => record.item_count = Size.largest(),
  ) fails :impossible_count

  empty = spanning.of_edges(0, List<Edge<Int>>())
  expect changed(empty, record => record.source = :edges(1)) fails :impossible_count
}

test "a record with a weight that can't be ordered is refused" {
  var record = spanning.of_edges(2, [Edge(0, 1, 1.0)]).save()
  record.links[0].weight = 0.0 / 0.0
  expect spanning.restore(record) fails :unordered_weight(0)
}

test "a forest that has used up its indexes takes no more edges" {
  var forest = changed(sample(:minimum), record => record.source = :edges(Size.largest() - 1))
  expect forest.add_edges(0, [Edge(0, 3, 1), Edge(0, 3, 1)]) fails TooManyEdges {}
  forest.add_edges(0, [Edge(0, 3, 1)])
  expect indexes(reloaded(forest)) == [Size.largest() - 1, 3, 0]
}

test "a forest with no indexes left says so first, and still takes items and corrections" {
  var forest = changed(sample(:minimum), record => record.source = :edges(1 << 56))
  expect forest.add_edges(0, [Edge(0, 9, 1)]) fails TooManyEdges {}
  forest.add_edges(1, List<Edge<Int>>())
  forest.correct_weight(1, 2)
  expect forest.item_count == 5 and indexes(forest) == [1, 3, 0]
}

// Tries to give a record by making a forest, with a loop or a very long distance wherever the
// record has no link.
fn could_be_given(record: Record<Int>) -> Bool {
  count = record.item_count
  if count < 0 { return false }
  far = model.badness(1000, record.goal)
  forest = match record.source {
    :edges(edge_count) => {
      edges = List.filled_by(max(edge_count, 0), index => {
        link = record.links.first_where(link => link.index == index) else return Edge(0, 0, far)
        Edge(link.a, link.b, link.weight)
      })

      spanning.of_edges(count, edges, record.goal) catch _ { return false }
    }
    :distances => spanning.of_distances(
      List.filled_by(count, item => item),
      (a, b) => record.links.first_where(link => link.a == a and link.b == b)?.weight else far,
      record.goal,
    )
  }

  forest.save() == record
}

fn damage(edit record: Record<Int>, edit rng: random.Rng) {
  number = rng.below(14) - 1
  match rng.below(8) {
    0 => record.item_count = number
    1 => record.source = if rng.below(2) == 0 { :edges(number) } else { :distances }
    _ if record.links.is_empty() => {}
    2 => record.links[rng.below(record.links.size)].index = number
    3 => record.links[rng.below(record.links.size)].a = number
    4 => record.links[rng.below(record.links.size)].b = number
    5 => record.links[rng.below(record.links.size)].weight = number
    6 => record.links.swap(0, rng.below(record.links.size))
    else => _ = record.links.remove(rng.below(record.links.size))
  }
}

fn check_damaged(forest: Forest<Int>, seed: u32) {
  var rng = random.new(seed)
  for _ in 0..20 {
    var record = forest.save()
    for _ in 0..rng.below(3) { damage(edit record, edit rng) }
    if could_be_given(record) {
      expect spanning.restore(record).save() == record
    } else {
      expect spanning.restore(record) fails _
    }
  }
}

test "a damaged record is refused exactly when no forest gives it" (
  sketch: Sketch,
  cloud: Cloud,
  seed: u32,
  goal: Goal,
) {
  check_damaged(spanning.of_edges(sketch.item_count, sketch.graph().edges, goal), seed)
  check_damaged(spanning.of_distances(cloud.points, blocks_apart, goal), seed)
}

// Only 12 isn't at most itself, so damage can give a weight that can't be ordered.
fn refuses_twelve(a: Int, b: Int) -> Bool { a <= b and a != 12 }

// Whether each number in a message is said to be a position or an index, and the record has it.
fn labels_its_numbers(message: Str, record: Record<Int>) -> Bool {
  var before = ""
  for word in message.words() {
    if word.to_int() is some(number) {
      is_position = before.ends_with("the link at position ") and 0 <= number < record.links.size
      is_index = before.ends_with("the index ") and record.links.any(link => link.index == number)
      if not (is_position or is_index) { return false }
    }

    before.add("{word} ")
  }

  true
}

test "a refusal says whether a number is a position or an index" (cloud: Cloud, seed: u32) {
  var rng = random.new(seed)
  tree = spanning.of_distances(cloud.points, blocks_apart)
  for _ in 0..20 {
    var record = tree.save()
    for _ in 0..1 + rng.below(2) { damage(edit record, edit rng) }
    _ = spanning.restore_with(record, refuses_twelve) catch reason {
      expect labels_its_numbers("{reason}", record)
    }
  }
}
