// What proved.stet's rules stand on. The prover checks a generic function only for the types and
// closures that it's called with, so most of this is calls that are there just to be proved.
part of proved

// A distance function's claims are only proved for the functions that the package passes. This one
// can give any answer for any pair, or fail, so it stands for all those that have no effects.
pub fn of_any_distances<W: Owned + Copy>(
  item_count: Size,
  rows: [List<W?>],
  take is_at_most: fn(W, W) -> Bool,
  goal: Goal,
) -> Forest<W> {
  items = List<Size>.filled_by(item_count, item => item)
  spanning.of_distances_with(items, (a, b) => look_up(rows, a, b), is_at_most, goal)
}

pub data NoDistance {}

fn look_up<W: Owned + Copy>(rows: [List<W?>], a: Size, b: Size) -> W {
  row = rows.get(a) else fail NoDistance {}
  entry = row.get(b) else fail NoDistance {}
  entry else fail NoDistance {}
}

// How own_order_is_never_lost makes its forest, and each thing that it then does to it.
pub type Start = edges(Size) | distances(Size) | record

pub type Change = add_edges(Size, List<Edge<Int>>) | add_items(List<Size>) | correct(Int, Int)

// A generic rule is only proved for the types that it's used with, so this uses each one with both.
pub proof fn rules_hold_for_ints_and_floats(ints: Forest<Int>, floats: Forest<F64>, item: Size) {
  claim true

  // Without this, the rules would be proved only for floats.
  use_each_rule(ints, [], [], item, 0)

  // Without this, they'd be proved only for Ints.
  use_each_rule(floats, [], [], item, 0.0)
}

// The same goes for the calls.
pub fn calls_hold_for_ints_and_floats(
  ints: Inputs<Int>,
  floats: Inputs<F64>,
  item_count: Size,
  goal: Goal,
) {
  make_each_call(ints, item_count, goal)
  make_each_call(floats, item_count, goal)
}

pub data Inputs<W: Owned> {
  edges: List<Edge<W>>,
  rows: List<List<W?>>,
  weight: W,
  is_at_most: fn(W, W) -> Bool,
}

fn make_each_call<W: Ordered + Owned + Copy>(inputs: Inputs<W>, item_count: Size, goal: Goal) {
  Inputs { edges, rows, weight, is_at_most } = inputs
  _ = edges_can_come_later(item_count, edges, 0, 0, goal)
  _ = weights_can_come_later(item_count, edges, 0, weight, goal)
  _ = saving_loses_nothing(item_count, edges, goal)
  _ = of_any_distances(item_count, rows, is_at_most, goal)
  forest = spanning.of_edges_with(item_count, edges, is_at_most, goal)
  _ = spanning.restore_with(forest.save(), is_at_most).split_into(item_count)
}

proof fn use_each_rule<W: Owned + Copy>(
  forest: Forest<W>,
  graph: [Link<W>],
  other: [Link<W>],
  item: Size,
  weight: W,
) {
  spec order = forest.ordering()
  claim true

  // Each call has its rule proved for W, and for all arguments, not just these.
  if forest.is_best_for(graph) and order.can_rank(weight) {
    forest_spans_the_graph(forest, graph)
    if is_spanning_forest(other, graph) { no_forest_is_better(forest, graph, other, weight) }
    if is_stable_sort(order, other, graph) { ties_go_to_the_earlier_edge(forest, graph, other) }
    paths_follow_the_graph(forest, graph, item, item)
    no_route_has_a_better_worst_edge(forest, graph, [], item, item, weight)
    worst_is_the_worst(forest, graph, item, item)
    groups_are_the_parts_at_a_threshold(forest, graph, weight)
    each_part_has_one_tree(forest, graph)
    only_one_forest_is_best(forest, forest, graph)
  }
}

// A condition that nothing met would make a claim say nothing, so this tries the words on a
// triangle.
pub proof fn words_fit_a_triangle() {
  spec ab = Link<Int> { index: 0, a: 0, b: 1, weight: 3 }
  spec ac = Link<Int> { index: 1, a: 0, b: 2, weight: 8 }
  spec bc = Link<Int> { index: 2, a: 1, b: 2, weight: 5 }
  claim lists_pairs([ab, ac, bc], [1, 4, 9], (x, y) => y - x)
  claim is_route([ab, bc], 0, 2) and not is_route([ab], 0, 2)
  claim is_spanning_forest([ab, ac], [ab, ac, bc])
  claim not is_spanning_forest([ab], [ab, ac, bc]) and not has_no_cycle([ab, ac, bc])
  claim identical(without_cycles([ab, bc, ac]), [ab, bc])
}
