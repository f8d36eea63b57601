# spanning
Minimum and maximum spanning forests by Prim's algorithm, from a list of edges or from a distance function. A forest then gives bottleneck paths and single-linkage groups. It can take more edges or items later, have a link's weight corrected, and be saved from one run to the next.

Add it with `stet add DIR local/spanning`, where DIR is this folder.

```stet
import local/spanning { Edge }

fn main() {
  // Items are numbered from 0, and each edge has two items and a weight.
  forest = spanning.of_edges(5, [Edge(0, 1, 4), Edge(1, 2, 6), Edge(0, 2, 7), Edge(2, 3, 3)])
  Console.print("{forest.links.sum(link => link.weight)}")  // 13
  if forest.bottleneck_path(0, 2) is some(path) { Console.print("{path.items}") }  // [0, 1, 2]
  Console.print("{forest.groups_at(4).members}")  // [[0, 1], [2, 3], [4]]

  // Here an item's number is its position in the list.
  tree = spanning.of_distances([1.0, 9.5, 2.0, 8.0], (a, b) => (a - b).abs())
  Console.print("{tree.split_into(2).members}")  // [[0, 2], [1, 3]]
}
```
demo/main.stet is a longer example, which plans a cable network and gathers similar photos.

## Making a forest
| Call | What it does | It fails with |
|-|-|-|
| `of_edges(item_count, edges)` | Finds the best tree for each connected part. Loops and parallel edges are fine. | `BadEdge`, for an end that isn't an item or a weight that can't be ordered |
| `of_distances(items, distance)` | Finds the best tree over all the items. It calls `distance` once for each pair, with the earlier item first. | `BadDistance`, for one that can't be ordered, or `distance`'s own failure, unchanged |
| `of_edges_with(item_count, edges, is_at_most)`, `of_distances_with(items, distance, is_at_most)` | The same, in an order of your own. | The same |

Each finds a minimum forest, unless you add `:maximum` as its last argument. Then heavier edges are the better ones, for paths and groups too.

**Ties** go to the earlier edge, or the earlier pair in the order (0, 1), (0, 2), …, (1, 2), (1, 3) and so on. So the forest is exactly what stably sorting the edges and keeping each one that closes no cycle would give.

**Weights** can be numbers, Text, tuples or anything else that has `<=`, as long as they can be copied and own their data (a Text, and not a Str). They're only compared, and never added. For another type or order, pass a named function that acts as `<=` does:

```stet
type Road = paved | gravel | mud

fn is_no_rougher(a: Road, b: Road) -> Bool { Int(a) <= Int(b) }

fn smoothest(roads: [Edge<Road>]) -> spanning.Forest<Road> {
  spanning.of_edges_with(10, roads, is_no_rougher)
}
```
A weight that isn't at most itself is refused, which catches a `<` written for `<=`, and a NaN that's compared by `<=`. Beyond that, it's up to you that the order is total and the distance is symmetric. If the order isn't total, you get a spanning forest that may be far from the best, with no warning. Two easy slips do that:
- A tolerance, as in `a <= b + 0.1`. Round the weights instead.
- Calling two floats tied when neither is `<` the other, which lets a NaN tie with everything. Compare tuples instead, as in `(a.km, a.hops) <= (b.km, b.hops)`.

**Releasing.** A program with no claims or `must` lines of its own can be released with any total order. A claim of yours on a function that calls this package is proved through your order too, and Stet may say that it "doesn't get past" one that totals a list or a Map, or calls `unicode.lower`. Then write `tested claim` instead.

## Using a forest
| Call | What it gives | It fails with |
|-|-|-|
| `links` | The edges that were kept, best first. Each has `a`, `b`, `weight`, and its `index` among the edges or pairs. | |
| `item_count`, `tree_count()` | How many items and connected parts there are. | |
| `bottleneck_path(start, end)` | The `items`, `links` and `worst` link of a path whose worst edge is as good as possible, or none if the two aren't connected. | `UnknownItem` |
| `groups_at(threshold)` | The graph's connected parts once all worse edges are removed. An edge that ties with the threshold stays. | `BadThreshold`, for a NaN |
| `split_into(count)` | Exactly that many groups, made by cutting the worst links. | `ImpossibleCount`, which has the `fewest` and `most` that are possible |

Groups have `members`, which lists each group's items, and `group_of`, which gives each item's group. Items ascend within a group, and groups are in the order of their first items.

## Growing, saving and restoring
However you grow, save and restore a forest, you get exactly the one that everything at once would give. It keeps its goal and its order of weights, and a call that fails leaves it as it was.

```stet
import json
import local/spanning { Edge }

fn gap(a: Int, b: Int) -> Int { (a - b).abs() }

fn main() {
  var network = spanning.of_edges(3, [Edge(0, 1, 4), Edge(1, 2, 6)])
  network.add_edges(1, [Edge(2, 3, 3), Edge(0, 2, 5)])  // One new item, and two new edges.
  Console.print("{network.links.map(link => link.index)}")  // [2, 0, 3]

  text = json.encode(spanning.of_distances([1, 9, 2], gap).save())
  var tree = spanning.restore(json.decode<spanning.Record<Int>>(text))
  tree.add_items([1, 9, 2, 8], gap)  // This measures only the three new pairs.
  Console.print("{tree.split_into(2).members}")  // [[0, 2], [1, 3]]
}
```

| Call | What it does | It fails with |
|-|-|-|
| `add_edges(new_item_count, edges)` | Adds items, which are numbered on from the old ones, and edges between any items. The edges' indexes follow those of all earlier edges or pairs, kept or not. From then on the forest counts as made from edges, even if you added none. | `BadEdge`, with the index that the edge would have had, or `TooManyEdges` after 2^56 in all |
| `add_items(items, distance)` | Grows a forest that was made from distances. `items` is the whole list, with the old ones first. It calls `distance` once for each pair that has a new item, with the earlier item first. Indexes follow the pairs of the longer list, so old links' can change. | `CantAddItems`, which is `made_from_edges` or `short_list`, before anything is measured. Otherwise as `of_distances` does |
| `save()` | Gives a `Record`, with the `item_count`, `goal`, `source`, `links` and `has_own_order`. It can be written as JSON if the weights can. | |
| `restore(record)`, `restore_with(record, is_at_most)` | Gives the forest back, without measuring anything. A forest with an order of your own needs the second, which takes any record. | `BadRecord` |

**An order of your own.** A forest has one if you gave one when you made it or last restored it, even one that acts just as `<=` does. Growing and correcting don't change that. Its record says so, and `restore` refuses it as `missing_order`, whatever its weights and before any other reason. Records that were saved before there was a `has_own_order` aren't protected: either call takes them, as it always did. To protect one, restore it with your order and save it again.

Otherwise `BadRecord` is `impossible_count`, `unknown_end`, `unordered_weight`, `index_out_of_range`, `repeated_index`, `out_of_order` or `cycle`. For distances, it may also be `wrong_pair`, where a link's index isn't its pair's or its later item comes first, or `unconnected_item`. `repeated_index` holds an index. Any other number is a position in the record's `links`, as in "the link at position 1", and positions count from 0. A Record's JSON counts as saved data, so `stet accept` records its layout in your program. If you recorded it without `has_own_order`, run that again.

**What can't be checked.** A forest keeps neither your items nor your distance function, and a record has neither those nor your order, nor the edges that were dropped. So these can give a wrong forest with no warning:
- Old items that have changed or moved, or another distance function, in `add_items`.
- Another order in `restore_with`, if the links happen to be in that order too. It's up to you to give the right one. The same goes for `restore` of an older record that had an order of your own.
- A record that was changed, but still looks like some forest's. A weight, an end, a count, the goal or `has_own_order` may be wrong, or a link of a forest of edges may be missing. Nor can it tell whether the pairs that were dropped could really have lost, as they couldn't all if the links have the worst weight that there is.

A small record can name billions of items with no edges, and restoring it takes memory for each. So if you don't trust a record, look at its `item_count` first. And if your order isn't total, a forest's own record may be refused as `out_of_order`.

## Correcting a weight
`correct_weight(index, weight)` gives a link a new weight. `index` is the link's own, among the edges or pairs, and not its place in `links`. The link keeps its ends and its index, and you get exactly the forest that the new weight would have given from the start. Nothing is measured, and from then on the forest counts as made from edges, even if the weight is the same.

```stet
import local/spanning { Edge }

fn main() {
  var plan = spanning.of_edges(4, [Edge(0, 1, 4), Edge(1, 2, 6), Edge(0, 2, 7), Edge(2, 3, 3)])
  plan.correct_weight(1, 2)
  Console.print("{plan.links.map(link => link.index)}")  // [1, 3, 0]

  // This is refused. At 9, the link would lose to (0, 2, 7), which the forest no longer has.
  plan.correct_weight(1, 9) catch e { Console.print("{e}") }
}
```

It fails with `BadCorrection`, and then leaves the forest as it was. Each case holds the index, and they're checked in this order:
- `unknown_link`: no link has that index, even if an edge that wasn't kept does.
- `unordered_weight`: the weight can't be ordered.
- `might_be_beaten`: the weight is worse, and an edge that wasn't kept might now beat the link.

**A worse weight is often refused.** Worse means higher, or lower in a maximum forest. A forest doesn't have the edges that it dropped, so it accepts one only in two cases:
- It has never dropped an edge or a pair.
- It still counts as made from distances, and the link still comes before every other link that shares an item with it.

Otherwise it refuses, even if the dropped edges happen to be harmless, or you're undoing a correction. Then change the weight in your own edges, and make the forest again. Or, to stay with the links that you have whatever they cost, make a forest of just those, with the same number of items, goal and order. That takes worse weights too, but it renumbers the links, so find yours again by its ends, as below.

**An index always means the link that has it now.** A bare number can't tell which link you meant, so one that you noted before the links were renumbered may correct another link, with no warning. Two things renumber them:
- `add_items`, since indexes then follow the pairs of the longer list.
- Making a forest again from another list, such as just its links, since indexes then follow that list. Later ties go by the new indexes too.

Adding edges, correcting, saving and restoring don't, though new edges or items may push a link out of the forest. To correct the link between two given items, look up its index just before the call. `joins` takes the two either way round.

```stet
import local/spanning { Edge, Forest }

data NoLink {}

fn correct_between(edit forest: Forest<Int>, a: Int, b: Int, weight: Int) {
  index = forest.links.first_where(link => link.joins(a, b))?.index else fail NoLink {}
  forest.correct_weight(index, weight)
}

fn routes(forest: Forest<Int>) -> List<(Size, Size, Int)> {
  forest.links.map(link => (link.a, link.b, link.weight))
}

fn gap(a: Int, b: Int) -> Int { (a - b).abs() }

fn main() {
  // This plan refuses to raise the route between items 1 and 2, so we stay with just its links.
  plan = spanning.of_edges(4, [Edge(0, 1, 4), Edge(1, 2, 6), Edge(0, 2, 7), Edge(2, 3, 3)])
  edges = plan.links.map(link => Edge(link.a, link.b, link.weight))

  // Give the plan's own goal. If it has an order of your own, give that to of_edges_with.
  var kept = spanning.of_edges(plan.item_count, edges, :minimum)
  correct_between(edit kept, 1, 2, 9)  // Its index was 1, and is now 2.
  Console.print("{routes(kept)}")  // [(2, 3, 3), (0, 1, 4), (1, 2, 9)]

  var tree = spanning.of_distances([1, 9, 2], gap)
  tree.add_items([1, 9, 2, 0], gap)
  correct_between(edit tree, 1, 2, 0)  // Its index was 2, and is now 3.
  indexes = tree.links.map(link => link.index)
  Console.print("{routes(tree)} {indexes}")  // [(1, 2, 0), (0, 2, 1), (0, 3, 1)] [3, 1, 2]
}
```

## Cost
- **An edge list** takes one sort of the edges, and then close to linear time in the items and edges. With random weights, that's in all about 1.5 times as long as the sort with 1,000 edges for each item, 2 times with 10 for each, and 4 times on a grid of 1,000 by 1,000. With 2 million items and one random edge for each, it's 8 to 10 times (about 2 s), mostly in cache misses. Weights that are tied or already in order speed up only the sort, so the whole can then take 20 to 70 times as long as that. bench/main.stet times some others.
- **Every item** costs time and memory, even one with no edges. So number your items from 0, and don't use large ids as their numbers.
- **A distance function** takes quadratic time and linear memory. 30,000 points in a plane take 1 to 2 s, and 120,000 numbers about 35 s and 16 MB.
- **Adding edges** costs about as much as making a forest of the old links and the new edges, and **restoring** as much as making one of its links. Each call goes through the whole forest, so add many at a time.
- **Adding items** takes time in proportion to the new pairs, then about as long as an edge list with two or three edges for each item, and linear memory. Adding 100 hashes to 50,000 takes 0.1 s, where those took 5 s. At worst, it takes about 1.2 times as long as starting again with 1,000 items or more, and up to 4 times with a handful.
- **Correcting a weight** costs about as much as restoring the forest, for each call.
- **Groups** take linear time. **A path** takes time in proportion to its length, or constant time if there's none.

## What's proved
Here "the graph" is all the edges that you've given so far, with any corrected weights. A distance function counts as one edge for each pair of items, in the order given under "Ties". proved.stet and spanning.stet state these rules, and meaning.stet and forest_meaning.stet define their words. The limits under "Where the proofs stop" apply to them all.

**The forest**
- Its links are edges of the graph, with the right ends, weights and indexes. They connect everything that the graph does, and `tree_count()` is the graph's number of parts. That they have no cycle is checked on every call that makes or changes a forest.
- They're exactly the edges, in the same order, that stably sorting the graph and keeping each one that closes no cycle would give.
- With Int weights in their own order, no other spanning forest has a better total. In any order, none has more links that are at least as good as a given weight.

**Paths**
- You get one exactly when the graph connects the two items, and it goes from its start to its end by the graph's edges.
- No route through the graph has a better worst edge, and `worst` is the path's worst link, or the latest of those that tie.

**Groups**
- Each item is in exactly one, none is empty, `members` and `group_of` agree, and both are in the order given above.
- In `groups_at`, two items share a group exactly when the graph's edges that are no worse than the threshold connect them.
- `split_into` gives exactly that many groups, by cutting the forest's worst links.

**Growing, saving and restoring**
- However you mix these, all of the above still holds, and the links, with their indexes and order, are those that everything at once would give. For `add_items`, that assumes the same old items and distance function, and for restoring, the same order.
- Growing keeps the goal and the order, and a call that fails leaves the forest as it was.
- A forest that was made or last restored with an order of your own never comes back from `restore`, however it has since grown or been corrected. `restore` gives `missing_order` exactly when the record says that it had one, and the record of a forest that was never given one doesn't.
- Given its order, a forest's own record is never refused. A record that's accepted has none of the faults that `BadRecord` names, and the forest has exactly the record's item count, goal, source and links.

**Correcting**
- After a correction, all of the above holds for the graph with the new weight. It still holds if you then grow, correct, save or restore the forest. Every link is still there, with its ends and index.
- It keeps the items, the goal and the order, uses up no index, and leaves a forest that counts as made from edges. A refusal leaves the forest as it was.
- It's refused exactly as "Correcting a weight" says, with that reason and the index.

**Refusals**
- An edge list is refused exactly when an edge has an unknown end or a weight that isn't at most itself, and the failure names the first such edge.
- A distance function is refused exactly when, for some pair, it fails or gives such a weight, and `BadDistance` names such a pair (unless your function passed it on from another forest).
- `add_edges` is refused as an edge list is, or when the indexes run out, and names the first bad edge by the index that it would have had.
- `add_items` is refused exactly when the forest was made from edges or the list is too short, each with its own reason, or when a pair with a new item fails as above.
- A path is refused exactly when an item doesn't exist, and the failure names it. A threshold is refused exactly when it isn't at most itself. A count is refused exactly when it's below the number of trees or above the number of items, and the failure has that range.

**Where the proofs stop**
- An order of your own has to be total, and a distance function has to have no effects. Nothing checks either.
- The proofs cover Int and F64 weights, but the best total is proved only for Int.
- The rules for a distance function, including `add_items` and the refusals, are proved for any table of Int distances. For floats, they're proved only for the few distance functions that this project's own programs use.
- The rules for restoring are proved for `restore_with`. For plain `restore`, it's proved only when it asks for an order, that the forest has exactly the record's contents, and that one straight from `of_edges` comes back.
- Which edge or pair a refusal names is proved for `of_edges_with` and `of_distances_with`, but not for plain `of_edges` and `of_distances`.
- The proofs are about calls that return, and don't rule out a panic. They assume the claims of Stet's standard library, such as that its sort is stable.

**Checked at run time:** that a forest has no cycle, which the proofs then rely on, and that some indexes and sums are in range. A check that failed would panic, and not give a wrong answer.

**Only tested**
- That valid input doesn't panic. The tests compare forests, paths and groups with a plain model, on generated graphs, and compare the links on thousands of small graphs and with another library's at 300,000 items.
- Other types of weight, such as Text and tuples, other float distances, and the failures' messages.
- The rest of what plain `restore`, `of_edges` and `of_distances` do. Each passes `<=` to its `_with` call.
- That an order that isn't total still gives a spanning forest.
- That this page's programs print what their comments say.
- That a program with no claims of its own can be released. test/releases.sh releases four, and fails if any has something to prove.
- That a distance function is called once for each pair, or each new pair, and that a path visits no item twice.
- That a grown, corrected or restored forest gives the very same paths and groups, and not just ones that meet the rules above.
- That a worse weight is refused only if some graph with the same record would lose the link, given room for a weight between the old and the new. The exception is a forest of distances, which refuses every worse weight that ties with an earlier link beside it.
- Which other reason a bad record is given, and that a record comes back from JSON unchanged.
- The costs. tests/memory.tests limits the bytes that making a forest, adding items or finding a path allocates, such as to 300 for each item of a distance function. test/costs.sh fails if making a forest takes two or three times as long as it does now, against a sort or a bare loop over the pairs. It also fails if groups, or a short or missing path for every item, take far longer than making the forest, or if growing or restoring takes three times as long as making a forest of the same links and edges, or items, or correcting twice as long as restoring. slow/photos.stet, which the gate leaves out, grows a forest of 50,100 hashes (`stet build slow/photos.stet -o tmp/photos`, then run that).
