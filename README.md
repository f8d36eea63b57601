# spanning
This Stet package finds the cheapest way to connect a set of things, and sorts things into groups by how close they are. A network planner can give it the possible routes between towns, and learn which to build so as to lay the least cable. A photo organiser can give it a measure of how much two photos differ, and get back the near duplicates.

The towns or photos are called *items*. An *edge* is a possible connection between two of them, and its *weight* is its cost or length. The package gives three kinds of answer:
- A **minimum spanning forest** is the set of edges with the least total weight that still connects everything that can be connected. These are the cables to lay, and the package calls them *links*. Each connected part is a *tree*, so an island with no route to the mainland has a tree of its own.
- A **bottleneck path** is a route between two items whose worst edge is as good as it can be. It's the route with the shortest longest hop, which needn't be the shortest in total.
- A **single-linkage group** holds the items that a chain of close pairs connects. If one photo is like a second, and the second is like a third, then all three are in one group.

## Getting started
With this package in a folder called spanning, run these commands beside that folder. They start a project and add the package to it.

```sh
stet new planner tool empty
cd planner
stet add ../spanning local/spanning
```

Put this program in src/main.stet, and run it with `stet run`. The comment on each `Console.print` is what it prints.

```stet
import local/spanning { Edge }

fn main() {
  // There are five towns, numbered from 0. Each route has two towns and a length.
  routes = [Edge(0, 1, 4), Edge(1, 2, 6), Edge(0, 2, 7), Edge(2, 3, 3)]
  plan = spanning.of_edges(5, routes)
  Console.print("{plan.links.map(link => (link.a, link.b))}")  // [(2, 3), (0, 1), (1, 2)]
  Console.print("{plan.links.sum(link => link.weight)} km of cable")  // 13 km of cable

  // Going by town 1 avoids the hop of 7 km.
  if plan.bottleneck_path(0, 2) is some(path) { Console.print("{path.items}") }  // [0, 1, 2]

  // Photos that look alike have hashes that differ in few bits. A photo's number is its position.
  hashes: List<u16> = [0xf0f0, 0x0f33, 0xf0f3, 0x0f32, 0x0fcc]
  photos = spanning.of_distances(hashes, (a, b) => (a ^ b).count_ones())
  Console.print("{photos.groups_at(2).members}")  // [[0, 2], [1, 3], [4]]
  Console.print("{photos.split_into(2).members}")  // [[0, 2], [1, 3, 4]]
}
```
demo/main.stet is a longer example.

## How far you can trust it
Stet's prover has checked that the forest is the best one, that ties go to the earlier edge, that paths and groups are right, and that bad input is refused. It has also checked that growing, correcting or restoring a forest gives the links that starting again would. The proofs are for Int and F64 weights, and the best total for Int alone.

Speed, memory, other types of weight, the messages, and that valid input never panics are only tested. [What's proved](#whats-proved), at the end of this page, has the exact rules and their limits.

## Making a forest
| Call | What it does | It fails with |
|-|-|-|
| `of_edges(item_count, edges)` | Finds the best tree for each connected part. An edge may join an item to itself, and two items may have several edges. | `BadEdge`, for an end that isn't an item or a weight that can't be ordered |
| `of_distances(items, distance)` | Finds the best tree over all the items. It calls `distance` once for each pair, with the earlier item first. | `BadDistance`, for one that can't be ordered, or `distance`'s own failure, unchanged |

Both use Prim's algorithm. They find a minimum forest, unless you add `:maximum` as the last argument. Then heavier edges are the better ones, for paths and groups too.

**Every item costs time and memory,** even one with no edges. So number your items from 0, and don't use large ids as their numbers.

**A distance has to be symmetric,** which means the same in both directions. Nothing checks that.

**Ties** go to the earlier edge, or the earlier pair in the order (0, 1), (0, 2), …, (1, 2), (1, 3) and so on. So the forest is exactly what stably sorting the edges and keeping each one that closes no cycle would give. An edge's or a pair's place in that order is its *index*.

**Weights** can be numbers, Text, tuples or anything else that has `<=`, as long as they can be copied and own their data (a Text, and not a Str). They're only compared, and never added. A weight "can't be ordered" if it isn't at most itself, as with a NaN.

### An order of your own
For another type or order, call `of_edges_with(item_count, edges, is_at_most)` or `of_distances_with(items, distance, is_at_most)`. Pass a named function that acts as `<=` does:

```stet
type Road = paved | gravel | mud

fn is_no_rougher(a: Road, b: Road) -> Bool { Int(a) <= Int(b) }

fn smoothest(roads: [Edge<Road>]) -> spanning.Forest<Road> {
  spanning.of_edges_with(10, roads, is_no_rougher)
}
```
If you write `<` for `<=`, your weights are refused, since none is at most itself. Beyond that, it's up to you that the order is *total*, which means that it puts all the weights in one consistent line. If it isn't, you get a spanning forest that may be far from the best, with no warning, and its saved record may be refused as `out_of_order`. Two easy slips do that:
- One is a tolerance, as in `a <= b + 0.1`. Round the weights instead.
- The other is to call two floats tied when neither is `<` the other, which lets a NaN tie with everything. Compare tuples instead, as in `(a.km, a.hops) <= (b.km, b.hops)`.

A program with no claims or `must` lines of its own can be released with any total order. But a claim of yours on a function that calls this package is proved through your order too. Stet may say that it "doesn't get past" one that totals a list or a Map, or calls `unicode.lower`. Then write `tested claim` instead.

## Using a forest
| Call | What it gives | It fails with |
|-|-|-|
| `links` | The edges that were kept, best first. Each has `a`, `b`, `weight` and `index`. | |
| `item_count`, `tree_count()` | How many items and connected parts there are. | |
| `bottleneck_path(start, end)` | The path's `items`, `links` and `worst` link, or none if the two aren't connected. | `UnknownItem` |
| `groups_at(threshold)` | The connected parts once all worse edges are removed. An edge that ties with the threshold stays. | `BadThreshold`, for one that can't be ordered |
| `split_into(count)` | Exactly that many groups, made by cutting the worst links. | `ImpossibleCount`, which has the `fewest` and `most` that are possible |

Groups have `members`, which lists each group's items, and `group_of`, which gives each item's group. Items ascend within a group, and groups are in the order of their first items.

## Changing a forest
You can add edges or items to a forest, correct a link's weight, and save it between runs. However you mix these, you get exactly the forest that everything at once would give. A call that fails leaves it as it was.

```stet
import json
import local/spanning { Edge }

fn gap(a: Int, b: Int) -> Int { (a - b).abs() }

fn main() {
  var plan = spanning.of_edges(3, [Edge(0, 1, 4), Edge(1, 2, 6)])
  plan.add_edges(1, [Edge(0, 2, 7), Edge(2, 3, 3)])  // One new item, and two new edges.
  plan.correct_weight(1, 2)
  Console.print("{plan.links.map(link => link.index)}")  // [1, 3, 0]

  // This is refused. At 9, the link would lose to (0, 2, 7), which the forest no longer has.
  plan.correct_weight(1, 9) catch e { Console.print("{e}") }

  text = json.encode(spanning.of_distances([1, 9, 2], gap).save())
  var tree = spanning.restore(json.decode<spanning.Record<Int>>(text))
  tree.add_items([1, 9, 2, 8], gap)  // This measures only the three new pairs.
  Console.print("{tree.split_into(2).members}")  // [[0, 2], [1, 3]]
}
```

| Call | What it does | It fails with |
|-|-|-|
| `add_edges(new_item_count, edges)` | Adds items, which are numbered on from the old ones, and edges between any items. The edges' indexes follow those of all earlier edges or pairs, kept or not. | `BadEdge`, with the index that the edge would have had, or `TooManyEdges` after 2^56 in all |
| `add_items(items, distance)` | Grows a forest that was made from distances. `items` is the whole list, with the old ones first. It calls `distance` once for each pair that has a new item, with the earlier item first. | `CantAddItems`, which is `made_from_edges` or `short_list`, before anything is measured. Otherwise as `of_distances` does |
| `correct_weight(index, weight)` | Gives a new weight to the link that has this `index`, which isn't its place in `links`. The link keeps its ends and its index, and nothing is measured. | `BadCorrection`, as below |

**`add_items` trusts you.** A forest keeps neither your items nor your distance function. If the old items have changed or moved, or you pass another function, you can get a wrong forest with no warning.

**Adding edges or correcting a weight rules out `add_items`.** The forest then counts as made from edges, even if you added none or the weight is the same.

### When a correction is refused
Each case of `BadCorrection` holds the index, and they're checked in this order:
- `unknown_link` means that no link has that index, even if an edge that wasn't kept does.
- `unordered_weight` means that the weight can't be ordered.
- `might_be_beaten` means that the weight is worse, and an edge that wasn't kept might now beat the link.

**A worse weight is often refused.** Worse means higher, or lower in a maximum forest. A forest doesn't have the edges that it dropped, so it accepts one only in two cases:
- It has never dropped an edge or a pair.
- It still counts as made from distances, and the link still comes before every other link that shares an item with it.

Otherwise it refuses, even if the dropped edges happen to be harmless, or you're undoing a correction. Then change the weight in your own edges, and make the forest again. Or, to stay with the links that you have whatever they cost, make a forest of just those, with the same number of items, goal and order. That one takes worse weights too, as the next program shows.

### Finding a link by its ends
**An index always means the link that has it now.** One that you noted before the links were renumbered may correct another link, with no warning. Two things renumber them:
- `add_items` does, since indexes then follow the pairs of the longer list.
- Making a forest again from another list, such as just its links, does too. Indexes then follow that list, and so do later ties.

Adding edges, correcting, saving and restoring don't, though new edges or items may push a link out of the forest. To correct the link between two given items, look up its index just before the call. `joins` takes the two either way round.

```stet
import local/spanning { Edge, Forest }

data NoLink {}

fn correct_between(edit forest: Forest<Int>, a: Int, b: Int, weight: Int) {
  index = forest.links.first_where(link => link.joins(a, b))?.index else fail NoLink {}
  forest.correct_weight(index, weight)
}

fn routes(forest: Forest<Int>) -> List<(Size, Size, Int)> {
  forest.links.map(link => (link.a, link.b, link.weight))
}

fn gap(a: Int, b: Int) -> Int { (a - b).abs() }

fn main() {
  // This plan refuses to raise the route between items 1 and 2, so we stay with just its links.
  plan = spanning.of_edges(4, [Edge(0, 1, 4), Edge(1, 2, 6), Edge(0, 2, 7), Edge(2, 3, 3)])
  edges = plan.links.map(link => Edge(link.a, link.b, link.weight))

  // Give the plan's own goal. If it has an order of your own, give that to of_edges_with.
  var kept = spanning.of_edges(plan.item_count, edges, :minimum)
  correct_between(edit kept, 1, 2, 9)  // Its index was 1, and is now 2.
  Console.print("{routes(kept)}")  // [(2, 3, 3), (0, 1, 4), (1, 2, 9)]

  var tree = spanning.of_distances([1, 9, 2], gap)
  tree.add_items([1, 9, 2, 0], gap)
  correct_between(edit tree, 1, 2, 0)  // Its index was 2, and is now 3.
  indexes = tree.links.map(link => link.index)
  Console.print("{routes(tree)} {indexes}")  // [(1, 2, 0), (0, 2, 1), (0, 3, 1)] [3, 1, 2]
}
```

## Saving and restoring
`save()` gives a `Record`, with the `item_count`, `goal`, `source`, `links` and `has_own_order`, which can be written as JSON if the weights can. `restore(record)` gives the same forest back without measuring anything. A Record's JSON counts as saved data, so `stet accept` records its layout in your program. If you recorded it before there was a `has_own_order`, run that again.

**A forest with an order of your own needs `restore_with(record, is_at_most)`,** which takes any record. A forest has such an order if you gave one when you made it or last restored it, even one that acts just as `<=` does. `restore` refuses its record as `missing_order`, whatever its weights and before any other reason. The record doesn't hold the order itself, so it's up to you to give the right one. If the links happen to be in another order too, that one is accepted with no warning.

Records from before there was a `has_own_order` aren't protected in this way. Either call takes them, so `restore` may lose their order with no warning. To protect one, restore it with your order and save it again.

**A damaged record** is refused with a `BadRecord`, which is `impossible_count`, `unknown_end`, `unordered_weight`, `index_out_of_range`, `repeated_index`, `out_of_order` or `cycle`. For distances, it may also be `wrong_pair`, where a link's index isn't its pair's or its later item comes first, or `unconnected_item`. `repeated_index` holds an index. Any other number is a position in the record's `links`, counting from 0, as in "the link at position 1".

**Not all damage can be seen.** A record that was changed, but still looks like some forest's, gives a wrong forest with no warning. A weight, an end, a count, the goal or `has_own_order` may be wrong, or a link of a forest of edges may be missing. Nor can restoring tell whether the pairs that were dropped could really have lost, as they couldn't all if the links have the worst weight that there is.

**If you don't trust a record, look at its `item_count` first.** A small one can name billions of items with no edges, and restoring it takes memory for each.

## Cost
- **An edge list** takes one sort of the edges, and then close to linear time in the items and edges. With random weights, that's in all about 1.5 times as long as the sort with 1,000 edges for each item, 2 times with 10 for each, and 4 times on a grid of 1,000 by 1,000. With 2 million items and one edge for each, it's 8 to 10 times (about 2 s). Weights that are tied or already in order speed up only the sort, so the whole can then take 20 to 70 times as long as that.
- **A distance function** takes quadratic time and linear memory. 30,000 points in a plane take 1 to 2 s, and 120,000 numbers about 35 s and 16 MB.
- **Groups** take linear time. **A path** takes time in proportion to its length, or constant time if there's none.
- **Adding edges** costs about as much as making a forest of the old links and the new edges. Each call goes through the whole forest, so add many at a time.
- **Adding items** takes time in proportion to the new pairs, then about as long as an edge list with two or three edges for each item, and linear memory. Adding 100 hashes to 50,000 takes 0.1 s, where those took 5 s. At worst, it takes about 1.2 times as long as starting again with 1,000 items or more, and up to 4 times with a handful.
- **Restoring** costs about as much as making a forest of its links, and so does each **correction**.

## What's proved
Here "the graph" is all the edges that you've given so far, with any corrected weights. A distance function counts as one edge for each pair of items, in the order given under "Ties". spanning.stet and proved.stet state these rules, and meaning.stet and forest_meaning.stet define most of their words. The limits under "Where the proofs stop" apply to them all.

- **The links** are edges of the graph, with the right ends, weights and indexes, and are exactly those that "Ties" describes, in that order. They connect everything that the graph does, and `tree_count()` is its number of parts. That they have no cycle is checked on every call that makes or changes a forest.
- **No other spanning forest is better.** With Int weights in their natural order, none has a better total. In any order, none has more links that are at least as good as a given weight.
- **A path** is found exactly when the graph connects the two items, and goes from its start to its end by the graph's edges. No route has a better worst edge, and `worst` is the path's worst link, or the latest of those that tie.
- **Groups** hold each item exactly once, and none is empty. `members` and `group_of` agree, and are in the order given above. In `groups_at`, two items share a group exactly when edges no worse than the threshold connect them. `split_into` gives exactly that many groups, by cutting the worst links.
- **After any mix of growing, correcting and restoring,** all of that still holds, and the links are those that everything at once would give. That assumes the same old items, distance function and order. Growing and correcting keep the goal and the order, and change nothing if they fail.
- **A correction** keeps every item, and every link with its ends and index. It uses up no index, and leaves a forest that counts as made from edges.
- **A forest's own record** is never refused, given its order. A record that's accepted has none of the faults that `BadRecord` names, and the forest has exactly its item count, goal, source and links.
- **An order of your own** is never lost by `restore`, however the forest has grown or been corrected. `missing_order` is given exactly when the record says that it had one, and the record of a forest that was never given one doesn't.
- **Every call but restoring is refused exactly when this page says.** A weight or threshold is refused if it isn't at most itself, and a count if it's below the number of trees or above the number of items.
- **A refusal says what's wrong.** It names the first bad edge, an item that doesn't exist, or the range of counts. `BadDistance` names a bad pair, unless your function passed it on from another forest. `add_items` and `correct_weight` give the reasons above, and a correction's has its index.

### Where the proofs stop
- They assume that an order of your own is total, and that a distance function has no effects. Nothing checks either.
- They cover only Int and F64 weights.
- The rules for a distance function, including the refusals, are proved of `of_distances_with` for any table of Int or F64 distances, and of `add_items` for any table of Ints. Otherwise they're proved only for the few distance functions that this project's own programs use.
- The rules for restoring are proved for `restore_with`. For plain `restore`, it's proved only when it asks for an order, that the forest has exactly the record's contents, and that one straight from `of_edges` comes back.
- Which edge or pair a refusal names is proved for `of_edges_with` and `of_distances_with`, but not for plain `of_edges` and `of_distances`.
- They're about calls that return, and don't rule out a panic. They assume the claims of Stet's standard library, such as that its sort is stable.
- They rely on the check for a cycle, and on checks that some indexes and sums are in range. A check that failed would panic, and not give a wrong answer.

### What's only tested
The tests compare forests, paths and groups with a slow, plain model, on generated graphs. They also compare the links on thousands of small graphs, and with another library's at 300,000 items. These things rest on tests alone:
- Valid input doesn't panic, and the failures have the right messages.
- Other types of weight work, such as Text and tuples, and so do other distance functions.
- Plain `restore`, `of_edges` and `of_distances` do all that their `_with` calls do. Each shares its code with that call.
- An order that isn't total still gives a spanning forest.
- A distance function is called once for each pair, or each new pair, and a path visits no item twice.
- A grown, corrected or restored forest gives the very same paths and groups, and not just ones that meet the rules above.
- A worse weight is refused only if some graph with the same record would lose the link, given room for a weight between the old and the new. The exception is a forest of distances, which refuses every worse weight that ties with an earlier link beside it.
- A damaged record is given the right reason, and a record comes back from JSON unchanged.
- Time and memory grow as "Cost" says.
- A program with no claims of its own can be released.
- This page's commands work, and its programs print what their comments say.

To work on the package itself, start with AGENTS.md.
