# spanning
Minimum and maximum spanning forests by Prim's algorithm, from a list of edges or from a distance function. A forest then gives bottleneck paths and single-linkage groups.

Add it with `stet add DIR local/spanning`, where DIR is this folder.

```stet
import local/spanning { Edge }

fn main() {
  // Items are numbered from 0, and each edge has two items and a weight.
  forest = spanning.of_edges(5, [Edge(0, 1, 4), Edge(1, 2, 6), Edge(0, 2, 7), Edge(2, 3, 3)])
  Console.print("{forest.links.sum(link => link.weight)}")  // 13
  if forest.bottleneck_path(0, 2) is some(path) { Console.print("{path.items}") }  // [0, 1, 2]
  Console.print("{forest.groups_at(4).members}")  // [[0, 1], [2, 3], [4]]

  // Here an item's number is its position in the list.
  tree = spanning.of_distances([1.0, 9.5, 2.0, 8.0], (a, b) => (a - b).abs())
  Console.print("{tree.split_into(2).members}")  // [[0, 2], [1, 3]]
}
```
demo/main.stet is a longer example, which plans a cable network and gathers similar photos.

## Making a forest
| Call | What it does | It fails with |
|-|-|-|
| `of_edges(item_count, edges)` | Finds the best tree for each connected part. Loops and parallel edges are fine. | `BadEdge`, for an end that isn't an item or a weight that can't be ordered |
| `of_distances(items, distance)` | Finds the best tree over all the items. It calls `distance` once for each pair, with the earlier item first. | `BadDistance`, for one that can't be ordered, or `distance`'s own failure, unchanged |
| `of_edges_with(item_count, edges, is_at_most)`, `of_distances_with(items, distance, is_at_most)` | The same, in an order of your own. | The same |

Each finds a minimum forest, unless you add `:maximum` as its last argument. Then heavier edges are the better ones, for paths and groups too.

**Ties** go to the earlier edge, or the earlier pair in the order (0, 1), (0, 2), …, (1, 2), (1, 3) and so on. So the forest is exactly what stably sorting the edges and keeping each one that closes no cycle would give.

**Weights** can be numbers, Text, tuples or anything else that has `<=`, as long as they can be copied and own their data (a Text, and not a Str). They're only compared, and never added. For another type or order, pass a named function that acts as `<=` does:

```stet
type Road = paved | gravel | mud

fn is_no_rougher(a: Road, b: Road) -> Bool { Int(a) <= Int(b) }

fn smoothest(roads: [Edge<Road>]) -> spanning.Forest<Road> {
  spanning.of_edges_with(10, roads, is_no_rougher)
}
```
A weight that isn't at most itself is refused, which catches a `<` written for `<=`, and a NaN that's compared by `<=`. Beyond that, it's up to you that the order is total and the distance is symmetric. If the order isn't total, you get a spanning forest that may be far from the best, with no warning. Two easy slips do that:
- A tolerance, as in `a <= b + 0.1`. Round the weights instead.
- Calling two floats tied when neither is `<` the other, which lets a NaN tie with everything. Compare tuples instead, as in `(a.km, a.hops) <= (b.km, b.hops)`.

## Using a forest
| Call | What it gives | It fails with |
|-|-|-|
| `links` | The edges that were kept, best first. Each has `a`, `b`, `weight`, and its `index` among the edges or pairs. | |
| `item_count`, `tree_count()` | How many items and connected parts there are. | |
| `bottleneck_path(start, end)` | The `items`, `links` and `worst` link of a path whose worst edge is as good as possible, or none if the two aren't connected. | `UnknownItem` |
| `groups_at(threshold)` | The graph's connected parts once all worse edges are removed. An edge that ties with the threshold stays. | `BadThreshold`, for a NaN |
| `split_into(count)` | Exactly that many groups, made by cutting the worst links. | `ImpossibleCount`, which has the `fewest` and `most` that are possible |

Groups have `members`, which lists each group's items, and `group_of`, which gives each item's group. Items ascend within a group, and groups are in the order of their first items.

## Cost
- **An edge list** takes one sort of the edges, and then close to linear time in the items and edges. With random weights, that's in all about 1.5 times as long as the sort with 1,000 edges for each item, 2 times with 10 for each, and 4 times on a grid of 1,000 by 1,000. With 2 million items and one random edge for each, it's 8 to 10 times (about 2 s), mostly in cache misses. Weights that are tied or already in order speed up only the sort, so the whole can then take 20 to 70 times as long as that. bench/main.stet times some others.
- **Every item** costs time and memory, even one with no edges. So number your items from 0, and don't use large ids as their numbers.
- **A distance function** takes quadratic time and linear memory. 30,000 points in a plane take 1 to 2 s, and 120,000 numbers about 35 s and 16 MB.
- **Groups** take linear time. **A path** takes time in proportion to its length, or constant time if there's none.

## What's proved
Here "the graph" is your edges, or for a distance function, an edge for each pair in the order above, with that pair's distance as its weight. proved.stet states these rules, and meaning.stet defines their words.

**The forest**
- Its links are edges of the graph, with the right ends, weights and indexes. They connect everything that the graph does and have no cycle, and `tree_count()` is the graph's number of parts.
- They're exactly the edges, in the same order, that stably sorting the graph and keeping each one that closes no cycle would give.
- With Int weights in their own order, no other spanning forest has a better total. In any order, none has more links that are at least as good as a given weight.

**Paths**
- You get one exactly when the graph connects the two items, and it goes from its start to its end by the graph's edges.
- No route through the graph has a better worst edge, and `worst` is the path's worst link, or the latest of those that tie.

**Groups**
- Each item is in exactly one, none is empty, `members` and `group_of` agree, and both are in the order given above.
- In `groups_at`, two items share a group exactly when the graph's edges that are no worse than the threshold connect them.
- `split_into` gives exactly that many groups, which are what the forest connects without its last links.

**Refusals**
- An edge list is refused exactly when an edge has an unknown end or a weight that isn't at most itself, and the failure names the first such edge. A distance function is refused exactly when, for some pair, it fails or gives such a weight, and `BadDistance` names such a pair (unless your function passed it on from another forest).
- A path is refused exactly when an item doesn't exist, and the failure names it. A threshold is refused exactly when it isn't at most itself. A count is refused exactly when it's below the number of trees or above the number of items, and the failure has that range.

**Where the proofs stop**
- An order of your own has to be total, and a distance function has to have no effects. Nothing checks either.
- A generic function is proved for the types that this package gives it. Those are Int and F64 weights, except that the best total is only for Int. That a distance function gives the best tree is proved for any table of Int distances, and for the functions in the demo, the benchmark and the scripts.
- They're about calls that return, and don't rule out a panic. They assume the claims of Stet's standard library, such as that its sort is stable.

**Checked at run time:** that a new forest's trees have no cycle, which the proofs then rely on, and some indexes and sums. One that failed would panic, and not give a wrong answer.

**Only tested**
- That valid input doesn't panic. The tests compare forests, paths and groups with a plain model, on generated graphs, and compare the links on thousands of small graphs and with another library's at 300,000 items.
- Other types of weight, such as Text and tuples, and the failures' messages.
- That an order that isn't total still gives a spanning forest.
- That a distance function is called once for each pair, and that a path visits no item twice.
- The costs. tests/memory.tests limits the bytes that making a forest or finding a path allocates, such as to 300 for each item of a distance function. test/costs.stet fails if making a forest takes two or three times as long as it does now, against a sort or a bare loop over the pairs. It also fails if groups, or a short or missing path for every item, take far longer than making the forest.
