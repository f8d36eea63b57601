# spanning
Minimum and maximum spanning forests by Prim's algorithm, from a list of edges or from a distance function. A forest then gives bottleneck paths and single-linkage groups.

Add it with `stet add DIR local/spanning`, where DIR is this folder.

```stet
import local/spanning { Edge }

fn main() {
  // Items are numbered from 0, and each edge has two items and a weight.
  forest = spanning.of_edges(5, [Edge(0, 1, 4), Edge(1, 2, 6), Edge(0, 2, 7), Edge(2, 3, 3)])
  Console.print("{forest.links.sum(link => link.weight)}")  // 13
  if forest.bottleneck_path(0, 2) is some(path) { Console.print("{path.items}") }  // [0, 1, 2]
  Console.print("{forest.groups_at(4).members}")  // [[0, 1], [2, 3], [4]]

  // Here an item's number is its position in the list.
  tree = spanning.of_distances([1.0, 9.5, 2.0, 8.0], (a, b) => (a - b).abs())
  Console.print("{tree.split_into(2).members}")  // [[0, 2], [1, 3]]
}
```
demo/main.stet is a longer example, which plans a cable network and gathers similar photos.

## Making a forest
| Call | What it does | It fails with |
|-|-|-|
| `of_edges(item_count, edges)` | Finds the best tree for each connected part. Loops and parallel edges are fine. | `BadEdge`, for an end that isn't an item or a weight that can't be ordered |
| `of_distances(items, distance)` | Finds the best tree over all the items. It calls `distance` once for each pair, with the earlier item first. | `BadDistance`, for one that can't be ordered, or `distance`'s own failure |
| `of_edges_with(item_count, edges, is_at_most)`, `of_distances_with(items, distance, is_at_most)` | The same, in an order of your own. | The same |

Each finds a minimum forest, unless you add `:maximum` as its last argument. Then heavier edges are the better ones, for paths and groups too.

**Ties** go to the earlier edge, or the earlier pair in the order (0, 1), (0, 2), …, (1, 2), (1, 3) and so on. So the forest is exactly what stably sorting the edges and keeping each one that closes no cycle would give.

**Weights** can be numbers, Text, tuples or anything else that has `<=`. They're only compared, and never added. For another type or order, pass a named function that acts as `<=` does:

```stet
type Road = paved | gravel | mud

fn is_no_rougher(a: Road, b: Road) -> Bool { Int(a) <= Int(b) }

fn smoothest(roads: [Edge<Road>]) -> spanning.Forest<Road> {
  spanning.of_edges_with(10, roads, is_no_rougher)
}
```
A weight that isn't at most itself is refused, which catches both a NaN and a `<` written for `<=`. Beyond that, it's up to you that the order is total and the distance is symmetric.

## Using a forest
| Call | What it gives | It fails with |
|-|-|-|
| `links` | The edges that were kept, best first. Each has `a`, `b`, `weight`, and its `index` among the edges or pairs. | |
| `item_count`, `tree_count()` | How many items and connected parts there are. | |
| `bottleneck_path(start, end)` | The `items`, `links` and `worst` link of a path whose worst edge is as good as possible, or none if the two aren't connected. | `UnknownItem` |
| `groups_at(threshold)` | The graph's connected parts once all worse edges are removed. An edge that ties with the threshold stays. | `BadThreshold`, for a NaN |
| `split_into(count)` | Exactly that many groups, made by cutting the worst links. | `ImpossibleCount`, which has the `fewest` and `most` that are possible |

Groups have `members`, which lists each group's items, and `group_of`, which gives each item's group. Items ascend within a group, and groups are in the order of their first items.

## Cost
- **An edge list** takes one sort of the edges, and then close to linear time. In bench/main.stet, five million edges among a million items take about 1 s, which is four or five times as long as sorting them. Graphs with ten or more edges for each item take two or three times as long as the sort, and one with millions of items but only one edge for each, about 14 times, mostly in cache misses.
- **A distance function** takes quadratic time and linear memory. 30,000 points in a plane take about 1.2 s, and 120,000 numbers about 35 s and 16 MB.
- **Groups** take linear time. **A path** takes time in proportion to its length, or if there's none, to the depth of the two trees.

## What's proved
- An edge list is refused exactly when an edge has an unknown end or a weight that isn't at most itself. Otherwise each link is the edge that its index names.
- A distance function that isn't refused gives a single tree over all the items, if there are any.
- A path goes from its start to its end by the forest's links, and its `worst` is the one of them that comes last in `links`. If the forest's links connect two items, a path is found. The call is refused exactly when an item doesn't exist.
- In any groups, each item is in exactly one, none is empty, and `members` and `group_of` agree.
- `split_into` is refused exactly when the count is below the number of trees or above the number of items. Otherwise it gives that many groups, and separates the ends of just the last links.
- `groups_at` separates the ends of just the links that are worse than the threshold, given that `links` is in order.

The proofs are checked for the weight types that this package's own programs use, including Int and F64, and for their distance functions. They rely on a forest's links having no cycle, which is checked each time that one is made.

**Only tested:** that Prim's algorithm picks the best links, breaks ties as above and lists them in order, and so that paths and groups are right for the *original graph*. The tests compare all of these with a plain model, on generated graphs, and compare the links on thousands of small graphs and with another library's at 300,000 items. Also only tested are the comparison of two weights for each goal, the refusal of a NaN distance, and the order of groups. The costs are measured.
