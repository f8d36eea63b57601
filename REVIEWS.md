# Reviews

## 2027-01-06, at 5e5094c
**No bug found.** These were tried from a separate project that imports the package:
- 40,000 random runs of 20 steps that mix adding items, adding edges, correcting and restoring from
  JSON, for both goals, with few ties or many. After each step, the links, groups and a path were
  checked against a new plain model and a fresh forest. Each new pair was measured once.
- The ticket's corrections, the README's programs, and a record's JSON cut short at every byte.
- A dozen kinds of weight through JSON, such as extreme integers, infinite F32s, odd text, Decimals,
  Moments and optionals. A NaN inside a tuple, a list or a record is refused.
- Times for chains, stars, random and parallel edges at a million items, with tied, rising, falling
  and random weights. Correcting took 0.9 to 1.2 times as long as restoring. Growing to 20,000 items
  by distance, from six different sizes, had no slow case.

### For the owner to decide
README.md or NOTES.md names each of these gaps. Each was seen, and could hurt a user. Worst first:

1. **A quote above its estimate is usually refused,** though the ticket says that a weight may be
   higher. This is the open question in NOTES.md. Case 1's forest has the edges (0, 1, 4),
   (1, 2, 6), (0, 2, 7), (2, 3, 3). Refusing to raise link 1 to 9 keeps SPEC.md's best total, but
   these would be harmless, and fail as `might_be_beaten` too:
   - Raising link 3 from 3 to 4, though it's the only edge to item 3.
   - Correcting link 1 to 2 by mistake, and then back to 6.

   Even one dropped loop stops every rise. In the random runs, which moved a weight by at most 3,
   93% of worse weights were refused, and 70% of those would have left the same edges in the forest.
2. **An index from before `add_items` can correct the wrong link, with no warning.** For the items
   1, 9, 2, with their difference as the distance, link 2 joins items 1 and 2. Add an item of value
   0, and `correct_weight(2, 0)` changes the link between items 0 and 3, since pairs are renumbered.
3. **Any correction stops a forest of distances from growing by distance,** as the ticket asks, even
   if the weight is the same. It also stops later rises. For the items 1, 9, 2, link 1 can go from 1
   to 5, but not once it has been "corrected" to 1.
4. **Old items that have moved give wrong groups, with no warning.** A caller who keeps her list
   sorted, and grows 1, 9, 2 by passing 1, 2, 8, 9, gets [0, 2, 3], [1] as the groups at 1. The right
   ones are [0, 1], [2, 3].
5. **`restore` in place of `restore_with` can change the order unnoticed.** Save the edge (0, 1, 2),
   ordered by absolute value, `restore` it and add (0, 1, -5). The -5 is kept.
6. **A damaged record may be accepted, or end the program.** Case 1's record without its last link
   restores as two trees. One with 2^48 items and no links runs out of memory, which the owner has
   already accepted.
7. **An order with a tolerance can give the worst forest.** With `a <= b + 1`, and parallel edges of
   100, 99, …, 1, the one that's kept is 100.

### What's called proved
README.md said more than the claims do about `restore`, `of_edges` and `of_distances`. In a scratch
copy, `restore` was made to refuse every record of distances, and `of_edges` to name the wrong bad
edge, and `stet prove proved.stet` still proved all 191 claims. Those rules are claimed of the
`_with` calls, as is the pair that `BadDistance` names. The code is right, since each plain call
only passes `<=` to its `_with` call.

## 2027-01-06, at 380dce9
**One bug found, which stops some users from shipping.** No forest, path or group was wrong on valid
input. This review looked where the one above didn't, from separate projects that add the package:
- `stet release` of about 20 small programs, with different weights, orders and calls, and
  `stet prove deps`.
- 15 types of weight, such as `()`, Bool, arrays, Box, Frozen and ranged types, against Int weights
  of the same ranks, through growing, restoring and correcting. That ran natively, under valgrind
  and as JavaScript.
- Items that are borrowed or can't be copied, and distance functions that wait in several tasks,
  time out partway through `add_items`, or make a forest of their own.
- JSON that's doubled, or has a missing, repeated or null field, or a fraction for an Int. Each was
  refused. A NaN in an order that allows it came back, and so did the last possible index.
- A known tree of 5 million items, which was restored from 295 MB of JSON and grown by distance.
- Times with large items, long Text weights, and an order that holds a table of a million entries.
- Making, restoring and growing, before and after the ticket (d338d2b). The records were the same
  byte for byte, and the time and memory about the same.

### Bug: a program that calls `of_edges_with` with an ordinary order can't be released
**Input.** In a new project, run `stet add DIR local/spanning`, put this in src/main.stet, and run
`stet release`. Each route has a list of costs, and routes are compared by their totals.

```stet
import local/spanning { Edge }

fn costs_no_more(a: List<Int>, b: List<Int>) -> Bool { a.sum() <= b.sum() }

fn main() {
  edges = [Edge<List<Int>>(0, 1, [1, 9]), Edge<List<Int>>(0, 1, [2, 3])]
  Console.print("{spanning.of_edges_with(2, edges, costs_no_more).links[0].index}")
}
```

**The right answer** is a released program that prints 1. SPEC.md says that "weights can be any type
the user can totally order", and README.md asks only for a named function that acts as `<=` does.
This order is total, and the program has no claim or `must` line of its own.

**What it did.** `stet run` and `stet build` give a program that prints 1. But `stet release` fails
after about 90 s, at a line of the package, and `stet prove` fails there too:

```
deps/local.spanning/sparse.stet:25: not proved: its proof doesn't get past `costs_no_more`, and Stet can't say why.
release: FAILED: the claim at deps/local.spanning/sparse.stet:25 isn't proved.
```

Stet adds that this may be a gap of its own. Two other total orders fail in the same way:
- Text without regard to case, by `unicode.lower(a) <= unicode.lower(b)`, at sparse.stet:25.
- A record with a Map of costs, by `a.by.values().sum() <= b.by.values().sum()`, at sparse.stet:101.

With the order by totals, a program that calls `of_distances_with`, `restore_with`, `add_edges` and
`correct_weight` is released in 2 s. `of_edges_with` is released with the README's `is_no_rougher`,
rounded floats, `lower_ascii`, or a lookup in a Map.

### For the owner to decide
These are in addition to the seven above. Each was seen. Worst first:

1. **The README's way round a refused rise can correct the wrong route, with no warning.** In case
   1's forest, raising link 1, between items 1 and 2, to 9 is refused. Make a forest of just its
   links, as README.md suggests, and the same call raises the link between items 0 and 1. The README
   does say that the links are numbered afresh.
2. **A distance that isn't symmetric gives wrong groups, with no warning.** For the items 1, 9, 2, 8,
   with `a - b` and no `abs`, the groups at 1 are [0, 1, 2, 3], where [0, 2], [1, 3] were meant.
3. **Calling `of_edges` or `of_edges_with` makes a user's first release slow,** which README.md
   doesn't mention. On four cores, a program with a single edge took 26 s with Int weights, mostly
   35 to 60 s with others, and 122 s with fractions compared by `a.p * b.q <= b.p * a.q`. One that
   called only `of_distances` took 6 s. One with 15 types of weight was stopped, unfinished, after
   280 s. Once the proofs were cached, a release took under a second.
4. **A `BadDistance` from an inner forest can name an item that doesn't exist.** For the two albums
   [1, 2, 3] and [4, 5, NaN], with the total of a tree over both as their distance, the failure
   names items 0 and 5. A caller who looks up album 5 panics.
5. **"Link 1" means two things in messages.** `BadCorrection` gives a link's index, but `BadRecord`
   gives its place in the list, which README.md doesn't say. Give a bad end to the link whose index
   is 0 in case 1's record, and the message is "link 1 ends at an item that doesn't exist".
