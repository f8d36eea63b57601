# Reviews

## 2027-01-06, at 5e5094c
**No bug found.** These were tried from a separate project that imports the package:
- 40,000 random runs of 20 steps that mix adding items, adding edges, correcting and restoring from
  JSON, for both goals, with few ties or many. After each step, the links, groups and a path were
  checked against a new plain model and a fresh forest. Each new pair was measured once.
- The ticket's corrections, the README's programs, and a record's JSON cut short at every byte.
- A dozen kinds of weight through JSON, such as extreme integers, infinite F32s, odd text, Decimals,
  Moments and optionals. A NaN inside a tuple, a list or a record is refused.
- Times for chains, stars, random and parallel edges at a million items, with tied, rising, falling
  and random weights. Correcting took 0.9 to 1.2 times as long as restoring. Growing to 20,000 items
  by distance, from six different sizes, had no slow case.

### For the owner to decide
README.md or NOTES.md names each of these gaps. Each was seen, and could hurt a user. Worst first:

1. **A quote above its estimate is usually refused,** though the ticket says that a weight may be
   higher. This is the open question in NOTES.md. Case 1's forest has the edges (0, 1, 4),
   (1, 2, 6), (0, 2, 7), (2, 3, 3). Refusing to raise link 1 to 9 keeps SPEC.md's best total, but
   these would be harmless, and fail as `might_be_beaten` too:
   - Raising link 3 from 3 to 4, though it's the only edge to item 3.
   - Correcting link 1 to 2 by mistake, and then back to 6.

   Even one dropped loop stops every rise. In the random runs, which moved a weight by at most 3,
   93% of worse weights were refused, and 70% of those would have left the same edges in the forest.
2. **An index from before `add_items` can correct the wrong link, with no warning.** For the items
   1, 9, 2, with their difference as the distance, link 2 joins items 1 and 2. Add an item of value
   0, and `correct_weight(2, 0)` changes the link between items 0 and 3, since pairs are renumbered.
3. **Any correction stops a forest of distances from growing by distance,** as the ticket asks, even
   if the weight is the same. It also stops later rises. For the items 1, 9, 2, link 1 can go from 1
   to 5, but not once it has been "corrected" to 1.
4. **Old items that have moved give wrong groups, with no warning.** A caller who keeps her list
   sorted, and grows 1, 9, 2 by passing 1, 2, 8, 9, gets [0, 2, 3], [1] as the groups at 1. The right
   ones are [0, 1], [2, 3].
5. **`restore` in place of `restore_with` can change the order unnoticed.** Save the edge (0, 1, 2),
   ordered by absolute value, `restore` it and add (0, 1, -5). The -5 is kept.
6. **A damaged record may be accepted, or end the program.** Case 1's record without its last link
   restores as two trees. One with 2^48 items and no links runs out of memory, which the owner has
   already accepted.
7. **An order with a tolerance can give the worst forest.** With `a <= b + 1`, and parallel edges of
   100, 99, …, 1, the one that's kept is 100.

### What's called proved
README.md said more than the claims do about `restore`, `of_edges` and `of_distances`. In a scratch
copy, `restore` was made to refuse every record of distances, and `of_edges` to name the wrong bad
edge, and `stet prove proved.stet` still proved all 191 claims. Those rules are claimed of the
`_with` calls, as is the pair that `BadDistance` names. The code is right, since each plain call
only passes `<=` to its `_with` call.
