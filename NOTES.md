# Notes

## Rules that must always hold
1. My forest connects everything that my edges connect, has no cycle, and no other such forest has
   a better total weight.
2. Ties never surprise me: I get exactly the edges, in the same order, that I'd get by stably
   sorting them and keeping each one that closes no cycle.
3. I get a path exactly when two items are connected, it follows real edges, and no other path has
   a better worst edge.
4. Two items share a group at a threshold exactly when edges no worse than it connect them, and
   every item is in exactly one group.
5. If I ask for a number of groups, I get exactly that many, or am told which numbers are possible.
6. Input with no right answer, such as an item that doesn't exist or a NaN, is refused, and never
   gives me a wrong answer. After a refusal or a failure, I still have the forest as it was.
7. No call costs me much more than its job:
   - An edge list costs about as much as sorting it, and a distance function takes quadratic time
     and linear memory.
   - Adding edges costs about as much as making a forest of the old links and the new edges.
     Restoring costs about as much as making one of its links, and a correction at most about that.
   - Adding items takes time in proportion to the new pairs, plus about a sort of the links, and
     linear memory. It's never more than a few times slower than starting again.
   - Adding items measures each pair that has a new item once, earlier item first, and no other
     pair. Restoring and correcting measure nothing.
8. However I grow, correct, save and restore a forest, I get exactly the one that I'd get from
   everything at once, with the corrected weights and never the old ones: the same links, indexes,
   order, paths, groups and record. A corrected link keeps its ends and its index, no index is used
   up, and the forest then counts as made from edges.
9. A record that a forest gave restores, even if an earlier version saved it. One that no forest
   could have given is refused with the reason, as far as the record shows it. It's up to me to
   bring the same items, distance function and order again.
10. A forest that I save with an order of my own never comes back in the weights' natural order just
    because I left mine out. It has one if I gave one when I made it or last restored it. A record
    that doesn't say whether it had one restores with an order or without.
11. A correction is refused for an index that no link has, then for a weight that can't be ordered,
    and then for a worse weight that a dropped edge might beat. A worse weight is accepted if no
    edge or pair was ever dropped, or, in a forest that still counts as made from distances, if the
    link still comes before every other link that shares an item with it.
12. An index always means the link that has it now, even if I noted it before links were renumbered.
13. If I bring my own order, it's up to me that it's total. With any that is, I can release a
    program that has no claims or `must` lines of its own.

## Other rules
- "About as much as sorting" means growing as a sort of shuffled edges does. The owner accepts the
  times in README.md, and wants it to stay Prim's algorithm.
- If `add_items` is given too short a list for a forest that was made from edges, the reason given
  is the edges.
- If several new pairs are bad, the one that's reported may not be the one that starting again would
  report. If a record has several faults, only one is named.
- A record's JSON has `has_own_order` only if it's true.
- A record with edges but no items has an impossible count. One with more links than edges is
  refused for its indexes.
- Restoring limits the number of items only to what a list can hold (2^48). The owner wants no
  further limit.
