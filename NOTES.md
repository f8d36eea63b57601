# Notes

## Open questions about the spec
- **How close to a sort is "about as much as sorting"?** An edge list takes one sort and then close
  to linear time, so it grows as a sort does. But it takes about twice as long with ten edges for
  each item, 4 times on a large grid, and 8 to 10 times with millions of items and one random edge
  for each. There, half the time goes to Prim's steps waiting for memory, one after another. Those
  steps take as long when the sort has little to do, so it's about 20 times for 10 million edges that
  are already in order, and 65 times for 2 million that all tie. If that's too far from a sort,
  Kruskal's algorithm gives the same links, but the spec names Prim's.
- **Should an order of the caller's own be checked further?** The spec asks for a total one, and
  only "each weight is at most itself" is checked. With a tolerance, or one that lets a NaN tie with
  everything, the forest can be far from the best with no warning: of parallel edges of 9, NaN and
  1 km, such an order keeps the 9. A full check takes quadratic time, and refusing every NaN would
  rule out orders that give it a proper place. So README.md warns of both slips.
- **Which pair of items is "earlier"?** Pairs are taken in dictionary order: (0, 1), (0, 2), …,
  (1, 2), (1, 3) and so on. The other reading, (0, 1), (0, 2), (1, 2), (0, 3), wasn't chosen.
- **Is an edge exactly at the threshold kept?** Yes, since the spec removes only "worse" edges.
- **What if a count falls in the middle of a tie?** The caller gets exactly that many groups, and
  the later of the tied edges is cut first.

## Rules that must always hold
1. My forest connects everything that my edges connect, has no cycle, and no other such forest has
   a better total weight.
2. Ties never surprise me: I get exactly the edges, in the same order, that I'd get by stably
   sorting them and keeping each one that closes no cycle.
3. I get a path exactly when two items are connected, it follows real edges, and no other path has
   a better worst edge.
4. Two items share a group at a threshold exactly when edges no worse than it connect them, and
   every item is in exactly one group.
5. If I ask for a number of groups, I get exactly that many, or am told which numbers are possible.
6. Input with no right answer, such as an item that doesn't exist or a NaN, is refused, and never
   gives me a wrong answer. If I bring my own order, it's up to me that it's total.
7. An edge list costs me about as much as sorting it, and a distance function takes quadratic time
   and linear memory.
