// Checks each call's time against a yardstick that's timed in the same run: a sort of the edges, a
// bare loop over the pairs, or making the forest. It uses CPU time, and the best of a few tries, so
// that other work on the machine matters little. Each limit for making a forest is two to three
// times what was measured on a plain build. test/costs.sh builds and runs this.
import random
import spanning { Edge }
import unix { Process }

data TooSlow { what: Text, ratio: F64, limit: F64 }

fn cpu_micros() -> Int {
  :ok(user, system, _) = Process.resource_usage() else panic("the CPU time can't be read")
  user + system
}

// Each of the two returns a number, which is printed so that the compiler can't drop its work.
fn compare<E>(what: Str, limit: F64, yardstick: fn() -> Int fails E, work: fn() -> Int fails E) {
  var best = F64.infinity(), checksum = 0
  for _ in 0..3 {
    start = cpu_micros()
    checksum +%= yardstick()
    middle = cpu_micros()
    checksum +%= work()
    best = min(best, F64(cpu_micros() - middle) / F64(middle - start))
  }

  Console.print("{what}: {best.to_fixed(2)} times, of at most {limit} (checksum {checksum})")
  if best > limit { fail TooSlow { what, ratio: best, limit } }
}

fn check_edges(shape: Str, limit: F64, item_count: Size, edges: [Edge<F64>]) {
  compare(
    shape,
    limit,
    () => {
      var sorted = copy edges
      sorted.sort_with((x, y) => x.weight < y.weight)
      sorted[0].a
    },
    () => spanning.of_edges(item_count, edges).links.size,
  )
}

fn check_random(edit rng: random.Rng, limit: F64, item_count: Size, edge_count: Size) {
  edges = List.filled_by(edge_count, _ => {
    Edge<F64>(rng.below(item_count), rng.below(item_count), rng.float())
  })

  check_edges("{item_count} items and {edge_count} edges", limit, item_count, edges)
}

fn grid_edges(edit rng: random.Rng, side: Size) -> List<Edge<F64>> {
  var edges = List<Edge<F64>>()
  for item in 0..side * side {
    if item % side > 0 { edges.push(Edge(item - 1, item, rng.float())) }
    if item >= side { edges.push(Edge(item - side, item, rng.float())) }
  }

  edges
}

fn gap(p: (F64, F64), q: (F64, F64)) -> F64 { ((p.0 - q.0).powi(2) + (p.1 - q.1).powi(2)).sqrt() }

fn check_distances(edit rng: random.Rng, limit: F64, item_count: Size) {
  points = List.filled_by(item_count, _ => (rng.float(), rng.float()))
  compare(
    "{item_count} points",
    limit,
    () => {
      // Over `points` itself or a copy, the compiler runs this loop once for all the tries.
      mirrored = points.map(p => (p.1, p.0))
      var total = 0.0
      for at, p in mirrored {
        for q in mirrored[..at] { total += gap(p, q) }
      }

      Int(total > 1.0)
    },
    () => spanning.of_distances(points, gap).links.size,
  )
}

// The even items make one line and the odd ones another, which are as deep as trees can be. A short
// answer for every item should cost about what the forest did, and so should its groups. Code that
// climbed a tree for each item would take hundreds of times as long.
fn check_questions(edit rng: random.Rng, limit: F64, item_count: Size) {
  edges = List.filled_by(item_count - 2, at => Edge<F64>(at, at + 2, rng.float()))
  forest = spanning.of_edges(item_count, edges)
  for (what, step) in [("empty paths", 0), ("missing paths", 1), ("paths of one link", 2)] {
    compare(
      what,
      limit,
      () => spanning.of_edges(item_count, edges).links.size,
      () => edges.count(edge => forest.bottleneck_path(edge.a, edge.a + step) is none),
    )
  }

  compare(
    "groups",
    limit,
    () => spanning.of_edges(item_count, edges).links.size,
    () => forest.groups_at(0.5).members.size + forest.split_into(2).members.size,
  )
}

// The yardstick is a forest of the links alone. A line with tied weights is the quickest to make.
fn check_regrowing(shape: Str, limit: F64, item_count: Size, edges: [Edge<F64>]) {
  var forest = spanning.of_edges(item_count, edges)
  kept = forest.links.map(link => Edge(link.a, link.b, link.weight))
  record = forest.save()
  compare(
    "restoring {shape}",
    limit,
    () => spanning.of_edges(item_count, kept).links.size,
    () => spanning.restore(record).links.size,
  )

  more = edges[..edges.size / 10]
  all = kept + more
  compare(
    "adding edges to {shape}",
    limit,
    () => spanning.of_edges(item_count, all).links.size,
    () => {
      forest.add_edges(0, more)
      forest.links.size
    },
  )
}

// The yardstick is restoring. Each correction moves the last link past all the others.
fn check_correcting(shape: Str, limit: F64, item_count: Size, edges: [Edge<F64>]) {
  var forest = spanning.of_edges(item_count, edges)
  record = forest.save()
  compare(
    "correcting {shape}",
    limit,
    () => spanning.restore(record).links.size,
    () => {
      last = forest.links[forest.links.size - 1]
      forest.correct_weight(last.index, forest.links[0].weight - 1.0)
      forest.links[0].index
    },
  )
}

// The yardstick is starting again.
fn check_adding_items(edit rng: random.Rng, limit: F64, old_count: Size, new_count: Size) {
  points = List.filled_by(old_count + new_count, _ => (rng.float(), rng.float()))
  before = spanning.of_distances(points[..old_count], gap)
  compare(
    "adding {new_count} points to {old_count}",
    limit,
    () => spanning.of_distances(points, gap).links.size,
    () => {
      var forest = copy before
      forest.add_items(points, gap)
      forest.links.size
    },
  )
}

fn main() {
  var rng = random.new(1)
  check_random(edit rng, 4.0, 2000, 2_000_000)
  check_random(edit rng, 6.0, 100_000, 1_000_000)
  check_edges("a grid of 1,000 by 1,000", 9.0, 1_000_000, grid_edges(edit rng, 1000))
  check_random(edit rng, 20.0, 2_000_000, 2_000_000)
  check_distances(edit rng, 10.0, 10_000)
  check_questions(edit rng, 10.0, 30_000)
  check_regrowing("a grid", 3.0, 490_000, grid_edges(edit rng, 700))
  check_regrowing("a line", 3.0, 500_001, List.filled_by(500_000, at => Edge(at, at + 1, 1.0)))
  for old_count in [0, 3000, 4000] { check_adding_items(edit rng, 3.0, old_count, 3000) }
  check_adding_items(edit rng, 0.1, 10_000, 1)
  check_correcting("a grid", 2.0, 490_000, grid_edges(edit rng, 700))
  check_correcting("a line", 2.0, 500_001, List.filled_by(500_000, at => Edge(at, at + 1, 1.0)))
}
