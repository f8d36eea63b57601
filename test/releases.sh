#!/bin/sh
# Releases programs as a user would, each in a project of its own that adds this package. None has
# claims of its own, so its release should have nothing to prove. A proof that the package left to
# it would go through the user's order, and some orders would stop it.
set -eu

package=$PWD
work=$(mktemp -d)
trap 'rm -rf "$work"' EXIT

# Releases the program on standard input under the name $1, and expects it to print $2.
release() {
  stet new "$work/$1" tool empty > /dev/null
  cd "$work/$1"
  cat > src/main.stet
  stet add "$package" local/spanning > /dev/null
  stet release > release.log 2>&1 || { cat release.log; echo "$1 wasn't released"; exit 1; }
  if grep '^Proved ' release.log; then echo "$1 had to prove the package's claims"; exit 1; fi
  printed=$(out/main)
  [ "$printed" = "$2" ] || { echo "$1 printed $printed, and not $2"; exit 1; }
}

release totals "[1, 2] [0, 2] [4, 1, 2] [[0, 1], [2, 3]]" <<'END'
import local/spanning { Edge, Forest }

fn costs_no_more(a: List<Int>, b: List<Int>) -> Bool { a.sum() <= b.sum() }

fn indexes(forest: Forest<List<Int>>) -> List<Int> { forest.links.map(link => link.index) }

fn main() {
  edges: List<Edge<List<Int>>> =
    [Edge(0, 1, [1, 9]), Edge(0, 1, [2, 3]), Edge(1, 2, [5]), Edge(0, 2, [4, 1])]
  least = spanning.of_edges_with(3, edges, costs_no_more)
  most = spanning.of_edges_with(3, edges, costs_no_more, :maximum)
  var grown = spanning.restore_with(least.save(), costs_no_more)
  grown.add_edges(1, [Edge<List<Int>>(2, 3, [3, 3])])
  grown.correct_weight(4, [1])
  Console.print("{indexes(least)} {indexes(most)} {indexes(grown)} {grown.split_into(2).members}")
}
END

release names "[1]" <<'END'
import local/spanning { Edge }
import unicode

fn comes_no_later(a: Text, b: Text) -> Bool { unicode.lower(a) <= unicode.lower(b) }

fn main() {
  edges = [Edge<Text>(0, 1, "Birch"), Edge<Text>(0, 1, "ash"), Edge<Text>(0, 1, "ASH")]
  Console.print("{spanning.of_edges_with(2, edges, comes_no_later).links.map(link => link.index)}")
}
END

release quotes "[1]" <<'END'
import local/spanning { Edge }

data Quote { costs: Map<Text, Int> }

fn quote(dig: Int, cable: Int) -> Quote {
  Quote { costs: Map.of_pairs([("dig", dig), ("cable", cable)]) }
}

fn costs_no_more(a: Quote, b: Quote) -> Bool { a.costs.values().sum() <= b.costs.values().sum() }

fn main() {
  edges = [Edge(0, 1, quote(1, 9)), Edge(0, 1, quote(2, 3))]
  Console.print("{spanning.of_edges_with(2, edges, costs_no_more).links.map(link => link.index)}")
}
END

# A release only looks at the code that a program reaches, so this one makes every call.
release every_call "[2, 1] true [[0], [1, 2]] 3 1 1" <<'END'
import local/spanning { Edge }

fn is_no_larger(a: Int, b: Int) -> Bool { a.abs() <= b.abs() }

fn main() {
  plain = spanning.restore(spanning.of_edges(2, [Edge(0, 1, 4)]).save())
  own = spanning.of_edges_with(2, [Edge(0, 1, 4), Edge(0, 1, -3)], is_no_larger)
  var forest = spanning.restore_with(own.save(), is_no_larger)
  forest.add_edges(1, [Edge(1, 2, 5)])
  forest.correct_weight(2, 1)
  has_path = forest.bottleneck_path(0, 2) is not none

  var tree = spanning.of_distances_with([1, 9], (a, b) => a - b, is_no_larger)
  tree.add_items([1, 9, 2], (a, b) => a - b)
  line = spanning.of_distances([1, 9], (a, b) => b - a)
  Console.print(
    "{forest.links.map(link => link.index)} {has_path} {forest.groups_at(2).members} "
      + "{tree.split_into(3).members.size} {line.tree_count()} {plain.tree_count()}",
  )
}
END
