#!/bin/sh
# Releases programs as a user would, each in a project of its own that adds this package. None has
# claims of its own.
set -eu

package=$PWD
work=$(mktemp -d)
trap 'rm -rf "$work"' EXIT

# Releases the program on standard input under the name $1, and expects it to print $2.
release() {
  stet new "$work/$1" tool empty > /dev/null
  cd "$work/$1"
  cat > src/main.stet
  stet add "$package" local/spanning > /dev/null
  stet release > release.log 2>&1 || { cat release.log; echo "$1 wasn't released"; exit 1; }
  printed=$(out/main)
  [ "$printed" = "$2" ] || { echo "$1 printed $printed, and not $2"; exit 1; }
}

release totals "[1, 2] [0, 2] [4, 1, 2] [[0, 1], [2, 3]]" <<'END'
import local/spanning { Edge, Forest }

fn costs_no_more(a: List<Int>, b: List<Int>) -> Bool { a.sum() <= b.sum() }

fn indexes(forest: Forest<List<Int>>) -> List<Int> { forest.links.map(link => link.index) }

fn main() {
  edges: List<Edge<List<Int>>> =
    [Edge(0, 1, [1, 9]), Edge(0, 1, [2, 3]), Edge(1, 2, [5]), Edge(0, 2, [4, 1])]
  least = spanning.of_edges_with(3, edges, costs_no_more)
  most = spanning.of_edges_with(3, edges, costs_no_more, :maximum)
  var grown = spanning.restore_with(least.save(), costs_no_more)
  grown.add_edges(1, [Edge<List<Int>>(2, 3, [3, 3])])
  grown.correct_weight(4, [1])
  Console.print("{indexes(least)} {indexes(most)} {indexes(grown)} {grown.split_into(2).members}")
}
END

release names "[1]" <<'END'
import local/spanning { Edge }
import unicode

fn comes_no_later(a: Text, b: Text) -> Bool { unicode.lower(a) <= unicode.lower(b) }

fn main() {
  edges = [Edge<Text>(0, 1, "Birch"), Edge<Text>(0, 1, "ash"), Edge<Text>(0, 1, "ASH")]
  Console.print("{spanning.of_edges_with(2, edges, comes_no_later).links.map(link => link.index)}")
}
END

release quotes "[1]" <<'END'
import local/spanning { Edge }

data Quote { costs: Map<Text, Int> }

fn quote(dig: Int, cable: Int) -> Quote {
  Quote { costs: Map.of_pairs([("dig", dig), ("cable", cable)]) }
}

fn costs_no_more(a: Quote, b: Quote) -> Bool { a.costs.values().sum() <= b.costs.values().sum() }

fn main() {
  edges = [Edge(0, 1, quote(1, 9)), Edge(0, 1, quote(2, 3))]
  Console.print("{spanning.of_edges_with(2, edges, costs_no_more).links.map(link => link.index)}")
}
END
