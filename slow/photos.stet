// Grows a forest of 50,100 photos' hashes, whose distance is the number of bits that differ.
import json
import random
import spanning { Edge }
import unix { Process }

data Mismatch { what: Text }

fn bits_apart(a: u64, b: u64) -> Int { (a ^ b).count_ones() }

fn cpu_micros() -> Int {
  :ok(user, system, _) = Process.resource_usage() else panic("the CPU time can't be read")
  user + system
}

fn main() {
  var rng = random.new(1)
  hashes = List.filled_by(50_100, _ => rng.next())
  whole = spanning.of_distances(hashes, bits_apart)

  start = cpu_micros()
  var forest = spanning.of_distances(hashes[..50_000], bits_apart), calls = 0
  made = cpu_micros()
  forest.add_items(hashes, (a, b) => {
    calls += 1
    bits_apart(a, b)
  })

  grown = cpu_micros()
  Console.print("50,000 took {(made - start) / 1000} ms, and 100 more {(grown - made) / 1000} ms")
  if calls != 5_004_950 { fail Mismatch { what: "the number of calls" } }
  if (grown - made) * 20 > made - start { fail Mismatch { what: "the time to add 100" } }
  if forest.links != whole.links { fail Mismatch { what: "the links after adding 100" } }

  text = json.encode(spanning.of_distances(hashes[..25_050], bits_apart).save())
  var half = spanning.restore(json.decode<spanning.Record<Int>>(text))
  half.add_items(hashes, bits_apart)
  if half.links != whole.links { fail Mismatch { what: "the links after adding half" } }

  plain = spanning.of_edges(hashes.size, whole.links.map(link => Edge(link.a, link.b, link.weight)))
  if half.groups_at(15) != plain.groups_at(15) { fail Mismatch { what: "the groups" } }
}
