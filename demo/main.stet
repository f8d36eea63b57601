// Two programs that use the package: one plans a cable network, and one gathers similar photos.
import spanning { Edge }

fn plan_cables() {
  towns = ["Alder", "Birch", "Cedar", "Elm", "Fir Island"]

  // Each edge has two positions in towns, and the kilometers between them.
  routes = [Edge(0, 1, 4), Edge(1, 2, 6), Edge(0, 2, 7), Edge(2, 3, 3), Edge(0, 3, 9)]
  network = spanning.of_edges(towns.size, routes)
  for link in network.links {
    Console.print("Lay {link.weight} km from {towns[link.a]} to {towns[link.b]}")
  }

  Console.print("That's {network.links.sum(link => link.weight)} km in all")
  for end in [3, 4] {
    if network.bottleneck_path(0, end) is some(path) and path.worst is some(worst) {
      stops = path.items.map(town => towns[town]).join(" - ")
      Console.print("{stops} has no hop over {worst.weight} km")
    } else {
      Console.print("{towns[end]} can't be reached from {towns[0]}")
    }
  }
}

// Photos that look alike have hashes that differ in few bits.
data Photo { name: Text, hash: u16 }

fn gather_photos() {
  photos = [
    Photo { name: "heron", hash: 0xf0f0 },
    Photo { name: "otter", hash: 0x0f33 },
    Photo { name: "heron-cropped", hash: 0xf0f3 },
    Photo { name: "gull", hash: 0x0fcc },
    Photo { name: "otter-small", hash: 0x0f32 },
  ]

  tree = spanning.of_distances(photos, (a, b) => (a.hash ^ b.hash).count_ones())
  Console.print("Near duplicates: {describe(tree.groups_at(2), photos)}")
  Console.print("Two albums: {describe(tree.split_into(2), photos)}")
}

fn describe(groups: spanning.Groups, photos: [Photo]) -> Text {
  groups.members.map(group => group.map(photo => photos[photo].name).join(", ")).join(" | ")
}

fn main() {
  plan_cables()
  gather_photos()
}
