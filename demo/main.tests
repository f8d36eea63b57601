import system { FakeLog, FakeStdout }

test "the demo plans the cables and gathers the photos" {
  var stdout = FakeStdout.new()
  code = with Console = edit stdout, Log = FakeLog.new() { main() }
  expect code == 0
  expect stdout.out.utf8_lossy().lines() == [
    "Lay 3 km from Cedar to Elm",
    "Lay 4 km from Alder to Birch",
    "Lay 6 km from Birch to Cedar",
    "That's 13 km in all",
    "Alder - Birch - Cedar - Elm has no hop over 6 km",
    "Fir Island can't be reached from Alder",
    "Near duplicates: heron, heron-cropped | otter, otter-small | gull",
    "Two albums: heron, heron-cropped | otter, gull, otter-small",
  ]
}
