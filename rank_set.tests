// The capacities are on each side of where another level is needed.
test "it agrees with a plain Set" (picks: List<u8>) {
  capacity = each(1, 63, 64, 65, 4096, 4097, 262_144, 262_145)
  ranks = [0, 1, 63, 64, 65, 4095, 4096, capacity / 2, capacity - 1].filter(rank => rank < capacity)
  var set = RankSet(capacity), model = Set<Int>()
  for pick in picks {
    rank = ranks[pick % ranks.size]
    set.toggle(rank)
    if not model.swap_remove(rank) { model.add(rank) }
    expect set.lowest() == model.keys().min()
  }
}

expect RankSet(0).lowest() is none
