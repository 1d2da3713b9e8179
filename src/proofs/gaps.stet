// Why no cycle is missed.

part of gaps

spec fn is_least_cycle(indexes: [Int], cycle: Int, end: Int) -> Bool {
  1 <= cycle <= max(end, 1)
    and repeats_until(indexes, cycle, end)
    and every shorter in 1..cycle { not repeats_until(indexes, shorter, end) }
}

// The gaps after one cycle are the same as the first ones, so they have the same cycles.
proof fn cycles_add(indexes: [Int], cycle: Int, more: Int, end: Int) {
  require cycle >= 1, more >= 1, repeats_until(indexes, cycle, end)

  claim repeats_until(indexes, cycle + more, end) == repeats_until(indexes, more, end - cycle)
}

// When one more gap breaks a cycle, this is the next that it might keep.
proof fn next_cycle(indexes: [Int], cycle: Int, more: Int, end: Int) {
  require cycle >= 1, repeats_until(indexes, cycle, end)
  require is_least_cycle(indexes, more, end - cycle)

  claim repeats_until(indexes, cycle + more, end)
  claim every between in cycle + 1..cycle + more {
    not repeats_until(indexes, between, end + 1)
  } by {
    cycles_add(indexes, cycle, between - cycle, end)
  }
}

// If the gaps have any cycle, then the least cycle of its first two repeats is theirs too.
proof fn start_shows_cycle(indexes: [Int], least: Int, other: Int, end: Int) {
  require is_least_cycle(indexes, least, end)
  require min(2 * other, indexes.size - 1) <= end <= indexes.size - 1

  claim if has_cycle(indexes, other) { least <= other and has_cycle(indexes, least) }

  if not has_cycle(indexes, other) { return }

  // The other cycle is one of the first gaps too, so it can't be less than their least.
  prove repeats_until(indexes, other, end)
}
