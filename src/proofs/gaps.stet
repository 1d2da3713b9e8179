// Why no period is missed.

part of gaps

spec fn is_least_period(indexes: [Int], period: Int, end: Int) -> Bool {
  1 <= period <= max(end, 1)
    and repeats_until(indexes, period, end)
    and every shorter in 1..period { not repeats_until(indexes, shorter, end) }
}

// The gaps after one period are the same as the first ones, so they have the same periods.
proof fn periods_add(indexes: [Int], period: Int, more: Int, end: Int) {
  require period >= 1, more >= 1, repeats_until(indexes, period, end)

  claim repeats_until(indexes, period + more, end) == repeats_until(indexes, more, end - period)
}

// When one more gap breaks a period, this is the next that it might keep.
proof fn next_period(indexes: [Int], period: Int, more: Int, end: Int) {
  require period >= 1, repeats_until(indexes, period, end)
  require is_least_period(indexes, more, end - period)

  claim repeats_until(indexes, period + more, end)
  claim every between in period + 1..period + more {
    not repeats_until(indexes, between, end + 1)
  } by {
    periods_add(indexes, period, between - period, end)
  }
}

// If the gaps have any period, then the least period of its first two repeats is theirs too.
proof fn start_shows_period(indexes: [Int], least: Int, other: Int, end: Int) {
  require is_least_period(indexes, least, end)
  require min(2 * other, indexes.size - 1) <= end <= indexes.size - 1

  claim if has_period(indexes, other) { least <= other and has_period(indexes, least) }

  if not has_period(indexes, other) { return }
  prove repeats_until(indexes, other, end)
}
