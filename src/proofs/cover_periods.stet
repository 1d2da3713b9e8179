// Why offsets that have a period give indexes that have a cycle, and so take few slices.

part of cover

// Rising offsets that are below a limit come first.
proof fn low_offsets_come_first(offsets: [Size], limit: Int) {
  decreases offsets.size
  require is_rising(offsets)

  claim every at, offset in offsets { (offset < limit) == (at < count_below(offsets, limit)) }

  if not offsets.is_empty() { low_offsets_come_first(offsets[..offsets.size - 1], limit) }
}

proof fn offset_comes_again(offsets: [Size], period: Int, size: Int, count: Int, at: Int) {
  decreases at
  require is_rising(offsets), is_pattern(offsets, period, size)
  require every place, offset in offsets { (offset < period) == (place < count) }
  require count >= 0, 0 <= at < offsets.size - count

  claim offsets[at + count] == offsets[at] + period

  if at > 0 { offset_comes_again(offsets, period, size, count, at - 1) }
}

// The gaps in a pattern repeat after as many as its first period has offsets.
proof fn pattern_has_cycle(offsets: [Size], indexes: [Int], bounds: Bounds, period: Int) {
  require not offsets.is_empty(), is_rising(offsets), indexes.size == offsets.size
  require bounds.extent() > 0
  require every at, offset in offsets { indexes[at] == bounds.lower + offset % bounds.extent() }

  claim if is_pattern(offsets, period, bounds.extent()) {
    has_cycle(indexes, count_below(offsets, period))
  }

  if not is_pattern(offsets, period, bounds.extent()) { return }
  count = count_below(offsets, period)
  low_offsets_come_first(offsets, period)
  prove every at in count..indexes.size - 1 { gap(indexes, at) == gap(indexes, at - count) } by {
    offset_comes_again(offsets, period, bounds.extent(), count, at - count)
  }
}
