// Why a pattern that repeats takes few pieces, which still have each index once.

part of cover

proof fn one_period_on(indexes: [Int], period: Int, at: Int) {
  decreases at
  require has_period(indexes, period), period <= at < indexes.size

  claim indexes[at] - indexes[at - period] == indexes[period] - indexes[0]

  if at > period { one_period_on(indexes, period, at - 1) }
}

proof fn many_periods_on(indexes: [Int], period: Int, at: Int, times: Int) {
  decreases times
  require has_period(indexes, period), at >= 0, times >= 0, at + times * period < indexes.size

  claim indexes[at + times * period] == indexes[at] + times * (indexes[period] - indexes[0])

  if times > 0 {
    many_periods_on(indexes, period, at, times - 1)
    one_period_on(indexes, period, at + times * period)
  }
}

// It starts at this place in the indexes, and has the same one of each later period.
spec fn crosses_periods(piece: Steps, indexes: [Int], period: Int, at: Int) -> Bool {
  0 <= at < period < indexes.size
    and piece.first == indexes[at]
    and piece.stride == indexes[period] - indexes[0]
    and at + (piece.count - 1) * period < indexes.size <= at + piece.count * period
}

proof fn piece_has_its_place(piece: Steps, indexes: [Int], period: Int, at: Int, number: Int) {
  require has_period(indexes, period), crosses_periods(piece, indexes, period, at)

  claim piece.has(number)
    == any place, index in indexes { index == number and place % period == at }

  prove every step in 0..piece.count {
    indexes.get(at + step * period) == piece.index(step) and (at + step * period) % period == at
  } by {
    many_periods_on(indexes, period, at, step)
  }

  prove every place, index in indexes {
    if place % period == at {
      place / period < piece.count and piece.index(place / period) == index
    }
  }
}

proof fn periods_are_split(pieces: [Steps], indexes: [Int], period: Int, number: Int) {
  require is_rising(indexes), has_period(indexes, period), pieces.size == period
  require every at, piece in pieces { crosses_periods(piece, indexes, period, at) }

  claim times_in(pieces, number) == Int(is_in(indexes, number))

  found = indexes.find(number)
  prove every at, piece in pieces {
    piece.has(number) == (found is some(place) and place % period == at)
  } by {
    piece_has_its_place(piece, indexes, period, at, number)
  }

  if found is some(place) {
    count_differs_at(pieces, place % period, piece => piece.has(number), _ => false)
  }
}

// Rising offsets that are below a limit come first.
proof fn low_offsets_come_first(offsets: [Size], limit: Int) {
  decreases offsets.size
  require is_rising(offsets)

  claim every at, offset in offsets { (offset < limit) == (at < count_below(offsets, limit)) }

  if not offsets.is_empty() { low_offsets_come_first(offsets[..offsets.size - 1], limit) }
}

proof fn offset_comes_again(offsets: [Size], period: Int, size: Int, count: Int, at: Int) {
  decreases at
  require is_rising(offsets), is_pattern(offsets, period, size)
  require every place, offset in offsets { (offset < period) == (place < count) }
  require count >= 0, 0 <= at < offsets.size - count

  claim offsets[at + count] == offsets[at] + period

  if at > 0 { offset_comes_again(offsets, period, size, count, at - 1) }
}

// The gaps in a pattern repeat after as many as its first period has offsets.
proof fn pattern_has_period(offsets: [Size], indexes: [Int], bounds: Bounds, period: Int) {
  require not offsets.is_empty(), is_rising(offsets), indexes.size == offsets.size
  require bounds.extent() > 0
  require every at, offset in offsets { indexes[at] == bounds.lower + offset % bounds.extent() }

  claim if is_pattern(offsets, period, bounds.extent()) {
    has_period(indexes, count_below(offsets, period))
  }

  if not is_pattern(offsets, period, bounds.extent()) { return }
  count = count_below(offsets, period)
  low_offsets_come_first(offsets, period)
  prove every at in count..indexes.size - 1 { gap(indexes, at) == gap(indexes, at - count) } by {
    offset_comes_again(offsets, period, bounds.extent(), count, at - count)
  }
}
