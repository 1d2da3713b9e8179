// Why a pattern that repeats takes few progressions, which still have each index once.

part of cover

proof fn one_cycle_on(indexes: [Int], cycle: Int, at: Int) {
  decreases at
  require has_cycle(indexes, cycle), cycle <= at < indexes.size

  claim indexes[at] - indexes[at - cycle] == indexes[cycle] - indexes[0]

  if at > cycle { one_cycle_on(indexes, cycle, at - 1) }
}

proof fn many_cycles_on(indexes: [Int], cycle: Int, at: Int, times: Int) {
  decreases times
  require has_cycle(indexes, cycle), at >= 0, times >= 0, at + times * cycle < indexes.size

  claim indexes[at + times * cycle] == indexes[at] + times * (indexes[cycle] - indexes[0])

  if times > 0 {
    many_cycles_on(indexes, cycle, at, times - 1)
    one_cycle_on(indexes, cycle, at + times * cycle)
  }
}

// It starts at this place in the indexes, and has the same one of each later cycle.
spec fn crosses_cycles(progression: Steps, indexes: [Int], cycle: Int, at: Int) -> Bool {
  0 <= at < cycle < indexes.size
    and progression.first == indexes[at]
    and progression.stride == indexes[cycle] - indexes[0]
    and at + (progression.count - 1) * cycle < indexes.size <= at + progression.count * cycle
}

proof fn progression_has_its_place(
  progression: Steps,
  indexes: [Int],
  cycle: Int,
  at: Int,
  number: Int,
) {
  require has_cycle(indexes, cycle), crosses_cycles(progression, indexes, cycle, at)

  claim progression.has(number)
    == any place, index in indexes { index == number and place % cycle == at }

  prove every step in 0..progression.count {
    indexes.get(at + step * cycle) == progression.index(step) and (at + step * cycle) % cycle == at
  } by {
    many_cycles_on(indexes, cycle, at, step)
  }

  prove every place, index in indexes {
    if place % cycle == at {
      place / cycle < progression.count and progression.index(place / cycle) == index
    }
  }
}

proof fn cycles_are_split(progressions: [Steps], indexes: [Int], cycle: Int, number: Int) {
  require is_rising(indexes), has_cycle(indexes, cycle), progressions.size == cycle
  require every at, progression in progressions { crosses_cycles(progression, indexes, cycle, at) }

  claim times_in(progressions, number) == Int(is_in(indexes, number))

  found = indexes.find(number)
  prove every at, progression in progressions {
    progression.has(number) == (found is some(place) and place % cycle == at)
  } by {
    progression_has_its_place(progression, indexes, cycle, at, number)
  }

  if found is some(place) {
    count_differs_at(
      progressions,
      place % cycle,
      progression => progression.has(number),
      _ => false,
    )
  }
}

// Rising offsets that are below a limit come first.
proof fn low_offsets_come_first(offsets: [Size], limit: Int) {
  decreases offsets.size
  require is_rising(offsets)

  claim every at, offset in offsets { (offset < limit) == (at < count_below(offsets, limit)) }

  if not offsets.is_empty() { low_offsets_come_first(offsets[..offsets.size - 1], limit) }
}

proof fn offset_comes_again(offsets: [Size], period: Int, size: Int, count: Int, at: Int) {
  decreases at
  require is_rising(offsets), is_pattern(offsets, period, size)
  require every place, offset in offsets { (offset < period) == (place < count) }
  require count >= 0, 0 <= at < offsets.size - count

  claim offsets[at + count] == offsets[at] + period

  if at > 0 { offset_comes_again(offsets, period, size, count, at - 1) }
}

// The gaps in a pattern repeat after as many as its first period has offsets.
proof fn pattern_has_cycle(offsets: [Size], indexes: [Int], bounds: Bounds, period: Int) {
  require not offsets.is_empty(), is_rising(offsets), indexes.size == offsets.size
  require bounds.extent() > 0
  require every at, offset in offsets { indexes[at] == bounds.lower + offset % bounds.extent() }

  claim if is_pattern(offsets, period, bounds.extent()) {
    has_cycle(indexes, count_below(offsets, period))
  }

  if not is_pattern(offsets, period, bounds.extent()) { return }
  count = count_below(offsets, period)
  low_offsets_come_first(offsets, period)
  prove every at in count..indexes.size - 1 { gap(indexes, at) == gap(indexes, at - count) } by {
    offset_comes_again(offsets, period, bounds.extent(), count, at - count)
  }
}
