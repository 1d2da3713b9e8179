// Why the progressions that go through the cycles have each index once.

part of progressions

proof fn one_cycle_on(indexes: [Int], cycle: Int, at: Int) {
  decreases at
  require has_cycle(indexes, cycle), cycle <= at < indexes.size

  claim indexes[at] - indexes[at - cycle] == indexes[cycle] - indexes[0]

  if at > cycle { one_cycle_on(indexes, cycle, at - 1) }
}

proof fn many_cycles_on(indexes: [Int], cycle: Int, at: Int, times: Int) {
  decreases times
  require has_cycle(indexes, cycle), at >= 0, times >= 0, at + times * cycle < indexes.size

  claim indexes[at + times * cycle] == indexes[at] + times * (indexes[cycle] - indexes[0])

  if times > 0 {
    many_cycles_on(indexes, cycle, at, times - 1)
    one_cycle_on(indexes, cycle, at + times * cycle)
  }
}

// It starts at this place in the indexes, and has the same one of each later cycle.
spec fn crosses_cycles(progression: Steps, indexes: [Int], cycle: Int, at: Int) -> Bool {
  0 <= at < cycle < indexes.size
    and progression.first == indexes[at]
    and progression.stride == indexes[cycle] - indexes[0]
    and at + (progression.count - 1) * cycle < indexes.size <= at + progression.count * cycle
}

proof fn progression_has_its_place(
  progression: Steps,
  indexes: [Int],
  cycle: Int,
  at: Int,
  number: Int,
) {
  require has_cycle(indexes, cycle), crosses_cycles(progression, indexes, cycle, at)

  claim progression.has(number)
    == any place, index in indexes { index == number and place % cycle == at }

  prove every step in 0..progression.count {
    indexes.get(at + step * cycle) == progression.index(step) and (at + step * cycle) % cycle == at
  } by {
    many_cycles_on(indexes, cycle, at, step)
  }

  prove every place, index in indexes {
    if place % cycle == at {
      place / cycle < progression.count and progression.index(place / cycle) == index
    }
  }
}

proof fn cycles_are_split(progressions: [Steps], indexes: [Int], cycle: Int, number: Int) {
  require is_rising(indexes), has_cycle(indexes, cycle), progressions.size == cycle
  require every at, progression in progressions { crosses_cycles(progression, indexes, cycle, at) }

  claim times_in(progressions, number) == Int(is_in(indexes, number))

  found = indexes.find(number)
  prove every at, progression in progressions {
    progression.has(number) == (found is some(place) and place % cycle == at)
  } by {
    progression_has_its_place(progression, indexes, cycle, at, number)
  }

  if found is some(place) {
    count_differs_at(
      progressions,
      place % cycle,
      progression => progression.has(number),
      _ => false,
    )
  }
}
