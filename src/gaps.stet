// Finds the cycle of some indexes, which is the number of gaps after which their gaps repeat. That
// of 2, 3, 5, 6, 8, 9 is 2. Their period, which counts elements and not gaps, is 3.

part proofs/gaps

pub spec fn gap(indexes: [Int], at: Int) -> Int {
  (indexes.get(at + 1) else 0) - (indexes.get(at) else 0)
}

// Whether each of the first `end` gaps is the same as the one that's `cycle` before it, if any.
pub spec fn repeats_until(indexes: [Int], cycle: Int, end: Int) -> Bool {
  every at in cycle..end { gap(indexes, at) == gap(indexes, at - cycle) }
}

pub spec fn has_cycle(indexes: [Int], cycle: Int) -> Bool {
  1 <= cycle < indexes.size and repeats_until(indexes, cycle, indexes.size - 1)
}

// Returns the fewest gaps that the rest all repeat, or none if that's more than `most`.
pub fn find_cycle(indexes: [Int], most: Size) -> Size? {
  proved require every index in indexes { i32.min_value() <= index <= i32.max_value() }

  claim if result is some(cycle) { has_cycle(indexes, cycle) }
  claim every other in 1..=most {
    if has_cycle(indexes, other) { result is some(cycle) and cycle <= other }
  }

  claim never panics
  claim terminates

  // Two repeats are enough to show which cycle it would have to be.
  end = min(2 * most, indexes.size - 1)
  if end < 1 { return none }

  cycle = least_cycle_until(indexes, end)
  prove every other in 1..=most {
    if has_cycle(indexes, other) { cycle <= other and has_cycle(indexes, cycle) }
  } by {
    start_shows_cycle(indexes, cycle, other, end)
  }

  if cycle > most { return none }
  for at in end..indexes.size - 1 {
    if not are_same_gaps(indexes, at, at - cycle) { return none }
  }

  cycle
}

// The least cycle of the first `end` gaps, in linear time, as Knuth, Morris and Pratt find it.
fn least_cycle_until(indexes: [Int], end: Size) -> Size {
  proved require every index in indexes { i32.min_value() <= index <= i32.max_value() }
  proved require end < indexes.size

  claim is_least_cycle(indexes, result, end)
  claim never panics
  claim terminates

  // This has the answer for each number of gaps so far, from 0.
  var cycles: List<Size> = [1]
  for at in 0..end {
    invariant cycles.size == at + 1
    invariant every count, least in cycles { is_least_cycle(indexes, least, count) }

    var cycle = cycles[at]
    while cycle <= at and not are_same_gaps(indexes, at, at - cycle) {
      decreases at + 1 - cycle
      invariant 1 <= cycle <= at + 1 and repeats_until(indexes, cycle, at)
      invariant every shorter in 1..cycle { not repeats_until(indexes, shorter, at + 1) }

      proof next_cycle(indexes, cycle, cycles[at - cycle], at)
      cycle += cycles[at - cycle]
    }

    cycles.push(cycle)
  }

  cycles[end]
}

fn are_same_gaps(indexes: [Int], a: Size, b: Size) -> Bool {
  claim result == (gap(indexes, a) == gap(indexes, b))

  indexes[a + 1] - indexes[a] == indexes[b + 1] - indexes[b]
}
