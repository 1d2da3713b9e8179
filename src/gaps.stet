// Finds the pattern in some indexes whose gaps repeat, as those of 2, 3, 5, 6, 8, 9 do.

part proofs/gaps

pub spec fn gap(indexes: [Int], at: Int) -> Int {
  (indexes.get(at + 1) else 0) - (indexes.get(at) else 0)
}

// Whether each of the first `end` gaps is the same as the one that's `period` before it, if any.
pub spec fn repeats_until(indexes: [Int], period: Int, end: Int) -> Bool {
  every at in period..end { gap(indexes, at) == gap(indexes, at - period) }
}

pub spec fn has_period(indexes: [Int], period: Int) -> Bool {
  1 <= period < indexes.size and repeats_until(indexes, period, indexes.size - 1)
}

// Returns the fewest gaps that the rest all repeat, or none if that's more than `most`.
pub fn find_period(indexes: [Int], most: Size) -> Size? {
  proved require every index in indexes { i32.min_value() <= index <= i32.max_value() }

  claim if result is some(period) { has_period(indexes, period) }
  claim every other in 1..=most {
    if has_period(indexes, other) { result is some(period) and period <= other }
  }

  claim never panics
  claim terminates

  // Two repeats are enough to show which period it would have to be.
  end = min(2 * most, indexes.size - 1)
  if end < 1 { return none }

  period = least_period_until(indexes, end)
  prove every other in 1..=most {
    if has_period(indexes, other) { period <= other and has_period(indexes, period) }
  } by {
    start_shows_period(indexes, period, other, end)
  }

  if period > most { return none }
  for at in end..indexes.size - 1 {
    if not are_same_gaps(indexes, at, at - period) { return none }
  }

  period
}

// The least period of the first `end` gaps, in linear time, as Knuth, Morris and Pratt find it.
fn least_period_until(indexes: [Int], end: Size) -> Size {
  proved require every index in indexes { i32.min_value() <= index <= i32.max_value() }
  proved require end < indexes.size

  claim is_least_period(indexes, result, end)
  claim never panics
  claim terminates

  // This has the answer for each number of gaps so far, from 0.
  var periods: List<Size> = [1]
  for at in 0..end {
    invariant periods.size == at + 1
    invariant every count, least in periods { is_least_period(indexes, least, count) }

    var period = periods[at]
    while period <= at and not are_same_gaps(indexes, at, at - period) {
      decreases at + 1 - period
      invariant 1 <= period <= at + 1 and repeats_until(indexes, period, at)
      invariant every shorter in 1..period { not repeats_until(indexes, shorter, at + 1) }

      proof next_period(indexes, period, periods[at - period], at)
      period += periods[at - period]
    }

    periods.push(period)
  }

  periods[end]
}

fn are_same_gaps(indexes: [Int], a: Size, b: Size) -> Bool {
  claim result == (gap(indexes, a) == gap(indexes, b))

  indexes[a + 1] - indexes[a] == indexes[b + 1] - indexes[b]
}
