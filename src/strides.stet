// Searches some rising numbers for the strides that split them into a few long progressions.

import ./index_set { IndexSet }
import ./indexes { Number, are_indexes, is_in, is_index, splits, times_in, widest }
import ./section { Steps }

// How much a search from one number may do. It tries the strides to this many of the next numbers,
// but since each may go a long way before it misses, it starts on no more after this many steps.
data Budget { strides: Size, steps: Int }

const near_budget = Budget { strides: 16, steps: Int.max_value() }
const no_budget = Budget { strides: 0, steps: 0 }

// A farther stride has to give a progression of this size. A smaller one may line up by chance, and
// taking it would break up the long progressions that it crosses.
const least_far_count = 16

// A cycle of c numbers takes c progressions, each with the stride to the cth number on. So if it
// repeats r times, the far search still reaches that stride for the last of them when c is at most
// r times this. With 4, that covers a cycle of a few hundred that repeats a hundred times. Changing
// it would change some compact texts.
const far_reach = 4

// Trying every stride for every progression would take quadratic time. A pattern that repeats needs
// few progressions but far strides, so the search starts wide, and narrows as they pile up.
fn far_budget(number_count: Size, progression_count: Size) -> Budget {
  // Trying a stride takes one lookup, and so does a step along it.
  lookups = far_reach * number_count / (progression_count + 1)
  Budget { strides: lookups, steps: lookups }
}

spec fn is_left(left: IndexSet, number: Int) -> Bool {
  Int.min_value() <= number <= Int.max_value() and left.has(number)
}

spec fn are_left(left: IndexSet, steps: Steps) -> Bool {
  every step in 0..steps.count { is_left(left, steps.index(step)) }
}

// Splits rising numbers into progressions, always taking a long one from the lowest number left.
pub fn evenly_spaced(numbers: [Int]) -> List<Steps> {
  proved require are_indexes(numbers)

  claim splits(result, numbers) and every progression in result { progression.fit(widest) }
  claim never panics

  var left = IndexSet.of(numbers), progressions = List<Steps>()
  for at, first in numbers {
    invariant every done in numbers[..at] { not left.has(done) }
    invariant every n: Number {
      times_in(progressions, n.value) + Int(is_left(left, n.value)) == Int(is_in(numbers, n.value))
    }

    if not left.has(first) { continue }

    later = numbers[at + 1..]
    near = longest_from(first, later, left, near_budget)
    takes_the_rest = near.count > later.size
    budget = if takes_the_rest { no_budget } else { far_budget(numbers.size, progressions.size) }
    far = longest_from(first, later, left, budget)
    longest = if far.count >= max(near.count, least_far_count) { far } else { near }
    prove longest.index(0) == first
    remove_all(edit left, longest)
    progressions.push(longest)
  }

  progressions
}

// Follows the stride to each of the later numbers in turn, until the budget runs out.
fn longest_from(first: Int, later: [Int], left: IndexSet, budget: Budget) -> Steps {
  proved require left.has(first), every n: Int { is_index(n) or not left.has(n) }
  proved require every second in later { is_index(second) and first < second }

  claim never panics
  claim terminates
  claim result.first == first and are_left(left, result)

  var longest = Steps { first, stride: 1, count: 1 }, steps_left = budget.steps
  for second in later.first_items(budget.strides) {
    stride = second - first

    // A longer progression would need this number, and that one lookup rules out most strides.
    needed = i32.of(i128(first) + i128(longest.count) * i128(stride)) else continue
    if not left.has(Int(needed)) { continue }

    var count = 1
    while left.has(first + count * stride) {
      decreases i32.max_value() - (first + count * stride)

      count += 1
    }

    if count > longest.count { longest = Steps { first, stride, count } }
    if count > steps_left { break }
    steps_left -= count
  }

  longest
}

fn remove_all(edit left: IndexSet, steps: Steps) {
  proved require steps.fit(widest)

  claim never panics
  claim every n: Int { left.has(n) == ((old left).has(n) and not steps.has(n)) }

  for step in 0..steps.count { left.remove(steps.at(step)) }
}
