// What it means to split one dimension's indexes into progressions. Only claims use these.

import ./section { Steps }
import ./shape { Bounds }

// Any integer, even one that's beyond 64 bits.
pub spec data Number { value: Int }

pub spec fn is_rising(numbers: [Int]) -> Bool {
  every b in 0..numbers.size {
    every a in 0..b { numbers[a] < numbers[b] }
  }
}

pub const widest = Bounds { lower: i32.min_value(), upper: i32.max_value() }

pub spec fn is_index(number: Int) -> Bool { widest.lower <= number <= widest.upper }

pub spec fn are_indexes(numbers: [Int]) -> Bool {
  is_rising(numbers) and every number in numbers { is_index(number) }
}

pub spec fn is_in(numbers: [Int], number: Int) -> Bool {
  any each in numbers { each == number }
}

pub spec fn times_in(progressions: [Steps], number: Int) -> Int {
  progressions.count(progression => progression.has(number))
}

pub spec fn splits(progressions: [Steps], numbers: [Int]) -> Bool {
  every n: Number {
    times_in(progressions, n.value) == Int(is_in(numbers, n.value))
  }
}
