// A set of one dimension's indexes, for a search that looks up each of them many times.

import bitset { BitSet }
import ./shape { Bounds }

// A bit is much quicker to look up than a hash, but a few indexes that are far apart would need a
// bit for each one between them. Bit 0 is for the lower bound.
pub type IndexSet = dense(Bounds, BitSet) | sparse(Set<Int>)

// A Set takes about this much memory for each index.
const most_bits_per_index = 256

// The lowest index comes first, and the highest last.
pub fn IndexSet.of(indexes: [Int]) -> IndexSet {
  proved require every index in indexes {
    i32.min_value() <= indexes[0] <= index <= indexes[indexes.size - 1] <= i32.max_value()
  }

  claim every n: Int { result.has(n) == indexes.has(n) }
  claim never panics

  lowest = indexes.first() else return :sparse(Set())
  bounds = Bounds { lower: i32(lowest), upper: i32(indexes[indexes.size - 1]) }
  if bounds.extent() / most_bits_per_index > indexes.size { return :sparse(Set.of(indexes)) }

  var bits = BitSet.new()
  for index in indexes { bits.add(index - lowest) }
  :dense(bounds, bits)
}

pub fn IndexSet.has(self, index: Int) -> Bool {
  match self {
    :dense(bounds, bits) => bounds.has(index) and bits.has(index - bounds.lower)
    :sparse(indexes) => indexes.has(index)
  }
}

pub fn IndexSet.remove(edit self, index: Int) {
  claim every n: Int { @has(n) == ((old self).has(n) and n != index) }
  claim never panics

  match edit self {
    :dense(bounds, bits) => if bounds.has(index) { bits.remove(index - bounds.lower) }
    :sparse(indexes) => _ = indexes.swap_remove(index)
  }
}
