// Splits a set of an array's elements into a few slices. It's a heuristic that takes about linear
// time, so there may be a way to use fewer.

import ./section { Steps }
import ./shape { Bounds, count_elements }

// Returns slices that between them have each of the offsets once, and no other element. The offsets
// are in rising order.
pub fn cover(shape: [Bounds], offsets: [Size]) -> List<List<Steps>> {
  if offsets.is_empty() { return [] }
  outer = shape.last() else return [[]]
  inner = shape[..shape.size - 1]
  if inner.is_empty() {
    indexes = offsets.map(offset => outer.lower + offset % outer.extent())
    return cover_indexes(indexes).map(steps => List.filled(1, steps))
  }

  // Each plane is covered alone, and then the planes that have a slice in common share it.
  plane_size = count_elements(inner) else panic("a plane is no larger than its array")
  var planes_with = Map<List<Steps>, List<Int>>()
  for plane in offsets.chunks_by(offset => offset / plane_size) {
    index = outer.lower + (plane[0] / plane_size) % outer.extent()
    for slice in cover(inner, plane) { planes_with.get_or_insert(slice, []).push(index) }
  }

  var slices = List<List<Steps>>()
  for slice, indexes in planes_with {
    for steps in cover_indexes(indexes) { slices.push(slice + [steps]) }
  }

  slices
}

// Covers rising indexes in one dimension. A later stride cuts an assignment into many blocks of one
// length, as in 2, 3, 5, 6, 8, 9, and it's shorter to go across those, with 2:8:3 and 3:9:3.
fn cover_indexes(indexes: [Int]) -> List<Steps> {
  var pieces = List<Steps>()
  for length, starts in block_starts(indexes) {
    for blocks in evenly_spaced(starts) {
      if blocks.count > length {
        for shift in 0..length { pieces.push(Steps { ..blocks, first: blocks.first + shift }) }
      } else {
        for block in 0..blocks.count {
          pieces.push(Steps { first: blocks.at(block), stride: 1, count: length })
        }
      }
    }
  }

  pieces
}

// Returns where the blocks of consecutive indexes start, for each length of block.
fn block_starts(indexes: [Int]) -> Map<Int, List<Int>> {
  var starts = Map<Int, List<Int>>(), length = 0
  for at, index in indexes {
    length += 1
    if indexes.get(at + 1) == index + 1 { continue }
    starts.get_or_insert(length, []).push(index - length + 1)
    length = 0
  }

  starts
}

// Trying every stride would take quadratic time. A pattern with more blocks than this in each of
// its periods is still covered, but by more slices.
const strides_to_try = 16

// Splits rising numbers into evenly spaced sets, always taking the longest from the lowest one
// left.
fn evenly_spaced(numbers: [Int]) -> List<Steps> {
  var left = Set.of(numbers), sets = List<Steps>()
  for at, first in numbers {
    if not left.has(first) { continue }

    var longest = Steps { first, stride: 1, count: 1 }
    for second in numbers[at + 1..].first_items(strides_to_try) {
      stride = second - first
      var count = 1
      while left.has(first + count * stride) { count += 1 }
      if count > longest.count { longest = Steps { first, stride, count } }
    }

    for step in 0..longest.count { _ = left.swap_remove(longest.at(step)) }
    sets.push(longest)
  }

  sets
}
