// Splits a set of an array's elements into a few slices. It's a heuristic that takes about linear
// time, so there may be a way to use fewer.

part proofs/cover_cycles, proofs/cover_indexes, proofs/cover_planes, proofs/cover_slots

import ./index_set { IndexSet }
import ./gaps { find_cycle, gap, has_cycle }
import ./section { Steps, all_fit, fills, slice_has, slot_count, slot_indexes }
import ./shape {
  Bounds, array_order, count_elements, element_at, element_count, is_countable, is_element,
  offset_names_its_element,
}

// For each slice of a plane, the last indexes of the planes that have it.
type Stacks = Map<List<Steps>, List<Int>>

pub spec fn fill_exactly(slices: [List<Steps>], shape: [Bounds], offsets: [Size]) -> Bool {
  (every axes in slices { all_fit(shape, axes) }) and every offset in 0..element_count(shape) {
    slices.count(axes => fills(shape, axes, offset)) == Int(any each in offsets { each == offset })
  }
}

// Whether some of the offsets below `size` repeat with this period throughout, at least twice.
spec fn is_pattern(offsets: [Size], period: Int, size: Int) -> Bool {
  2 <= 2 * period <= size and every offset in offsets {
    offset < size
      and (offset < period or is_in(offsets, offset - period))
      and (offset + period >= size or is_in(offsets, offset + period))
  }
}

pub spec fn count_below(offsets: [Size], limit: Int) -> Int {
  offsets.count(offset => offset < limit)
}

// For any period that the offsets have, there are at most two slices for each in the first repeat.
pub spec fn are_few(slice_count: Int, offsets: [Size], size: Int) -> Bool {
  every period in 1..size {
    if is_pattern(offsets, period, size) { slice_count <= 2 * count_below(offsets, period) }
  }
}

// Returns slices that between them have each of the offsets once, and no other element.
pub fn cover(shape: [Bounds], offsets: [Size]) -> List<List<Steps>> {
  proved require is_countable(shape)
  proved require every at, offset in offsets {
    offset < element_count(shape) and every before in 0..at { offsets[before] < offset }
  }

  claim fill_exactly(result, shape, offsets) by { cover_fills_exactly(result, shape, offsets) }
  claim if shape.size == 1 { are_few(result.size, offsets, element_count(shape)) }

  cover_planes(shape, offsets)
}

// The same, but the array may be one plane of the array that the offsets are in.
fn cover_planes(shape: [Bounds], offsets: [Size]) -> List<List<Steps>> {
  proved require is_countable(shape), can_cover(shape, offsets)

  claim never panics except ["deep recursion"]
  claim terminates
  claim is_cover(result, shape, offsets)
  claim if shape.size == 1 { are_few(result.size, offsets, element_count(shape)) }

  if offsets.is_empty() { return [] }
  outer = shape.last() else return [[]]
  inner = shape[..shape.size - 1]
  if inner.is_empty() { return cover_row(outer, offsets) }

  // Each plane is covered alone, and then the planes that have a slice in common share it.
  proof last_index_is_slowest(shape, 0)
  plane_size = count_elements(inner) else panic("a plane is no larger than its array")
  planes = offsets.chunks_by(offset => offset / plane_size)
  proof chunks_are_planes(shape, offsets, plane_size)
  prove are_planes(planes, shape, offsets)
  proof no_plane_is_left(planes, shape, offsets)

  var planes_with = Stacks()
  for at, plane in planes {
    invariant rise_below(planes_with, end_of_planes(planes, shape, at))
    invariant covers_below(planes_with, shape, offsets, end_of_planes(planes, shape, at))

    index = outer.lower + (plane[0] / plane_size) % outer.extent()
    prove index == plane_index(shape, plane[0])
    slices = cover_planes(inner, plane)
    proof slices_differ(slices, inner, plane)
    proof one_more_plane(planes, shape, offsets, at, [])
    add_plane(edit planes_with, slices, index)
    prove every point: Point {
      stacks_with(planes_with.entry_list(), point.indexes) == Int(
        has_element(shape, offsets, point.indexes)
          and point.indexes.last() is some(last)
          and last <= index
      )
    } by {
      one_more_plane(planes, shape, offsets, at, point.indexes)
    }
  }

  stack(planes_with)
}

fn cover_row(bounds: Bounds, offsets: [Size]) -> List<List<Steps>> {
  proved require can_cover([bounds], offsets), not offsets.is_empty()

  claim is_cover(result, [bounds], offsets)
  claim are_few(result.size, offsets, bounds.extent())

  indexes = offsets.map(offset => bounds.lower + offset % bounds.extent())
  progressions = cover_indexes(indexes)

  // A period counts elements, but a cycle counts gaps. If the offsets have a period, then their
  // indexes have a cycle, with a gap for each offset in that period.
  prove every period in 1..bounds.extent() {
    if is_pattern(offsets, period, bounds.extent()) {
      progressions.size <= 2 * count_below(offsets, period)
    }
  } by {
    pattern_has_cycle(offsets, indexes, bounds, period)
  }

  slices = progressions.map(steps => List.filled(1, steps))
  proof one_dimension_is_covered([bounds], offsets, indexes, progressions, slices)
  slices
}

fn add_plane(edit planes_with: Stacks, slices: [List<Steps>], index: Int) {
  proved require is_index(index), rise_below(planes_with, index)
  proved require every at, slice in slices { not slices[..at].has(slice) }

  claim rise_below(planes_with, index + 1)
  claim adds_plane(old planes_with, planes_with, slices, index)

  for at, slice in slices {
    invariant rise_below(planes_with, index + 1)
    invariant every key, indexes in planes_with {
      slices[..at].has(key) or every other in indexes { other < index }
    }

    invariant adds_plane(old planes_with, planes_with, slices[..at], index)

    planes_with.get_or_insert(slice, []).push(index)
  }
}

// Gives each slice a last dimension, which goes through the planes that have it.
fn stack(planes_with: Stacks) -> List<List<Steps>> {
  proved require every _, indexes in planes_with { are_indexes(indexes) }

  claim are_stacks(result, planes_with.entry_list())

  var slices = List<List<Steps>>()
  for slice, indexes in planes_with {
    progressions = cover_indexes(indexes)
    stacked = progressions.map(steps => slice + [steps])
    proof one_more_stack(
      slices,
      planes_with.entry_list()[..planes_with.size - _rest.size() + 1],
      progressions,
      stacked,
    )
    slices.append(stacked)
  }

  slices
}

// Splits rising indexes into progressions, each of which is a `Steps` of evenly spaced ones.
fn cover_indexes(indexes: [Int]) -> List<Steps> {
  proved require are_indexes(indexes)

  claim splits(result, indexes)
  claim every cycle in 1..indexes.size {
    if has_cycle(indexes, cycle) { result.size <= 2 * cycle }
  }

  claim never panics

  // The search can be misled by a stride that lines up by chance, and then it shreds a pattern. But
  // it keeps neighbors together, which often share a repeat count, so it's only overruled if that
  // saves more than half of its progressions.
  progressions = cover_blocks(indexes)
  cycle = find_cycle(indexes, most: (progressions.size - 1) / 2) else return progressions
  cover_cycles(indexes, cycle)
}

// Gives each index of the first cycle a progression, which goes through all the others.
fn cover_cycles(indexes: [Int], cycle: Size) -> List<Steps> {
  proved require are_indexes(indexes), has_cycle(indexes, cycle)

  claim splits(result, indexes) and result.size == cycle
  claim never panics

  stride = indexes[cycle] - indexes[0]
  progressions = List.filled_by(cycle, at => {
    Steps { first: indexes[at], stride, count: (indexes.size - at).ceil_div(cycle) }
  })

  prove every n: Number {
    times_in(progressions, n.value) == Int(is_in(indexes, n.value))
  } by {
    cycles_are_split(progressions, indexes, cycle, n.value)
  }

  progressions
}

// A later stride cuts an assignment into many blocks of one length, as in 2, 3, 5, 6, 8, 9, and
// it's shorter to go across those, with 2:8:3 and 3:9:3.
fn cover_blocks(indexes: [Int]) -> List<Steps> {
  proved require are_indexes(indexes)

  claim splits(result, indexes)
  claim never panics

  starts_by_length = block_starts(indexes)
  var progressions = List<Steps>()
  spec var done = 0
  for length, starts in starts_by_length {
    invariant every n: Number {
      times_in(progressions, n.value)
        == in_all_blocks(starts_by_length.entry_list()[..done], n.value)
    }

    add_blocks(edit progressions, starts, length)
    spec done += 1
  }

  progressions
}

fn add_blocks(edit progressions: List<Steps>, starts: [Int], length: Int) {
  proved require are_indexes(starts)

  claim never panics
  claim every n: Number {
    times_in(progressions, n.value)
      == times_in(old progressions, n.value) + in_blocks(starts, length, n.value)
  }

  spaced = evenly_spaced(starts)
  for at, blocks in spaced {
    invariant every n: Number {
      times_in(progressions, n.value)
        == times_in(old progressions, n.value) + in_spaced_blocks(spaced[..at], length, n.value)
    }

    add_spaced_blocks(edit progressions, blocks, length)
  }

  prove every n: Number {
    in_spaced_blocks(spaced, length, n.value) == in_blocks(starts, length, n.value)
  } by {
    spacing_keeps_blocks(spaced, starts, length, n.value)
  }
}

fn add_spaced_blocks(edit progressions: List<Steps>, blocks: Steps, length: Int) {
  proved require blocks.fit(widest)

  claim never panics
  claim adds_grid(old progressions, progressions, blocks, blocks.count, length)

  if blocks.count > length {
    for shift in 0..length {
      invariant adds_grid(old progressions, progressions, blocks, blocks.count, shift)

      across = Steps { ..blocks, first: blocks.first + shift }
      prove every block in 0..blocks.count { across.index(block) == blocks.index(block) + shift }
      progressions.push(across)
    }
  } else {
    for block in 0..blocks.count {
      // It's the same grid as above, but it grows by a block at a time.
      invariant adds_grid(old progressions, progressions, blocks, block, length)

      along = Steps { first: blocks.at(block), stride: 1, count: length }
      proof block_adds_to_grid(old progressions, progressions, along, blocks, block)
      progressions.push(along)
    }
  }
}

// Returns where the blocks of consecutive indexes start, for each length of block.
fn block_starts(indexes: [Int]) -> Map<Int, List<Int>> {
  proved require are_indexes(indexes)

  claim are_blocks_of(result, indexes)

  var starts = Map<Int, List<Int>>(), length = 0
  for at, index in indexes {
    invariant 0 <= length <= at and (length == 0 or at < indexes.size)
    invariant every open in at - length..at { indexes[open] == indexes[at] - (at - open) }
    invariant are_blocks_of(starts, indexes[..at - length])

    length += 1
    if indexes.get(at + 1) == index + 1 { continue }

    start = index - length + 1
    proof block_ends(starts, indexes[..at + 1], length)
    starts.get_or_insert(length, []).push(start)
    length = 0
  }

  starts
}

// The strides to this many of the next numbers are always tried.
const near_strides = 16

// A farther stride has to give a progression of this size. A smaller one may line up by chance, and
// taking it would break up the long progressions that it crosses.
const least_far_count = 16

// Trying every stride for every progression would take quadratic time. A pattern that repeats needs
// few progressions but far strides, so the search starts wide, and narrows as the progressions pile
// up. This limits the strides that it tries, and also its steps along them, since each may go a
// long way before it misses.
fn far_effort(number_count: Size, progression_count: Size) -> Int {
  4 * number_count / (progression_count + 1)
}

// Splits rising numbers into progressions, always taking a long one from the lowest number
// left.
fn evenly_spaced(numbers: [Int]) -> List<Steps> {
  proved require are_indexes(numbers)

  claim splits(result, numbers) and every progression in result { progression.fit(widest) }
  claim never panics

  var left = IndexSet.of(numbers), progressions = List<Steps>()
  for at, first in numbers {
    invariant every done in numbers[..at] { not left.has(done) }
    invariant every n: Number {
      times_in(progressions, n.value) + Int(is_left(left, n.value)) == Int(is_in(numbers, n.value))
    }

    if not left.has(first) { continue }

    later = numbers[at + 1..]
    near = longest_from(first, later.first_items(near_strides), left)
    takes_the_rest = near.count > later.size
    effort = if takes_the_rest { 0 } else { far_effort(numbers.size, progressions.size) }
    far = longest_from(first, later[..min(effort, later.size)], left, most_steps: effort)
    longest = if far.count >= max(near.count, least_far_count) { far } else { near }
    prove longest.index(0) == first
    remove_all(edit left, longest)
    progressions.push(longest)
  }

  progressions
}

// Follows the stride to each of `seconds` in turn, but starts on no more after `most_steps` in all.
fn longest_from(
  first: Int,
  seconds: [Int],
  left: IndexSet,
  most_steps: Int = Int.max_value(),
) -> Steps {
  proved require left.has(first), every n: Int { is_index(n) or not left.has(n) }
  proved require every second in seconds { is_index(second) and first < second }

  claim never panics
  claim terminates
  claim result.first == first and are_left(left, result)

  var longest = Steps { first, stride: 1, count: 1 }, steps_left = most_steps
  for second in seconds {
    stride = second - first

    // A longer progression would need this number, and that one lookup rules out most strides.
    needed = i32.of(i128(first) + i128(longest.count) * i128(stride)) else continue
    if not left.has(Int(needed)) { continue }

    var count = 1
    while left.has(first + count * stride) {
      decreases i32.max_value() - (first + count * stride)
      invariant count >= 1 and is_index(first + (count - 1) * stride)

      count += 1
    }

    if count > longest.count { longest = Steps { first, stride, count } }
    if count > steps_left { break }
    steps_left -= count
  }

  longest
}

fn remove_all(edit left: IndexSet, steps: Steps) {
  proved require steps.fit(widest)

  claim never panics
  claim every n: Int { left.has(n) == ((old left).has(n) and not steps.has(n)) }

  for step in 0..steps.count { left.remove(steps.at(step)) }
}
