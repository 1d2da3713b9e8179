// Splits a set of an array's elements into a few slices, by stacking those of its planes. It's a
// heuristic that takes about linear time, so there may be a way to use fewer.

part proofs/cover_periods, proofs/cover_planes, proofs/cover_slots

import ./gaps { gap, has_cycle }
import ./indexes { are_indexes, is_in, is_index, is_rising, splits, times_in }
import ./progressions { cover_indexes }
import ./section { Steps, all_fit, fills, slice_has, slot_count, slot_indexes }
import ./shape {
  Bounds, array_order, count_elements, element_at, element_count, is_countable, is_element,
  offset_names_its_element,
}

// For each slice of a plane, the last indexes of the planes that have it.
type Stacks = Map<List<Steps>, List<Int>>

pub spec fn fill_exactly(slices: [List<Steps>], shape: [Bounds], offsets: [Size]) -> Bool {
  (every axes in slices { all_fit(shape, axes) }) and every offset in 0..element_count(shape) {
    slices.count(axes => fills(shape, axes, offset)) == Int(any each in offsets { each == offset })
  }
}

// Whether some of the offsets below `size` repeat with this period throughout, at least twice.
spec fn is_pattern(offsets: [Size], period: Int, size: Int) -> Bool {
  2 <= 2 * period <= size and every offset in offsets {
    offset < size
      and (offset < period or is_in(offsets, offset - period))
      and (offset + period >= size or is_in(offsets, offset + period))
  }
}

pub spec fn count_below(offsets: [Size], limit: Int) -> Int {
  offsets.count(offset => offset < limit)
}

// For any period that the offsets have, there are at most two slices for each in the first repeat.
pub spec fn are_few(slice_count: Int, offsets: [Size], size: Int) -> Bool {
  every period in 1..size {
    if is_pattern(offsets, period, size) { slice_count <= 2 * count_below(offsets, period) }
  }
}

// Returns slices that between them have each of the offsets once, and no other element.
pub fn cover(shape: [Bounds], offsets: [Size]) -> List<List<Steps>> {
  proved require is_countable(shape)
  proved require every at, offset in offsets {
    offset < element_count(shape) and every before in 0..at { offsets[before] < offset }
  }

  claim fill_exactly(result, shape, offsets) by { cover_fills_exactly(result, shape, offsets) }
  claim if shape.size == 1 { are_few(result.size, offsets, element_count(shape)) }

  cover_planes(shape, offsets)
}

// The same, but the array may be one plane of the array that the offsets are in.
fn cover_planes(shape: [Bounds], offsets: [Size]) -> List<List<Steps>> {
  proved require is_countable(shape), can_cover(shape, offsets)

  claim never panics except ["deep recursion"]
  claim terminates
  claim is_cover(result, shape, offsets)
  claim if shape.size == 1 { are_few(result.size, offsets, element_count(shape)) }

  if offsets.is_empty() { return [] }
  outer = shape.last() else return [[]]
  inner = shape[..shape.size - 1]
  if inner.is_empty() { return cover_row(outer, offsets) }

  // Each plane is covered alone, and then the planes that have a slice in common share it.
  proof last_index_is_slowest(shape, 0)
  plane_size = count_elements(inner) else panic("a plane is no larger than its array")
  planes = offsets.chunks_by(offset => offset / plane_size)
  proof chunks_are_planes(shape, offsets, plane_size)
  prove are_planes(planes, shape, offsets)
  proof no_plane_is_left(planes, shape, offsets)

  var planes_with = Stacks()
  for at, plane in planes {
    invariant rise_below(planes_with, end_of_planes(planes, shape, at))
    invariant covers_below(planes_with, shape, offsets, end_of_planes(planes, shape, at))

    index = outer.lower + (plane[0] / plane_size) % outer.extent()
    prove index == plane_index(shape, plane[0])
    slices = cover_planes(inner, plane)
    proof slices_differ(slices, inner, plane)
    proof one_more_plane(planes, shape, offsets, at, [])
    add_plane(edit planes_with, slices, index)
    prove every point: Point {
      stacks_with(planes_with.entry_list(), point.indexes) == Int(
        has_element(shape, offsets, point.indexes)
          and point.indexes.last() is some(last)
          and last <= index
      )
    } by {
      one_more_plane(planes, shape, offsets, at, point.indexes)
    }
  }

  stack(planes_with)
}

fn cover_row(bounds: Bounds, offsets: [Size]) -> List<List<Steps>> {
  proved require can_cover([bounds], offsets), not offsets.is_empty()

  claim is_cover(result, [bounds], offsets)
  claim are_few(result.size, offsets, bounds.extent())

  indexes = offsets.map(offset => bounds.lower + offset % bounds.extent())
  progressions = cover_indexes(indexes)

  // A period counts elements, but a cycle counts gaps. If the offsets have a period, then their
  // indexes have a cycle, with a gap for each offset in that period.
  prove every period in 1..bounds.extent() {
    if is_pattern(offsets, period, bounds.extent()) {
      progressions.size <= 2 * count_below(offsets, period)
    }
  } by {
    pattern_has_cycle(offsets, indexes, bounds, period)
  }

  slices = progressions.map(steps => List.filled(1, steps))
  proof one_dimension_is_covered([bounds], offsets, indexes, progressions, slices)
  slices
}

fn add_plane(edit planes_with: Stacks, slices: [List<Steps>], index: Int) {
  proved require is_index(index), rise_below(planes_with, index)
  proved require every at, slice in slices { not slices[..at].has(slice) }

  claim rise_below(planes_with, index + 1)
  claim adds_plane(old planes_with, planes_with, slices, index)

  for at, slice in slices {
    invariant rise_below(planes_with, index + 1)
    invariant every key, indexes in planes_with {
      slices[..at].has(key) or every other in indexes { other < index }
    }

    invariant adds_plane(old planes_with, planes_with, slices[..at], index)

    planes_with.get_or_insert(slice, []).push(index)
  }
}

// Gives each slice a last dimension, which goes through the planes that have it.
fn stack(planes_with: Stacks) -> List<List<Steps>> {
  proved require every _, indexes in planes_with { are_indexes(indexes) }

  claim are_stacks(result, planes_with.entry_list())

  var slices = List<List<Steps>>()
  for slice, indexes in planes_with {
    progressions = cover_indexes(indexes)
    stacked = progressions.map(steps => slice + [steps])
    proof one_more_stack(
      slices,
      planes_with.entry_list()[..planes_with.size - _rest.size() + 1],
      progressions,
      stacked,
    )
    slices.append(stacked)
  }

  slices
}
