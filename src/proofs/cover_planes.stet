// Why slices that are stacked from each plane's have each element once.

part of cover

// Any list of indexes.
spec data Point { indexes: List<Int> }

spec fn slices_with(slices: [List<Steps>], indexes: [Int]) -> Int {
  slices.count(axes => slice_has(axes, indexes))
}

spec fn has_element(shape: [Bounds], offsets: [Size], indexes: [Int]) -> Bool {
  any offset in offsets { element_at(shape, offset) == indexes }
}

spec fn is_cover(slices: [List<Steps>], shape: [Bounds], offsets: [Size]) -> Bool {
  every point: Point {
    slices_with(slices, point.indexes) == Int(has_element(shape, offsets, point.indexes))
  }
}

// The offsets rise, and are in one array of this shape, which may be a plane of a larger one.
spec fn can_cover(shape: [Bounds], offsets: [Size]) -> Bool {
  size = element_count(shape)
  (every offset in offsets { size > 0 and offset / size == offsets[0] / size })
    and every b in 0..offsets.size {
      every a in 0..b { offsets[a] < offsets[b] }
    }
}

// An element's last index.
spec fn plane_index(shape: [Bounds], offset: Int) -> Int {
  opaque

  outer = shape.last() else return 0
  outer.lower + (offset / max(element_count(shape[..shape.size - 1]), 1)) % max(outer.extent(), 1)
}

// How many slices have an element, if each is repeated in the planes that are listed for it.
spec fn stacks_with(entries: [MapEntry<List<Steps>, List<Int>>], indexes: [Int]) -> Int {
  index = indexes.last() else return 0
  entries.count(
    entry => slice_has(entry.key, indexes[..indexes.size - 1]) and is_in(entry.value, index)
  )
}

// The same, if they're all in one plane.
spec fn plane_with(slices: [List<Steps>], index: Int, indexes: [Int]) -> Int {
  if indexes.last() == index { slices_with(slices, indexes[..indexes.size - 1]) } else { 0 }
}

spec fn adds_plane(before: Stacks, after: Stacks, slices: [List<Steps>], index: Int) -> Bool {
  every point: Point {
    stacks_with(after.entry_list(), point.indexes)
      == stacks_with(before.entry_list(), point.indexes) + plane_with(slices, index, point.indexes)
  }
}

spec fn are_stacks(slices: [List<Steps>], entries: [MapEntry<List<Steps>, List<Int>>]) -> Bool {
  every point: Point {
    slices_with(slices, point.indexes) == stacks_with(entries, point.indexes)
  }
}

spec fn rise_below(planes_with: Stacks, end: Int) -> Bool {
  every _, indexes in planes_with {
    are_indexes(indexes) and every index in indexes { index < end }
  }
}

// The stacks have each element whose last index is below `end` once, and no other.
spec fn covers_below(planes_with: Stacks, shape: [Bounds], offsets: [Size], end: Int) -> Bool {
  every point: Point {
    stacks_with(planes_with.entry_list(), point.indexes) == Int(
      has_element(shape, offsets, point.indexes)
        and point.indexes.last() is some(index)
        and index < end
    )
  }
}

// Each plane has the offsets with one last index, and those indexes rise.
spec fn are_planes(planes: [List<Size>], shape: [Bounds], offsets: [Size]) -> Bool {
  not shape.is_empty()
    and (every plane in planes {
      not plane.is_empty() and can_cover(shape[..shape.size - 1], plane) and every offset in plane {
        offsets.has(offset) and plane_index(shape, offset) == plane_index(shape, plane[0])
      }
    })
    and (every offset in offsets {
      any plane in planes { plane.has(offset) }
    })
    and every b in 0..planes.size {
      every a in 0..b {
        plane_index(shape, planes[a][0]) < plane_index(shape, planes[b][0])
      }
    }
}

proof fn last_index_is_slowest(shape: [Bounds], offset: Int) {
  require not shape.is_empty(), element_count(shape) > 0, offset >= 0

  spec inner = shape[..shape.size - 1]
  claim element_count(shape) == element_count(inner) * shape[shape.size - 1].extent()
  claim element_at(shape, offset) == element_at(inner, offset) + [plane_index(shape, offset)]

  if shape.size > 1 {
    last_index_is_slowest(shape[1..], offset / shape[0].extent())
    dividing_twice(offset, shape[0].extent(), element_count(inner[1..]))
  }
}

proof fn dividing_twice(number: Int, a: Int, b: Int) {
  require number >= 0, a > 0, b > 0

  claim number / a / b == number / (a * b)
}

proof fn plane_indexes_rise(shape: [Bounds], a: Int, b: Int) {
  require not shape.is_empty(), element_count(shape) > 0, 0 <= a <= b
  require a / element_count(shape) == b / element_count(shape)

  spec plane_size = element_count(shape[..shape.size - 1])
  claim plane_size > 0
    and plane_index(shape, a) <= plane_index(shape, b)
    and (plane_index(shape, a) == plane_index(shape, b)) == (a / plane_size == b / plane_size)

  last_index_is_slowest(shape, a)
  dividing_twice(a, plane_size, shape[shape.size - 1].extent())
  dividing_twice(b, plane_size, shape[shape.size - 1].extent())
}

proof fn chunks_are_planes(shape: [Bounds], offsets: [Size], plane_size: Int) {
  decreases offsets.size
  require not shape.is_empty(), can_cover(shape, offsets)
  require plane_size == element_count(shape[..shape.size - 1]), plane_size > 0

  claim are_planes(offsets.chunks_by(offset => offset / plane_size), shape, offsets)

  if offsets.is_empty() { return }
  planes = offsets.chunks_by(offset => offset / plane_size)
  end = planes[0].size
  chunks_are_planes(shape, offsets[end..], plane_size)
  prove planes == [offsets[..end]] + offsets[end..].chunks_by(offset => offset / plane_size)
  prove every at in 0..end { offsets[at] / plane_size == offsets[0] / plane_size }
  prove end == offsets.size or offsets[end] / plane_size != offsets[0] / plane_size
  prove every at in 0..end {
    plane_index(shape, offsets[at]) == plane_index(shape, offsets[0])
  } by {
    plane_indexes_rise(shape, offsets[0], offsets[at])
  }

  prove every at in end..offsets.size {
    plane_index(shape, offsets[at]) > plane_index(shape, offsets[0])
  } by {
    plane_indexes_rise(shape, offsets[0], offsets[end])
    plane_indexes_rise(shape, offsets[end], offsets[at])
  }
}

// The last index that comes just after those of the first `count` planes.
spec fn end_of_planes(planes: [List<Size>], shape: [Bounds], count: Int) -> Int {
  if planes.get(count - 1) is some(plane) and plane.first() is some(offset) {
    return plane_index(shape, offset) + 1
  }

  i32.min_value()
}

proof fn one_more_plane(
  planes: [List<Size>],
  shape: [Bounds],
  offsets: [Size],
  at: Int,
  indexes: [Int],
) {
  require are_planes(planes, shape, offsets), element_count(shape) > 0, 0 <= at < planes.size

  spec index = plane_index(shape, planes[at][0])
  claim end_of_planes(planes, shape, at) <= index
  claim if indexes.last() is some(last) {
    (has_element(shape, offsets, indexes) and end_of_planes(planes, shape, at) <= last <= index)
      == (last == index
        and has_element(shape[..shape.size - 1], planes[at], indexes[..indexes.size - 1]))
  }

  prove every offset in offsets {
    element_at(shape, offset)
      == element_at(shape[..shape.size - 1], offset) + [plane_index(shape, offset)]
  } by {
    last_index_is_slowest(shape, offset)
  }
}

proof fn no_plane_is_left(planes: [List<Size>], shape: [Bounds], offsets: [Size]) {
  require are_planes(planes, shape, offsets), element_count(shape) > 0

  claim every offset in offsets {
    element_at(shape, offset).last() is some(index)
      and i32.min_value() <= index < end_of_planes(planes, shape, planes.size)
  } by {
    last_index_is_slowest(shape, offset)
  }
}

// A slice that was there twice would have its first element twice.
proof fn slices_differ(slices: [List<Steps>], shape: [Bounds], offsets: [Size]) {
  require is_cover(slices, shape, offsets)

  claim every at, axes in slices { not slices[..at].has(axes) } by {
    corner = Point { indexes: axes.map(axis => axis.index(0)) }
    prove slice_has(axes, corner.indexes)
    prove slices_with(slices, corner.indexes) <= 1
    prove slices_with(slices[..at], corner.indexes) == 0
  }
}

proof fn one_dimension_is_covered(
  shape: [Bounds],
  offsets: [Size],
  indexes: [Int],
  progressions: [Steps],
  slices: [List<Steps>],
) {
  require indexes.size == offsets.size,
    every at, offset in offsets { element_at(shape, offset) == [indexes[at]] }
  require splits(progressions, indexes)
  require slices.size == progressions.size,
    every at, progression in progressions { slices[at] == [progression] }

  claim is_cover(slices, shape, offsets)

  prove every point: Point {
    slices_with(slices, point.indexes) == Int(has_element(shape, offsets, point.indexes))
  } by {
    stacking_counts([], progressions, slices, point.indexes)
  }
}

proof fn stacking_counts(
  slice: [Steps],
  progressions: [Steps],
  stacked: [List<Steps>],
  indexes: [Int],
) {
  require stacked.size == progressions.size,
    every at, progression in progressions { stacked[at] == slice + [progression] }

  claim slices_with(stacked, indexes) == stack_with(slice, progressions, indexes)

  if progressions.last() is some(progression) {
    stacking_counts(
      slice,
      progressions[..progressions.size - 1],
      stacked[..progressions.size - 1],
      indexes,
    )
  }
}

spec fn stack_with(slice: [Steps], progressions: [Steps], indexes: [Int]) -> Int {
  index = indexes.last() else return 0
  if slice_has(slice, indexes[..indexes.size - 1]) { times_in(progressions, index) } else { 0 }
}

proof fn one_more_stack(
  slices: [List<Steps>],
  entries: [MapEntry<List<Steps>, List<Int>>],
  progressions: [Steps],
  stacked: [List<Steps>],
) {
  require not entries.is_empty()

  spec entry = entries[entries.size - 1]

  require are_stacks(slices, entries[..entries.size - 1]), splits(progressions, entry.value)
  require stacked.size == progressions.size,
    every at, progression in progressions { stacked[at] == entry.key + [progression] }

  claim are_stacks(slices + stacked, entries)

  prove every point: Point {
    slices_with(slices + stacked, point.indexes) == stacks_with(entries, point.indexes)
  } by {
    stacking_counts(entry.key, progressions, stacked, point.indexes)
  }
}
