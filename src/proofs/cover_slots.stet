// What a cover means for the elements that its slices fill.

part of cover

proof fn cover_fills_exactly(slices: [List<Steps>], shape: [Bounds], offsets: [Size]) {
  require is_cover(slices, shape, offsets)
  require every offset in offsets { offset < element_count(shape) }

  claim fill_exactly(slices, shape, offsets)

  prove every axes in slices { all_fit(shape, axes) } by {
    first = Point { indexes: axes.map(axis => axis.index(0)) }
    last = Point { indexes: axes.map(axis => axis.index(axis.count - 1)) }
    prove slices_with(slices, first.indexes) > 0 and slices_with(slices, last.indexes) > 0
  }

  prove every offset in 0..element_count(shape) {
    slices.count(axes => fills(shape, axes, offset)) == Int(any each in offsets { each == offset })
  } by {
    point = Point { indexes: element_at(shape, offset) }
    prove every axes in slices { fills(shape, axes, offset) == slice_has(axes, point.indexes) } by {
      slice_fills_what_it_has(shape, axes, offset)
    }

    count_same(slices, axes => fills(shape, axes, offset), axes => slice_has(axes, point.indexes))
  }
}

proof fn slice_fills_what_it_has(shape: [Bounds], axes: [Steps], offset: Int) {
  require all_fit(shape, axes), 0 <= offset < element_count(shape)

  spec indexes = element_at(shape, offset)
  claim fills(shape, axes, offset) == slice_has(axes, indexes)

  prove every slot in 0..slot_count(axes) {
    if array_order(shape, slot_indexes(axes, slot)) == offset { slice_has(axes, indexes) }
  } by {
    slot_is_in_slice(shape, axes, slot)
    offset_names_its_element(shape, slot_indexes(axes, slot))
  }

  if slice_has(axes, indexes) { prove slot_indexes(axes, slot_of(axes, indexes)) == indexes }
}

proof fn slot_is_in_slice(shape: [Bounds], axes: [Steps], slot: Int) {
  require all_fit(shape, axes), slot >= 0

  claim slice_has(axes, slot_indexes(axes, slot)) and is_element(shape, slot_indexes(axes, slot))

  if axes.first() is some(axis) { slot_is_in_slice(shape[1..], axes[1..], slot / axis.count) }
}

spec fn slot_of(axes: [Steps], indexes: [Int]) -> Int {
  require slice_has(axes, indexes)

  claim 0 <= result < slot_count(axes) and slot_indexes(axes, result) == indexes

  axis = axes.first() else return 0
  (indexes[0] - axis.first) / axis.stride + axis.count * slot_of(axes[1..], indexes[1..])
}
