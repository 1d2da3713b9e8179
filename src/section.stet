// Works out which elements a name and its subscripts stand for, and the order that they fill in.

import ./shape { Bounds, array_order, count_elements, element_count, is_countable }

// `from:to:stride`. An end that's left out is the dimension's own bound.
pub data Triplet { from: Int?, to: Int?, stride: Int = 1 }
pub type Subscript = index(Int) | triplet(Triplet)

pub type BadSubscript = out_of_bounds | zero_stride | empty_slice

// Evenly spaced indexes in one dimension.
pub data Steps { first: Int, stride: Int, count: Int } where stride != 0 and count >= 1

pub fn Steps.at(self, step: Int) -> Int { @first + step * @stride }

// The same for claims, in exact arithmetic.
pub spec fn Steps.index(self, step: Int) -> Int { @first + step * @stride }

pub spec fn Steps.has(self, index: Int) -> Bool {
  any step in 0..@count { @index(step) == index }
}

pub spec fn Steps.fit(self, bounds: Bounds) -> Bool {
  bounds.lower <= @first <= bounds.upper and bounds.lower <= @index(@count - 1) <= bounds.upper
}

// A plain index selects what `index:index` does.
pub spec fn Subscript.start(self, bounds: Bounds) -> Int {
  match self {
    :index(index) => index
    :triplet(triplet) => triplet.from else Int(bounds.lower)
  }
}

spec fn Subscript.end(self, bounds: Bounds) -> Int {
  match self {
    :index(index) => index
    :triplet(triplet) => triplet.to else Int(bounds.upper)
  }
}

spec fn Subscript.stride(self) -> Int {
  if self is :triplet(triplet) { triplet.stride } else { 1 }
}

// How many indexes it selects, by Fortran's rule for the passes of a DO loop.
spec fn Subscript.count(self, bounds: Bounds) -> Int {
  if @stride() == 0 { return 0 }
  max((@end(bounds) - @start(bounds) + @stride()) / @stride(), 0)
}

pub spec fn Subscript.selects(self, bounds: Bounds, steps: Steps) -> Bool {
  steps.first == @start(bounds) and steps.stride == @stride() and steps.count == @count(bounds)
}

pub spec fn Subscript.fault(self, bounds: Bounds) -> BadSubscript? {
  if @stride() == 0 { return :zero_stride }
  if @count(bounds) == 0 { return :empty_slice }

  first = @start(bounds)
  last = first + (@count(bounds) - 1) * @stride()
  if min(first, last) < bounds.lower or max(first, last) > bounds.upper { return :out_of_bounds }
  none
}

// Returns the indexes that a triplet selects. As in Fortran, its end may lie outside the bounds, as
// long as the stride steps over everything out there.
fn Triplet.steps(self, bounds: Bounds) -> Steps fails BadSubscript {
  spec start = @from else Int(bounds.lower)
  spec end = @to else Int(bounds.upper)

  claim if succeeds {
    result.first == start and result.stride == @stride and result.fit(bounds)
  }

  claim if succeeds and @stride > 0 {
    result.index(result.count - 1) <= end < result.index(result.count)
  }

  claim if succeeds and @stride < 0 {
    result.index(result.count) < end <= result.index(result.count - 1)
  }

  claim if bounds.has(start) and bounds.has(end) {
    succeeds == ((@stride > 0 and start <= end) or (@stride < 0 and end <= start))
  }

  first = @from else Int(bounds.lower)
  limit = @to else Int(bounds.upper)
  if @stride == 0 { fail :zero_stride }
  if (@stride > 0 and limit < first) or (@stride < 0 and first < limit) { fail :empty_slice }

  // The text may give any Int for each part, so their differences need more bits.
  jumps = (i128(limit) - i128(first)) / i128(@stride)
  last = Int(i128(first) + jumps * i128(@stride))
  if not bounds.has(first) or not bounds.has(last) { fail :out_of_bounds }
  Steps { first, stride: @stride, count: Int(jumps) + 1 }
}

pub fn Subscript.steps(self, bounds: Bounds) -> Steps fails BadSubscript {
  claim if succeeds { result.fit(bounds) and @selects(bounds, result) }
  claim succeeds == (@fault(bounds) is none)
  claim if fails reason { @fault(bounds) == reason }

  match self {
    :index(index) => Triplet { from: index, to: index }.steps(bounds)
    :triplet(triplet) => triplet.steps(bounds)
  }
}

// The elements that an assignment may set. Its values go into the section's slots, which are
// numbered from 0.
pub type Section {
  pub readonly shape: List<Bounds>,
  pub readonly size: Size,
  pub readonly layout: Layout,
}
  claim is_countable(@shape)
  claim match @layout {
    :onward(start) => start + @size == element_count(@shape)
    :slice(axes) => all_fit(@shape, axes) and @size == slot_count(axes)
  }

pub type Layout = onward(Size) | slice(List<Steps>)

// The elements from an offset to the end of the array.
pub fn Section.onward(shape: [Bounds], start: Size) -> Section {
  claim result.shape == shape and result.size == element_count(shape) - start
  claim every slot in 0..result.size { result.element(slot) == start + slot }

  count = count_elements(shape) else panic("an array that can't be counted is never declared")
  Section { shape, size: count - start, layout: :onward(start) }
}

// Every combination of the indexes in `axes`, which has an item for each dimension.
pub fn Section.slice(shape: [Bounds], axes: [Steps]) -> Section {
  proved require is_countable(shape), all_fit(shape, axes)

  claim result.shape == shape and result.size == slot_count(axes)
  claim every slot in 0..result.size {
    result.element(slot) == array_order(shape, slot_indexes(axes, slot))
  }

  proof slice_is_no_larger(shape, axes)
  Section { shape, size: count_slots(axes), layout: :slice(axes) }
}

// The offset of the element that a slot stands for.
pub spec fn Section.element(self, slot: Int) -> Int {
  match @layout {
    :onward(start) => start + slot
    :slice(axes) => array_order(@shape, slot_indexes(axes, slot))
  }
}

pub fn Section.offset(self, slot: Size) -> Size {
  claim result == @element(slot)

  match @layout {
    :onward(start) => start + slot
    :slice(axes) => slice_offset(@shape, axes, slot)
  }
}

pub spec fn all_fit(shape: [Bounds], axes: [Steps]) -> Bool {
  axes.size == shape.size and every at in 0..axes.size { axes[at].fit(shape[at]) }
}

pub spec fn slice_has(axes: [Steps], indexes: [Int]) -> Bool {
  indexes.size == axes.size and every at, axis in axes { axis.has(indexes[at]) }
}

pub spec fn slot_count(axes: [Steps]) -> Int {
  claim result >= 1

  if axes.is_empty() { 1 } else { axes[0].count * slot_count(axes[1..]) }
}

// A slice counts like an odometer whose first wheel turns fastest.
pub spec fn slot_indexes(axes: [Steps], slot: Int) -> [Int] {
  claim result.size == axes.size

  if axes.is_empty() { return [] }
  [axes[0].index(slot % axes[0].count)] + slot_indexes(axes[1..], slot / axes[0].count)
}

// Whether an element is in one of a slice's slots.
pub spec fn fills(shape: [Bounds], axes: [Steps], offset: Int) -> Bool {
  any slot in 0..slot_count(axes) { array_order(shape, slot_indexes(axes, slot)) == offset }
}

pub fn count_slots(axes: [Steps]) -> Size {
  proved require slot_count(axes) <= 1 << 56

  claim result == slot_count(axes)
  claim never panics except ["deep recursion"]

  if axes.is_empty() { 1 } else { axes[0].count * count_slots(axes[1..]) }
}

pub fn slice_offset(shape: [Bounds], axes: [Steps], slot: Size) -> Size {
  require axes.size == shape.size
  proved require is_countable(shape), all_fit(shape, axes)

  claim result == array_order(shape, slot_indexes(axes, slot))
  claim never panics except ["deep recursion"]

  axis = axes.first() else return 0
  proof slice_slot_is_inside(shape, axes, slot)
  index = axis.at(slot % axis.count)
  outer = slice_offset(shape[1..], axes[1..], slot / axis.count)
  index - shape[0].lower + shape[0].extent() * outer
}

// No value lands outside its array.
pub proof fn slot_is_inside(section: Section, slot: Int) {
  require 0 <= slot < section.size

  claim 0 <= section.element(slot) < element_count(section.shape)

  if section.layout is :slice(axes) { slice_slot_is_inside(section.shape, axes, slot) }
}

// No value lands on another from the same assignment.
pub proof fn slots_are_apart(section: Section, a: Int, b: Int) {
  require 0 <= a < section.size, 0 <= b < section.size, a != b

  claim section.element(a) != section.element(b)

  if section.layout is :slice(axes) { slice_slots_are_apart(section.shape, axes, a, b) }
}

proof fn step_is_inside(bounds: Bounds, steps: Steps, step: Int) {
  require steps.fit(bounds), 0 <= step < steps.count

  claim bounds.lower <= steps.index(step) <= bounds.upper
}

pub proof fn slice_slot_is_inside(shape: [Bounds], axes: [Steps], slot: Int) {
  require all_fit(shape, axes), 0 <= slot

  claim 0 <= array_order(shape, slot_indexes(axes, slot)) < element_count(shape)

  if axes.first() is some(axis) {
    slice_slot_is_inside(shape[1..], axes[1..], slot / axis.count)
  }
}

proof fn slice_slots_are_apart(shape: [Bounds], axes: [Steps], a: Int, b: Int) {
  require all_fit(shape, axes), 0 <= a < slot_count(axes), 0 <= b < slot_count(axes), a != b

  claim array_order(shape, slot_indexes(axes, a)) != array_order(shape, slot_indexes(axes, b))

  if axes.first() is some(axis) {
    step_is_inside(shape[0], axis, a % axis.count)
    if a / axis.count != b / axis.count {
      slice_slots_are_apart(shape[1..], axes[1..], a / axis.count, b / axis.count)
    }
  }
}

pub proof fn slice_is_no_larger(shape: [Bounds], axes: [Steps]) {
  require all_fit(shape, axes)

  claim slot_count(axes) <= element_count(shape)

  if axes.first() is some(axis) {
    prove axis.count <= shape[0].extent()
    slice_is_no_larger(shape[1..], axes[1..])
  }
}
