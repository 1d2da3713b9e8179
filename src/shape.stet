// How an array's elements are numbered. A shape is the bounds of each dimension, and a scalar has
// none. An element's offset is its place in array order, from 0.

// The indexes of one dimension, with both ends included. If `upper` is below `lower`, it has none.
pub data Bounds { lower: i32, upper: i32 }

pub fn Bounds.extent(self) -> Size {
  claim every index: Int {
    (0 <= index - @lower < result) == (@lower <= index <= @upper)
  }

  max(Int(@upper) - Int(@lower) + 1, 0)
}

pub fn Bounds.has(self, index: Int) -> Bool { @lower <= index <= @upper }

pub spec fn element_count(shape: [Bounds]) -> Int {
  claim result >= 0

  if shape.is_empty() { 1 } else { shape[0].extent() * element_count(shape[1..]) }
}

pub spec fn is_countable(shape: [Bounds]) -> Bool { element_count(shape) <= 1 << 56 }

// Returns none if there are too many elements to number.
pub fn count_elements(shape: [Bounds]) -> Size? {
  claim if result is some(count) { count == element_count(shape) }
  claim (result is not none) == is_countable(shape)

  // It only recurses on fewer dimensions, so a caller's bound on the rank holds all the way down.
  claim before count_elements(outer) { outer.size < shape.size }

  if shape.is_empty() { return 1 }
  if shape[0].extent() == 0 { return 0 }
  Size.of(try shape[0].extent().checked_mul(try count_elements(shape[1..])))
}

pub spec fn is_element(shape: [Bounds], indexes: [Int]) -> Bool {
  indexes.size == shape.size
    and every at in 0..shape.size { shape[at].lower <= indexes[at] <= shape[at].upper }
}

// Array order, as Fortran defines it: a step in the first index moves by one element, and a step in
// any other moves past all of the dimensions before it.
pub spec fn array_order(shape: [Bounds], indexes: [Int]) -> Int {
  if shape.is_empty() or indexes.is_empty() { return 0 }
  indexes[0] - shape[0].lower + shape[0].extent() * array_order(shape[1..], indexes[1..])
}

// Returns none if the array has no such element.
pub fn offset_of(shape: [Bounds], indexes: [Int]) -> Size? {
  proved require is_countable(shape)

  claim never panics except ["deep recursion"]
  claim (result is not none) == is_element(shape, indexes)
  claim if result is some(offset) {
    offset == array_order(shape, indexes) and offset < element_count(shape)
  }

  if indexes.size != shape.size { return none }
  if shape.is_empty() { return 0 }
  if not shape[0].has(indexes[0]) { return none }
  outer = try offset_of(shape[1..], indexes[1..])
  indexes[0] - shape[0].lower + shape[0].extent() * outer
}

// The indexes of the element at an offset.
pub spec fn element_at(shape: [Bounds], offset: Int) -> [Int] {
  claim result.size == shape.size
  claim if 0 <= offset < element_count(shape) {
    is_element(shape, result) and array_order(shape, result) == offset
  }

  bounds = shape.first() else return []
  extent = max(bounds.extent(), 1)
  [bounds.lower + offset % extent] + element_at(shape[1..], offset / extent)
}

// Returns the indexes of one of the array's elements.
pub fn indexes_of(shape: [Bounds], offset: Size) -> List<Int> {
  proved require offset < element_count(shape)

  claim result == element_at(shape, offset)
  claim never panics

  var indexes = List<Int>(), outer = offset
  for at, bounds in shape {
    invariant indexes + element_at(shape[at..], outer) == element_at(shape, offset)

    indexes.push(bounds.lower + outer % bounds.extent())
    outer /= bounds.extent()
  }

  indexes
}

// `indexes_of` and `offset_of` undo each other.
pub proof fn numbering_is_reversible(shape: [Bounds], indexes: [Int], offset: Size) {
  require is_countable(shape), offset < element_count(shape)

  claim if offset_of(shape, indexes) returns found {
    (found == offset) == (indexes_of(shape, offset) == indexes)
  }

  if is_element(shape, indexes) { offset_names_its_element(shape, indexes) }
}

pub proof fn offset_names_its_element(shape: [Bounds], indexes: [Int]) {
  require is_element(shape, indexes)

  claim 0 <= array_order(shape, indexes) < element_count(shape)
  claim element_at(shape, array_order(shape, indexes)) == indexes

  if not shape.is_empty() { offset_names_its_element(shape[1..], indexes[1..]) }
}
