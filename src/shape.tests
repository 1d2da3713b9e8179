const grid: List<Bounds> = [Bounds { lower: -1, upper: 1 }, Bounds { lower: 5, upper: 6 }]

test "the first index changes fastest" {
  in_order: List<List<Int>> = [[-1, 5], [0, 5], [1, 5], [-1, 6], [0, 6], [1, 6]]
  expect count_elements(grid) == 6
  for offset, indexes in in_order {
    expect offset_of(grid, indexes) == offset
    expect indexes_of(grid, offset) == indexes
  }
}

test "an index outside its own dimension names no element" {
  expect offset_of(grid, [2, 5]) is none
  expect offset_of(grid, [-2, 6]) is none
  expect offset_of(grid, [0, Int.max_value()]) is none
  expect offset_of(grid, [0]) is none
}

test "a scalar has one element, and reversed bounds have none" {
  expect count_elements([]) == 1
  expect offset_of([], []) == 0
  expect count_elements([Bounds { lower: 1, upper: -3 }]) == 0
}

test "a count that would overflow is none" {
  widest = Bounds { lower: i32.min_value(), upper: i32.max_value() }
  expect count_elements([widest]) == 1 << 32
  expect count_elements([widest, widest]) is none
}

test "an empty dimension leaves no elements, however wide the others are" {
  widest = Bounds { lower: i32.min_value(), upper: i32.max_value() }
  var shape: List<Bounds> = [widest, widest]
  shape.insert(each(0..3), Bounds { lower: 1, upper: 0 })
  expect count_elements(shape) == 0
}
