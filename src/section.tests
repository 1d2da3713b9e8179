const one_to_nine = Bounds { lower: 1, upper: 9 }

fn selected(from: Int?, to: Int?, stride: Int) -> List<Int> {
  steps = Triplet { from, to, stride }.steps(one_to_nine)
  List.filled_by(steps.count, step => steps.first + step * steps.stride)
}

fn offsets(section: Section) -> List<Int> {
  List.filled_by(section.size, slot => Int(section.offset(slot)))
}

test "a triplet selects what it would in Fortran" {
  expect selected(none, 3, 1) == [1, 2, 3]
  expect selected(4, none, 2) == [4, 6, 8]
  expect selected(9, 2, -3) == [9, 6, 3]
  expect selected(5, 5, -1) == [5]
}

test "a triplet's end may be outside the bounds if no index is" {
  expect selected(1, 12, 4) == [1, 5, 9]
  expect selected(1, 13, 4) fails :out_of_bounds
  expect selected(0, 3, 1) fails :out_of_bounds
  expect selected(3, 0, -1) fails :out_of_bounds
}

test "a triplet has to select something" {
  expect selected(1, 9, 0) fails :zero_stride
  expect selected(3, 2, 5) fails :empty_slice
  expect selected(none, none, -1) fails :empty_slice
}

test "extreme triplets don't overflow" {
  expect selected(Int.min_value(), Int.max_value(), 1) fails :out_of_bounds
  expect selected(1, Int.min_value(), -1) fails :out_of_bounds
  expect selected(2, Int.max_value(), Int.max_value()) == [2]
  expect selected(2, 1, Int.min_value()) == [2]
}

test "a slice fills with its first index fastest" {
  shape = [Bounds { lower: 0, upper: 3 }, Bounds { lower: 1, upper: 3 }]
  axes = [Steps { first: 1, stride: 2, count: 2 }, Steps { first: 3, stride: -2, count: 2 }]
  expect offsets(Section.slice(shape, axes)) == [9, 11, 1, 3]
  expect offsets(Section.onward(shape, 7)) == [7, 8, 9, 10, 11]
}
