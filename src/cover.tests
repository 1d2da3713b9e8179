import ./section { Section }

const cube: List<Bounds> = [
  Bounds { lower: -3, upper: 4 },
  Bounds { lower: 1, upper: 4 },
  Bounds { lower: 0, upper: 7 },
]

fn steps(first: Int, stride: Int, count: Int) -> Steps { Steps { first, stride, count } }

fn numbers_below(end: Size) -> List<Size> { List.filled_by(end, number => number) }

test "the slices have each element once, and no other" (drawn: List<u8>, is_inverted: Bool) {
  offsets = numbers_below(256).filter(offset => drawn.has(u8(offset)) != is_inverted)
  covered = cover(cube, offsets).flat_map(axes => {
    slice = Section.slice(cube, axes)
    List.filled_by(slice.size, slot => slice.offset(slot))
  })

  expect covered.sorted() == offsets
}

test "a cube without one of its planes takes two slices" {
  expect cover(cube, numbers_below(256).filter(offset => offset % 8 != 3)) == [
    [steps(-3, 1, 3), steps(1, 1, 4), steps(0, 1, 8)],
    [steps(1, 1, 4), steps(1, 1, 4), steps(0, 1, 8)],
  ]
}

test "what strides leave behind takes few slices, however long it is" {
  all = List.filled_by(3000, index => Int(index))
  expect cover_indexes(all.filter(index => index % 3 != 0))
    == [steps(1, 3, 1000), steps(2, 3, 1000)]
  expect cover_indexes(all.filter(index => index % 3 != 0 and index % 5 != 0)).size == 8
}

test "indexes that are far apart are sliced as close ones are" (drawn: List<u8>) {
  numbers = numbers_below(256).filter(number => drawn.has(u8(number)))
  scale = 1 << 23
  close = cover_indexes(numbers.map(number => 2 * number - 256))
  far = cover_indexes(numbers.map(number => (2 * number - 256) * scale))
  expect far.map(each => (each.first, each.count))
    == close.map(each => (each.first * scale, each.count))
}

test "a scalar is a slice of no dimensions" {
  expect cover([], [0]) == [[]]
  expect cover([], []).is_empty()
}
