import ./section { Section }

const cube: List<Bounds> = [
  Bounds { lower: -3, upper: 4 },
  Bounds { lower: 1, upper: 4 },
  Bounds { lower: 0, upper: 7 },
]

fn steps(first: Int, stride: Int, count: Int) -> Steps { Steps { first, stride, count } }

fn numbers_below(end: Size) -> List<Size> { List.filled_by(end, number => number) }

test "the slices have each element once, and no other" (drawn: List<u8>, is_inverted: Bool) {
  offsets = numbers_below(256).filter(offset => drawn.has(u8(offset)) != is_inverted)
  covered = cover(cube, offsets).flat_map(axes => {
    slice = Section.slice(cube, axes)
    List.filled_by(slice.size, slot => slice.offset(slot))
  })

  expect covered.sorted() == offsets
}

test "a cube without one of its planes takes two slices" {
  expect cover(cube, numbers_below(256).filter(offset => offset % 8 != 3)) == [
    [steps(-3, 1, 3), steps(1, 1, 4), steps(0, 1, 8)],
    [steps(1, 1, 4), steps(1, 1, 4), steps(0, 1, 8)],
  ]
}

test "a scalar is a slice of no dimensions" {
  expect cover([], [0]) == [[]]
  expect cover([], []).is_empty()
}
