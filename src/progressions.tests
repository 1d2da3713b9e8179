test "what strides leave behind takes few slices, however long it is" {
  all = List.filled_by(3000, index => Int(index))
  expect cover_indexes(all.filter(index => index % 3 != 0))
    == [Steps { first: 1, stride: 3, count: 1000 }, Steps { first: 2, stride: 3, count: 1000 }]
  expect cover_indexes(all.filter(index => index % 3 != 0 and index % 5 != 0)).size == 8
}

test "indexes that are far apart are sliced as close ones are" (drawn: List<u8>) {
  numbers = List.filled_by(256, number => number).filter(number => drawn.has(u8(number)))
  scale = 1 << 23
  close = cover_indexes(numbers.map(number => 2 * number - 256))
  far = cover_indexes(numbers.map(number => (2 * number - 256) * scale))
  expect far.map(each => (each.first, each.count))
    == close.map(each => (each.first * scale, each.count))
}
