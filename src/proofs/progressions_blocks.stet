// Why the progressions that go along or across the blocks have each index once.

part of progressions

// How many blocks have a number, if they have this length and these starts.
spec fn in_blocks(starts: [Int], length: Int, number: Int) -> Int {
  claim if starts.is_empty() { result == 0 }

  if length <= 0 { return 0 }
  in_blocks(starts, length - 1, number) + Int(is_in(starts, number - (length - 1)))
}

// The same, if the starts are in progressions.
spec fn in_spaced_blocks(spaced: [Steps], length: Int, number: Int) -> Int {
  spaced.sum(starts => in_grid(starts, starts.count, length, number))
}

// The same, for the first `count` blocks of one such progression.
spec fn in_grid(starts: Steps, count: Int, length: Int, number: Int) -> Int {
  claim if count == 0 { result == 0 }

  if length <= 0 { return 0 }
  in_grid(starts, count, length - 1, number)
    + Int(any block in 0..count { starts.index(block) == number - (length - 1) })
}

spec fn in_all_blocks(entries: [MapEntry<Int, List<Int>>], number: Int) -> Int {
  entries.sum(entry => in_blocks(entry.value, entry.key, number))
}

spec fn adds_grid(before: [Steps], after: [Steps], starts: Steps, count: Int, length: Int) -> Bool {
  every n: Number {
    times_in(after, n.value) == times_in(before, n.value) + in_grid(starts, count, length, n.value)
  }
}

spec fn are_blocks_of(starts: Map<Int, List<Int>>, indexes: [Int]) -> Bool {
  (every _, list in starts {
    is_rising(list) and every start in list { is_in(indexes, start) }
  })
    and every n: Number {
      in_all_blocks(starts.entry_list(), n.value) == Int(is_in(indexes, n.value))
    }
}

proof fn one_more_start(starts: [Int], start: Int, length: Int, number: Int) {
  require not is_in(starts, start)

  claim in_blocks(starts + [start], length, number)
    == in_blocks(starts, length, number) + Int(start <= number < start + length)

  if length > 0 { one_more_start(starts, start, length - 1, number) }
}

proof fn one_more_block(starts: Steps, block: Int, length: Int, number: Int) {
  require block >= 0

  claim in_grid(starts, block + 1, length, number)
    == in_grid(starts, block, length, number) + Int(0 <= number - starts.index(block) < length)

  if length > 0 { one_more_block(starts, block, length - 1, number) }
}

proof fn spacing_keeps_blocks(spaced: [Steps], starts: [Int], length: Int, number: Int) {
  require splits(spaced, starts)

  claim in_spaced_blocks(spaced, length, number) == in_blocks(starts, length, number)

  if length <= 0 { return }
  start = Number { value: number - (length - 1) }
  spacing_keeps_blocks(spaced, starts, length - 1, number)
  prove in_spaced_blocks(spaced, length, number)
    == in_spaced_blocks(spaced, length - 1, number) + times_in(spaced, start.value)
}

proof fn block_adds_to_grid(
  before: [Steps],
  progressions: [Steps],
  along: Steps,
  starts: Steps,
  block: Int,
) {
  require block >= 0, along.first == starts.index(block), along.stride == 1
  require adds_grid(before, progressions, starts, block, along.count)

  claim adds_grid(before, progressions + [along], starts, block + 1, along.count)

  prove every n: Number {
    in_grid(starts, block + 1, along.count, n.value)
      == in_grid(starts, block, along.count, n.value) + Int(along.has(n.value))
  } by {
    one_more_block(starts, block, along.count, n.value)
    prove along.index(n.value - along.first) == n.value
  }
}

// The last `length` indexes are one more block.
proof fn block_ends(starts: Map<Int, List<Int>>, indexes: [Int], length: Size) {
  require 0 < length <= indexes.size

  spec done = indexes.size - length
  spec start = indexes[done]
  spec others = starts.get(length) else []

  require is_rising(indexes), are_blocks_of(starts, indexes[..done])
  require every at in done..indexes.size { indexes[at] == start + at - done }

  claim every n: Number {
    in_blocks(others + [start], length, n.value) - in_blocks(others, length, n.value)
      == Int(is_in(indexes, n.value)) - Int(is_in(indexes[..done], n.value))
  } by {
    one_more_start(others, start, length, n.value)
    prove if start <= n.value < start + length { indexes[done + n.value - start] == n.value }
  }
}
