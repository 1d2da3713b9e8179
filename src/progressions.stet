// Splits some of one dimension's indexes into a few progressions, by their blocks or by their
// cycle.

part proofs/progressions_blocks, proofs/progressions_cycles

import ./gaps { find_cycle, has_cycle }
import ./indexes { Number, are_indexes, is_in, is_rising, splits, times_in, widest }
import ./section { Steps }
import ./strides { evenly_spaced }

// Splits rising indexes into progressions, each of which is a `Steps` of evenly spaced ones.
pub fn cover_indexes(indexes: [Int]) -> List<Steps> {
  proved require are_indexes(indexes)

  claim splits(result, indexes)
  claim every cycle in 1..indexes.size {
    if has_cycle(indexes, cycle) { result.size <= 2 * cycle }
  }

  claim never panics

  // The search can be misled by a stride that lines up by chance, and then it shreds a pattern. But
  // it keeps neighbors together, which often share a repeat count, so it's only overruled if that
  // saves more than half of its progressions.
  progressions = cover_blocks(indexes)
  cycle = find_cycle(indexes, most: (progressions.size - 1) / 2) else return progressions
  cover_cycles(indexes, cycle)
}

// Gives each index of the first cycle a progression, which goes through all the others.
fn cover_cycles(indexes: [Int], cycle: Size) -> List<Steps> {
  proved require are_indexes(indexes), has_cycle(indexes, cycle)

  claim splits(result, indexes) and result.size == cycle
  claim never panics

  stride = indexes[cycle] - indexes[0]
  progressions = List.filled_by(cycle, at => {
    Steps { first: indexes[at], stride, count: (indexes.size - at).ceil_div(cycle) }
  })

  prove every n: Number {
    times_in(progressions, n.value) == Int(is_in(indexes, n.value))
  } by {
    cycles_are_split(progressions, indexes, cycle, n.value)
  }

  progressions
}

// A later stride cuts an assignment into many blocks of one length, as in 2, 3, 5, 6, 8, 9, and
// it's shorter to go across those, with 2:8:3 and 3:9:3.
fn cover_blocks(indexes: [Int]) -> List<Steps> {
  proved require are_indexes(indexes)

  claim splits(result, indexes)
  claim never panics

  starts_by_length = block_starts(indexes)
  var progressions = List<Steps>()
  spec var done = 0
  for length, starts in starts_by_length {
    invariant every n: Number {
      times_in(progressions, n.value)
        == in_all_blocks(starts_by_length.entry_list()[..done], n.value)
    }

    add_blocks(edit progressions, starts, length)
    spec done += 1
  }

  progressions
}

fn add_blocks(edit progressions: List<Steps>, starts: [Int], length: Int) {
  proved require are_indexes(starts)

  claim never panics
  claim every n: Number {
    times_in(progressions, n.value)
      == times_in(old progressions, n.value) + in_blocks(starts, length, n.value)
  }

  spaced = evenly_spaced(starts)
  for at, blocks in spaced {
    invariant every n: Number {
      times_in(progressions, n.value)
        == times_in(old progressions, n.value) + in_spaced_blocks(spaced[..at], length, n.value)
    }

    add_spaced_blocks(edit progressions, blocks, length)
  }

  prove every n: Number {
    in_spaced_blocks(spaced, length, n.value) == in_blocks(starts, length, n.value)
  } by {
    spacing_keeps_blocks(spaced, starts, length, n.value)
  }
}

fn add_spaced_blocks(edit progressions: List<Steps>, blocks: Steps, length: Int) {
  proved require blocks.fit(widest)

  claim never panics
  claim adds_grid(old progressions, progressions, blocks, blocks.count, length)

  if blocks.count > length {
    for shift in 0..length {
      invariant adds_grid(old progressions, progressions, blocks, blocks.count, shift)

      across = Steps { ..blocks, first: blocks.first + shift }
      prove every block in 0..blocks.count { across.index(block) == blocks.index(block) + shift }
      progressions.push(across)
    }
  } else {
    for block in 0..blocks.count {
      // It's the same grid as above, but it grows by a block at a time.
      invariant adds_grid(old progressions, progressions, blocks, block, length)

      along = Steps { first: blocks.at(block), stride: 1, count: length }
      proof block_adds_to_grid(old progressions, progressions, along, blocks, block)
      progressions.push(along)
    }
  }
}

// Returns where the blocks of consecutive indexes start, for each length of block.
fn block_starts(indexes: [Int]) -> Map<Int, List<Int>> {
  proved require are_indexes(indexes)

  claim are_blocks_of(result, indexes)

  var starts = Map<Int, List<Int>>(), length = 0
  for at, index in indexes {
    invariant 0 <= length <= at and (length == 0 or at < indexes.size)
    invariant every open in at - length..at { indexes[open] == indexes[at] - (at - open) }
    invariant are_blocks_of(starts, indexes[..at - length])

    length += 1
    if indexes.get(at + 1) == index + 1 { continue }

    start = index - length + 1
    proof block_ends(starts, indexes[..at + 1], length)
    starts.get_or_insert(length, []).push(start)
    length = 0
  }

  starts
}
