// Why the compact text's slices have the right elements.

part of namelist

spec fn are_settings(cells: [SettingId?], settings: [Setting]) -> Bool {
  every held in cells {
    if held is some(id) { id < settings.size }
  }
}

spec fn are_grouped(kept: Map<Size, List<Size>>, cells: [SettingId?], settings: [Setting]) -> Bool {
  (every assignment, offsets in kept {
    every at, offset in offsets {
      owner(cells, settings, offset) == assignment
        and every before in 0..at { offsets[before] < offset }
    }
  })
    and every offset, held in cells {
      held is none
        or (owner(cells, settings, offset) is some(assignment)
          and kept.get(assignment) is some(offsets)
          and offsets.has(offset))
    }
}

proof fn cover_gives_pieces(
  added: [Piece],
  slices: [List<Steps>],
  shape: [Bounds],
  cells: [SettingId?],
  settings: [Setting],
  kept: Map<Size, List<Size>>,
  assignment: Size,
) {
  require cells.size == element_count(shape), are_grouped(kept, cells, settings)
  require kept.get(assignment) is some(offsets) and fill_exactly(slices, shape, offsets)
  require added == slices.map(axes => Piece { assignment, axes })

  claim every piece in added { piece.is_owned(shape, cells, settings) }
  claim every offset in 0..cells.size {
    pieces_with(added, shape, offset) == Int(owner(cells, settings, offset) == assignment)
  }
}

// How many of the first `end` elements have their values from one of these assignments.
spec fn share(cells: [SettingId?], settings: [Setting], assignments: [Size], end: Int) -> Int {
  claim 0 <= result <= max(end, 0)

  if end <= 0 { return 0 }
  share(cells, settings, assignments, end - 1)
    + Int(owner(cells, settings, end - 1) is some(its) and assignments.has(its))
}

// For any period, there are at most two pieces for each of its elements that these assignments
// kept.
spec fn is_within_share(
  count: Int,
  cells: [SettingId?],
  settings: [Setting],
  assignments: [Size],
) -> Bool {
  every period in 1..cells.size {
    if owners_repeat(cells, settings, period) {
      count <= 2 * share(cells, settings, assignments, period)
    }
  }
}

spec fn are_kept_by(
  offsets: [Size],
  cells: [SettingId?],
  settings: [Setting],
  assignment: Size,
) -> Bool {
  (every at, offset in offsets {
    owner(cells, settings, offset) == assignment
      and every before in 0..at { offsets[before] < offset }
  })
    and every offset in 0..cells.size {
      if owner(cells, settings, offset) == assignment { offsets.has(offset) }
    }
}

proof fn shares_add(
  cells: [SettingId?],
  settings: [Setting],
  offsets: [Size],
  done: [Size],
  assignment: Size,
  end: Int,
) {
  decreases end
  require are_kept_by(offsets, cells, settings, assignment), not done.has(assignment)

  claim share(cells, settings, done + [assignment], end)
    == share(cells, settings, done, end) + count_below(offsets, end)

  if end > 0 {
    shares_add(cells, settings, offsets, done, assignment, end - 1)
  }
}

proof fn one_more_share(
  count: Int,
  added: Int,
  cells: [SettingId?],
  settings: [Setting],
  kept: Map<Size, List<Size>>,
  done: [Size],
  assignment: Size,
) {
  require are_grouped(kept, cells, settings), not done.has(assignment)
  require kept.get(assignment) is some(offsets) and are_few(added, offsets, cells.size)
  require is_within_share(count, cells, settings, done)

  claim is_within_share(count + added, cells, settings, done + [assignment])

  prove are_kept_by(kept[assignment], cells, settings, assignment)
  prove every period in 1..cells.size {
    if owners_repeat(cells, settings, period) {
      count + added <= 2 * share(cells, settings, done + [assignment], period)
    }
  } by {
    shares_add(cells, settings, kept[assignment], done, assignment, period)
  }
}
