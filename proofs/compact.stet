// Why the compact text's slices have the right elements.

part of namelist

spec fn are_settings(cells: [SettingId?], settings: [Setting]) -> Bool {
  every held in cells {
    if held is some(id) { id < settings.size }
  }
}

// The assignment that an element has its value from, if any.
spec fn owner(cells: [SettingId?], settings: [Setting], offset: Int) -> Size? {
  id = try try cells.get(offset)
  settings.get(id)?.assignment
}

spec fn are_grouped(kept: Map<Size, List<Size>>, cells: [SettingId?], settings: [Setting]) -> Bool {
  (every assignment, offsets in kept {
    every at, offset in offsets {
      owner(cells, settings, offset) == assignment
        and every before in 0..at { offsets[before] < offset }
    }
  })
    and every offset, held in cells {
      held is none
        or (owner(cells, settings, offset) is some(assignment)
          and kept.get(assignment) is some(offsets)
          and offsets.has(offset))
    }
}

spec fn pieces_with(all: [Piece], shape: [Bounds], offset: Int) -> Int {
  all.count(piece => fills(shape, piece.axes, offset))
}

// It's inside the array, and all its elements have their values from its assignment.
spec fn Piece.is_owned(self, shape: [Bounds], cells: [SettingId?], settings: [Setting]) -> Bool {
  opaque

  all_fit(shape, @axes) and every offset in 0..cells.size {
    if fills(shape, @axes, offset) { owner(cells, settings, offset) == @assignment }
  }
}

// Each is the value of the element in its slot.
spec fn are_values_of(
  values: [Value],
  shape: [Bounds],
  axes: [Steps],
  cells: [SettingId?],
  settings: [Setting],
) -> Bool {
  every slot, value in values {
    cells.get(array_order(shape, slot_indexes(axes, slot))) is some(some(id))
      and id < settings.size
      and identical(settings[id].value, value)
  }
}

proof fn cover_gives_pieces(
  added: [Piece],
  slices: [List<Steps>],
  shape: [Bounds],
  cells: [SettingId?],
  settings: [Setting],
  kept: Map<Size, List<Size>>,
  assignment: Size,
) {
  require cells.size == element_count(shape), are_grouped(kept, cells, settings)
  require kept.get(assignment) is some(offsets) and fill_exactly(slices, shape, offsets)
  require added == slices.map(axes => Piece { assignment, axes })

  claim every piece in added { piece.is_owned(shape, cells, settings) }
  claim every offset in 0..cells.size {
    pieces_with(added, shape, offset) == Int(owner(cells, settings, offset) == assignment)
  }
}
