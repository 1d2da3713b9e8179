// Why the compact text's slices have the right elements.

part of namelist

spec fn are_settings(cells: [SettingId?], settings: [Setting]) -> Bool {
  every held in cells {
    if held is some(id) { id < settings.size }
  }
}

spec fn are_grouped(kept: Map<Size, List<Size>>, cells: [SettingId?], settings: [Setting]) -> Bool {
  (every assignment, offsets in kept {
    every at, offset in offsets {
      owner(cells, settings, offset) == assignment
        and every before in 0..at { offsets[before] < offset }
    }
  })
    and every offset, held in cells {
      held is none
        or (owner(cells, settings, offset) is some(assignment)
          and kept.get(assignment) is some(offsets)
          and offsets.has(offset))
    }
}

proof fn cover_gives_pieces(
  added: [Piece],
  slices: [List<Steps>],
  shape: [Bounds],
  cells: [SettingId?],
  settings: [Setting],
  kept: Map<Size, List<Size>>,
  assignment: Size,
) {
  require cells.size == element_count(shape), are_grouped(kept, cells, settings)
  require kept.get(assignment) is some(offsets) and fill_exactly(slices, shape, offsets)
  require added == slices.map(axes => Piece { assignment, axes })

  claim every piece in added { piece.is_owned(shape, cells, settings) }
  claim every offset in 0..cells.size {
    pieces_with(added, shape, offset) == Int(owner(cells, settings, offset) == assignment)
  }
}
