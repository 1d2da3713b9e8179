// Why the compact text's slices have the right elements.

part of namelist

// The assignment that an element has its value from, if any.
spec fn owner(cells: [SettingId?], settings: [Setting], offset: Int) -> Size? {
  id = try try cells.get(offset)
  settings.get(id)?.assignment
}

spec fn are_grouped(kept: Map<Size, List<Size>>, cells: [SettingId?], settings: [Setting]) -> Bool {
  (every assignment, offsets in kept {
    every at, offset in offsets {
      owner(cells, settings, offset) == assignment
        and every before in 0..at { offsets[before] < offset }
    }
  })
    and every offset, held in cells {
      held is none
        or (owner(cells, settings, offset) is some(assignment)
          and kept.get(assignment) is some(offsets)
          and offsets.has(offset))
    }
}
