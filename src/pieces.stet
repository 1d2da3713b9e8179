// Chooses the slices and values that the compact text has for one variable of one record.

part of namelist

// A slice of the compact text, and the assignment that set its elements.
data Piece { assignment: Size, axes: List<Steps> }

fn Reading.write_variable(self, edit out: Page, variable: Size, record: Size) {
  require variable < @cells.size, record < @cells[variable].size

  spec declared = @variables.declarations[variable]
  spec planned = pieces(declared.shape, @cells[variable][record], @settings)

  // Each piece is written once, with its elements' values and its assignment's position.
  claim write_assignment.calls.size == planned.size
  claim before write_assignment(_, declaration, axes, repeats, origin) {
    planned.get(write_assignment.calls.size) is some(piece)
      and declaration == declared
      and axes == piece.axes
      and @assignments.get(piece.assignment)?.position == origin
      and are_values_of(
        slot_values(repeats),
        declared.shape,
        axes,
        @cells[variable][record],
        @settings,
      )
      and slot_values(repeats).size == slot_count(axes)
  }

  claim if (old out).has_fitting_lines() and declared.name.size <= 63 { out.has_fitting_lines() }
  claim never panics except ["deep recursion"]

  declaration = @variables.declarations[variable]
  cells = @cells[variable][record]

  for piece in pieces(declaration.shape, cells, @settings) {
    repeats = values_in(declaration.shape, piece.axes, cells, @settings)
    origin = @assignments[piece.assignment].position
    write_assignment(edit out, declaration, piece.axes, repeats, origin)
  }
}

// Splits an array's set elements into slices, in the order of their assignments.
fn pieces(shape: [Bounds], cells: [SettingId?], settings: [Setting]) -> List<Piece> {
  proved require cells.size == element_count(shape)
  proved require are_settings(cells, settings)

  // Each element that's set is in one piece, which names its assignment. No other is in any.
  claim every piece in result { piece.is_owned(shape, cells, settings) }
  claim every offset, held in cells { pieces_with(result, shape, offset) == Int(held is not none) }

  // In one dimension, a pattern that repeats takes at most two pieces for each index of its period.
  claim every period in 1..cells.size {
    if shape.size == 1 and owners_repeat(cells, settings, period) { result.size <= 2 * period }
  }

  claim never panics except ["deep recursion"]
  claim terminates

  kept = by_assignment(cells, settings)
  assignments = kept.keys().sorted()
  var found = List<Piece>()
  for at, assignment in assignments {
    invariant every offset in 0..cells.size {
      pieces_with(found, shape, offset)
        == Int(owner(cells, settings, offset) is some(its) and assignments[..at].has(its))
    }

    // Each assignment pays for its pieces with the elements that it kept in the first period.
    invariant if shape.size == 1 {
      is_within_share(found.size, cells, settings, assignments[..at])
    }

    slices = cover(shape, kept[assignment])
    added = slices.map(axes => Piece { assignment, axes })
    proof cover_gives_pieces(added, slices, shape, cells, settings, kept, assignment)
    prove not assignments[..at].has(assignment)
    if shape.size == 1 {
      proof one_more_share(
        found.size,
        added.size,
        cells,
        settings,
        kept,
        assignments[..at],
        assignment,
      )
      prove assignments[..at + 1] == assignments[..at] + [assignment]
    }

    found.append(added)
  }

  found
}

fn values_in(
  shape: [Bounds],
  axes: [Steps],
  cells: [SettingId?],
  settings: [Setting],
) -> List<Repeat> {
  proved require cells.size == element_count(shape), all_fit(shape, axes)
  proved require every offset in 0..cells.size {
    if fills(shape, axes, offset) { owner(cells, settings, offset) is not none }
  }

  claim never panics except ["deep recursion"]
  claim slot_values(result).size == slot_count(axes)
  claim are_values_of(slot_values(result), shape, axes, cells, settings)

  proof slice_is_no_larger(shape, axes)
  var repeats = List<Repeat>()
  for slot in 0..count_slots(axes) {
    invariant slot_values(repeats).size == slot

    proof slice_slot_is_inside(shape, axes, slot)
    offset = slice_offset(shape, axes, slot)
    id = cells[offset] else panic("a cover has only elements that are set")
    add_value(edit repeats, settings[id].value)
  }

  repeats
}

// The offsets of the elements that each assignment kept.
fn by_assignment(cells: [SettingId?], settings: [Setting]) -> Map<Size, List<Size>> {
  proved require are_settings(cells, settings)

  claim never panics
  claim are_grouped(result, cells, settings)

  var kept = Map<Size, List<Size>>()
  for offset, held in cells {
    invariant are_grouped(kept, cells[..offset], settings)

    if held is some(id) { kept.get_or_insert(settings[id].assignment, []).push(offset) }
  }

  kept
}
