// What it means for a Reading to agree with its history. Only claims use these.

part of namelist

// The statements that have been applied, in order.
spec fn Reading.statements(self) -> [Statement] { @history.map(applied => applied.statement) }

spec fn statements_parsed() -> [Statement] {
  next_statement.calls.flat_map(call => if call.result is some(some(statement)) {
    [statement]
  } else {
    []
  })
}

// Whether one of the steps of reading a group's copy has failed.
spec fn is_copy_refused() -> Bool {
  next_statement failed _
    or Variables.find failed _
    or Reading.prepare failed _
    or key_of failed _
    or Reading.choose_record failed _
}

// The setting is this item of this assignment, read as the variable's type.
spec fn Setting.is_from(self, item: Item, assignment: Int, declaration: Declaration) -> Bool {
  @assignment == assignment
    and @position == item.position
    and item.literal is some(literal)
    and declaration.element_type.read(literal) returns value
    and identical(@value, value)
    and declaration.element_type.holds(@value)
}

// An element holds the value in its slot of the last statement to set it, or else nothing.
spec fn is_final(
  held: SettingId?,
  settings: [Setting],
  history: [Applied],
  declaration: Declaration,
  variable: Int,
  record: Int,
  offset: Int,
) -> Bool {
  last = last_to_set(history, variable, record, offset) else return held is none
  held is some(id)
    and id < settings.size
    and any slot, item in slot_items(history[last].statement.items) {
      history[last].section.element(slot) == offset
        and settings[id].is_from(item, last, declaration)
    }
}

spec fn are_final(
  cells: [SettingId?],
  settings: [Setting],
  history: [Applied],
  declaration: Declaration,
  variable: Int,
  record: Int,
) -> Bool {
  opaque
  every offset, held in cells {
    is_final(held, settings, history, declaration, variable, record, offset)
  }
}

spec fn Overwrite.is_right(self, history: [Applied]) -> Bool {
  applied = history.get(@later) else return false
  before = history[..@later]
  @earlier < @later
    and @element_count == applied.taken_count(before, @earlier)
    and @first_offset < applied.offsets().size
    and applied.takes(before, @earlier, @first_offset)
    and every offset in 0..@first_offset { not applied.takes(before, @earlier, offset) }
}

spec fn are_overwrites_of(overwrites: [Overwrite], history: [Applied]) -> Bool {
  opaque

  (every overwrite in overwrites { overwrite.is_right(history) })
    and (every later, applied in history {
      every earlier in 0..later {
        if applied.taken_count(history[..later], earlier) > 0 {
          any overwrite in overwrites { overwrite.earlier == earlier and overwrite.later == later }
        }
      }
    })
    and every at in 1..overwrites.size { overwrites[at - 1].is_before(overwrites[at]) }
}

spec fn Overwrite.is_before(self, other: Overwrite) -> Bool {
  @later < other.later or (@later == other.later and @earlier < other.earlier)
}

spec fn are_counts_of(assignments: [Assignment], history: [Applied]) -> Bool {
  opaque

  assignments.size == history.size and every at, applied in history {
    assignments[at].set_count == applied.set_count()
      and assignments[at].kept_count == applied.kept_count(history, at)
  }
}

// The assignment that an element has its value from, if any.
spec fn owner(cells: [SettingId?], settings: [Setting], offset: Int) -> Size? {
  id = try try cells.get(offset)
  settings.get(id)?.assignment
}

// The array has room for a period twice, and elements that are a period apart have their values
// from the same assignment, or are both unset.
spec fn owners_repeat(cells: [SettingId?], settings: [Setting], period: Int) -> Bool {
  2 * period <= cells.size and every offset in period..cells.size {
    owner(cells, settings, offset) == owner(cells, settings, offset - period)
  }
}

spec fn pieces_with(all: [Piece], shape: [Bounds], offset: Int) -> Int {
  all.count(piece => fills(shape, piece.axes, offset))
}

// It's inside the array, and all its elements have their values from its assignment.
spec fn Piece.is_owned(self, shape: [Bounds], cells: [SettingId?], settings: [Setting]) -> Bool {
  opaque

  all_fit(shape, @axes) and every offset in 0..cells.size {
    if fills(shape, @axes, offset) { owner(cells, settings, offset) == @assignment }
  }
}

// Each is the value of the element in its slot.
spec fn are_values_of(
  values: [Value],
  shape: [Bounds],
  axes: [Steps],
  cells: [SettingId?],
  settings: [Setting],
) -> Bool {
  every slot, value in values {
    cells.get(array_order(shape, slot_indexes(axes, slot))) is some(some(id))
      and id < settings.size
      and identical(settings[id].value, value)
  }
}

spec fn are_unset(cells: [SettingId?], declaration: Declaration) -> Bool {
  cells.size == element_count(declaration.shape) and every held in cells { held is none }
}

// Settings have only been added at the end.
spec fn are_extended(before: [Setting], after: [Setting]) -> Bool {
  before.size <= after.size and identical(after[..before.size], before)
}

spec fn names_variable(
  group: Name,
  statement: Statement,
  declarations: [Declaration],
  variable: Int,
) -> Bool {
  declarations.get(variable) is some(declaration)
    and declaration.is_named(group.text, statement.name.text)
}

// It has the elements that its statement selects, and room in them for that statement's values,
// which are among the settings.
spec fn Prepared.is_ready(
  self,
  declarations: [Declaration],
  settings: [Setting],
  assignment: Int,
) -> Bool {
  declarations.get(@variable) is some(declaration)
    and @position == @statement.name.position
    and declaration.allows(@statement.subscripts)
    and declaration.selects(@statement.subscripts, @section)
    and are_runs_of(@runs, @statement.items, settings, assignment, declaration)
    and not runs_past(@statement.items, @section.size)
    and not overruns(@runs, @section.size)
}

// The statement was prepared to be the next assignment, and its group has this record.
spec fn Reading.can_apply(self, prepared: Prepared, record: Size) -> Bool {
  prepared.is_ready(@variables.declarations, @settings, @assignments.size)
    and record < @records.count(@variables.declarations[prepared.variable].group.lower_ascii())
}

spec fn Prepared.applied_to(self, record: Size) -> Applied {
  Applied { variable: @variable, record, statement: @statement, section: @section }
}

// It has the variable that its statement names, and the last value that that gives.
spec fn Prepared.is_checked(
  self,
  group: Name,
  declarations: [Declaration],
  settings: [Setting],
) -> Bool {
  names_variable(group, @statement, declarations, @variable)
    and @ends_with_last_value(declarations[@variable], settings)
}

spec fn Prepared.ends_with_last_value(self, declaration: Declaration, settings: [Setting]) -> Bool {
  id = @last_setting() else return is_last_value(none, declaration, @statement.items)
  settings.get(id) is some(setting)
    and is_last_value(setting.value, declaration, @statement.items)
    and declaration.element_type.holds(setting.value)
}

spec fn gives_a_value(pending: [Prepared], variable: Int) -> Bool {
  any each in pending {
    each.variable == variable and each.last_setting() is not none
  }
}

spec fn is_last_given(
  value: KeyValue,
  pending: [Prepared],
  variable: Int,
  settings: [Setting],
) -> Bool {
  any at, each in pending {
    each.variable == variable
      and each.last_setting() is some(id)
      and settings.get(id) is some(given)
      and value.stands_for(given.value)
      and not gives_a_value(pending[at + 1..], variable)
  }
}

// No group or variable has a longer name than Fortran allows.
spec fn have_standard_names(declarations: [Declaration]) -> Bool {
  every declaration in declarations { declaration.group.size <= 63 and declaration.name.size <= 63 }
}
