// Why a Reading's claims still hold once a statement has been applied. Each lemma takes the Reading
// as it was before, and some of what replaces its fields.

part of namelist

proof fn overwrites_stay_right(
  was: Reading,
  prepared: Prepared,
  record: Size,
  replaced: [Replaced],
  added: [Overwrite],
) {
  require was.can_apply(prepared, record)

  spec cells = was.cells[prepared.variable][record]
  spec applied = prepared.applied_to(record)
  spec ids = slots(prepared.runs)

  require lists_exactly(replaced, cells, prepared.section, ids)
  require is_tally(added, replaced, was.settings, was.history.size)

  claim are_overwrites_of(was.overwrites + added, was.history + [applied])
  claim every overwrite in added { overwrite.earlier < was.assignments.size }
  claim every at, assignment in was.assignments {
    lost_in(added, at) == applied.taken_count(was.history, at)
      and lost_in(added, at) <= assignment.kept_count
  }

  Reading { variables, settings, history, .. } = was
  declaration = variables.declarations[prepared.variable]
  runs_fill_as_items_do(prepared.runs, applied.statement.items, settings, history.size, declaration)
  replaced_are_taken(replaced, cells, ids, settings, history, applied, declaration)
  tally_has_what_is_taken(added, replaced, settings, history, applied)
  what_is_taken_was_kept(was.assignments, history, applied, variables.declarations)
  tally_reports_all(was.overwrites, added, replaced, settings, history, applied)
}

proof fn values_count_what_is_set(was: Reading, prepared: Prepared, record: Size) {
  require was.can_apply(prepared, record)

  spec applied = prepared.applied_to(record)
  claim prepared.runs.sum(run => run.value_count()) == applied.set_count()

  Reading { variables, settings, history, .. } = was
  declaration = variables.declarations[prepared.variable]
  runs_fill_as_items_do(prepared.runs, applied.statement.items, settings, history.size, declaration)
  runs_count_elements(prepared.runs, settings, applied, history.size, declaration)
}

proof fn cells_stay_final(
  was: Reading,
  prepared: Prepared,
  record: Size,
  now: [List<List<SettingId?>>],
) {
  require was.can_apply(prepared, record)
  require now.size == was.cells.size and every variable, by_record in now {
    by_record.size == was.cells[variable].size and every number, cells in by_record {
      if variable == prepared.variable and number == record {
        is_filled(was.cells[variable][number], cells, prepared.section, slots(prepared.runs))
      } else {
        cells == was.cells[variable][number]
      }
    }
  }

  spec declarations = was.variables.declarations
  spec applied = prepared.applied_to(record)
  spec longer = was.history + [applied]
  claim every variable, by_record in now {
    every number, cells in by_record {
      are_final(cells, was.settings, longer, declarations[variable], variable, number)
    }
  } by {
    Reading { settings, history, .. } = was
    before = was.cells[variable][number]
    declared = declarations[variable]
    if variable == prepared.variable and number == record {
      runs_fill_as_items_do(
        prepared.runs, applied.statement.items, settings, history.size, declared,
      )
      filling_applies(before, cells, slots(prepared.runs), settings, history, applied, declared)
    } else {
      other_cells_stay(before, settings, history, applied, declared, variable, number)
    }
  }
}

proof fn counts_stay_right(
  was: Reading,
  prepared: Prepared,
  record: Size,
  overwrites: [Overwrite],
  now: [Assignment],
) {
  require was.can_apply(prepared, record)

  spec applied = prepared.applied_to(record)
  spec last = was.history.size

  require every at in 0..last {
    lost_in(overwrites, at) == applied.taken_count(was.history, at)
  }

  require now.size == last + 1, are_deducted(was.assignments, now[..last], overwrites)
  require now[last].set_count == applied.set_count()
  require now[last].kept_count == now[last].set_count

  claim are_counts_of(now, was.history + [applied])

  deducting_keeps_counts(
    was.assignments,
    now[..last],
    now[last],
    overwrites,
    was.history,
    applied,
    was.variables.declarations,
  )
}
