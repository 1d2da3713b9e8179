// The terms and lemmas that tie a Reading's fields to its history.

part of namelist

// Each slot has its item's setting, or is empty as its item is.
spec fn stand_for(
  ids: [SettingId?],
  items: [Item],
  settings: [Setting],
  assignment: Int,
  declaration: Declaration,
) -> Bool {
  ids.size == items.size and every slot, item in items {
    match ids[slot] {
      none => item.literal is none
      some(id) => id < settings.size and settings[id].is_from(item, assignment, declaration)
    }
  }
}

spec fn are_runs_of(
  runs: [Run],
  items: [Item],
  settings: [Setting],
  assignment: Int,
  declaration: Declaration,
) -> Bool {
  stand_for(runs.map(run => run.setting), items, settings, assignment, declaration)
    and every at, run in runs { run.count == items[at].count }
}

proof fn runs_fill_as_items_do(
  runs: [Run],
  items: [Item],
  settings: [Setting],
  assignment: Int,
  declaration: Declaration,
) {
  require are_runs_of(runs, items, settings, assignment, declaration)

  claim stand_for(slots(runs), slot_items(items), settings, assignment, declaration)

  if not runs.is_empty() {
    runs_fill_as_items_do(
      runs[..runs.size - 1],
      items[..runs.size - 1],
      settings,
      assignment,
      declaration,
    )
  }
}

proof fn runs_overrun_as_items_do(
  runs: [Run],
  items: [Item],
  settings: [Setting],
  assignment: Int,
  declaration: Declaration,
  room: Int,
) {
  require are_runs_of(runs, items, settings, assignment, declaration)

  claim overruns(runs, room) == runs_past(items, room)

  claim every size in 0..=runs.size {
    overruns(runs[..size], room) == runs_past(items[..size], room)
  } by {
    runs_fill_as_items_do(runs[..size], items[..size], settings, assignment, declaration)
  }
}

proof fn last_setting_has_last_value(
  prepared: Prepared,
  declarations: [Declaration],
  settings: [Setting],
  assignment: Int,
) {
  require prepared.is_ready(declarations, settings, assignment)

  claim prepared.ends_with_last_value(declarations[prepared.variable], settings)
}

proof fn new_settings_change_nothing(
  cells: [SettingId?],
  settings: [Setting],
  more: [Setting],
  history: [Applied],
  declaration: Declaration,
  variable: Int,
  record: Int,
) {
  about are_final(cells, settings, history, declaration, variable, record),
    are_final(cells, more, history, declaration, variable, record)

  require are_final(cells, settings, history, declaration, variable, record)
  require are_extended(settings, more)

  claim are_final(cells, more, history, declaration, variable, record)
}

proof fn other_cells_stay(
  cells: [SettingId?],
  settings: [Setting],
  history: [Applied],
  applied: Applied,
  declaration: Declaration,
  variable: Int,
  record: Int,
) {
  require are_final(cells, settings, history, declaration, variable, record)
  require variable != applied.variable or record != applied.record

  claim are_final(cells, settings, history + [applied], declaration, variable, record)
}

proof fn filling_applies(
  before: [SettingId?],
  after: [SettingId?],
  ids: [SettingId?],
  settings: [Setting],
  history: [Applied],
  applied: Applied,
  declaration: Declaration,
) {
  require are_final(before, settings, history, declaration, applied.variable, applied.record)
  require stand_for(ids, slot_items(applied.statement.items), settings, history.size, declaration)
  require is_filled(before, after, applied.section, ids)

  claim are_final(
    after,
    settings,
    history + [applied],
    declaration,
    applied.variable,
    applied.record,
  )

  prove every offset, held in after {
    is_final(
      held,
      settings,
      history + [applied],
      declaration,
      applied.variable,
      applied.record,
      offset,
    )
  } by {
    prove is_final(
      before[offset],
      settings,
      history,
      declaration,
      applied.variable,
      applied.record,
      offset,
    )
    cases applied.sets(applied.variable, applied.record, offset)
  }
}
