// Applies one statement to a Reading, and records what it overwrites.

part of namelist

fn Reading.apply(edit self, variable: Size, record: Size, statement: Statement) fails Refusal {
  require variable < @cells.size
  proved require record < @records.count(@variables.declarations[variable].group.lower_ascii())

  spec declared = old @variables.declarations[variable]
  claim never panics except ["deep recursion"]
  claim identical(@variables, old @variables) and identical(@records, old @records)
  claim if succeeds {
    identical(
      @history,
      old @history
        + [Applied { variable, record, statement, section: declared.section(statement) }],
    )
  }

  // It checks the subscripts, then the values, and then the room for them.
  claim if not declared.allows(statement.subscripts) {
    fails refusal and declared.blames_subscript(statement, refusal)
  }

  claim if declared.allows(statement.subscripts) and not is_readable(declared, statement.items) {
    fails refusal and blames_value(declared, statement.items, refusal)
  }

  claim if declared.section(statement) returns target and is_readable(declared, statement.items) {
    fails == runs_past(statement.items, target.size)
      and if fails refusal { blames_overrun(statement.items, target.size, refusal) }
  }

  declaration = @variables.declarations[variable]
  section = declaration.section(statement)
  assignment = @assignments.size
  runs = add_settings(edit @settings, statement.items, assignment, declaration)
  proof runs_overrun_as_items_do(
    runs, statement.items, @settings, assignment, declaration, section.size,
  )

  replaced = fill(edit @cells[variable][record], section, runs) catch overrun {
    fail too_many_values(declaration, section, statement.items[overrun.run])
  }

  spec before = old @history
  spec applied = Applied { variable, record, statement, section }
  spec was = (old @cells)[variable][record]
  proof runs_fill_as_items_do(runs, statement.items, @settings, assignment, declaration)
  proof replaced_are_taken(replaced, was, slots(runs), @settings, before, applied, declaration)
  proof runs_count_elements(runs, @settings, applied, assignment, declaration)

  overwrites = tally(replaced, @settings, assignment)
  proof tally_has_what_is_taken(overwrites, replaced, @settings, before, applied)
  proof what_is_taken_was_kept(@assignments, before, applied, @variables.declarations)
  deduct(edit @assignments, overwrites)
  @overwrites.extend(overwrites)

  position = statement.name.position
  set_count = runs.sum(run => run.value_count())
  @assignments.push(Assignment { variable, position, set_count, kept_count: set_count, record })

  @history = proof_only(before + [applied])

  // The rest shows that the Reading's claims hold for this longer history.
  proof filling_applies(
    was,
    @cells[variable][record],
    slots(runs),
    @settings,
    before,
    applied,
    declaration,
  )
  prove every other, by_record in @cells {
    every number, cells in by_record {
      if other != variable or number != record {
        are_final(cells, @settings, @history, @variables.declarations[other], other, number)
      }
    }
  } by {
    other_cells_stay(
      cells,
      @settings,
      before,
      applied,
      @variables.declarations[other],
      other,
      number,
    )
  }

  proof tally_reports_all(old @overwrites, overwrites, replaced, @settings, before, applied)
  proof deducting_keeps_counts(
    old @assignments,
    @assignments[..assignment],
    @assignments[assignment],
    overwrites,
    before,
    applied,
    @variables.declarations,
  )
}

// Refuses what `apply` would, but needs no record. Returns the statement's last value, if it has
// any.
fn check_statement(declaration: Declaration, statement: Statement) -> Value? fails Refusal {
  proved require is_countable(declaration.shape)

  claim never panics except ["deep recursion"]
  claim if succeeds and result is some(value) { declaration.element_type.holds(value) }
  claim if succeeds { is_last_value(result, declaration, statement.items) }

  claim if not declaration.allows(statement.subscripts) {
    fails refusal and declaration.blames_subscript(statement, refusal)
  }

  claim if declaration.allows(statement.subscripts)
      and not is_readable(declaration, statement.items) {
    fails refusal and blames_value(declaration, statement.items, refusal)
  }

  claim if declaration.section(statement) returns target
      and is_readable(declaration, statement.items) {
    fails == runs_past(statement.items, target.size)
      and if fails refusal { blames_overrun(statement.items, target.size, refusal) }
  }

  section = declaration.section(statement)
  var settings = List<Setting>()
  runs = add_settings(edit settings, statement.items, 0, declaration)
  proof runs_overrun_as_items_do(runs, statement.items, settings, 0, declaration, section.size)
  if find_overrun(runs, section.size) is some(run) {
    fail too_many_values(declaration, section, statement.items[run])
  }

  settings.pop()?.value
}

fn too_many_values(declaration: Declaration, section: Section, item: Item) -> Refusal {
  message = "too many values: this assignment to {declaration.name} has room for {section.size}"
  Refusal(:too_many_values, item.position, message)
}

// Adds a setting for each value, and returns a run for each item.
fn add_settings(
  edit settings: List<Setting>,
  items: [Item],
  assignment: Size,
  declaration: Declaration,
) -> List<Run> fails Refusal {
  claim old settings.size <= settings.size
    and identical(settings[..old settings.size], old settings)
  claim succeeds == is_readable(declaration, items)
  claim if fails refusal { blames_value(declaration, items, refusal) }
  claim if succeeds {
    are_runs_of(result, items, settings, assignment, declaration)
  }

  claim if succeeds {
    is_last_value(settings[old settings.size..].last()?.value, declaration, items)
  }

  var runs = List<Run>()
  for item in items {
    if item.literal is some(literal) {
      value = declaration.value(literal, item.position)
      runs.push(Run { count: item.count, setting: settings.size })
      settings.push(Setting { value, position: item.position, assignment })
    } else {
      runs.push(Run { count: item.count, setting: none })
    }
  }

  runs
}

// Adds up the replaced elements by the assignment that lost them.
fn tally(replaced: [Replaced], settings: [Setting], later: Size) -> List<Overwrite> {
  proved require every lost in replaced { lost.setting < settings.size }

  claim never panics
  claim is_tally(result, replaced, settings, later)

  var by_earlier = Map<Size, Overwrite>()
  for at, lost in replaced {
    invariant every earlier, overwrite in by_earlier {
      overwrite.earlier == earlier
        and overwrite.later == later
        and overwrite.adds_up(replaced[..at], settings)
    }

    invariant every done in replaced[..at] {
      done.setting < settings.size and by_earlier.has(settings[done.setting].assignment)
    }

    earlier = settings[lost.setting].assignment
    fresh = Overwrite { earlier, later, element_count: 0, first_offset: lost.offset }
    edit overwrite = by_earlier.get_or_insert(earlier, fresh)
    overwrite.element_count += 1
    overwrite.first_offset = min(overwrite.first_offset, lost.offset)
  }

  by_earlier.values().sorted_by(each => each.earlier)
}

fn deduct(edit assignments: [Assignment], overwrites: [Overwrite]) {
  proved require every overwrite in overwrites { overwrite.earlier < assignments.size }
  proved require every at, assignment in assignments {
    lost_in(overwrites, at) <= assignment.kept_count
  }

  claim never panics
  claim are_deducted(old assignments, assignments, overwrites)

  for at, overwrite in overwrites {
    invariant are_deducted(old assignments, assignments, overwrites[..at])

    assignments[overwrite.earlier].kept_count -= overwrite.element_count
  }
}
