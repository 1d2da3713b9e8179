// Applies one prepared statement to a Reading, and records what it overwrites.

part of namelist

fn Reading.apply(edit self, record: Size, prepared: Prepared) {
  proved require prepared.is_ready(@variables.declarations, @settings, @assignments.size)
  proved require record
    < @records.count(@variables.declarations[prepared.variable].group.lower_ascii())

  claim never panics except ["deep recursion"]
  claim identical(@variables, old @variables) and identical(@records, old @records)
  claim identical(@settings, old @settings)
  claim identical(@history, old @history + [prepared.applied_to(record)])

  Prepared { variable, position, section, runs, .. } = prepared
  assignment = @assignments.size
  replaced = fill(edit @cells[variable][record], section, runs)

  spec declaration = @variables.declarations[variable]
  spec statement = prepared.statement
  spec before = old @history
  spec applied = prepared.applied_to(record)
  spec was = (old @cells)[variable][record]
  proof runs_fill_as_items_do(runs, statement.items, @settings, assignment, declaration)
  proof replaced_are_taken(replaced, was, slots(runs), @settings, before, applied, declaration)
  proof runs_count_elements(runs, @settings, applied, assignment, declaration)

  overwrites = tally(replaced, @settings, assignment)
  proof tally_has_what_is_taken(overwrites, replaced, @settings, before, applied)
  proof what_is_taken_was_kept(@assignments, before, applied, @variables.declarations)
  deduct(edit @assignments, overwrites)
  @overwrites.extend(overwrites)

  set_count = runs.sum(run => run.value_count())
  @assignments.push(Assignment { variable, position, set_count, kept_count: set_count, record })

  @history = proof_only(before + [applied])

  // The rest shows that the Reading's claims hold for this longer history.
  proof filling_applies(
    was,
    @cells[variable][record],
    slots(runs),
    @settings,
    before,
    applied,
    declaration,
  )
  prove every other, by_record in @cells {
    every number, cells in by_record {
      if other != variable or number != record {
        are_final(cells, @settings, @history, @variables.declarations[other], other, number)
      }
    }
  } by {
    other_cells_stay(
      cells,
      @settings,
      before,
      applied,
      @variables.declarations[other],
      other,
      number,
    )
  }

  proof tally_reports_all(old @overwrites, overwrites, replaced, @settings, before, applied)
  proof deducting_keeps_counts(
    old @assignments,
    @assignments[..assignment],
    @assignments[assignment],
    overwrites,
    before,
    applied,
    @variables.declarations,
  )
}

// Adds up the replaced elements by the assignment that lost them.
fn tally(replaced: [Replaced], settings: [Setting], later: Size) -> List<Overwrite> {
  proved require every lost in replaced { lost.setting < settings.size }

  claim never panics
  claim is_tally(result, replaced, settings, later)

  var by_earlier = Map<Size, Overwrite>()
  for at, lost in replaced {
    invariant every earlier, overwrite in by_earlier {
      overwrite.earlier == earlier
        and overwrite.later == later
        and overwrite.adds_up(replaced[..at], settings)
    }

    invariant every done in replaced[..at] {
      done.setting < settings.size and by_earlier.has(settings[done.setting].assignment)
    }

    earlier = settings[lost.setting].assignment
    fresh = Overwrite { earlier, later, element_count: 0, first_offset: lost.offset }
    edit overwrite = by_earlier.get_or_insert(earlier, fresh)
    overwrite.element_count += 1
    overwrite.first_offset = min(overwrite.first_offset, lost.offset)
  }

  by_earlier.values().sorted_by(each => each.earlier)
}

fn deduct(edit assignments: [Assignment], overwrites: [Overwrite]) {
  proved require every overwrite in overwrites { overwrite.earlier < assignments.size }
  proved require every at, assignment in assignments {
    lost_in(overwrites, at) <= assignment.kept_count
  }

  claim never panics
  claim are_deducted(old assignments, assignments, overwrites)

  for at, overwrite in overwrites {
    invariant are_deducted(old assignments, assignments, overwrites[..at])

    assignments[overwrite.earlier].kept_count -= overwrite.element_count
  }
}
