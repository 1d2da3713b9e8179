// Applies one prepared statement to a Reading, and records what it overwrites.

part of namelist

fn Reading.apply(edit self, record: Size, prepared: Prepared) {
  proved require @can_apply(prepared, record)

  claim never panics except ["deep recursion"]
  claim identical(@variables, old @variables) and identical(@records, old @records)
  claim identical(@settings, old @settings)
  claim identical(@history, old @history + [prepared.applied_to(record)])

  Prepared { variable, position, section, runs, .. } = prepared
  replaced = fill(edit @cells[variable][record], section, runs)

  overwrites = tally(replaced, @settings, later: @assignments.size)
  proof overwrites_stay_right(old self, prepared, record, replaced, overwrites)
  deduct(edit @assignments, overwrites)
  @overwrites.extend(overwrites)

  proof values_count_what_is_set(old self, prepared, record)
  set_count = runs.sum(run => run.value_count())
  @assignments.push(Assignment { variable, position, set_count, kept_count: set_count, record })

  @history = proof_only(@history + [prepared.applied_to(record)])
  proof cells_stay_final(old self, prepared, record, @cells)
  proof counts_stay_right(old self, prepared, record, overwrites, @assignments)
}

// Adds up the replaced elements by the assignment that lost them.
fn tally(replaced: [Replaced], settings: [Setting], later: Size) -> List<Overwrite> {
  proved require every lost in replaced { lost.setting < settings.size }

  claim never panics
  claim is_tally(result, replaced, settings, later)

  var by_earlier = Map<Size, Overwrite>()
  for at, lost in replaced {
    invariant every earlier, overwrite in by_earlier {
      overwrite.earlier == earlier
        and overwrite.later == later
        and overwrite.adds_up(replaced[..at], settings)
    }

    invariant every done in replaced[..at] {
      done.setting < settings.size and by_earlier.has(settings[done.setting].assignment)
    }

    earlier = settings[lost.setting].assignment
    fresh = Overwrite { earlier, later, element_count: 0, first_offset: lost.offset }
    edit overwrite = by_earlier.get_or_insert(earlier, fresh)
    overwrite.element_count += 1
    overwrite.first_offset = min(overwrite.first_offset, lost.offset)
  }

  by_earlier.values().sorted_by(each => each.earlier)
}

fn deduct(edit assignments: [Assignment], overwrites: [Overwrite]) {
  proved require every overwrite in overwrites { overwrite.earlier < assignments.size }
  proved require every at, assignment in assignments {
    lost_in(overwrites, at) <= assignment.kept_count
  }

  claim never panics
  claim are_deducted(old assignments, assignments, overwrites)

  for at, overwrite in overwrites {
    invariant are_deducted(old assignments, assignments, overwrites[..at])

    assignments[overwrite.earlier].kept_count -= overwrite.element_count
  }
}
