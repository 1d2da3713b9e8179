// Why adding up the replaced elements gives the right overwrites.

part of namelist

spec fn is_lost_by(lost: Replaced, settings: [Setting], assignment: Int) -> Bool {
  lost.setting < settings.size and settings[lost.setting].assignment == assignment
}

spec fn Overwrite.adds_up(self, replaced: [Replaced], settings: [Setting]) -> Bool {
  @element_count == replaced.count(lost => is_lost_by(lost, settings, @earlier))
    and (any lost in replaced {
      is_lost_by(lost, settings, @earlier) and lost.offset == @first_offset
    })
    and every lost in replaced {
      if is_lost_by(lost, settings, @earlier) { @first_offset <= lost.offset }
    }
}

spec fn is_tally(
  overwrites: [Overwrite],
  replaced: [Replaced],
  settings: [Setting],
  later: Int,
) -> Bool {
  (every overwrite in overwrites {
    overwrite.later == later and overwrite.adds_up(replaced, settings)
  })
    and (every lost in replaced {
      any overwrite in overwrites { is_lost_by(lost, settings, overwrite.earlier) }
    })
    and every at in 1..overwrites.size { overwrites[at - 1].earlier < overwrites[at].earlier }
}

spec fn are_apart(replaced: [Replaced], size: Int) -> Bool {
  every at, lost in replaced {
    lost.offset < size and every before in 0..at { replaced[before].offset != lost.offset }
  }
}

spec fn lists_loss(replaced: [Replaced], settings: [Setting], earlier: Int, offset: Int) -> Bool {
  any lost in replaced {
    lost.offset == offset and is_lost_by(lost, settings, earlier)
  }
}

// The list has just the elements that the statement takes, each under the one that it's taken from.
spec fn are_taken(
  replaced: [Replaced],
  settings: [Setting],
  before: [Applied],
  applied: Applied,
) -> Bool {
  opaque

  are_apart(replaced, applied.offsets().size)
    and (every lost in replaced {
      lost.setting < settings.size and settings[lost.setting].assignment < before.size
    })
    and every earlier in 0..before.size {
      every offset in 0..applied.offsets().size {
        applied.takes(before, earlier, offset) == lists_loss(replaced, settings, earlier, offset)
      }
    }
}

proof fn replaced_are_taken(
  replaced: [Replaced],
  cells: [SettingId?],
  ids: [SettingId?],
  settings: [Setting],
  before: [Applied],
  applied: Applied,
  declaration: Declaration,
) {
  require cells.size == applied.offsets().size
  require are_final(cells, settings, before, declaration, applied.variable, applied.record)
  require stand_for(ids, slot_items(applied.statement.items), settings, before.size, declaration)
  require lists_exactly(replaced, cells, applied.section, ids)

  claim are_taken(replaced, settings, before, applied)

  prove every offset in 0..cells.size {
    sets(applied.section, ids, offset) == applied.sets(applied.variable, applied.record, offset)
  }
}

proof fn losses_count_elements(replaced: [Replaced], settings: [Setting], earlier: Int, size: Int) {
  require size >= 0, are_apart(replaced, size)

  claim replaced.count(lost => is_lost_by(lost, settings, earlier))
    == range_list(0, size).count(offset => lists_loss(replaced, settings, earlier, offset))

  if replaced.last() is some(last) {
    others = replaced[..replaced.size - 1]
    losses_count_elements(others, settings, earlier, size)
    count_differs_at(
      range_list(0, size),
      last.offset,
      offset => lists_loss(replaced, settings, earlier, offset),
      offset => lists_loss(others, settings, earlier, offset),
    )
  }
}

proof fn losses_count_taken(
  replaced: [Replaced],
  settings: [Setting],
  before: [Applied],
  applied: Applied,
  earlier: Int,
) {
  require are_taken(replaced, settings, before, applied), 0 <= earlier < before.size

  claim replaced.count(lost => is_lost_by(lost, settings, earlier))
    == applied.taken_count(before, earlier)

  losses_count_elements(replaced, settings, earlier, applied.offsets().size)
}

proof fn tally_reports_all(
  reported: [Overwrite],
  added: [Overwrite],
  replaced: [Replaced],
  settings: [Setting],
  before: [Applied],
  applied: Applied,
) {
  require are_overwrites_of(reported, before)
  require are_taken(replaced, settings, before, applied)
  require is_tally(added, replaced, settings, before.size)

  claim are_overwrites_of(reported + added, before + [applied])

  history = before + [applied]
  prove every later in 0..=before.size { identical(history[..later], before[..later]) }
  prove every earlier in 0..before.size {
    replaced.count(lost => is_lost_by(lost, settings, earlier))
      == applied.taken_count(before, earlier)
  } by {
    losses_count_taken(replaced, settings, before, applied, earlier)
  }

  prove every overwrite in reported { overwrite.is_right(history) }
  prove every overwrite in added { overwrite.is_right(history) }
}
