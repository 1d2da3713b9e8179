// Why each assignment's counts are right.

part of namelist

// How many elements an assignment lost in some overwrites.
spec fn lost_in(overwrites: [Overwrite], earlier: Int) -> Int {
  overwrites.sum(overwrite => if overwrite.earlier == earlier {
    overwrite.element_count
  } else {
    0
  })
}

spec fn are_deducted(before: [Assignment], after: [Assignment], overwrites: [Overwrite]) -> Bool {
  after.size == before.size and every at, was in before {
    after[at].kept_count == was.kept_count - lost_in(overwrites, at)
      and after[at] == Assignment { ..was, kept_count: after[at].kept_count }
  }
}

proof fn runs_count_slots(runs: [Run]) {
  claim runs.sum(run => run.value_count()) == slots(runs).count(id => id is not none)

  if not runs.is_empty() { runs_count_slots(runs[..runs.size - 1]) }
}

proof fn slots_count_elements(section: Section, ids: [SettingId?]) {
  require every slot, id in ids { slot < section.size or id is none }

  spec offsets = range_list(0, element_count(section.shape))
  claim ids.count(id => id is not none) == offsets.count(offset => sets(section, ids, offset))

  if ids.is_empty() { return }
  last = ids.size - 1
  slots_count_elements(section, ids[..last])
  if ids[last] is none { return }

  slot_is_inside(section, last)
  prove every slot in 0..last { section.element(slot) != section.element(last) } by {
    slots_are_apart(section, slot, last)
  }

  count_differs_at(
    offsets,
    section.element(last),
    offset => sets(section, ids, offset),
    offset => sets(section, ids[..last], offset),
  )
}

proof fn runs_count_elements(
  runs: [Run],
  settings: [Setting],
  applied: Applied,
  assignment: Int,
  declaration: Declaration,
) {
  require stand_for(
    slots(runs),
    slot_items(applied.statement.items),
    settings,
    assignment,
    declaration,
  )
  require not overruns(runs, applied.section.size)

  claim runs.sum(run => run.value_count()) == applied.set_count()

  runs_count_slots(runs)
  slots_count_elements(applied.section, slots(runs))
  count_same(
    applied.offsets(),
    offset => sets(applied.section, slots(runs), offset),
    offset => applied.sets(applied.variable, applied.record, offset),
  )
}

proof fn what_is_taken_is_not_kept(before: [Applied], applied: Applied, earlier: Int) {
  require 0 <= earlier < before.size
  require if before[earlier].variable == applied.variable {
    before[earlier].section.shape == applied.section.shape
  }

  spec loser = before[earlier]
  claim loser.kept_count(before + [applied], earlier)
    == loser.kept_count(before, earlier) - applied.taken_count(before, earlier)
}

proof fn what_is_taken_was_kept(
  assignments: [Assignment],
  before: [Applied],
  applied: Applied,
  declarations: [Declaration],
) {
  require are_counts_of(assignments, before)
  require applied.is_valid(declarations), every earlier in before { earlier.is_valid(declarations) }

  claim every at, assignment in assignments {
    applied.taken_count(before, at) <= assignment.kept_count
  } by {
    what_is_taken_is_not_kept(before, applied, at)
  }
}

proof fn one_overwrite_has_the_loss(overwrites: [Overwrite], earlier: Int) {
  require every b in 0..overwrites.size {
    every a in 0..b { overwrites[a].earlier < overwrites[b].earlier }
  }

  claim every overwrite in overwrites {
    if overwrite.earlier == earlier { lost_in(overwrites, earlier) == overwrite.element_count }
  }

  claim lost_in(overwrites, earlier) == 0
    or any overwrite in overwrites { overwrite.earlier == earlier }

  if not overwrites.is_empty() {
    one_overwrite_has_the_loss(overwrites[..overwrites.size - 1], earlier)
  }
}

proof fn tally_has_what_is_taken(
  overwrites: [Overwrite],
  replaced: [Replaced],
  settings: [Setting],
  before: [Applied],
  applied: Applied,
) {
  require are_taken(replaced, settings, before, applied)
  require is_tally(overwrites, replaced, settings, before.size)

  claim every earlier in 0..before.size {
    lost_in(overwrites, earlier) == applied.taken_count(before, earlier)
  } by {
    losses_count_taken(replaced, settings, before, applied, earlier)
    one_overwrite_has_the_loss(overwrites, earlier)
  }
}

proof fn deducting_keeps_counts(
  was: [Assignment],
  now: [Assignment],
  added: Assignment,
  overwrites: [Overwrite],
  before: [Applied],
  applied: Applied,
  declarations: [Declaration],
) {
  require are_counts_of(was, before), are_deducted(was, now, overwrites)
  require applied.is_valid(declarations), every earlier in before { earlier.is_valid(declarations) }
  require every earlier in 0..before.size {
    lost_in(overwrites, earlier) == applied.taken_count(before, earlier)
  }

  require added.set_count == applied.set_count(), added.kept_count == added.set_count

  claim are_counts_of(now + [added], before + [applied])

  prove every at, earlier in before {
    now[at].kept_count == earlier.kept_count(before + [applied], at)
  } by {
    what_is_taken_is_not_kept(before, applied, at)
  }
}
