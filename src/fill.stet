// Lays one assignment's values into an array.

import ./section { Section, slot_is_inside, slots_are_apart }
import ./shape { element_count }

// Names one of the values in the text. An element holds one of these and not a copy of the value,
// so its value and its source line can't come apart.
pub type SettingId = Size

// `count` slots in a row that all get one setting, or that are all empty.
pub data Run { count: Int, setting: SettingId? } where count >= 1

pub fn Run.value_count(self) -> Int {
  if @setting is none { 0 } else { @count }
}

// An element that already held a setting, and has lost it.
pub data Replaced { offset: Size, setting: SettingId }

// What each slot gets, with the repeat counts written out.
pub spec fn slots(runs: [Run]) -> [SettingId?] {
  last = runs.last() else return []
  slots(runs[..runs.size - 1]) + range_list(0, last.count).map(_ => last.setting)
}

pub spec fn overruns(runs: [Run], room: Int) -> Bool {
  any slot, setting in slots(runs) { slot >= room and setting is not none }
}

// Returns the index of the first run that has a value past the end. Empty slots may go past it,
// since they set nothing.
pub fn find_overrun(runs: [Run], room: Size) -> Size? {
  claim (result is not none) == overruns(runs, room)
  claim if result is some(at) {
    at < runs.size and overruns(runs[..at + 1], room) and not overruns(runs[..at], room)
  }

  var left = room
  for at, run in runs {
    invariant left == max(room - slots(runs[..at]).size, 0)

    if run.count > left and run.setting is not none { return at }

    left -= min(run.count, left)
  }

  none
}

// Every slot in `settings` that isn't empty has set its element, and nothing else has changed.
pub spec fn is_filled(
  before: [SettingId?],
  after: [SettingId?],
  section: Section,
  settings: [SettingId?],
) -> Bool {
  after.size == before.size
    and (every slot, setting in settings {
      if setting is not none { after.get(section.element(slot)) == some(setting) }
    })
    and every offset in 0..after.size {
      after[offset] == before[offset] or sets(section, settings, offset)
    }
}

// Whether one of the slots gives this element a value.
pub spec fn sets(section: Section, settings: [SettingId?], offset: Int) -> Bool {
  any slot, setting in settings { setting is not none and section.element(slot) == offset }
}

// Each item is about a different element, and has the setting which that held.
spec fn are_held_in(replaced: [Replaced], before: [SettingId?]) -> Bool {
  every at, lost in replaced {
    lost.offset < before.size
      and before[lost.offset] == lost.setting
      and every earlier in 0..at { replaced[earlier].offset != lost.offset }
  }
}

spec fn lists(replaced: [Replaced], offset: Int) -> Bool {
  any lost in replaced { lost.offset == offset }
}

// The list has just the elements that had a value and were given another, once each.
pub spec fn lists_exactly(
  replaced: [Replaced],
  before: [SettingId?],
  section: Section,
  settings: [SettingId?],
) -> Bool {
  are_held_in(replaced, before) and every offset, held in before {
    lists(replaced, offset) == (held is not none and sets(section, settings, offset))
  }
}

// Puts the runs into a section of an array, and returns the elements that were already set.
pub fn fill(edit cells: [SettingId?], section: Section, runs: [Run]) -> List<Replaced> {
  proved require cells.size == element_count(section.shape), not overruns(runs, section.size)

  claim never panics except ["deep recursion"]
  claim is_filled(old cells, cells, section, slots(runs))

  // An empty slot, or one that the values don't reach, keeps what it had.
  claim every slot in 0..section.size {
    if slot >= slots(runs).size or slots(runs)[slot] is none {
      cells.get(section.element(slot)) == (old cells).get(section.element(slot))
    }
  }

  // No element loses a setting without that being reported.
  claim lists_exactly(result, old cells, section, slots(runs))

  prove every a in 0..section.size {
    every b in 0..a { section.element(a) != section.element(b) }
  } by {
    slots_are_apart(section, a, b)
  }

  var replaced = List<Replaced>(), start: Size = 0
  for at, run in runs {
    invariant start == min(slots(runs[..at]).size, section.size)

    // The array is as it would be if the assignment had ended after the runs so far.
    invariant is_filled(old cells, cells, section, slots(runs[..at]))
    invariant lists_exactly(replaced, old cells, section, slots(runs[..at]))

    proof slots_of_prefix(runs, at + 1)
    end = start + min(run.count, section.size - start)
    if run.setting is some(setting) {
      set_slots(edit cells, section, start, end, setting, edit replaced)
    }

    start = end
  }

  replaced
}

fn set_slots(
  edit cells: [SettingId?],
  section: Section,
  start: Size,
  end: Size,
  setting: SettingId,
  edit replaced: List<Replaced>,
) {
  require start <= end <= section.size
  proved require cells.size == element_count(section.shape)

  claim never panics except ["deep recursion"]
  claim (old replaced).is_prefix_of(replaced)
  claim are_held_in(replaced[old replaced.size..], old cells)
  claim every offset, held in old cells {
    lists(replaced[old replaced.size..], offset)
      == (held is not none and any slot in start..end { section.element(slot) == offset })
  }

  claim every slot in start..end { cells.get(section.element(slot)) == some(some(setting)) }
  claim every offset in 0..cells.size {
    cells[offset] == (old cells)[offset]
      or any slot in start..end { section.element(slot) == offset }
  }

  for slot in start..end {
    invariant every offset, held in old cells {
      lists(replaced[old replaced.size..], offset)
        == (held is not none and any done in start..slot { section.element(done) == offset })
    }

    prove every done in start..slot { section.element(done) != section.element(slot) } by {
      slots_are_apart(section, done, slot)
    }

    proof slot_is_inside(section, slot)
    offset = section.offset(slot)
    if cells[offset] is some(earlier) { replaced.push(Replaced { offset, setting: earlier }) }
    cells[offset] = setting
  }
}

proof fn slots_of_prefix(runs: [Run], size: Int) {
  require 0 <= size <= runs.size

  spec prefix = slots(runs[..size])
  claim prefix.size <= slots(runs).size and prefix == slots(runs)[..prefix.size]

  if size < runs.size { slots_of_prefix(runs[..runs.size - 1], size) }
}
