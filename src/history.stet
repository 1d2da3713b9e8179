// SPEC.md's rules, in terms of the statements that a text has. Only claims use these.

import ./declarations { Declaration }
import ./items { Item }
import ./parser { Statement }
import ./refusal { Refusal }
import ./section { Section }
import ./shape { element_count }
import ./value { Value }

// A statement, with the variable that it names, the record that it went to, and the elements that
// its subscripts select.
pub spec data Applied { variable: Size, record: Size, statement: Statement, section: Section }

// The item in each slot, with the repeat counts written out.
pub spec fn slot_items(items: [Item]) -> [Item] {
  last = items.last() else return []
  slot_items(items[..items.size - 1]) + range_list(0, last.count).map(_ => last)
}

// An empty slot sets nothing.
pub spec fn Applied.sets(self, variable: Int, record: Int, offset: Int) -> Bool {
  @variable == variable and @record == record and any slot, item in slot_items(@statement.items) {
    item.literal is not none and @section.element(slot) == offset
  }
}

// Which statement an element has its value from, if any.
pub spec fn last_to_set(history: [Applied], variable: Int, record: Int, offset: Int) -> Int? {
  claim if result is some(at) {
    0 <= at < history.size and history[at].sets(variable, record, offset)
  }

  claim every later in (result else -1) + 1..history.size {
    not history[later].sets(variable, record, offset)
  }

  last = history.last() else return none
  if last.sets(variable, record, offset) { return history.size - 1 }
  last_to_set(history[..history.size - 1], variable, record, offset)
}

// Whether it sets an element that the statements before it had left to one of them.
pub spec fn Applied.takes(self, before: [Applied], earlier: Int, offset: Int) -> Bool {
  @sets(@variable, @record, offset) and last_to_set(before, @variable, @record, offset) == earlier
}

// The offsets of all its variable's elements.
pub spec fn Applied.offsets(self) -> [Int] { range_list(0, element_count(@section.shape)) }

pub spec fn Applied.set_count(self) -> Int {
  @offsets().count(offset => @sets(@variable, @record, offset))
}

// `at` is its own place in the history.
pub spec fn Applied.kept_count(self, history: [Applied], at: Int) -> Int {
  @offsets().count(offset => last_to_set(history, @variable, @record, offset) == at)
}

pub spec fn Applied.taken_count(self, before: [Applied], earlier: Int) -> Int {
  @offsets().count(offset => @takes(before, earlier, offset))
}

pub spec fn runs_past(items: [Item], room: Int) -> Bool {
  any slot, item in slot_items(items) { slot >= room and item.literal is not none }
}

pub spec fn is_readable(declaration: Declaration, items: [Item]) -> Bool {
  every item in items {
    if item.literal is some(literal) { declaration.element_type.read(literal) succeeds }
  }
}

// Whether it's the last of the items' values, or is none because they're all empty slots.
pub spec fn is_last_value(found: Value?, declaration: Declaration, items: [Item]) -> Bool {
  value = found else return every item in items { item.literal is none }
  any at, item in items {
    item.literal is some(literal)
      and declaration.element_type.read(literal) returns given
      and identical(value, given)
      and every later in at + 1..items.size { items[later].literal is none }
  }
}

// The refusal is at the first value that the variable's type can't hold.
pub spec fn blames_value(declaration: Declaration, items: [Item], refusal: Refusal) -> Bool {
  any at, item in items {
    is_readable(declaration, items[..at])
      and not is_readable(declaration, items[..at + 1])
      and (refusal.is_for(:wrong_type, item.position)
        or refusal.is_for(:out_of_range, item.position))
  }
}

// The refusal is at the first value that there's no room for.
pub spec fn blames_overrun(items: [Item], room: Int, refusal: Refusal) -> Bool {
  any at, item in items {
    runs_past(items[..at + 1], room)
      and not runs_past(items[..at], room)
      and refusal.is_for(:too_many_values, item.position)
  }
}

pub spec fn Applied.is_valid(self, declarations: [Declaration]) -> Bool {
  opaque
  declarations.get(@variable) is some(declaration)
    and declaration.allows(@statement.subscripts)
    and declaration.selects(@statement.subscripts, @section)
    and not runs_past(@statement.items, @section.size)
}
