// Reads Fortran namelist text, and says which assignment set each array element.

part src/apply, src/copies, src/pieces, src/prepare, src/rules
part proofs/apply, proofs/reading, proofs/overwrites, proofs/counts, proofs/compact, proofs/records

import ./src/cover { are_few, count_below, cover, fill_exactly }
import ./src/declarations { Declaration, Variables }
import ./src/fill {
  Replaced, Run, SettingId, fill, find_overrun, is_filled, lists_exactly, overruns, sets, slots,
}
import ./src/history {
  Applied, blames_overrun, blames_value, is_last_value, is_readable, last_to_set, runs_past,
  slot_items,
}
import ./src/items { Item }
import ./src/parser { Name, Statement, next_group, next_statement }
import ./src/records { KeyValue, Record, Records }
import ./src/refusal { Position, Refusal }
import ./src/repeating { KeyVariable, RepeatingGroup, Repetition, check_repeating }
import ./src/scanner { Scanner }
import ./src/section {
  Section, Steps, all_fit, count_slots, fills, slice_is_no_larger, slice_offset,
  slice_slot_is_inside, slot_count, slot_indexes, slot_is_inside, slots_are_apart,
}
import ./src/shape {
  Bounds, array_order, element_at, element_count, indexes_of, is_element, offset_of,
}
import ./src/value { Value }
import ./src/wrap { Page, fits }
import ./src/writer { Repeat, add_value, slot_values, write_assignment, write_group_start }

// A value in the text. One that has a repeat count is the setting of several elements.
pub data Setting {
  value: Value,
  // Where the value is, which in a long list may be some lines after its variable's name.
  position: Position,
  // An index in `assignments`.
  assignment: Size,
}

pub data Assignment {
  // An index in the declarations.
  variable: Size,
  // Where the variable's name is.
  position: Position,
  // How many elements it set, and how many of those no later assignment overwrote.
  set_count: Size,
  kept_count: Size,
  // Which of its group's records it went to.
  record: Size,
}

// One assignment took some elements from another, even if it gave them the same values.
pub data Overwrite {
  // Indexes in `assignments`. Both went to the same record.
  earlier: Size,
  later: Size,
  element_count: Size,
  // Where the first of those elements is in `elements`.
  first_offset: Size,
}

// What a text sets. It keeps its own copy of all that it needs, and never changes once it's read.
pub type Reading {
  variables: Variables,
  // For each variable and each record of its group, the setting that each element holds, in array
  // order. The first record's are there from the start, to answer for a group that never appears.
  cells: List<List<List<SettingId?>>>,
  settings: List<Setting> = [],
  assignments: List<Assignment> = [],
  overwrites: List<Overwrite> = [],
  records: Records = Records(),
  // The statement behind each assignment.
  history: ProofOnly<List<Applied>> = proof_only([]),
}
  claim @cells.size == @variables.declarations.size
  claim every variable, by_record in @cells {
    by_record.size == max(1, @records.count(@variables.declarations[variable].group.lower_ascii()))
  }
  claim every variable, by_record in @cells {
    every cells in by_record {
      cells.size == element_count(@variables.declarations[variable].shape)
    }
  }
  claim @assignments.size == @history.size
  claim every at, applied in @history {
    @assignments[at].variable == applied.variable
      and @assignments[at].record == applied.record
      and @assignments[at].position == applied.statement.name.position
  }
  claim every applied in @history {
    @variables.declarations.get(applied.variable) is some(declaration)
      and applied.record < @records.count(declaration.group.lower_ascii())
  }
  // Every statement's record is among those that the compact text has.
  claim every applied in @history {
    any record in @records.in_order {
      record.group == @variables.declarations[applied.variable].group.lower_ascii()
        and record.number == applied.record
    }
  }
  claim every record in @records.in_order { @variables.has_group(record.group) }
  // Every statement was given the elements that its subscripts select, and stayed within them.
  claim every applied in @history { applied.is_valid(@variables.declarations) }
  // Each element has the value, position and assignment that the last statement to set it in its
  // record gave it.
  claim every variable, by_record in @cells {
    every record, cells in by_record {
      are_final(cells, @settings, @history, @variables.declarations[variable], variable, record)
    }
  }
  // Each overwrite has the right count and first element, and none is missing or repeated.
  claim are_overwrites_of(@overwrites, @history)
  // Each assignment counts the elements that it set, and those that it was the last to set.
  claim are_counts_of(@assignments, @history)

// Applies the text's assignments in order. If any part of it is refused, nothing is returned.
export fn parse(text: [u8], declarations: [Declaration]) -> Reading fails Refusal {
  // It gives what `parse_repeating` does with an empty list, so all that one's claims cover it.
  claim before parse_repeating(its_text, its_declarations, repeating) {
    its_text == text and its_declarations == declarations and repeating.is_empty()
  }

  claim if succeeds {
    last parse_repeating returned reading and identical(result, reading)
  }

  claim if fails given {
    any parse_repeating failed refusal { given == refusal }
  }

  claim never panics except ["deep recursion"]
  claim terminates

  parse_repeating(text, declarations, [])
}

// The same as `parse`, except that the listed groups' copies are read as records.
export fn parse_repeating(
  text: [u8],
  declarations: [Declaration],
  repeating: [RepeatingGroup],
) -> Reading fails Refusal {
  // The history that a Reading's claims are about is every statement that the parser found.
  claim if succeeds {
    result.variables.declarations == declarations
      and result.statements() == statements_parsed()
      and last next_group returned none
  }

  // Each is checked against the variable that it names, in the group that it's in, and goes to
  // that.
  claim before Reading.prepare(_, variable, statement) {
    last next_group returned some(group)
      and names_variable(group, statement, declarations, variable)
  }

  claim before Reading.apply(_, _, prepared) {
    last next_group returned some(group)
      and names_variable(group, prepared.statement, declarations, prepared.variable)
  }

  // A copy merges unless its group is listed, and then it has the listed limit and key variables.
  claim before Reading.read_merging_copy(_, _, group) {
    every listed in repeating { listed.group.lower_ascii() != group.text }
  }

  claim before Reading.read_repeating_copy(_, _, group, repetition) {
    repetition.is_listed(group.text, repeating, declarations)
  }

  // A statement's refusal reaches the caller, and a text is refused only if one of its steps is.
  claim every Reading.prepare failed refusal { fails given and given == refusal }
  claim fails
    == (Variables.new failed _
      or check_repeating failed _
      or next_group failed _
      or Variables.check_group failed _
      or is_copy_refused())

  // No text can crash it or hang it. Its recursion is only as deep as a declared rank, at most 15.
  claim never panics except ["deep recursion"]
  claim terminates

  variables = Variables(declarations)
  repetitions = check_repeating(repeating, variables)
  cells = declarations.map(declaration => List.filled_by(1, _ => unset_cells(declaration)))
  var reading = Reading { variables, cells }, scanner = Scanner(text)
  while next_group(edit scanner) is some(group) {
    decreases scanner.rest.size
    invariant not is_copy_refused()

    // No statement is left waiting from one copy to the next.
    invariant reading.statements() == statements_parsed()

    reading.variables.check_group(group)
    if repetitions.get(group.text) is some(repetition) {
      reading.read_repeating_copy(edit scanner, group, repetition)
    } else {
      reading.read_merging_copy(edit scanner, group)
    }
  }

  reading
}

// For each of a group's records, where the `&` or `$` that opens its first copy is. A record's
// number is its index here. The name may be in any case.
export fn Reading.records(self, group: Str) -> [Position] {
  @records.positions(group.lower_ascii())
}

// For each element of a variable, the index in `settings` of its final value, or none if the text
// never set it. The first index changes fastest. `variable` is an index in the declarations.
// They're those of its group's first record, and are all unset if it has none.
export fn Reading.elements(self, variable: Size) -> [SettingId?] {
  require variable < @cells.size

  spec declaration = @variables.declarations[variable]
  claim result.size == element_count(declaration.shape)
  claim are_final(result, @settings(), @history, declaration, variable, 0)

  @cells[variable][0]
}

// The same as `elements`, for one of the records of the variable's group.
export fn Reading.record_elements(self, variable: Size, record: Size) -> [SettingId?] {
  require variable < @cells.size, record < @cells[variable].size

  spec declaration = @variables.declarations[variable]
  claim result.size == element_count(declaration.shape)
  claim are_final(result, @settings(), @history, declaration, variable, record)

  @cells[variable][record]
}

// Every value in the text, in order, including those that were overwritten.
export fn Reading.settings(self) -> [Setting] { @settings }

// Returns where in `elements` the one with these indexes is, or none if the array has no such one.
export fn Reading.offset(self, variable: Size, indexes: [Int]) -> Size? {
  require variable < @cells.size

  spec shape = @variables.declarations[variable].shape
  claim (result is not none) == is_element(shape, indexes)
  claim if result is some(offset) {
    offset == array_order(shape, indexes) and offset < @elements(variable).size
  }

  claim never panics except ["deep recursion"]

  offset_of(@variables.declarations[variable].shape, indexes)
}

// Names one of `elements` as the text would, as in `grid(2,-1)`.
export fn Reading.element_name(self, variable: Size, offset: Size) -> Text {
  require variable < @cells.size, offset < @cells[variable][0].size

  spec declared = @variables.declarations[variable]
  spec subscripts = element_at(declared.shape, offset).map(index => signed_decimal(index))
  claim result.bytes
    == declared.name.bytes
      + if subscripts.is_empty() { [] } else { ['('] + subscripts.join(",") + [')'] }
  claim never panics

  declaration = @variables.declarations[variable]
  if declaration.shape.is_empty() { return declaration.name }
  indexes = indexes_of(declaration.shape, offset).map(index => "{index}")
  "{declaration.name}({indexes.join(",")})"
}

// Every assignment, in the text's order.
export fn Reading.assignments(self) -> [Assignment] {
  claim result == @assignments and are_counts_of(result, @history)

  @assignments
}

// One item for each pair of assignments, ordered by `later` and then by `earlier`.
export fn Reading.overwrites(self) -> [Overwrite] {
  claim are_overwrites_of(result, @history)

  @overwrites
}

// Writes a namelist that gives the same final values, with one copy for each record. It sets each
// element at most once, beside a comment that says where the assignment that set it is in the
// original text. No line is longer than 80 bytes, so long as no name is longer than 63.
export fn Reading.compact(self) -> List<u8> {
  // Each record is written once, in order.
  claim Reading.write_record.calls.size == @records.in_order.size
  claim before Reading.write_record(_, _, record) {
    @records.in_order.get(Reading.write_record.calls.size) == record
  }

  claim if have_standard_names(@variables.declarations) { fits(result) }
  claim never uses Reading.write_variable except [Reading.write_record]
  claim never panics except ["deep recursion"]
  claim terminates

  var out = Page()

  // A model reads its records one after another, so they keep their order, and an empty one stays.
  for record in @records.in_order { @write_record(edit out, record) }

  out.into_bytes()
}

fn Reading.write_record(self, edit out: Page, record: Record) {
  proved require @records.in_order.has(record)

  // Each of its group's variables is written once, under that group's name, and from this record.
  claim every variable, declaration in @variables.declarations {
    (Reading.write_variable(variable: variable) called)
      == (declaration.group.lower_ascii() == record.group)
  }

  claim before Reading.write_variable(_, _, written, number) {
    not Reading.write_variable(variable: written) called
      and number == record.number
      and last write_group_start(_, group) returned _
      and group == record.group
  }

  spec should_fit = (old out).has_fitting_lines() and have_standard_names(@variables.declarations)
  claim if should_fit { out.has_fitting_lines() }

  write_group_start(edit out, record.group)
  members = @variables.members(record.group)
  for at, variable in members {
    invariant if should_fit { out.has_fitting_lines() }
    invariant every other in 0..@variables.declarations.size {
      (Reading.write_variable(variable: other) called) == members[..at].has(other)
    }

    @write_variable(edit out, variable, record.number)
  }

  out.add("/")
  out.end_line()
}
