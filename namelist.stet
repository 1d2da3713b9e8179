// Reads Fortran namelist text, and says which assignment set each array element.

import ./src/declarations { Declaration, Variables }
import ./src/fill { Run, SettingId, fill }
import ./src/parser { Statement, next_group, next_statement }
import ./src/refusal { Position, Refusal }
import ./src/scanner { Scanner }
import ./src/shape { offset_of }
import ./src/value { Value }

// A value in the text. One that has a repeat count is the setting of several elements.
pub data Setting {
  value: Value,
  // Where the value is, which in a long list may be some lines after its variable's name.
  position: Position,
  // An index in `assignments`.
  assignment: Size,
}

pub data Assignment {
  // An index in the declarations.
  variable: Size,
  // Where the variable's name is.
  position: Position,
}

// What a text sets. It keeps its own copy of all that it needs, and never changes once it's read.
pub type Reading {
  variables: Variables,
  // For each variable, the setting that each of its elements holds, in array order.
  cells: List<List<SettingId?>>,
  settings: List<Setting> = [],
  assignments: List<Assignment> = [],
}

// Applies the text's assignments in order. If any part of it is refused, nothing is returned.
export fn parse(text: [u8], declarations: [Declaration]) -> Reading fails Refusal {
  variables = Variables(declarations)
  cells =
    declarations.map(declaration => List<SettingId?>.filled(declaration.element_count(), none))
  var reading = Reading { variables, cells }, scanner = Scanner(text)
  while next_group(edit scanner) is some(group) {
    reading.variables.check_group(group)
    while next_statement(edit scanner, group) is some(statement) {
      reading.apply(reading.variables.find(group, statement.name), statement)
    }
  }

  reading
}

// For each element of a variable, the index in `settings` of its final value, or none if the text
// never set it. The first index changes fastest. `variable` is an index in the declarations.
export fn Reading.elements(self, variable: Size) -> [SettingId?] {
  require variable < @cells.size

  @cells[variable]
}

// Every value in the text, in order, including those that were overwritten.
export fn Reading.settings(self) -> [Setting] { @settings }

// Returns where in `elements` the one with these indexes is, or none if the array has no such one.
export fn Reading.offset(self, variable: Size, indexes: [Int]) -> Size? {
  require variable < @cells.size

  offset_of(@variables.declarations[variable].shape, indexes)
}

// Every assignment, in the text's order.
export fn Reading.assignments(self) -> [Assignment] { @assignments }

fn Reading.apply(edit self, variable: Size, statement: Statement) fails Refusal {
  declaration = @variables.declarations[variable]
  section = declaration.section(statement)
  assignment = @assignments.size

  var runs = List<Run>()
  for item in statement.items {
    if item.literal is some(literal) {
      value = declaration.value(literal, item.position)
      runs.push(Run { count: item.count, setting: @settings.size })
      @settings.push(Setting { value, position: item.position, assignment })
    } else {
      runs.push(Run { count: item.count, setting: none })
    }
  }

  _ = fill(edit @cells[variable], section, runs) catch overrun {
    message = "too many values: this assignment to {declaration.name} has room for {section.size}"
    fail Refusal(:too_many_values, statement.items[overrun.run].position, message)
  }

  @assignments.push(Assignment { variable, position: statement.name.position })
}
