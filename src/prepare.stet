// Checks one statement and reads its values, which needs no record. After that, applying it can't
// fail.

part of namelist

// A statement that has no fault, as the elements that it selects and the settings that it gives
// them.
data Prepared {
  variable: Size,
  // Where the variable's name is.
  position: Position,
  section: Section,
  runs: List<Run>,
  statement: ProofOnly<Statement>,
}

// Adds the statement's values to the settings. `assignment` is the index that it will have in the
// assignments once it's applied.
fn Reading.prepare(edit self, variable: Size, statement: Statement, assignment: Size) -> Prepared
    fails Refusal {
  require variable < @cells.size

  spec declared = old @variables.declarations[variable]
  claim never panics except ["deep recursion"]
  claim identical(@variables, old @variables) and identical(@records, old @records)
  claim identical(@history, old @history) and are_extended(old @settings, @settings)
  claim if succeeds {
    result.variable == variable
      and result.statement == statement
      and identical(result.section, declared.section(statement))
      and result.is_ready(@variables.declarations, @settings, assignment)
  }

  // It checks the subscripts, then the values, and then the room for them.
  claim if not declared.allows(statement.subscripts) {
    fails refusal and declared.blames_subscript(statement, refusal)
  }

  claim if declared.allows(statement.subscripts) and not is_readable(declared, statement.items) {
    fails refusal and blames_value(declared, statement.items, refusal)
  }

  claim if declared.section(statement) returns target and is_readable(declared, statement.items) {
    fails == runs_past(statement.items, target.size)
      and if fails refusal { blames_overrun(statement.items, target.size, refusal) }
  }

  declaration = @variables.declarations[variable]
  section = declaration.section(statement)
  runs = add_settings(edit @settings, statement.items, assignment, declaration)
  proof runs_overrun_as_items_do(
    runs, statement.items, @settings, assignment, declaration, section.size,
  )
  if find_overrun(runs, section.size) is some(at) {
    message = "too many values: this assignment to {declaration.name} has room for {section.size}"
    fail Refusal(:too_many_values, statement.items[at].position, message)
  }

  position = statement.name.position
  Prepared { variable, position, section, runs, statement: proof_only(statement) }
}

// Adds a setting for each value, and returns a run for each item.
fn add_settings(
  edit settings: List<Setting>,
  items: [Item],
  assignment: Size,
  declaration: Declaration,
) -> List<Run> fails Refusal {
  claim are_extended(old settings, settings)
  claim succeeds == is_readable(declaration, items)
  claim if fails refusal { blames_value(declaration, items, refusal) }
  claim if succeeds {
    are_runs_of(result, items, settings, assignment, declaration)
  }

  var runs = List<Run>()
  for item in items {
    if item.literal is some(literal) {
      value = declaration.value(literal, item.position)
      runs.push(Run { count: item.count, setting: settings.size })
      settings.push(Setting { value, position: item.position, assignment })
    } else {
      runs.push(Run { count: item.count, setting: none })
    }
  }

  runs
}

// Returns none if the statement has only empty slots.
fn Prepared.last_setting(self) -> SettingId? {
  @runs.last_where(run => run.setting is not none)?.setting
}
