// Reads one copy of a group, and applies its statements to a record.

part of namelist

// A statement that has been checked, and is waiting for its copy's record to be chosen.
data Pending { variable: Size, statement: Statement }

// All the copies of a group that isn't listed go to one record.
fn Reading.read_merging_copy(edit self, edit scanner: Scanner, group: parser.Name) fails Refusal {
  if @records.count(group.text) == 0 { _ = @start_record(group) }
  while next_statement(edit scanner, group) is some(statement) {
    decreases scanner.rest.size

    @apply(@variables.find(group, statement.name), 0, statement)
  }
}

// Nothing is applied until the copy's end, since only then can it be given a record. But each
// statement is checked as it's read, so that its fault is refused before a later one's.
fn Reading.read_repeating_copy(
  edit self,
  edit scanner: Scanner,
  group: parser.Name,
  repetition: Repetition,
) fails Refusal {
  var pending = List<Pending>()
  while next_statement(edit scanner, group) is some(statement) {
    decreases scanner.rest.size

    variable = @variables.find(group, statement.name)
    check_statement(@variables.declarations[variable], statement)
    pending.push(Pending { variable, statement })
  }

  record = @choose_record(group, repetition.limit)
  for Pending { variable, statement } in pending { @apply(variable, record, statement) }
}

fn Reading.choose_record(edit self, group: parser.Name, limit: Int) -> Size fails Refusal {
  if @records.count(group.text) >= limit {
    message = "too many records: group {group.text} has a limit of {limit}"
    fail Refusal(:too_many_records, group.position, message)
  }

  @start_record(group)
}

// Adds a record that has nothing set, and returns its number.
fn Reading.start_record(edit self, group: parser.Name) -> Size {
  record = @records.count(group.text)
  if record > 0 {
    for variable in @variables.members(group.text) {
      @cells[variable].push(unset_cells(@variables.declarations[variable]))
    }
  }

  @records.start(group)
  record
}

fn unset_cells(declaration: Declaration) -> List<SettingId?> {
  List<SettingId?>.filled(declaration.element_count(), none)
}
