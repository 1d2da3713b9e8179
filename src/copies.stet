// Reads one copy of a group, and applies its statements to a record.

part of namelist

// A statement that has been checked, and is waiting for its copy's record to be chosen.
data Pending { variable: Size, statement: Statement, last_value: Value? }

// All the copies of a group that isn't listed go to one record.
fn Reading.read_merging_copy(edit self, edit scanner: Scanner, group: Name) fails Refusal {
  if @records.count(group.text) == 0 { _ = @start_record(group, []) }
  while next_statement(edit scanner, group) is some(statement) {
    decreases scanner.rest.size

    @apply(@variables.find(group, statement.name), 0, statement)
  }
}

// Nothing is applied until the copy's end, since only then is its key known. But each
// statement is checked as it's read, so that its fault is refused before a later one's.
fn Reading.read_repeating_copy(
  edit self,
  edit scanner: Scanner,
  group: Name,
  repetition: Repetition,
) fails Refusal {
  var pending = List<Pending>()
  while next_statement(edit scanner, group) is some(statement) {
    decreases scanner.rest.size

    variable = @variables.find(group, statement.name)
    last_value = check_statement(@variables.declarations[variable], statement)
    pending.push(Pending { variable, statement, last_value })
  }

  key = key_of(group, pending, repetition.keys)
  record = @choose_record(group, key, repetition.limit)
  for Pending { variable, statement, .. } in pending { @apply(variable, record, statement) }
}

// The last value that a copy gives each key variable.
fn key_of(group: Name, pending: [Pending], keys: [KeyVariable]) -> List<KeyValue> fails Refusal {
  var values = List<KeyValue>()
  for key in keys {
    last = pending.last_where(each => each.variable == key.variable and each.last_value is not none)
    value = last?.last_value else {
      message = "this copy of group {group.text} leaves its key variable {key.name} unset"
      fail Refusal(:unset_key, group.position, message)
    }

    values.push(KeyValue(value))
  }

  values
}

fn Reading.choose_record(edit self, group: Name, key: [KeyValue], limit: Int) -> Size
    fails Refusal {
  if @records.find(group.text, key) is some(record) { return record }
  if @records.count(group.text) >= limit {
    message = "too many records: group {group.text} has a limit of {limit}"
    fail Refusal(:too_many_records, group.position, message)
  }

  @start_record(group, key)
}

// Adds a record that has nothing set, and returns its number.
fn Reading.start_record(edit self, group: Name, key: [KeyValue]) -> Size {
  record = @records.count(group.text)
  if record > 0 {
    for variable in @variables.members(group.text) {
      @cells[variable].push(unset_cells(@variables.declarations[variable]))
    }
  }

  @records.start(group, key)
  record
}

fn unset_cells(declaration: Declaration) -> List<SettingId?> {
  List<SettingId?>.filled(declaration.element_count(), none)
}
