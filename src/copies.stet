// Reads one copy of a group, and applies its statements to a record.

part of namelist

// All the copies of a group that isn't listed go to one record.
fn Reading.read_merging_copy(edit self, edit scanner: Scanner, group: Name) fails Refusal {
  proved require @variables.has_group(group.text)

  claim never panics except ["deep recursion"]
  claim identical(@variables, old @variables)
  claim if succeeds {
    scanner.rest.size <= old scanner.rest.size
      and @statements() == (old self).statements() + statements_parsed()
  }

  claim fails == is_copy_refused()
  claim every Reading.prepare failed refusal { fails given and given == refusal }
  claim before Reading.apply(_, _, prepared) {
    names_variable(group, prepared.statement, (old @variables).declarations, prepared.variable)
  }

  claim before Reading.apply(_, record) { record == 0 }
  claim (Reading.start_record called) == ((old @records).count(group.text) == 0)

  if @records.count(group.text) == 0 { _ = @start_record(group, []) }
  while next_statement(edit scanner, group) is some(statement) {
    decreases scanner.rest.size
    invariant @statements() == (old self).statements() + statements_parsed()

    variable = @variables.find(group, statement.name)
    prepared = @prepare(variable, statement, assignment: @assignments.size)
    @apply(0, prepared)
  }
}

// Nothing is applied until the copy's end, since only then is its key known. But each statement is
// checked as it's read, so that its fault is refused before a later one's.
fn Reading.read_repeating_copy(
  edit self,
  edit scanner: Scanner,
  group: Name,
  repetition: Repetition,
) fails Refusal {
  proved require @variables.has_group(group.text)
  proved require repetition.fits(@variables.declarations)

  claim never panics except ["deep recursion"]
  claim identical(@variables, old @variables)
  claim if succeeds {
    scanner.rest.size <= old scanner.rest.size
      and @statements() == (old self).statements() + statements_parsed()
  }

  claim fails == is_copy_refused()
  claim every Reading.prepare failed refusal { fails given and given == refusal }
  claim before Reading.apply(_, _, prepared) {
    names_variable(group, prepared.statement, (old @variables).declarations, prepared.variable)
  }

  // The key comes from the whole copy, and all its statements go to the record chosen by that key.
  claim before key_of(_, checked, keys, settings) {
    last next_statement returned none
      and checked.map(each => each.statement) == statements_parsed()
      and keys == repetition.keys
      and every each in checked {
        each.is_checked(group, (old @variables).declarations, settings)
      }
  }

  claim before Reading.choose_record(_, its_group, its_key, limit) {
    not Reading.choose_record called
      and last key_of returned found
      and its_group == group
      and its_key == found
      and limit == repetition.limit
  }

  claim before Reading.apply(_, its_record) {
    last Reading.choose_record returned chosen and its_record == chosen
  }

  var pending = List<Prepared>()
  while next_statement(edit scanner, group) is some(statement) {
    decreases scanner.rest.size
    invariant pending.map(each => each.statement) == statements_parsed()
    invariant every at, each in pending {
      names_variable(group, each.statement, @variables.declarations, each.variable)
        and each.is_ready(@variables.declarations, @settings, @assignments.size + at)
    }

    variable = @variables.find(group, statement.name)
    pending.push(@prepare(variable, statement, assignment: @assignments.size + pending.size))
  }

  prove every at, each in pending {
    each.is_checked(group, @variables.declarations, @settings)
  } by {
    last_setting_has_last_value(each, @variables.declarations, @settings, @assignments.size + at)
  }

  key = key_of(group, pending, repetition.keys, @settings)
  record = @choose_record(group, key, repetition.limit)
  for at, each in pending {
    invariant @statements() == (old self).statements() + pending[..at].map(done => done.statement)

    @apply(record, each)
  }
}

// The last value that a copy gives each key variable.
fn key_of(
  group: Name,
  pending: [Prepared],
  keys: [KeyVariable],
  settings: [Setting],
) -> List<KeyValue> fails Refusal {
  claim succeeds == every key in keys { gives_a_value(pending, key.variable) }
  claim if fails refusal { refusal.is_for(:unset_key, group.position) }
  claim if succeeds {
    result.size == keys.size
      and every at, key in keys { is_last_given(result[at], pending, key.variable, settings) }
  }

  var values = List<KeyValue>()
  for key in keys {
    last =
      pending.last_where(each => each.variable == key.variable and each.last_setting() is not none)
    id = last?.last_setting() else {
      message = "this copy of group {group.text} leaves its key variable {key.name} unset"
      fail Refusal(:unset_key, group.position, message)
    }

    values.push(KeyValue(settings[id].value))
  }

  values
}

fn Reading.choose_record(edit self, group: Name, key: [KeyValue], limit: Int) -> Size
    fails Refusal {
  proved require @variables.has_group(group.text)

  claim identical(@variables, old @variables) and identical(@history, old @history)
  claim if succeeds { result < @records.count(group.text) }

  // A key that a record has is never refused, and any other starts the next record if there's room.
  spec known = (old @records).find(group.text, key)
  spec count = (old @records).count(group.text)
  claim fails == (known is none and count >= limit)
  claim if fails refusal { refusal.is_for(:too_many_records, group.position) }
  claim if succeeds { result == (known else count) }
  claim if succeeds and not key.is_empty() { @records.find(group.text, key) == result }
  claim if known is not none { identical(@records, old @records) }

  if @records.find(group.text, key) is some(record) { return record }
  if @records.count(group.text) >= limit {
    message = "too many records: group {group.text} has a limit of {limit}"
    fail Refusal(:too_many_records, group.position, message)
  }

  @start_record(group, key)
}

// Adds a record that has nothing set, and returns its number.
fn Reading.start_record(edit self, group: Name, key: [KeyValue]) -> Size {
  proved require @variables.has_group(group.text)

  claim never panics except ["deep recursion"]
  claim identical(@variables, old @variables) and identical(@history, old @history)
  claim result == (old @records).count(group.text) and @records.count(group.text) == result + 1
  claim key.is_empty() or @records.find(group.text, key) == result

  record = @records.count(group.text)
  if record > 0 {
    members = @variables.members(group.text)
    for at, variable in members {
      invariant @cells.size == old @cells.size
      invariant every other, by_record in @cells {
        was = (old @cells)[other]
        if members[..at].has(other) {
          by_record.size == was.size + 1
            and by_record[..was.size] == was
            and are_unset(by_record[was.size], @variables.declarations[other])
        } else {
          by_record == was
        }
      }

      @cells[variable].push(unset_cells(@variables.declarations[variable]))
    }
  }

  @records.start(group, key)
  record
}

fn unset_cells(declaration: Declaration) -> List<SettingId?> {
  claim are_unset(result, declaration)

  List<SettingId?>.filled(declaration.element_count(), none)
}
