// That records stay apart, in terms of just what a launcher can ask for.

part of namelist

pub proof fn no_record_takes_a_value_from_another(reading: Reading, variable: Size, record: Size) {
  require variable < reading.cells.size, record < reading.cells[variable].size

  claim every held in reading.record_elements(variable, record) {
    if held is some(id) {
      reading.settings().get(id) is some(setting)
        and reading.assignments().get(setting.assignment) is some(assignment)
        and assignment.variable == variable
        and assignment.record == record
    }
  }
}

pub proof fn no_overwrite_joins_two_records(reading: Reading) {
  claim every overwrite in reading.overwrites() {
    reading.assignments().get(overwrite.earlier) is some(earlier)
      and reading.assignments().get(overwrite.later) is some(later)
      and earlier.variable == later.variable
      and earlier.record == later.record
  }
}
