// Compares the library with a slow model of NOTES.md's rules, on generated texts. The model keeps
// elements by their indexes, and lists every element of a slice.

import ./samples { Sample, repeating_samples, samples }
import /namelist { Assignment, Overwrite, Reading, Setting, parse, parse_repeating }
import /src/refusal { Position, Problem }
import /src/shape { Bounds }
import /src/value { Value }

// An assignment as it was written. A selector is a subscript with its defaults filled in, and an
// entry is a repeated value or some empty slots.
pub data Written {
  variable: Size,
  position: Position,
  selectors: List<Selector> = [],
  entries: List<Entry> = [],
}

pub data Selector { from: Int, to: Int, stride: Int, is_range: Bool, position: Position }
pub data Entry { count: Int, value: Value?, position: Position }

// A copy of a group, whose name is in lower case, and the range of the assignments that it has.
pub data WrittenCopy { group: Text, position: Position, first: Size, end: Size }

pub data Fault { problem: Problem, position: Position? }

pub type Element = List<Int>

fn walk(selector: Selector, bounds: Bounds) -> List<Int> fails Fault {
  Selector { from, to, stride, position, .. } = selector
  var indexes = List<Int>(), index = i128(from)
  while (stride > 0 and index <= to) or (stride < 0 and index >= to) {
    if index < bounds.lower or index > bounds.upper {
      fail Fault { problem: :out_of_bounds, position }
    }

    indexes.push(Int(index))
    index += stride
  }

  if indexes.is_empty() { fail Fault { problem: :bad_subscript, position } }
  indexes
}

// Each later dimension is a loop around those before it.
fn combinations(axes: [List<Int>]) -> List<Element> {
  var elements: List<Element> = [[]]
  for axis in axes {
    elements = axis.flat_map(index => elements.map(inner => inner + [index]))
  }

  elements
}

fn whole_array(shape: [Bounds]) -> List<Element> {
  combinations(shape.map(bounds => {
    var indexes = List<Int>()
    for index in Int(bounds.lower)..=Int(bounds.upper) { indexes.push(index) }
    indexes
  }))
}

// The elements that an assignment may set, in the order that they fill.
pub fn selected(shape: [Bounds], written: Written) -> List<Element> fails Fault {
  selectors = written.selectors
  if selectors.is_empty() { return whole_array(shape) }
  if selectors.size != shape.size {
    fail Fault { problem: :bad_subscript, position: written.position }
  }

  elements = combinations(List.filled_by(shape.size, at => walk(selectors[at], shape[at])))
  if selectors.any(selector => selector.is_range) { return elements }

  all = whole_array(shape)
  start = all.find(elements[0]) else panic("each index is within its bounds")
  copy all[start..]
}

data Loss { earlier: Size, later: Size, offset: Size }

// An element's variable, its record's number, and its indexes.
type Cell = (Size, Size, Element)

data Record { group: Text, position: Position, key: List<Value> }

type Model {
  records: List<Record> = [],
  // The number of each assignment's record.
  destinations: List<Size> = [],
  held: Map<Cell, Setting> = Map(),
  settings: List<Setting> = [],
  // An item for each time that an element lost a value.
  losses: List<Loss> = [],
}

fn Model.new(sample: Sample) -> Model fails Fault {
  var model = Model {}
  for written in sample.copies {
    // Reading the copy by itself shows its own faults, and its key.
    var alone = Model {}
    alone.apply_copy(sample, written, 0)
    listed = sample.repeating.first_where(each => each.group.lower_ascii() == written.group)
    key = (listed?.keys else []).map(name => alone.key_value(sample, written, name))

    siblings = model.records.filter(record => record.group == written.group)
    is_always_new = listed is not none and key.is_empty()
    record = siblings.find_where(each => each.key == key and not is_always_new) else siblings.size
    if listed?.limit == record {
      fail Fault { problem: :too_many_records, position: written.position }
    }

    if record == siblings.size {
      model.records.push(Record { group: written.group, position: written.position, key })
    }

    model.apply_copy(sample, written, record)
  }

  model
}

fn Model.key_value(self, sample: Sample, written: WrittenCopy, name: Str) -> Value fails Fault {
  for (variable, _, _), setting in @held {
    if sample.declared[variable].name.equals_no_case_ascii(name) { return setting.value }
  }

  fail Fault { problem: :unset_key, position: written.position }
}

fn Model.apply_copy(edit self, sample: Sample, written_copy: WrittenCopy, record: Size)
    fails Fault {
  for assignment in written_copy.first..written_copy.end {
    written = sample.assignments[assignment]
    @apply(sample.declared[written.variable].shape, written, assignment, record)
    @destinations.push(record)
  }
}

fn Model.apply(edit self, shape: [Bounds], written: Written, assignment: Size, record: Size)
    fails Fault {
  all = whole_array(shape)
  var left = selected(shape, written).reversed()
  for Entry { count, value: given, position } in written.entries {
    places = List.filled_by(count, _ => left.pop())
    value = given else continue
    setting = Setting { value, position, assignment }
    @settings.push(setting)
    for place in places {
      element = place else fail Fault { problem: :too_many_values, position }
      if @held.put((written.variable, record, element), setting) is some(lost) {
        offset = all.find(element) else panic("it's within the bounds")
        @losses.push(Loss { earlier: lost.assignment, later: assignment, offset })
      }
    }
  }
}

fn Model.assignments(self, sample: Sample) -> List<Assignment> {
  List.filled_by(sample.assignments.size, at => {
    Written { variable, position, entries, .. } = sample.assignments[at]
    set_count = entries.filter(entry => entry.value is not none).sum(entry => entry.count)
    kept_count = @held.count((_, setting) => setting.assignment == at)
    Assignment { variable, position, set_count, kept_count, record: @destinations[at] }
  })
}

fn Model.overwrites(self) -> List<Overwrite> {
  var overwrites = List<Overwrite>()
  for (earlier, later), losses in @losses.group_by(loss => (loss.earlier, loss.later)) {
    first_offset = losses.map(loss => loss.offset).sorted()[0]
    overwrites.push(Overwrite { earlier, later, element_count: losses.size, first_offset })
  }

  overwrites.sorted_by(each => (each.later, each.earlier))
}

fn held_in(reading: Reading, sample: Sample) -> Map<Cell, Setting> {
  var held = Map<Cell, Setting>()
  for variable, declaration in sample.declared {
    for record in 0..max(1, reading.records(declaration.group).size) {
      for offset, element in whole_array(declaration.shape) {
        id = reading.record_elements(variable, record)[offset] else continue
        held[(variable, record, element)] = reading.settings()[id]
      }
    }
  }

  held
}

// Reads a text as the sample's launcher would.
fn reading_of(text: Str, sample: Sample) -> Reading {
  if sample.repeating.is_empty() { return parse(text, sample.declared) }
  parse_repeating(text, sample.declared, sample.repeating)
}

test "records, values, positions, overwrites and refusals agree with the model" (seed: u64) {
  for sample in samples(seed) + repeating_samples(seed) {
    model = Model(sample) catch fault {
      expect reading_of(sample.text, sample) fails refusal
        and Fault { problem: refusal.problem, position: refusal.position } == fault
      continue
    }

    reading = reading_of(sample.text, sample)
    expect held_in(reading, sample) == model.held
    expect reading.settings() == model.settings
    expect reading.assignments() == model.assignments(sample)
    expect reading.overwrites() == model.overwrites()
    for variable, declaration in sample.declared {
      records = model.records.filter(record => record.group == declaration.group.lower_ascii())
      expect reading.records(declaration.group) == records.map(record => record.position)
      expect reading.elements(variable) == reading.record_elements(variable, 0)
    }
  }
}

test "elements are numbered and named in the model's order" (seed: u64) {
  declared = samples(seed, 1)[0].declared
  reading = parse("", declared)
  for variable, declaration in declared {
    elements = whole_array(declaration.shape)
    expect reading.elements(variable).size == elements.size
    for offset, element in elements {
      indexes = element.map(index => "{index}").join(",")
      subscripts = if element.is_empty() { "" } else { "({indexes})" }
      expect reading.offset(variable, element) == offset
      expect reading.element_name(variable, offset) == "{declaration.name}{subscripts}"
    }
  }
}

test "the compact text gives the model's values once each, and names their assignments" (
  seed: u64,
) {
  for sample in samples(seed) + repeating_samples(seed) {
    model = Model(sample) catch _ { continue }
    compact = reading_of(sample.text, sample).compact().utf8_lossy()
    again = reading_of(compact, sample)
    held = held_in(again, sample)
    expect again.overwrites().is_empty()
    expect held.size == model.held.size

    lines = compact.lines()
    for element, setting in held {
      original = model.held.get(element) else panic("the compact text set another element")
      expect setting.value == original.value

      origin = sample.assignments[original.assignment].position
      commented = lines[setting.position.line - 1..].first_where(line => line.contains("! line"))
      expect commented?.ends_with("! line {origin.line}, col {origin.column}") == true
    }

    // Records keep the text's order, and their variables have the declared one.
    groups = model.records.map(record => record.group)
    expect lines.filter_map(line => line.strip_prefix("&")).join(" ") == groups.join(" ")
    expect groups.all(group => again.records(group).size == groups.count(each => each == group))
    order = again.assignments().map(each => {
      (again.records(sample.declared[each.variable].group)[each.record].line, each.variable)
    })

    expect order.is_sorted()
  }
}

test "the samples have plenty of overwrites, and each kind of fault" {
  var outcomes = List<Text>()
  for sample in samples(1, 300) {
    model = Model(sample) catch fault {
      outcomes.push(fault.problem.name)
      continue
    }

    outcomes.push(if model.losses.is_empty() { "accepted" } else { "overwritten" })
  }

  expect outcomes.count(outcome => outcome == "overwritten") >= 75
  for problem in ["too_many_values", "out_of_bounds", "bad_subscript"] {
    expect outcomes.count(outcome => outcome == problem) >= 10
  }
}

test "the repeating samples have plenty of later records, amendments, and both of their faults" {
  var outcomes = List<Text>()
  for sample in repeating_samples(1, 300) {
    model = Model(sample) catch fault {
      outcomes.push(fault.problem.name)
      continue
    }

    for written in sample.copies {
      if written.first == written.end or model.destinations[written.first] == 0 { continue }
      is_first = model.records.any(record => record.position == written.position)
      outcomes.push(if is_first { "started" } else { "amended" })
    }
  }

  for wanted in ["started", "amended", "unset_key", "too_many_records"] {
    expect outcomes.count(outcome => outcome == wanted) >= 15
  }
}
