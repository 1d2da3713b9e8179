// Compares the library with a slow model of SPEC.md's rules, on generated texts. The model keeps
// elements by their indexes, and lists every element of a slice.

import ./samples { Sample, samples }
import /namelist { Assignment, Overwrite, Reading, Setting, parse }
import /src/refusal { Position, Problem }
import /src/shape { Bounds }
import /src/value { Value }

// An assignment as it was written. A selector is a subscript with its defaults filled in, and an
// entry is a repeated value or some empty slots.
pub data Written {
  variable: Size,
  position: Position,
  selectors: List<Selector> = [],
  entries: List<Entry> = [],
}

pub data Selector { from: Int, to: Int, stride: Int, is_range: Bool, position: Position }
pub data Entry { count: Int, value: Value?, position: Position }

pub data Fault { problem: Problem, position: Position? }

pub type Element = List<Int>

fn walk(selector: Selector, bounds: Bounds) -> List<Int> fails Fault {
  Selector { from, to, stride, position, .. } = selector
  var indexes = List<Int>(), index = i128(from)
  while (stride > 0 and index <= to) or (stride < 0 and index >= to) {
    if index < bounds.lower or index > bounds.upper {
      fail Fault { problem: :out_of_bounds, position }
    }

    indexes.push(Int(index))
    index += stride
  }

  if indexes.is_empty() { fail Fault { problem: :bad_subscript, position } }
  indexes
}

// Each later dimension is a loop around those before it.
fn combinations(axes: [List<Int>]) -> List<Element> {
  var elements: List<Element> = [[]]
  for axis in axes {
    elements = axis.flat_map(index => elements.map(inner => inner + [index]))
  }

  elements
}

fn whole_array(shape: [Bounds]) -> List<Element> {
  combinations(shape.map(bounds => {
    var indexes = List<Int>()
    for index in Int(bounds.lower)..=Int(bounds.upper) { indexes.push(index) }
    indexes
  }))
}

// The elements that an assignment may set, in the order that they fill.
pub fn selected(shape: [Bounds], written: Written) -> List<Element> fails Fault {
  selectors = written.selectors
  if selectors.is_empty() { return whole_array(shape) }
  if selectors.size != shape.size {
    fail Fault { problem: :bad_subscript, position: written.position }
  }

  elements = combinations(List.filled_by(shape.size, at => walk(selectors[at], shape[at])))
  if selectors.any(selector => selector.is_range) { return elements }

  all = whole_array(shape)
  start = all.find(elements[0]) else panic("each index is within its bounds")
  copy all[start..]
}

data Loss { earlier: Size, later: Size, offset: Size }

type Model {
  // What each element holds, by its variable and its indexes.
  held: Map<(Size, Element), Setting> = Map(),
  settings: List<Setting> = [],
  // An item for each time that an element lost a value.
  losses: List<Loss> = [],
}

fn Model.new(sample: Sample) -> Model fails Fault {
  var model = Model {}
  for assignment, written in sample.assignments {
    model.apply(sample.declared[written.variable].shape, written, assignment)
  }

  model
}

fn Model.apply(edit self, shape: [Bounds], written: Written, assignment: Size) fails Fault {
  all = whole_array(shape)
  var left = selected(shape, written).reversed()
  for Entry { count, value: given, position } in written.entries {
    places = List.filled_by(count, _ => left.pop())
    value = given else continue
    setting = Setting { value, position, assignment }
    @settings.push(setting)
    for place in places {
      element = place else fail Fault { problem: :too_many_values, position }
      if @held.put((written.variable, element), setting) is some(lost) {
        offset = all.find(element) else panic("it's within the bounds")
        @losses.push(Loss { earlier: lost.assignment, later: assignment, offset })
      }
    }
  }
}

fn Model.assignments(self, sample: Sample) -> List<Assignment> {
  List.filled_by(sample.assignments.size, at => {
    Written { variable, position, entries, .. } = sample.assignments[at]
    set_count = entries.filter(entry => entry.value is not none).sum(entry => entry.count)
    kept_count = @held.count((_, setting) => setting.assignment == at)
    Assignment { variable, position, set_count, kept_count, record: 0 }
  })
}

fn Model.overwrites(self) -> List<Overwrite> {
  var overwrites = List<Overwrite>()
  for (earlier, later), losses in @losses.group_by(loss => (loss.earlier, loss.later)) {
    first_offset = losses.map(loss => loss.offset).sorted()[0]
    overwrites.push(Overwrite { earlier, later, element_count: losses.size, first_offset })
  }

  overwrites.sorted_by(each => (each.later, each.earlier))
}

fn held_in(reading: Reading, sample: Sample) -> Map<(Size, Element), Setting> {
  var held = Map<(Size, Element), Setting>()
  for variable, declaration in sample.declared {
    for offset, element in whole_array(declaration.shape) {
      id = reading.elements(variable)[offset] else continue
      held[(variable, element)] = reading.settings()[id]
    }
  }

  held
}

test "values, positions, overwrites and refusals agree with the model" (seed: u64) {
  for sample in samples(seed) {
    model = Model(sample) catch fault {
      expect parse(sample.text, sample.declared) fails refusal
        and Fault { problem: refusal.problem, position: refusal.position } == fault
      continue
    }

    reading = parse(sample.text, sample.declared)
    expect held_in(reading, sample) == model.held
    expect reading.settings() == model.settings
    expect reading.assignments() == model.assignments(sample)
    expect reading.overwrites() == model.overwrites()
  }
}

test "elements are numbered and named in the model's order" (seed: u64) {
  declared = samples(seed, 1)[0].declared
  reading = parse("", declared)
  for variable, declaration in declared {
    elements = whole_array(declaration.shape)
    expect reading.elements(variable).size == elements.size
    for offset, element in elements {
      indexes = element.map(index => "{index}").join(",")
      subscripts = if element.is_empty() { "" } else { "({indexes})" }
      expect reading.offset(variable, element) == offset
      expect reading.element_name(variable, offset) == "{declaration.name}{subscripts}"
    }
  }
}

test "the compact text gives the model's values once each, and names their assignments" (
  seed: u64,
) {
  for sample in samples(seed) {
    model = Model(sample) catch _ { continue }
    compact = parse(sample.text, sample.declared).compact().utf8_lossy()
    again = parse(compact, sample.declared)
    held = held_in(again, sample)
    expect again.overwrites().is_empty()
    expect held.size == model.held.size

    lines = compact.lines()
    for element, setting in held {
      original = model.held.get(element) else panic("the compact text set another element")
      expect setting.value == original.value

      origin = sample.assignments[original.assignment].position
      commented = lines[setting.position.line - 1..].first_where(line => line.contains("! line"))
      expect commented?.ends_with("! line {origin.line}, col {origin.column}") == true
    }

    // Groups keep the text's order, and their variables have the declared one.
    groups = Set.of(sample.groups).keys()
    expect lines.filter_map(line => line.strip_prefix("&")).join(" ") == groups.join(" ")
    order = again.assignments().map(each => {
      group = groups.find(sample.declared[each.variable].group.lower_ascii())
      (group else panic("the compact text has another group"), each.variable)
    })

    expect order.is_sorted()
  }
}

test "the samples have plenty of overwrites, and each kind of fault" {
  var outcomes = List<Text>()
  for sample in samples(1, 300) {
    model = Model(sample) catch fault {
      outcomes.push(fault.problem.name)
      continue
    }

    outcomes.push(if model.losses.is_empty() { "accepted" } else { "overwritten" })
  }

  expect outcomes.count(outcome => outcome == "overwritten") >= 75
  for problem in ["too_many_values", "out_of_bounds", "bad_subscript"] {
    expect outcomes.count(outcome => outcome == problem) >= 10
  }
}
