// Compares the library with a slow model of SPEC.md's rules, on generated texts. The model keeps
// elements by their indexes, and walks a slice with nested loops.

import random
import /namelist { Reading, parse }
import /src/declarations { Declaration }
import /src/shape { Bounds }

type Element = (Int, Int, Int)

const box: List<Bounds> = [
  Bounds { lower: -2, upper: 3 },
  Bounds { lower: 1, upper: 3 },
  Bounds { lower: 0, upper: 3 },
]

const declared: List<Declaration> = [
  Declaration { group: "g", name: "a", element_type: :integer32, shape: box },
]

data Held { value: Int, line: Int, assignment: Int }

type Model {
  text: Text = "&g\n",
  held: Map<Element, Held> = Map(),
  // How many elements each assignment lost to each later one.
  losses: Map<(Int, Int), Int> = Map(),
  assignment_lines: List<Int> = [],
  refused_line: Int? = none,
}

fn walk(from: Int, to: Int, stride: Int) -> List<Int> {
  var indexes = List<Int>(), index = from
  while (stride > 0 and index <= to) or (stride < 0 and index >= to) {
    indexes.push(index)
    index += stride
  }

  indexes
}

fn combinations(axes: [List<Int>]) -> List<Element> {
  var elements = List<Element>()
  for k in axes[2] {
    for j in axes[1] {
      for i in axes[0] { elements.push((i, j, k)) }
    }
  }

  elements
}

fn whole_array() -> List<Element> {
  combinations(box.map(bounds => walk(bounds.lower, bounds.upper, 1)))
}

// Returns a subscript's text, and the indexes that it selects.
fn draw_triplet(edit rng: random.Rng, bounds: Bounds) -> (Text, List<Int>) {
  from = bounds.lower + rng.below(bounds.upper - bounds.lower + 1)
  to = bounds.lower + rng.below(bounds.upper - bounds.lower + 1)
  stride = (1 + rng.below(3)) * if to < from { -1 } else { 1 }
  match rng.below(6) {
    0 => (":", walk(bounds.lower, bounds.upper, 1))
    1 => ("{from}:", walk(from, bounds.upper, 1))
    2 => (":{to}:2", walk(bounds.lower, to, 2))
    3 => ("{from}", [from])
    else => ("{from}:{to}:{stride}", walk(from, to, stride))
  }
}

// Returns what goes before an `=`, and the elements that it stands for.
fn draw_target(edit rng: random.Rng) -> (Text, List<Element>) {
  if rng.below(4) == 0 { return ("a", whole_array()) }

  subscripts = box.map(bounds => draw_triplet(edit rng, bounds))
  text = "a({subscripts.map(each => each.0).join(",")})"
  elements = combinations(subscripts.map(each => each.1))
  if text.has(':') and rng.below(4) > 0 { return (text, elements) }

  (i, j, k) = elements[0]
  all = whole_array()
  start = all.find((i, j, k)) else panic("it was drawn within the bounds")
  ("a({i},{j},{k})", copy all[start..])
}

// Adds an assignment with an item on each line. Now and then one is too long.
fn Model.draw_assignment(edit self, edit rng: random.Rng, assignment: Int) {
  (target, elements) = draw_target(edit rng)
  @assignment_lines.push(@text.count("\n") + 1)
  @text.add("{target} =\n")
  var slot = 0
  for _ in 0..rng.below(6) {
    room = elements.size - slot + if rng.below(20) == 0 { 2 } else { 0 }
    if room <= 0 { return }

    count = 1 + rng.below(min(room, 30))
    repeat = if count == 1 { "" } else { "{count}*" }
    if rng.below(3) == 0 {
      @text.add("{repeat},\n")
    } else {
      held = Held { value: rng.below(3), line: @text.count("\n") + 1, assignment }
      @text.add("{repeat}{held.value},\n")
      for at in slot..slot + count { @set(elements.get(at), held) }
    }

    slot += count
  }
}

fn Model.set(edit self, place: Element?, held: Held) {
  element = place else {
    @refused_line = @refused_line else held.line
    return
  }

  if @held.get(element) is some(lost) { @losses.increment((lost.assignment, held.assignment)) }
  @held[element] = held
}

fn draw_model(seed: u64) -> Model {
  var rng = random.new(seed), model = Model {}
  for assignment in 0..rng.below(9) { model.draw_assignment(edit rng, assignment) }
  model.text.add("/\n")
  model
}

fn held_in(reading: Reading) -> Map<Element, Held> {
  var held = Map<Element, Held>()
  for offset, element in whole_array() {
    id = reading.elements(0)[offset] else continue
    setting = reading.settings()[id]
    :integer(value) = setting.value else panic("a holds integers")
    held[element] = Held { value, line: setting.position.line, assignment: setting.assignment }
  }

  held
}

test "values, lines, overwrites and refusals agree with the model" (seed: u32) {
  for round in 0..10 {
    model = draw_model(u64(seed) * 10 + u64(round))
    reading = parse(model.text, declared) catch refusal {
      expect refusal.problem == :too_many_values and refusal.position?.line == model.refused_line
      continue
    }

    expect model.refused_line is none
    expect held_in(reading) == model.held
    expect reading.overwrites().size == model.losses.size
    for overwrite in reading.overwrites() {
      expect model.losses.get((overwrite.earlier, overwrite.later)) == overwrite.element_count
    }

    for index, assignment in reading.assignments() {
      expect assignment.kept_count == model.held.count((_, held) => held.assignment == index)
    }
  }
}

test "the compact text gives the model's values once each, and names their assignments" (
  seed: u32,
) {
  for round in 0..10 {
    model = draw_model(u64(seed) * 10 + u64(round))
    if model.refused_line is not none { continue }

    compact = parse(model.text, declared).compact().utf8_lossy()
    again = parse(compact, declared)
    expect again.overwrites().is_empty()
    expect held_in(again).size == model.held.size

    lines = compact.lines()
    for element, held in held_in(again) {
      original = model.held.get(element) else panic("the compact text set another element")
      expect held.value == original.value

      commented = lines[held.line - 1..].first_where(line => line.has('!')) else panic("no comment")
      expect commented.ends_with("! line {model.assignment_lines[original.assignment]}, col 1")
    }
  }
}
