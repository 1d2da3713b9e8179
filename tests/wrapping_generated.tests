// Compares the compact text's lines with a slow model of the rules for wrapping, on generated
// assignments with long names, subscripts and values.

import random { Rng }
import ./samples { one_of }
import /namelist { Reading, parse }
import /src/declarations { Declaration }
import /src/shape { Bounds }
import /src/value { Type }

// An assignment's parts, as the compact text spells them. A value is a list of the units that it
// may be broken between.
data Parts {
  declaration: Declaration,
  subscripts: List<Text>,
  values: List<List<Text>>,
  line: Size,
}

fn Parts.comment(self) -> Text { "! line {@line}, col 4" }

fn Parts.target(self) -> Text {
  subscripts = if @subscripts.is_empty() { "" } else { "({@subscripts.join(",")})" }
  " {@declaration.name}{subscripts} ="
}

fn Parts.reading(self) -> Reading {
  values = @values.map(units => units.join("")).join(" ")
  parse("{"\n".repeat(@line - 1)}&g{@target()} {values} /", [@declaration])
}

fn width(text: Str) -> Size { text.lines().last()?.size else 0 }

fn Parts.wrapped(self) -> Text {
  var text = if @subscripts.is_empty() { @target() } else { " {@declaration.name}(" }
  for at, subscript in @subscripts {
    word = if at == @subscripts.size - 1 { "{subscript}) =" } else { "{subscript}," }
    text += if width(text + word) <= 80 { word } else { "\n   {word}" }
  }

  for at, units in @values {
    if at > 0 { text += "," }
    text += if width("{text} {units.join("")}") <= 79 { " " } else { "\n   " }
    for place, unit in units {
      last_column = if place == units.size - 1 { 79 } else { 80 }
      text += if width(text + unit) <= last_column { unit } else { "\n{unit}" }
    }
  }

  text += if width("{text}  {@comment()}") <= 80 { "  " } else { "\n   " }
  "&g\n{text}{@comment()}\n/\n"
}

// The layout of the texts that were archived when only lists were wrapped.
fn Parts.with_only_lists_wrapped(self) -> Text {
  var text = "{@target()} {@values[0].join("")}"
  for units in @values[1..] {
    value = units.join("")
    text += if width("{text}, {value}") <= 79 { ", {value}" } else { ",\n   {value}" }
  }

  "&g\n{text}  {@comment()}\n/\n"
}

fn draw_parts(edit rng: Rng) -> Parts {
  is_string = rng.below(2) == 0
  var values = List<List<Text>>(), element_count = 0
  for at in 0..1 + rng.below(if is_string { 4 } else { 12 }) {
    count = one_of(edit rng, [1, 1, 2, 10])
    repeat = if count == 1 { "" } else { "{count}*" }
    element_count += count

    // Each has its own index in it, so that no two share a repeat count.
    if is_string {
      size = rng.below(one_of(edit rng, [10, 60, 200]))
      units = List.filled_by(size, _ => one_of(edit rng, characters))
      values.push(["{repeat}'"] + units + ["{at}", "'"])
    } else {
      values.push(["{repeat}{10.pow(2 + rng.below(17)) + at}"])
    }
  }

  var shape: List<Bounds> = [Bounds { lower: 1, upper: i32(element_count) }]
  var subscripts = List<Text>()
  for _ in 0..rng.below(one_of(edit rng, [2, 15])) {
    // A dimension with only one index is written as `:`.
    if shape.size > 6 {
      shape.push(Bounds { lower: 1, upper: 1 })
      subscripts.push(":")
    } else {
      index = i32(-(10.pow(rng.below(10))))
      shape.push(Bounds { lower: index, upper: index + 1 })
      subscripts.push("{index}")
    }
  }

  if not subscripts.is_empty() { subscripts.insert(0, ":") }
  name = "a".repeat(1 + rng.below(one_of(edit rng, [8, 63])))
  element_type = if is_string { Type.character(1000) } else { Type.integer64 }
  declaration = Declaration { group: "g", name, element_type, shape }
  Parts { declaration, subscripts, values, line: one_of(edit rng, [1, 10, 100]) }
}

const characters: List<Text> = ["x", "x", " ", "/", "&", "!", ",", `"`, "''", "''", "é", "€", "🌧"]

fn assignments(seed: u64, count: Size = 10) -> List<Parts> {
  var rng = random.new(seed)
  List.filled_by(count, _ => draw_parts(edit rng))
}

fn fits(text: Str) -> Bool { text.lines().all(line => line.size <= 80) }

test "the compact text is wrapped as the model's is, fits, and reads back" (seed: u64) {
  for parts in assignments(seed) {
    reading = parts.reading()
    compact = reading.compact().utf8_lossy()
    expect compact == parts.wrapped() and fits(compact)

    again = parse(compact, [parts.declaration])
    expect again.elements(0) == reading.elements(0)
    expect again.settings().map(each => each.value) == reading.settings().map(each => each.value)
  }
}

test "a compact text that fits with only its lists wrapped is left that way" (seed: u64) {
  for parts in assignments(seed) {
    archived = parts.with_only_lists_wrapped()
    if fits(archived) { expect parts.reading().compact().utf8_lossy() == archived }
  }
}

test "the assignments have plenty of each kind of break, and plenty that need no new one" {
  drawn = assignments(1, 500)
  expect drawn.count(parts => fits(parts.with_only_lists_wrapped())) >= 50

  texts = drawn.map(parts => parts.wrapped())
  for kind in [",\n   -", ",\n   :) =", "=\n   ", "\n   !", "\n''", "\n🌧"] {
    expect texts.count(text => text.contains(kind)) >= 5
  }
}
