// Draws declarations and a text for them, and notes what it wrote and where. The slow model works
// from those notes, so it needs no parser.

import random { Rng }
import ./model { Entry, Selector, Written, WrittenCopy, selected }
import /src/declarations { Declaration }
import /src/refusal { Position }
import /src/repeating { RepeatingGroup }
import /src/shape { Bounds }
import /src/value { Complex, Type, Value }

pub data Sample {
  declared: List<Declaration>,
  repeating: List<RepeatingGroup> = [],
  text: Text = "",
  copies: List<WrittenCopy> = [],
  assignments: List<Written> = [],
}

pub fn samples(seed: u64, count: Size = 10) -> List<Sample> {
  var rng = random.new(seed)
  List.filled_by(count, _ => draw_sample(edit rng))
}

// Most of their groups are listed, and they have more and shorter copies.
pub fn repeating_samples(seed: u64, count: Size = 10) -> List<Sample> {
  var rng = random.new(seed)
  List.filled_by(count, _ => {
    var sample = draw_declarations(edit rng)
    for group in Set.of(sample.declared.map(each => each.group.lower_ascii())) {
      if rng.below(4) > 0 { sample.list_group(edit rng, group) }
    }

    for _ in 0..rng.below(9) { sample.write_group(edit rng, 2) }
    sample
  })
}

fn draw_sample(edit rng: Rng) -> Sample {
  var sample = draw_declarations(edit rng)
  for _ in 0..1 + rng.below(3) { sample.write_group(edit rng, 6) }
  sample
}

fn draw_declarations(edit rng: Rng) -> Sample {
  // Two groups have a variable `a`, and `t` is also a logical value.
  names = [("g", "a"), ("Out", "A"), ("G", "t"), ("out", "b%c")]
  var sample = Sample { declared: [] }
  for (group, name) in names[..1 + rng.below(names.size)] {
    element_type = one_of(edit rng, types)
    shape = List.filled_by(rng.below(5), _ => draw_bounds(edit rng))
    sample.declared.push(Declaration { group, name, element_type, shape })
  }

  sample
}

// Lists a group as repeating, and declares up to two more variables to be its keys.
fn Sample.list_group(edit self, edit rng: Rng, group: Str) {
  var keys = List<Text>()
  for at in 0..rng.below(3) {
    element_type = one_of(edit rng, [Type.integer32, :integer64, :logical, :character(4)])
    @declared.push(Declaration { group, name: "Key{at}", element_type, shape: [] })
    keys.push(in_any_case(edit rng, "Key{at}"))
  }

  rng.shuffle(edit keys)
  limit = one_of(edit rng, [1, 2, 3, 4, Int.max_value()])
  @repeating.push(RepeatingGroup { group: in_any_case(edit rng, group), limit, keys })
}

pub fn one_of<T: Copy>(edit rng: Rng, choices: [T]) -> T { choices[rng.below(choices.size)] }

fn draw_bounds(edit rng: Rng) -> Bounds {
  last = if rng.below(8) == 0 { rng.below(12) } else { rng.below(4) }
  lower = match rng.below(60) {
    0 => return Bounds { lower: 1, upper: i32(-last) }
    1..=5 => Int(i32.min_value())
    6..=10 => Int(i32.max_value()) - last
    else => rng.below(7) - 3
  }

  Bounds { lower: i32(lower), upper: i32(lower + last) }
}

const types: List<Type> = [
  :integer32,
  :integer64,
  :real32,
  :real64,
  :complex32,
  :complex64,
  :logical,
  :character(4),
]

// Each type has few values, so that neighbors often share one.
fn spellings(element_type: Type) -> List<(Text, Value)> {
  match element_type {
    :integer32 => [("0", :integer(0)), ("+01", :integer(1)), ("-2", :integer(-2))]
    :integer64 => [("7", :integer(7)), ("-9223372036854775808", :integer(Int.min_value()))]
    :real32 | :real64 => [
      (".5", :real(0.5)),
      ("-1d2", :real(-100.0)),
      ("Inf", :real(F64.infinity())),
    ]
    :complex32 | :complex64 => [
      ("(1,2)", :pair(Complex { re: 1.0, im: 2.0 })),
      ("( 1.,\n-2 )", :pair(Complex { re: 1.0, im: -2.0 })),
    ]
    :logical => [("t", :logical(true)), (".TRUE.", :logical(true)), ("F", :logical(false))]
    :character(_) => [
      ("''", :string([])),
      (`"!'/  "`, :string(concat(["!'/"]))),
      ("'é,\n='", :string(concat(["é,="]))),
    ]
  }
}

const gaps: List<Text> = [" ", " ", " ", "\t", "\n", "\r\n  ", " ! a = 'é' /\n"]

// Adds a piece, with or without a gap before it, and returns where the piece starts.
fn Sample.write(edit self, edit rng: Rng, piece: Str) -> Position {
  if rng.below(3) == 0 { @text.add(one_of(edit rng, gaps)) }
  line_end = @text.find_last('\n') else -1
  position = Position { line: @text.count("\n") + 1, column: @text.size - line_end }
  @text.add(piece)
  position
}

fn in_any_case(edit rng: Rng, name: Str) -> Text {
  if rng.below(2) == 0 { name.lower_ascii() } else { name.upper_ascii() }
}

fn Sample.write_group(edit self, edit rng: Rng, most_assignments: Size) {
  group = one_of(edit rng, @declared).group.lower_ascii()
  members = List
    .filled_by(@declared.size, at => at)
    .filter(at => @declared[at].group.lower_ascii() == group)
  (open, close) = one_of(edit rng, [("&", "/"), ("&", "&end"), ("$", "$END"), ("$", "$")])

  position = @write(edit rng, "{open}{in_any_case(edit rng, group)} ")
  first = @assignments.size

  // Key variables get values before, between or after the others, and now and then one doesn't.
  var keys = members.filter(at => @declared[at].name.starts_with("Key") and rng.below(20) > 0)
  for _ in 0..rng.below(most_assignments + 1) {
    if not keys.is_empty() and rng.below(2) == 0 { @write_key(edit rng, keys.remove(0)) }
    @write_assignment(edit rng, one_of(edit rng, members))
  }

  for key in keys { @write_key(edit rng, key) }
  _ = @write(edit rng, close)
  @text.add(one_of(edit rng, [" ", "\n", "\n== R&D's notes ==\n"]))
  @copies.push(WrittenCopy { group, position, first, end: @assignments.size })
}

fn Sample.write_key(edit self, edit rng: Rng, variable: Size) {
  declaration = @declared[variable]
  position = @write(edit rng, "{in_any_case(edit rng, declaration.name)}=")
  (spelling, value) = one_of(edit rng, spellings(declaration.element_type))
  entry = Entry { count: 1, value, position: @write(edit rng, "{spelling} ") }
  @assignments.push(Written { variable, position, entries: [entry] })
}

fn Sample.write_assignment(edit self, edit rng: Rng, variable: Size) {
  declaration = @declared[variable]
  position = @write(edit rng, in_any_case(edit rng, declaration.name))
  var written = Written { variable, position }

  // Now and then there's a subscript too few or too many.
  var dimensions = copy declaration.shape
  match rng.below(160) {
    0 => _ = dimensions.pop()
    1 => dimensions.push(Bounds { lower: 1, upper: 1 })
    2..=40 => dimensions.clear()
    else => {}
  }

  for at, bounds in dimensions {
    _ = @write(edit rng, if at == 0 { "(" } else { "," })
    written.selectors.push(@write_subscript(edit rng, bounds))
  }

  if not dimensions.is_empty() { _ = @write(edit rng, ")") }
  _ = @write(edit rng, "=")

  room = selected(declaration.shape, written).size catch _ { 1 }
  written.entries = @write_values(edit rng, declaration.element_type, room)
  @assignments.push(written)
}

// Now and then an index is just outside the bounds, or as far outside as it can be.
fn draw_index(edit rng: Rng, bounds: Bounds) -> Int {
  (lower, upper) = (Int(bounds.lower), Int(bounds.upper))
  if lower <= upper and rng.below(50) > 0 { return lower + rng.below(upper - lower + 1) }
  one_of(edit rng, [lower - 1, upper + 1, lower + (1 << 32), Int.min_value(), Int.max_value()])
}

fn Sample.write_subscript(edit self, edit rng: Rng, bounds: Bounds) -> Selector {
  (lower, upper) = (Int(bounds.lower), Int(bounds.upper))
  a = draw_index(edit rng, bounds)
  b = draw_index(edit rng, bounds)
  step = if rng.below(25) == 0 {
    one_of(edit rng, [0, 1, -1, Int.min_value(), Int.max_value()])
  } else {
    (1 + rng.below(3)) * if b < a { -1 } else { 1 }
  }

  (text, from, to, stride): (Text, Int, Int, Int) = match rng.below(9) {
    0 => (":", lower, upper, 1)
    1 => ("{a}:", a, upper, 1)
    2 => (":{b} : 2", lower, b, 2)
    3..=5 => ("{a}", a, a, 1)
    else => ("{a}:{b}:{step}", a, b, step)
  }

  Selector { from, to, stride, is_range: text.has(':'), position: @write(edit rng, text) }
}

// Now and then there are more than there's room for.
fn Sample.write_values(edit self, edit rng: Rng, element_type: Type, room: Int) -> List<Entry> {
  var entries = List<Entry>(), left = room + if rng.below(12) == 0 { 2 } else { 0 }
  var is_slot_open = true
  for _ in 0..rng.below(7) {
    if left == 0 { break }

    count = if rng.below(2) == 0 { 1 } else { 1 + rng.below(left) }
    left -= count
    if count == 1 and is_slot_open and rng.below(4) == 0 {
      entries.push(Entry { count, value: none, position: @write(edit rng, ",") })
      continue
    }

    if rng.below(5) == 0 {
      entries.push(Entry { count, value: none, position: @write(edit rng, "{count}*") })
    } else {
      (spelling, value) = one_of(edit rng, spellings(element_type))
      repeat = if count == 1 { "" } else { "{count}*" }
      entries.push(Entry { count, value, position: @write(edit rng, "{repeat}{spelling}") })
    }

    is_slot_open = rng.below(2) == 0
    _ = @write(edit rng, if is_slot_open { "," } else { " " })
  }

  entries
}
