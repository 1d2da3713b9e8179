// Draws lines, and puts them before, between and after generated groups. One that has an
// assignment, a hidden group or nothing but values is refused, and prose changes nothing.

import random { Rng }
import ./samples { Sample, one_of, repeating_samples, samples }
import /namelist { parse, parse_repeating }
import /src/refusal { Position, Refusal }

const values: List<Text> = [
  "3",
  "-07",
  "99999999999999999999",
  "1.",
  ".5",
  "1.5+3",
  "-1d999",
  "1Q-999",
  "Inf",
  "nan",
  "T",
  "f",
  ".false.",
  "True",
  "(1,2)",
  "( 1d999 ,\t-inf )",
  "''",
  "'a!b'",
  "'it''s é'",
  `"it's 1/3, & $end"`,
]

// No group takes any of these for a value, though most come close.
const other_words: List<Text> = [
  "levels",
  "tt",
  "-",
  ".",
  "1.2.3",
  "1e",
  "1e999x",
  "08/01/2027",
  "1:3",
  "0*1",
  "*1",
  "2*2*1",
  "(1)",
  "(1,2,3)",
  "(T,F)",
  "(1d999,x)",
  "(1,2)3",
  "'a'b",
  "3;",
  "3&",
  "3$ending",
  "/ /",
  "\u{feff}3",
]

const empty_slots: List<Text> = [",", "2*"]
const separators: List<Text> = [" ", ",", " , ", "\t"]
const end_marks: List<Text> = ["", "", "/", " /", "$", " $end", "&END"]
const comments: List<Text> = ["", " \u{b}", "! more", " ! it's a = 1 /"]

fn draw_value(edit rng: Rng) -> Text {
  one_of(edit rng, ["", "", "1*", "12*"]) + one_of(edit rng, values)
}

fn draw_slots(edit rng: Rng) -> List<Text> {
  List.filled_by(rng.below(3), _ => one_of(edit rng, empty_slots))
}

fn draw_list(edit rng: Rng) -> List<Text> {
  draw_slots(edit rng) + List.filled_by(1 + rng.below(3), _ => draw_value(edit rng))
}

// Writes the parts in any order, and then perhaps a mark that ends a group, and a comment.
fn draw_line(edit rng: Rng, take parts: List<Text>) -> Text {
  var shuffled = parts
  rng.shuffle(edit shuffled)
  list = shuffled.join(one_of(edit rng, separators))
  list + one_of(edit rng, end_marks) + one_of(edit rng, comments)
}

// A place for a line, outside the groups of a text that's accepted.
data Gap { sample: Sample, before: Text, after: Text, line_end: Text }

fn draw_gaps(edit rng: Rng, seed: u64) -> List<Gap> {
  var gaps = List<Gap>()
  for sample in samples(seed) {
    _ = parse(sample.text, sample.declared) catch _ { continue }
    before = one_of(edit rng, ["", "{sample.text}\n", "{sample.text}\n&end\n"])
    after = one_of(edit rng, ["", "\n{sample.text}"])
    gaps.push(Gap { sample, before, after, line_end: one_of(edit rng, ["\n", "\r\n", "\r"]) })
  }

  gaps
}

// The compact text, which has every value and its line, if this line is in the gap.
fn Gap.read_with(self, line: Str) -> List<u8> {
  text = "{@before}{line}{@after}".lines().join(@line_end)
  parse(text, @sample.declared).compact()
}

test "a line of nothing but values is refused where it starts" (seed: u64) {
  var rng = random.new(seed)
  for gap in draw_gaps(edit rng, seed) {
    indent = one_of(edit rng, ["", "  ", "\t\u{c}"])
    line = indent + draw_line(edit rng, draw_list(edit rng))
    start = Position { line: gap.before.count("\n") + 1, column: indent.size + 1 }
    expect gap.read_with(line) fails refusal
      and refusal == Refusal(:bad_syntax, start, "these values are outside any group")
  }
}

test "a line that mixes values with another word is skipped" (seed: u64) {
  var rng = random.new(seed)
  for gap in draw_gaps(edit rng, seed) {
    parts = draw_list(edit rng) + [one_of(edit rng, other_words)]

    // A byte order mark that starts the text isn't part of its first line.
    expect gap.read_with(" " + draw_line(edit rng, parts)) == gap.read_with("")
  }
}

test "a line of nothing but empty slots is skipped" (seed: u64) {
  var rng = random.new(seed)
  for gap in draw_gaps(edit rng, seed) {
    line = draw_line(edit rng, draw_slots(edit rng) + [one_of(edit rng, empty_slots)])
    expect gap.read_with(line) == gap.read_with("")
  }
}

const blanks: List<Text> = [" ", "\t", "\u{b}", "\u{c}"]

fn draw_blanks(edit rng: Rng) -> Text {
  List.filled_by(rng.below(3), _ => one_of(edit rng, blanks)).join("")
}

// It may hold anything but a line end, and often has what would mean something outside a string.
fn draw_string(edit rng: Rng) -> Text {
  marks: List<Text> = ["!", "!", "'", `"`, "=", "/", "&g", ",", " "]
  contents = List.filled_by(rng.below(6), _ => {
    if rng.below(2) == 0 { one_of(edit rng, marks) } else { "{Char(u8(rng.below(256)))}" }
  })

  quote: Text = one_of(edit rng, ["'", `"`])
  inside = contents.filter(each => each != "\r" and each != "\n").join("")
  one_of(edit rng, ["", "2*"]) + quote + inside.replace(quote, quote + quote) + quote
}

// Any number of whole values and empty slots, each with a separator after it.
fn draw_leading_values(edit rng: Rng) -> Text {
  var parts = draw_list(edit rng) + List.filled_by(3, _ => draw_string(edit rng))
  rng.shuffle(edit parts)
  parts.truncate(rng.below(parts.size + 1))
  parts.map(each => each + one_of(edit rng, blanks + [","]) + draw_blanks(edit rng)).join("")
}

fn draw_assignment(edit rng: Rng, before_equals: Str = "") -> Text {
  name: Text = one_of(edit rng, ["dt", "T", "nan", "b%c"])
  subscripts: Text = one_of(edit rng, ["", "", "(2)", "(1,2)", "(::2, :)"])
  words: List<Text> = [name, subscripts, before_equals, "=", draw_value(edit rng)]
  words.map(word => word + draw_blanks(edit rng)).join("")
}

test "a line of whole values and then an assignment is refused where it starts" (seed: u64) {
  var rng = random.new(seed)
  for gap in draw_gaps(edit rng, seed) {
    indent = draw_blanks(edit rng)
    before_equals = one_of(edit rng, ["", "", "\n", "! it's\n"])
    line = indent + draw_leading_values(edit rng) + draw_assignment(edit rng, before_equals)
    start = Position { line: gap.before.count("\n") + 1, column: indent.size + 1 }
    expect gap.read_with(line) fails refusal
      and refusal.problem == :bad_syntax
      and refusal.position == start
  }
}

test "after a word that isn't a value, a `!` starts a comment even between quotes" (seed: u64) {
  var rng = random.new(seed)
  for gap in draw_gaps(edit rng, seed) {
    words = draw_list(edit rng) + [one_of(edit rng, other_words), "'a!'", draw_assignment(edit rng)]
    expect gap.read_with(words.join(" ")) == gap.read_with("")
  }
}

test "an assignment that has lost its group is refused" (seed: u64, is_pasted: Bool) {
  for sample in samples(seed) {
    start = sample.assignments.last()?.position else continue
    lines = sample.text.split('\n').list()
    stray = lines[start.line - 1..].join("\n")[start.column - 1..]
    text = stray.replace(" =", if is_pasted { "\u{a0}=" } else { " =" })
    expect parse(text, sample.declared) fails Refusal { problem: :bad_syntax, .. }
  }
}

const debris: List<Text> = ["\u{feff}", "\u{a0}", "/"]

test "no copy is hidden by what joining or pasting leaves before its mark" (seed: u64) {
  var rng = random.new(seed)
  gaps: List<Text> = [""] + blanks
  for sample in repeating_samples(seed) {
    _ = parse_repeating(sample.text, sample.declared, sample.repeating) catch _ { continue }
    for written in sample.copies {
      // The copy moves to the next line, and gets some debris before it.
      Position { line, column } = written.position
      mark = sample.text.split('\n').list()[..line - 1].sum(each => each.size + 1) + column - 1
      indent = one_of(edit rng, gaps)
      var text = "{sample.text[..mark]}\n{indent}"
      for _ in 0..=rng.below(3) { text.add(one_of(edit rng, debris) + one_of(edit rng, gaps)) }

      text.add(sample.text[mark..])

      expect parse_repeating(text, sample.declared, sample.repeating) fails refusal
        and refusal.problem == :bad_syntax
        and refusal.position == Position { line: line + 1, column: indent.size + 1 }
    }
  }
}
