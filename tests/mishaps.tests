// Does to generated texts what editors and people do to files. No input may be lost unnoticed.

import random
import ./samples { Sample, one_of, repeating_samples, samples }
import /namelist { parse, parse_repeating }
import /src/refusal { Position, Refusal }

test "an assignment that has lost its group is refused" (seed: u64, is_pasted: Bool) {
  for sample in samples(seed) {
    start = sample.assignments.last()?.position else continue
    lines = sample.text.split('\n').list()
    stray = lines[start.line - 1..].join("\n")[start.column - 1..]
    text = stray.replace(" =", if is_pasted { "\u{a0}=" } else { " =" })
    expect parse(text, sample.declared) fails Refusal { problem: :bad_syntax, .. }
  }
}

// Encodes a text as UTF-16 or UTF-32. The samples have no character that needs a surrogate pair.
fn widened(text: Str, width: Size, is_big_endian: Bool) -> List<u8> {
  text.char_list().flat_map(char => {
    unit = copy u32(Int(char)).le_bytes()[..width]
    if is_big_endian { unit.reversed() } else { unit }
  })
}

test "a text in a wide encoding is refused" (seed: u64) {
  sample = samples(seed, 1)[0]
  for start in ["", "\u{feff}", "Title\n", "! Title\n"] {
    for (width, is_big_endian) in [(2, false), (2, true), (4, false), (4, true)] {
      text = widened(start + sample.text, width, is_big_endian)
      expect parse(text, sample.declared) fails Refusal { problem: :bad_syntax, .. }
    }
  }
}

// Every value and position that a sample gives, or its refusal, if its lines end in this way.
fn outcome(sample: Sample, line_end: Str) -> Text {
  reading = parse(sample.text.lines().join(line_end), sample.declared) catch refusal {
    return "{refusal}"
  }

  "{reading.settings()} {reading.assignments()} {reading.compact().utf8_lossy()}"
}

test "a text means the same however its lines end" (seed: u64) {
  for sample in samples(seed) {
    for line_end in ["\r\n", "\r"] { expect outcome(sample, line_end) == outcome(sample, "\n") }
  }
}

const blanks: List<Text> = ["", " ", "\t", "\u{b}", "\u{c}"]
const debris: List<Text> = ["\u{feff}", "\u{a0}", "/"]

test "no copy is hidden by what joining or pasting leaves before its mark" (seed: u64) {
  var rng = random.new(seed)
  for sample in repeating_samples(seed) {
    _ = parse_repeating(sample.text, sample.declared, sample.repeating) catch _ { continue }
    for written in sample.copies {
      // The copy moves to the next line, and gets some debris before it.
      Position { line, column } = written.position
      mark = sample.text.split('\n').list()[..line - 1].sum(each => each.size + 1) + column - 1
      indent = one_of(edit rng, blanks)
      var text = "{sample.text[..mark]}\n{indent}"
      for _ in 0..=rng.below(3) {
        text.add(one_of(edit rng, debris) + one_of(edit rng, blanks))
      }

      text.add(sample.text[mark..])

      expect parse_repeating(text, sample.declared, sample.repeating) fails refusal
        and refusal.problem == :bad_syntax
        and refusal.position == Position { line: line + 1, column: indent.size + 1 }
    }
  }
}
