// A text means the same with any kind of line end, or after a byte order mark. It's refused in a
// wide encoding.

import ./helpers { complaint, outline, two_groups }
import ./samples { Sample, samples }
import /namelist { parse }
import /src/refusal { Refusal }

test "UTF-16 is refused, but zero bytes that only pad the text aren't" {
  wide = "&g\n a = 1\n/\n".bytes.flat_map(byte => concat([[byte], [0]]))
  expect outline(concat([[0xff, 0xfe], wide])) fails Refusal { problem: :bad_syntax, .. }
  expect outline(concat(["&g a = 1 /\nThe end", [0, 0]])) == "&g a:1"
}

// Encodes a text as UTF-16 or UTF-32. The samples have no character that needs a surrogate pair.
fn widened(text: Str, width: Size, is_big_endian: Bool) -> List<u8> {
  text.char_list().flat_map(char => {
    unit = copy u32(Int(char)).le_bytes()[..width]
    if is_big_endian { unit.reversed() } else { unit }
  })
}

test "a text in a wide encoding is refused" (seed: u64) {
  sample = samples(seed, 1)[0]
  for start in ["", "\u{feff}", "Title\n", "! Title\n"] {
    for (width, is_big_endian) in [(2, false), (2, true), (4, false), (4, true)] {
      text = widened(start + sample.text, width, is_big_endian)
      expect parse(text, sample.declared) fails Refusal { problem: :bad_syntax, .. }
    }
  }
}

// Every value and position that a sample gives, or its refusal, if its lines end in this way.
fn outcome(sample: Sample, line_end: Str) -> Text {
  reading = parse(sample.text.lines().join(line_end), sample.declared) catch refusal {
    return "{refusal}"
  }

  "{reading.settings()} {reading.assignments()} {reading.compact().utf8_lossy()}"
}

test "a text means the same however its lines end" (seed: u64) {
  for sample in samples(seed) {
    for line_end in ["\r\n", "\r"] { expect outcome(sample, line_end) == outcome(sample, "\n") }
  }
}

test "columns don't count a byte order mark that begins the text" {
  expect complaint("\u{feff}&g dt=x /", two_groups) == "1:7 wrong_type"
  expect parse("\u{feff}&g dt=1 /", two_groups).compact().utf8_lossy().lines()[1]
    == " dt = 1  ! line 1, col 4"
}
