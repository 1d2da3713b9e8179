// Decides where the compact text's lines end. A column is a byte.

// The owner's archive cuts every line off after this column.
const line_width = 80

// A value leaves room for a comma, whether or not one follows.
const last_value_column = line_width - 1

const indent = "   "
const quote: u8 = '\''

// No line is longer than 80 bytes, since every 81 in a row include a line end.
pub spec fn fits(text: [u8]) -> Bool {
  opaque

  every start in 0..text.size - 80 {
    any at in start..start + 81 { text[at] == '\n' }
  }
}

spec fn without_line_ends(text: [u8]) -> [u8] { text.filter(byte => byte != '\n') }

// The text that's been written so far.
pub type Page {
  pub readonly bytes: List<u8>,
  // Searching for this at each value would slow a long list down by about a quarter.
  line_start: Size,
}
  claim @line_start == 0 or @bytes.get(@line_start - 1) == '\n'

pub spec fn Page.columns_used(self) -> Int { @bytes.size - @line_start }

// Every line fits, and the last has ended.
pub spec fn Page.has_fitting_lines(self) -> Bool { fits(@bytes) and @columns_used() == 0 }

pub fn Page.new() -> Page { Page { bytes: [], line_start: 0 } }

pub fn Page.into_bytes(take self) -> List<u8> { take @bytes }

// Adds to the last line, however long that makes it.
pub fn Page.add(edit self, text: [u8]) {
  claim if fits(old @bytes) and @columns_used() <= 80 { fits(@bytes) }

  @bytes.extend(text)
}

pub fn Page.end_line(edit self) {
  claim if fits(old @bytes) { @has_fitting_lines() }

  @bytes.push('\n')
  @line_start = @bytes.size
}

fn Page.carry_on(edit self) {
  @end_line()
  @add(indent)
}

// Writes a word after a gap if it would end by the last column, or else on a new line.
pub fn Page.write_word(edit self, gap: [u8], word: [u8], last_column: Size = line_width) {
  claim if fits(old @bytes) and 3 + word.size <= last_column <= 80 {
    fits(@bytes) and @columns_used() <= last_column
  }

  end_column = @bytes.size - @line_start + gap.size + word.size
  if end_column <= last_column { @add(gap) } else { @carry_on() }
  @add(word)
}

// Writes a value, which includes any repeat count.
pub fn Page.write_value(edit self, value: [u8]) {
  claim if fits(old @bytes) { fits(@bytes) and @columns_used() <= 79 }

  if indent.size + value.size <= last_value_column {
    @write_word(" ", value, last_value_column)
  } else {
    // Only a string is this long. A complex takes at most 71 bytes, with its repeat count.
    @carry_on()
    @write_broken_string(value)
  }
}

// A reader skips a line end inside quotes, but would keep an indent as part of the string. So the
// lines after the first start in column 1.
fn Page.write_broken_string(edit self, value: [u8]) {
  proved require @columns_used() == indent.size

  claim if fits(old @bytes) { fits(@bytes) and @columns_used() <= 79 }

  // The string loses nothing, and gains only line ends.
  claim without_line_ends(@bytes) == without_line_ends(old @bytes + value)

  var rest = value, room = line_width - indent.size, quote_count = 0

  // The last piece leaves room for a comma, and has at least the closing quote.
  while rest.size >= room {
    decreases rest.size
    invariant 77 <= room <= 80 and 0 <= quote_count <= value.size - rest.size
    invariant @columns_used() + room == line_width
    invariant if fits(old @bytes) { fits(@bytes) }
    invariant without_line_ends(@bytes + rest) == without_line_ends(old @bytes + value)

    var piece = rest[..min(room, rest.size - 1)].trim_partial_char()
    quote_count += piece.count(byte => byte == quote)

    // Half of a doubled quote would close the string if it ended a line.
    if quote_count % 2 == 0 and piece.last() == quote {
      piece = piece[..piece.size - 1]
      quote_count -= 1
    }

    @add(piece)
    @end_line()
    rest = rest[piece.size..]
    room = line_width
  }

  @add(rest)
}
