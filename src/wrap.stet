// Decides where the compact text's lines end. A column is a byte.

// The owner's archive cuts every line off after this column.
const line_width = 80

// A value leaves room for a comma, whether or not one follows.
const last_value_column = line_width - 1

const indent = "   "
const quote: u8 = '\''

// Writes a word after a gap if it would end by the last column, or else on a new line.
pub fn write_word(edit out: List<u8>, gap: [u8], word: [u8], last_column: Size = line_width) {
  if columns_used(out) + gap.size + word.size <= last_column {
    out.extend(gap)
  } else {
    carry_on(edit out)
  }

  out.extend(word)
}

// Writes a value, which includes any repeat count.
pub fn write_value(edit out: List<u8>, value: [u8]) {
  if indent.size + value.size <= last_value_column {
    write_word(edit out, " ", value, last_value_column)
  } else {
    // Only a string is this long. A complex takes at most 71 bytes, with its repeat count.
    carry_on(edit out)
    write_broken_string(edit out, value)
  }
}

// A reader skips a line end inside quotes, but would keep an indent as part of the string. So the
// lines after the first start in column 1.
fn write_broken_string(edit out: List<u8>, value: [u8]) {
  var rest = value, room = line_width - indent.size, quote_count = 0

  // The last piece leaves room for a comma, and has at least the closing quote.
  while rest.size >= room {
    var piece = rest[..min(room, rest.size - 1)].trim_partial_char()
    quote_count += piece.count(byte => byte == quote)

    // Half of a doubled quote would close the string if it ended a line.
    if quote_count % 2 == 0 and piece.last() == quote {
      piece = piece[..piece.size - 1]
      quote_count -= 1
    }

    out.extend(piece)
    out.push('\n')
    rest = rest[piece.size..]
    room = line_width
  }

  out.extend(rest)
}

fn carry_on(edit out: List<u8>) {
  out.push('\n')
  out.extend(indent)
}

fn columns_used(out: [u8]) -> Size {
  line_end = out.find_last('\n') else return out.size
  out.size - line_end - 1
}
