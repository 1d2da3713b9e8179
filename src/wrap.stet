// Decides where the compact text's lines end. A column is a byte.

// The owner's archive cuts every line off after this column.
const line_width = 80

// A value leaves room for a comma, whether or not one follows.
const last_value_column = line_width - 1

const indent = "   "

// Writes a word after a gap if it would end by the last column, or else on a new line.
pub fn write_word(edit out: List<u8>, gap: [u8], word: [u8], last_column: Size = line_width) {
  if columns_used(out) + gap.size + word.size <= last_column {
    out.extend(gap)
  } else {
    out.push('\n')
    out.extend(indent)
  }

  out.extend(word)
}

// Writes a value, which includes any repeat count.
pub fn write_value(edit out: List<u8>, value: [u8]) {
  write_word(edit out, " ", value, last_value_column)
}

fn columns_used(out: [u8]) -> Size {
  line_end = out.find_last('\n') else return out.size
  out.size - line_end - 1
}
