// Skips the text outside the groups. Fortran ignores all of it, but here a line is refused if
// skipping it would lose a group, some values or an assignment. Anything else is prose.

import ./items { skip_values }
import ./marks { accept_closing_mark, accept_end_mark, accept_group_mark, is_at_group_mark }
import ./refusal { Refusal }
import ./scanner { Scanner, byte_order_mark, name_bytes, whitespace }

table Fault        | message: Str {
  hidden_group     | "this group follows a stray `/` or an invisible character"
  stray_values     | "these values are outside any group"
  zero_byte        | "this line has a zero byte, so the text may be UTF-16"
  stray_assignment | "this assignment is outside any group"
}

const prose_ends = ascii_set("\r\n!")
const padding = ascii_set_where(c => whitespace.has(c) or c == 0)
const no_break_space: [u8; 2] = [0xc2, 0xa0]

// Moves to the `&` or `$` that opens the next group, or else to the end of the text.
pub fn skip_to_group(edit scanner: Scanner) fails Refusal {
  claim scanner.rest.size <= old scanner.rest.size
  claim if succeeds { scanner.rest.first() is none | some('&' | '$') }

  loop {
    decreases scanner.rest.size

    scanner.skip_whitespace()
    is_whole_line = not skip_end_marks(edit scanner)
    if scanner.rest.is_empty() or is_at_group_mark(scanner) { return }

    position = scanner.position
    skip_line(edit scanner, is_whole_line) catch fault {
      fail Refusal(:bad_syntax, position, fault.message)
    }
  }
}

// Some files have both `/` and `&end`. This moves past any such spare marks and the blanks after
// them, but stays on its line. Returns false if there was no mark.
fn skip_end_marks(edit scanner: Scanner) -> Bool {
  claim if result {
    scanner.rest.size < old scanner.rest.size
  } else {
    scanner.rest == old scanner.rest
  }

  var has_mark = false
  while accept_end_mark(edit scanner) {
    decreases scanner.rest.size

    has_mark = true
    scanner.skip_blanks()
  }

  has_mark
}

// Moves past a whole line, or what follows the end marks that begin one.
// A line may have several faults, and is refused for the first that's found here, so their order
// matters: `/ &g dt = 1` is a hidden group and `'dt = 1'` is a value, though both look like
// assignments too.
fn skip_line(edit scanner: Scanner, is_whole_line: Bool) fails Fault {
  claim scanner.rest.size <= old scanner.rest.size
  claim if succeeds {
    scanner.rest.size <= old scanner.rest.size - old scanner.rest.find_in_or_end(prose_ends)
  }

  line = scanner.rest_of_line()
  var after_values = copy line
  if is_whole_line {
    if has_hidden_group(line) { fail :hidden_group }

    // They may be the rest of a list whose group was ended too early.
    if skip_values(edit after_values) and is_list_ending(after_values) { fail :stray_values }
  }

  // Prose has apostrophes, so quotes only keep a `!` from starting a comment among those values.
  values_size = line.rest.size - after_values.rest.size
  words = line.rest[..values_size + after_values.rest.find_in_or_end(prose_ends)]

  // In UTF-16 and UTF-32 every line has zero bytes, so whole groups would pass for prose.
  if words.trim_end_chars(padding).has(0) { fail :zero_byte }

  scanner.advance(words.size)
  scanner.skip_whitespace()
  if has_assignment(words, later_lines: scanner.rest) { fail :stray_assignment }
}

// Whether a line would begin with a group's mark and name, if it weren't for debris and blanks.
// An empty copy has no assignment to be refused for, but skipping it would lose a record.
fn has_hidden_group(line: Scanner) -> Bool {
  var ahead = copy line
  while accept_debris(edit ahead) {
    decreases ahead.rest.size

    ahead.skip_whitespace()
  }

  not accept_end_mark(edit ahead) and accept_group_mark(edit ahead) and ahead.name() is not none
}

// Joining two files or pasting from a document may leave one of these at the start of a line.
fn accept_debris(edit scanner: Scanner) -> Bool {
  scanner.accept('/') or scanner.accept_all(byte_order_mark) or scanner.accept_all(no_break_space)
}

// Whether the rest of a line has nothing but perhaps a closing mark, and then perhaps a comment.
fn is_list_ending(line: Scanner) -> Bool {
  var ahead = copy line
  if accept_closing_mark(edit ahead) { ahead.skip_blanks() }
  ahead.rest.first() is none | some('!')
}

// As in a group, an assignment's `=` may be on a later line than its name.
fn has_assignment(words: [u8], later_lines: [u8]) -> Bool {
  for at in 1..words.size {
    if is_assignment(words[..at], words[at..]) { return true }
  }

  is_assignment(words, later_lines)
}

// Whether a name or a subscript is followed by one `=`, which isn't so in a banner like
// `== Grid ==`. A byte that isn't ASCII may be a no-break space after a name.
fn is_assignment(before: [u8], after: [u8]) -> Bool {
  after.starts_with("=")
    and not after.starts_with("==")
    and before.trim_end_chars(whitespace).last() is some(last)
    and (name_bytes.has(last) or last == ')' or last >= 0x80)
}
