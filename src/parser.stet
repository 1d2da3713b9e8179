// Parses groups and their assignments, without knowing what the variables are.

import ./items { Item, parse_items, skip_values }
import ./marks {
  accept_closing_mark, accept_end_mark, accept_group_mark, is_at_group_mark, skip_end_marks,
}
import ./refusal { Position, Refusal }
import ./scanner { Scanner, byte_order_mark, name_bytes, whitespace }
import ./section { Subscript, Triplet }

// A name in lower case, and where it was written.
pub data Name { text: Text, position: Position }
pub data PlacedSubscript { subscript: Subscript, position: Position }

// `name(subscripts) = items`
pub data Statement { name: Name, subscripts: List<PlacedSubscript>, items: List<Item> }

const prose_ends = ascii_set("\r\n!")
const padding = ascii_set_where(c => whitespace.has(c) or c == 0)
const index_ends = ascii_set_where(c => whitespace.has(c) or c is '!' | ',' | ':' | ')')
const no_break_space: [u8; 2] = [0xc2, 0xa0]

// Moves past the next `&name` or `$name`. Returns none at the end of the text.
pub fn next_group(edit scanner: Scanner) -> Name? fails Refusal {
  claim if succeeds {
    if result is none { scanner.rest.is_empty() } else { scanner.rest.size < old scanner.rest.size }
  }

  // What follows an `&end` on its line isn't a whole line.
  var end_mark_line: Int? = none
  loop {
    decreases scanner.rest.size
    invariant scanner.rest.size <= old scanner.rest.size

    scanner.skip_whitespace()
    if scanner.rest.is_empty() { return none }

    position = scanner.position
    if accept_end_mark(edit scanner) {
      end_mark_line = position.line
    } else if accept_group_mark(edit scanner) {
      text = scanner.name() else fail scanner.expected("a group's name")
      return Name { text, position }
    } else if position.line == end_mark_line {
      skip_prose(edit scanner, values_size: 0)
    } else {
      skip_line(edit scanner)
    }
  }
}

// Reads the group's next assignment, or moves past its end and returns none.
pub fn next_statement(edit scanner: Scanner, group: Name) -> Statement? fails Refusal {
  claim if succeeds { scanner.rest.size < old scanner.rest.size }

  scanner.skip_whitespace()
  while scanner.accept(',') { scanner.skip_whitespace() }
  if accept_group_end(edit scanner, group) {
    finish_closing_line(edit scanner)
    return none
  }

  position = scanner.position
  text = scanner.name() else fail scanner.expected("a variable's name")
  subscripts = parse_subscripts(edit scanner)
  scanner.skip_whitespace()
  if not scanner.accept('=') { fail scanner.expected("`=`") }
  Statement { name: Name { text, position }, subscripts, items: parse_items(edit scanner) }
}

fn accept_group_end(edit scanner: Scanner, group: Name) -> Bool fails Refusal {
  claim scanner.rest.size <= old scanner.rest.size
  claim if succeeds and result { scanner.rest.size < old scanner.rest.size }

  if scanner.rest.is_empty() {
    fail Refusal(:bad_syntax, group.position, "group {group.text} is never closed")
  }

  position = scanner.position
  if accept_closing_mark(edit scanner) { return true }
  if not accept_group_mark(edit scanner) { return false }

  name = scanner.name() else {
    // Its author meant to continue the line, so ending the group here would lose the next one.
    fail Refusal(:bad_syntax, position, "a namelist's lines go on without an `&`")
  }

  fail Refusal(:bad_syntax, position, "group {name} starts before group {group.text} is closed")
}

// In `dt = 1/3` the slash ends the group. Skipping the rest of that line would silently make dt 1.
fn finish_closing_line(edit scanner: Scanner) fails Refusal {
  claim scanner.rest.size <= old scanner.rest.size

  line = scanner.position.line
  _ = skip_end_marks(edit scanner)
  scanner.skip_whitespace()
  if scanner.position.line == line
      and not scanner.rest.is_empty()
      and not is_at_group_mark(scanner) {
    fail scanner.expected("nothing more on the line that ends a group")
  }
}

// Moves past a whole line that's outside any group.
fn skip_line(edit scanner: Scanner) fails Refusal {
  claim if succeeds {
    scanner.rest.size <= old scanner.rest.size - old scanner.rest.find_in_or_end(prose_ends)
  }

  line = scanner.rest_of_line()
  if has_hidden_group(line) {
    // An empty copy has no assignment to be refused for, but skipping it would lose a record.
    message = "this group follows a stray `/` or an invisible character"
    fail Refusal(:bad_syntax, scanner.position, message)
  }

  var after_values = copy line
  if skip_values(edit after_values) and is_list_ending(after_values) {
    // They may be the rest of a list whose group was ended too early.
    fail Refusal(:bad_syntax, scanner.position, "these values are outside any group")
  }

  skip_prose(edit scanner, values_size: line.rest.size - after_values.rest.size)
}

// Whether a line would begin with a group's mark and name, if it weren't for debris and blanks.
fn has_hidden_group(line: Scanner) -> Bool {
  var ahead = copy line
  while accept_debris(edit ahead) {
    decreases ahead.rest.size

    ahead.skip_whitespace()
  }

  not accept_end_mark(edit ahead) and accept_group_mark(edit ahead) and ahead.name() is not none
}

// Joining two files or pasting from a document may leave one of these at the start of a line.
fn accept_debris(edit scanner: Scanner) -> Bool {
  scanner.accept('/') or scanner.accept_all(byte_order_mark) or scanner.accept_all(no_break_space)
}

// Whether the rest of a line has nothing but perhaps a closing mark, and then perhaps a comment.
fn is_list_ending(line: Scanner) -> Bool {
  var ahead = copy line
  if accept_closing_mark(edit ahead) { ahead.skip_blanks() }
  ahead.rest.first() is none | some('!')
}

// Moves past the rest of a line that's outside any group. Prose has apostrophes, so quotes only
// keep a `!` from starting a comment among the values that begin the line, which take `values_size`
// bytes.
fn skip_prose(edit scanner: Scanner, values_size: Size) fails Refusal {
  proved require values_size <= scanner.rest.size

  claim scanner.rest.size <= old scanner.rest.size - old scanner.rest.find_in_or_end(prose_ends)

  position = scanner.position
  size = values_size + scanner.rest[values_size..].find_in_or_end(prose_ends)
  line = copy scanner.rest[..size]
  scanner.advance(size)
  scanner.skip_whitespace()

  // In UTF-16 and UTF-32 every line has zero bytes, so whole groups would pass for prose.
  if line.trim_end_chars(padding).has(0) {
    fail Refusal(:bad_syntax, position, "this line has a zero byte, so the text may be UTF-16")
  }

  // Fortran skips all text between groups, but an assignment's author expects it to have an effect.
  // As in a group, its `=` may be on a later line.
  for at in 1..=line.size {
    after = if at < line.size { line[at..] } else { scanner.rest }
    if is_assignment(line[..at], after) {
      fail Refusal(:bad_syntax, position, "this assignment is outside any group")
    }
  }
}

// Whether a name or a subscript is followed by one `=`, which isn't so in a banner like
// `== Grid ==`. A byte that isn't ASCII may be a no-break space after a name.
fn is_assignment(before: [u8], after: [u8]) -> Bool {
  after.starts_with("=")
    and not after.starts_with("==")
    and before.trim_end_chars(whitespace).last() is some(last)
    and (name_bytes.has(last) or last == ')' or last >= 0x80)
}

fn parse_subscripts(edit scanner: Scanner) -> List<PlacedSubscript> fails Refusal {
  claim scanner.rest.size <= old scanner.rest.size

  scanner.skip_whitespace()
  if not scanner.accept('(') { return [] }

  var subscripts = List<PlacedSubscript>()
  loop {
    scanner.skip_whitespace()
    position = scanner.position
    subscripts.push(PlacedSubscript { position, subscript: parse_subscript(edit scanner) })
    if scanner.accept(')') { return subscripts }
    if not scanner.accept(',') { fail scanner.expected("`,` or `)` after a subscript") }
  }
}

fn parse_subscript(edit scanner: Scanner) -> Subscript fails Refusal {
  from = parse_index(edit scanner)
  if not scanner.accept(':') {
    return :index(from else fail scanner.expected("a subscript"))
  }

  to = parse_index(edit scanner)
  if not scanner.accept(':') { return :triplet(Triplet { from, to }) }

  stride = parse_index(edit scanner) else fail scanner.expected("a stride")
  :triplet(Triplet { from, to, stride })
}

// Reads an integer with the whitespace around it. Returns none if it was left out.
fn parse_index(edit scanner: Scanner) -> Int? fails Refusal {
  scanner.skip_whitespace()
  position = scanner.position
  word = scanner.word(index_ends)
  if word.is_empty() { return none }

  scanner.skip_whitespace()
  word.to_int() else fail Refusal(:bad_syntax, position, "expected a 64-bit integer in a subscript")
}
