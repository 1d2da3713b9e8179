// Parses groups and their assignments, without knowing what the variables are. The text
// between groups is left to outside.stet.

import ./items { Item, parse_items }
import ./marks { accept_closing_mark, accept_end_mark, accept_group_mark, is_at_group_mark }
import ./outside { skip_to_group }
import ./refusal { Position, Refusal }
import ./scanner { Scanner, whitespace }
import ./section { Subscript, Triplet }

// A name in lower case, and where it was written.
pub data Name { text: Text, position: Position }
pub data PlacedSubscript { subscript: Subscript, position: Position }

// `name(subscripts) = items`
pub data Statement { name: Name, subscripts: List<PlacedSubscript>, items: List<Item> }

const index_ends = ascii_set_where(c => whitespace.has(c) or c is '!' | ',' | ':' | ')')

// Moves past the next `&name` or `$name`. Returns none at the end of the text.
pub fn next_group(edit scanner: Scanner) -> Name? fails Refusal {
  claim if succeeds {
    if result is none { scanner.rest.is_empty() } else { scanner.rest.size < old scanner.rest.size }
  }

  skip_to_group(edit scanner)
  position = scanner.position
  if not accept_group_mark(edit scanner) { return none }

  text = scanner.name() else fail scanner.expected("a group's name")
  Name { text, position }
}

// Reads the group's next assignment, or moves past its end and returns none.
pub fn next_statement(edit scanner: Scanner, group: Name) -> Statement? fails Refusal {
  claim if succeeds { scanner.rest.size < old scanner.rest.size }

  scanner.skip_whitespace()
  while scanner.accept(',') { scanner.skip_whitespace() }
  if accept_group_end(edit scanner, group) {
    finish_closing_line(edit scanner)
    return none
  }

  position = scanner.position
  text = scanner.name() else fail scanner.expected("a variable's name")
  subscripts = parse_subscripts(edit scanner)
  scanner.skip_whitespace()
  if not scanner.accept('=') { fail scanner.expected("`=`") }
  Statement { name: Name { text, position }, subscripts, items: parse_items(edit scanner) }
}

fn accept_group_end(edit scanner: Scanner, group: Name) -> Bool fails Refusal {
  claim scanner.rest.size <= old scanner.rest.size
  claim if succeeds and result { scanner.rest.size < old scanner.rest.size }

  if scanner.rest.is_empty() {
    fail Refusal(:bad_syntax, group.position, "group {group.text} is never closed")
  }

  position = scanner.position
  if accept_closing_mark(edit scanner) { return true }
  if not accept_group_mark(edit scanner) { return false }

  name = scanner.name() else {
    // Its author meant to continue the line, so ending the group here would lose the next one.
    fail Refusal(:bad_syntax, position, "a namelist's lines go on without an `&`")
  }

  fail Refusal(:bad_syntax, position, "group {name} starts before group {group.text} is closed")
}

// In `dt = 1/3` the slash ends the group. Skipping the rest of that line would silently make dt 1.
fn finish_closing_line(edit scanner: Scanner) fails Refusal {
  claim scanner.rest.size <= old scanner.rest.size

  line = scanner.position.line
  scanner.skip_whitespace()
  while scanner.position.line == line and accept_end_mark(edit scanner) {
    scanner.skip_whitespace()
  }

  if scanner.position.line == line
      and not scanner.rest.is_empty()
      and not is_at_group_mark(scanner) {
    fail scanner.expected("nothing more on the line that ends a group")
  }
}

fn parse_subscripts(edit scanner: Scanner) -> List<PlacedSubscript> fails Refusal {
  claim scanner.rest.size <= old scanner.rest.size

  scanner.skip_whitespace()
  if not scanner.accept('(') { return [] }

  var subscripts = List<PlacedSubscript>()
  loop {
    scanner.skip_whitespace()
    position = scanner.position
    subscripts.push(PlacedSubscript { position, subscript: parse_subscript(edit scanner) })
    if scanner.accept(')') { return subscripts }
    if not scanner.accept(',') { fail scanner.expected("`,` or `)` after a subscript") }
  }
}

fn parse_subscript(edit scanner: Scanner) -> Subscript fails Refusal {
  from = parse_index(edit scanner)
  if not scanner.accept(':') {
    return :index(from else fail scanner.expected("a subscript"))
  }

  to = parse_index(edit scanner)
  if not scanner.accept(':') { return :triplet(Triplet { from, to }) }

  stride = parse_index(edit scanner) else fail scanner.expected("a stride")
  :triplet(Triplet { from, to, stride })
}

// Reads an integer with the whitespace around it. Returns none if it was left out.
fn parse_index(edit scanner: Scanner) -> Int? fails Refusal {
  scanner.skip_whitespace()
  position = scanner.position
  word = scanner.word(index_ends)
  if word.is_empty() { return none }

  scanner.skip_whitespace()
  word.to_int() else fail Refusal(:bad_syntax, position, "expected a 64-bit integer in a subscript")
}
