// Parses the list of values that follows an `=`.

import ./refusal { Position, Refusal }
import ./scanner { Scanner, whitespace }
import ./value { Literal, digits }

// A value with its repeat count, or with no literal, that many empty slots.
pub data Item { position: Position, count: Int, literal: Literal? } where count >= 1

const group_ends = ascii_set("/&$")
const separators = ascii_set_where(c => whitespace.has(c) or c == ',')
const item_ends = ascii_set_where(c => whitespace.has(c) or c is ',' | '!' | '/' | '&' | '$')
const complex_part_ends = ascii_set_where(c => item_ends.has(c) or c == ')')

// Reads up to the next assignment, or the end of the group.
pub fn parse_items(edit scanner: Scanner) -> List<Item> fails Refusal {
  claim scanner.rest.size <= old scanner.rest.size

  var items = List<Item>(), is_slot_empty = true
  loop {
    decreases scanner.rest.size

    scanner.skip_whitespace()
    if is_at(scanner, group_ends) or is_at_assignment(scanner) { return items }

    position = scanner.position
    if scanner.accept(',') {
      if is_slot_empty { items.push(Item { position, count: 1, literal: none }) }
      is_slot_empty = true
    } else {
      items.push(parse_item(edit scanner))
      is_slot_empty = false
    }
  }
}

// Moves past values, empty slots and blanks, keeping nothing. It stops before anything else, even a
// comment. Returns false if there was no value on the way.
pub fn skip_values(edit scanner: Scanner) -> Bool {
  claim scanner.rest.size <= old scanner.rest.size

  var has_value = false
  loop {
    decreases scanner.rest.size

    scanner.advance(scanner.rest.skip(0, separators))
    if is_at(scanner, item_ends) { return has_value }

    var ahead = copy scanner
    item = parse_item(edit ahead) catch _ { return has_value }
    if item.literal is some(literal) {
      if not literal.is_value() { return has_value }
      has_value = true
    }

    scanner = ahead
  }
}

// The end of the text ends anything.
fn is_at(scanner: Scanner, ends: AsciiSet) -> Bool {
  next = scanner.rest.first() else return true
  ends.has(next)
}

// In `flags = T F t = 3`, only what follows a word tells a name from a value.
fn is_at_assignment(scanner: Scanner) -> Bool {
  var ahead = copy scanner
  if ahead.name() is none { return false }
  ahead.skip_whitespace()
  ahead.rest.first() is some('=' | '(')
}

fn parse_item(edit scanner: Scanner) -> Item fails Refusal {
  claim if succeeds { result.position == old scanner.position }
  claim scanner.rest.size <= old scanner.rest.size
  claim if succeeds and not is_at(old scanner, item_ends) {
    scanner.rest.size < old scanner.rest.size
  }

  position = scanner.position
  count = parse_repeat_count(edit scanner) else 1
  if is_at(scanner, item_ends) { return Item { position, count, literal: none } }

  literal = parse_literal(edit scanner)
  if not is_at(scanner, item_ends) { fail scanner.expected("a comma or a blank after a value") }
  Item { position, count, literal }
}

fn parse_repeat_count(edit scanner: Scanner) -> Int? fails Refusal {
  size = scanner.rest.skip(0, digits)
  if scanner.rest.get(size) != '*' { return none }

  count = scanner.rest[..size].to_int()
  if count is some(times) and times >= 1 {
    scanner.advance(size + 1)
    return times
  }

  fail scanner.expected("a repeat count from 1 to {Int.max_value()}")
}

fn parse_literal(edit scanner: Scanner) -> Literal fails Refusal {
  if scanner.string() is some(string) { return :quoted(string) }
  if not scanner.accept('(') { return :bare(scanner.word(item_ends)) }

  real = parse_complex_part(edit scanner, ',')
  imaginary = parse_complex_part(edit scanner, ')')
  :parenthesized(real, imaginary)
}

fn parse_complex_part(edit scanner: Scanner, end: u8) -> List<u8> fails Refusal {
  scanner.skip_whitespace()
  part = scanner.word(complex_part_ends)
  scanner.skip_whitespace()
  if not scanner.accept(end) { fail scanner.expected("`{Char(end)}` in a complex value") }
  part
}
