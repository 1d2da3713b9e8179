// Recognizes the marks that open and close a group.

import ./scanner { Scanner, name_bytes }

pub fn is_at_group_mark(scanner: Scanner) -> Bool { scanner.rest.first() is some('&' | '$') }

// Moves past an `&` or a `$` if one comes next.
pub fn accept_group_mark(edit scanner: Scanner) -> Bool {
  is_next = is_at_group_mark(scanner)
  if is_next { scanner.advance(1) }
  is_next
}

// Moves past a `/`, an end mark, or a `$` with no name, if one comes next.
pub fn accept_closing_mark(edit scanner: Scanner) -> Bool {
  if not is_at_group_mark(scanner) { return scanner.accept('/') }

  has_name = scanner.rest.get(1) is some(next) and next.is_letter()
  if has_name { accept_end_mark(edit scanner) } else { scanner.accept('$') }
}

// Moves past an `&end` or a `$end`, in any case, if one comes next. `&ending` isn't one.
pub fn accept_end_mark(edit scanner: Scanner) -> Bool {
  is_next =
    is_at_group_mark(scanner) and scanner.rest[1..].span(name_bytes).equals_no_case_ascii("end")
  if is_next { scanner.advance("&end".size) }
  is_next
}

// Some files have both `/` and `&end`. This moves past any such spare marks and blanks, but stays
// on its line. Returns false if there was no mark.
pub fn skip_end_marks(edit scanner: Scanner) -> Bool {
  claim scanner.rest.size <= old scanner.rest.size

  var has_mark = false
  loop {
    decreases scanner.rest.size

    scanner.skip_blanks()
    if not accept_end_mark(edit scanner) { return has_mark }
    has_mark = true
  }
}
