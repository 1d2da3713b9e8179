// Recognizes the marks that open and close a group.

import ./scanner { Scanner, name_bytes }

pub fn is_at_group_mark(scanner: Scanner) -> Bool { scanner.rest.first() is some('&' | '$') }

// Moves past an `&` or a `$` if one comes next.
pub fn accept_group_mark(edit scanner: Scanner) -> Bool {
  scanner.accept('&') or scanner.accept('$')
}

// Moves past a `/`, an end mark, or a `$` with no name, if one comes next.
pub fn accept_closing_mark(edit scanner: Scanner) -> Bool {
  if scanner.accept('/') { return true }

  has_name = scanner.rest.get(1) is some(next) and next.is_letter()
  if has_name { accept_end_mark(edit scanner) } else { scanner.accept('$') }
}

// Moves past an `&end` or a `$end`, in any case, if one comes next. `&ending` isn't one.
pub fn accept_end_mark(edit scanner: Scanner) -> Bool {
  is_next = scanner.rest is ['&' | '$', 'e' | 'E', 'n' | 'N', 'd' | 'D', ..]
    and scanner.rest.skip(1, name_bytes) == "&end".size
  if is_next { scanner.advance("&end".size) }
  is_next
}
