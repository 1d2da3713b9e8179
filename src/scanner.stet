// Moves through namelist text, and keeps track of the line and column. The text is bytes, since
// Fortran doesn't care how a comment or a string is encoded.

import ./refusal { Position, Refusal }

// A space, a tab, a vertical tab or a form feed.
const blanks = ascii_set(" \t\u{b}\u{c}")
const line_ends = ascii_set("\r\n")
pub const whitespace = ascii_set_where(c => blanks.has(c) or line_ends.has(c))

pub const name_bytes = ascii_set_where(c => c is 'a'..='z' | 'A'..='Z' | '0'..='9' | '_' | '%')
pub const byte_order_mark: [u8; 3] = [0xef, 0xbb, 0xbf]

pub fn is_name(word: [u8]) -> Bool {
  word.first() is some(first) and first.is_letter() and word.all(byte => name_bytes.has(byte))
}

pub type Scanner {
  // The text that hasn't been read yet.
  pub readonly rest: [u8],
  pub readonly position: Position,
  // All of the text, apart from any byte order mark.
  text: ProofOnly<List<u8>>,
}
  claim @rest.size <= @text.size <= 1 << 56 and @rest == @text[@text.size - @rest.size..]
  claim is_position_of(@position, @text, @text.size - @rest.size)
  claim every method { @text == old @text and @rest.size <= old @rest.size }

// Whether this byte is the last of an LF, a CR LF or a CR alone.
spec fn ends_line(text: [u8], at: Int) -> Bool {
  text.get(at) == '\n' or (text.get(at) == '\r' and text.get(at + 1) != '\n')
}

// Whether this is the position of an offset in a text.
spec fn is_position_of(position: Position, text: [u8], offset: Int) -> Bool {
  line_start = offset - (position.column - 1)
  position.line == 1 + range_list(0, offset).count(at => ends_line(text, at))
    and 0 <= line_start <= offset
    and (line_start == 0 or ends_line(text, line_start - 1))
    and every at in line_start..offset { not ends_line(text, at) }
}

pub fn Scanner.new(text: [u8]) -> Scanner {
  claim result.rest == result.text and result.rest == (text.strip_prefix(byte_order_mark) else text)

  rest = text.strip_prefix(byte_order_mark) else text
  Scanner { rest, position: Position { line: 1, column: 1 }, text: proof_only(rest) }
}

// Returns a scanner of just the rest of this line, whose positions count from there.
pub fn Scanner.rest_of_line(self) -> Scanner {
  rest = @rest[..@rest.find_in_or_end(line_ends)]
  Scanner { rest, position: Position { line: 1, column: 1 }, text: proof_only(rest) }
}

pub fn Scanner.advance(edit self, count: Size) {
  require count <= @rest.size

  claim @rest.size == old @rest.size - count

  for at, byte in @rest[..count] {
    invariant is_position_of(@position, @text, @text.size - @rest.size + at)

    if byte == '\n' or (byte == '\r' and @rest.get(at + 1) != '\n') {
      @position = Position { line: @position.line + 1, column: 1 }
    } else {
      @position.column += 1
    }
  }

  @rest = @rest[count..]
}

// Moves past a byte if it comes next.
pub fn Scanner.accept(edit self, byte: u8) -> Bool {
  is_next = @rest.first() == byte
  if is_next { @advance(1) }
  is_next
}

// Moves past some bytes if they all come next.
pub fn Scanner.accept_all(edit self, bytes: [u8]) -> Bool {
  are_next = @rest.starts_with(bytes)
  if are_next { @advance(bytes.size) }
  are_next
}

// Moves past blanks, and so stays on its line.
pub fn Scanner.skip_blanks(edit self) { @advance(@rest.skip(0, blanks)) }

// Moves past blanks, line ends and comments.
pub fn Scanner.skip_whitespace(edit self) {
  claim @rest.size <= old @rest.size
  claim @rest.first() is not some(' ' | 9..=13 | '!')

  loop {
    @advance(@rest.skip(0, whitespace))
    if not @accept('!') { return }
    @advance(@rest.find_in_or_end(line_ends))
  }
}

// Reads a name if one comes next, and returns it in lower case. Inlining it saves about 2% of the
// work of reading a text.
pub inline fn Scanner.name(edit self) -> Text? {
  first = try @rest.first()
  if not first.is_letter() { return none }

  name = Text.of(@rest.span(name_bytes))
  @advance(name.size)
  name.lower_ascii()
}

// Reads up to the next of some bytes, or to the end of the text.
pub fn Scanner.word(edit self, ends: AsciiSet) -> List<u8> {
  word = copy @rest[..@rest.find_in_or_end(ends)]
  @advance(word.size)
  word
}

// Reads a quoted string if one comes next. A doubled quote stands for one, and a string may go on
// over a line end, which isn't part of it.
pub fn Scanner.string(edit self) -> List<u8>? fails Refusal {
  quote = try @rest.first()
  if quote is not '\'' | '"' { return none }

  start = @position
  @advance(1)
  var string = List<u8>()
  loop {
    size = @rest.find(quote) else fail Refusal(:bad_syntax, start, "this string is never closed")
    string.append(@rest[..size].filter(byte => not line_ends.has(byte)))
    @advance(size + 1)
    if not @accept(quote) { return string }
    string.push(quote)
  }
}

pub fn Scanner.expected(self, what: Str) -> Refusal {
  Refusal(:bad_syntax, @position, "expected {what}")
}
