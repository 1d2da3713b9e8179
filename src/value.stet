// Reads and writes one value of each of Fortran's types.

// A variable's type. The number is the bits in an integer, a real or each half of a complex, and a
// character variable has its length in bytes.
pub type Type =
  | integer32
  | integer64
  | real32
  | real64
  | complex32
  | complex64
  | logical
  | character(Size)

pub data Complex { re: F64, im: F64 }

// A 32-bit number is held exactly, in 64 bits. A string has no trailing blanks, since Fortran pads
// it to its variable's length.
pub type Value = integer(Int) | real(F64) | pair(Complex) | logical(Bool) | string(List<u8>)

// A value as it's written, before its variable's type gives it a meaning.
pub type Literal = bare(List<u8>) | parenthesized(List<u8>, List<u8>) | quoted(List<u8>)

pub type BadValue = wrong_type | out_of_range | too_long

pub const digits = ascii_set("0123456789")

// A C caller copies a value into its own variable, so it relies on the kind and the size.
pub spec fn Type.holds(self, value: Value) -> Bool {
  match self {
    :integer32 => value is :integer(number) and i32.min_value() <= number <= i32.max_value()
    :integer64 => value is :integer(_)
    :real32 | :real64 => value is :real(_)
    :complex32 | :complex64 => value is :pair(_)
    :logical => value is :logical(_)
    :character(length) => value is :string(string) and string.size <= length
  }
}

spec fn is_unpadded(string: [u8], written: [u8]) -> Bool {
  written.starts_with(string)
    and string.last() != ' '
    and every at in string.size..written.size { written[at] == ' ' }
}

pub fn Type.read(self, literal: Literal) -> Value fails BadValue {
  claim if succeeds { @holds(result) }
  claim if succeeds and result is :integer(number) {
    literal is :bare(word) and parsed_int(word) == number
  }

  // An integer or a string that its variable can hold is never refused, and a string loses only
  // its trailing blanks.
  claim if literal is :bare(word) and parsed_int(word) is some(number) {
    if Int.min_value() <= number <= Int.max_value() and @holds(:integer(number)) { succeeds }
  }

  claim if self is :character(length) and literal is :quoted(written) {
    succeeds == every at in length..written.size { written[at] == ' ' }
  }

  claim if succeeds and result is :string(string) {
    literal is :quoted(written) and is_unpadded(string, written)
  }

  match (self, literal) {
    (:integer32, :bare(word)) => :integer(i32.of(read_integer(word)) else fail :out_of_range)
    (:integer64, :bare(word)) => :integer(read_integer(word))
    (:real32 | :real64, :bare(word)) => :real(@read_real(word))
    (:complex32 | :complex64, :parenthesized(real, imaginary)) => {
      :pair(Complex { re: @read_real(real), im: @read_real(imaginary) })
    }
    (:logical, :bare(word)) => :logical(read_logical(word))
    (:character(length), :quoted(string)) => :string(read_string(string, length))
    else => fail :wrong_type
  }
}

// Whether it's written as a value of some type, even if it's too large for any.
pub fn Literal.is_value(self) -> Bool {
  match self {
    :bare(word) => is_number(word) or is_logical(word)
    :parenthesized(real, imaginary) => is_number(real) and is_number(imaginary)
    :quoted(_) => true
  }
}

// Every integer is written as a real may be.
fn is_number(word: [u8]) -> Bool {
  _ = Type.real64.read_real(word) catch reason { return reason is :out_of_range }
  true
}

fn is_logical(word: [u8]) -> Bool {
  _ = read_logical(word) catch _ { return false }
  true
}

// Writes a value of this type so that it reads back exactly.
pub fn Type.write(self, value: Value) -> List<u8> {
  match value {
    :integer(number) => concat(["{number}"])
    :real(number) => concat([@real_text(number)])
    :pair(pair) => concat(["({@real_text(pair.re)},{@real_text(pair.im)})"])
    :logical(is_true) => if is_true { ['T'] } else { ['F'] }
    :string(string) => concat(["'", string.replace("'", "''"), "'"])
  }
}

pub fn Type.description(self) -> Text {
  match self {
    :integer32 => "a 32-bit integer"
    :integer64 => "a 64-bit integer"
    :real32 => "a 32-bit real"
    :real64 => "a 64-bit real"
    :complex32 => "a pair of 32-bit reals in parentheses"
    :complex64 => "a pair of 64-bit reals in parentheses"
    :logical => ".true. or .false."
    :character(length) => "a quoted string of at most {length.with_noun("byte", "bytes")}"
  }
}

// Unlike `==`, this tells the two zeros apart, and takes NaN to be the same as itself.
pub fn Value.is_same(self, other: Value) -> Bool {
  claim result == identical(self, other)

  if self is :real(a) and other is :real(b) { return a.bits() == b.bits() }
  if self is :pair(a) and other is :pair(b) {
    return a.re.bits() == b.re.bits() and a.im.bits() == b.im.bits()
  }

  self == other
}

fn Type.is_single_precision(self) -> Bool { self is :real32 | :complex32 }

fn read_integer(word: [u8]) -> Int fails BadValue {
  unsigned = word.strip_prefix("-") else word.strip_prefix("+") else word
  if unsigned.is_empty() or not unsigned.all(byte => digits.has(byte)) { fail :wrong_type }
  word.to_int() else fail :out_of_range
}

fn Type.read_real(self, word: [u8]) -> F64 fails BadValue {
  if word.to_inf_or_nan() is some(special) { return special }

  text = with_plain_exponent(word).into_text() else fail :wrong_type
  double = text.parse_float() catch e {
    fail if e is :too_large { BadValue.out_of_range } else { BadValue.wrong_type }
  }

  // Narrowing the double would round twice, so a single is read from the digits.
  if @is_single_precision() { F64(text.to_f32() else fail :out_of_range) } else { double }
}

// Fortran also writes 1e+3 as 1d+3, 1q+3 and 1+3.
fn with_plain_exponent(word: [u8]) -> List<u8> {
  var plain = List<u8>()
  for at, byte in word {
    if byte is '+' | '-' and at > 0 and word[at - 1] is '0'..='9' | '.' { plain.push('e') }
    plain.push(if byte is 'd' | 'D' | 'q' | 'Q' { 'e' } else { byte })
  }

  plain
}

fn Type.real_text(self, number: F64) -> Text {
  // An interpolation drops the sign of a zero.
  if number.bits() == (-0.0).bits() { return "-0" }
  if @is_single_precision() { "{F32(number)}" } else { "{number}" }
}

// Fortran takes any word that starts with T or F, but then `flags = T, timestep` would set a flag
// from a name that had lost its `=`.
fn read_logical(word: [u8]) -> Bool fails BadValue {
  match word.trim_chars(".").utf8_lossy().lower_ascii() {
    "t" | "true" => true
    "f" | "false" => false
    else => fail :wrong_type
  }
}

// Fortran would cut a long string short, which could turn one path into another.
fn read_string(string: [u8], length: Size) -> List<u8> fails BadValue {
  claim succeeds == every at in length..string.size { string[at] == ' ' }
  claim if succeeds { result.size <= length and is_unpadded(result, string) }

  last = string.find_last_where(byte => byte != ' ') else return []
  if last >= length { fail :too_long }
  copy string[..last + 1]
}
