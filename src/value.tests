fn read_word(kind: Type, word: Str) -> Value { kind.read(:bare(word.bytes)) }

test "integers are read up to the ends of their type" {
  expect read_word(:integer32, "+007") == :integer(7)
  expect read_word(:integer32, "-2147483648") == :integer(-2147483648)
  expect read_word(:integer32, "2147483648") fails :out_of_range
  expect read_word(:integer64, "2147483648") == :integer(2147483648)
  expect read_word(:integer64, "9223372036854775808") fails :out_of_range
  expect read_word(:integer64, each("1.0", "1e3", "-", "+-1", "T")) fails :wrong_type
}

test "a real may have any of Fortran's exponents" {
  word = each("1500", "1500.", "+1.5e3", "1.5D3", ".15d+4", "1.5q3", "1.5Q3", "1.5+3", "15000.-1")
  expect read_word(:real64, word) == :real(1500.0)
}

test "a real has to be a number that its type can hold" {
  expect read_word(:real64, each(".", "e5", "1e", "1.2.3", "1-", "0x10")) fails :wrong_type
  expect read_word(:real64, "1d309") fails :out_of_range
  expect read_word(:real32, "1e39") fails :out_of_range
  expect read_word(:real32, "-Inf") == :real(-F64.infinity())
}

test "a single is rounded once" {
  // This is just over halfway between two singles, and its nearest double is exactly halfway.
  expect read_word(:real32, "1.00000005960464477539062500001") == :real(1.00000011920928955078125)
}

test "logicals" {
  expect read_word(:logical, each("T", "t", ".T.", ".true.", "TRUE")) == :logical(true)
  expect read_word(:logical, each("F", ".f.", ".False.")) == :logical(false)
  expect read_word(:logical, each("timestep", "1", ".")) fails :wrong_type
}

test "a string loses its trailing blanks, and nothing else" {
  three = Type.character(3)
  expect three.read(:quoted(concat([" ab   "]))) == :string(concat([" ab"]))
  expect three.read(:quoted(concat(["abcd"]))) fails :too_long
  expect read_word(three, "abc") fails :wrong_type
  expect three.write(:string(concat(["a'b"]))) == concat(["'a''b'"])
}

test "a complex has two reals" {
  value = Type.complex32.read(:parenthesized("0.1".bytes, "-2d0".bytes))
  expect Type.complex32.write(value) == concat(["(0.1,-2)"])
  expect read_word(:complex64, "1") fails :wrong_type
}

fn reads_back(kind: Type, number: F64) -> Bool {
  written = kind.write(:real(number))
  :real(again) = kind.read(:bare(written)) else return false
  if number.is_nan() { again.is_nan() } else { again.bits() == number.bits() }
}

test "a real reads back bit for bit" (double: u64, single: u32) {
  expect reads_back(:real64, F64.from_bits(double))
  expect reads_back(:real32, F64(F32.from_bits(single)))
}

test "a real takes at most 25 bytes, so that no number has to be broken" (double: u64, power: i8) {
  // The longest are those that are just too near 1 to have an exponent.
  for number in [F64.from_bits(double), -F64(double) * 2.0.powi(power)] {
    expect Type.real64.write(:real(number)).size <= 25
    expect Type.real32.write(:real(number)).size <= 25
  }
}

test "zeros, infinities and NaN read back" {
  number = each(0.0, F64.from_bits(1 << 63), F64.infinity(), -F64.infinity(), F64.nan())
  expect reads_back(each(Type.real32, Type.real64), number)
  expect Value.real(number).is_same(:real(number))
  expect not read_word(:real64, "0").is_same(read_word(:real64, "-0"))
}
