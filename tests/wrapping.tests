// Cases of how the compact text is kept within 80 columns.

import ./helpers { declare }
import /namelist { parse }
import /src/declarations { Declaration }

const declared: List<Declaration> = [
  declare("path", :character(200)),
  declare("lev", :integer32, [(1, 30)]),
  declare("q", :integer32, List.filled(8, (1000000000, 1000000001))),
]

// The lines of the compact text that are inside its one group.
fn wrapped(text: Str, declarations: [Declaration] = declared) -> List<Text> {
  compact = parse(text, declarations).compact().into_text() else panic("a character was split")
  inside = compact.strip_prefix("&g\n")?.strip_suffix("\n/\n") else panic("it's one group")
  inside.split('\n').map(line => "{line}")
}

fn letters(count: Size) -> Text { "x".repeat(count) }

test "a long list is wrapped, and still reads back" {
  levels = [declare("levels", :real64, [(1, 100)])]
  numbers = List.filled_by(100, level => "{level}.25").join(" ")
  reading = parse("&g levels = {numbers} /", levels)
  lines = reading.compact().utf8_lossy().lines().map(line => line.size)
  expect lines.size > 3 and lines.all(width => width <= 80)

  again = parse(reading.compact(), levels)
  expect again.settings().map(each => each.value) == reading.settings().map(each => each.value)
}

test "a value moves to a new line only if its comma wouldn't fit" {
  strings = [declare("p", :character(99), [(1, 3)])]
  size = each(60..90)
  first = "'{"x".repeat(size)}'"
  lines = parse("&g p = {first} 'y' 'a long one' /", strings).compact().utf8_lossy().lines()
  alone = " p = {first},"
  both = "{alone} 'y',"
  if alone.size <= 80 {
    expect lines[1] == if both.size <= 80 { both } else { alone }
  } else if "   {first},".size <= 80 {
    expect lines[1..3] == [" p =", "   {first},"]
  } else {
    expect lines[1] == " p =" and lines[2].size == min(80, "   {first}".size - 1)
    expect lines[2..4].join("") == "   {first}, 'y', 'a long one'  ! line 1, col 4"
  }
}

test "a comment follows the last value only if it ends by column 80" {
  nine = "10001,10002,10003,10004,10005,10006,10007,10008,10009"
  expect wrapped("&g lev={nine} /") == [
    " lev(1:9) = 10001, 10002, 10003, 10004, 10005, 10006, 10007, 10008, 10009",
    "   ! line 1, col 4",
  ]

  expect wrapped("&g lev={nine},10010 /") == [
    " lev(1:10) = 10001, 10002, 10003, 10004, 10005, 10006, 10007, 10008, 10009,",
    "   10010  ! line 1, col 4",
  ]

  text = "&g path='{letters(53)}' /"
  expect wrapped(text) == [" path = '{letters(53)}'  ! line 1, col 4"]
  expect wrapped(text)[0].size == 80
  expect wrapped("\n".repeat(9) + text) == [" path = '{letters(53)}'", "   ! line 10, col 4"]
}

test "a first value moves to a new line if it would end past column 79" {
  expect wrapped("&g path='{letters(69)}' /") == [" path = '{letters(69)}'", "   ! line 1, col 4"]
  expect wrapped("&g path='{letters(70)}' /")
    == [" path =", "   '{letters(70)}'", "   ! line 1, col 4"]
}

const paths: List<Declaration> = [declare("p", :character(200), [(1, 3)])]

test "a repeat count moves with its value" {
  expect wrapped("&g p=3*'{letters(71)}' /", paths)
    == [" p =", "   3*'{letters(71)}'", "   ! line 1, col 4"]
}

test "subscripts break after the last comma that fits" {
  seven = "1000000000,".repeat(7)
  lines = wrapped("&g q({seven}1000000000)=7 /")
  expect lines == [" q({seven}", "   1000000000) = 7  ! line 1, col 4"] and lines[0].size == 80
}

// Sets one slice of an array whose name is this long, and shows that name as `a`.
fn wrapped_slice(name_size: Size) -> List<Text> {
  name = letters(name_size)
  shape: List<(i32, i32)> = [(1000000000, 1000000002), (1, 2)]
  wrapped("&g {name}(::2, 1)=7, 8 /", [declare(name, :integer32, shape)])
    .map(line => line.replace(name, "a"))
}

test "the last subscript stays with its `) =`" {
  expect wrapped_slice(50) == [" a(1000000000:1000000002:2,1) =", "   7, 8  ! line 1, col 4"]
  expect wrapped_slice(each(51..55))
    == [" a(1000000000:1000000002:2,", "   1) = 7, 8  ! line 1, col 4"]
}

test "if no comma fits, subscripts start on a new line" {
  expect wrapped_slice(each(55, 63, 100))
    == [" a(", "   1000000000:1000000002:2,1) = 7, 8  ! line 1, col 4"]
}

test "a name is never broken" {
  name = letters(100)
  long = [declare(name, :integer32, group: name)]
  expect parse("&{name}\n{name}=7 /", long).compact().utf8_lossy()
    == "&{name}\n {name} =\n   7  ! line 2, col 1\n/\n"
}

test "a string is broken only if it would end past column 79 of a new line" {
  expect wrapped("&g p='{letters(74)}' 'y' /", paths)
    == [" p(1:2) =", "   '{letters(74)}',", "   'y'  ! line 1, col 4"]
  expect wrapped("&g p='{letters(75)}' 'y' /", paths)
    == [" p(1:2) =", "   '{letters(75)}", "', 'y'  ! line 1, col 4"]
}

test "a broken string carries on in column 1, so that it gains no blanks" {
  expect wrapped("&g path='{letters(200)}' /")
    == [" path =", "   '{letters(76)}", letters(80), "{letters(44)}'  ! line 1, col 4"]
  expect wrapped("&g p=3*'{letters(152)}' /", paths)
    == [" p =", "   3*'{letters(74)}", "{letters(78)}'", "   ! line 1, col 4"]
}

test "a doubled quote or a UTF-8 character stays on one line" {
  unit = each("''", "é", "€", "🌧")
  fitting = letters(76 - unit.size)
  expect wrapped("&g path='{fitting}{unit}y' /")
    == [" path =", "   '{fitting}{unit}", "y'  ! line 1, col 4"]
  expect wrapped("&g path='{fitting}x{unit}y' /")
    == [" path =", "   '{fitting}x", "{unit}y'  ! line 1, col 4"]
}

test "a string of any length reads back, whatever its lines look like" {
  for unit in ["''", "x''", " ", "/", "&g ", "! ", ",", `"`, "é"] {
    for count in 0..200 / unit.size {
      reading = parse("&g path='{unit.repeat(count)}x' lev=1 /", declared)
      again = parse(reading.compact(), declared)
      expect again.settings().map(each => each.value) == reading.settings().map(each => each.value)
      expect reading.compact().lines().all(line => line.size <= 80)
    }
  }
}

test "the longest complex value fits on a new line" {
  real = "-0.0000012345678901234567"
  pairs = [declare(letters(63), :complex64, [(1, 1000)])]
  expect wrapped("&g {letters(63)}=1000*({real},{real}) /", pairs)
    == [" {letters(63)} =", "   1000*({real},{real})  ! line 1, col 4"]
}
