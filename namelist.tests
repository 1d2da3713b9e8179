import random
import ./tests/helpers { complaint, declare, message }

const declared: List<Declaration> = [
  declare("a", :integer32, [(1, 6)]),
  declare("Grid", :integer32, [(-1, 1), (0, 1)]),
  declare("dt", :real64),
  declare("hollow", :integer32, [(1, 0)]),
  declare("sites", :character(6), [(1, 3)], group: "Output"),
  declare("t", :logical, [(1, 3)], group: "output"),
  declare("dt", :real32, group: "output"),
]

// Shows something about each element of a variable, with a dot for one that isn't set.
fn show(text: Str, variable: Size, describe: fn(Setting) -> Text) -> Text {
  reading = parse(text, declared)
  reading.elements(variable)
    .map(held => held.map(id => describe(reading.settings()[id])) else ".")
    .join(" ")
}

fn values(text: Str, variable: Size = 0) -> Text {
  show(text, variable, setting => declared[variable].element_type.write(setting.value).utf8_lossy())
}

test "arrays and slices fill with the first index fastest" {
  expect values("&g grid = 1, 2, 3, 4 /", 1) == "1 2 3 4 . ."
  expect values("&g GRID(0:1, :) = 1, 2, 3, 4 /", 1) == ". 1 2 . 3 4"
  expect values("&g grid(1:-1:-2, 1:0:-1) = 1, 2, 3 /", 1) == ". . 3 2 . 1"
  expect parse("", declared).offset(1, [-1, 1]) == 3
}

test "an element is named by its indexes" {
  expect parse("", declared).element_name(1, 3) == "Grid(-1,1)"
  expect parse("", declared).element_name(2, 0) == "dt"
}

test "values go on from a single element in array order" {
  expect values("&g grid(1, 0) = 1, 2, 3 /", 1) == ". . 1 2 3 ."
}

test "a later assignment wins only for the elements that it sets" {
  expect values("&g a = 6*1, a(2::2) = 2*2, a(4) = 3 /") == "1 2 1 3 1 1"
  expect values("&g a = 3*1 / &output / &g a = 2 /") == "2 1 1 . . ."
}

test "an empty slot leaves the earlier value alone" {
  expect values("&g a = 5*1, a = , 2, 2*, 3, , a = /") == "1 2 1 1 3 ."
  expect values("&g a = 6*1,,, 9* /") == "1 1 1 1 1 1"
}

test "each element has the line of its own value, and its assignment" {
  text = "&g\n a = 1, 2,\n  3*3\n a(4:) = ,\n  5 /"
  expect show(text, 0, setting => "{setting.position.line}") == "2 2 3 3 5 ."
  expect show(text, 0, setting => "{setting.assignment}") == "0 0 0 0 1 ."
  expect parse(text, declared).assignments().map(each => each.position.line) == [2, 4]
}

test "a carriage return alone ends a line, and so a comment" {
  text = "! Levels\r&g\r a = 1, ! lowest\r 2\r/\r"
  expect values(text) == "1 2 . . . ."
  expect show(text, 0, setting => "{setting.position.line}") == "3 4 . . . ."
}

test "each overwritten assignment is reported with the one that overwrote it" {
  reading = parse("&g a = 4*1, a(2:3) = 2*1, a(5:1:-1) = 4*3, a = , , , , , 4 /", declared)
  expect reading.overwrites() == [
    Overwrite { earlier: 0, later: 1, element_count: 2, first_offset: 1 },
    Overwrite { earlier: 0, later: 2, element_count: 1, first_offset: 3 },
    Overwrite { earlier: 1, later: 2, element_count: 2, first_offset: 1 },
  ]

  counts = reading.assignments().map(each => (each.set_count, each.kept_count))
  expect counts == [(4, 1), (2, 0), (4, 4), (1, 1)]
}

test "each group has its own variables" {
  text = "&g dt = 1d2 / &output t = t f t(3) = t sites = 2*'Darwin' dt = .1 /"
  expect values(text, 2) == "100" and values(text, 6) == "0.1"
  expect values(text, 4) == "'Darwin' 'Darwin' ."
  expect values(text, 5) == "T F T"
}

test "a group has one record if it appears, which opens where its first copy does" {
  reading = parse("\n $G a = 1 $\n&g a(2) = 2 /", declared)
  expect reading.records(each("g", "G")) == [Position { line: 2, column: 2 }]
  expect reading.record_elements(0, 0) == [0, 1, none, none, none, none]
  expect reading.assignments().map(each => each.record) == [0, 0]
  expect reading.records(each("output", "undeclared")).is_empty()
  expect reading.record_elements(4, 0) == [none, none, none]
}

test complaint {
  "&g a = 5*1, 2,\n 3, 4 /", declared        => "2:2 too_many_values"
  "&g a = 1, 6*2 /", declared                => "1:11 too_many_values"
  "&g a = 6*, 1 /", declared                 => "1:12 too_many_values"
  "&g a(6) = 1, 2 /", declared               => "1:14 too_many_values"
  "&g a(3:3) = 1, 2 /", declared             => "1:16 too_many_values"
  "&g a = 9223372036854775807*1 /", declared => "1:8 too_many_values"
  "&g dt = 1 2 /", declared                  => "1:11 too_many_values"
  "&g hollow = 1 /", declared                => "1:13 too_many_values"
  "&g grid(0, 2) = 1 /", declared            => "1:12 out_of_bounds"
  "&g a(5:7) = 1 /", declared                => "1:6 out_of_bounds"
  "&g a(::0) = 1 /", declared                => "1:6 bad_subscript"
  "&g a(3:2) = 1 /", declared                => "1:6 bad_subscript"
  "&g grid(1) = 1 /", declared               => "1:4 bad_subscript"
  "&g dt(1) = 1 /", declared                 => "1:4 bad_subscript"
  "&g a = 1, 2.5 /", declared                => "1:11 wrong_type"
  "&g a = 3000000000 /", declared            => "1:8 out_of_range"
  "&output sites = 'Melbourne' /", declared  => "1:17 out_of_range"
  "&g sites = 'Perth' /", declared           => "1:4 unknown_variable"
  "&g / &ouptut /", declared                 => "1:6 unknown_group"
}

test "bad declarations are refused" {
  widest = (i32.min_value(), i32.max_value())
  bad = each(
    declare("A", :logical, group: "G"),
    declare("2a", :logical),
    declare("b", :logical, group: ""),
    declare("b", :logical, group: "End"),
    declare("b", :logical, [widest, widest]),
  )

  expect parse("", [declared[0], bad]) fails Refusal {
    problem: :bad_declaration,
    position: none,
    ..,
  }
}

fn of_rank(rank: Size) -> List<Declaration> {
  [declare("q", :integer32, List.filled(rank, (i32(1), i32(1))))]
}

test "a declaration may have 15 dimensions" {
  reading = parse("&g q = 7 /", of_rank(15))
  expect reading.elements(0) == [0] and reading.settings()[0].value == :integer(7)
}

test "a declaration with more is refused, whether or not the text mentions it" {
  message = "variable `q` of group `g` has more than 15 dimensions"
  expect parse(each("&g q = 7 /", ""), of_rank(each(16, 100_000))) fails refusal
    and refusal == Refusal(:bad_declaration, none, message)
}

fn compact(text: [u8]) -> Text { parse(text, declared).compact().utf8_lossy() }

test "the compact text sets each element once, and names its assignment" {
  text = """
    &output sites = 2*"Bob's ", t = .true., T, .f. dt = 0.10 /
    &g a = 6*9
       a = 1, 1, 1,
           1, 2, 2
       a(2::2) = 3*0  grid(:, 1) = 4, 5, 6
       grid(0, 0) = 7
    /
    """

  expect compact(text) == """
    &output
     sites(1:2) = 2*'Bob''s'  ! line 1, col 9
     t = 2*T, F  ! line 1, col 29
     dt = 0.1  ! line 1, col 48
    /
    &g
     a(1:5:2) = 2*1, 2  ! line 3, col 4
     a(2:6:2) = 3*0  ! line 5, col 4
     Grid(:,1) = 4, 5, 6  ! line 5, col 19
     Grid(0,0) = 7  ! line 6, col 4
    /

    """
}

test "the compact text keeps an empty group, and adds none" {
  expect compact("&g a = ,, /") == "&g\n/\n"
  expect compact("! nothing") == ""
}

test "two strides over ten years of hours leave a short compact text" {
  hours = [declare("q", :integer32, [(1, 87600)])]
  reading = parse("&g q = 87600*0 q(::7) = 12515*1 q(::24) = 3650*2 /", hours)
  line_count = reading.compact().lines().size
  expect line_count <= 7 * 24
}

test "a pattern that repeats takes at most two slices for each index of its period" (seed: u64) {
  var rng = random.new(seed)
  period = 2 + rng.below(150)
  repeats = 100
  long = (i32(1), i32(period * repeats))
  is_first = rng.below(2) == 0
  series = [declare("q", :integer32, if is_first { [long, (1, 1)] } else { [(1, 1), long] })]

  var text = "&g q = {period * repeats}*0"
  for _ in 0..rng.below(period) {
    triplet = "{1 + rng.below(period)}::{period}"
    subscripts = if is_first { "{triplet}, 1" } else { "1, {triplet}" }
    text.add(" q({subscripts}) = {repeats}*1")
  }

  // One for each would do, but a block that the array's end cuts short may split a few others.
  slice_count = parse(parse("{text} /", series).compact(), series).assignments().size
  expect slice_count <= 2 * period
}

fn element_values(reading: Reading) -> List<Value?> {
  reading.elements(0).map(held => held.map(id => reading.settings()[id].value))
}

// How many slices the compact text has. It has to set each element once, to the same value.
fn checked_slice_count(text: Str, series: [Declaration]) -> Size {
  reading = parse(text, series)
  again = parse(reading.compact(), series)
  expect again.overwrites().is_empty() and element_values(again) == element_values(reading)
  again.assignments().size
}

test "a long stride across a short one takes at most two slices for each index of their period" {
  text = "&g q=26200*0 q(1::2)=13100*1 q({each(122, 1)}::131)=200*2 /"
  expect checked_slice_count(text, [declare("q", :integer32, [(1, 26200)])]) <= 524
}

test "any two strides take at most two slices for each index of their period" (seed: u64) {
  var rng = random.new(seed)
  short = 2 + rng.below(3)
  long = 300 / short - rng.below(50)
  size = 100 * short * long + rng.below(300)
  lower = [1, Int(i32.min_value()), Int(i32.max_value()) - size + 1][rng.below(3)]
  series = [declare("q", :integer32, [(i32(lower), i32(lower + size - 1))])]

  var text = "&g"
  for stride in [1, short, long] {
    skipped = rng.below(stride)
    text.add(" q({lower + skipped}::{stride}) = {(size - skipped).ceil_div(stride)}*{stride}")
  }

  expect checked_slice_count("{text} /", series) <= 2 * short * long
}

test "an array of Fortran's highest rank is read and written" {
  deep = [declare("a", :integer32, List.filled(15, (i32(0), i32(1))))]
  inner = ":,".repeat(14)
  reading = parse("&g a = 32768*1\na({inner}1) = 16384*2 /", deep)
  expect reading.compact().utf8_lossy().lines()[1..3]
    == [" a({inner}0) = 16384*1  ! line 1, col 4", " a({inner}1) = 16384*2  ! line 2, col 1"]
}

test "a string of any bytes survives the compact text" (bytes: List<u8>) {
  title = [declare("title", :character(bytes.size))]
  reading = parse(concat([`&g title = "`, bytes.replace(`"`, `""`), `" /`]), title)
  expect parse(reading.compact(), title).settings()[0].value == reading.settings()[0].value
}

test "only values with the same bits share a repeat count" {
  numbers = [declare("x", :real64, [(1, 4)]), declare("z", :complex64, [(1, 3)])]
  reading = parse("&g x = 0, -0, nan, NaN\nz = (1,0), (1.0,0), (1,-0) /", numbers)
  expect reading.compact().utf8_lossy().lines()[1..3]
    == [" x = 0, -0, 2*NaN  ! line 1, col 4", " z = 2*(1,0), (1,-0)  ! line 2, col 1"]
}

test message {
  "&g grid(0, 2) = 1 /", declared           => "subscript 2 of Grid is outside 0:1"
  "&g a(1, 1) = 1 /", declared              => "a takes 1 subscript, not 2"
  "&g dt = 'soon' /", declared              => "dt takes a 64-bit real"
  "&output sites = 'Melbourne' /", declared => "this doesn't fit sites, which takes a quoted string of at most 6 bytes"
}
