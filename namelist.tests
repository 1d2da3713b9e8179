// Cases of how assignments fill their variables, and of bad assignments and declarations.

import ./tests/helpers { complaint, declare, message, two_groups }

const declared: List<Declaration> = [
  declare("a", :integer32, [(1, 6)]),
  declare("Grid", :integer32, [(-1, 1), (0, 1)]),
  declare("dt", :real64),
  declare("hollow", :integer32, [(1, 0)]),
  declare("sites", :character(6), [(1, 3)], group: "Output"),
  declare("t", :logical, [(1, 3)], group: "output"),
  declare("dt", :real32, group: "output"),
]

// Shows something about each element of a variable, with a dot for one that isn't set.
fn show(text: Str, variable: Size, describe: fn(Setting) -> Text) -> Text {
  reading = parse(text, declared)
  reading.elements(variable)
    .map(held => held.map(id => describe(reading.settings()[id])) else ".")
    .join(" ")
}

fn values(text: Str, variable: Size = 0) -> Text {
  show(text, variable, setting => declared[variable].element_type.write(setting.value).utf8_lossy())
}

test "arrays and slices fill with the first index fastest" {
  expect values("&g grid = 1, 2, 3, 4 /", 1) == "1 2 3 4 . ."
  expect values("&g GRID(0:1, :) = 1, 2, 3, 4 /", 1) == ". 1 2 . 3 4"
  expect values("&g grid(1:-1:-2, 1:0:-1) = 1, 2, 3 /", 1) == ". . 3 2 . 1"
  expect parse("", declared).offset(1, [-1, 1]) == 3
}

test "an element is named by its indexes" {
  expect parse("", declared).element_name(1, 3) == "Grid(-1,1)"
  expect parse("", declared).element_name(2, 0) == "dt"
}

test "values go on from a single element in array order" {
  expect values("&g grid(1, 0) = 1, 2, 3 /", 1) == ". . 1 2 3 ."
}

test "a later assignment wins only for the elements that it sets" {
  expect values("&g a = 6*1, a(2::2) = 2*2, a(4) = 3 /") == "1 2 1 3 1 1"
  expect values("&g a = 3*1 / &output / &g a = 2 /") == "2 1 1 . . ."
}

test "an empty slot leaves the earlier value alone" {
  expect values("&g a = 5*1, a = , 2, 2*, 3, , a = /") == "1 2 1 1 3 ."
  expect values("&g a = 6*1,,, 9* /") == "1 1 1 1 1 1"
}

test "each element has the line of its own value, and its assignment" {
  text = "&g\n a = 1, 2,\n  3*3\n a(4:) = ,\n  5 /"
  expect show(text, 0, setting => "{setting.position.line}") == "2 2 3 3 5 ."
  expect show(text, 0, setting => "{setting.assignment}") == "0 0 0 0 1 ."
  expect parse(text, declared).assignments().map(each => each.position.line) == [2, 4]
}

test "a carriage return alone ends a line, and so a comment" {
  text = "! Levels\r&g\r a = 1, ! lowest\r 2\r/\r"
  expect values(text) == "1 2 . . . ."
  expect show(text, 0, setting => "{setting.position.line}") == "3 4 . . . ."
}

test "a string runs over a line end, so a missing quote can swallow an assignment" {
  reading = parse("&g path='/data/run\n dt=450 ! grid of 5'\n/", two_groups)
  expect reading.elements(0) == [none] and reading.elements(4) == [0]
  expect reading.settings()[0].value == :string(concat(["/data/run dt=450 ! grid of 5"]))
}

test "each overwritten assignment is reported with the one that overwrote it" {
  reading = parse("&g a = 4*1, a(2:3) = 2*1, a(5:1:-1) = 4*3, a = , , , , , 4 /", declared)
  expect reading.overwrites() == [
    Overwrite { earlier: 0, later: 1, element_count: 2, first_offset: 1 },
    Overwrite { earlier: 0, later: 2, element_count: 1, first_offset: 3 },
    Overwrite { earlier: 1, later: 2, element_count: 2, first_offset: 1 },
  ]

  counts = reading.assignments().map(each => (each.set_count, each.kept_count))
  expect counts == [(4, 1), (2, 0), (4, 4), (1, 1)]
}

test "each group has its own variables" {
  text = "&g dt = 1d2 / &output t = t f t(3) = t sites = 2*'Darwin' dt = .1 /"
  expect values(text, 2) == "100" and values(text, 6) == "0.1"
  expect values(text, 4) == "'Darwin' 'Darwin' ."
  expect values(text, 5) == "T F T"
}

test "a group has one record if it appears, which opens where its first copy does" {
  reading = parse("\n $G a = 1 $\n&g a(2) = 2 /", declared)
  expect reading.records(each("g", "G")) == [Position { line: 2, column: 2 }]
  expect reading.record_elements(0, 0) == [0, 1, none, none, none, none]
  expect reading.assignments().map(each => each.record) == [0, 0]
  expect reading.records(each("output", "undeclared")).is_empty()
  expect reading.record_elements(4, 0) == [none, none, none]
}

test complaint {
  "&g a = 5*1, 2,\n 3, 4 /", declared        => "2:2 too_many_values"
  "&g a = 1, 6*2 /", declared                => "1:11 too_many_values"
  "&g a = 6*, 1 /", declared                 => "1:12 too_many_values"
  "&g a(6) = 1, 2 /", declared               => "1:14 too_many_values"
  "&g a(3:3) = 1, 2 /", declared             => "1:16 too_many_values"
  "&g a = 9223372036854775807*1 /", declared => "1:8 too_many_values"
  "&g dt = 1 2 /", declared                  => "1:11 too_many_values"
  "&g hollow = 1 /", declared                => "1:13 too_many_values"
  "&g grid(0, 2) = 1 /", declared            => "1:12 out_of_bounds"
  "&g a(5:7) = 1 /", declared                => "1:6 out_of_bounds"
  "&g a(::0) = 1 /", declared                => "1:6 bad_subscript"
  "&g a(3:2) = 1 /", declared                => "1:6 bad_subscript"
  "&g grid(1) = 1 /", declared               => "1:4 bad_subscript"
  "&g dt(1) = 1 /", declared                 => "1:4 bad_subscript"
  "&g a = 1, 2.5 /", declared                => "1:11 wrong_type"
  "&g a = 3000000000 /", declared            => "1:8 out_of_range"
  "&output sites = 'Melbourne' /", declared  => "1:17 out_of_range"
  "&g sites = 'Perth' /", declared           => "1:4 unknown_variable"
  "&g / &ouptut /", declared                 => "1:6 unknown_group"
}

test message {
  "&g grid(0, 2) = 1 /", declared           => "subscript 2 of Grid is outside 0:1"
  "&g a(1, 1) = 1 /", declared              => "a takes 1 subscript, not 2"
  "&g dt = 'soon' /", declared              => "dt takes a 64-bit real"
  "&output sites = 'Melbourne' /", declared => "this doesn't fit sites, which takes a quoted string of at most 6 bytes"
}

test "bad declarations are refused" {
  widest = (i32.min_value(), i32.max_value())
  bad = each(
    declare("A", :logical, group: "G"),
    declare("2a", :logical),
    declare("b", :logical, group: ""),
    declare("b", :logical, group: "End"),
    declare("b", :logical, [widest, widest]),
  )

  expect parse("", [declared[0], bad]) fails Refusal {
    problem: :bad_declaration,
    position: none,
    ..,
  }
}

fn of_rank(rank: Size) -> List<Declaration> {
  [declare("q", :integer32, List.filled(rank, (i32(1), i32(1))))]
}

test "a declaration may have 15 dimensions" {
  reading = parse("&g q = 7 /", of_rank(15))
  expect reading.elements(0) == [0] and reading.settings()[0].value == :integer(7)
}

test "a declaration with more is refused, whether or not the text mentions it" {
  message = "variable `q` of group `g` has more than 15 dimensions"
  expect parse(each("&g q = 7 /", ""), of_rank(each(16, 100_000))) fails refusal
    and refusal == Refusal(:bad_declaration, none, message)
}
