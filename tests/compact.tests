// Which slices and values the compact text has.

import random
import ./helpers { declare, two_groups }
import /namelist { Reading, parse }
import /src/declarations { Declaration }
import /src/value { Value }

const declared: List<Declaration> = [
  declare("a", :integer32, [(1, 6)]),
  declare("Grid", :integer32, [(-1, 1), (0, 1)]),
  declare("dt", :real64),
  declare("hollow", :integer32, [(1, 0)]),
  declare("sites", :character(6), [(1, 3)], group: "Output"),
  declare("t", :logical, [(1, 3)], group: "output"),
  declare("dt", :real32, group: "output"),
]

fn compact(text: [u8]) -> Text { parse(text, declared).compact().utf8_lossy() }

test "the compact text sets each element once, and names its assignment" {
  text = """
    &output sites = 2*"Bob's ", t = .true., T, .f. dt = 0.10 /
    &g a = 6*9
       a = 1, 1, 1,
           1, 2, 2
       a(2::2) = 3*0  grid(:, 1) = 4, 5, 6
       grid(0, 0) = 7
    /
    """

  expect compact(text) == """
    &output
     sites(1:2) = 2*'Bob''s'  ! line 1, col 9
     t = 2*T, F  ! line 1, col 29
     dt = 0.1  ! line 1, col 48
    /
    &g
     a(1:5:2) = 2*1, 2  ! line 3, col 4
     a(2:6:2) = 3*0  ! line 5, col 4
     Grid(:,1) = 4, 5, 6  ! line 5, col 19
     Grid(0,0) = 7  ! line 6, col 4
    /

    """
}

test "the compact text keeps an empty group, and adds none" {
  expect compact("&g a = ,, /") == "&g\n/\n"
  expect compact("! nothing") == ""
}

test "what two strides leave of an assignment is written with strides" {
  expect parse("&g q=24*0 q(::2)=12*1 q(::3)=8*2 /", two_groups).compact().utf8_lossy() == """
    &g
     q(2:20:6) = 4*0  ! line 1, col 4
     q(6:24:6) = 4*0  ! line 1, col 4
     q(3:21:6) = 4*1  ! line 1, col 11
     q(5:23:6) = 4*1  ! line 1, col 11
     q(1:22:3) = 8*2  ! line 1, col 23
    /

    """
}

test "two strides over ten years of hours leave a short compact text" {
  hours = [declare("q", :integer32, [(1, 87600)])]
  reading = parse("&g q = 87600*0 q(::7) = 12515*1 q(::24) = 3650*2 /", hours)
  line_count = reading.compact().lines().size
  expect line_count <= 7 * 24
}

test "a pattern that repeats takes at most two slices for each index of its period" (seed: u64) {
  var rng = random.new(seed)
  period = 2 + rng.below(150)
  repeats = 100
  long = (i32(1), i32(period * repeats))
  is_first = rng.below(2) == 0
  series = [declare("q", :integer32, if is_first { [long, (1, 1)] } else { [(1, 1), long] })]

  var text = "&g q = {period * repeats}*0"
  for _ in 0..rng.below(period) {
    triplet = "{1 + rng.below(period)}::{period}"
    subscripts = if is_first { "{triplet}, 1" } else { "1, {triplet}" }
    text.add(" q({subscripts}) = {repeats}*1")
  }

  // One for each would do, but a block that the array's end cuts short may split a few others.
  slice_count = parse(parse("{text} /", series).compact(), series).assignments().size
  expect slice_count <= 2 * period
}

fn element_values(reading: Reading) -> List<Value?> {
  reading.elements(0).map(held => held.map(id => reading.settings()[id].value))
}

// How many slices the compact text has. It has to set each element once, to the same value.
fn checked_slice_count(text: Str, series: [Declaration]) -> Size {
  reading = parse(text, series)
  again = parse(reading.compact(), series)
  expect again.overwrites().is_empty() and element_values(again) == element_values(reading)
  again.assignments().size
}

test "a long stride across a short one takes at most two slices for each index of their period" {
  text = "&g q=26200*0 q(1::2)=13100*1 q({each(122, 1)}::131)=200*2 /"
  expect checked_slice_count(text, [declare("q", :integer32, [(1, 26200)])]) <= 524
}

test "any two strides take at most two slices for each index of their period" (seed: u64) {
  var rng = random.new(seed)
  short = 2 + rng.below(3)
  long = 300 / short - rng.below(50)
  size = 100 * short * long + rng.below(300)
  lower = [1, Int(i32.min_value()), Int(i32.max_value()) - size + 1][rng.below(3)]
  series = [declare("q", :integer32, [(i32(lower), i32(lower + size - 1))])]

  var text = "&g"
  for stride in [1, short, long] {
    skipped = rng.below(stride)
    text.add(" q({lower + skipped}::{stride}) = {(size - skipped).ceil_div(stride)}*{stride}")
  }

  expect checked_slice_count("{text} /", series) <= 2 * short * long
}

test "an array of Fortran's highest rank is read and written" {
  deep = [declare("a", :integer32, List.filled(15, (i32(0), i32(1))))]
  inner = ":,".repeat(14)
  reading = parse("&g a = 32768*1\na({inner}1) = 16384*2 /", deep)
  expect reading.compact().utf8_lossy().lines()[1..3]
    == [" a({inner}0) = 16384*1  ! line 1, col 4", " a({inner}1) = 16384*2  ! line 2, col 1"]
}

test "a string of any bytes survives the compact text" (bytes: List<u8>) {
  title = [declare("title", :character(bytes.size))]
  reading = parse(concat([`&g title = "`, bytes.replace(`"`, `""`), `" /`]), title)
  expect parse(reading.compact(), title).settings()[0].value == reading.settings()[0].value
}

test "only values with the same bits share a repeat count" {
  numbers = [declare("x", :real64, [(1, 4)]), declare("z", :complex64, [(1, 3)])]
  reading = parse("&g x = 0, -0, nan, NaN\nz = (1,0), (1.0,0), (1,-0) /", numbers)
  expect reading.compact().utf8_lossy().lines()[1..3]
    == [" x = 0, -0, 2*NaN  ! line 1, col 4", " z = 2*(1,0), (1,-0)  ! line 2, col 1"]
}

test "a real that's too small is a zero with its sign" {
  expect parse("&g x=1e-50, -1e-50 /", two_groups).compact().utf8_lossy().lines()[1]
    == " x = 0, -0  ! line 1, col 4"
}
