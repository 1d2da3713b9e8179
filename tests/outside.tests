// Cases of lines outside any group, which are refused if skipping them would lose some input.

import ./helpers { declare, outline, two_groups }
import /namelist { parse, parse_repeating }
import /src/declarations { Declaration }
import /src/refusal { Position, Refusal }
import /src/repeating { RepeatingGroup }

const declared: List<Declaration> = [
  declare("sites", :character(20), [(1, 3)], group: "output"),
  declare("hourly", :logical, [(1, 3)], group: "output"),
  declare("dt", :integer32),
  declare("n", :integer32, group: "d"),
]

const listed: List<RepeatingGroup> = [RepeatingGroup { group: "d", limit: 9 }]

fn on_line_two(column: Int, message: Str) -> Refusal {
  Refusal(:bad_syntax, Position { line: 2, column }, message)
}

// The compact text, if this line comes after a `/` that should have been removed.
fn after_old_end(line: Str) -> Text {
  parse_repeating("&output sites = 'Perth' /\n  {line}\n/\n", declared, []).compact().utf8_lossy()
}

test "titles, banners and comments in any encoding are skipped" {
  expect outline("== Grid ==\nR&D run ! a = 1\n&g a=1 / ! b = 2\nThe end") == "&g a:1"
  expect outline(concat([[0xef, 0xbb, 0xbf], "&g a=1 ! 20", [0xb0], "C\n/"])) == "&g a:1"
  expect outline("Grid\n====\n=-=-=-=\nUse dt <= 600, and n >= 2\n&g /") == "&g"
  expect outline("") == ""
}

const three_lists: List<Declaration> = [
  declare("a", :integer32, [(1, 6)]),
  declare("s", :character(8), [(1, 3)]),
  declare("l", :logical, [(1, 3)]),
  declare("n", :integer32, group: "h"),
]

test "a line of values outside any group is refused" {
  (text, line, column) = each(
    ("&g a = 1, 2 /\n  3, 4\n/\n", 2, 3),
    ("$g a = 1, 2 $\n 2*3 4 $end\n", 2, 2),
    ("&g s = 'x' /\n , 'a!b' ! more\n&h n = 1 /", 2, 2),
    ("&g l = T /\n! note\n\n.false., T /", 4, 1),
    ("(1.0, 2.0) 1d999\n&g a = 1 /", 1, 1),
  )

  expect parse(text.replace("\n", each("\n", "\r\n", "\r")), three_lists) fails refusal
    and refusal
      == Refusal(:bad_syntax, Position { line, column }, "these values are outside any group")
}

test "a line that has other words, or no value, is skipped" {
  text = "&g a = 1 /\n2 levels were added\n08/01/2027\n1. Grid\n, , 2*\n/\n! 3, 4\n&h n = 5 /\n"
  reading = parse(text.replace("\n", each("\n", "\r\n", "\r")), three_lists)
  expect reading.settings().map(each => (each.value, each.position.line))
    == [(:integer(1), 1), (:integer(5), 8)]
  expect reading.elements(0) == [0, none, none, none, none, none] and reading.elements(3) == [1]
  expect reading.elements(each(1, 2)).all(held => held is none)
}

test "a line of values is refused as that, even if it looks like another fault too" {
  line = each("'dt = 450'", "T\n= 1", "'a\0b'", "T (1,2)")
  expect outline("&g /\n {line}") fails refusal
    and refusal == on_line_two(2, "these values are outside any group")
}

test "a line of values is a whole line, and each value ends on it" {
  line = each("&end 3, 4", "/ 3, 4", "3 / 4", "3 /,", "3 / &end", "3 &", "'a\nb'", "(1,\n2)", "3\0")
  expect outline("&g /\n{line}\n&h /") == "&g &h"
}

test "a comment may follow a string with a `!` on a line of values" {
  expect after_old_end("'Darwin!' ! hourly = T") fails refusal
    and refusal == on_line_two(3, "these values are outside any group")
}

test "an assignment outside any group is refused, whatever comes before its `=`" {
  gap = each("\n", " ! seconds\n\n ", "\u{a0}")
  expect outline("&g /\n dt{gap}= 450\n/") fails refusal
    and refusal == on_line_two(2, "this assignment is outside any group")
}

test "a stray assignment is refused after a string with a `!`, or with a vertical tab" {
  line = each(
    "'Darwin!', hourly = T, T",
    `"Darwin!", hourly = T`,
    "2*'it''s!' hourly(2) = T",
    ", 'a!', 'b!' hourly = T",
    "dt\u{b}=1",
  )

  expect after_old_end(line) fails refusal
    and refusal == on_line_two(3, "this assignment is outside any group")
}

test "a `!` that isn't among the values that its line begins with starts a comment" {
  line = each(
    "Don't edit ! it's dt = 1",
    "'tis old ! dt = 1",
    "'Darwin!' is next ! hourly = T",
    "see 'Darwin!' hourly = T",
    "'Darwin!'hourly = T",
    "&end 'Darwin!' hourly = T",
    "'Perth' / 'Darwin!' hourly = T",
    "2*, ! hourly = T",
    "(1, ! 2) hourly = T",
  )

  expect after_old_end(line) == "&output\n sites(1) = 'Perth'  ! line 1, col 9\n/\n"
}

fn between_copies(line: Str) -> Text { "&d n=1 /\n{line}\n&d n=3 /" }

fn record_count(text: Str) -> Size { parse_repeating(text, declared, listed).records("d").size }

test "a group's mark is refused after a byte order mark, a no-break space or a stray `/`" {
  text = between_copies(each("\u{feff}&d /", "\u{a0} $d $", "/ &d /"))
  expect parse_repeating(text, declared, listed[..each(0, 1)]) fails refusal
    and refusal == on_line_two(1, "this group follows a stray `/` or an invisible character")
}

test "a group's mark after any other prose is still prose" {
  line = each("/ &end", "R&D run", "see &d below", "3, 4 / &d /", "&end / &d /", "/ $END &d /")
  expect record_count(between_copies(line)) == 2
}

test "a stray `/` is skipped if no group follows it on its line" {
  expect record_count(between_copies(each("/", "/ ! &d /", "/ & d", "/ $5", "/ &\nd"))) == 2
}

test "a group may follow the text's own byte order mark, or the `/` that ends another" {
  expect record_count("\u{feff}&d /") == 1
  expect record_count("&d n=1\n/ &d /") == 2
}

test "a line is refused for a hidden group or a zero byte before it is for an assignment" {
  (line, message) = each(
    ("/ &d on=T /", "this group follows a stray `/` or an invisible character"),
    ("dt = 1\0x", "this line has a zero byte, so the text may be UTF-16"),
  )

  expect parse("&g dt=1 /\n{line}", two_groups) fails refusal and refusal == on_line_two(1, message)
}

test "a name that only begins with `end` is a group's" {
  expect parse("&g dt=1 /\n\u{a0}&endx /", two_groups) fails refusal
    and refusal == on_line_two(1, "this group follows a stray `/` or an invisible character")
}

test "a spare `&end` hides neither an assignment nor a group" {
  expect parse("&g dt=1 /\n&end dt = 1", two_groups) fails refusal
    and refusal == on_line_two(6, "this assignment is outside any group")
  expect parse("&g dt=1 /\n&end &d /", two_groups).compact().ends_with("\n&d\n/\n")
}
