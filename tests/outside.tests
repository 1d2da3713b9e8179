// Cases of lines outside any group, which are refused if skipping them would lose some input.

import ./helpers { declare }
import /namelist { parse_repeating }
import /src/declarations { Declaration }
import /src/refusal { Position, Refusal }
import /src/repeating { RepeatingGroup }

const declared: List<Declaration> = [
  declare("sites", :character(20), [(1, 3)], group: "output"),
  declare("hourly", :logical, [(1, 3)], group: "output"),
  declare("dt", :integer32),
  declare("n", :integer32, group: "d"),
]

const listed: List<RepeatingGroup> = [RepeatingGroup { group: "d", limit: 9 }]

fn on_line_two(column: Int, message: Str) -> Refusal {
  Refusal(:bad_syntax, Position { line: 2, column }, message)
}

// The compact text, if this line comes after a `/` that should have been removed.
fn after_old_end(line: Str) -> Text {
  parse_repeating("&output sites = 'Perth' /\n  {line}\n/\n", declared, []).compact().utf8_lossy()
}

test "a stray assignment is refused after a string with a `!`, or with a vertical tab" {
  line = each(
    "'Darwin!', hourly = T, T",
    `"Darwin!", hourly = T`,
    "2*'it''s!' hourly(2) = T",
    ", 'a!', 'b!' hourly = T",
    "dt\u{b}=1",
  )

  expect after_old_end(line) fails refusal
    and refusal == on_line_two(3, "this assignment is outside any group")
}

test "a `!` that isn't among the values that its line begins with starts a comment" {
  line = each(
    "Don't edit ! it's dt = 1",
    "'tis old ! dt = 1",
    "'Darwin!' is next ! hourly = T",
    "see 'Darwin!' hourly = T",
    "'Darwin!'hourly = T",
    "&end 'Darwin!' hourly = T",
    "'Perth' / 'Darwin!' hourly = T",
    "2*, ! hourly = T",
    "(1, ! 2) hourly = T",
  )

  expect after_old_end(line) == "&output\n sites(1) = 'Perth'  ! line 1, col 9\n/\n"
}

test "a comment may follow a string with a `!` on a line of values" {
  expect after_old_end("'Darwin!' ! hourly = T") fails refusal
    and refusal == on_line_two(3, "these values are outside any group")
}

fn between_copies(line: Str) -> Text { "&d n=1 /\n{line}\n&d n=3 /" }

fn record_count(text: Str) -> Size { parse_repeating(text, declared, listed).records("d").size }

test "a group's mark is refused after a byte order mark, a no-break space or a stray `/`" {
  text = between_copies(each("\u{feff}&d /", "\u{a0} $d $", "/ &d /"))
  expect parse_repeating(text, declared, listed[..each(0, 1)]) fails refusal
    and refusal == on_line_two(1, "this group follows a stray `/` or an invisible character")
}

test "a group's mark after any other prose is still prose" {
  line = each("/ &end", "R&D run", "see &d below", "3, 4 / &d /", "&end / &d /", "/ $END &d /")
  expect record_count(between_copies(line)) == 2
}

test "a stray `/` is skipped if no group follows it on its line" {
  expect record_count(between_copies(each("/", "/ ! &d /", "/ & d", "/ $5", "/ &\nd"))) == 2
}

test "a group may follow the text's own byte order mark, or the `/` that ends another" {
  expect record_count("\u{feff}&d /") == 1
  expect record_count("&d n=1\n/ &d /") == 2
}
