// Cases of lines outside any group, which are refused if skipping them would lose some input.

import /namelist { parse_repeating }
import /src/declarations { Declaration }
import /src/refusal { Position, Refusal }
import /src/shape { Bounds }

const three: List<Bounds> = [Bounds { lower: 1, upper: 3 }]

const declared: List<Declaration> = [
  Declaration { group: "output", name: "sites", element_type: :character(20), shape: three },
  Declaration { group: "output", name: "hourly", element_type: :logical, shape: three },
  Declaration { group: "g", name: "dt", element_type: :integer32, shape: [] },
]

fn on_line_two(column: Int, message: Str) -> Refusal {
  Refusal(:bad_syntax, Position { line: 2, column }, message)
}

// The compact text, if this line comes after a `/` that should have been removed.
fn after_old_end(line: Str) -> Text {
  parse_repeating("&output sites = 'Perth' /\n  {line}\n/\n", declared, []).compact().utf8_lossy()
}

test "a stray assignment is refused after a string with a `!`, or with a vertical tab" {
  line = each(
    "'Darwin!', hourly = T, T",
    `"Darwin!", hourly = T`,
    "2*'it''s!' hourly(2) = T",
    ", 'a!', 'b!' hourly = T",
    "dt\u{b}=1",
  )

  expect after_old_end(line) fails refusal
    and refusal == on_line_two(3, "this assignment is outside any group")
}

test "a `!` that isn't among the values that its line begins with starts a comment" {
  line = each(
    "Don't edit ! it's dt = 1",
    "'tis old ! dt = 1",
    "'Darwin!' is next ! hourly = T",
    "see 'Darwin!' hourly = T",
    "'Darwin!'hourly = T",
    "&end 'Darwin!' hourly = T",
    "'Perth' / 'Darwin!' hourly = T",
    "2*, ! hourly = T",
    "(1, ! 2) hourly = T",
  )

  expect after_old_end(line) == "&output\n sites(1) = 'Perth'  ! line 1, col 9\n/\n"
}

test "a comment may follow a string with a `!` on a line of values" {
  expect after_old_end("'Darwin!' ! hourly = T") fails refusal
    and refusal == on_line_two(3, "these values are outside any group")
}
