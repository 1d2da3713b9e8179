// What tests of any subject use to declare variables, and to show how a text is read or refused.

import /namelist { parse_repeating }
import /src/declarations { Declaration }
import /src/parser { next_group, next_statement }
import /src/refusal { Position }
import /src/repeating { RepeatingGroup }
import /src/scanner { Scanner }
import /src/shape { Bounds }
import /src/value { Type }

pub fn declare(
  name: Str,
  element_type: Type,
  shape: [(i32, i32)] = [],
  group: Str = "g",
) -> Declaration {
  Declaration {
    group,
    name,
    element_type,
    shape: shape.map(((lower, upper)) => Bounds { lower, upper }),
  }
}

pub const two_groups: List<Declaration> = [
  declare("dt", :integer32),
  declare("Lev", :integer32, [(1, 6)]),
  declare("q", :integer32, [(1, 24)]),
  declare("x", :real32, [(1, 2)]),
  declare("path", :character(40)),
  declare("on", :logical, group: "d"),
  declare("n", :integer32, [(1, 1)], group: "d"),
]

pub fn place(position: Position?) -> Text {
  known = position else panic("only a bad declaration has no position")
  "{known.line}:{known.column}"
}

// Where a text is refused, and for which kind of problem.
pub fn complaint(text: [u8], declared: [Declaration], listed: [RepeatingGroup] = []) -> Text {
  _ = parse_repeating(text, declared, listed) catch refusal {
    return "{place(refusal.position)} {refusal.problem.name}"
  }

  "accepted"
}

// The words that a text is refused with.
pub fn message(text: [u8], declared: [Declaration], listed: [RepeatingGroup] = []) -> Text {
  _ = parse_repeating(text, declared, listed) catch refusal { return refusal.message }
  "accepted"
}

// Lists each group, and the name and the number of items of each of its assignments. It needs
// no declarations.
pub fn outline(text: [u8]) -> Text {
  var scanner = Scanner(text), parts = List<Text>()
  while next_group(edit scanner) is some(group) {
    parts.push("&{group.text}")
    while next_statement(edit scanner, group) is some(statement) {
      parts.push("{statement.name.text}:{statement.items.size}")
    }
  }

  parts.join(" ")
}
