// Writes assignments as standard namelist text.

import ./declarations { Declaration }
import ./refusal { Position }
import ./section { Steps, all_fit }
import ./shape { Bounds }
import ./value { Value }
import ./wrap { Page, fits }

pub data Repeat { count: Size, value: Value }

// The value in each slot, with the repeat counts written out.
pub spec fn slot_values(repeats: [Repeat]) -> [Value] {
  last = repeats.last() else return []
  slot_values(repeats[..repeats.size - 1]) + range_list(0, last.count).map(_ => last.value)
}

pub fn add_value(edit repeats: List<Repeat>, value: Value) {
  claim identical(slot_values(repeats), slot_values(old repeats) + [value])

  if repeats.last() is some(last) and last.value.is_same(value) {
    repeats[repeats.size - 1].count += 1
  } else {
    repeats.push(Repeat { count: 1, value })
  }
}

pub fn write_group_start(edit out: Page, group: Str) {
  claim if (old out).has_fitting_lines() and group.size <= 63 { out.has_fitting_lines() }

  out.add("&{group}")
  out.end_line()
}

// Writes a line such as ` a(1:5:2) = 2*7, 8  ! line 3, col 2`, and wraps it if it's too long.
pub fn write_assignment(
  edit out: Page,
  declaration: Declaration,
  axes: [Steps],
  repeats: [Repeat],
  origin: Position,
) {
  proved require all_fit(declaration.shape, axes)

  claim if (old out).has_fitting_lines() and declaration.name.size <= 63 { out.has_fitting_lines() }
  claim never panics

  write_target(edit out, declaration, axes)
  for at, repeat in repeats {
    invariant if (old out).has_fitting_lines() and declaration.name.size <= 63 {
      fits(out.bytes) and (at == 0 or out.columns_used() <= 79)
    }

    if at > 0 { out.add(",") }
    value = declaration.element_type.write(repeat.value)
    out.write_value(if repeat.count > 1 { concat(["{repeat.count}*", value]) } else { value })
  }

  out.write_word("  ", "! line {origin.line}, col {origin.column}")
  out.end_line()
}

// Writes an assignment up to its `=`.
fn write_target(edit out: Page, declaration: Declaration, axes: [Steps]) {
  claim if (old out).has_fitting_lines() and declaration.name.size <= 63 { fits(out.bytes) }

  subscripts = List.filled_by(axes.size, at => subscript(axes[at], declaration.shape[at]))
  if subscripts.all(each => each == ":") {
    out.add(" {declaration.name} =")
    return
  }

  // After a long name, even the first subscript may need a new line.
  out.add(" {declaration.name}(")
  for at, text in subscripts {
    ending = if at + 1 < subscripts.size { "," } else { ") =" }
    out.write_word("", "{text}{ending}")
  }
}

fn subscript(axis: Steps, bounds: Bounds) -> Text {
  // It has at most three numbers of 20 bytes, and two colons.
  claim result.size <= 62

  if axis.stride == 1 and axis.count == bounds.extent() { return ":" }
  if axis.count == 1 { return "{axis.first}" }

  range = "{axis.first}:{axis.at(axis.count - 1)}"
  if axis.stride == 1 { range } else { "{range}:{axis.stride}" }
}
