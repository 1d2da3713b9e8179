// What a caller is told when its input is refused.

// A place in the text. Both numbers start at 1, and a column counts bytes.
pub data Position { line: Int, column: Int }

pub type Problem =
  // A declaration has a bad name, repeats another, or has too many dimensions or elements. Or the
  // list of repeating groups has a bad group, limit or key variable.
  | bad_declaration
  // The text isn't a namelist.
  | bad_syntax
  | unknown_group
  | unknown_variable
  // There are too many or too few subscripts, a stride is 0, or a slice selects nothing.
  | bad_subscript
  // A subscript selects an index that the array doesn't have.
  | out_of_bounds
  // A value would run past the end of its array or slice.
  | too_many_values
  | wrong_type
  // A number is too large for its type, or a string is too long for its variable.
  | out_of_range
  // A copy of a repeating group would start a record beyond the group's limit.
  | too_many_records
  // A copy of a repeating group gives no value to one of the group's key variables.
  | unset_key

pub data Refusal {
  problem: Problem,
  // This is none only for a bad declaration, which isn't in the text.
  position: Position?,
  // What's wrong, in words for the text's author. It doesn't repeat the position.
  message: Text,
}

pub spec fn Refusal.is_for(self, problem: Problem, position: Position) -> Bool {
  @problem == problem and @position == position
}

pub fn Refusal.new(problem: Problem, position: Position?, take message: Text) -> Refusal {
  Refusal { problem, position, message }
}
