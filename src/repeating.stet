// The groups that the launcher lists as repeating.

import ./declarations { Declaration, Variables }
import ./refusal { Refusal }

// A group whose copies are read as records, and don't merge.
pub data RepeatingGroup {
  // Names are matched without regard to case.
  group: Text,
  // The most records that it may have, which is at least 1. No memory is set aside for them.
  limit: Int,
  // The names of its key variables, each a scalar integer, logical or string. A copy amends the
  // record that has the same values for all of them. If there are none, every copy is a new record.
  keys: List<Text> = [],
}

// How a listed group repeats, once that's been checked against the declarations.
pub data Repetition { limit: Int, keys: List<KeyVariable> }

// Its name as it was listed, and its index in the declarations.
pub data KeyVariable { name: Text, variable: Size }

pub spec fn Repetition.fits(self, declarations: [Declaration]) -> Bool {
  every key in @keys {
    declarations.get(key.variable) is some(declaration) and can_be_key(declaration)
  }
}

// Returns each group's repetition, by its name in lower case.
pub fn check_repeating(repeating: [RepeatingGroup], variables: Variables) -> Map<Text, Repetition>
    fails Refusal {
  claim if succeeds {
    every _, repetition in result { repetition.fits(variables.declarations) }
  }

  var repetitions = Map<Text, Repetition>()
  for listed in repeating {
    group = listed.group.lower_ascii()
    if repetitions.has(group) { fail listed.refusal("is listed twice") }
    if not variables.has_group(group) { fail listed.refusal("has no declared variable") }
    if listed.limit < 1 { fail listed.refusal("has a limit below 1") }
    repetitions[group] = Repetition { limit: listed.limit, keys: listed.key_variables(variables) }
  }

  repetitions
}

fn RepeatingGroup.key_variables(self, variables: Variables) -> List<KeyVariable> fails Refusal {
  var found = List<KeyVariable>()
  for name in @keys {
    variable = variables.lookup(@group.lower_ascii(), name.lower_ascii())
      else fail @refusal("has no variable `{name}` to use as a key")

    if found.any(key => key.variable == variable) { fail @refusal("names the key `{name}` twice") }
    if not can_be_key(variables.declarations[variable]) {
      fail @refusal("has a key `{name}` that isn't a scalar integer, logical or string")
    }

    found.push(KeyVariable { name, variable })
  }

  found
}

fn can_be_key(declaration: Declaration) -> Bool {
  declaration.shape.is_empty()
    and declaration.element_type is :integer32 | :integer64 | :logical | :character(_)
}

fn RepeatingGroup.refusal(self, fault: Str) -> Refusal {
  Refusal(:bad_declaration, none, "repeating group `{@group}` {fault}")
}
