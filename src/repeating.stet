// The groups that the launcher lists as repeating.

import ./declarations { Declaration, Variables }
import ./refusal { Refusal }

// A group whose copies are read as records, and don't merge.
pub data RepeatingGroup {
  // Names are matched without regard to case.
  group: Text,
  // The most records that it may have, which is at least 1. No memory is set aside for them.
  limit: Int,
  // The names of its key variables, each a scalar integer, logical or string. A copy amends the
  // record that has the same values for all of them. If there are none, every copy is a new record.
  keys: List<Text> = [],
}

// How a listed group repeats, once that's been checked against the declarations.
pub data Repetition { limit: Int, keys: List<KeyVariable> }

// Its name as it was listed, and its index in the declarations.
pub data KeyVariable { name: Text, variable: Size }

pub spec fn Repetition.fits(self, declarations: [Declaration]) -> Bool {
  every key in @keys {
    declarations.get(key.variable) is some(declaration) and can_be_key(declaration)
  }
}

spec fn RepeatingGroup.has_good_keys(self, declarations: [Declaration]) -> Bool {
  every at, name in @keys {
    (every earlier in 0..at { @keys[earlier].lower_ascii() != name.lower_ascii() })
      and any declaration in declarations {
        declaration.is_named(@group.lower_ascii(), name.lower_ascii())
          and declaration.shape.size == 0
          and declaration.element_type is not :real32 | :real64 | :complex32 | :complex64
      }
  }
}

spec fn is_acceptable(repeating: [RepeatingGroup], declarations: [Declaration]) -> Bool {
  every at, listed in repeating {
    group = listed.group.lower_ascii()
    (every earlier in 0..at { repeating[earlier].group.lower_ascii() != group })
      and (any declaration in declarations { declaration.group.lower_ascii() == group })
      and listed.limit >= 1
      and listed.has_good_keys(declarations)
  }
}

spec fn RepeatingGroup.names(self, keys: [KeyVariable], declarations: [Declaration]) -> Bool {
  keys.size == @keys.size and every at, key in keys {
    declarations.get(key.variable) is some(declaration)
      and declaration.is_named(@group.lower_ascii(), @keys[at].lower_ascii())
  }
}

// Whether the list gives a group this limit and these key variables.
pub spec fn Repetition.is_listed(
  self,
  group: Text,
  repeating: [RepeatingGroup],
  declarations: [Declaration],
) -> Bool {
  any listed in repeating {
    listed.group.lower_ascii() == group
      and listed.limit == @limit
      and listed.names(@keys, declarations)
  }
}

// Returns each group's repetition, by its name in lower case.
pub fn check_repeating(repeating: [RepeatingGroup], variables: Variables) -> Map<Text, Repetition>
    fails Refusal {
  spec declarations = variables.declarations
  claim succeeds == is_acceptable(repeating, declarations)
  claim if fails refusal {
    refusal.problem is :bad_declaration and refusal.position is none
  }

  claim if succeeds {
    every listed in repeating { result.has(listed.group.lower_ascii()) }
  }

  claim if succeeds {
    every group, repetition in result {
      repetition.fits(declarations) and repetition.is_listed(group, repeating, declarations)
    }
  }

  var repetitions = Map<Text, Repetition>()
  for at, listed in repeating {
    invariant is_acceptable(repeating[..at], declarations)
    invariant every done in repeating[..at] { repetitions.has(done.group.lower_ascii()) }
    invariant every name, repetition in repetitions {
      repetition.fits(declarations) and repetition.is_listed(name, repeating[..at], declarations)
    }

    group = listed.group.lower_ascii()
    if repetitions.has(group) { fail listed.refusal("is listed twice") }
    if not variables.has_group(group) { fail listed.refusal("has no declared variable") }
    if listed.limit < 1 { fail listed.refusal("has a limit below 1") }
    repetitions[group] = Repetition { limit: listed.limit, keys: listed.key_variables(variables) }
  }

  repetitions
}

fn RepeatingGroup.key_variables(self, variables: Variables) -> List<KeyVariable> fails Refusal {
  spec declarations = variables.declarations
  claim succeeds == @has_good_keys(declarations)
  claim if fails refusal {
    refusal.problem is :bad_declaration and refusal.position is none
  }

  claim if succeeds {
    @names(result, declarations) and every key in result { can_be_key(declarations[key.variable]) }
  }

  var found = List<KeyVariable>()
  for at, name in @keys {
    invariant found.size == at and every done, key in found {
      declarations.get(key.variable) is some(declaration)
        and declaration.is_named(@group.lower_ascii(), @keys[done].lower_ascii())
        and can_be_key(declaration)
        and every earlier in 0..done { found[earlier].variable != key.variable }
    }

    variable = variables.lookup(@group.lower_ascii(), name.lower_ascii())
      else fail @refusal("has no variable `{name}` to use as a key")

    if found.any(key => key.variable == variable) { fail @refusal("names the key `{name}` twice") }
    if not can_be_key(variables.declarations[variable]) {
      fail @refusal("has a key `{name}` that isn't a scalar integer, logical or string")
    }

    found.push(KeyVariable { name, variable })
  }

  found
}

fn can_be_key(declaration: Declaration) -> Bool {
  declaration.shape.is_empty()
    and declaration.element_type is :integer32 | :integer64 | :logical | :character(_)
}

fn RepeatingGroup.refusal(self, fault: Str) -> Refusal {
  Refusal(:bad_declaration, none, "repeating group `{@group}` {fault}")
}
