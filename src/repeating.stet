// The groups that the launcher lists as repeating.

import ./declarations { Variables }
import ./refusal { Refusal }

// A group whose copies are read as records, and don't merge.
pub data RepeatingGroup {
  // Names are matched without regard to case.
  group: Text,
  // The most records that it may have, which is at least 1. No memory is set aside for them.
  limit: Int,
}

// How a listed group repeats, once that's been checked against the declarations.
pub data Repetition { limit: Int }

// Returns each group's repetition, by its name in lower case.
pub fn check_repeating(repeating: [RepeatingGroup], variables: Variables) -> Map<Text, Repetition>
    fails Refusal {
  var repetitions = Map<Text, Repetition>()
  for listed in repeating {
    group = listed.group.lower_ascii()
    if repetitions.has(group) { fail listed.refusal("is listed twice") }
    if not variables.has_group(group) { fail listed.refusal("has no declared variable") }
    if listed.limit < 1 { fail listed.refusal("has a limit below 1") }
    repetitions[group] = Repetition { limit: listed.limit }
  }

  repetitions
}

fn RepeatingGroup.refusal(self, fault: Str) -> Refusal {
  Refusal(:bad_declaration, none, "repeating group `{@group}` {fault}")
}
