// The variables that the launcher declares, and how the text's names and subscripts refer to them.

import ./parser { Name, PlacedSubscript, Statement }
import ./refusal { Position, Refusal }
import ./scanner { is_name }
import ./section { BadSubscript, Section, Steps, all_fit }
import ./shape { Bounds, array_order, count_elements, is_countable, offset_of }
import ./value { Literal, Type, Value }

// The most dimensions that the namelist standard allows.
const max_rank = 15

pub data Declaration {
  // Names are matched without regard to case.
  group: Text,
  name: Text,
  element_type: Type,
  // The bounds of each dimension, starting with the one that changes fastest. A scalar has none,
  // and an array has at most 15.
  shape: List<Bounds>,
}

// A variable is known by its index in the declarations.
pub type Variables {
  pub readonly declarations: List<Declaration>,
  // Each variable's index, by its group and then its name, both in lower case.
  groups: Map<Text, Map<Text, Size>>,
}
  claim is_index_of(@groups, @declarations)
  claim every _, members in @groups { not members.is_empty() }
  claim every declaration in @declarations { is_countable(declaration.shape) }
  // Code recurses once for each dimension, so this keeps it from running out of stack.
  claim every declaration in @declarations { has_standard_rank(declaration.shape) }

pub spec fn Declaration.is_named(self, group: Text, name: Text) -> Bool {
  @group.lower_ascii() == group and @name.lower_ascii() == name
}

spec fn is_index_of(groups: Map<Text, Map<Text, Size>>, declarations: [Declaration]) -> Bool {
  (every variable, declaration in declarations {
    groups.get(declaration.group.lower_ascii()) is some(members)
      and members.get(declaration.name.lower_ascii()) == variable
  })
    and every group, members in groups {
      every name, variable in members {
        variable < declarations.size and declarations[variable].is_named(group, name)
      }
    }
}

spec fn has_standard_rank(shape: [Bounds]) -> Bool { shape.size <= 15 }

// Each has good names, a standard rank and elements that can be numbered, and repeats none before
// it.
spec fn are_acceptable(declarations: [Declaration]) -> Bool {
  every at, declaration in declarations {
    group = declaration.group.lower_ascii()
    name = declaration.name.lower_ascii()
    is_name(group)
      and group != "end"
      and is_name(name)
      and has_standard_rank(declaration.shape)
      and is_countable(declaration.shape)
      and every earlier in 0..at { not declarations[earlier].is_named(group, name) }
  }
}

pub fn Variables.new(declarations: [Declaration]) -> Variables fails Refusal {
  claim succeeds == are_acceptable(declarations)
  claim if succeeds { result.declarations == declarations }

  // Counting recurses too, so a shape has to be refused before it's counted.
  claim before count_elements(shape) { has_standard_rank(shape) }

  var groups = Map<Text, Map<Text, Size>>()
  for variable, declaration in declarations {
    invariant is_index_of(groups, declarations[..variable])

    group = declaration.group.lower_ascii()
    name = declaration.name.lower_ascii()
    if not is_name(group) or group == "end" { fail declaration.refusal("has a bad group name") }
    if not is_name(name) { fail declaration.refusal("has a bad name") }
    if declaration.shape.size > max_rank {
      fail declaration.refusal("has more than {max_rank} dimensions")
    }

    if count_elements(declaration.shape) is none {
      fail declaration.refusal("has too many elements")
    }

    edit members = groups.get_or_insert(group, Map())
    if members.has(name) { fail declaration.refusal("is declared twice") }
    members[name] = variable
  }

  Variables { declarations, groups }
}

pub fn Variables.has_group(self, group: Str) -> Bool { @groups.has(group) }

pub fn Variables.check_group(self, group: Name) fails Refusal {
  claim succeeds
    == any declaration in @declarations { declaration.group.lower_ascii() == group.text }
  claim if fails refusal { refusal.is_for(:unknown_group, group.position) }

  if not @groups.has(group.text) {
    fail Refusal(:unknown_group, group.position, "there is no group {group.text}")
  }
}

// Both names are in lower case.
pub fn Variables.lookup(self, group: Str, name: Str) -> Size? {
  members = try @groups.get(group)
  members.get(name)
}

pub fn Variables.find(self, group: Name, name: Name) -> Size fails Refusal {
  claim if succeeds { result < @declarations.size }
  claim every variable, declaration in @declarations {
    declaration.is_named(group.text, name.text) == (succeeds and result == variable)
  }

  claim if fails refusal { refusal.is_for(:unknown_variable, name.position) }

  if @lookup(group.text, name.text) is some(variable) { return variable }
  fail Refusal(:unknown_variable, name.position, "group {group.text} has no variable {name.text}")
}

// A group's variables, in the order that they were declared.
pub fn Variables.members(self, group: Str) -> List<Size> {
  proved require @has_group(group)

  claim never panics
  claim every at, variable in result {
    variable < @declarations.size and not result[..at].has(variable)
  }

  claim every variable, declaration in @declarations {
    result.has(variable) == (declaration.group.lower_ascii() == group)
  }

  members = @groups.get(group) else panic("an undeclared group is refused as it's read")
  members.values()
}

pub fn Declaration.element_count(self) -> Size {
  count_elements(@shape) else panic("an array that can't be counted is never declared")
}

// A bare name stands for the whole array, and a name with any triplet for a slice. Plain indexes
// stand for their element and all those after it.
pub spec fn Declaration.selects(self, subscripts: [PlacedSubscript], section: Section) -> Bool {
  if section.shape != @shape { return false }
  if subscripts.is_empty() { return section.layout is :onward(0) }
  if subscripts.size != @shape.size { return false }
  if subscripts.any(placed => placed.subscript is :triplet(_)) {
    return section.layout is :slice(axes)
      and every at, placed in subscripts { placed.subscript.selects(@shape[at], axes[at]) }
  }

  indexes = range_list(0, @shape.size).map(at => subscripts[at].subscript.start(@shape[at]))
  section.layout is :onward(start) and start == array_order(@shape, indexes)
}

pub spec fn Declaration.allows(self, subscripts: [PlacedSubscript]) -> Bool {
  subscripts.is_empty()
    or (subscripts.size == @shape.size
      and every at, placed in subscripts { placed.subscript.fault(@shape[at]) is none })
}

// The wrong number of subscripts is refused at the name, and otherwise the first bad one is.
pub spec fn Declaration.blames_subscript(self, statement: Statement, refusal: Refusal) -> Bool {
  subscripts = statement.subscripts
  if subscripts.size != @shape.size {
    return refusal.is_for(:bad_subscript, statement.name.position)
  }

  any at, placed in subscripts {
    placed.subscript.fault(@shape[at]) is some(fault)
      and (every before in 0..at { subscripts[before].subscript.fault(@shape[before]) is none })
      and refusal.is_for(
        if fault is :out_of_bounds { :out_of_bounds } else { :bad_subscript },
        placed.position,
      )
  }
}

// Returns the elements that an assignment to this variable may set.
pub fn Declaration.section(self, statement: Statement) -> Section fails Refusal {
  proved require is_countable(@shape)

  claim never panics except ["deep recursion"]
  claim succeeds == @allows(statement.subscripts)
  claim if succeeds { @selects(statement.subscripts, result) }
  claim if fails refusal { @blames_subscript(statement, refusal) }

  subscripts = statement.subscripts
  if subscripts.is_empty() { return Section.onward(@shape, 0) }
  if subscripts.size != @shape.size {
    rank = @shape.size.with_noun("subscript", "subscripts")
    message = "{@name} takes {rank}, not {subscripts.size}"
    fail Refusal(:bad_subscript, statement.name.position, message)
  }

  var axes = List<Steps>()
  for dimension, placed in subscripts {
    invariant axes.size == dimension and all_fit(@shape[..dimension], axes)
    invariant every at in 0..dimension {
      subscripts[at].subscript.selects(@shape[at], axes[at])
        and subscripts[at].subscript.fault(@shape[at]) is none
    }

    steps = placed.subscript.steps(@shape[dimension]) catch reason {
      fail @subscript_refusal(reason, dimension, placed.position)
    }

    axes.push(steps)
  }

  if subscripts.any(placed => placed.subscript is :triplet(_)) {
    return Section.slice(@shape, axes)
  }

  start = offset_of(@shape, axes.map(axis => axis.first)) else panic("each index was checked")
  Section.onward(@shape, start)
}

// Returns what a literal means as a value of this variable.
pub fn Declaration.value(self, literal: Literal, position: Position) -> Value fails Refusal {
  @element_type.read(literal) catch reason {
    wanted = @element_type.description()
    fail match reason {
      :wrong_type => Refusal(:wrong_type, position, "{@name} takes {wanted}")
      :out_of_range | :too_long => {
        Refusal(:out_of_range, position, "this doesn't fit {@name}, which takes {wanted}")
      }
    }
  }
}

fn Declaration.refusal(self, fault: Str) -> Refusal {
  Refusal(:bad_declaration, none, "variable `{@name}` of group `{@group}` {fault}")
}

fn Declaration.subscript_refusal(
  self,
  reason: BadSubscript,
  dimension: Size,
  position: Position,
) -> Refusal {
  subject = "subscript {dimension + 1} of {@name}"
  bounds = @shape[dimension]
  match reason {
    :zero_stride => Refusal(:bad_subscript, position, "{subject} has a stride of 0")
    :empty_slice => Refusal(:bad_subscript, position, "{subject} selects nothing")
    :out_of_bounds => {
      Refusal(:out_of_bounds, position, "{subject} is outside {bounds.lower}:{bounds.upper}")
    }
  }
}
