// Numbers the records that a text's copies of its groups make, and finds them by their keys.

import ./parser { Name }
import ./refusal { Position }
import ./value { Value }

// A group's name in lower case, and the number of one of its records, from 0.
pub data Record { group: Text, number: Size }

// A key variable's value. A Value may be a real, so a Map can't be keyed by one.
pub type KeyValue = integer(Int) | logical(Bool) | string(List<u8>)

pub spec fn KeyValue.stands_for(self, value: Value) -> Bool {
  match self {
    :integer(number) => value is :integer(given) and given == number
    :logical(is_true) => value is :logical(given) and given == is_true
    :string(string) => value is :string(given) and given == string
  }
}

pub fn KeyValue.new(value: Value) -> KeyValue {
  match value {
    :integer(number) => :integer(number)
    :logical(is_true) => :logical(is_true)
    :string(string) => :string(string)
    :real(_) | :pair(_) => panic("a real or a complex is never a key variable")
  }
}

pub type Records {
  // Those of every group, in the order that they first appear.
  pub readonly in_order: List<Record>,
  // For each group that has any, where each one's first copy opens.
  by_group: Map<Text, List<Position>>,
  // The number of each record that has a key, by its group and that key.
  by_key: Map<(Text, List<KeyValue>), Size>,
}
  // Every record is in that order once, after those of its group that have lower numbers.
  claim every record in @in_order { record.number < @count(record.group) }
  claim every group, positions in @by_group {
    every number in 0..positions.size {
      any record in @in_order { record.group == group and record.number == number }
    }
  }
  claim every at, record in @in_order {
    every earlier in 0..at {
      @in_order[earlier].group != record.group or @in_order[earlier].number < record.number
    }
  }
  claim every named, number in @by_key { number < @count(named.0) and not named.1.is_empty() }

pub fn Records.new() -> Records { Records { in_order: [], by_group: Map(), by_key: Map() } }

pub fn Records.positions(self, group: Str) -> [Position] {
  from self

  positions = @by_group.get(group) else return []
  positions
}

pub fn Records.count(self, group: Str) -> Size { @positions(group).size }

pub fn Records.find(self, group: Str, key: [KeyValue]) -> Size? {
  claim if key.is_empty() or @count(group) == 0 { result is none }

  @by_key.get((copy group, copy key))
}

// Adds a record whose first copy opens here. If its key is empty, it's never found by that.
pub fn Records.start(edit self, group: Name, key: [KeyValue]) {
  claim @in_order
    == old @in_order + [Record { group: group.text, number: (old self).count(group.text) }]
  claim @positions(group.text) == (old self).positions(group.text) + [group.position]
  claim every other: Text {
    other == group.text or @positions(other) == (old self).positions(other)
  }

  // Its key finds it from now on, and any other finds what it did before.
  claim key.is_empty() or @find(group.text, key) == (old self).count(group.text)
  claim every other: Text {
    every other_key: List<KeyValue> {
      (other == group.text and other_key == key)
        or @find(other, other_key) == (old self).find(other, other_key)
    }
  }

  edit positions = @by_group.get_or_insert(group.text, [])
  @in_order.push(Record { group: group.text, number: positions.size })
  if not key.is_empty() { @by_key[(group.text, copy key)] = positions.size }
  positions.push(group.position)
}
