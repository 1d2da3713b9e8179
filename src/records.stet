// Numbers the records that a text's copies of its groups make.

import ./parser { Name }
import ./refusal { Position }

// A group's name in lower case, and the number of one of its records, from 0.
pub data Record { group: Text, number: Size }

pub type Records {
  // Those of every group, in the order that they first appear.
  pub readonly in_order: List<Record>,
  // For each group that has any, where each one's first copy opens.
  by_group: Map<Text, List<Position>>,
}

pub fn Records.new() -> Records { Records { in_order: [], by_group: Map() } }

pub fn Records.positions(self, group: Str) -> [Position] {
  from self

  positions = @by_group.get(group) else return []
  positions
}

pub fn Records.count(self, group: Str) -> Size { @positions(group).size }

// Adds a record whose first copy opens here.
pub fn Records.start(edit self, group: Name) {
  edit positions = @by_group.get_or_insert(group.text, [])
  @in_order.push(Record { group: group.text, number: positions.size })
  positions.push(group.position)
}
