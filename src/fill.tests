import ./section { Steps }
import ./shape { Bounds }

const five: List<Bounds> = [Bounds { lower: 1, upper: 5 }]

fn values(count: Int, setting: SettingId) -> Run { Run { count, setting } }
fn empty(count: Int) -> Run { Run { count, setting: none } }

test "values set their own elements, and empty slots don't" {
  var cells: List<SettingId?> = [0, 0, 0, none, none]
  replaced = fill(edit cells, Section.onward(five, 0), [values(1, 1), empty(1), values(2, 2)])
  expect cells == [1, 0, 2, 2, none]
  expect replaced == [Replaced { offset: 0, setting: 0 }, Replaced { offset: 2, setting: 0 }]
}

test "a backward stride fills from the far end" {
  var cells: List<SettingId?> = [none, none, none, none, none]
  section = Section.slice(five, [Steps { first: 5, stride: -2, count: 3 }])
  expect fill(edit cells, section, [values(1, 1), values(2, 2)]).is_empty()
  expect cells == [2, none, 2, none, 1]
}

test "the first run that has a value past the end is found" {
  endless = empty(Int.max_value())
  expect find_overrun([values(2, 1), values(2, 2), values(1, 3)], 3) == 1
  expect find_overrun([endless, endless, values(1, 1)], 3) == 2
  expect find_overrun([endless, endless], 3) is none
}

test "empty slots past the end change nothing" {
  var cells: List<SettingId?> = [0, 0, 0, 0, 0]
  endless = empty(Int.max_value())
  expect fill(edit cells, Section.onward(five, 2), [endless, endless]).is_empty()
  expect cells == [0, 0, 0, 0, 0]
}
