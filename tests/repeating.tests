// Cases of groups whose copies are read as records.

import ./helpers { complaint, declare, message, place, two_groups }
import /namelist { Reading, parse_repeating }
import /src/declarations { Declaration }
import /src/refusal { Refusal }
import /src/repeating { RepeatingGroup }

const declared: List<Declaration> = [
  declare("dt", :integer32, group: "run"),
  declare("item", :integer32, group: "req"),
  declare("dom", :character(8), group: "req"),
  declare("name", :character(8), group: "domain"),
  declare("grid", :integer32, group: "domain"),
  declare("lev", :integer32, [(1, 4)], group: "domain"),
  declare("top", :real64, group: "domain"),
]

const req = RepeatingGroup { group: "req", limit: 3 }
const domain = RepeatingGroup { group: "domain", limit: 2, keys: ["name", "grid"] }
const listed: List<RepeatingGroup> = [req, domain]

fn reading_of(text: Str) -> Reading { parse_repeating(text, declared, listed) }

// Shows where each of a group's records opens, and then each element that's set in it.
fn records(reading: Reading, group: Str) -> List<Text> {
  var shown = reading.records(group).map(position => place(position))
  for record, edit line in shown {
    for variable, declaration in declared {
      if declaration.group != group { continue }
      for offset, held in reading.record_elements(variable, record) {
        id = held else continue
        value = declaration.element_type.write(reading.settings()[id].value).utf8_lossy()
        line.add(" {reading.element_name(variable, offset)}={value}")
      }
    }
  }

  shown
}

fn overwrites(reading: Reading) -> List<Text> {
  places = reading.assignments().map(each => place(each.position))
  reading.overwrites()
    .map(each => "{places[each.later]} took {each.element_count} from {places[each.earlier]}")
}

test "without key variables, every copy is a new record that starts with nothing set" {
  reading = reading_of("&req item=24, dom='DIAG' /\n&req item=236, dom=, /\n&req /")
  expect records(reading, "req") == ["1:1 item=24 dom='DIAG'", "2:1 item=236", "3:1"]
  expect reading.overwrites().is_empty()
  expect reading.elements(1) == [0] and reading.settings()[0].value == :integer(24)
  expect reading.records(each("run", "domain")).is_empty()
  expect reading.elements(5) == [none, none, none, none]
}

test "unlisted groups still merge, and the compact text has all records in order" {
  reading = reading_of("&req item=1 /\n&run dt=600 /\n$REQ item=1 $end\n&run dt=450 /")
  expect records(reading, "req") == ["1:1 item=1", "3:1 item=1"]
  expect records(reading, "run") == ["2:1 dt=450"]
  expect reading.assignments().map(each => each.record) == [0, 0, 1, 0]
  expect overwrites(reading) == ["4:6 took 1 from 2:6"]
  expect reading.compact().utf8_lossy() == """
    &req
     item = 1  ! line 1, col 6
    /
    &run
     dt = 450  ! line 4, col 6
    /
    &req
     item = 1  ! line 3, col 6
    /

    """
}

test "a copy that has a record's whole key amends it" {
  reading = reading_of("""
    &domain name='P', grid=1, lev=850,500,250 /
    &domain name='p', grid=1, lev(2)=700 /
    &domain lev=,,200, name='P ', grid=+01 /
    """)

  expect records(reading, "domain")
    == ["1:1 name='P' grid=1 lev(1)=850 lev(2)=500 lev(3)=200", "2:1 name='p' grid=1 lev(2)=700"]
  levels = reading.record_elements(5, 0).filter_map(held => held)
  expect levels.map(id => place(reading.settings()[id].position)) == ["1:31", "1:35", "3:15"]
  expect reading.assignments().map(each => each.record) == [0, 0, 0, 1, 1, 1, 0, 0, 0]
  expect overwrites(reading)
    == ["3:9 took 1 from 1:27", "3:20 took 1 from 1:9", "3:31 took 1 from 1:19"]
  expect reading.compact().utf8_lossy().lines().filter(line => line.starts_with(" name"))
    == [" name = 'P'  ! line 3, col 20", " name = 'p'  ! line 2, col 9"]
}

test "a copy's key is the last value that it gives each key variable" {
  ending = each("", ", grid=,", ", grid=1*")
  reading = reading_of(
    "&domain name='A', grid=1, lev=1 /\n&domain name='A', grid=1, lev=2, grid=2{ending} /"
  )
  expect records(reading, "domain")
    == ["1:1 name='A' grid=1 lev(1)=1", "2:1 name='A' grid=2 lev(1)=2"]
  expect overwrites(reading) == ["2:34 took 1 from 2:19"]
}

test "a key finds only a record of its own group" {
  both = [RepeatingGroup { ..req, keys: ["ITEM"] }, RepeatingGroup { ..domain, keys: ["grid"] }]
  text = "&req item=1 / &req item=2 / &domain grid=2 / &domain grid=1 / &req item=1 /"
  expect parse_repeating(text, declared, both).assignments().map(each => each.record)
    == [0, 1, 0, 1, 0]
}

test "a logical key compares as a value, and is named as the list spells it" {
  keyed = [RepeatingGroup { group: "d", limit: 2, keys: ["ON"] }]
  text = "&d on=T, n=1 /\n&d on=.false. /\n&d n=2, on=.TRUE. /"
  reading = parse_repeating(text, two_groups, keyed)
  expect reading.records("d").size == 2
  expect reading.compact().utf8_lossy() == """
    &d
     on = T  ! line 3, col 9
     n = 2  ! line 3, col 4
    /
    &d
     on = F  ! line 2, col 4
    /

    """
  expect complaint("&d n=1 /", two_groups, keyed) == "1:1 unset_key"
  expect message("&d n=1 /", two_groups, keyed)
    == "this copy of group d leaves its key variable ON unset"
}

test "a fault is refused in the same way whether or not its group repeats" {
  (text, fault, words) = each(
    ("&g lev(::0)=1 /", "1:8 bad_subscript", "subscript 1 of Lev has a stride of 0"),
    ("&g lev(4:3)=1 /", "1:8 bad_subscript", "subscript 1 of Lev selects nothing"),
    ("&g nope=1 /", "1:4 unknown_variable", "group g has no variable nope"),
    ("&g lev=7*1, x /", "1:13 wrong_type", "Lev takes a 32-bit integer"),
    ("&g path='a /", "1:9 bad_syntax", "this string is never closed"),
    ("&h /", "1:1 unknown_group", "there is no group h"),
  )

  repeating = List.filled(each(0, 1), RepeatingGroup { group: "g", limit: 9 })
  expect complaint(text, two_groups, repeating) == fault
  expect message(text, two_groups, repeating) == words
}

test "a copy is refused for its own faults, then for an unset key, and then for the limit" {
  one = "&domain name='A', grid=1 /\n"
  two = "{one}&domain name='B', grid=1 /\n"
  expect complaint("{one}  &domain name='A', grid=, /", declared, listed) == "2:3 unset_key"
  expect message("{one}  &domain name='A', grid=, /", declared, listed)
    == "this copy of group domain leaves its key variable grid unset"
  expect complaint("{two}&domain /", declared, listed) == "3:1 unset_key"
  expect message("{two}&domain /", declared, listed)
    == "this copy of group domain leaves its key variable name unset"
  expect complaint("&domain lev=5*1, name='A' grid(", declared, listed) == "1:13 too_many_values"
  expect complaint("{two}&domain lev(5)=1 /", declared, listed) == "3:13 out_of_bounds"
  expect complaint("{two}&domain top=1/3", declared, listed) == "3:15 bad_syntax"
  expect complaint("{two}&domain name='B', grid=2 /", declared, listed) == "3:1 too_many_records"
}

test complaint {
  "&req /\n&req /\n&req / &req /\n&nope /", declared, listed  => "3:8 too_many_records"
  "&req /\n&req /\n&req /\n $req item=1 $", declared, listed  => "4:2 too_many_records"
  "&req /\n&req /\n&req /\n&req item=1,2 /", declared, listed => "4:13 too_many_values"
  "&req /\n&req /\n&req /\n&req item=1/3", declared, listed   => "4:13 bad_syntax"
  "&req item='a' nope=1 /", declared, listed                  => "1:11 wrong_type"
  "&req nope=1 item='a' /", declared, listed                  => "1:6 unknown_variable"
}

test message {
  "&req / &req / &req / &REQ /", declared, listed => "too many records: group req has a limit of 3"
}

test "a bad list is refused before any text is read" {
  (bad, fault) = each(
    (RepeatingGroup { ..req, group: "nope" }, "has no declared variable"),
    (RepeatingGroup { ..req, group: "REQ" }, "is listed twice"),
    (RepeatingGroup { group: "domain", limit: 0 }, "has a limit below 1"),
    (RepeatingGroup { group: "domain", limit: Int.min_value() }, "has a limit below 1"),
  )

  expect parse_repeating(each("", "&"), declared, [req, bad]) fails refusal
    and refusal == Refusal(:bad_declaration, none, "repeating group `{bad.group}` {fault}")
}

test "a bad key variable is refused before any text is read" {
  (key, fault) = each(
    ("top", "has a key `top` that isn't a scalar integer, logical or string"),
    ("lev", "has a key `lev` that isn't a scalar integer, logical or string"),
    ("item", "has no variable `item` to use as a key"),
    ("NAME", "names the key `NAME` twice"),
  )

  bad = RepeatingGroup { ..domain, keys: ["name", key] }
  expect parse_repeating(each("", "&"), declared, [req, bad]) fails refusal
    and refusal == Refusal(:bad_declaration, none, "repeating group `domain` {fault}")
}

test "an array of one element isn't a key, but a bad declaration is refused first" {
  keyed = [RepeatingGroup { group: "d", limit: 2, keys: ["n"] }]
  bad_key = "repeating group `d` has a key `n` that isn't a scalar integer, logical or string"
  expect parse_repeating("", two_groups, keyed) fails refusal
    and refusal == Refusal(:bad_declaration, none, bad_key)

  twice = two_groups + [declare("DT", :integer32, group: "G")]
  expect parse_repeating("", twice, keyed) fails refusal
    and refusal == Refusal(:bad_declaration, none, "variable `DT` of group `G` is declared twice")
}
