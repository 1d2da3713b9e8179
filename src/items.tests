fn items_of(text: Str) -> List<Item> {
  var scanner = Scanner(text)
  parse_items(edit scanner)
}

// Shows each item as count*literal, with a string in angle brackets.
fn parsed(text: Str) -> Text {
  items_of(text)
    .map(item => match item.literal {
      none => "{item.count}*"
      some(:bare(word)) => "{item.count}*{word.utf8_lossy()}"
      some(:quoted(string)) => "{item.count}*<{string.utf8_lossy()}>"
      some(:parenthesized(a, b)) => "{item.count}*({a.utf8_lossy()},{b.utf8_lossy()})"
    })
    .join(" ")
}

test "commas, blanks and line ends separate values" {
  expect parsed("1,2 3\n4 , 5\r\n, 6, ! seven, eight\n 9,/ 10") == "1*1 1*2 1*3 1*4 1*5 1*6 1*9"
}

test "a comment or the group's end may touch a value" {
  expect parsed(each("1!2", "1/2", "1&end", "1$")) == "1*1"
}

test "a slot is empty if nothing comes before its comma" {
  expect parsed(", 1,, 2, ! none\n , 3") == "1* 1*1 1* 1*2 1* 1*3"
  expect parsed("/") == ""
}

test "a repeat count applies to what touches its star" {
  expect parsed("3*1.5 2* 7 2*,4*'a' 2*( 1 ,\n2 )") == "3*1.5 2* 1*7 2* 4*<a> 2*(1,2)"
  expect parsed(each("0*1", "*1", "9223372036854775808*1")) fails Refusal {
    problem: :bad_syntax,
    ..,
  }
}

test "the values end at the next assignment" {
  expect parsed(each("T F t = 3", "T F f(2) = 3", "T, F, t ! why\n = 3")) == "1*T 1*F"
}

test "a string keeps separators, and drops line ends" {
  expect parsed(`'a, b/ !c' "it's" 'it''s' ''`) == "1*<a, b/ !c> 1*<it's> 1*<it's> 1*<>"
  expect parsed("'ab\r\ncd'") == "1*<abcd>"
}

test "each item has its line and column" {
  places = items_of("1 ! x\r\n  2*'a\nb' 3").map(item => (item.position.line, item.position.column))
  expect places == [(1, 1), (2, 3), (3, 4)]
}

fn refused_column(text: Str) -> Int? {
  _ = items_of(text) catch refusal { return refusal.position?.column }
  none
}

test refused_column {
  "1 'open" => some(3)
  "'a'b"    => some(4)
  "(1 2)"   => some(4)
  "(1,2 /"  => some(6)
}
