import /tests/helpers { outline, place }

fn syntax_error(text: Str) -> Text {
  outline(text) catch refusal { "{place(refusal.position)} {refusal.message}" }
}

test "groups may be marked in the old ways too" {
  expect outline("&One A=1,2, b%C = 3/ $two x= $END\n$three, y=1 $\n&four /\n&end")
    == "&one a:2 b%c:1 &two x:0 &three y:1 &four"
  expect outline("&g / &END ! done\n&h / $end &ending /\n&end of file") == "&g &h &ending"
}

test "titles, banners and comments in any encoding are skipped" {
  expect outline("== Grid ==\nR&D run ! a = 1\n&g a=1 / ! b = 2\nThe end") == "&g a:1"
  expect outline(concat([[0xef, 0xbb, 0xbf], "&g a=1 ! 20", [0xb0], "C\n/"])) == "&g a:1"
  expect outline("Grid\n====\n=-=-=-=\nUse dt <= 600, and n >= 2\n&g /") == "&g"
  expect outline("") == ""
}

test "an assignment outside any group is refused, whatever comes before its `=`" {
  gap = each("\n", " ! seconds\n\n ", "\u{a0}")
  expect syntax_error("&g /\n dt{gap}= 450\n/") == "2:2 this assignment is outside any group"
}

test "a line of values is refused as that, even if it looks like another fault too" {
  line = each("'dt = 450'", "T\n= 1", "'a\0b'", "T (1,2)")
  expect syntax_error("&g /\n {line}") == "2:2 these values are outside any group"
}

test "a line of values is a whole line, and each value ends on it" {
  line = each("&end 3, 4", "/ 3, 4", "3 / 4", "3 /,", "3 / &end", "3 &", "'a\nb'", "(1,\n2)", "3\0")
  expect outline("&g /\n{line}\n&h /") == "&g &h"
}

test "UTF-16 is refused, but zero bytes that only pad the text aren't" {
  wide = "&g\n a = 1\n/\n".bytes.flat_map(byte => concat([[byte], [0]]))
  expect outline(concat([[0xff, 0xfe], wide])) fails Refusal { problem: :bad_syntax, .. }
  expect outline(concat(["&g a = 1 /\nThe end", [0, 0]])) == "&g a:1"
}

test "a name may have digits and underscores, and a comment may touch its subscript" {
  expect outline("&run_2 n_levels9(1! lowest\n) = 1 /") == "&run_2 n_levels9:1"
}

test "subscripts" {
  var scanner = Scanner(" ( -1 , :, 2: , :+3, 9 : 1 : -2, ::2)")
  expect parse_subscripts(edit scanner).map(placed => placed.subscript) == [
    :index(-1),
    :triplet(Triplet { from: none, to: none }),
    :triplet(Triplet { from: 2, to: none }),
    :triplet(Triplet { from: none, to: 3 }),
    :triplet(Triplet { from: 9, to: 1, stride: -2 }),
    :triplet(Triplet { from: none, to: none, stride: 2 }),
  ]
}

test syntax_error {
  "\n&g a=1"             => "2:1 group g is never closed"
  "&g a=1\n&h /"         => "2:1 group h starts before group g is closed"
  "&g a=1, &\n 2 /"      => "1:9 a namelist's lines go on without an `&`"
  "& g /"                => "1:2 expected a group's name"
  "&g 1 /"               => "1:4 expected a variable's name"
  "&g a 1 /"             => "1:6 expected `=`"
  "&g a()=1 /"           => "1:6 expected a subscript"
  "&g a(1:2:)=1 /"       => "1:10 expected a stride"
  "&g a(n)=1 /"          => "1:6 expected a 64-bit integer in a subscript"
  "&g a(1 2)=1 /"        => "1:8 expected `,` or `)` after a subscript"
  "&g dt=1/3 /"          => "1:9 expected nothing more on the line that ends a group"
  "&g a=1 / &end 2, 3"   => "1:15 expected nothing more on the line that ends a group"
  "&g a=1 /\n b(2) = 2/" => "2:2 this assignment is outside any group"
}
