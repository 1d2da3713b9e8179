import /tests/helpers { outline, place }

fn syntax_error(text: Str) -> Text {
  outline(text) catch refusal { "{place(refusal.position)} {refusal.message}" }
}

test "groups may be marked in the old ways too" {
  expect outline("&One A=1,2, b%C = 3/ $two x= $END\n$three, y=1 $\n&four /\n&end")
    == "&one a:2 b%c:1 &two x:0 &three y:1 &four"
  expect outline("&g / &END ! done\n&h / $end &ending /\n&end of file") == "&g &h &ending"
}

test "a name may have digits and underscores, and a comment may touch its subscript" {
  expect outline("&run_2 n_levels9(1! lowest\n) = 1 /") == "&run_2 n_levels9:1"
}

test "subscripts" {
  var scanner = Scanner(" ( -1 , :, 2: , :+3, 9 : 1 : -2, ::2)")
  expect parse_subscripts(edit scanner).map(placed => placed.subscript) == [
    :index(-1),
    :triplet(Triplet { from: none, to: none }),
    :triplet(Triplet { from: 2, to: none }),
    :triplet(Triplet { from: none, to: 3 }),
    :triplet(Triplet { from: 9, to: 1, stride: -2 }),
    :triplet(Triplet { from: none, to: none, stride: 2 }),
  ]
}

test syntax_error {
  "\n&g a=1"             => "2:1 group g is never closed"
  "&g a=1\n&h /"         => "2:1 group h starts before group g is closed"
  "&g a=1, &\n 2 /"      => "1:9 a namelist's lines go on without an `&`"
  "& g /"                => "1:2 expected a group's name"
  "&g 1 /"               => "1:4 expected a variable's name"
  "&g a 1 /"             => "1:6 expected `=`"
  "&g a()=1 /"           => "1:6 expected a subscript"
  "&g a(1:2:)=1 /"       => "1:10 expected a stride"
  "&g a(n)=1 /"          => "1:6 expected a 64-bit integer in a subscript"
  "&g a(1 2)=1 /"        => "1:8 expected `,` or `)` after a subscript"
  "&g dt=1/3 /"          => "1:9 expected nothing more on the line that ends a group"
  "&g a=1 / &end 2, 3"   => "1:15 expected nothing more on the line that ends a group"
  "&g a=1 /\n b(2) = 2/" => "2:2 this assignment is outside any group"
}
