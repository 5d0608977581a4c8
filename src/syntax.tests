test field_line {
  "isbn"             => FieldLine { name: "isbn", repeats: false, is_required: false }
  "authors[]!"       => FieldLine { name: "authors", repeats: true, is_required: true }
  "Price (USD) !"    => FieldLine { name: "Price (USD)", repeats: false, is_required: true }
  "e-book 書名[]"    => FieldLine { name: "e-book 書名", repeats: true, is_required: false }
  `"No. of \"pp\""!` => FieldLine { name: `No. of "pp"`, repeats: false, is_required: true }
}

test "a line that isn't plainly one field is refused" {
  line = each("a.b", "a![]", "a[", "!", `" "`, `"a`, `"a\n"`, "Volume #!", "copy a -> b", "$a")
  expect field_line(line) fails Problem { .. }
}

test "a mapping has an operation, a note, sources and targets" {
  expect mapping_line(`join(": ") title.main, $sub->Book Info."No. 1"`) == MappingLine {
    operation: :join,
    note: ": ",
    sources: [:path(["title", "main"], []), :working("sub")],
    targets: [:path(["Book Info", "No. 1"], [])],
  }

  expect mapping_line(`constant("") -> $blank`)
    == MappingLine { operation: :constant, note: "", sources: [], targets: [:working("blank")] }
}

test "any name of a source may carry a pick" {
  expect mapping_line(`join a[2].b."c.d" [ "U\"S" ].e[1..3], f[ 02 .. ] -> x`).sources == [
    :path(
      ["a", "b", "c.d", "e"],
      [
        WrittenPick { depth: 0, choice: :position(2) },
        WrittenPick { depth: 2, choice: :words(`U"S`) },
        WrittenPick { depth: 3, choice: :range(1, 3) },
      ],
    ),
    :path(["f"], [WrittenPick { depth: 0, choice: :range(2, none) }]),
  ]
}

fn complaint(line: Str) -> Text {
  _ = mapping_line(line) catch problem { return problem.message }
  "accepted"
}

test complaint {
  "move a -> b"          => "expected copy, join, merge, split, lookup or constant"
  "copy a > b"           => "expected a comma or ->"
  "copy a -> b -> c"     => "expected a comma or the end of the line"
  "copy a ->"            => "expected a name"
  "join(-) a -> b"       => "expected text in quotes"
  `join("-" a -> b`      => "expected ) after the quotes"
  "copy a, b -> c"       => "expected `copy SOURCE -> FIELD`"
  "copy a -> b, c"       => "expected `copy SOURCE -> FIELD`"
  "copy a -> $b"         => "expected `copy SOURCE -> FIELD`"
  `copy("x") a -> b`     => "expected `copy SOURCE -> FIELD`"
  "join -> c"            => "expected `join SOURCE, ... -> TARGET`"
  "lookup a -> b, c"     => "expected `lookup SOURCE, ... -> TARGET`"
  "merge $a -> $b"       => "accepted"
  "merge a, b -> c"      => "expected `merge SOURCE -> TARGET`"
  "merge a -> b, c"      => "expected `merge SOURCE -> TARGET`"
  "split a, b -> c"      => "expected `split SOURCE -> TARGET, ...`"
  "constant -> c"        => "expected `constant(\"VALUE\") -> TARGET`"
  `constant("x") a -> c` => "expected `constant(\"VALUE\") -> TARGET`"
}

test "only a field that's read can have a pick" {
  expect complaint(each("copy a -> b[1]", "split a -> b, c[2..].d"))
    == "only a source can have a pick"
  expect complaint(each("copy $v[1] -> b", "join a -> $v[1]")) == "`$v` can't have a pick"
  expect complaint("pick a[1] -> b") == "expected copy, join, merge, split, lookup or constant"
}

fn pick_complaint(pick: Str) -> Text { complaint("copy a{pick} -> b") }

test pick_complaint {
  "[0]"                   => "positions count from 1"
  "[0..2]"                => "positions count from 1"
  "[2..0]"                => "positions count from 1"
  "[1..]"                 => "[1..] is the whole list, so leave it out"
  "[2..2]"                => "a range has to end after it starts"
  "[3..2]"                => "a range has to end after it starts"
  `[""]`                  => "a pick's words can't be blank"
  "[\" \u{a0}\"]"         => "a pick's words can't be blank"
  "[1"                    => "expected ] after the pick"
  "[1.5]"                 => "expected ] after the pick"
  "[1, 2]"                => "expected ] after the pick"
  "[1][2]"                => "expected a comma or ->"
  "[9223372036854775807]" => "accepted"
  "[9223372036854775808]" => "position 9223372036854775808 is too large"
}

test "brackets with no pick in them are refused" {
  expect pick_complaint(each("[]", "[ ]", "[..3]", "[-1]", "[USD]")).starts_with("expected a pick")
}
