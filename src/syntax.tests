test field_line {
  "isbn"             => FieldLine { name: "isbn", repeats: false, is_required: false }
  "authors[]!"       => FieldLine { name: "authors", repeats: true, is_required: true }
  "Price (USD) !"    => FieldLine { name: "Price (USD)", repeats: false, is_required: true }
  "e-book 書名[]"    => FieldLine { name: "e-book 書名", repeats: true, is_required: false }
  `"No. of \"pp\""!` => FieldLine { name: `No. of "pp"`, repeats: false, is_required: true }
}

test "a line that isn't plainly one field is refused" {
  line = each("a.b", "a![]", "a[", "!", `" "`, `"a`, `"a\n"`, "Volume #!", "copy a -> b", "$a")
  expect field_line(line) fails Problem { .. }
}

test "a mapping has an operation, a note, sources and targets" {
  expect mapping_line(`join(": ") title.main, $sub->Book Info."No. 1"`) == MappingLine {
    operation: :join,
    note: ": ",
    sources: [:path(["title", "main"]), :working("sub")],
    targets: [:path(["Book Info", "No. 1"])],
  }

  expect mapping_line(`constant("") -> $blank`)
    == MappingLine { operation: :constant, note: "", sources: [], targets: [:working("blank")] }
}

fn complaint(line: Str) -> Text {
  _ = mapping_line(line) catch problem { return problem.message }
  "accepted"
}

test complaint {
  "move a -> b"          => "expected copy, join, merge, split, lookup or constant"
  "copy a > b"           => "expected a comma or ->"
  "copy a -> b -> c"     => "expected a comma or the end of the line"
  "copy a ->"            => "expected a name"
  "join(-) a -> b"       => "expected text in quotes"
  `join("-" a -> b`      => "expected ) after the quotes"
  "copy a, b -> c"       => "expected `copy SOURCE -> FIELD`"
  "copy a -> b, c"       => "expected `copy SOURCE -> FIELD`"
  "copy a -> $b"         => "expected `copy SOURCE -> FIELD`"
  `copy("x") a -> b`     => "expected `copy SOURCE -> FIELD`"
  "join -> c"            => "expected `join SOURCE, ... -> TARGET`"
  "lookup a -> b, c"     => "expected `lookup SOURCE, ... -> TARGET`"
  "merge $a -> $b"       => "accepted"
  "merge a, b -> c"      => "expected `merge SOURCE -> TARGET`"
  "merge a -> b, c"      => "expected `merge SOURCE -> TARGET`"
  "split a, b -> c"      => "expected `split SOURCE -> TARGET, ...`"
  "constant -> c"        => "expected `constant(\"VALUE\") -> TARGET`"
  `constant("x") a -> c` => "expected `constant(\"VALUE\") -> TARGET`"
}
