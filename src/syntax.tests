test field_line {
  "isbn"             => FieldLine { name: "isbn", repeats: false, is_required: false }
  "authors[]!"       => FieldLine { name: "authors", repeats: true, is_required: true }
  "Price (USD) !"    => FieldLine { name: "Price (USD)", repeats: false, is_required: true }
  "e-book 書名[]"    => FieldLine { name: "e-book 書名", repeats: true, is_required: false }
  `"No. of \"pp\""!` => FieldLine { name: `No. of "pp"`, repeats: false, is_required: true }
}

test "a line that isn't plainly one field is refused" {
  line = each("a.b", "a![]", "a[", "!", `" "`, `"a`, `"a\n"`, "Volume #!", "copy a -> b", "$a")
  expect field_line(line) fails Problem { .. }
}
