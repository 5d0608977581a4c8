fn paths(outline: Outline) -> List<Text> {
  List.filled_by(outline.fields.size, id => outline.path(id))
}

// Returns what the user is told about `text`.
fn complaint(text: Str) -> Text {
  _ = crosswalks(text) catch mistake { return "{mistake.line}: {mistake.message}" }
  "accepted"
}

test "outlines keep their order and their nesting" {
  stores = crosswalks("""
    # Comments and blank lines are skipped.
    record Heron Press
      title
          sub
          main

      people[]
        name
          # So are indented ones.
          last
      isbn
    store Zed
      Book Title!
    store Abe
      Tags[]
    """)

  expect stores.map(store => copy store.form.title) == ["Zed", "Abe"]
  expect stores[1].record.title == "Heron Press"
  expect paths(stores[1].record)
    == ["title", "title.sub", "title.main", "people", "people.name", "people.name.last", "isbn"]
  expect stores[0].form.fields[0].is_required and stores[1].form.fields[0].repeats
}

test "a file from Windows, indented with tabs, reads the same" {
  stores = crosswalks("\u{feff}record R\r\n\ta\r\n\t\tb\r\nstore S\r\n\tc\r\n")
  expect paths(stores[0].record) == ["a", "a.b"]
}

test complaint {
  ""                           => "1: there's no record"
  " a"                         => "1: expected `record NAME` at the margin"
  "store S\n a"                => "1: the record has to come first"
  "record\n a"                 => "1: the record needs a name"
  "record R\nstore S\n a"      => "1: the record has no fields"
  "record R\n a"               => "1: no store follows the record"
  "record R\n a\nstore S"      => "3: the store has no fields"
  "record R\n a\nrecord Q\n a" => "3: there can be only one record"
  "record R\na"                => "2: expected `record NAME`, `store NAME` or an indented line"
  "record R\n a!"              => "2: only a store's field can be required"
  "record R\n a\n\n a[]"       => "4: `a` is already on line 2"
  "record R\n a\n   b\n  c"    => "4: the indent doesn't line up with a field above"
  "record R\n a\n\t\tb"        => "3: the indent doesn't line up with a field above"
  "record R\n a\u{1b}b"        => "2: there's a control character in this line"
}
