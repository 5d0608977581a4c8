import ./helpers

fn drawn(record: Str, form: Str, mappings: Str) -> Text {
  svg(helpers.store_of(record, form, mappings))
}

test "flags and lost fields are written in the picture" {
  picture = drawn("tags[];spare", "x;y!", "copy tags -> x")
  expect picture.count(">repeating tags forced into one slot<") == 1
  expect picture.count(">required, but nothing fills it<") == 1
  expect picture.count(">not sent<") == 1
  expect picture.contains(">2 fields flagged, 1 not sent<")
}

test "a folded row lists what's in it" {
  expect drawn("box; w; h", "size; h; w", "copy box -> size").contains(">h, w<")
}

test "a name can't add markup" { expect drawn(`"<b>&"`, "x", "").contains(">&lt;b&gt;&amp;<") }
