import ./helpers

// Lists the rows that are left, as in "box, box.w | x".
fn left(record: Str, form: Str, mappings: Str) -> Text {
  store = helpers.store_of(record, form, mappings)
  view = used_only(store, view.of(store))
  sources = view.record_rows.map(id => store.record.path(id))
  targets = view.form_rows.map(id => store.form.path(id))
  "{sources.join(", ")} | {targets.join(", ")}"
}

test "a used field keeps the groups around it, but not those just above or below" {
  fields = "a; b;c; d;  e;  f; g;h; i"
  expect left(fields, fields, "lookup c.d.f -> c.g") == "c, c.d, c.d.f | c, c.g"
}

test "a band keeps the rows at its ends, and the groups around those" {
  expect left("a; box;  w; b", "x;y; size;  w; z", "copy a.box -> y.size") == "a, a.box | y, y.size"
}

test "a field that's partly sent, or that a constant fills, is used" {
  expect left("a[];b", "x;y;z", `copy a[2] -> x;constant("") -> z`) == "a | x, z"
}

test "a required field that nothing fills keeps its row, and so do the groups around it" {
  expect left("a", "x!;y;g; h;  i!;  j", "") == " | x, g, g.h, g.h.i"
}

test "a required group that nothing fills keeps its row, without its optional fields" {
  expect left("a", "g!; x; y;h!; x; y!", "") == " | g, h, h.y"
}
