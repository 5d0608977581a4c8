import ./helpers
import ./view

// Lists the folds, as in "box = size".
fn folded(record: Str, form: Str, mappings: Str) -> Text {
  store = helpers.store_of(record, form, mappings)
  view.of(store).folds
    .map(fold => "{store.record.path(fold.source)} = {store.form.path(fold.target)}")
    .join(", ")
}

test "a group that's copied one to one folds if it keeps its paths or its order" {
  expect folded("box; w; h", "size; w!; h!", "copy box -> size") == "box = size"
  expect folded("box; w; h", "size; h; w", "copy box -> size") == "box = size"
  renamed = "copy box.w -> size.x;copy box.h -> size.y"
  expect folded("box; w; h", "size; x; y", renamed) == "box = size"
  expect folded("box; w; h", "size; y; x", renamed) == ""
  expect folded("box[]; w; h", "size[]; w; h", "copy box -> size") == "box = size"
}

test "case is ignored beyond ASCII, in both ways" {
  (record, form) = ("box; Größe; é", "size; É; GRÖSSE")
  expect folded(record, form, "copy box.Größe -> size.GRÖSSE;copy box.é -> size.É") == "box = size"
  expect folded(record, form, "copy box.Größe -> size.É;copy box.é -> size.GRÖSSE") == ""
}

test "a namesake counts at any depth of the store's group, unless it's a group itself" {
  expect folded("box; w; h", "size; x; g;  w", "copy box.w -> size.x;copy box.h -> size.g.w") == ""
  expect folded("box; w; h", "size; x; w;  y", "copy box.w -> size.x;copy box.h -> size.w.y")
    == "box = size"
  expect folded("box; w; h", "size; x; y;w", "copy box.w -> size.x;copy box.h -> size.y")
    == "box = size"
}

test "a path is compared name by name, and in full" {
  expect folded("g; a;  w; b;  w", "g; a;  w; b;  w", "copy g.a.w -> g.b.w;copy g.b.w -> g.a.w")
    == "g.b = g.a, g.a = g.b"
  expect folded(`g; "a.b"; c`, "g; c; a;  b", `copy g."a.b" -> g.a.b;copy g.c -> g.c`) == ""
}

test "inner groups' names count for nothing if the order is kept, and nor does a name's case" {
  swapped = "copy g.a.w -> g.b.w;copy g.b.w -> g.a.w"
  expect folded("g; a;  w; b;  w", "g; b;  w; a;  w", swapped) == "g = g"
  expect folded("g; id; ID", "g; id; ID", "copy g.id -> g.ID;copy g.ID -> g.id") == "g = g"
}

test "of several groups with the same fields, those that give the same paths fold" {
  expect folded("a; b;  c;  d", "x; d; c", "copy a.b -> x") == "a.b = x"
  expect folded("a; b;  c;  d", "x; b;  d;  c", "copy a -> x") == "a = x"
  expect folded("a; c; d", "x; y;  d;  c", "copy a -> x.y") == "a = x.y"
  expect folded("a; b;  c;  d", "x; y;  d;  c", "copy a.b -> x.y") == "a.b = x.y"
}

test "a group stays open if any field isn't copied one to one" {
  mappings = each(
    "",
    "lookup box.h -> size.h",
    "join box.h -> $v;copy $v -> size.h",
    "copy box.w -> size.h",
    "copy box.h -> other",
    "copy depth -> size.h",
    "copy box.h -> size.h;copy box.h -> other",
    "copy box.h -> size.h;copy depth -> size.h",
  )
  expect folded("box; w; h;depth", "size[]; w; h;other", "copy box.w -> size.w;{mappings}") == ""
}

test "a field that's left over on either side keeps a group open" {
  expect folded("box; w; h", "size; w", "copy box.w -> size.w") == ""
  expect folded("box; w", "size; w; h", "copy box -> size") == ""
}

test "a flag keeps its group open, but not a group beside it" {
  expect folded("box[]; w; h", "size; w; h", "copy box -> size") == ""
  expect folded("a; b[]; c;  d", "a; b; c;  d", "copy a -> a") == "a.c = a.c"
}

test "the outermost groups fold" {
  expect folded("a; b;  c;  d", "x; y;  c;  d", "copy a.b -> x.y") == "a = x"
}

test "a copy with a pick never folds" {
  expect folded("g[]; w; h", "g[]; w; h", "copy g{each("[1]", "[2..]", `["a"]`)} -> g") == ""
  expect folded("g; w; h[]", "g; w; h[]", "copy g.w -> g.w;copy g.h[1..9] -> g.h") == ""
  expect folded("g; w; h[]", "g; w; h[];x", "copy g -> g;copy g.h[1] -> x") == ""
}
