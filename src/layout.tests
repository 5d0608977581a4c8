import ./helpers

fn laid_out(record: Str, form: Str, mappings: Str) -> Layout {
  store = helpers.store_of(record, form, mappings)
  of(store, view.of(store))
}

test "rows follow each other, and a folded one is taller" {
  layout = laid_out("isbn;box; w; h;note", "size; w; h", "copy box -> size")
  expect layout.record_rows.map(row => (row.field, row.top)) == [(0, 0), (1, 28), (4, 72)]
  expect layout.height == 100
}

test "a box lines up with the field that it fills, or between those that it splits into" {
  layout = laid_out("a", "w;x;y;z", "split a -> y, z;lookup a -> w;copy a -> x")
  expect layout.boxes.map(box => (box.mapping, box.spot.middle)) == [(1, 14), (0, 84)]
}

test "a wire has a lane in each column that it passes" {
  layout = laid_out("a;b", "x;y", "lookup a -> $v;join $v -> x;copy b -> y")
  expect layout.column_count == 2
  expect layout.routes.map(route => route.lanes.map(lane => lane.column)) == [[], [], [], [1, 0]]
}

test "a wire steps aside for a box that wants its place" {
  layout = laid_out("a;b", "w;x;y;z", "split a -> x, z;copy b -> y")

  // The wire starts below the box, so it passes below.
  expect layout.routes[3].start == 84
  expect layout.routes[3].lanes[0].middle - layout.boxes[0].spot.middle == 19
}

test "the picture grows to hold more boxes than it has rows" {
  expect laid_out("a", "x[]", "lookup a -> x;".repeat(5)).height == 140
}

test "the shorter outline slides toward its partners, but stays beside the longer" {
  expect laid_out("a;b;c;d", "x;y", "copy c -> y").form_rows[0].top == 28
  expect laid_out("a;b;c;d", "x;y", "copy d -> x").form_rows[0].top == 56
  expect laid_out("a;b;c;d", "x;y", "copy a -> y").form_rows[0].top == 0
  expect laid_out("a", "x;y;z", "copy a -> y").record_rows[0].top == 28
}
