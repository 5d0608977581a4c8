import ./helpers

test "only the fields inside a fold lose their rows" {
  store = helpers.store_of("isbn;box; w; h;note", "size; w; h;id!", "copy box -> size")
  expect of(store).record_rows == [0, 1, 4] and of(store).form_rows == [0, 3]
  expect of(store, may_fold: false).form_rows == [0, 1, 2, 3]
}
