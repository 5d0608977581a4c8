fn book() -> Outline {
  var outline = Outline("Book")
  _ = outline.add(none, "isbn", line: 2)
  people = outline.add(none, "people", line: 3, repeats: true)
  name = outline.add(people, "name", line: 4)
  _ = outline.add(name, "first", line: 5)
  _ = outline.add(name, "last", line: 6)
  _ = outline.add(people, "roles", line: 7, repeats: true)
  _ = outline.add(none, "name", line: 8)
  outline
}

test "a group spans the fields inside it" {
  expect book().fields.map(field => field.end) == [1, 6, 5, 4, 5, 6, 7]
  expect book().fields.map(field => field.depth) == [0, 0, 1, 2, 2, 1, 0]
  expect book().leaves(1) == [3, 4, 5]
  expect book().leaves(0) == [0]
}

test "a field repeats with each repeating group around it" {
  expect book().fields.map(field => field.levels) == [0, 1, 1, 1, 1, 2, 0]
}

test "a field's list is the nearest that repeats, of itself and the groups around it" {
  expect book().fields.map(field => field.list) == [none, 1, 1, 1, 1, 5, none]
}

test "a path names one field, even if its name is used elsewhere" {
  expect book().find(["people", "name"]) == 2
  expect book().find(["name"]) == 6
  expect book().find(["people", "name", "last"]) == 4
  expect book().find(["name", "last"]) is none
  expect book().path(4) == "people.name.last"
  expect book().names(4, start: 1) == ["name", "last"]
}
