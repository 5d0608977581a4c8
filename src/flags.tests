import ./helpers

const record = "isbn;tags[];people[]; name; roles[];prices[]"

// Lists the flags of a form, as in "x unfilled, y squeezes tags".
fn raised(form: Str, mappings: Str) -> Text {
  store = helpers.store_of(record, form, mappings)
  var found = List<Text>()
  for target, flags in of(store) {
    path = store.form.path(target)
    if flags.is_unfilled { found.push("{path} unfilled") }
    if flags.squeezed is some(source) { found.push("{path} squeezes {store.record.path(source)}") }
    if flags.is_contested { found.push("{path} contested") }
    if flags.clashing is some(other) { found.push("{path} clashes with {store.form.path(other)}") }
  }

  found.join(", ")
}

test "a required field is flagged unless a source or a constant fills it" {
  expect raised("x!;y", "") == "x unfilled"
  expect raised("x!;y!", `copy isbn -> x;constant("GBP") -> y`) == ""
  expect raised("x!;y!", `constant("a b") -> $c;split $c -> $d, x;lookup $d -> y`) == ""
  expect raised("series; name!; number", "") == "series.name unfilled"
}

test "a required group needs at least one field filled" {
  expect raised("g!; a; b;z", "copy isbn -> z") == "g unfilled"
  expect raised("g!; a; h;  b", "copy isbn -> g.h.b") == ""
  expect raised("g!; a!; b", "copy isbn -> g.b") == "g.a unfilled"
}

test "a repeating field is flagged in a single slot, by any route" {
  expect raised("x", "copy tags -> x") == "x squeezes tags"
  expect raised("x", "copy people.name -> x") == "x squeezes people.name"
  expect raised("x", `join(", ") isbn, tags -> x`) == "x squeezes tags"
  expect raised("x;y[]", "lookup tags -> $a;join isbn, $a -> $b;split $b -> x, y")
    == "x squeezes tags"
}

test "a list fits in a list, but a list of lists doesn't" {
  expect raised("g[]; x", "copy people.name -> g.x") == ""
  expect raised("g[]; x[]", "copy people.roles -> g.x") == ""
  expect raised("g[]; x", "copy people.roles -> g.x") == "g.x squeezes people.roles"
  expect raised("x[]", "copy isbn -> x") == ""
}

test "each level of repeats counts, however many there are" {
  four = "a[]; b[];  c[];   d[]"
  expect of(helpers.store_of(four, four, "copy a -> a"))[3].squeezed is none
  expect of(helpers.store_of(four, "a[]; b;  c[];   d[]", "copy a -> a"))[3].squeezed == 3
}

test "two mappings can share a list, but not a single slot" {
  expect raised("x[]", "copy isbn -> x;copy tags -> x") == ""
  expect raised("x", `copy isbn -> x;constant("0") -> x`) == "x contested"
  expect raised("x", "copy isbn -> x;copy tags -> x") == "x squeezes tags, x contested"
}

test "two slots don't clash if any list of the one goes with any list of the other" {
  form = "g[]; x; y"
  expect raised(form, "join tags, people.name -> g.x;copy prices -> g.y")
    == "g.x clashes with g.y, g.y clashes with g.x"
  expect raised(form, "join tags, people.name -> g.x;join prices, tags -> g.y") == ""
  expect raised(
    "f[]; {form.replace(";", "; ")}",
    "join tags, people.name -> f.g.x;copy people.roles -> f.g.y",
  ) == ""
}

test "only the slots of one entry clash" {
  expect raised("g[]; x;h[]; y", "copy tags -> g.x;copy prices -> h.y") == ""
  expect raised("g[]; x; h[];  y", "copy tags -> g.x;copy prices -> g.h.y") == ""
  expect raised("g[]; x; y[]", "copy tags -> g.x;copy prices -> g.y") == ""
  expect raised("x;y", "copy tags -> x;copy prices -> y") == "x squeezes tags, y squeezes prices"
}

test "a merge takes off one level, if there's one left" {
  expect raised("x", `merge(", ") tags -> x`) == ""
  expect raised("x!", "merge isbn -> x") == ""
  expect raised("x", "merge people.roles -> x") == "x squeezes people.roles"
  expect raised("x;y[]", "merge people.roles -> $a;merge $a -> x;copy $a -> y") == ""
}

test "a merge counts only for the routes that pass through it" {
  expect raised("x", "merge tags -> $a;join $a, tags -> x") == "x squeezes tags"
  expect raised("x", "merge isbn -> $a;join $a, tags -> x") == "x squeezes tags"
  expect raised("x", "join tags, people.roles -> $a;merge $a -> x") == "x squeezes people.roles"
  expect raised("x", "merge people.roles -> $a;merge $a -> $b;join $b, tags -> x")
    == "x squeezes tags"
}

test "a merged field's list is the next one out" {
  form = "g[]; x; y"
  expect raised(form, "merge tags -> g.x;copy prices -> g.y") == ""
  expect raised(form, "merge people.roles -> g.x;copy people.name -> g.y") == ""
  expect raised(form, "merge people.roles -> g.x;copy prices -> g.y")
    == "g.x clashes with g.y, g.y clashes with g.x"
}

test "picking one entry takes off a level, and a range doesn't" {
  expect raised("x!;y!", `copy tags[2] -> x;copy people["lead"].roles[1] -> y`) == ""
  expect raised("x", "copy tags[1..2] -> x") == "x squeezes tags"
  expect raised("x", "copy {each("people[1].roles", "people.roles[1]")} -> x")
    == "x squeezes people.roles"
  expect raised("x", "merge people[1].roles[2..] -> x") == ""
  expect raised("x", "join tags[1], tags -> x") == "x squeezes tags"
  expect raised("x", "copy tags[1] -> x;copy tags[2] -> x") == "x contested"
}

fn clashes(first: Str, second: Str) -> Bool {
  raised("f[]; g[];  x;  y", "{first} -> f.g.x;{second} -> f.g.y").contains("clashes")
}

test "a field's list is the innermost that its picks leave" {
  expect not clashes("copy tags[1]", "copy prices")
  expect not clashes("copy people.roles[1]", "copy people.roles[2]")
  expect not clashes("merge people[1].roles", "copy prices")
  expect clashes("copy people.roles[1]", "copy prices")
  expect clashes("copy people[1].roles", "copy prices")
}

test "lists are separate if they're picked differently at a name that they share" {
  expect clashes("copy tags[2..]", "copy {each("tags", "tags[3..]", "tags[2..9]")}")
  expect clashes("copy people[1].roles", "copy {each("people.name", "people[2].roles")}")
  expect clashes("merge people[2..].roles", "copy people.name")
  expect not clashes("copy people[2..].name", "copy people[2..].roles")
  expect not clashes("copy people.roles[2..]", "copy people.name")
  expect not clashes("merge people.roles[2..]", "copy people.roles")
}
