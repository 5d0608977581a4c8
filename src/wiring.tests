import ./helpers

fn wired(record: Str, form: Str, mappings: Str) -> Wiring {
  store = helpers.store_of(record, form, mappings)
  of(store, view.of(store))
}

test "a folded group is one band, and any other copy is one wire" {
  wiring = wired("box; w; h;tags[]", "tags[];size; w; h", "copy box -> size;copy tags -> tags")
  expect wiring.columns == [none, none, none]
  expect wiring.wires == [
    Wire { from: :source(0), to: :target(1), load: :band },
    Wire { from: :source(3), to: :target(0), load: :repeating },
  ]
}

test "a box stands before every box that it feeds" {
  mappings = "split a -> $b, $c;lookup $b -> $d;join $c, $d -> $e;copy $e -> x;lookup a -> y"
  expect wired("a", "x;y", mappings).columns == [2, 1, 0, none, 0]

  // Here its nearest reader comes first in the file.
  short_first = "split a -> $b, $c;lookup $b -> y;lookup $c -> $d;lookup $d -> x"
  expect wired("a", "x;y", short_first).columns == [2, 0, 1, 0]
}

test "only the wires that carry a list to a single slot are marked as squeezed" {
  mappings = "join isbn, tags -> $v;split $v -> one, many"
  expect wired("isbn;tags[]", "one;many[]", mappings).wires == [
    Wire { from: :source(0), to: :box(0), load: :single },
    Wire { from: :source(1), to: :box(0), load: :squeezed },
    Wire { from: :box(0), to: :box(1), load: :squeezed },
    Wire { from: :box(1), to: :target(0), load: :squeezed },
    Wire { from: :box(1), to: :target(1), load: :repeating },
  ]
}

fn loads(record: Str, form: Str, mappings: Str) -> List<Load> {
  wired(record, form, mappings).wires.map(wire => wire.load)
}

test "a list goes into a merge, and is a squeeze only if too much of it comes out" {
  expect loads("a[]", "x", "merge a -> x") == [:repeating, :single]
  expect loads("a[]; b[]", "x[]", "merge a.b -> x") == [:repeating, :repeating]
  expect loads("a[]; b[]", "x", "merge a.b -> x") == [:squeezed, :squeezed]
  expect loads("a[]", "x", "lookup a -> $v;merge $v -> x") == [:repeating, :repeating, :single]
}

test "a list goes into a pick, and is a squeeze only if too much of it comes out" {
  expect loads("a[]", "x", "copy a[1] -> x") == [:repeating, :single]
  expect loads("a[]", "x", "copy a[1..2] -> x") == [:squeezed, :squeezed]
  expect loads("a[]; b[]", "x", "copy a[1].b[1] -> x") == [:repeating, :single]
  expect loads("a[]; b[]", "x", "copy a[1].b -> x") == [:squeezed, :squeezed]
}
