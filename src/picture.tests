import unicode
import ./helpers
import ./parse
import ./shapes { areas, of_class, read_shapes }

fn svg_of(store: Crosswalk, may_fold: Bool = true) -> Text { svg(store, view.of(store, may_fold)) }

fn drawn(record: Str, form: Str, mappings: Str) -> Text {
  svg_of(helpers.store_of(record, form, mappings))
}

test "flags and lost fields are written in the picture" {
  picture = drawn("tags[];spare", "x;y!", "copy tags -> x")
  expect picture.count(">repeating tags forced into one slot<") == 1
  expect picture.count(">required, but nothing fills it<") == 1
  expect picture.count(">not sent<") == 1
  expect picture.contains(">2 fields flagged, 1 not sent<")
}

test "a folded row lists what's in it" {
  expect drawn("box; w; h", "size; h; w", "copy box -> size").contains(">h, w<")
}

test "a name can't add markup" { expect drawn(`"<b>&"`, "x", "").contains(">&lt;b&gt;&amp;<") }

test "each operation but a copy gets a box, with its note" {
  picture = drawn("a;b", "x;y;z", `copy a -> x;join(", ") a, b -> y;lookup("codes") b -> z`)
  expect picture.count(`class="box"`) == 2
  expect picture.contains(">“, ”<") and picture.contains(">codes<")
}

test "a long note is cut short in its box, and is whole in its tooltip" {
  picture = drawn("a", "x", "constant(\"{"z".repeat(40)}\") -> x")
  expect picture.contains(">“{"z".repeat(23)}…”<")
  expect picture.contains("<title>constant “{"z".repeat(40)}”\nto x</title>")
}

test "a band stands for its copies, unless folding is off" {
  store = helpers.store_of("box; w; h", "size; w; h", "copy box -> size")
  expect svg_of(store).contains(">2 fields, one to one<") and svg_of(store).count("<circle") == 0
  expect not svg_of(store, may_fold: false).contains("one to one")
  expect svg_of(store, may_fold: false).count("<circle") == 2
}

test "a box's tooltip lists its inputs in the order that they're joined" {
  picture = drawn("a;b", "x", `constant("1") -> $c;join b, $c, a -> x`)
  expect picture.contains("<title>join\nfrom b\nfrom $c\nfrom a\nto x</title>")
}

test "a split's tooltip lists its outputs in their order, not the form's" {
  expect drawn("a", "x;y;z", "split a -> z, x, y").contains("from a\nto z\nto x\nto y</title>")
}

test "the title goes from the record to the store, and each heading is just above its outline" {
  all = read_shapes(drawn("a;b;c;d", "x", "copy d -> x"))
  expect of_class(all, "title").map(title => copy title.text) == ["R → S"]
  for at, heading in areas(all, "heading") {
    panel = areas(all, "panel")[at]
    expect (heading.left, heading.bottom) == (panel.left, panel.top - 10)
  }
}

test "an outline with no rows is its title over an empty panel, in the room of one row" {
  store = helpers.store_of("a", "x", "")
  whole = view.of(store)
  full = read_shapes(svg(store, whole))
  empty = read_shapes(svg(store, View { ..whole, record_rows: [], form_rows: [] }))
  expect of_class(empty, "name") == []
  expect of_class(empty, "heading") == of_class(full, "heading")
  expect areas(empty, "panel") == areas(full, "panel")
  expect areas(empty, "page") == areas(full, "page")
}

test "a squeezed wire is drawn over the others" {
  all = read_shapes(drawn("a[];b[];c", "z;y[];x", "copy a -> x;copy b -> y;copy c -> z"))
  expect of_class(all, "wire").map(wire => wire.kind()) == ["single", "repeating", "squeezed"]
}

test "the key gives each kind of wire its meaning" {
  key = read_shapes(drawn("a", "x", "")).filter(shape => shape.groups.has("key"))
  expect key.filter(it => it.classes == ["wire"]).map(wire => wire.kind())
    == ["single", "repeating", "squeezed"]
  expect key.filter(it => it.classes == ["small"]).map(label => copy label.text)
    == ["one value", "a list of values", "a list squeezed", "a folded group", "repeats", "required"]
}

fn is_right_to_left(c: Char) -> Bool { unicode.script(c) is :hebrew | :arabic }

fn has_direction(c: Char) -> Bool { unicode.is_letter(c) or c == '\u{200e}' }

// Whether a viewer swaps what's on either side of the arrow. By Unicode's rules, it does if the
// arrow comes after right-to-left words, and before more of them or a number.
fn is_swapped(line: Str) -> Bool {
  (before, some(after)) = line.cut_text("→") else panic("no arrow in {line}")
  last = before.char_list().last_where(c => has_direction(c)) else return false
  next = after.char_list().first_where(c => has_direction(c) or c.is_digit()) else return false
  is_right_to_left(last) and (is_right_to_left(next) or next.is_digit())
}

fn title_of(record: Str, store: Str) -> Text {
  picture = svg_of(parse.crosswalks("record {record}\n a\nstore {store}\n x")[0])
  of_class(read_shapes(picture), "title")[0].text
}

test "the title's arrow points at the store when both names are in Hebrew" {
  expect not is_swapped(title_of("אנפה", "ספרים"))
}

test "the title's arrow points at the store, however each name begins and ends" {
  names = ["Heron", "אנפה", "مكتبة", "書店", "24", "24 ספרים", "אנפה 2", "אנפה Ltd", "(مكتبة)"]
  (record, store) = (names[each(0..9)], names[each(0..9)])
  title = title_of(record, store)
  expect not is_swapped(title)
  expect title.replace("\u{200e}", "") == "{record} → {store}"
}

test "a merge has a box of its own, whose color only such a picture carries" {
  picture = drawn("a[]", "x", `merge(", ") a -> x`)
  expect picture.contains(">merge<") and picture.contains(">“, ”<") and picture.contains(".merge ")
  expect not drawn("a[]", "x", "join a -> x").contains("merge")
}

test "a pick's box shows each pick in full, and the next box's tooltip tells them apart" {
  picture = drawn(
    "editions[]; prices[]",
    "x[]",
    `join editions[2..].prices["in dollars"], editions.prices[1..3] -> x`,
  )
  picks = [`editions[2..], prices["in dollars"]`, "prices[1..3]"]
  expect of_class(read_shapes(picture), "note").map(it => copy it.text) == ["", picks[0], picks[1]]
  expect picture.replace("&quot;", "\"").contains(
    "<title>join\nfrom editions.prices, picking {picks[0]}\nfrom editions.prices, picking {picks[1]}\n"
  )
}
