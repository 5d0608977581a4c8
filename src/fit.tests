// Tests that everything in a picture can be seen: nothing is cut off or covered.
import ./arial
import ./findings
import ./helpers
import ./lettering
import ./samples { lists_sample, sample }
import ./shapes { Area, Shape, areas, band_pieces, of_class, read_shapes, wire_pieces }

test "no character that Arial has is wider than its estimate" {
  is_bold = each(false, true)
  too_wide = arial.characters().filter(c => {
    arial.width("{c}", 100, is_bold) > lettering.width("{c}", 100, is_bold)
  })

  expect too_wide == []
  expect arial.characters().count(c => c is ' '..='~') == 95
}

test "no emoji is wider than its estimate" {
  // Some are drawn as emoji only before U+FE0F.
  emoji = helpers.runs_of("Emoji_Presentation").flat_map(run => run.map(c => "{c}"))
    + helpers.runs_of("Emoji").flat_map(run => run.map(c => "{c}\u{fe0f}"))
  expect emoji.filter(text => lettering.width(text, 100) < arial.emoji_width) == []
}

const style_sheet: [u8] = embed "style.html"

// The value that the style sheet gives a shape with these classes.
fn style(classes: [Text], property: Str) -> Text? {
  var value: Text? = none
  for rule in style_sheet.utf8_lossy().lines() {
    (selectors, some(body)) = rule.cut_text(" \{") else continue
    (_, some(rest)) = body.cut_text(" {property}: ") else continue
    if selectors.split_text(", ").any(it => classes.has(it.trim_prefix("."))) {
      value = rest.cut(';').0
    }
  }

  value
}

// The room that a shape takes up. For a text, that's from the top of an "h" to the tail of a "g".
fn extent(shape: Shape) -> Area {
  if shape.tag != "text" { return shape.area() }

  size = (style(shape.classes, "font-size") else "13px").trim_suffix("px").to_int()
    else panic("not in px")
  width = arial.width(shape.text, size, is_bold: style(shape.classes, "font-weight") == "bold")
  anchor = shape.points[0]
  left = match (style(shape.classes, "text-anchor") else "start")[..] {
    "end" => anchor.x - width
    "middle" => anchor.x - width / 2
    else => anchor.x
  }

  Area { left, right: left + width, top: anchor.y - size * 3 / 4, bottom: anchor.y + size / 5 }
}

fn check_apart(items: [Area], obstacles: [Area]) {
  for at, item in items {
    expect (copy items[..at] + obstacles).filter(other => item.overlaps(other)) == []
  }
}

fn check_fit(file: Str, is_folding: Bool = true, is_hiding: Bool = false) {
  all = read_shapes(helpers.svg_of(file, is_folding, is_hiding))
  page = all[0].area()
  expect all.filter(shape => not page.holds(extent(shape))) == []

  // No box covers another box, a wire, a band or an outline, and nor does a flag.
  lines = of_class(all, "wire").flat_map(wire => wire_pieces(wire))
    + of_class(all, "band").flat_map(band => band_pieces(band))
  check_apart(areas(all, "box"), lines + areas(all, "panel"))
  check_apart(areas(all, "flag"), lines + areas(all, "panel") + areas(all, "box"))

  // Words don't run into each other or a mark, and each stays inside its frame.
  words = all.filter(shape => shape.tag == "text").map(shape => extent(shape))
  check_apart(words, areas(all, "repeats") + areas(all, "cross"))
  for (class, frame) in [
    ("name", "panel"),
    ("small", "panel"),
    ("repeats", "panel"),
    ("message", "flag"),
    ("keyword", "box"),
    ("note", "box"),
  ] {
    for shape in of_class(all, class) {
      expect areas(all, frame).any(area => area.holds(extent(shape)))
    }
  }

  // The key is below all the rest.
  key_top =
    all.filter(it => it.groups.has("key")).map(it => extent(it).top).min() else panic("no key")
  expect all.filter(
    it => it.groups.size > 1 and not it.groups.has("key") and extent(it).bottom > key_top
  ) == []
}

test "nothing is cut off or covered" (seed: Int, is_folding: Bool) {
  check_fit(sample(seed).text(), is_folding)
}

test "nothing is cut off or covered in the files that cover every kind of fold" {
  for seed in 0..300 { check_fit(sample(seed).text()) }
}

test "nothing is cut off or covered where lists are cut down" (seed: Int) {
  check_fit(lists_sample(seed).text())
}

test "nothing is cut off or covered when rows are hidden" (seed: Int, is_folding: Bool) {
  check_fit(lists_sample(seed).text(), is_folding, is_hiding: true)
}

test "nothing is cut off or covered when an outline has no rows left" {
  check_fit(helpers.file_of("a", each("x", "x!"), each("", `constant("1") -> x`)), is_hiding: true)
}

test "a band leaves room for a box that wants its place" {
  check_fit(helpers.file_of("a;g; b", "x;g; b;y", "split a -> x, y;copy g -> g"))
}

test "long, wide names fit, in every place that a name is drawn" {
  name = each("W", "O", "%", "m", "i").repeat(each(30, 200))
  mappings = "copy {name} -> {name};lookup(\"{name}\") {name} -> {name};copy g{name} -> g{name}"
  fields = "g{name}[]; a{name}; b"
  file = helpers.file_of(
    "{name}[];{fields};h; i;  {name}[]",
    "{name}!;{fields};h; i;  {name}[]!",
    mappings,
  )
  check_fit(file, is_folding: each(true, false))
  check_fit("record {name}\n a\nstore x{name}\n x!")
}

test "a long name stays clear of its partly sent mark, and a long pick fits its box" {
  name = each("W", "O", "%", "m", "i").repeat(each(30, 200))
  check_fit(helpers.file_of("{name}[]", "x", "copy {name}[\"{name}\"] -> x"))
}

test "a name with a ligature, an emoji or tabs stays clear of its mark, and inside its flag" {
  name = each("Œ", "📚", "w\tw").repeat(12)
  check_fit(helpers.file_of("{name}[]", "x", "copy {name} -> x"))
}

test "a deep outline is as wide as its indents need" {
  nest = List.filled_by(20, depth => " ".repeat(depth) + "g[]").join(";")
  check_fit(helpers.file_of(nest, nest + "!", ""))
}

test "each kind of flag is filled with a color of its own, which its words don't have" {
  expect style(["flag"], "fill") == "currentColor"
  colors = findings.Kind.all.filter_map(kind => style([kind.name], "color"))
  expect Set.of(colors + [style(["message"], "fill") else panic("a message has a color")]).size == 5
}

test "a list's wire is thicker than one value's, whether or not it's squeezed" {
  thin = style(["single"], "stroke-width")?.to_float() else panic("no width")
  thick =
    style([each("repeating", "squeezed .wire")], "stroke-width")?.to_float() else panic("no width")
  expect thick >= 2.0 * thin
}
