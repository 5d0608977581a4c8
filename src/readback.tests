// Reads a picture's rows, lines and bands back from its shapes. Nothing here calls the program.
import ./model { Row }
import ./samples { Node }
import ./shapes { Point, Shape, areas, around, band_pieces, of_class }

// The names in one outline, from top to bottom.
pub fn names(picture: [Shape], side: Str) -> List<Shape> {
  of_class(picture, "name")
    .filter(name => name.groups.has(side))
    .sorted_by(name => name.points[0].y)
}

// The name whose row is at this height. A row begins 18 pixels above its name's baseline.
fn row_at(names: [Shape], y: Int) -> Size {
  at = names.find_last_where(name => name.points[0].y - 18 <= y) else panic("no row at {y}")
  expect y < names[at].points[0].y + 26
  at
}

// Reads an outline's rows back. Each mark goes to the row that it's level with.
pub fn shown_rows(picture: [Shape], side: Str) -> List<Row> {
  labels = names(picture, side)
  indents = Set.of(labels.map(name => name.points[0].x)).keys().sorted()
  var rows = labels.map(name => Row {
    name: name.text,
    depth: indents.count(x => x < name.points[0].x),
    guides: 0,
    repeats: false,
    style: name.classes[1],
    contents: none,
    marks: [],
  })

  var parts = rows.map(_ => List<Text>())
  for shape in picture.filter(it => it.groups.has(side)) {
    class = shape.classes[shape.classes.size - 1]
    if shape.classes[0] is "heading" | "panel" | "name" { continue }

    at = row_at(labels, shape.area().middle())
    parts[at].push(shape.classes.join(" "))
    match class[..] {
      "guide" => rows[at].guides += shape.points.size / 2
      "repeats" => rows[at].repeats = true
      "small" => rows[at].contents = shape.text
      "right" => rows[at].marks.push(shape.text)
      "flag" => rows[at].marks.push(shape.kind())
      else => {}
    }
  }

  // The parts of a mark are all in the same row.
  for found in parts {
    for (part, other) in [
      ("flag", "message"),
      ("flag", "tint"),
      ("folded", "small"),
      ("cross", "small lost right"),
    ] {
      expect found.count(it => it == part) == found.count(it => it == other)
    }
  }

  rows
}

// The row or the box whose edge has this point at its middle.
fn place(picture: [Shape], point: Point, is_start: Bool) -> Text {
  for at, box in areas(picture, "box") {
    if point == Point { x: if is_start { box.right } else { box.left }, y: box.middle() } {
      return "{of_class(picture, "keyword")[at].text} {of_class(picture, "note")[at].text}"
    }
  }

  panels = areas(picture, "panel")
  expect point.x == if is_start { panels[0].right } else { panels[1].left }
  side = if is_start { "record" } else { "form" }
  labels = names(picture, side)
  at = row_at(labels, point.y)
  rows = shown_rows(picture, side)
  expect point.y == labels[at].points[0].y + if rows[at].contents is none { -4 } else { 4 }

  var path = List<Text>()
  for row in rows[..=at] {
    path.truncate(row.depth)
    path.push(row.name.trim_suffix(" *"))
  }

  "{side} {path.join(".")}"
}

pub fn shown_links(picture: [Shape]) -> List<Text> {
  var links = List<Text>()
  for at, shape in picture {
    if not shape.groups.has("gap") { continue }

    (first, last) = (shape.points[0], shape.points[shape.points.size - 1])
    if shape.classes == ["wire"] {
      // An arrow's or a funnel's point is what touches the form.
      next = picture[at + 1]
      has_tip = next.classes == ["tip"] and next.tag == "path"
      if has_tip {
        expect (next.area().left, next.area().middle()) == (last.x, last.y)
      }

      end = if has_tip { Point { ..last, x: next.area().right } } else { last }
      links.push("{place(picture, first, true)} > {place(picture, end, false)}: {shape.kind()}")
    } else if shape.classes == ["band"] {
      half = shape.points.size / 2
      (start, end) = (around([first, last]), around(shape.points[half - 1..=half]))
      from = place(picture, Point { x: start.left, y: start.middle() }, true)
      to = place(picture, Point { x: end.right, y: end.middle() }, false)
      caption = picture[at + 1]
      expect band_pieces(shape).any(piece => piece.holds(caption.area()))
      links.push("{from} > {to}: {caption.text}")
    }
  }

  links.sorted()
}

// Follows the wires that end at a point, or at an arrow's length from it, back to where they begin.
pub fn follow(picture: [Shape], record: [Node], x: Int, y: Int) -> List<Text> {
  var found = List<Text>()
  for wire in of_class(picture, "wire") {
    (start, end) = (wire.points[0], wire.points[wire.points.size - 1])
    if end.y != y or not x - 20 <= end.x <= x { continue }

    if start.x == areas(picture, "panel")[0].right {
      row = names(picture, "record").find_where(name => name.points[0].y - 4 == start.y)
      found.push(record[row else panic("no row at {start.y}")].path)
    } else {
      box = areas(picture, "box").first_where(it => it.right == start.x and it.middle() == start.y)
        else panic("a wire starts nowhere")

      behind = follow(picture, record, box.left, start.y)
      if behind.is_empty() { found.push("") } else { found.append(behind) }
    }
  }

  found
}
