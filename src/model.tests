// Compares the whole program with a slow model, on made-up files. The model works on the paths that
// the file was written from, and calls nothing of the program's.
import ./parse
import ./picture
import ./samples { Node, Sample, Step, is_below, is_group, last_name, leaves, sample }

fn drawn(made: Sample, is_folding: Bool = true) -> Text {
  picture.svg(parse.crosswalks(made.text())[0], is_folding)
}

// The model.

// The same file, with a copy for each field in place of a copy of a group.
fn spelled_out(made: Sample) -> Sample {
  lines = made.lines.flat_map(step => {
    if step.from is [group] and is_group(made.record, group) {
      leaves(made.record, group)
        .map(path => Step { keyword: "copy", from: [path], to: [step.to[0] + path[group.size..]] })
    } else {
      [step]
    }
  })

  Sample { ..made, lines }
}

fn lists_around(nodes: [Node], path: Str) -> Int {
  nodes.count(node => node.repeats and (node.path == path or is_below(path, node.path)))
}

// The record's fields behind a store's field or a working value, with "" for a constant.
fn origins(made: Sample, name: Text) -> List<Text> {
  var found = List<Text>()
  for step in made.lines.filter(it => it.to.has(name)) {
    if step.keyword == "constant" { found.push("") }
    for from in step.from {
      if from.starts_with("$") { found.append(origins(made, from)) } else { found.push(from) }
    }
  }

  found
}

fn flags_of(made: Sample, node: Node) -> List<Text> {
  var kinds = List<Text>()
  room = lists_around(made.form, node.path)
  own: List<Text> = [node.path]
  is_empty = (own + leaves(made.form, node.path)).all(path => origins(made, path).is_empty())
  if node.is_required and is_empty { kinds.push("unfilled") }
  if origins(made, node.path).any(path => lists_around(made.record, path) > room) {
    kinds.push("squeezed")
  }

  if room == 0 and made.lines.count(step => step.to.has(node.path)) > 1 { kinds.push("contested") }
  kinds
}

fn may_fold(made: Sample, source: Str, target: Str) -> Bool {
  (from, to) = (leaves(made.record, source), leaves(made.form, target))
  touching =
    made.lines.filter(step => step.from.any(it => from.has(it)) or step.to.any(it => to.has(it)))
  not from.is_empty()
    and touching.all(step => step.keyword == "copy")
    and touching.flat_map(step => copy step.from).sorted() == from.sorted()
    and touching.flat_map(step => copy step.to).sorted() == to.sorted()
    and made.form.all(node => not is_below(node.path, target) or flags_of(made, node).is_empty())
}

// The paths of each two groups that fold into a band. Only the outermost do.
fn folds(made: Sample) -> List<(Text, Text)> {
  var pairs = List<(Text, Text)>()
  for from in made.record {
    for to in made.form {
      is_nested = pairs.any(pair => is_below(from.path, pair.0) or is_below(to.path, pair.1))
      if not is_nested and may_fold(made, from.path, to.path) { pairs.push((from.path, to.path)) }
    }
  }

  pairs
}

// What each outline should show from top to bottom: every name, and the marks that go with it.
fn expected_rows(made: Sample) -> List<Text> {
  sources = folds(made).map(pair => copy pair.0)
  targets = folds(made).map(pair => copy pair.1)
  var rows = List<Text>()
  for node in made.record {
    if sources.any(group => is_below(node.path, group)) { continue }
    if sources.has(node.path) { rows.push("folded") }
    rows.push(last_name(node.path))
    is_read = made.lines.any(step => step.from.has(node.path))
    if leaves(made.record, "").has(node.path) and not is_read { rows.push("not sent") }
  }

  for node in made.form {
    if targets.any(group => is_below(node.path, group)) { continue }
    rows.append(flags_of(made, node))
    if targets.has(node.path) { rows.push("folded") }
    rows.push(last_name(node.path))
  }

  rows
}

// The same list, read back from the SVG.
fn shown_rows(svg: Str) -> List<Text> {
  var rows = List<Text>()
  (outlines, _) = svg.replace("'", "\"").cut_text(`<g class="gap">`)
  for tag in outlines.split('<') {
    (attributes, some(text)) = tag.cut('>') else continue
    if attributes.contains(`class="name `) or text == "not sent" { rows.push(text) }
    for mark in ["folded", "unfilled", "squeezed", "contested"] {
      if attributes.contains("class=\"{mark}\"") { rows.push(mark) }
    }
  }

  rows
}

test "the picture has the model's rows, folds, flags and losses" (seed: Int) {
  made = sample(seed)
  expect shown_rows(drawn(made)) == expected_rows(spelled_out(made))
}

test "the made-up files cover every mark, and the picture agrees on each" {
  var seen = Map<Text, Int>()
  for seed in 0..300 {
    made = sample(seed)
    rows = expected_rows(spelled_out(made))
    expect shown_rows(drawn(made)) == rows
    for row in rows { seen.increment(row) }
  }

  for mark in ["folded", "unfilled", "squeezed", "contested", "not sent"] {
    expect seen.get(mark) is some(count) and count >= 40
  }
}

// What's below a group, in order, as in [".a", ".a.q"].
fn shape(nodes: [Node], group: Str) -> List<Text> {
  nodes.filter(node => is_below(node.path, group)).map(node => copy node.path[group.size..])
}

test "the made-up files cover group copies, reshaped folds and deep lists" {
  var seen = Map<Text, Int>()
  for seed in 0..300 {
    made = sample(seed)
    pairs = folds(spelled_out(made))
    if pairs.size > 1 { seen.increment("several folds") }
    if made.record.any(node => lists_around(made.record, node.path) > 2) { seen.increment("deep") }
    for (source, target) in pairs {
      (from, to) = (shape(made.record, source), shape(made.form, target))
      if made.lines.any(step => step.from == [source]) { seen.increment("group copy") }
      if from != to and from.sorted() == to.sorted() { seen.increment("reordered") }
      if not from.any(path => to.has(path)) { seen.increment("renamed") }
      if from.size != to.size { seen.increment("nested differently") }
    }
  }

  for kind in [
    "several folds", "deep", "group copy", "reordered", "renamed", "nested differently",
  ] {
    expect seen.get(kind) is some(count) and count >= 5
  }
}

// The shapes in the gap, read back from the SVG.

data Area { left: Int, right: Int, top: Int, bottom: Int }

// A wire or a band. Each piece is the smallest rectangle around one of its lines or curves.
data Stroke { start: (Int, Int), end: (Int, Int), pieces: List<Area> }

fn Area.overlaps(self, other: Area) -> Bool {
  @left < other.right and other.left < @right and @top < other.bottom and other.top < @bottom
}

fn tags(svg: Str, class: Str) -> List<Text> {
  (shapes, _) = svg.replace("'", "\"").cut_text(`<g class="key">`)
  shapes.split('<')
    .filter_map(tag => if tag.contains(" class=\"{class}") { copy tag } else { none })
}

fn attribute(tag: Str, name: Str) -> Str {
  (_, some(rest)) = tag.cut_text(" {name}=\"") else panic("no {name} in {tag}")
  rest.cut('"').0
}

fn number(text: Str) -> Int { text.to_int() else panic("{text} isn't a number") }

fn areas(svg: Str, class: Str) -> List<Area> {
  tags(svg, class).map(tag => {
    (left, top) = (number(attribute(tag, "x")), number(attribute(tag, "y")))
    (width, height) = (number(attribute(tag, "width")), number(attribute(tag, "height")))
    Area { left, right: left + width, top, bottom: top + height }
  })
}

const path_commands = ascii_set("MHCLz")

fn stroke(tag: Str) -> Stroke {
  var points = List<(Int, Int)>(), pieces = List<Area>()
  for command in attribute(tag, "d").split_in(path_commands) {
    numbers = command.words().map(word => number(word))
    if numbers.is_empty() { continue }

    (x, y) = match numbers {
      [across] => (across, points[points.size - 1].1)
      else => (numbers[numbers.size - 2], numbers[numbers.size - 1])
    }

    if points.last() is some((from_x, from_y)) {
      // A wire is at most 4 pixels thick.
      (top, bottom) = (min(y, from_y) - 2, max(y, from_y) + 2)
      pieces.push(Area { left: min(x, from_x), right: max(x, from_x), top, bottom })
    }

    points.push((x, y))
  }

  Stroke { start: points[0], end: points[points.size - 1], pieces }
}

test "no box covers another box, a wire, a band or an outline" (seed: Int, is_folding: Bool) {
  svg = drawn(sample(seed), is_folding)
  boxes = areas(svg, "box")
  lines = (tags(svg, "wire") + tags(svg, "band\"")).flat_map(tag => stroke(tag).pieces)
  for at, box in boxes {
    expect not (copy boxes[..at] + lines + areas(svg, "panel")).any(other => box.overlaps(other))
  }
}

data Shapes { panels: List<Area>, boxes: List<Area>, wires: List<Stroke>, row_middles: List<Int> }

// Follows the wires that end at a point, or at an arrow's length from it, back to where they begin.
fn Shapes.follow(self, record: [Node], x: Int, y: Int) -> List<Text> {
  var found = List<Text>()
  for wire in @wires.filter(it => it.end.1 == y and x - 20 <= it.end.0 <= x) {
    (from_x, from_y) = wire.start
    if from_x == @panels[0].right {
      found.push(record[@row_middles.find(from_y) else panic("no row at {from_y}")].path)
    } else {
      box = @boxes.first_where(it => it.right == from_x and it.top + it.bottom == 2 * from_y) else {
        panic("a wire starts nowhere")
      }

      behind = @follow(record, box.left, from_y)
      if behind.is_empty() { found.push("") } else { found.append(behind) }
    }
  }

  found
}

test "the wires lead from each store field back to just the fields that feed it" (seed: Int) {
  made = sample(seed)
  svg = drawn(made, is_folding: false)
  shapes = Shapes {
    panels: areas(svg, "panel"),
    boxes: areas(svg, "box"),
    wires: tags(svg, "wire").map(tag => stroke(tag)),
    row_middles: tags(svg, "name ").map(tag => number(attribute(tag, "y")) - 4),
  }

  for at, node in made.form {
    y = shapes.row_middles[made.record.size + at]
    expect Set.of(shapes.follow(made.record, shapes.panels[1].left, y))
      == Set.of(origins(spelled_out(made), node.path))
  }
}
