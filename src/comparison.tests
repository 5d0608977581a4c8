// Compares the whole program with the slow model, on made-up files.
import ./findings
import ./helpers
import ./model {
  clashes_of, copied_into, expected_links, expected_rows, expected_tooltips, flags_of, folds,
  is_one_to_one, is_partly_sent, is_unread, keeps_order, keeps_paths, list_of, lists_around,
  lists_into, origins, passes_a_namesake, sources_of, spelled_out, squeezed_into, wordings,
}
import ./parse
import ./readback { follow, names, shown_links, shown_rows }
import ./samples {
  Node, Sample, copies_sample, entries_sample, is_below, is_group, leaves, lists_sample,
  names_sample, sample, without_picks,
}
import ./shapes { Shape, areas, of_class, read_shapes }

fn drawn(made: Sample, is_folding: Bool = true, is_hiding: Bool = false) -> List<Shape> {
  read_shapes(helpers.svg_of(made.text(), is_folding, is_hiding))
}

fn check_rows(made: Sample, is_folding: Bool, is_hiding: Bool = false) {
  picture = drawn(made, is_folding, is_hiding)
  for side in ["record", "form"] {
    expect shown_rows(picture, side)
      == expected_rows(spelled_out(made), side, is_folding, is_hiding)
  }
}

fn check_words(written: Sample, is_folding: Bool = true, is_hiding: Bool = false) {
  (made, picture) = (spelled_out(written), drawn(written, is_folding, is_hiding))
  raised = made.form.flat_map(node => flags_of(made, node).map(kind => (copy node, copy kind)))
  flagged = Set.of(raised.map(flag => copy flag.0.path)).size
  lost = made.record.count(node => is_unread(made, node.path))
  partial = made.record.filter(node => is_partly_sent(made, node.path))
  var summary = "{flagged} {if flagged == 1 { "field" } else { "fields" }} flagged, {lost} not sent"
  if not partial.is_empty() { summary.add(", {partial.size} partly sent") }
  if is_hiding {
    hidden = of_class(drawn(written, is_folding), "name").size - of_class(picture, "name").size
    if hidden > 0 {
      summary.add(", {hidden} {if hidden == 1 { "row" } else { "rows" }} hidden")
    }
  }

  expect of_class(picture, "quiet").map(it => copy it.text) == [summary]
  expect of_class(picture, "heading").map(it => copy it.text) == ["R", "S"]

  messages = of_class(picture, "message")
  expect messages.size == raised.size
  var report = "S: {summary}\n"
  for at, (node, kind) in raised {
    expect messages[at].kind() == kind and wordings(made, node, kind).has(messages[at].text)
    report.add("  {node.path}: {messages[at].text}\n")
  }

  for node in partial { report.add("  {node.path}: partly sent\n") }
  store = parse.crosswalks(written.text())[0]
  expect findings.report(store, helpers.view_of(store, is_folding, is_hiding)) == report
}

fn check_links(made: Sample, is_folding: Bool, is_hiding: Bool = false) {
  picture = drawn(made, is_folding, is_hiding)
  expect shown_links(picture) == expected_links(spelled_out(made), is_folding)
  picked = spelled_out(made).lines.sum(step => step.from.count(source => source.has('[')))
  expect areas(picture, "box").size == made.lines.count(step => step.keyword != "copy") + picked
}

fn check_picture(made: Sample, is_folding: Bool = true, is_hiding: Bool = false) {
  check_rows(made, is_folding, is_hiding)
  check_words(made, is_folding, is_hiding)
  check_links(made, is_folding, is_hiding)
}

fn check_tooltips(made: Sample, is_folding: Bool = true, is_hiding: Bool = false) {
  svg = helpers.svg_of(made.text(), is_folding, is_hiding)
  (tips, shown) = (shapes.tooltips(svg), read_shapes(svg))
  expect tips.sorted() == expected_tooltips(spelled_out(made))

  // Each is on its own box.
  for at, keyword in of_class(shown, "keyword") {
    expect tips[at].cut('\n').0 == "{keyword.text} {of_class(shown, "note")[at].text}".trim()
  }
}

// `seen` counts how often the made-up files had each kind of case. It has to hold just these kinds,
// and each often enough, or else a comparison may be passing for want of anything to compare.
fn check_coverage(seen: Map<Text, Int>, kinds: [Text], at_least: Int = 5) {
  expect seen.keys().sorted() == kinds.sorted()
  expect seen.keys().filter(kind => seen.get(kind) is some(count) and count < at_least) == []
}

// What's below a group, in order, as in [".a", ".a.q"].
fn shape(nodes: [Node], group: Str) -> List<Text> {
  nodes.filter(node => is_below(node.path, group)).map(node => copy node.path[group.size..])
}

test "the picture has the model's rows, folds, flags and losses" (seed: Int, is_folding: Bool) {
  check_rows(sample(seed), is_folding)
}

test "the made-up files cover every mark, and the picture agrees on each" {
  var seen = Map<Text, Int>()
  for seed in 0..500 {
    made = spelled_out(sample(seed))
    check_rows(sample(seed), is_folding: true)
    for row in expected_rows(made, "record", true) + expected_rows(made, "form", true) {
      for mark in row.marks { seen.increment(mark) }
      if row.contents is not none { seen.increment("folded") }
    }
  }

  marks: List<Text> = ["folded", "unfilled", "squeezed", "contested", "clashing", "not sent"]
  check_coverage(seen, marks, at_least: 40)
}

test "the made-up files cover group copies, reshaped folds and deep lists" {
  var seen = Map<Text, Int>()
  for seed in 0..300 {
    made = sample(seed)
    pairs = folds(spelled_out(made))
    if pairs.size > 1 { seen.increment("several folds") }
    if made.record.any(node => lists_around(made.record, node.path) > 2) { seen.increment("deep") }
    for (source, target) in pairs {
      (from, to) = (shape(made.record, source), shape(made.form, target))
      if made.lines.any(step => step.from == [source]) { seen.increment("group copy") }
      if from != to and from.sorted() == to.sorted() { seen.increment("reordered") }
      if not from.any(path => to.has(path)) { seen.increment("renamed") }
      if from.size != to.size { seen.increment("nested differently") }
    }
  }

  check_coverage(seen, [
    "several folds",
    "deep",
    "group copy",
    "reordered",
    "renamed",
    "nested differently",
  ])
}

test "the picture and the terminal give the model's counts, and word each flag rightly" (
  seed: Int,
) {
  check_words(sample(seed))
}

test "the words are right in the files that cover every mark" {
  for seed in 0..300 { check_words(sample(seed)) }
}

test "each band and wire joins what the model says, and looks as it says" (
  seed: Int,
  is_folding: Bool,
) {
  check_links(sample(seed), is_folding)
}

test "the bands and wires are the model's in the files that cover every kind of fold" {
  for seed in 0..300 { check_links(sample(seed), is_folding: true) }
}

test "each tooltip lists every input and then every output, in the order written" (
  seed: Int,
  is_folding: Bool,
  is_hiding: Bool,
) {
  check_tooltips(lists_sample(seed), is_folding, is_hiding)
  check_tooltips(names_sample(seed), is_folding, is_hiding)
}

test "the made-up files cover each way that a `$name` shows in a tooltip" {
  var seen = Map<Text, Int>()
  for seed in 0..100 {
    made = names_sample(seed)
    check_tooltips(made)
    for step in made.lines {
      made_names = step.to.filter(it => it.starts_with("$"))
      if 0 < made_names.size < step.to.size { seen.increment("beside a field") }
      if made.lines.any(next => made_names.count(name => next.from.has(name)) > 1) {
        seen.increment("two into one box")
      }

      for name in made_names {
        fields = copied_into(made, name)
        if fields.is_empty() { seen.increment("never copied") }
        if Set.of(fields).size < fields.size { seen.increment("copied twice into one field") }
        if fields != fields.sorted() { seen.increment("copied out of the form's order") }
      }
    }
  }

  check_coverage(seen, [
    "beside a field",
    "two into one box",
    "never copied",
    "copied twice into one field",
    "copied out of the form's order",
  ])
}

test "the slots that clash are the model's" (seed: Int) { check_picture(entries_sample(seed)) }

test "the made-up entries cover each way that two slots can clash, or just fail to" {
  var seen = Map<Text, Int>()
  for seed in 0..200 {
    made = entries_sample(seed)
    check_words(made)
    for node in made.form.filter(it => not it.repeats) {
      (lists, clashes) = (Set.of(lists_into(made, node.path)), clashes_of(made, node))
      if clashes.is_empty() {
        if lists.size > 1 { seen.increment("several lists, and no clash") }
        continue
      }

      if lists.size > 1 { seen.increment("several lists") }
      if clashes.size > 1 { seen.increment("several clashes") }
      if flags_of(made, node).size > 1 { seen.increment("squeezed too") }
      if list_of(made.form, node.path) != "x" { seen.increment("inner entry") }
      if made.lines.any(step => step.to.has(node.path) and step.from.any(it => it.has('$'))) {
        seen.increment("chained")
      }
    }
  }

  check_coverage(seen, [
    "several lists, and no clash",
    "several lists",
    "several clashes",
    "squeezed too",
    "inner entry",
    "chained",
  ])
}

test "what's left of each list is the model's" (seed: Int) { check_picture(lists_sample(seed)) }

test "the made-up picks and merges cover each way that they change a flag or a mark" {
  var seen = Map<Text, Int>()
  for seed in 0..200 {
    check_picture(lists_sample(seed))
    made = spelled_out(lists_sample(seed))
    if lists_sample(seed).lines.any(
      step => step.from.any(it => it.has('[') and is_group(made.record, without_picks(it)))
    ) {
      seen.increment("picked group")
    }

    for path in leaves(made.record, "") {
      sources = sources_of(made, path)
      if is_partly_sent(made, path) {
        seen.increment(if folds(made).is_empty() { "partly sent" } else { "beside a fold" })
      } else if not sources.is_empty() {
        if not sources.has(path) { seen.increment("covered") }
        if sources.has(path) and sources.any(it => it != path) { seen.increment("also whole") }
      }
    }

    for node in made.form {
      room = lists_around(made.form, node.path)
      if origins(made, node.path).any(path => lists_around(made.record, path) > room) {
        seen.increment(if squeezed_into(made, node.path).is_empty() { "fits" } else { "squeezed" })
      }

      own = lists_into(made, node.path).map(list => without_picks(list))
      if clashes_of(made, node)
          .any(other => lists_into(made, other).any(it => own.has(without_picks(it)))) {
        seen.increment("picked differently")
      }
    }
  }

  check_coverage(seen, [
    "picked group",
    "partly sent",
    "beside a fold",
    "covered",
    "also whole",
    "fits",
    "squeezed",
    "picked differently",
  ])
}

test "the copies that fold are the model's" (seed: Int) { check_picture(copies_sample(seed)) }

test "the made-up copies cover each way to run straight, and each way not to" {
  var seen = Map<Text, Int>()
  for seed in 0..500 {
    made = copies_sample(seed)
    check_rows(made, is_folding: true)
    if not is_one_to_one(made, "g", "t") { continue }

    kind = match (keeps_paths(made, "g", "t"), keeps_order(made, "g", "t")) {
      (true, true) => "the same"
      (true, false) if shape(made.record, "g").sorted() == shape(made.form, "t").sorted() =>
        "reordered"
      (true, false) => "reordered, in another case"
      (false, true) if passes_a_namesake(made, "g", "t") => "misnamed"
      (false, true) => "renamed"
      (false, false) if folds(made).is_empty() => "crossed"
      (false, false) => "crossed, around a fold"
    }

    seen.increment(kind)
  }

  check_coverage(seen, [
    "the same",
    "reordered",
    "reordered, in another case",
    "misnamed",
    "renamed",
    "crossed",
    "crossed, around a fold",
  ])
}

test "hiding leaves the model's rows, and every line, box, band and flag" (
  seed: Int,
  is_folding: Bool,
  has_picks: Bool,
) {
  check_picture(
    if has_picks { lists_sample(seed) } else { sample(seed) },
    is_folding,
    is_hiding: true,
  )
}

test "the made-up files cover each reason to hide a row or keep it" {
  var seen = Map<Text, Int>()
  for seed in 0..200 {
    written = if seed % 4 == 0 { lists_sample(seed) } else { sample(seed) }
    check_picture(written, is_hiding: true)
    for side in ["record", "form"] {
      all = expected_rows(spelled_out(written), side, is_folding: true)
      left = expected_rows(spelled_out(written), side, is_folding: true, is_hiding: true)
      if left.size == all.size { continue }

      if left.is_empty() { seen.increment("no rows") }
      if left.count(row => row.style == "group") < all.count(row => row.style == "group") {
        seen.increment("hidden group of the {side}")
      }

      for row in left {
        if row.contents is not none { seen.increment("beside a fold") }
        if row.marks.has("partly sent") { seen.increment("partly sent") }
        if row.marks.has("unfilled") { seen.increment("unfilled {row.style}") }
      }
    }
  }

  check_coverage(seen, [
    "no rows",
    "hidden group of the record",
    "hidden group of the form",
    "beside a fold",
    "partly sent",
    "unfilled group",
    "unfilled leaf",
  ])
}

test "the wires lead from each store field back to just the fields that feed it" (seed: Int) {
  made = spelled_out(sample(seed))
  picture = drawn(sample(seed), is_folding: false)
  for at, name in names(picture, "form") {
    found = follow(picture, made.record, areas(picture, "panel")[1].left, name.points[0].y - 4)
    expect Set.of(found) == Set.of(origins(made, made.form[at].path))
  }
}
