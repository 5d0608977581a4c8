// A slow model of what a made-up file's picture and report should show. It works on the paths that
// the file was written from, and imports nothing of the program's.
import ./samples {
  Node, Sample, Step, is_below, is_group, last_name, leaves, prefixes, segments_of, without_picks,
}

// The flags, the losses, the folds and the rows.

// The same file, with a copy for each field in place of a copy of a group.
pub fn spelled_out(made: Sample) -> Sample {
  lines = made.lines.flat_map(step => {
    if step.from is [source] and is_group(made.record, without_picks(source)) {
      group = without_picks(source)
      leaves(made.record, group).map(path => Step {
        keyword: "copy",
        from: [source + path[group.size..]],
        to: [step.to[0] + path[group.size..]],
      })
    } else {
      [step]
    }
  })

  Sample { ..made, lines }
}

pub fn lists_around(nodes: [Node], path: Str) -> Int {
  nodes.count(node => node.repeats and (node.path == path or is_below(path, node.path)))
}

// The record's fields behind a store's field or a working value, with "" for a constant.
pub fn origins(made: Sample, name: Text) -> List<Text> {
  var found = List<Text>()
  for step in made.lines.filter(it => it.to.has(name)) {
    if step.keyword == "constant" { found.push("") }
    for from in step.from {
      if from.starts_with("$") {
        found.append(origins(made, from))
      } else {
        found.push(without_picks(from))
      }
    }
  }

  found
}

// One way that a field of the record takes, and the lists that are left on it, from the outside in.
// A list is written with the picks on its path, as in "a[1].b[2..]".
data Route { field: Text, lists: List<Text> }

// The routes that end at a store's field, or pass through a mapping's source.
fn routes(made: Sample, name: Text, is_target: Bool = false) -> List<Route> {
  if is_target or name.starts_with("$") {
    return made.lines.filter(step => step.to.has(name)).flat_map(step => routes_out(made, step))
  }

  (field, segments) = (without_picks(name), segments_of(name))
  var lists = List<Text>()
  for at, path in prefixes(field) {
    is_left = segments[at].1.is_empty() or segments[at].1.contains("..")
    if is_left and made.record.any(node => node.path == path and node.repeats) {
      lists.push(segments[..=at].map(it => it.0 + it.1).join("."))
    }
  }

  [Route { field, lists }]
}

fn routes_out(made: Sample, step: Step) -> List<Route> {
  step.from.flat_map(from => routes(made, from)).map(route => after(step, route))
}

fn after(step: Step, take route: Route) -> Route {
  if step.keyword == "merge" { _ = route.lists.pop() }
  route
}

// The record's fields that don't fit in a store's field.
pub fn squeezed_into(made: Sample, path: Text) -> List<Text> {
  routes(made, path, is_target: true)
    .filter(route => route.lists.size > lists_around(made.form, path))
    .map(route => copy route.field)
}

// The nearest `[]` on a field or around it.
pub fn list_of(nodes: [Node], path: Str) -> Text? {
  (try nodes.last_where(it => it.repeats and (it.path == path or is_below(path, it.path)))).path
}

pub fn lists_into(made: Sample, path: Text) -> List<Text> {
  routes(made, path, is_target: true).filter_map(route => route.lists.last().map(it => copy it))
}

// Two lists go together only if the shorter path, with its picks, is how the other begins.
fn are_separate(a: Str, b: Str) -> Bool {
  (one, two) = (segments_of(a), segments_of(b))
  one.first_items(two.size) != two.first_items(one.size)
}

// The slots that a field clashes with, in the form's order.
pub fn clashes_of(made: Sample, node: Node) -> List<Text> {
  entry = list_of(made.form, node.path) else return []
  own = lists_into(made, node.path)
  if node.repeats or own.is_empty() { return [] }

  leaves(made.form, entry).filter(slot => {
    if list_of(made.form, slot) != entry { return false }

    others = lists_into(made, slot)
    not others.is_empty() and own.all(a => others.all(b => are_separate(a, b)))
  })
}

pub fn flags_of(made: Sample, node: Node) -> List<Text> {
  var kinds = List<Text>()
  room = lists_around(made.form, node.path)
  own: List<Text> = [node.path]
  is_empty = (own + leaves(made.form, node.path)).all(path => origins(made, path).is_empty())
  if node.is_required and is_empty { kinds.push("unfilled") }
  if not squeezed_into(made, node.path).is_empty() { kinds.push("squeezed") }

  if room == 0 and made.lines.count(step => step.to.has(node.path)) > 1 { kinds.push("contested") }
  if not clashes_of(made, node).is_empty() { kinds.push("clashing") }
  kinds
}

// The sources that read a field of the record, as they're written.
pub fn sources_of(made: Sample, path: Text) -> List<Text> {
  made.lines.flat_map(step => step.from.filter(source => without_picks(source) == path))
}

pub fn is_unread(made: Sample, path: Text) -> Bool {
  not is_group(made.record, path) and sources_of(made, path).is_empty()
}

// Whether a pick such as "[2..]" is sure to read a position.
fn reads_position(pick: Str, position: Int) -> Bool {
  (first, last) = pick[1..pick.size - 1].cut_text("..")
  start = first.to_int() else return false
  start <= position and position <= ((last else first).to_int() else position)
}

// No made-up pick names a position above 3, so the first nine stand for them all.
pub fn is_partly_sent(made: Sample, path: Text) -> Bool {
  sources = sources_of(made, path)
  if sources.is_empty() or sources.has(path) { return false }

  lone = sources.filter(source => source.count("[") == 1).map(source => segments_of(source))
  for at in 0..prefixes(path).size {
    picks = lone.map(segments => copy segments[at].1).filter(pick => not pick.is_empty())
    if [1, 2, 3, 4, 5, 6, 7, 8, 9].all(position => picks.any(it => reads_position(it, position))) {
      return false
    }
  }

  true
}

pub fn is_one_to_one(made: Sample, source: Str, target: Str) -> Bool {
  (from, to) = (leaves(made.record, source), leaves(made.form, target))
  touching = made.lines.filter(
    step => step.from.any(it => from.has(without_picks(it))) or step.to.any(it => to.has(it))
  )
  not from.is_empty()
    and touching.all(step => step.keyword == "copy")
    and touching.flat_map(step => copy step.from).sorted() == from.sorted()
    and touching.flat_map(step => copy step.to).sorted() == to.sorted()
}

// Where each field of a group that's copied one to one goes, in the record's order.
fn copies_of(made: Sample, source: Str) -> List<(Text, Text)> {
  leaves(made.record, source).flat_map(from => {
    made.lines.filter(step => step.from == [from]).map(step => (copy from, copy step.to[0]))
  })
}

pub fn keeps_paths(made: Sample, source: Str, target: Str) -> Bool {
  copies_of(made, source)
    .all(((from, to)) => from[source.size..].equals_no_case_ascii(to[target.size..]))
}

pub fn keeps_order(made: Sample, source: Str, target: Str) -> Bool {
  copies_of(made, source).map(pair => copy pair.1) == leaves(made.form, target)
}

pub fn passes_a_namesake(made: Sample, source: Str, target: Str) -> Bool {
  copies_of(made, source).any(((from, to)) => {
    namesakes =
      leaves(made.form, target).filter(it => last_name(it).equals_no_case_ascii(last_name(from)))
    not namesakes.is_empty() and not namesakes.has(to)
  })
}

fn may_fold(made: Sample, source: Str, target: Str) -> Bool {
  is_one_to_one(made, source, target)
    and (keeps_paths(made, source, target)
      or (keeps_order(made, source, target) and not passes_a_namesake(made, source, target)))
    and made.form.all(node => not is_below(node.path, target) or flags_of(made, node).is_empty())
}

// The paths of each two groups that fold into a band. Only the outermost do.
pub fn folds(made: Sample) -> List<(Text, Text)> {
  var pairs = List<(Text, Text)>()
  for from in made.record {
    for to in made.form {
      is_nested = pairs.any(pair => is_below(from.path, pair.0) or is_below(to.path, pair.1))
      if not is_nested and may_fold(made, from.path, to.path) { pairs.push((from.path, to.path)) }
    }
  }

  pairs
}

// What a reader sees at the height of a field's name.
pub data Row {
  name: Text,   // with a star if it's required
  depth: Int,   // by its indent
  guides: Int,  // the lines to its left
  repeats: Bool,
  style: Text,
  contents: Text?,  // the second line of a folded row
  marks: List<Text>,
}

// The paths that a line or a band starts or ends at, and those that have a flag.
fn used_paths(made: Sample, side: Str, is_folding: Bool) -> List<Text> {
  ends = expected_links(made, is_folding)
    .flat_map(link => link.cut(':').0.split_text(" > ").map(end => copy end))
    .filter_map(end => end.strip_prefix("{side} ").map(path => copy path))
  flagged = made.form.filter(node => side == "form" and not flags_of(made, node).is_empty())
  ends + flagged.map(node => copy node.path)
}

pub fn expected_rows(
  made: Sample,
  side: Str,
  is_folding: Bool,
  is_hiding: Bool = false,
) -> List<Row> {
  nodes = if side == "record" { made.record } else { made.form }
  pairs: List<(Text, Text)> = if is_folding { folds(made) } else { [] }
  folded = pairs.map(pair => if side == "record" { copy pair.0 } else { copy pair.1 })
  var shown = nodes.filter(node => not folded.any(group => is_below(node.path, group)))
  if is_hiding {
    used = used_paths(made, side, is_folding).flat_map(path => prefixes(path))
    shown.retain(node => used.has(node.path))
  }

  shown.map(node => {
    is_lost = side == "record" and is_unread(made, node.path)
    var marks: List<Text> = if side == "form" { flags_of(made, node) } else { [] }
    if is_lost { marks.push("not sent") }
    if side == "record" and is_partly_sent(made, node.path) { marks.push("partly sent") }

    inside = leaves(nodes, node.path).map(path => last_name(path)).join(", ")
    Row {
      name: last_name(node.path) + if node.is_required { " *" } else { "" },
      depth: node.path.count("."),
      guides: node.path.count("."),
      repeats: node.repeats,
      style: if is_group(nodes, node.path) { "group" } else if is_lost { "lost" } else { "leaf" },
      contents: if not folded.has(node.path) {
        none
      } else if inside.size <= 36 {
        inside
      } else {
        inside[..35] + "…"
      },
      marks,
    }
  })
}

// What the flags say.

// A squeezed field's flag may name any of the fields that don't fit.
pub fn wordings(made: Sample, node: Node, kind: Str) -> List<Text> {
  path = node.path
  room = lists_around(made.form, path)
  match kind {
    "unfilled" => ["required, but nothing fills it"]
    "contested" => ["{made.lines.count(step => step.to.has(path))} mappings compete for one slot"]
    "clashing" => ["shares an entry with {clashes_of(made, node)[0]}, from another list"]
    else => squeezed_into(made, path).map(from => {
      if room == 0 {
        "repeating {from} forced into one slot"
      } else {
        "nested lists of {from} flattened"
      }
    })
  }
}

// The shapes in the gap.

// What a mapping's box says.
fn label(step: Step) -> Text {
  note = step.note else return "{step.keyword} "
  if step.keyword == "lookup" { "lookup {note}" } else { "{step.keyword} “{note}”" }
}

// What the box of a picked source says.
fn pick_label(source: Str) -> Text {
  picks = segments_of(source).filter(it => not it.1.is_empty()).map(it => it.0 + it.1)
  "pick {picks.join(", ")}"
}

// Whether a route that goes into a line is squeezed in the end, there or through other lines.
fn leads_to_flag(made: Sample, step: Step, entering: Route) -> Bool {
  route = after(step, entering)
  step.to.any(to => {
    if not to.starts_with("$") { return route.lists.size > lists_around(made.form, to) }
    made.lines.any(next => next.from.has(to) and leads_to_flag(made, next, route))
  })
}

// How a wire looks that carries these routes.
fn look(carried: [Route], is_squeezed: fn(Route) -> Bool) -> Text {
  if carried.any(route => is_squeezed(route)) { return "squeezed" }
  if carried.any(route => not route.lists.is_empty()) { "repeating" } else { "single" }
}

// Each band and wire, as in "record a > join “1”: single".
pub fn expected_links(made: Sample, is_folding: Bool) -> List<Text> {
  pairs: List<(Text, Text)> = if is_folding { folds(made) } else { [] }
  var links = pairs.map(((from, to)) => {
    "record {from} > form {to}: {leaves(made.record, from).size.with_noun("field", "fields")}, one to one"
  })

  // Wires between the same two places are drawn once. The number tells two like boxes apart.
  var wires = Set<((Text, Int), (Text, Int), Text)>()
  for at, step in made.lines {
    is_copy = step.keyword == "copy"
    if is_copy and pairs.any(pair => is_below(step.to[0], pair.1)) { continue }

    to = if is_copy { ("form {step.to[0]}", 0) } else { (label(step), at) }
    for name in step.from {
      maker = made.lines.find_where(it => name.starts_with("$") and it.to.has(name))
      var from = if maker is some(id) { (label(made.lines[id]), id) } else { ("record {name}", 0) }
      kind = look(routes(made, name), route => leads_to_flag(made, step, route))
      if name.has('[') {
        // The whole list goes into the pick's box. Each such source has its own.
        from = (pick_label(name), wires.size)
        whole = if kind == "squeezed" { "squeezed" } else { "repeating" }
        wires.add((("record {without_picks(name)}", 0), from, whole))
      }

      wires.add((from, to, kind))
    }

    for path in step.to.filter(it => not is_copy and not it.starts_with("$")) {
      room = lists_around(made.form, path)
      kind = look(routes_out(made, step), route => route.lists.size > room)
      wires.add((to, ("form {path}", 0), kind))
    }
  }

  for (from, to, kind) in wires { links.push("{from.0} > {to.0}: {kind}") }
  links.sorted()
}

// The tooltips.

fn source_line(source: Str) -> Text {
  if not source.has('[') { return "from {source}" }
  "from {without_picks(source)}, picking {pick_label(source).trim_prefix("pick ")}"
}

// The fields that copies take a `$name` into.
pub fn copied_into(made: Sample, name: Text) -> List<Text> {
  made.lines.filter(it => it.keyword == "copy" and it.from == [name]).map(it => copy it.to[0])
}

fn target_line(made: Sample, target: Text) -> Text {
  fields = copied_into(made, target)
  if target.starts_with("$") and not fields.is_empty() {
    "to {target} ({fields.join(", ")})"
  } else {
    "to {target}"
  }
}

pub fn expected_tooltips(made: Sample) -> List<Text> {
  var tips = List<Text>()
  for step in made.lines {
    for source in step.from.filter(it => it.has('[')) {
      tips.push("{pick_label(source)}\nfrom {without_picks(source)}")
    }

    if step.keyword == "copy" { continue }

    lines = step.from.map(it => source_line(it)) + step.to.map(it => target_line(made, it))
    tips.push("{label(step).trim()}\n{lines.join("\n")}")
  }

  tips.sorted()
}
