// Makes up files for the tests. A field goes by its path, and nothing here calls the program.
import random { Rng }

pub data Node { path: Text, repeats: Bool, is_required: Bool }

// A mapping's line. It names paths and working values, such as "$v1".
pub data Step { keyword: Text, note: Text? = none, from: List<Text>, to: List<Text> }

pub data Sample { record: List<Node>, form: List<Node>, lines: List<Step> }

// Everything is below the group "".
pub fn is_below(path: Str, group: Str) -> Bool { group.is_empty() or path.starts_with("{group}.") }

pub fn is_group(nodes: [Node], path: Str) -> Bool { nodes.any(node => is_below(node.path, path)) }

pub fn leaves(nodes: [Node], group: Str) -> List<Text> {
  nodes
    .filter(node => is_below(node.path, group) and not is_group(nodes, node.path))
    .map(node => copy node.path)
}

pub fn last_name(path: Str) -> Text { path.split('.').last() else path }

// The names of a source, each with any pick, as in [("a", "[2..]"), ("b", "")].
pub fn segments_of(source: Str) -> List<(Text, Text)> {
  source.replace("..", "~").split('.').map(part => {
    name = part.cut('[').0
    (copy name, part[name.size..].replace("~", ".."))
  })
}

pub fn without_picks(source: Str) -> Text {
  segments_of(source).map(segment => copy segment.0).join(".")
}

// The paths that lead down to a field, as in ["a", "a.b"].
pub fn prefixes(path: Str) -> List<Text> {
  names = path.split('.').list()
  List.filled_by(names.size, at => names[..=at].join("."))
}

pub fn sample(seed: Int) -> Sample {
  var rng = random.new(seed), made = Sample { record: [], form: [], lines: [] }
  grow(edit rng, "", 2 + rng.below(2), if rng.chance(0.25) { 0.7 } else { 0.15 }, edit made.record)
  if rng.chance(0.4) { made.mirror(edit rng) } else { made.rearrange(edit rng) }

  grow(edit rng, "x", 1, 0.15, edit made.form)
  for edit node in made.form { node.is_required = rng.chance(0.3) }
  rng.shuffle(edit made.lines)
  made.disturb(edit rng)
  made
}

// A file with many lists, which fill the entries of the form at random.
pub fn entries_sample(seed: Int) -> Sample {
  var rng = random.new(seed), made = Sample { record: [], form: [], lines: [] }
  for prefix in ["", "more "] { grow(edit rng, prefix, 2, 0.5, edit made.record) }
  made.add_field("x", repeats: true)
  for prefix in ["x.", "x.more "] { grow(edit rng, prefix, 1, 0.25, edit made.form) }

  for target in leaves(made.form, "") {
    if rng.chance(0.3) { continue }
    for source in some_of(edit rng, leaves(made.record, ""), 2) { made.add_copy(source, target) }
  }

  made.disturb(edit rng)
  made
}

// A file that copies one group to another, field by field, and often makes a slip.
pub fn copies_sample(seed: Int) -> Sample {
  var rng = random.new(seed), made = Sample { record: [], form: [], lines: [] }
  made.record.push(Node { path: "g", repeats: false, is_required: false })
  grow(edit rng, "g.", 1 + rng.below(2), 0.0, edit made.record)
  sources = leaves(made.record, "")

  // The form has the record's names in any order, perhaps one group deeper, or has its own shape.
  made.add_field("t", false)
  group = if rng.chance(0.2) { "t.q" } else { "t" }
  if group != "t" { made.add_field(group, false) }
  has_namesakes = rng.chance(0.7)
  if has_namesakes {
    made.add_namesakes(edit rng, "g", group)
  } else {
    grow(edit rng, "{group}.", 1, 0.0, edit made.form)
  }

  var targets = leaves(made.form, "")
  if has_namesakes and rng.chance(0.6) { targets = sources.map(path => "{group}{path[1..]}") }
  if rng.chance(0.4) {
    targets.swap(rng.below(targets.size), rng.below(targets.size))
  }

  for at in 0..min(sources.size, targets.size) { made.add_copy(sources[at], targets[at]) }
  rng.shuffle(edit made.lines)

  for name in ["q", "a", "Main web text"] {
    if rng.chance(0.4) {
      made.rename(name, if rng.chance(0.6) { name.upper_ascii() } else { "{name}2" })
    }
  }

  made
}

// A file with lists inside lists, which are often picked or merged on their way to the form.
pub fn lists_sample(seed: Int) -> Sample {
  var rng = random.new(seed), made = sample(seed)
  if seed % 2 == 0 {
    made = entries_sample(seed)
  } else {
    for edit node in made.record { node.repeats = node.repeats or rng.chance(0.3) }
    for edit node in made.form { node.repeats = node.repeats or rng.chance(0.5) }
  }

  for at, step in replace(edit made.lines, []) {
    var next = step
    if step.from is [source] and not is_group(made.record, source) and rng.chance(0.25) {
      made.lines.push(Step { keyword: "merge", note: "m{at}", from: [source], to: ["$m{at}"] })
      next.from = ["$m{at}"]
    }

    if step.from is [source]
        and not is_group(made.record, source)
        and step.to.size == 1
        and rng.chance(0.2) {
      next.keyword = "merge"
    }

    made.lines.push(next)
  }

  // A file has only a few choices, so that its picks are often the same.
  choices = rng.sample(pick_choices, 1 + rng.below(3)) + [pick_choices[0]]
  share = if rng.chance(0.5) { 0.25 } else { 0.7 }
  for edit step in made.lines {
    for edit source in step.from {
      if rng.chance(0.8) {
        source = with_picks(edit rng, made.record, source, choices, share)
      }
    }
  }

  // Some copies are repeated for the later entries, which may or may not leave a gap.
  for step in made.lines.filter(it => it.keyword == "copy") {
    rest = copy ["[2..]", "[3..]"][rng.below(2)]
    later = step.from[0].replace("[1]", rest).replace("[1..2]", rest)
    if later != step.from[0] and rng.chance(0.6) { made.add_copy(later, step.to[0]) }
  }

  made
}

// A file that splits a field into several `$names`, and then copies and joins them in any order.
pub fn names_sample(seed: Int) -> Sample {
  var rng = random.new(seed), made = Sample { record: [], form: [], lines: [] }
  grow(edit rng, "", 1, 0.15, edit made.record)
  for path in ["x", "y", "z"] { made.add_field(path, false) }
  (sources, targets) = (leaves(made.record, ""), leaves(made.form, ""))

  names: List<Text> = ["$a", "$b", "$c d"]
  parts = rng.sample(names + targets[..1], 2 + rng.below(3))
  made.lines.push(Step { keyword: "split", from: some_of(edit rng, sources, 1), to: parts })
  working = parts.filter(part => part.starts_with("$"))
  for _ in 0..rng.below(6) {
    made.add_copy(some_of(edit rng, working, 1)[0], some_of(edit rng, targets, 1)[0])
  }

  var joined = working + some_of(edit rng, sources + working, 2)
  rng.shuffle(edit joined)
  made.lines.push(Step { keyword: "join", from: joined, to: some_of(edit rng, targets, 1) })
  made.disturb(edit rng)
  made
}

const pick_choices: List<Text> = [
  "[1]",
  "[2]",
  `["x"]`,
  `["1"]`,
  "[1..2]",
  "[2..3]",
  "[2..]",
  "[3..]",
]

fn with_picks(edit rng: Rng, record: [Node], source: Str, choices: [Text], share: F64) -> Text {
  var written = List<Text>()
  for path in prefixes(source) {
    is_picked = record.any(node => node.path == path and node.repeats) and rng.chance(share)
    written.push(
      last_name(path) + if is_picked { choices[rng.below(choices.size)][..] } else { "" }
    )
  }

  written.join(".")
}

// Changes a name throughout the form.
fn Sample.rename(edit self, from: Str, to: Str) {
  for edit node in @form { node.path = node.path.replace(".{from}", ".{to}") }
  for edit step in @lines {
    step.to = step.to.map(path => path.replace(".{from}", ".{to}"))
  }
}

// Adds one to three fields, and maybe `depth` more levels inside them.
fn grow(edit rng: Rng, prefix: Str, depth: Int, share_repeating: F64, edit nodes: List<Node>) {
  for name in ["q", "a", "Main web text"][..1 + rng.below(3)] {
    path = "{prefix}{name}"
    nodes.push(Node { path, repeats: rng.chance(share_repeating), is_required: false })
    if depth > 0 and rng.chance(0.45) {
      grow(edit rng, "{path}.", depth - 1, share_repeating, edit nodes)
    }
  }
}

// From one to `most` of the choices, at random.
fn some_of(edit rng: Rng, choices: [Text], most: Int) -> List<Text> {
  rng.sample(choices, min(1 + rng.below(most), choices.size))
}

fn Sample.add_copy(edit self, from: Str, to: Str) {
  @lines.push(Step { keyword: "copy", from: [from], to: [to] })
}

fn Sample.add_field(edit self, path: Str, repeats: Bool) {
  @form.push(Node { path, repeats, is_required: false })
}

// Makes the form a copy of the record, filled field by field.
fn Sample.mirror(edit self, edit rng: Rng) {
  for node in copy @record { @add_field(node.path, node.repeats != rng.chance(0.1)) }
  share_copied = if rng.chance(0.3) { 0.4 } else { 0.9 }
  for path in leaves(@record, "") {
    if rng.chance(share_copied) { @add_copy(path, path) }
  }
}

// Sends some of the record's groups to groups that have other names and places.
fn Sample.rearrange(edit self, edit rng: Rng) {
  groups = @record.filter(node => is_group(@record, node.path))
  var sent = List<Text>()
  for at, group in rng.sample(groups, min(1 + rng.below(4), groups.size)) {
    is_resent = sent.any(other => is_below(other, group.path) or is_below(group.path, other))
    if is_resent and rng.chance(0.8) { continue }

    sent.push(group.path)
    var target = "t{at}"
    if rng.chance(0.3) {
      @add_field(target, rng.chance(0.3))
      if rng.chance(0.5) { @add_field("{target}.other", false) }
      target.add(".inner")
    }

    @add_field(target, group.repeats or rng.chance(0.4))
    if rng.chance(0.5) {
      @add_namesakes(edit rng, group.path, target)
      @add_copy(group.path, target)
    } else {
      var sources = leaves(@record, group.path)
      rng.shuffle(edit sources)
      @add_renamed(edit rng, sources, target)
    }

    if rng.chance(0.1) { @add_field("{target}.spare", false) }
  }
}

// Gives the form's group `to` the same fields as the record's group `from`, in any order.
fn Sample.add_namesakes(edit self, edit rng: Rng, from: Str, to: Str) {
  var children = @record.filter(node => node.path == "{from}.{last_name(node.path)}")
  rng.shuffle(edit children)
  for child in children {
    path = "{to}.{last_name(child.path)}"
    @add_field(path, child.repeats != rng.chance(0.1))
    @add_namesakes(edit rng, child.path, path)
  }
}

// Copies each of `sources` to a new field in the group `to`, with new names and nesting.
fn Sample.add_renamed(edit self, edit rng: Rng, sources: [Text], to: Str) {
  var done = 0
  while done < sources.size {
    path = "{to}.f{done}"
    @add_field(path, rng.chance(0.3))
    if rng.chance(0.3) {
      count = 1 + rng.below(sources.size - done)
      @add_renamed(edit rng, sources[done..done + count], path)
      done += count
    } else {
      @add_copy(sources[done], path)
      done += 1
    }
  }
}

// Adds mappings of every kind, between any fields.
fn Sample.disturb(edit self, edit rng: Rng) {
  var sources = leaves(@record, ""), targets = leaves(@form, "")
  if rng.chance(0.5) {  // These stay away from most of the copies, so that boxes meet bands.
    sources = copy sources.last_items(1)
    targets = targets.filter(path => path == targets[0] or path.starts_with("x"))
  }

  for count in 0..rng.below(6) {
    keyword = copy ["copy", "join", "split", "lookup", "constant"][rng.below(5)]
    from: List<Text> = match keyword[..] {
      "constant" => []
      "join" | "lookup" => some_of(edit rng, sources.last_items(4), 3)
      else => some_of(edit rng, sources, 1)
    }

    var to = some_of(edit rng, targets, if keyword == "split" { 3 } else { 1 })
    for at, edit target in to {
      if keyword != "copy" and rng.chance(if at == 0 { 0.5 } else { 0.2 }) {
        target = "$v{count}{at}"
        sources.push(target)
      }
    }

    has_note = keyword == "constant" or (keyword != "copy" and rng.chance(0.7))
    note: Text? = if has_note { "{count}{" more".repeat(rng.below(4))}" } else { none }
    @lines.push(Step { keyword, note, from, to })
  }

  for name in sources {
    if name.starts_with("$") and not @lines.any(step => step.from.has(name)) {
      @add_copy(name, some_of(edit rng, targets, 1)[0])
    }
  }
}

pub fn Sample.text(self) -> Text {
  mappings = @lines.map(step => {
    note = if step.note is some(text) { "(\"{text}\")" } else { "" }
    " {step.keyword}{note} {step.from.join(", ")} -> {step.to.join(", ")}\n"
  })

  "record R\n{outline_text(@record)}store S\n{outline_text(@form)}mappings\n{mappings.join("")}"
}

fn outline_text(nodes: [Node]) -> Text {
  lines = nodes.map(node => {
    marks = (if node.repeats { "[]" } else { "" }) + if node.is_required { "!" } else { "" }
    " {" ".repeat(node.path.count("."))}{last_name(node.path)}{marks}\n"
  })

  lines.join("")
}
