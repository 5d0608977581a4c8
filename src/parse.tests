import random { Rng }
import ./crosswalk { Mapping }
import ./helpers
import ./picks { Pick }
import ./samples { sample }

fn paths(outline: Outline) -> List<Text> {
  List.filled_by(outline.fields.size, id => outline.path(id))
}

// Returns what the user is told about `text`.
fn complaint(text: Str) -> Text {
  _ = crosswalks(text) catch mistake { return "{mistake.line}: {mistake.message}" }
  "accepted"
}

test "outlines keep their order and their nesting" {
  stores = crosswalks("""
    # Comments and blank lines are skipped.
    record Heron Press
      title
          sub
          main

      people[]
        name
          # So are indented ones.
          last
      isbn
    store Zed
      Book Title!
    store Abe
      Tags[]
    """)

  expect stores.map(store => copy store.form.title) == ["Zed", "Abe"]
  expect stores[1].record.title == "Heron Press"
  expect paths(stores[1].record)
    == ["title", "title.sub", "title.main", "people", "people.name", "people.name.last", "isbn"]
  expect stores[0].form.fields[0].is_required and stores[1].form.fields[0].repeats
}

test "a file from Windows, indented with tabs, reads the same" {
  stores = crosswalks("\u{feff}record R\r\n\ta\r\n\t\tb\r\nstore S\r\n\tc\r\n")
  expect paths(stores[0].record) == ["a", "a.b"]
}

test complaint {
  ""                           => "1: there's no record"
  " a"                         => "1: expected `record NAME` at the margin"
  "store S\n a"                => "1: the record has to come first"
  "record\n a"                 => "1: the record needs a name"
  "record R\nstore S\n a"      => "1: the record has no fields"
  "record R\n a"               => "1: no store follows the record"
  "record R\n a\nstore S"      => "3: the store has no fields"
  "record R\n a\nrecord Q\n a" => "3: there can be only one record"
  "record R\na"                => "2: expected `record NAME`, `store NAME`, `mappings` or an indent"
  "record R\n a!"              => "2: only a store's field can be required"
  "record R\n a\n\n a[]"       => "4: `a` is already on line 2"
  "record R\n a\n   b\n  c"    => "4: the indent doesn't line up with a field above"
  "record R\n a\n\t\tb"        => "3: the indent doesn't line up with a field above"
  "record R\n a\u{1b}b"        => "2: there's a control character in this line: U+001B at column 3"
}

// An editor may show what follows one as a line of its own, so a required field could go unflagged.
test "a control character is a mistake even in a comment, or at either end of a line" {
  (line, found) = each(
    (" # note\r y!", "U+000D at column 8"),
    ("# note\u{2028} y!", "U+2028 at column 7"),
    (" y\u{b}", "U+000B at column 3"),
    (" \u{c}y", "U+000C at column 2"),
    ("\u{c}", "U+000C at column 1"),
  )
  expect complaint("record R\n a\nstore S\n x\n{line}\n")
    == "5: there's a control character in this line: {found}"
}

test "the first control character is named, with its column in code points" (seed: Int) {
  var rng = random.new(seed)
  controls = [
    ("\u{0}", "0000"),
    ("\u{7f}", "007F"),
    ("\u{85}", "0085"),
    ("\u{61c}", "061C"),
    ("\u{202e}", "202E"),
    ("\u{2066}", "2066"),
  ]
  (control, code) = controls[rng.below(controls.size)]
  later = controls[rng.below(controls.size)].0

  // Each is one code point, of any size and width.
  harmless = [" ", "\t", "#", "a", "é", "\u{301}", "ש", "書", "\u{200b}", "📚"]
  before = List.filled_by(rng.below(12), _ => copy harmless[rng.below(harmless.size)])
  for (above, number) in [("", 1), ("\u{feff}", 1), ("record R\r\n é\r\n", 3)] {
    said = complaint("{above}{before.join("")}{control}a{later}\n")
    expect said.starts_with("{number}: ")
      and said.ends_with(" U+{code} at column {before.size + 1}")
  }
}

test "each store needs a file name of its own" {
  expect complaint("record R\n a\nstore ?\n x") == "3: the store's name needs a letter or a digit"
  expect complaint("record R\n a\nstore B&N\n x\nstore b n\n x")
    == "5: the store on line 3 is also b-n.svg"

  // Some file systems take these two spellings for one name.
  expect complaint("record R\n a\nstore é\n x\nstore e\u{301}\n x")
    == "5: the store on line 3 is also é.svg"
}

// A file system that ignores case may fold ß to ss and ς to σ, and compose an accent afterward.
test "two stores can't have file names that differ only in case" {
  (first, second) = each(("Straße", "STRASSE"), ("ΟΔΟΣ", "οδοσ"), ("J\u{30c}", "\u{1f0}"))
  expect complaint("record R\n a\nstore {first}\n x\nstore {second}\n x")
    .starts_with("5: the store on line 3 is also ")
}

// The first mapping is on line 14.
const outlines = """
  record R
    a
    box
      w
      h
  store S
    x
    size
      h
      w
    flat
      w
  mappings

  """

test "a working value links one mapping to a later one" {
  store = crosswalks(outlines + " split a -> x, $rest\n lookup(\"T\") $rest, box.h -> size.w")[0]
  expect store.mappings == [
    Mapping { action: :apply(:split), inputs: [:field(0)], outputs: [:field(0), :working("rest")] },
    Mapping {
      action: :apply(:lookup),
      note: "T",
      inputs: [:mapping(0, :named("rest")), :field(3)],
      outputs: [:field(3)],
    },
  ]
}

test "copying a group pairs its fields by name" {
  expect crosswalks(outlines + " copy box -> size")[0].mappings == [
    Mapping { action: :apply(:plain_copy), inputs: [:field(2)], outputs: [:field(3)] },
    Mapping { action: :apply(:plain_copy), inputs: [:field(3)], outputs: [:field(2)] },
  ]
}

test "copying a group applies its picks to every field inside" {
  store = helpers.store_of("g; e[];  a;  b", "x; b; a", "copy g.e[2] -> x")
  picks = [Pick { list: 1, choice: :position(2) }]
  expect store.mappings == [
    Mapping { action: :pick, picks, inputs: [:field(2)], outputs: [] },
    Mapping { action: :apply(:plain_copy), inputs: [:mapping(0, :picked)], outputs: [:field(2)] },
    Mapping { action: :pick, picks, inputs: [:field(3)], outputs: [] },
    Mapping { action: :apply(:plain_copy), inputs: [:mapping(2, :picked)], outputs: [:field(1)] },
  ]
}

fn mapping_complaint(lines: Str) -> Text { complaint(outlines + lines) }

test mapping_complaint {
  " copy b -> x"                   => "14: R has no field `b`"
  " copy a -> size.d"              => "14: S has no field `size.d`"
  " copy box -> flat"              => "14: S has no field `flat.h`"
  " copy box -> x"                 => "14: `box` is a group, so name a field inside it"
  " join a -> size"                => "14: `size` is a group, so name a field inside it"
  " merge box -> size"             => "14: `box` is a group, so name a field inside it"
  " copy box[1] -> size"           => "14: `box` has no [], so it can't have a pick"
  " join a, box.w[2..] -> x"       => "14: `box.w` has no [], so it can't have a pick"
  " split a -> x, x"               => "14: a target is named twice"
  " split a -> x, size.w, x"       => "14: a target is named twice"
  " join $v -> $v"                 => "14: no line above makes `$v`"
  " join $w -> $v\n join $v -> $w" => "14: no line above makes `$w`"
  " join a -> $v\n join a -> $v"   => "15: `$v` is already made on line 14"
  " join a -> $v\n copy a -> x"    => "14: no line below uses `$v`"
  "mappings"                       => "14: `mappings` goes on a line of its own, after a store's fields"
  " join a -> $v\n copy $v -> x\nstore T\n y\nmappings\n copy $v -> y" => "19: no line above makes `$v`"
}

// One of many ways to spell a name that a reader can't tell apart.
fn respelled(edit rng: Rng, name: Str) -> Text {
  var spelled = ""
  for c in (if rng.chance(0.5) { unicode.nfd(name) } else { unicode.nfc(name) }).chars {
    if rng.chance(0.2) { spelled.add(allowed(edit rng, helpers.invisibles)) }
    spelled.add(if c == ' ' { allowed(edit rng, helpers.spaces) } else { "{c}" })
  }

  spelled
}

fn allowed(edit rng: Rng, runs: [List<Char>]) -> Text {
  loop {
    one = helpers.one_of(edit rng, runs)
    if one == "\t" or not one.chars.any(c => c.is_unsafe_to_print()) { return one }
  }
}

test "a name is matched exactly, or else the message gives its group's first lookalike" (
  seed: Int,
) {
  var rng = random.new(seed)
  name = copy ["prénom usuel", "한 글", "a b c"][rng.below(3)]
  (first, second) = (respelled(edit rng, name), respelled(edit rng, name))
  typed = if rng.chance(0.2) { copy second } else { respelled(edit rng, name) }
  if first == second { return }

  // The group's own lookalikes come after one that's outside it, and one that's deeper inside.
  group = "{first};g; h;  {first};# a comment; {first}; {second}"
  for (record, form, mapping, line) in [
    (group, "x", "copy g.{typed} -> x", 7),
    (group, "x", "join g.h.{first}, g.{typed} -> x", 7),
    ("a", group, "split a -> g.{typed}", 9),
    ("e; {typed}", group, "copy e -> g", 10),
    ("{first}; a;{second}; a", "x", "copy {typed}.a -> x", 2),
  ] {
    said = complaint(helpers.file_of(record, form, mapping))
    if typed == first or typed == second {
      expect said == "accepted"
    } else {
      expect said.contains(" has no field `")
        and said.ends_with("`; line {line} spells it with other characters")
    }
  }
}

test "a name that differs in any other way, or is in another group, isn't pointed to" {
  typed =
    each("A b", "ab", "a  b", "a\u{200b}b", "á b", "ａ b", "g.a\u{a0}b", "c\u{200b}", "a b.a b")
  expect complaint(helpers.file_of("a b;g; c", "x", "copy {typed} -> x"))
    == "8: R has no field `{typed}`"
}

// A made-up file with a second store, as someone else might type it: each level of the indent has
// its own width, and there are comments and blank lines.
fn retyped(seed: Int) -> List<Text> {
  var rng = random.new(seed), lines = List<Text>(), is_in_form = false
  plain = sample(seed).text()
  steps = List.filled_by(plain.lines().size, _ => copy [" ", "   ", "\t", "\u{a0}"][rng.below(4)])
  (_, some(store)) = plain.cut_text("store S") else panic("a sample has a store")
  for line in "{plain}store T{store}".lines() {
    if rng.chance(0.2) {
      comment = if is_in_form { "     # a" } else { "     # a!" }
      lines.push(copy ["", "  ", "# store X", comment][rng.below(4)])
    }

    if not line.starts_with(" ") { is_in_form = line.starts_with("store") }
    content = line.trim_start()
    lines.push(steps[..line.size - content.size].join("") + content + " ".repeat(rng.below(2)))
  }

  lines
}

// Retyping moves a field to another line, and changes nothing else.
fn check_moved(moved: Outline, plain: Outline, lines: [Text]) {
  expect moved.fields.size == plain.fields.size
  for id, field in moved.fields {
    expect field == outline.Field { ..plain.fields[id], line: field.line }
    expect unicode.trim(lines[field.line - 1]).trim_chars(ascii_set("[]!")) == field.name
  }
}

fn check_retyped(seed: Int) {
  (plain, lines) = (crosswalks(sample(seed).text())[0], retyped(seed))
  stores = crosswalks(lines.join(each("\n", "\r\n")))
  expect stores.map(store => copy store.form.title) == ["S", "T"]
  for store in stores {
    check_moved(store.record, plain.record, lines)
    check_moved(store.form, plain.form, lines)
    expect store.mappings == plain.mappings
  }
}

test "indents, comments, line ends and another store don't change what's read" (seed: Int) {
  check_retyped(seed)
}

test "a file that's nested over eight deep reads the same when it's retyped" { check_retyped(5934) }

test "a mistake on any line is reported with that line" {
  lines = retyped(each(0..8))
  for at, line in lines {
    content = unicode.trim(line)
    var slips: List<Text> = [line + "\u{7}", "stray"]
    if line.contains("->") {
      slips.append([line + ",", line.replace("-> ", "-> missing"), " copy $missing -> xq"])
    } else if not content.is_empty()
        and not content.starts_with("#")
        and not line.starts_with(content) {
      slips.append([line + ".", line + "!!"])
    }

    for slip in slips {
      var broken = copy lines
      broken[at] = slip
      expect complaint(broken.join("\n")).cut(':').0 == "{at + 1}"
    }
  }
}

const two_forms: List<Text> = [
  "record R", " a", "store S", " x", "mappings", " copy a -> x", "  # the end", "store T", " y",
]

const form_lines = [4, 5, 9, 10]  // where a new line would be in a form

fn with_line(number: Int, line: Str) -> Text {
  var lines = copy two_forms
  lines.insert(number - 1, line)
  lines.join("\n")
}

// However the line begins, it's either a required field or a mistake.
fn check_required(number: Int, ending: Str) {
  pieces = ["", "#", "w", " ", "\t", "\u{a0}", "\u{200b}", "\"", "[]", "!"]
  for first in pieces.filter(piece => not unicode.trim(piece).is_empty()) {
    for second in pieces {
      for third in pieces {
        stores = crosswalks(with_line(number, " {first}{second}{third}{ending}")) catch mistake {
          expect mistake.line == number
          continue
        }

        expect stores.sum(store => store.form.fields.count(field => field.is_required)) == 1
      }
    }
  }
}

test "a form's indented line that ends in ! is either a required field or a mistake" {
  check_required(form_lines[each(0..4)], "!" + each("", " \t", "\u{a0}", "\r\n"))
}

test "no mix of spaces and invisible characters hides the ! at the end of a form's line" {
  var rng = random.new(each(0..40))
  check_required(form_lines[rng.below(4)], each("!", "！") + helpers.blanks(edit rng))
}

test "no single space or invisible character hides the ! at the end of a comment" {
  mark = each("!", "！")
  for run in helpers.spaces + helpers.invisibles {
    for c in run {
      expect complaint(with_line(4, " # a{mark}{c}")).starts_with("4: ")
    }
  }
}

// Whether the field on line 2, in the record, or on line 4, in a form, repeats and is required.
fn marks_read(number: Int, line: Str) -> (Bool, Bool)? {
  stores = crosswalks(with_line(number, line)) catch mistake {
    expect mistake.line == number
    return none
  }

  field = if number == 2 { stores[0].record.fields[0] } else { stores[0].form.fields[0] }
  (field.repeats, field.is_required)
}

test "each mark after an unquoted name either counts or is a mistake, in any width" (seed: Int) {
  var rng = random.new(seed)
  for number in [2, 4] {
    for list_mark in ["", "[]", "［］"] {
      for required_mark in ["", "!", "！"] {
        name = copy ["ISBN", "著者", "価格［税込］", "a！b"][rng.below(4)]
        marks = [list_mark, required_mark].filter(mark => not mark.is_empty())
        ending = marks.map(mark => mark + helpers.blanks(edit rng)).join("")
        if marks_read(number, " {name}{ending}") is some(found) {
          expect found == (not list_mark.is_empty(), not required_mark.is_empty())
        }
      }
    }
  }
}

test "a name that ends in a full-width mark needs quotes, in either outline" {
  (number, ending) = (each(2, 4), each("！", "［］", "［］！", "！［］"))
  name = each("", "新刊") + ending + each("", "\u{3000}", "\u{200b} \u{fe0f}")
  for marks in ["", "[]", " []", "!", "[]!"].filter(it => number == 4 or not it.has('!')) {
    said = complaint(with_line(number, " {name}{marks}"))
    expect said.starts_with("{number}: ")
      and said.contains("`!` or `[]`")
      and said.contains("quote")
    expect marks_read(number, " \"{name}\"{marks}") == (marks.has('['), marks.has('!'))
  }
}

test "full-width marks are plain text inside a name, and in a mapping" {
  name = each("価格［税込］", "a！b", "a［］b", "a］")
  store = helpers.store_of(`"著者［］"`, name + `!;"新刊！"`, "copy 著者［］ -> 新刊！")
  expect paths(store.form) == [name, "新刊！"] and store.mappings.size == 1
}

test "a comment is a mistake only if it's indented, is in a form and ends in !" {
  (number, indent) = (each(1..11), each("", " ", "\t", "     "))
  comment =
    each("#!", "# a!", "# a[]! \t", "#", "# a", "# a! b", "# a!?", "# a！", "# a！b", "# a［］")
  said = complaint(with_line(number, indent + comment))
  if form_lines.has(number)
      and not indent.is_empty()
      and comment.trim().char_list().last() is some('!' | '！') {
    expect said.starts_with("{number}: ") and said.contains("in quotes") and said.contains("margin")
  } else {
    expect said == "accepted"
  }
}

// What fed it would count as sent, though the store never gets it.
test "a working value that nothing uses is reported, wherever it's made" (seed: Int) {
  made = sample(seed)
  (source, target) = (samples.leaves(made.record, "")[0], samples.leaves(made.form, "")[0])
  lines = made.text().lines()
  for at in lines.size - made.lines.size..=lines.size {
    for spare in [" lookup {source} -> $spare", " split {source} -> {target}, $spare"] {
      text = "{lines[..at].join("\n")}\n{spare}\n{lines[at..].join("\n")}"
      expect complaint(text) == "{at + 1}: no line below uses `$spare`"
    }
  }
}
