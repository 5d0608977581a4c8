// Reads single lines of a crosswalk file. What the names refer to is settled in ./resolve.
import scan { Scanner }
import unicode
import ./crosswalk { Operation }
import ./picks { Choice, Position }

// What's wrong with a line. Its reader adds the line's number.
pub data Problem { message: Text }

pub data FieldLine { name: Text, repeats: Bool, is_required: Bool }

// A pick that follows the name at `depth` in a path.
pub data WrittenPick { depth: Size, choice: Choice }

// A field's path, or a `$name` that passes a value from one mapping to a later one.
pub type Reference = path(List<Text>, List<WrittenPick>) | working(Text)

pub data MappingLine {
  operation: Operation,
  note: Text?,
  sources: List<Reference>,
  targets: List<Reference>,
}

const letters = ascii_set_where(c => c.is_letter())
const digits = ascii_set("0123456789")
const punctuation = ascii_set(".,\"[]!$#>")

// Reads a line such as `authors[]!`.
pub fn field_line(line: Str) -> FieldLine {
  var input = scan.new(line)
  is_quoted = input.skip_to_token() == '"'
  name = read_name(edit input)
  if not is_quoted and ends_in_any(name, ["！", "［］"]) {
    fail Problem {
      message: "this name ends in a full-width mark, so type `!` or `[]` instead,"
        + " or quote the name",
    }
  }

  repeats = input.eat_token("[]")
  is_required = input.eat_token("!")
  if input.skip_to_token() is not none {
    fail Problem {
      message: "expected a name, then [] if it repeats, then ! if it's required"
        + " (a name with punctuation goes in quotes)",
    }
  }

  FieldLine { name, repeats, is_required }
}

pub fn ends_in_required_mark(line: Str) -> Bool { ends_in_any(line, ["!", "！"]) }

// Pasted text often ends in characters that can't be seen, and they mustn't hide a mark.
fn ends_in_any(text: Str, marks: [Str]) -> Bool {
  (seen, _) = unicode.split_suffix_where(text, c => c.is_space() or unicode.is_default_ignorable(c))
  marks.any(mark => seen.ends_with(mark))
}

// Reads a line such as `join(": ") title.main, title.sub -> Title`.
pub fn mapping_line(line: Str) -> MappingLine {
  var input = scan.new(line)
  word = input.eat_word(letters)
  operation = Operation.all.first_where(known => known.keyword == word)
    else fail Problem { message: "expected copy, join, merge, split, lookup or constant" }

  var note: Text? = none
  if input.eat_token("(") {
    note = read_quoted(edit input)
    if not input.eat_token(")") { fail Problem { message: "expected ) after the quotes" } }
  }

  _ = input.skip_to_token()
  sources: List<Reference> = if is_at_arrow(input) { [] } else { read_references(edit input) }
  if not input.eat_token("->") { fail Problem { message: "expected a comma or ->" } }

  targets = read_references(edit input)
  if targets.any(target => target is :path(_, [_, ..])) {
    fail Problem { message: "only a source can have a pick" }
  }

  if input.skip_to_token() is not none {
    fail Problem { message: "expected a comma or the end of the line" }
  }

  parsed = MappingLine { operation, note, sources, targets }
  if not has_right_shape(parsed) { fail Problem { message: "expected `{usage(operation)}`" } }
  parsed
}

fn has_right_shape(line: MappingLine) -> Bool {
  (sources, targets) = (line.sources.size, line.targets.size)
  match line.operation {
    :plain_copy => sources == 1 and line.targets is [:path(_, _)] and line.note is none
    :join | :lookup => sources >= 1 and targets == 1
    :merge => sources == 1 and targets == 1
    :split => sources == 1
    :constant => sources == 0 and targets == 1 and line.note is not none
  }
}

table usage(operation: Operation) -> Str {
  :plain_copy => "copy SOURCE -> FIELD"
  :join       => "join SOURCE, ... -> TARGET"
  :merge      => "merge SOURCE -> TARGET"
  :split      => "split SOURCE -> TARGET, ..."
  :lookup     => "lookup SOURCE, ... -> TARGET"
  :constant   => `constant("VALUE") -> TARGET`
}

fn read_references(edit input: Scanner) -> List<Reference> {
  var references: List<Reference> = [read_reference(edit input)]
  while input.eat_token(",") { references.push(read_reference(edit input)) }
  references
}

fn read_reference(edit input: Scanner) -> Reference {
  if input.eat_token("$") {
    name = read_name(edit input)
    if input.eat_token("[") { fail Problem { message: "`${name}` can't have a pick" } }
    return :working(name)
  }

  var names = List<Text>(), written = List<WrittenPick>()
  loop {
    names.push(read_name(edit input))
    if input.eat_token("[") {
      written.push(WrittenPick { depth: names.size - 1, choice: read_choice(edit input) })
      if not input.eat_token("]") { fail Problem { message: "expected ] after the pick" } }
    }

    if not input.eat_token(".") { return :path(names, written) }
  }
}

// Reads what's between a pick's brackets.
fn read_choice(edit input: Scanner) -> Choice {
  if input.skip_to_token() == '"' {
    words = read_quoted(edit input)
    if unicode.trim(words).is_empty() { fail Problem { message: "a pick's words can't be blank" } }
    return :words(words)
  }

  first = read_position(edit input)
    else fail Problem { message: `expected a pick, such as [1], [1..3], [2..] or ["WORDS"]` }
  if not input.eat_token("..") { return :position(first) }

  last = read_position(edit input)
  if last is some(end) and end <= first {
    fail Problem { message: "a range has to end after it starts" }
  }

  if first == 1 and last is none {
    fail Problem { message: "[1..] is the whole list, so leave it out" }
  }

  :range(first, last)
}

fn read_position(edit input: Scanner) -> Position? {
  word = input.eat_word(digits)
  if word.is_empty() { return none }

  number = word.parse_digits(10) else fail Problem { message: "position {word} is too large" }
  position = Position.of(number) else fail Problem { message: "positions count from 1" }
  position
}

// A name may hold spaces, as a form's labels do. It needs quotes only to hold punctuation.
fn read_name(edit input: Scanner) -> Text {
  name = if input.skip_to_token() == '"' { read_quoted(edit input) } else { read_bare(edit input) }
  if unicode.trim(name).is_empty() { fail Problem { message: "expected a name" } }
  name
}

fn read_bare(edit input: Scanner) -> Text {
  start = input.offset()
  while input.peek_byte() is some(byte) and not punctuation.has(byte) and not is_at_arrow(input) {
    _ = input.next()
  }

  unicode.trim(input.text_since(start))
}

fn is_at_arrow(input: Scanner) -> Bool {
  var ahead = copy input
  ahead.eat("->")
}

fn read_quoted(edit input: Scanner) -> Text {
  if not input.eat_token("\"") { fail Problem { message: "expected text in quotes" } }

  var text = ""
  while not input.eat("\"") {
    if input.eat("\\") and input.peek() is not some('"' | '\\') {
      fail Problem { message: "in quotes, a backslash goes only before \" or \\" }
    }

    text.push_char(input.next() else fail Problem { message: "a quote isn't closed" })
  }

  text
}
