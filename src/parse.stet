// Reads a crosswalk file: one record, and then each store's form and mappings.
import unicode
import ./crosswalk { Crosswalk }
import ./outline { Outline }
import ./resolve { Resolver }
import ./syntax { Problem }

pub data Mistake { line: Int, message: Text }

data Line { number: Int, indent: Str, text: Str }

type Heading = record | store | mappings

// A heading at the margin, and the indented lines below it.
data Section { heading: Heading, title: Str, line: Int, body: List<Line> }

// Returns a crosswalk for each store, in the file's order.
pub fn crosswalks(text: Str) -> List<Crosswalk> {
  sections = read_sections(text)
  [first, ..] = sections else fail Mistake { line: 1, message: "there's no record" }
  if first.heading is not :record {
    fail Mistake { line: first.line, message: "the record has to come first" }
  }

  record = read_outline(first)
  var stores = List<Crosswalk>(), store_lines = Map<Text, Int>()
  for at in 1..sections.size {
    section = sections[at]
    match section.heading {
      :record => fail Mistake { line: section.line, message: "there can be only one record" }
      :store => {
        stores.push(Crosswalk(record, read_outline(section)))
        reserve_slug(edit store_lines, section)
      }
      :mappings => {
        if sections[at - 1].heading is not :store or not section.title.is_empty() {
          fail Mistake {
            line: section.line,
            message: "`mappings` goes on a line of its own, after a store's fields",
          }
        }

        store = stores.remove(stores.size - 1)
        stores.push(read_mappings(store, section))
      }
    }
  }

  if stores.is_empty() {
    fail Mistake { line: first.line, message: "no store follows the record" }
  }

  stores
}

// Each store needs a file name of its own, or one picture would overwrite another.
fn reserve_slug(edit store_lines: Map<Text, Int>, store: Section) {
  slug = crosswalk.slug(store.title)
  if slug.is_empty() {
    fail Mistake { line: store.line, message: "the store's name needs a letter or a digit" }
  }

  key = crosswalk.store_key(store.title)
  if store_lines.get(key) is some(earlier) {
    fail Mistake { line: store.line, message: "the store on line {earlier} is also {slug}.svg" }
  }

  store_lines[key] = store.line
}

fn read_sections(text: Str) -> List<Section> {
  var sections = List<Section>()
  for index, whole in text.trim_prefix("\u{feff}").lines() {
    number = index + 1
    if first_control(whole) is some(found) {
      fail Mistake { line: number, message: "there's a control character in this line: {found}" }
    }

    content = unicode.trim(whole)
    if content.is_empty() { continue }

    (indent, _) = unicode.split_prefix_where(whole, c => c.is_space())
    if content.starts_with("#") {
      is_in_form = not indent.is_empty() and sections.last()?.heading == :store
      if is_in_form and syntax.ends_in_required_mark(content) {
        fail Mistake {
          line: number,
          message: "if this is a required field, put its name in quotes;"
            + " if it's a comment, start it at the margin",
        }
      }

      continue
    }

    if indent.is_empty() {
      sections.push(read_heading(content, number))
    } else {
      edit section = sections.last()
        else fail Mistake { line: number, message: "expected `record NAME` at the margin" }

      section.body.push(Line { number, indent, text: content })
    }
  }

  sections
}

// It can't be seen, so it goes by its code and its place, as in "U+200F at column 9".
fn first_control(line: Str) -> Text? {
  var column = 0
  for c in line.chars {
    column += 1
    if c != '\t' and c.is_unsafe_to_print() {
      return "U+{Int(c).hex(4).upper_ascii()} at column {column}"
    }
  }

  none
}

fn read_heading(text: Str, line: Int) -> Section {
  (word, rest) = unicode.split_prefix_where(text, c => not c.is_space())
  heading = Heading.from_name(word) else fail Mistake {
    line,
    message: "expected `record NAME`, `store NAME`, `mappings` or an indent",
  }

  Section { heading, title: unicode.trim(rest), line, body: [] }
}

fn read_outline(section: Section) -> Outline {
  kind = section.heading.name
  if section.title.is_empty() {
    fail Mistake { line: section.line, message: "the {kind} needs a name" }
  }

  if section.body.is_empty() {
    fail Mistake { line: section.line, message: "the {kind} has no fields" }
  }

  var outline = Outline(section.title), open = List<Size>()  // the last field and its groups
  for line in section.body {
    add_field(edit outline, edit open, section, line) catch problem {
      fail Mistake { line: line.number, message: problem.message }
    }
  }

  outline
}

fn add_field(edit outline: Outline, edit open: List<Size>, section: Section, line: Line) {
  // A field has the same position in the outline as its line has in the section.
  if open.last() is some(last) and not is_deeper(line, section.body[last]) {
    sibling = open.find_where(id => section.body[id].indent == line.indent)
      else fail Problem { message: "the indent doesn't line up with a field above" }

    open.truncate(sibling)
  }

  field = syntax.field_line(line.text)
  if field.is_required and section.heading is :record {
    fail Problem { message: "only a store's field can be required" }
  }

  parent: Size? = open.last()
  if outline.child(parent, field.name) is some(twin) {
    fail Problem { message: "`{field.name}` is already on line {outline.fields[twin].line}" }
  }

  open.push(outline.add(parent, field.name, line.number, field.repeats, field.is_required))
}

fn is_deeper(line: Line, above: Line) -> Bool {
  line.indent.size > above.indent.size and line.indent.starts_with(above.indent)
}

fn read_mappings(take store: Crosswalk, section: Section) -> Crosswalk {
  var resolver = Resolver(store)
  for line in section.body {
    resolver.add(syntax.mapping_line(line.text), line.number) catch problem {
      fail Mistake { line: line.number, message: problem.message }
    }
  }

  if resolver.first_unused() is some((name, line)) {
    fail Mistake { line, message: "no line below uses `${name}`" }
  }

  resolver.crosswalk
}
