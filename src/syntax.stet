// Reads single lines of a crosswalk file. What the names refer to is settled in ./parse.
import scan { Scanner }
import unicode

// What's wrong with a line. Its reader adds the line's number.
pub data Problem { message: Text }

pub data FieldLine { name: Text, repeats: Bool, is_required: Bool }

const punctuation = ascii_set(".,\"[]!$#>")

// Reads a line such as `authors[]!`.
pub fn field_line(line: Str) -> FieldLine {
  var input = scan.new(line)
  name = read_name(edit input)
  repeats = input.eat_token("[]")
  is_required = input.eat_token("!")
  if input.skip_to_token() is not none {
    fail Problem {
      message: "expected a name, then [] if it repeats, then ! if it's required"
        + " (a name with punctuation goes in quotes)",
    }
  }

  FieldLine { name, repeats, is_required }
}

// A name may hold spaces, as a form's labels do. It needs quotes only to hold punctuation.
fn read_name(edit input: Scanner) -> Text {
  name = if input.skip_to_token() == '"' { read_quoted(edit input) } else { read_bare(edit input) }
  if unicode.trim(name).is_empty() { fail Problem { message: "expected a name" } }
  name
}

fn read_bare(edit input: Scanner) -> Text {
  start = input.offset()
  while input.peek_byte() is some(byte) and not punctuation.has(byte) and not is_at_arrow(input) {
    _ = input.next()
  }

  unicode.trim(input.text_since(start))
}

fn is_at_arrow(input: Scanner) -> Bool {
  var ahead = copy input
  ahead.eat("->")
}

fn read_quoted(edit input: Scanner) -> Text {
  if not input.eat_token("\"") { fail Problem { message: "expected text in quotes" } }

  var text = ""
  while not input.eat("\"") {
    if input.eat("\\") and input.peek() is not some('"' | '\\') {
      fail Problem { message: "in quotes, a backslash goes only before \" or \\" }
    }

    text.push_char(input.next() else fail Problem { message: "a quote isn't closed" })
  }

  text
}
