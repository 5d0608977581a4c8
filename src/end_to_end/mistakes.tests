// Files that are refused, and some that come close to it.
import server/scenarios { read_file, run_command, write_file }
import ../helpers
import ../main { check_refused, check_report, refusal, with_input }

test "a mistake in a later store is reported with its line, and nothing is saved" with scenarios {
  file = helpers.file_of("a", "x", "") + "store T\n y\nmappings\n copy b -> y"
  check_refused(file, 1, "line 10: R has no field `b`")
}

test "a mistake in any store stops the others being printed, and spares older pictures"
    with scenarios {
  with_input(helpers.file_of("a", "x", "") + "store T\n y\n y", () => {
    write_file("s.svg", "older")
    for command in ["in -s S", "in -s S -o ."] {
      expect run_command(command) == refusal(1, "line 9: `y` is already on line 8")
    }

    expect read_file("s.svg") == "older"
  })
}

const comment_mistake =
  "if this is a required field, put its name in quotes; if it's a comment, start it at the margin"

test "a required field that looks like a comment is a mistake, and nothing is saved"
    with scenarios {
  file = """
    record Press
      isbn
    store Shop
      ISBN!
      # of pages!
    mappings
      copy isbn -> ISBN

    """
  check_refused(file, 1, "line 5: {comment_mistake}")
}

test "invisible characters don't hide a required field that looks like a comment" with scenarios {
  form = "ISBN!;# of pages!\u{200b} \u{2060}"
  file = helpers.file_of("isbn", form, "copy isbn -> ISBN")
  check_refused(file, 1, "line 5: {comment_mistake}")
}

test "other comments are skipped, and a name in quotes may begin with #" with scenarios {
  file = """
    record Press
      # Keep this short!
      keywords[]
    store Shop
      "# of pages"!
    # Age range!
      # Ask the store about this one.
      Series
        Name!
      Keywords
      Notes!
    mappings
      # Mind the limit!
      join("; ") keywords -> Keywords
      constant("") -> Notes

    """
  report = """
    Shop: 3 fields flagged, 0 not sent
      # of pages: required, but nothing fills it
      Series.Name: required, but nothing fills it
      Keywords: repeating keywords forced into one slot

    """
  check_report(file, report)
}

const full_width_mistake =
  "this name ends in a full-width mark, so type `!` or `[]` instead, or quote the name"

test "a full-width required mark is a mistake, and nothing is saved" with scenarios {
  file = helpers.file_of("title", "ISBN！;Title", "copy title -> Title")
  check_refused(file, 1, "line 4: {full_width_mistake}")
}

test "a full-width repeating mark is a mistake, and nothing is saved" with scenarios {
  file = helpers.file_of("isbn;著者［］", "Author", "copy 著者［］ -> Author")
  check_refused(file, 1, "line 3: {full_width_mistake}")
}

test "a mark is plain text in quotes, inside a name and inside a comment" with scenarios {
  file = """
    record R
      price
    store Shop
      # Careful! Ask the store first.
      "新刊！"!
      価格［税込］!
    mappings
      copy price -> 価格［税込］

    """
  report = """
    Shop: 1 field flagged, 0 not sent
      新刊！: required, but nothing fills it

    """
  check_report(file, report)
}

test "a control character's message says which it is, and where" with scenarios {
  file = helpers.file_of("isbn; # שלום\u{200f}", "ISBN", "copy isbn -> ISBN")
  check_refused(file, 1, "line 3: there's a control character in this line: U+200F at column 9")
}

test "a missing field's message points to one that only looks the same" with scenarios {
  file = helpers.file_of("first\u{a0}name", "First", "copy first name -> First")
  check_refused(
    file,
    1,
    "line 6: R has no field `first name`; line 2 spells it with other characters",
  )
}

test "copying a group is a mistake if a field has no namesake, whichever store is chosen"
    with scenarios {
  file = """
    record R
      size
        width
        height
    store Fine
      Width
    mappings
      copy size.width -> Width
    store Shop
      Trim
        width
        Height
    mappings
      copy size -> Trim

    """
  check_refused(file, 1, "line 14: Shop has no field `Trim.height`", "--store Fine")
}

test "a `$name` that nothing uses is a mistake, even if the split's other part is used"
    with scenarios {
  file = """
    record R
      published
    store Shop
      Year
    mappings
      split("-") published -> $year, $month
      copy $year -> Year

    """
  check_refused(file, 1, "line 6: no line below uses `$month`")
}

test "two stores whose names differ only in case are a mistake" with scenarios {
  file = "record R\n  isbn\nstore Straße\n  ISBN\nstore STRASSE\n  ISBN\n"
  check_refused(file, 1, "line 5: the store on line 3 is also strasse.svg")
}

test "a pick on a name without [] is a mistake, and nothing is saved" with scenarios {
  file = """
    record R
      authors[]
        name
    store Shop
      Author
      Editor
    mappings
      copy authors[1].name -> Author
      copy authors.name[2] -> Editor

    """
  check_refused(file, 1, "line 9: `authors.name` has no [], so it can't have a pick")
}

test "a range that doesn't rise is a mistake, and nothing is saved" with scenarios {
  file = """
    record R
      subjects[]
    store Shop
      Top[]
      More[]
    mappings
      copy subjects[1..2] -> Top
      copy subjects[3..3] -> More

    """
  check_refused(file, 1, "line 8: a range has to end after it starts")
}
