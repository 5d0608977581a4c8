// Runs the real main on a simulated machine. The tests here are of saving pictures and choosing
// stores. Those of other subjects are in end_to_end/, and use the same helpers.
import server/scenarios { CommandResult, check_concurrent, read_file, run_command, write_file }
import ./helpers
import ./shapes

// Runs a test's commands on a machine that has this text in the file "in".
pub fn with_input(text: [u8], scene: fn()) {
  scenarios.run(main, autostart: false, files: [("in", text)], scene)
}

// Saves the file's pictures in maps/ and expects this report. Then `scene` can look at them.
pub fn with_report(file: [u8], report: Str, options: Str = "", scene: fn()) {
  with_input(file, () => {
    expect run_command("in --out maps {options}") == CommandResult { stdout: report }
    scene()
  })
}

pub fn check_report(file: [u8], report: Str, options: Str = "") {
  with_report(file, report, options, () => {})
}

pub fn refusal(exit_code: Int, message: Str) -> CommandResult {
  CommandResult { exit_code, stderr: "crosswalk: {message}\n" }
}

// Expects a run that would save pictures to be refused, with no file made or changed.
pub fn check_refused(file: [u8], exit_code: Int, message: Str, options: Str = "") {
  with_input(file, () => {
    before = all_files()
    expect run_command("in --out maps {options}") == refusal(exit_code, message)
    expect all_files() == before
  })
}

fn all_files() -> Map<Text, List<u8>> { scenarios.main_host().edit_disk(disk => copy disk.files) }

pub fn saved_picture(slug: Str) -> Text {
  read_file("maps/{slug}.svg") else panic("no picture of {slug}")
}

// How many bands a store's saved picture has.
pub fn bands(slug: Str) -> Int { saved_picture(slug).count("one to one") }

// The texts of one class in a store's saved picture, with the record's before the form's.
pub fn texts(slug: Str, class: Str) -> Text {
  shapes.of_class(shapes.read_shapes(saved_picture(slug)), class).map(it => copy it.text).join(", ")
}

// Saving pictures.

const heron: [u8] = embed "../examples/heron.crosswalk"

const heron_report = """
  Pageturn Books: 4 fields flagged, 4 not sent
    Author: repeating contributors.first name forced into one slot
    Category: repeating subjects forced into one slot
    Age range: required, but nothing fills it
    Price: repeating prices.amount forced into one slot
  Inkwell Digital: 0 fields flagged, 7 not sent
  Corner Shelf Wholesale: 5 fields flagged, 9 not sent
    Listing.Byline: repeating contributors.first name forced into one slot
    Listing.Notes: 2 mappings compete for one slot
    Carton.Units per carton: required, but nothing fills it
    Trade price.amount: repeating prices.amount forced into one slot
    Trade price.currency: repeating prices.currency forced into one slot

  """

test "each store's picture is saved, and its flags are listed" with scenarios {
  with_input(heron, () => {
    expect run_command("in --out maps/new") == CommandResult { stdout: heron_report }
    for slug in ["pageturn-books", "inkwell-digital", "corner-shelf-wholesale"] {
      printed = run_command("in --store {slug}").stdout
      expect printed.starts_with("<svg ") and read_file("maps/new/{slug}.svg") == printed
    }
  })
}

const readme: [u8] = embed "../README.md"
const first_example: [u8] = embed "../examples/shop.crosswalk"

// Whether README.md has these lines as a whole block of code.
fn is_in_readme(text: Str) -> Bool {
  lines = text.lines().map(line => if line.is_empty() { "" } else { "    {line}" })
  readme.contains("\n\n{lines.join("\n")}\n\n")
}

test "README.md shows its first example, and what that prints" with scenarios {
  expect is_in_readme(first_example.utf8_lossy())
  with_input(first_example, () => {
    saved = run_command("in --out maps")
    expect saved.exit_code == 0 and is_in_readme(saved.stdout)
    expect bands("corner-shop") == 1 and texts("corner-shop", "lost") == "blurb, not sent"
  })
}

test "an older picture is replaced" with scenarios {
  with_input(helpers.file_of("a", "x", ""), () => {
    write_file("s.svg", "older")
    expect run_command("in -o .").exit_code == 0
    expect read_file("s.svg") == run_command("in").stdout
  })
}

test "files that can't be read or written are reported" with scenarios {
  text = helpers.file_of("a", "x", "")
  with_input(text, () => {
    expect run_command("x") == refusal(2, "\"x\": no such file or folder")
    expect run_command("in -o in").exit_code == 3
    write_file("s.svg", text)
    expect run_command("s.svg -o .") == refusal(2, "the picture of S would overwrite the input")
    expect read_file("s.svg") == text
  })
}

test "if any picture would land on the input, none is saved" with scenarios {
  with_input("", () => {
    write_file("maps/shop.svg", "record R\n  isbn\nstore First\n  ISBN\nstore Shop\n  ISBN\n")
    before = all_files()
    expect run_command("maps/shop.svg --out maps")
      == refusal(2, "the picture of Shop would overwrite the input")
    expect all_files() == before
  })
}

test "a save that fails stops the run, with the earlier pictures saved" with scenarios {
  with_input(heron, () => {
    write_file("maps/inkwell-digital.svg/in the way", "")
    stopped = run_command("in --out maps")
    expect stopped.exit_code == 3 and stopped.stdout == ""
    expect saved_picture("pageturn-books") == run_command("in -s pageturn-books").stdout
    expect read_file("maps/corner-shelf-wholesale.svg") is none
  })
}

test "two runs that save the same picture leave one of the two, whole" with scenarios {
  with_input(helpers.file_of("a; b", "x; b", "copy a -> x"), () => {
    check_concurrent("in -o maps", "in -o maps --no-fold")
  })
}

// Choosing stores.

const three_stores = """
  record R
    isbn
    title
  store Alder Books
    ISBN!
    Title!
  mappings
    copy isbn -> ISBN
  store Birch
    ISBN!
  mappings
    copy isbn -> ISBN
  store Cedar
    ISBN!
    Title
  mappings
    copy isbn -> ISBN
    copy title -> Title

  """

test "options choose one store, and turn folding off" with scenarios {
  with_input(heron, () => {
    expect run_command("in -o maps -s 'Inkwell Digital' --no-fold")
      == CommandResult { stdout: "Inkwell Digital: 0 fields flagged, 7 not sent\n" }
    expect read_file("maps/pageturn-books.svg") is none
    expect bands("inkwell-digital") == 0
    expect run_command("in -s inkwell-digital").stdout.count("one to one") == 3
    expect read_file("maps/inkwell-digital.svg")
      == run_command("in -s inkwell-digital --no-fold").stdout
  })
}

test "a store is found by its picture's name, and in any case" with scenarios {
  (title, wanted) = each(("J\u{30c}", "j\u{30c}"), ("Straße", "STRASSE"))
  file = "record R\n a\nstore {title}\n x\nstore Other\n x"
  check_report(file, "{title}: 0 fields flagged, 1 not sent\n", "-s {wanted}")
}

test "a store with punctuation in its names is found in a file from Windows" with scenarios {
  lines = [
    "\u{feff}record R",
    "\tsize",
    "\t\t" + `"height (\")"[]`,
    "\t\tweight",
    "store B&N (UK)",
    "\t" + `"Trim, in."!`,
    "\t" + `"No. of pages"!`,
    "mappings",
    "\t" + `copy size."height (\")" -> "Trim, in."`,
    "store Other",
    "\tx!",
  ]
  report = """
    B&N (UK): 2 fields flagged, 1 not sent
      Trim, in.: repeating size.height (") forced into one slot
      No. of pages: required, but nothing fills it

    """
  check_report(lines.join("\r\n") + "\r\n", report, "--store b-n-uk")
}

test "a picture is printed only if it's clear which" with scenarios {
  titles = "Pageturn Books, Inkwell Digital, Corner Shelf Wholesale"
  with_input(heron, () => {
    expect run_command("in") == refusal(2, "give --out FOLDER, or choose a --store from {titles}")
    expect run_command("in -s x") == refusal(2, "there's no store `x` among {titles}")
    write_file("one", helpers.file_of("a", "x", ""))
    expect run_command("one").stdout.ends_with("</svg>\n")
  })
}

test "each named store is drawn and listed once, in the file's order" with scenarios {
  report = """
    Alder Books: 1 field flagged, 1 not sent
      Title: required, but nothing fills it
    Cedar: 0 fields flagged, 0 not sent

    """
  options = "--store Cedar --store 'Alder Books' --store alder-books"
  with_report(three_stores, report, options, () => {
    expect read_file("maps/cedar.svg") is not none and read_file("maps/birch.svg") is none
  })
}

test "a name that matches no store stops the others being saved" with scenarios {
  check_refused(
    three_stores,
    2,
    "there's no store `Maple` among Alder Books, Birch, Cedar",
    "--store Maple --store Birch",
  )
}

test "whichever stores are named, either just those are drawn or the run is refused"
    with scenarios {
  // Each name, and the picture that it asks for.
  names = [
    ("Alder Books", "alder-books"),
    ("alder-books", "alder-books"),
    ("BIRCH", "birch"),
    ("Cedar", "cedar"),
    ("Maple", ""),
  ]
  named = List.filled_by(each(1..=3), _ => names[each(0..5)])
  options = named.map(name => "--store '{name.0}'").join(" ")
  slugs = ["alder-books", "birch", "cedar"]
  is_known = named.all(name => slugs.has(name.1))
  wanted = slugs.filter(slug => is_known and named.any(name => name.1 == slug))
  with_input(three_stores, () => {
    for slug in slugs { write_file("{slug}.svg", "stale") }
    saved = run_command("in --out . {options}")
    expect saved.exit_code == if is_known { 0 } else { 2 }
    expect saved.stdout == wanted.map(slug => run_command("in -o alone -s {slug}").stdout).join("")
    for slug in slugs {
      expect read_file("{slug}.svg") == (read_file("alone/{slug}.svg") else "stale")
    }

    printed = run_command("in {options}")
    if wanted is [only] {
      expect printed.exit_code == 0 and printed.stdout == read_file("{only}.svg")
    } else {
      expect printed.exit_code == 2 and printed.stdout == ""
    }
  })
}
