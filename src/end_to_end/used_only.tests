// The rows that `--used-only` hides and keeps.
import server/scenarios { CommandResult, read_file, run_command }
import ../helpers
import ../main { bands, check_report, texts, with_report }

test "only --used-only hides the record's fields that aren't sent, and they still count"
    with scenarios {
  file = """
    record Larkspur
      isbn
      title
        main
        subtitle
      contributors[]
        name
        bio
      subjects[]
        code
      audience
        min age
        max age
      published
    store Wholesale
      ISBN!
      Title!
      Author!
      Subject
    mappings
      copy isbn -> ISBN
      copy title.main -> Title
      merge(" & ") contributors.name -> Author
      copy subjects[1].code -> Subject

    """
  report = """
    Wholesale: 0 fields flagged, 5 not sent, 1 partly sent, 6 rows hidden
      subjects.code: partly sent

    """
  with_report(file, report, "--used-only", () => {
    expect texts("wholesale", "name")
      == "isbn, title, main, contributors, name, subjects, code, ISBN *, Title *, Author *, Subject"
    expect texts("wholesale", "partial") == "partly sent"
    expect run_command("in --out maps") == CommandResult {
      stdout: "Wholesale: 0 fields flagged, 5 not sent, 1 partly sent\n  subjects.code: partly sent\n",
    }

    expect texts("wholesale", "small").count("not sent") == 5
  })
}

test "--used-only hides the form's fields that nothing fills" with scenarios {
  file = """
    record Larkspur
      isbn
      authors[]
    store Retail
      SKU!
      Listing!
        Byline
        Tagline
        Extras
          Video
          Sample
      Offer
        Terms
          Condition!
          Gift wrap
      Awards[]
    mappings
      constant("LK") -> $prefix
      join("-") $prefix, isbn -> SKU
      copy authors -> Listing.Byline
      constant("New") -> Offer.Terms.Condition

    """
  report = """
    Retail: 1 field flagged, 0 not sent, 6 rows hidden
      Listing.Byline: repeating authors forced into one slot

    """
  with_report(file, report, "--used-only", () => {
    expect texts("retail", "name")
      == "isbn, authors, SKU *, Listing *, Byline, Offer, Terms, Condition *"
  })
}

test "--used-only never hides the flag of a required field that nothing fills" with scenarios {
  file = helpers.file_of("a;b", "x;y;g; price!; note", "copy a -> x")
  counts = "1 field flagged, 1 not sent, 3 rows hidden"
  report = "S: {counts}\n  g.price: required, but nothing fills it\n"
  with_report(file, report, "--used-only", () => {
    expect texts("s", "name") == "a, x, g, price *"
    expect texts("s", "message") == "required, but nothing fills it"
    expect texts("s", "quiet") == counts
    expect read_file("maps/s.svg") == run_command("in --used-only").stdout
  })
}

test "--used-only keeps an unfilled required group, but not its optional fields" with scenarios {
  file = """
    record R
      isbn
      title
    store Shop
      ISBN!
      Blurb
      Series
        Name!
        Number
      Carton!
        Units
        Weight
      Offer!
        Condition
        Gift wrap
    mappings
      copy isbn -> ISBN
      constant("New") -> Offer.Condition

    """
  report = """
    Shop: 2 fields flagged, 1 not sent, 6 rows hidden
      Series.Name: required, but nothing fills it
      Carton: required, but nothing fills it

    """
  check_report(file, report, "--used-only")
}

test "each store's hidden rows are counted by its own mappings, if it has any" with scenarios {
  file = """
    record Larkspur
      isbn
      title
    store Both
      ISBN
      Title
    mappings
      copy isbn -> ISBN
      copy title -> Title
    store Number
      ISBN
    mappings
      copy isbn -> ISBN
    store Name
      ISBN
      Title
    mappings
      copy title -> Title

    """
  report = """
    Both: 0 fields flagged, 0 not sent
    Number: 0 fields flagged, 1 not sent, 1 row hidden
    Name: 0 fields flagged, 1 not sent, 2 rows hidden

    """
  with_report(file, report, "--used-only", () => {
    expect read_file("maps/both.svg") == run_command("in -s Both").stdout
    expect texts("number", "name") == "isbn, ISBN" and texts("name", "name") == "title, Title"
  })
}

test "--used-only folds the same groups, and works with --store and --no-fold" with scenarios {
  file = """
    record Larkspur
      size
        width
        height
      cover
        image
        alt text
    store Shop
      Trim
        width
        height
      Art
        image
        credit
    mappings
      copy size -> Trim
      copy cover.image -> Art.image
    store Other
      Width
    mappings
      copy size.width -> Width

    """
  report = """
    Shop: 0 fields flagged, 1 not sent, 2 rows hidden
    Other: 0 fields flagged, 3 not sent, 4 rows hidden

    """
  with_report(file, report, "--used-only", () => {
    expect texts("shop", "name") == "size, cover, image, Trim, Art, image" and bands("shop") == 1
    expect texts("other", "name") == "size, width, Width" and bands("other") == 0

    expect run_command("in --out maps --used-only --no-fold --store Shop")
      == CommandResult { stdout: "Shop: 0 fields flagged, 1 not sent, 2 rows hidden\n" }
    expect texts("shop", "name")
      == "size, width, height, cover, image, Trim, width, height, Art, image"
    expect bands("shop") == 0
    expect read_file("maps/shop.svg") == run_command("in --used-only --no-fold -s Shop").stdout
  })
}

test "--used-only may leave an outline with no rows" with scenarios {
  file = """
    record Larkspur
      isbn
      title
        main
    store Blank
      ISBN
      Title
    mappings
    store Fixed
      Vendor!
      ISBN
    mappings
      constant("LARKSPUR") -> Vendor

    """
  report = """
    Blank: 0 fields flagged, 2 not sent, 5 rows hidden
    Fixed: 0 fields flagged, 2 not sent, 4 rows hidden

    """
  with_report(file, report, "--used-only", () => {
    expect texts("blank", "name") == "" and texts("blank", "heading") == "Larkspur, Blank"
    expect texts("fixed", "name") == "Vendor *" and texts("fixed", "keyword") == "constant"
  })
}
