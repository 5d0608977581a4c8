// What picks and merges do to the flags, the folds and the partly sent marks.
import server/scenarios
import ../main { bands, check_report, saved_picture, with_report }
import ../shapes

test "picks and a merge clear the squeezes of a retailer's form" with scenarios {
  file = """
    record Larkspur
      title
      contributors[]
        given name
        family name
      subjects[]
        code
      keywords[]
      size
        width
        height
      prices[]
        amount
        currency
    store Retail
      Title!
      Primary author!
        First!
        Last!
      Others[]
        First!
        Last!
      Category 1!
      Category 2
      Category 3
      Keywords
      Trim
        width
        height
      US price!
      UK price
    mappings
      copy title -> Title
      copy contributors[1].given name -> Primary author.First
      copy contributors[1].family name -> Primary author.Last
      copy contributors[2..].given name -> Others.First
      copy contributors[2..].family name -> Others.Last
      lookup("shelves") subjects[1].code -> Category 1
      lookup("shelves") subjects[2].code -> Category 2
      lookup("shelves") subjects[3].code -> Category 3
      merge("; ") keywords -> Keywords
      copy size -> Trim
      copy prices["USD"].amount -> US price
      copy prices["GBP"].amount -> UK price

    """
  report = """
    Retail: 0 fields flagged, 1 not sent, 2 partly sent
      subjects.code: partly sent
      prices.amount: partly sent

    """
  with_report(file, report, () => {
    shown = shapes.read_shapes(saved_picture("retail"))
    expect shapes.of_class(shown, "wire").all(wire => wire.kind() != "squeezed")
    expect bands("retail") == 1
      and shapes.of_class(shown, "small").count(it => it.text == "width, height") == 2
  })
}

test "each pick and each merge takes off one list of several" with scenarios {
  file = """
    record R
      editions[]
        prices[]
          amount
    store One price
      Both picked!
      Outer picked
      Inner picked
    mappings
      copy editions[1].prices["USD"].amount -> Both picked
      copy editions[1].prices.amount -> Outer picked
      copy editions.prices[2..].amount -> Inner picked
    store Merged
      Once
      Twice
      For each edition[]
    mappings
      merge("/") editions.prices.amount -> $each
      copy $each -> Once
      merge("; ") $each -> Twice
      copy $each -> For each edition
    store Split by edition
      First[]
      Later[]
    mappings
      copy editions[1].prices.amount -> First
      copy editions[2..].prices.amount -> Later
    store Several picks
      Lead
      First[]
      Later[]
    mappings
      copy editions[1].prices[1].amount -> Lead
      copy editions[1].prices[2..].amount -> First
      merge editions[2..].prices.amount -> Later

    """
  report = """
    One price: 2 fields flagged, 0 not sent, 1 partly sent
      Outer picked: repeating editions.prices.amount forced into one slot
      Inner picked: repeating editions.prices.amount forced into one slot
      editions.prices.amount: partly sent
    Merged: 1 field flagged, 0 not sent
      Once: repeating editions.prices.amount forced into one slot
    Split by edition: 1 field flagged, 0 not sent
      Later: nested lists of editions.prices.amount flattened
    Several picks: 0 fields flagged, 0 not sent, 1 partly sent
      editions.prices.amount: partly sent

    """
  check_report(file, report)
}

test "a list is still flagged on any route that keeps it" with scenarios {
  file = """
    record R
      isbn
      authors[]
        first
        last
      subjects[]
    store Shop
      SKU
      Byline!
      Joined
      Half picked
      Two routes
      Top three
      Top three merged
      Category
    mappings
      merge isbn -> SKU
      join(" ") authors.first, authors.last -> $names
      merge(" & ") $names -> Byline
      join(" & ") authors.last -> Joined
      join(" ") authors[1].first, authors.last -> Half picked
      merge(", ") authors.first -> $firsts
      join(" ") $firsts, authors.first -> Two routes
      copy subjects[1..3] -> Top three
      merge("; ") subjects[1..3] -> Top three merged
      copy subjects[1] -> Category
      copy subjects[2] -> Category

    """
  report = """
    Shop: 5 fields flagged, 0 not sent, 1 partly sent
      Joined: repeating authors.last forced into one slot
      Half picked: repeating authors.last forced into one slot
      Two routes: repeating authors.first forced into one slot
      Top three: repeating subjects forced into one slot
      Category: 2 mappings compete for one slot
      subjects: partly sent

    """
  check_report(file, report)
}

test "a split's list is squeezed on the route with no merge, where mappings also compete"
    with scenarios {
  file = """
    record R
      title
      keywords[]
    store Shop
      Search
      Tags[]
      Lead
    mappings
      split(" ") keywords -> $word, Tags
      lookup("synonyms") $word -> Search
      copy title -> Search
      constant("book") -> Search
      copy title -> Tags
      merge(", ") $word -> Lead

    """
  report = """
    Shop: 1 field flagged, 0 not sent
      Search: repeating keywords forced into one slot
      Search: 3 mappings compete for one slot

    """
  check_report(file, report)
}

test "a group's picks apply to each of its fields, and keep it open" with scenarios {
  file = """
    record R
      editions[]
        isbn
        size
          width
          height
    store Whole
      Editions[]
        isbn
        size
          width
          height
    mappings
      copy editions -> Editions
    store First two
      Editions[]
        isbn
        size
          width
          height
    mappings
      copy editions[1..2] -> Editions
    store Paperback
      Trim!
        width!
        height!
    mappings
      copy editions["paperback"].size -> Trim

    """
  report = """
    Whole: 0 fields flagged, 0 not sent
    First two: 0 fields flagged, 0 not sent, 3 partly sent
      editions.isbn: partly sent
      editions.size.width: partly sent
      editions.size.height: partly sent
    Paperback: 0 fields flagged, 1 not sent, 2 partly sent
      editions.size.width: partly sent
      editions.size.height: partly sent

    """
  with_report(file, report, () => {
    expect bands("whole") == 1 and bands("first-two") == 0 and bands("paperback") == 0
  })
}

test "a field is partly sent unless its picks cover every position, or it's also read whole"
    with scenarios {
  file = """
    record R
      tags[]
    store Gap
      Main
      More[]
    mappings
      copy tags[1] -> Main
      copy tags[3..] -> More
    store Overlap
      Top[]
      More[]
    mappings
      copy tags[3..] -> More
      copy tags[1..4] -> Top
    store Closed
      Main
      More[]
    mappings
      copy tags[1] -> Main
      copy tags[2..50] -> More
    store Words
      Main
      More[]
    mappings
      copy tags["1"] -> Main
      copy tags[2..] -> More
    store Also whole
      Main!
      All
    mappings
      copy tags[2] -> Main
      merge tags -> All

    """
  report = """
    Gap: 0 fields flagged, 0 not sent, 1 partly sent
      tags: partly sent
    Overlap: 0 fields flagged, 0 not sent
    Closed: 0 fields flagged, 0 not sent, 1 partly sent
      tags: partly sent
    Words: 0 fields flagged, 0 not sent, 1 partly sent
      tags: partly sent
    Also whole: 0 fields flagged, 0 not sent

    """
  check_report(file, report)
}
