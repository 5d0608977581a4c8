// What a saved picture shows that the report doesn't: its bands and its tooltips.
import server/scenarios { read_file, run_command }
import ../main { bands, saved_picture, with_report }
import ../shapes

test "crossed copies stay open, and reordered or renamed ones fold" with scenarios {
  file = """
    record Press
      size
        width
        height
    store Crossed
      Trim
        width
        height
    mappings
      copy size.width -> Trim.height
      copy size.height -> Trim.width
    store Misnamed
      Trim
        Height
        Width
    mappings
      copy size.width -> Trim.Height
      copy size.height -> Trim.Width
    store Twisted
      Trim
        Tall
        Wide
    mappings
      copy size.width -> Trim.Wide
      copy size.height -> Trim.Tall
    store Reordered
      Trim
        Height
        Width
    mappings
      copy size.width -> Trim.Width
      copy size.height -> Trim.Height
    store Renamed
      Trim
        Wide
        Tall
    mappings
      copy size.width -> Trim.Wide
      copy size.height -> Trim.Tall

    """
  report = """
    Crossed: 0 fields flagged, 0 not sent
    Misnamed: 0 fields flagged, 0 not sent
    Twisted: 0 fields flagged, 0 not sent
    Reordered: 0 fields flagged, 0 not sent
    Renamed: 0 fields flagged, 0 not sent

    """
  with_report(file, report, () => {
    for slug in ["crossed", "misnamed", "twisted"] {
      expect bands(slug) == 0
      expect read_file("maps/{slug}.svg") == run_command("in -s {slug} --no-fold").stdout
    }

    expect bands("reordered") == 1 and bands("renamed") == 1
  })
}

test "a box's tooltip lists its `$names` among its fields, in the order written" with scenarios {
  file = """
    record R
      name
      published
    store Shop
      First
      Last
      Index
        Surname
        Sort name
      Year
      Month
    mappings
      split(" ") name -> $first, $last
      copy $first -> First
      copy $last -> Last
      copy $last -> Index.Surname
      join(", ") $last, $first -> Index.Sort name
      split("-") published -> Year, $m
      lookup("months") $m -> Month

    """
  with_report(file, "Shop: 0 fields flagged, 0 not sent\n", () => {
    expect shapes.tooltips(saved_picture("shop")).sorted() == [
      "join “, ”\nfrom $last\nfrom $first\nto Index.Sort name",
      "lookup months\nfrom $m\nto Month",
      "split “ ”\nfrom name\nto $first (First)\nto $last (Last, Index.Surname)",
      "split “-”\nfrom published\nto Year\nto $m",
    ]
  })
}
