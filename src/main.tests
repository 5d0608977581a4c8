// These tests run the real main on a simulated machine.
import server/scenarios { CommandResult, run_command }
import ./helpers

const heron: [u8] = embed "../examples/heron.crosswalk"

const heron_report = """
  Pageturn Books: 4 fields flagged, 4 not sent
    Author: repeating contributors.first name forced into one slot
    Category: repeating subjects forced into one slot
    Age range: required, but nothing fills it
    Price: repeating prices.amount forced into one slot
  Inkwell Digital: 0 fields flagged, 7 not sent
  Corner Shelf Wholesale: 5 fields flagged, 9 not sent
    Listing.Byline: repeating contributors.first name forced into one slot
    Listing.Notes: 2 mappings compete for one slot
    Carton.Units per carton: required, but nothing fills it
    Trade price.amount: repeating prices.amount forced into one slot
    Trade price.currency: repeating prices.currency forced into one slot

  """

// Runs a test's commands on a machine that has this text in the file "in".
fn with_input(text: [u8], scene: fn()) {
  scenarios.run(main, autostart: false, files: [("in", text)], scene)
}

test "each store's flags are listed" with scenarios {
  with_input(heron, () => {
    expect run_command("in") == CommandResult { stdout: heron_report }
  })
}

test "a mistake is reported with its line" with scenarios {
  with_input(helpers.file_of("a", "x", "copy b -> x"), () => {
    expect run_command("in")
      == CommandResult { exit_code: 1, stderr: "crosswalk: line 6: R has no field `b`\n" }
    expect run_command("x")
      == CommandResult { exit_code: 2, stderr: "crosswalk: \"x\": no such file or folder\n" }
    expect run_command("--help").stdout.contains("usage")
  })
}
