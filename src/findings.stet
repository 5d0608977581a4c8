// Puts a store's flags and losses into words, for the picture and the terminal.
import ./crosswalk { Crosswalk }
import ./flags { Flags, has_flag }
import ./losses
import ./view { View }

pub type Kind = unfilled | squeezed | contested | clashing

pub data Finding { kind: Kind, message: Text }

// One finding for each flag that a field of the form has.
pub fn about(crosswalk: Crosswalk, target: Size, raised: Flags) -> List<Finding> {
  claim result.is_empty() != has_flag(raised)
  claim result.count(finding => finding.kind is :unfilled) == Int(raised.is_unfilled)
  claim result.count(finding => finding.kind is :squeezed) == Int(raised.squeezed is not none)
  claim result.count(finding => finding.kind is :contested) == Int(raised.is_contested)
  claim result.count(finding => finding.kind is :clashing) == Int(raised.clashing is not none)

  var found = List<Finding>()
  if raised.is_unfilled {
    found.push(Finding { kind: :unfilled, message: "required, but nothing fills it" })
  }

  if raised.squeezed is some(source) {
    path = crosswalk.record.path(source)
    message = if crosswalk.form.fields[target].levels == 0 {
      "repeating {path} forced into one slot"
    } else {
      "nested lists of {path} flattened"
    }

    found.push(Finding { kind: :squeezed, message })
  }

  if raised.is_contested {
    message = "{crosswalk.writers[target].size} mappings compete for one slot"
    found.push(Finding { kind: :contested, message })
  }

  if raised.clashing is some(other) {
    message = "shares an entry with {crosswalk.form.path(other)}, from another list"
    found.push(Finding { kind: :clashing, message })
  }

  found
}

pub fn summary(crosswalk: Crosswalk, view: View) -> Text {
  flagged = view.flags.count(raised => raised.is_raised())
  lost = List
    .filled_by(crosswalk.record.fields.size, id => losses.is_lost(crosswalk, id))
    .count(it => it)
  var counts = "{flagged.with_noun("field", "fields")} flagged, {lost.with_commas()} not sent"
  partial = losses.partly_sent(crosswalk).size
  if partial > 0 { counts.add(", {partial.with_commas()} partly sent") }
  if view.hidden_count > 0 {
    counts.add(", {view.hidden_count.with_noun("row", "rows")} hidden")
  }

  counts
}

pub fn report(crosswalk: Crosswalk, view: View) -> Text {
  var text = "{crosswalk.form.title}: {summary(crosswalk, view)}\n"
  for target, raised in view.flags {
    for finding in about(crosswalk, target, raised) {
      text.add("  {crosswalk.form.path(target)}: {finding.message}\n")
    }
  }

  for source in losses.partly_sent(crosswalk) {
    text.add("  {crosswalk.record.path(source)}: partly sent\n")
  }

  text
}
