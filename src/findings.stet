// Puts a store's flags and losses into words, for the picture and the terminal.
import ./crosswalk { Crosswalk }
import ./flags { Flags }

pub type Kind = unfilled | squeezed | contested | clashing

pub data Finding { kind: Kind, message: Text }

// One finding for each flag that a field of the form has.
pub fn about(crosswalk: Crosswalk, target: Size, raised: Flags) -> List<Finding> {
  claim result.is_empty() != raised.is_raised()
  claim result.count(finding => finding.kind is :unfilled) == Int(raised.is_unfilled)
  claim result.count(finding => finding.kind is :squeezed) == Int(raised.squeezed is not none)
  claim result.count(finding => finding.kind is :contested) == Int(raised.is_contested)
  claim result.count(finding => finding.kind is :clashing) == Int(raised.clashing is not none)

  var found = List<Finding>()
  if raised.is_unfilled {
    found.push(Finding { kind: :unfilled, message: "required, but nothing fills it" })
  }

  if raised.squeezed is some(source) {
    path = crosswalk.record.path(source)
    message = if crosswalk.form.fields[target].levels == 0 {
      "repeating {path} forced into one slot"
    } else {
      "nested lists of {path} flattened"
    }

    found.push(Finding { kind: :squeezed, message })
  }

  if raised.is_contested {
    message = "{crosswalk.writers[target].size} mappings compete for one slot"
    found.push(Finding { kind: :contested, message })
  }

  if raised.clashing is some(other) {
    message = "shares an entry with {crosswalk.form.path(other)}, from another list"
    found.push(Finding { kind: :clashing, message })
  }

  found
}

// Whether a field of the record holds a value that the store never gets.
pub fn is_lost(crosswalk: Crosswalk, source: Size) -> Bool {
  claim result
    == (crosswalk.record.fields[source].end == source + 1
      and every mapping in crosswalk.mappings { not mapping.inputs.has(:field(source)) })

  not crosswalk.record.is_group(source) and crosswalk.readers[source].is_empty()
}

pub fn summary(crosswalk: Crosswalk, all_flags: [Flags]) -> Text {
  flagged = all_flags.count(raised => raised.is_raised())
  lost = List.filled_by(crosswalk.record.fields.size, id => is_lost(crosswalk, id)).count(it => it)
  "{flagged.with_noun("field", "fields")} flagged, {lost.with_commas()} not sent"
}

pub fn report(crosswalk: Crosswalk) -> Text {
  all_flags = flags.of(crosswalk)
  var text = "{crosswalk.form.title}: {summary(crosswalk, all_flags)}\n"
  for target, raised in all_flags {
    for finding in about(crosswalk, target, raised) {
      text.add("  {crosswalk.form.path(target)}: {finding.message}\n")
    }
  }

  text
}
