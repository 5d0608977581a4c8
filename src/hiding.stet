// Hides the rows that a store doesn't use, for `--used-only`.
import ./crosswalk { Crosswalk }
import ./folding { View }
import ./outline { Outline }

// A required field that nothing fills has no line, but it keeps its row so that its flag is seen.
pub fn used_only(crosswalk: Crosswalk, take whole: View) -> View {
  is_read = crosswalk.readers.map(ids => not ids.is_empty())
  is_filled_or_flagged = List.filled_by(crosswalk.writers.size, id => {
    not crosswalk.writers[id].is_empty() or whole.flags[id].is_raised()
  })

  record_rows = rows_holding(crosswalk.record, whole.record_rows, is_read)
  form_rows = rows_holding(crosswalk.form, whole.form_rows, is_filled_or_flagged)
  hidden_count = whole.record_rows.size - record_rows.size + whole.form_rows.size - form_rows.size
  View { ..whole, record_rows, form_rows, hidden_count }
}

// The rows of the fields that are wanted, and of the groups around them, whether folded or open.
fn rows_holding(outline: Outline, rows: [Size], is_wanted: [Bool]) -> List<Size> {
  var is_kept = List.filled(outline.fields.size, false), next_wanted = outline.fields.size
  for id, field in reverse outline.fields {
    if is_wanted[id] { next_wanted = id }
    is_kept[id] = next_wanted < field.end
  }

  rows.filter(id => is_kept[id])
}
