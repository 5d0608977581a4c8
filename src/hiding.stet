// Hides the rows that a store doesn't use, for `--used-only`.
import ./crosswalk { Crosswalk }
import ./flags { Flags, has_flag }
import ./outline { Outline }
import ./pairing { Fold, is_one_to_one, joins_groups }
import ./view { View, is_rising }
import ./wiring { End, Wire }

// A mapping reads the record's field, or one inside it.
pub spec fn holds_source(crosswalk: Crosswalk, id: Size) -> Bool {
  any inner in 0..crosswalk.record.fields.size {
    crosswalk.record.is_on_path(id, inner)
      and any mapping in crosswalk.mappings { mapping.inputs.has(:field(inner)) }
  }
}

// A mapping fills the form's field, or one inside it.
pub spec fn holds_target(crosswalk: Crosswalk, id: Size) -> Bool {
  any inner in 0..crosswalk.form.fields.size {
    crosswalk.form.is_on_path(id, inner)
      and any mapping in crosswalk.mappings { mapping.outputs.has(:field(inner)) }
  }
}

pub spec fn holds_flag(form: Outline, all_flags: [Flags], id: Size) -> Bool {
  any inner, raised in all_flags { form.is_on_path(id, inner) and has_flag(raised) }
}

// If this end of a wire had a row, it still has.
pub spec fn keeps_row(before: View, after: View, end: End) -> Bool {
  match end {
    :source(id) => after.record_rows.has(id) == before.record_rows.has(id)
    :box(_) => true
    :target(id) => after.form_rows.has(id) == before.form_rows.has(id)
  }
}

// A required field that nothing fills has no line, but it keeps its row so that its flag is seen.
pub fn used_only(crosswalk: Crosswalk, whole: View) -> View {
  proved require whole.flags.size == crosswalk.form.fields.size
  proved require is_rising(whole.record_rows) and is_rising(whole.form_rows)
  proved require every fold in whole.folds {
    joins_groups(crosswalk, fold) and is_one_to_one(crosswalk, fold)
  }

  claim result.flags == whole.flags and result.folds == whole.folds

  // The rows that are left are those that hold a used field or a flag, in the same order.
  claim is_rising(result.record_rows) and is_rising(result.form_rows)
  claim every id: Size {
    result.record_rows.has(id) == (whole.record_rows.has(id) and holds_source(crosswalk, id))
  }

  claim every id: Size {
    result.form_rows.has(id)
      == (whole.form_rows.has(id)
        and (holds_target(crosswalk, id) or holds_flag(crosswalk.form, whole.flags, id)))
  }

  claim result.hidden_count + result.record_rows.size + result.form_rows.size
    == whole.record_rows.size + whole.form_rows.size

  // No flag is hidden.
  claim every id, raised in whole.flags {
    if has_flag(raised) { keeps_row(whole, result, :target(id)) }
  }

  // The same mappings are drawn, so `wiring.of` gives the same lines and bands as it did. None of
  // them loses the row at either end.
  claim every mapping in crosswalk.mappings {
    wiring.is_drawn(mapping, result) == wiring.is_drawn(mapping, whole)
  }

  claim every wire: Wire {
    if wiring.is_warranted(crosswalk, whole, wire) {
      keeps_row(whole, result, wire.from) and keeps_row(whole, result, wire.to)
    }
  }

  prove every fold in whole.folds {
    holds_source(crosswalk, fold.source) and holds_target(crosswalk, fold.target)
  } by {
    fold_is_used(crosswalk, fold)
  }

  is_read = crosswalk.readers.map(ids => not ids.is_empty())
  is_filled_or_flagged = List.filled_by(crosswalk.writers.size, id => {
    not crosswalk.writers[id].is_empty() or whole.flags[id].is_raised()
  })

  record_rows = rows_holding(crosswalk.record, whole.record_rows, is_read)
  form_rows = rows_holding(crosswalk.form, whole.form_rows, is_filled_or_flagged)
  hidden_count = whole.record_rows.size - record_rows.size + whole.form_rows.size - form_rows.size
  View { ..whole, record_rows, form_rows, hidden_count }
}

proof fn fold_is_used(crosswalk: Crosswalk, fold: Fold) {
  require joins_groups(crosswalk, fold) and is_one_to_one(crosswalk, fold)
  claim holds_source(crosswalk, fold.source) and holds_target(crosswalk, fold.target)

  // The record's group ends with a field that holds a value, so that one is copied.
  outline.spans_nest(crosswalk.record, fold.source, crosswalk.record.fields[fold.source].end - 1)

  // So does the form's.
  outline.spans_nest(crosswalk.form, fold.target, crosswalk.form.fields[fold.target].end - 1)
}

// The rows of the fields that are wanted, and of the groups around them, whether folded or open.
fn rows_holding(outline: Outline, rows: [Size], is_wanted: [Bool]) -> List<Size> {
  proved require is_wanted.size == outline.fields.size and is_rising(rows)
  claim is_rising(result) and result.size <= rows.size
  claim every id: Size {
    result.has(id)
      == (rows.has(id)
        and any inner, wanted in is_wanted { wanted and outline.is_on_path(id, inner) })
  }

  var is_kept = List.filled(outline.fields.size, false), next_wanted = outline.fields.size
  for id, field in reverse outline.fields {
    invariant id <= next_wanted and (next_wanted == is_wanted.size or is_wanted[next_wanted])
    invariant every inner in id..next_wanted { not is_wanted[inner] }
    invariant every done in id..is_kept.size {
      is_kept[done] == any inner, wanted in is_wanted { wanted and outline.is_on_path(done, inner) }
    }

    if is_wanted[id] { next_wanted = id }
    is_kept[id] = next_wanted < field.end
  }

  rows.filter(id => is_kept[id])
}
