// What a store's picture shows: its flags, its folds, and the fields that get a row.
import ./crosswalk { Crosswalk, Mapping }
import ./entries
import ./flags { Flags, has_flag }
import ./folding { is_foldable, is_in_fold }
import ./outline { Outline, is_inside }
import ./pairing { Fold, is_one_to_one, joins_groups }
import ./straight { runs_straight }

pub data View {
  flags: List<Flags>,  // for each field of the form
  folds: List<Fold>,
  record_rows: List<Size>,
  form_rows: List<Size>,
  hidden_count: Size = 0,  // the rows that `--used-only` took out of those two
}

pub spec fn is_picked(mappings: [Mapping], source: Size) -> Bool {
  any mapping in mappings {
    mapping.inputs.has(:field(source)) and not mapping.picks.is_empty()
  }
}

pub fn of(crosswalk: Crosswalk, may_fold: Bool = true) -> View {
  claim result.flags == flags.of(crosswalk)
  claim every fold in result.folds {
    joins_groups(crosswalk, fold) and is_one_to_one(crosswalk, fold)
  }

  claim every fold in result.folds { runs_straight(crosswalk, fold) }
  claim may_fold or result.folds.is_empty()

  // A group that's copied one to one, runs straight and has no flag does fold, or else one around
  // it does.
  claim every fold: Fold {
    if may_fold and is_foldable(crosswalk, result.flags, fold) {
      is_in_fold(crosswalk.form, result.folds, fold.target)
    }
  }

  // A band has a row at each end, so no fold is hidden inside another.
  claim every fold in result.folds {
    result.record_rows.has(fold.source) and result.form_rows.has(fold.target)
  }

  // Folding never hides a flag.
  claim every target, raised in result.flags {
    if has_flag(raised) { result.form_rows.has(target) }
  }

  // Nor does it hide a value that's read through a pick, as any that's partly sent is.
  claim every source, field in crosswalk.record.fields {
    if field.end == source + 1 and is_picked(crosswalk.mappings, source) {
      result.record_rows.has(source)
    }
  }

  // Two slots that are filled only from separate lists are both flagged, in rows of their own.
  claim every slot, raised in result.flags {
    every other, other_raised in result.flags {
      if entries.clash(crosswalk, slot, other) {
        has_flag(raised)
          and has_flag(other_raised)
          and result.form_rows.has(slot)
          and result.form_rows.has(other)
      }
    }
  } by {
    entries.clash_is_mutual(crosswalk, slot, other)
  }

  // The rows keep their order, and only a fold leaves one out.
  claim is_rising(result.record_rows) and is_rising(result.form_rows)
  claim every id in 0..crosswalk.record.fields.size {
    result.record_rows.has(id)
      != any fold in result.folds { is_inside(crosswalk.record, fold.source, id) }
  }

  claim every id in 0..crosswalk.form.fields.size {
    result.form_rows.has(id)
      != any fold in result.folds { is_inside(crosswalk.form, fold.target, id) }
  }

  all_flags = flags.of(crosswalk)
  folds: List<Fold> = if may_fold { folding.find_folds(crosswalk, all_flags) } else { [] }
  prove every inner in folds {
    every outer in folds { not is_inside(crosswalk.record, outer.source, inner.source) }
  } by {
    folding.sources_do_not_nest(crosswalk, outer, inner)
  }

  record_rows = rows(crosswalk.record, folds.map(fold => fold.source))
  form_rows = rows(crosswalk.form, folds.map(fold => fold.target))
  View { flags: all_flags, folds, record_rows, form_rows }
}

pub spec fn is_rising(ids: [Size]) -> Bool {
  every at in 1..ids.size { ids[at - 1] < ids[at] }
}

fn rows(outline: Outline, folded: [Size]) -> List<Size> {
  claim is_rising(result)
  claim every id in 0..outline.fields.size {
    result.has(id) != any group in folded { is_inside(outline, group, id) }
  }

  var is_hidden = List.filled(outline.fields.size, false)
  for at, group in folded {
    invariant every id, hidden in is_hidden {
      hidden == any done in folded[..at] { is_inside(outline, done, id) }
    }

    is_hidden[group + 1..outline.fields[group].end].fill(true)
  }

  var shown = List<Size>()
  for id, hidden in is_hidden {
    if not hidden { shown.push(id) }
  }

  shown
}
