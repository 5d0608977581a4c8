// Decides whether a group's copies run straight, so that a band would hide no slip.
import ./crosswalk { Crosswalk }
import ./folding { Fold, Pair, is_leaf_of, is_sole_copy }

// `pair` is one of the copies that fill the form's group.
pub spec fn is_copy_into(crosswalk: Crosswalk, group: Size, pair: Pair) -> Bool {
  pair.source < crosswalk.record.fields.size
    and is_leaf_of(crosswalk.form, group, pair.target)
    and is_sole_copy(crosswalk.mappings, pair.source, pair.target)
}

pub spec fn are_namesakes(crosswalk: Crosswalk, source: Size, target: Size) -> Bool {
  source < crosswalk.record.fields.size
    and target < crosswalk.form.fields.size
    and crosswalk.record.fields[source].caseless_name == crosswalk.form.fields[target].caseless_name
}

// How many names are the same, counting back from the ends of the two fields' paths.
pub spec fn shared_names(crosswalk: Crosswalk, source: Size?, target: Size?) -> Int {
  decreases (source else -1) + 1

  if source is some(from) and target is some(to) and are_namesakes(crosswalk, from, to) {
    1 + shared_names(
      crosswalk,
      crosswalk.record.fields[from].parent,
      crosswalk.form.fields[to].parent,
    )
  } else {
    0
  }
}

// Each field's path inside the one group is as long as its copy's inside the other, and has the
// same names.
pub spec fn keeps_paths(crosswalk: Crosswalk, fold: Fold) -> Bool {
  (record, form) = (crosswalk.record.fields, crosswalk.form.fields)
  fold.source < record.size and every pair: Pair {
    if is_copy_into(crosswalk, fold.target, pair) {
      length = form[pair.target].depth - form[fold.target].depth
      record[pair.source].depth - record[fold.source].depth == length
        and shared_names(crosswalk, pair.source, pair.target) >= length
    }
  }
}

pub spec fn keeps_order(crosswalk: Crosswalk, group: Size) -> Bool {
  every a: Pair {
    every b: Pair {
      if is_copy_into(crosswalk, group, a)
          and is_copy_into(crosswalk, group, b)
          and a.target < b.target {
        a.source < b.source
      }
    }
  }
}

// No field goes to one of another name while the form's group holds one of its own name.
pub spec fn keeps_names(crosswalk: Crosswalk, group: Size) -> Bool {
  every pair: Pair {
    if is_copy_into(crosswalk, group, pair)
        and not are_namesakes(crosswalk, pair.source, pair.target) {
      every other: Size {
        not (is_leaf_of(crosswalk.form, group, other)
          and are_namesakes(crosswalk, pair.source, other))
      }
    }
  }
}

pub spec fn runs_straight(crosswalk: Crosswalk, fold: Fold) -> Bool {
  keeps_paths(crosswalk, fold)
    or (keeps_order(crosswalk, fold.target) and keeps_names(crosswalk, fold.target))
}
