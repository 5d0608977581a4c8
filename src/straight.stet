// Decides whether a group's copies run straight, so that a band would hide no slip.
import ./crosswalk { Crosswalk }
import ./outline { Outline, is_leaf_of }
import ./pairing { Fold, Pair, is_sole_copy }

// `pair` is one of the copies that fill the form's group.
pub spec fn is_copy_into(crosswalk: Crosswalk, group: Size, pair: Pair) -> Bool {
  pair.source < crosswalk.record.fields.size
    and is_leaf_of(crosswalk.form, group, pair.target)
    and is_sole_copy(crosswalk.mappings, pair.source, pair.target)
}

pub spec fn are_namesakes(crosswalk: Crosswalk, source: Size, target: Size) -> Bool {
  source < crosswalk.record.fields.size
    and target < crosswalk.form.fields.size
    and crosswalk.record.fields[source].caseless_name == crosswalk.form.fields[target].caseless_name
}

// How many names are the same, counting back from the ends of the two fields' paths.
pub spec fn shared_names(crosswalk: Crosswalk, source: Size?, target: Size?) -> Int {
  decreases (source else -1) + 1

  if source is some(from) and target is some(to) and are_namesakes(crosswalk, from, to) {
    1 + shared_names(
      crosswalk,
      crosswalk.record.fields[from].parent,
      crosswalk.form.fields[to].parent,
    )
  } else {
    0
  }
}

// Each field's path inside the one group is as long as its copy's inside the other, and has the
// same names.
pub spec fn keeps_paths(crosswalk: Crosswalk, fold: Fold) -> Bool {
  (record, form) = (crosswalk.record.fields, crosswalk.form.fields)
  fold.source < record.size and every pair: Pair {
    if is_copy_into(crosswalk, fold.target, pair) {
      length = form[pair.target].depth - form[fold.target].depth
      record[pair.source].depth - record[fold.source].depth == length
        and shared_names(crosswalk, pair.source, pair.target) >= length
    }
  }
}

pub spec fn keeps_order(crosswalk: Crosswalk, group: Size) -> Bool {
  every a: Pair {
    every b: Pair {
      if is_copy_into(crosswalk, group, a)
          and is_copy_into(crosswalk, group, b)
          and a.target < b.target {
        a.source < b.source
      }
    }
  }
}

// No field goes to one of another name while the form's group holds one of its own name.
pub spec fn keeps_names(crosswalk: Crosswalk, group: Size) -> Bool {
  every pair: Pair {
    if is_copy_into(crosswalk, group, pair)
        and not are_namesakes(crosswalk, pair.source, pair.target) {
      every other: Size {
        not (is_leaf_of(crosswalk.form, group, other)
          and are_namesakes(crosswalk, pair.source, other))
      }
    }
  }
}

pub spec fn runs_straight(crosswalk: Crosswalk, fold: Fold) -> Bool {
  keeps_paths(crosswalk, fold)
    or (keeps_order(crosswalk, fold.target) and keeps_names(crosswalk, fold.target))
}

// `pairs` are the copies that fill the form's group, in the form's order.
pub spec fn are_copies_into(crosswalk: Crosswalk, group: Size, pairs: [Pair]) -> Bool {
  (every pair: Pair { pairs.has(pair) == is_copy_into(crosswalk, group, pair) })
    and (every id: Size {
      if is_leaf_of(crosswalk.form, group, id) {
        any pair in pairs { pair.target == id }
      }
    })
    and every at, pair in pairs {
      every earlier in 0..at { pairs[earlier].target < pair.target }
    }
}

// The second way to run straight. It doesn't depend on which of the record's groups is folded.
pub fn is_in_order(crosswalk: Crosswalk, group: Size, pairs: [Pair]) -> Bool {
  proved require are_copies_into(crosswalk, group, pairs)
  claim result == (keeps_order(crosswalk, group) and keeps_names(crosswalk, group))

  for at in 1..pairs.size {
    invariant every later in 0..at {
      every earlier in 0..later { pairs[earlier].source < pairs[later].source }
    }

    if pairs[at - 1].source >= pairs[at].source { return false }
  }

  held = leaf_names(crosswalk.form, group)
  pairs.all(pair => {
    name = crosswalk.record.fields[pair.source].caseless_name
    name == crosswalk.form.fields[pair.target].caseless_name or not held.has(name)
  })
}

fn leaf_names(form: Outline, group: Size) -> Set<Text> {
  claim every name: Text {
    result.has(name) == any id, field in form.fields {
      is_leaf_of(form, group, id) and field.caseless_name == name
    }
  }

  var names = Set<Text>()
  for id in group + 1..form.fields[group].end {
    if not form.is_group(id) { names.add(form.fields[id].caseless_name) }
  }

  names
}

// The first way to run straight. `shared` is from `shared_name_counts`.
pub fn has_same_paths(crosswalk: Crosswalk, fold: Fold, pairs: [Pair], shared: [Size]) -> Bool {
  proved require are_copies_into(crosswalk, fold.target, pairs)
  proved require fold.source < crosswalk.record.fields.size
    and counts_shared_names(crosswalk, shared)
  claim result == keeps_paths(crosswalk, fold)

  (record, form) = (crosswalk.record.fields, crosswalk.form.fields)
  pairs.all(pair => {
    length = form[pair.target].depth - form[fold.target].depth
    record[pair.source].depth - record[fold.source].depth == length
      and shared[pair.target] >= length
  })
}

pub spec fn counts_shared_names(crosswalk: Crosswalk, shared: [Size]) -> Bool {
  shared.size == crosswalk.form.fields.size and every target, count in shared {
    every source in 0..crosswalk.record.fields.size {
      if is_sole_copy(crosswalk.mappings, source, target) {
        count == shared_names(crosswalk, source, target)
      }
    }
  }
}

// For each field of the form, how many names its path shares with that of the field that's copied
// to it. They're counted once, and not again for each group around the field.
pub fn shared_name_counts(crosswalk: Crosswalk) -> List<Size> {
  claim counts_shared_names(crosswalk, result)

  crosswalk.writers.map(ids => if pairing.sole_copy(crosswalk, ids) is some(pair) {
    count_shared(crosswalk, pair)
  } else {
    0
  })
}

fn count_shared(crosswalk: Crosswalk, pair: Pair) -> Size {
  claim result == shared_names(crosswalk, pair.source, pair.target)

  (record, form) = (crosswalk.record.fields, crosswalk.form.fields)
  var count = 0, source: Size? = pair.source, target: Size? = pair.target
  while source is some(from)
      and target is some(to)
      and record[from].caseless_name == form[to].caseless_name {
    invariant count + shared_names(crosswalk, source, target)
      == shared_names(crosswalk, pair.source, pair.target)

    count += 1
    source = record[from].parent
    target = form[to].parent
  }

  count
}
