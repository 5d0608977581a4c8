// Searches for the groups that fold into bands.
import ./crosswalk { Crosswalk }
import ./flags { Flags, has_flag }
import ./outline { Outline, is_inside, is_leaf_of }
import ./pairing { Fold, Pair, is_one_to_one, joins_groups, pairs_each_source, pairs_each_target }
import ./straight { are_copies_into, counts_shared_names, runs_straight }

pub spec fn is_match(crosswalk: Crosswalk, fold: Fold) -> Bool {
  joins_groups(crosswalk, fold)
    and is_one_to_one(crosswalk, fold)
    and runs_straight(crosswalk, fold)
}

pub spec fn is_foldable(crosswalk: Crosswalk, all_flags: [Flags], fold: Fold) -> Bool {
  is_match(crosswalk, fold) and every id, raised in all_flags {
    if id == fold.target or is_inside(crosswalk.form, fold.target, id) { not has_flag(raised) }
  }
}

pub spec fn is_in_fold(form: Outline, folds: [Fold], target: Size) -> Bool {
  any fold in folds {
    fold.target == target or is_inside(form, fold.target, target)
  }
}

pub spec fn have_disjoint_targets(form: Outline, a: Fold, b: Fold) -> Bool {
  a.target != b.target
    and not is_inside(form, a.target, b.target)
    and not is_inside(form, b.target, a.target)
}

// A field inside both groups would be copied twice.
pub proof fn sources_do_not_nest(crosswalk: Crosswalk, outer: Fold, inner: Fold) {
  require joins_groups(crosswalk, inner) and is_one_to_one(crosswalk, inner)
  require is_one_to_one(crosswalk, outer)
  require outer == inner or have_disjoint_targets(crosswalk.form, outer, inner)
  claim not is_inside(crosswalk.record, outer.source, inner.source)

  if is_inside(crosswalk.record, outer.source, inner.source) {
    last = crosswalk.record.fields[inner.source].end - 1
    outline.spans_nest(crosswalk.record, inner.source, last)
    outline.spans_nest(crosswalk.record, outer.source, inner.source)

    // The inner group's last field is that one.
    prove is_leaf_of(crosswalk.record, inner.source, last)
      and is_leaf_of(crosswalk.record, outer.source, last)
  }
}

// The outermost group that can fold does. If it can't, those inside it still may.
pub fn find_folds(crosswalk: Crosswalk, all_flags: [Flags]) -> List<Fold> {
  claim every fold in result { is_match(crosswalk, fold) }

  claim every a in result {
    every b in result { a == b or have_disjoint_targets(crosswalk.form, a, b) }
  }

  claim every fold in result {
    every id, raised in all_flags {
      if is_inside(crosswalk.form, fold.target, id) { not has_flag(raised) }
    }
  }

  claim every fold: Fold {
    if is_foldable(crosswalk, all_flags, fold) { is_in_fold(crosswalk.form, result, fold.target) }
  }

  shared = straight.shared_name_counts(crosswalk)
  var folds = List<Fold>(), target = 0
  while target < crosswalk.form.fields.size {
    invariant every fold: Fold {
      if fold.target < target and is_foldable(crosswalk, all_flags, fold) {
        is_in_fold(crosswalk.form, folds, fold.target)
      }
    }

    invariant every fold in folds {
      joins_groups(crosswalk, fold) and crosswalk.form.fields[fold.target].end <= target
    }

    end = crosswalk.form.fields[target].end
    if not all_flags[target..end].any(raised => raised.is_raised())
        and matching_group(crosswalk, target, shared) is some(source) {
      folds.push(Fold { source, target })
      target = end
    } else {
      target += 1
    }
  }

  folds
}

// The outermost group of the record that's copied one to one and straight to the form's `target`.
fn matching_group(crosswalk: Crosswalk, target: Size, shared: [Size]) -> Size? {
  proved require counts_shared_names(crosswalk, shared)
  claim if result is some(source) { is_match(crosswalk, Fold { source, target }) }
  claim every fold: Fold {
    if fold.target == target and is_match(crosswalk, fold) { result is not none }
  }

  if not crosswalk.form.is_group(target) { return none }

  pairs = try sole_copies(crosswalk, target)
  is_in_order = straight.is_in_order(crosswalk, target, pairs)
  var found: Size? = none, around = spanning_group(crosswalk, target, pairs)
  while around is some(source) {
    invariant every other: Fold {
      if other.target == target and is_match(crosswalk, other) and found is none {
        is_within(crosswalk, other, around)
      }
    }

    // Whether it's straight comes first, since that's quick to rule out at the wrong depth.
    fold = Fold { source, target }
    if is_in_order or straight.has_same_paths(crosswalk, fold, pairs, shared) {
      if not pairing.is_copied_one_to_one(crosswalk, fold) { break }
      found = source
    }

    around = crosswalk.record.fields[source].parent
    prove every other: Fold {
      if other.target == target and is_match(crosswalk, other) and found is none {
        is_within(crosswalk, other, around)
      }
    } by {
      widen(crosswalk, other, source)
    }
  }

  found
}

// `group` is the fold's own group of the record, or one in it that holds just the same fields.
spec fn is_within(crosswalk: Crosswalk, fold: Fold, group: Size?) -> Bool {
  group is some(source)
    and (source == fold.source or is_inside(crosswalk.record, fold.source, source))
    and joins_groups(crosswalk, Fold { ..fold, source })
    and is_one_to_one(crosswalk, Fold { ..fold, source })
}

proof fn widen(crosswalk: Crosswalk, fold: Fold, source: Size) {
  require pairs_each_source(crosswalk, fold)
    and is_within(crosswalk, fold, source)
    and source != fold.source
  claim is_within(crosswalk, fold, crosswalk.record.fields[source].parent)

  if crosswalk.record.fields[source].parent is some(parent) {
    outline.spans_nest(crosswalk.record, parent, source)
    pairing.narrow(crosswalk, fold, parent)
  }
}

// The smallest group of the record that holds all that's copied to the form's group `target`.
fn spanning_group(crosswalk: Crosswalk, target: Size, pairs: [Pair]) -> Size? {
  proved require are_copies_into(crosswalk, target, pairs) and not pairs.is_empty()
  claim if result is some(group) { group < crosswalk.record.fields.size }
  claim every fold: Fold {
    if fold.target == target and joins_groups(crosswalk, fold) and is_one_to_one(crosswalk, fold) {
      is_within(crosswalk, fold, result)
    }
  } by {
    if result is some(source) { pairing.narrow(crosswalk, fold, source) }
  }

  sources = pairs.map(pair => pair.source)
  prove every fold: Fold {
    if fold.target == target and pairs_each_target(crosswalk, fold) {
      every source in sources { is_inside(crosswalk.record, fold.source, source) }
    }
  }

  smallest_group(crosswalk.record, try sources.min(), try sources.max())
}

// The copy that fills each field inside the form's group, if each has one of its own.
fn sole_copies(crosswalk: Crosswalk, group: Size) -> List<Pair>? {
  proved require group < crosswalk.form.fields.size and crosswalk.form.is_group(group)
  claim if result is some(pairs) {
    are_copies_into(crosswalk, group, pairs) and not pairs.is_empty()
  }

  claim every fold: Fold {
    if fold.target == group
        and joins_groups(crosswalk, fold)
        and pairs_each_target(crosswalk, fold) {
      result is not none
    }
  }

  var pairs = List<Pair>()
  leaves = crosswalk.form.leaves(group)
  for at, leaf in leaves {
    invariant pairs.size == at
    invariant every done, pair in pairs {
      pair.target == leaves[done] and straight.is_copy_into(crosswalk, group, pair)
    }

    pairs.push(try pairing.sole_copy(crosswalk, crosswalk.writers[leaf]))
  }

  pairs
}

fn smallest_group(outline: Outline, first: Size, last: Size) -> Size? {
  claim if result is some(group) { group < first and last < outline.fields[group].end }
  claim every other in 0..outline.fields.size {
    if is_inside(outline, other, first) and is_inside(outline, other, last) {
      result is some(group) and other <= group
    }
  }

  var group = try outline.fields[first].parent
  while outline.fields[group].end <= last { group = try outline.fields[group].parent }
  group
}
