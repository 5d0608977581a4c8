// Decides whether a group of the record is copied one to one to a group of the form.
import ./crosswalk { Crosswalk, Mapping }
import ./outline { is_inside, is_leaf_of }

// A group of the record, and the group of the form that it's copied to.
pub data Fold { source: Size, target: Size }

// A field of the record, and the field of the form that it's copied to.
pub data Pair { source: Size, target: Size }

// One mapping copies `source` to `target`, and no other reads the one or fills the other.
pub spec fn is_sole_copy(mappings: [Mapping], source: Size, target: Size) -> Bool {
  any id, mapping in mappings {
    mapping.action is :apply(:plain_copy)
      and mapping.inputs == [:field(source)]
      and mapping.outputs == [:field(target)]
      and every other_id, other in mappings {
        other_id == id
          or not (other.inputs.has(:field(source)) or other.outputs.has(:field(target)))
      }
  }
}

pub spec fn joins_groups(crosswalk: Crosswalk, fold: Fold) -> Bool {
  is_inside(crosswalk.record, fold.source, fold.source + 1)
    and is_inside(crosswalk.form, fold.target, fold.target + 1)
}

// Each field of either group is paired with a field of the other.
pub spec fn is_one_to_one(crosswalk: Crosswalk, fold: Fold) -> Bool {
  pairs_each_source(crosswalk, fold) and pairs_each_target(crosswalk, fold)
}

pub spec fn pairs_each_source(crosswalk: Crosswalk, fold: Fold) -> Bool {
  every source in 0..crosswalk.record.fields.size {
    if is_leaf_of(crosswalk.record, fold.source, source) {
      any target in 0..crosswalk.form.fields.size {
        is_leaf_of(crosswalk.form, fold.target, target)
          and is_sole_copy(crosswalk.mappings, source, target)
      }
    }
  }
}

pub spec fn pairs_each_target(crosswalk: Crosswalk, fold: Fold) -> Bool {
  every target in 0..crosswalk.form.fields.size {
    if is_leaf_of(crosswalk.form, fold.target, target) {
      any source in 0..crosswalk.record.fields.size {
        is_leaf_of(crosswalk.record, fold.source, source)
          and is_sole_copy(crosswalk.mappings, source, target)
      }
    }
  }
}

// If a group is copied one to one, so is any group in it that holds all of its fields.
pub proof fn narrow(crosswalk: Crosswalk, fold: Fold, source: Size) {
  claim if pairs_each_source(crosswalk, fold)
      and (source == fold.source or is_inside(crosswalk.record, fold.source, source)) {
    pairs_each_source(crosswalk, Fold { ..fold, source })
  }

  if is_inside(crosswalk.record, fold.source, source) {
    outline.spans_nest(crosswalk.record, fold.source, source)
  }
}

pub fn is_copied_one_to_one(crosswalk: Crosswalk, fold: Fold) -> Bool {
  claim if result { is_one_to_one(crosswalk, fold) }
  claim if result and crosswalk.form.is_group(fold.target) { joins_groups(crosswalk, fold) }
  claim if joins_groups(crosswalk, fold) and is_one_to_one(crosswalk, fold) { result }

  // The record's group may be far larger than the form's, so this stops at its first stray field.
  for source in fold.source..crosswalk.record.fields[fold.source].end {
    if crosswalk.record.is_group(source) { continue }

    pair = sole_copy(crosswalk, crosswalk.readers[source]) else return false
    if not fold.holds(crosswalk, pair) { return false }
  }

  crosswalk.form.leaves(fold.target).all(target => {
    sole_copy(crosswalk, crosswalk.writers[target]) is some(pair) and fold.holds(crosswalk, pair)
  })
}

fn Fold.holds(self, crosswalk: Crosswalk, pair: Pair) -> Bool {
  crosswalk.record.has_leaf(@source, pair.source) and crosswalk.form.has_leaf(@target, pair.target)
}

// If `ids` is one copy, between two fields that nothing else touches, returns those fields.
pub fn sole_copy(crosswalk: Crosswalk, ids: Set<Size>) -> Pair? {
  claim if result is some(pair) {
    is_sole_copy(crosswalk.mappings, pair.source, pair.target)
      and every id in ids {
        id < crosswalk.mappings.size
          and crosswalk.mappings[id].inputs == [:field(pair.source)]
          and crosswalk.mappings[id].outputs == [:field(pair.target)]
      }
      and not ids.is_empty()
  }

  claim every source, readers in crosswalk.readers {
    every target, writers in crosswalk.writers {
      if is_sole_copy(crosswalk.mappings, source, target) and (ids == readers or ids == writers) {
        result == Pair { source, target }
      }
    }
  }

  if ids.size != 1 { return none }

  mapping = crosswalk.mappings[ids.keys()[0]]
  if mapping.action is :apply(:plain_copy)
      and mapping.inputs is [:field(source)]
      and mapping.outputs is [:field(target)]
      and crosswalk.readers[source].size == 1
      and crosswalk.writers[target].size == 1 {
    return Pair { source, target }
  }

  none
}
