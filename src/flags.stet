// Finds the fields of a store's form that need the publisher's attention.
import ./crosswalk { Crosswalk, Input, Mapping }
import ./entries

pub data Flags {
  is_unfilled: Bool,   // it's required, and nothing fills it
  squeezed: Size?,     // a field of the record that reaches it with more `[]` left than it has
  is_contested: Bool,  // it's a single slot, and several mappings fill it
  clashing: Size?,     // the first slot of its entry that's filled from separate lists
}

// Some flag is raised. The claims say so by this, and not by the code's `is_raised`, so that a flag
// that's left out of the code fails a proof.
pub spec fn has_flag(flags: Flags) -> Bool {
  flags.is_unfilled
    or flags.squeezed is not none
    or flags.is_contested
    or flags.clashing is not none
}

pub fn Flags.is_raised(self) -> Bool {
  claim result == has_flag(self)

  @is_unfilled or @squeezed is not none or @is_contested or @clashing is not none
}

// Every way back from the mapping `id` ends at a field of the record or a constant.
pub spec fn traces_back(mappings: [Mapping], id: Size) -> Bool {
  decreases id

  id < mappings.size
    and (mappings[id].action is :apply(:constant) or not mappings[id].inputs.is_empty())
    and every input in mappings[id].inputs {
      if input is :mapping(earlier, _) { earlier < id and traces_back(mappings, earlier) }
    }
}

spec fn takes_off(mapping: Mapping) -> Int {
  if mapping.action is :apply(:merge) { return 1 }
  mapping.picks.count(pick => pick.choice is :position(_) | :words(_))
}

// By some route, the record's field `source` comes out of the mapping `id` with `left` of its `[]`.
// That's below 0 if there was a merge with nothing left to take off.
pub spec fn feeds(crosswalk: Crosswalk, source: Size, left: Int, id: Size) -> Bool {
  decreases id
  claim if result {
    source < crosswalk.record.fields.size and left <= crosswalk.record.fields[source].levels
  }

  id < crosswalk.mappings.size
    and source < crosswalk.record.fields.size
    and any input in crosswalk.mappings[id].inputs {
      before = left + takes_off(crosswalk.mappings[id])
      match input {
        :field(field) => field == source and crosswalk.record.fields[source].levels == before
        :mapping(earlier, _) => earlier < id and feeds(crosswalk, source, before, earlier)
      }
    }
}

// By some route, `source` reaches the form's field `target` with more `[]` left than that has.
pub spec fn overfills(crosswalk: Crosswalk, source: Size, target: Size) -> Bool {
  target < crosswalk.form.fields.size and any id, mapping in crosswalk.mappings {
    mapping.outputs.has(:field(target)) and any left: Int {
      left > crosswalk.form.fields[target].levels and feeds(crosswalk, source, left, id)
    }
  }
}

// A group counts as filled if any field inside it is.
pub spec fn is_traced(crosswalk: Crosswalk, target: Size) -> Bool {
  target < crosswalk.form.fields.size and any id, mapping in crosswalk.mappings {
    traces_back(crosswalk.mappings, id) and any output in mapping.outputs {
      output is :field(field) and target <= field < crosswalk.form.fields[target].end
    }
  }
}

pub spec fn is_filled_twice(crosswalk: Crosswalk, target: Size) -> Bool {
  any id, mapping in crosswalk.mappings {
    mapping.outputs.has(:field(target)) and any other_id, other in crosswalk.mappings {
      other_id != id and other.outputs.has(:field(target))
    }
  }
}

// Returns the flags of each field of the form.
pub fn of(crosswalk: Crosswalk) -> List<Flags> {
  claim result.size == crosswalk.form.fields.size

  // A required field either traces back or is flagged, and never both.
  claim every target, field in crosswalk.form.fields {
    result[target].is_unfilled == (field.is_required and not is_traced(crosswalk, target))
  }

  // No repeating field is squeezed without a flag, and a flag names one that is.
  claim every target, raised in result {
    every source: Size {
      if overfills(crosswalk, source, target) { raised.squeezed is not none }
    }
  }

  claim every target, raised in result {
    if raised.squeezed is some(source) { overfills(crosswalk, source, target) }
  }

  claim every target, field in crosswalk.form.fields {
    result[target].is_contested == (field.levels == 0 and is_filled_twice(crosswalk, target))
  }

  claim every target, raised in result {
    entries.is_first_clash(crosswalk, target, raised.clashing)
  }

  deepest = deepest_sources(crosswalk)
  clashes = entries.first_clashes(crosswalk)
  var all = List<Flags>()
  for target, field in crosswalk.form.fields {
    all.push(Flags {
      is_unfilled: field.is_required and not is_filled(crosswalk, target),
      squeezed: squeezed_into(crosswalk, deepest, target),
      is_contested: field.levels == 0 and has_rivals(crosswalk, target),
      clashing: clashes[target],
    })
  }

  all
}

fn is_filled(crosswalk: Crosswalk, target: Size) -> Bool {
  proved require target < crosswalk.form.fields.size
  claim result == is_traced(crosswalk, target)

  // A mapping reads only fields and earlier mappings, so every one traces back.
  prove every id in 0..crosswalk.mappings.size { traces_back(crosswalk.mappings, id) }

  for inner in target..crosswalk.form.fields[target].end {
    invariant every mapping in crosswalk.mappings {
      every output in mapping.outputs { not (output is :field(field) and target <= field < inner) }
    }

    if not crosswalk.writers[inner].is_empty() { return true }
  }

  false
}

fn has_rivals(crosswalk: Crosswalk, target: Size) -> Bool {
  proved require target < crosswalk.form.fields.size
  claim result == is_filled_twice(crosswalk, target)

  crosswalk.writers[target].size > 1
}

fn squeezed_into(crosswalk: Crosswalk, deepest: [Repeating?], target: Size) -> Size? {
  proved require target < crosswalk.form.fields.size and deepest.size == crosswalk.mappings.size
  proved require every id, found in deepest { is_deepest(crosswalk, id, found) }
  claim if result is some(source) { overfills(crosswalk, source, target) }
  claim if result is none {
    every source: Size { not overfills(crosswalk, source, target) }
  }

  for id in crosswalk.writers[target] {
    if levels(deepest[id]) > crosswalk.form.fields[target].levels { return deepest[id]?.source }
  }

  none
}

// A field of the record on its way to the form, and how many of its `[]` are left.
pub data Repeating { source: Size, left: Size }

pub fn levels(carried: Repeating?) -> Size { carried?.left else 0 }

spec fn is_deepest(crosswalk: Crosswalk, id: Size, found: Repeating?) -> Bool {
  (if found is some(best) { feeds(crosswalk, best.source, best.left, id) }) and every source: Size {
    every left: Int {
      if feeds(crosswalk, source, left, id) { left <= levels(found) }
    }
  }
}

// For each mapping, the field that comes out of it with the most `[]` left, if any has one.
pub fn deepest_sources(crosswalk: Crosswalk) -> List<Repeating?> {
  claim result.size == crosswalk.mappings.size
  claim every id, found in result { is_deepest(crosswalk, id, found) }

  var deepest = List<Repeating?>()
  for id, mapping in crosswalk.mappings {
    invariant deepest.size == id
    invariant every earlier, found in deepest { is_deepest(crosswalk, earlier, found) }

    taken = mapping.levels_taken()
    var best: Repeating? = none
    for at, input in mapping.inputs {
      invariant if best is some(found) { feeds(crosswalk, found.source, found.left, id) }
      invariant every seen in mapping.inputs[..at] {
        levels(arriving(crosswalk, deepest, seen)) - taken <= levels(best)
      }

      if arriving(crosswalk, deepest, input) is some(next) and next.left - taken > levels(best) {
        best = Repeating { source: next.source, left: next.left - taken }
      }
    }

    deepest.push(best)
  }

  deepest
}

// The field with the most `[]` that an input brings. `deepest` is from `deepest_sources`.
pub fn arriving(crosswalk: Crosswalk, deepest: [Repeating?], input: Input) -> Repeating? {
  match input {
    :field(source) => Repeating { source, left: crosswalk.record.fields[source].levels }
    :mapping(earlier, _) => deepest[earlier]
  }
}
