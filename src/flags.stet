// Finds the fields of a store's form that need the publisher's attention.
import ./crosswalk { Crosswalk, Mapping }
import ./entries

pub data Flags {
  is_unfilled: Bool,   // it's required, and nothing fills it
  squeezed: Size?,     // a field of the record that reaches it, and repeats at more levels
  is_contested: Bool,  // it's a single slot, and several mappings fill it
  clashing: Size?,     // the first slot of its entry that's filled from separate lists
}

pub fn Flags.is_raised(self) -> Bool {
  @is_unfilled or @squeezed is not none or @is_contested or @clashing is not none
}

// Every way back from the mapping `id` ends at a field of the record or a constant.
pub spec fn traces_back(mappings: [Mapping], id: Size) -> Bool {
  decreases id

  id < mappings.size
    and (mappings[id].operation is :constant or not mappings[id].inputs.is_empty())
    and every input in mappings[id].inputs {
      if input is :mapping(earlier) { earlier < id and traces_back(mappings, earlier) }
    }
}

// The record's field `source` reaches the mapping `id`, directly or through others.
pub spec fn feeds(mappings: [Mapping], source: Size, id: Size) -> Bool {
  decreases id

  id < mappings.size and any input in mappings[id].inputs {
    match input {
      :field(field) => field == source
      :mapping(earlier) => earlier < id and feeds(mappings, source, earlier)
    }
  }
}

pub spec fn reaches(crosswalk: Crosswalk, source: Size, target: Size) -> Bool {
  any id, mapping in crosswalk.mappings {
    mapping.outputs.has(target) and feeds(crosswalk.mappings, source, id)
  }
}

// A group counts as filled if any field inside it is.
pub spec fn is_traced(crosswalk: Crosswalk, target: Size) -> Bool {
  target < crosswalk.form.fields.size and any id, mapping in crosswalk.mappings {
    traces_back(crosswalk.mappings, id)
      and any output in mapping.outputs { target <= output < crosswalk.form.fields[target].end }
  }
}

pub spec fn is_filled_twice(crosswalk: Crosswalk, target: Size) -> Bool {
  any id, mapping in crosswalk.mappings {
    mapping.outputs.has(target)
      and any other_id, other in crosswalk.mappings { other_id != id and other.outputs.has(target) }
  }
}

// Returns the flags of each field of the form.
pub fn of(crosswalk: Crosswalk) -> List<Flags> {
  claim result.size == crosswalk.form.fields.size

  // A required field either traces back or is flagged, and never both.
  claim every target, field in crosswalk.form.fields {
    result[target].is_unfilled == (field.is_required and not is_traced(crosswalk, target))
  }

  // No repeating field is squeezed without a flag, and a flag names one that is.
  claim every target, field in crosswalk.form.fields {
    every source, from in crosswalk.record.fields {
      if reaches(crosswalk, source, target) and from.levels > field.levels {
        result[target].squeezed is not none
      }
    }
  }

  claim every target, field in crosswalk.form.fields {
    if result[target].squeezed is some(source) {
      source < crosswalk.record.fields.size
        and reaches(crosswalk, source, target)
        and crosswalk.record.fields[source].levels > field.levels
    }
  }

  claim every target, field in crosswalk.form.fields {
    result[target].is_contested == (field.levels == 0 and is_filled_twice(crosswalk, target))
  }

  claim every target, raised in result {
    entries.is_first_clash(crosswalk, target, raised.clashing)
  }

  deepest = deepest_sources(crosswalk)
  clashes = entries.first_clashes(crosswalk)
  var all = List<Flags>()
  for target, field in crosswalk.form.fields {
    all.push(Flags {
      is_unfilled: field.is_required and not is_filled(crosswalk, target),
      squeezed: squeezed_into(crosswalk, deepest, target),
      is_contested: field.levels == 0 and has_rivals(crosswalk, target),
      clashing: clashes[target],
    })
  }

  all
}

fn is_filled(crosswalk: Crosswalk, target: Size) -> Bool {
  proved require target < crosswalk.form.fields.size
  claim result == is_traced(crosswalk, target)

  // A mapping reads only fields and earlier mappings, so every one traces back.
  prove every id in 0..crosswalk.mappings.size { traces_back(crosswalk.mappings, id) }

  for inner in target..crosswalk.form.fields[target].end {
    invariant every mapping in crosswalk.mappings {
      every output in mapping.outputs { not target <= output < inner }
    }

    if not crosswalk.writers[inner].is_empty() { return true }
  }

  false
}

fn has_rivals(crosswalk: Crosswalk, target: Size) -> Bool {
  proved require target < crosswalk.form.fields.size
  claim result == is_filled_twice(crosswalk, target)

  crosswalk.writers[target].size > 1
}

fn squeezed_into(crosswalk: Crosswalk, deepest: [Size?], target: Size) -> Size? {
  proved require target < crosswalk.form.fields.size and deepest.size == crosswalk.mappings.size
  proved require every id, found in deepest { is_deepest(crosswalk, id, found) }
  claim if result is some(source) {
    source < crosswalk.record.fields.size
      and reaches(crosswalk, source, target)
      and crosswalk.record.fields[source].levels > crosswalk.form.fields[target].levels
  }

  claim if result is none {
    every source, from in crosswalk.record.fields {
      if reaches(crosswalk, source, target) { from.levels <= crosswalk.form.fields[target].levels }
    }
  }

  for id in crosswalk.writers[target] {
    if levels(crosswalk, deepest[id]) > crosswalk.form.fields[target].levels { return deepest[id] }
  }

  none
}

// At how many levels a field of the record repeats. A constant has no field, and doesn't repeat.
pub fn levels(crosswalk: Crosswalk, source: Size?) -> Size {
  if source is some(id) { crosswalk.record.fields[id].levels } else { 0 }
}

spec fn is_deepest(crosswalk: Crosswalk, id: Size, found: Size?) -> Bool {
  (if found is some(source) {
    source < crosswalk.record.fields.size and feeds(crosswalk.mappings, source, id)
  })
    and every source, from in crosswalk.record.fields {
      if feeds(crosswalk.mappings, source, id) { from.levels <= levels(crosswalk, found) }
    }
}

// For each mapping, the repeating field that feeds it, or of several, the one with the most levels.
pub fn deepest_sources(crosswalk: Crosswalk) -> List<Size?> {
  claim result.size == crosswalk.mappings.size
  claim every id, found in result { is_deepest(crosswalk, id, found) }

  var deepest = List<Size?>()
  for id, mapping in crosswalk.mappings {
    invariant deepest.size == id
    invariant every earlier, found in deepest { is_deepest(crosswalk, earlier, found) }

    var best: Size? = none
    for at, input in mapping.inputs {
      invariant if best is some(source) {
        source < crosswalk.record.fields.size and feeds(crosswalk.mappings, source, id)
      }

      invariant every seen in mapping.inputs[..at] {
        match seen {
          :field(field) => levels(crosswalk, field) <= levels(crosswalk, best)
          :mapping(earlier) => levels(crosswalk, deepest[earlier]) <= levels(crosswalk, best)
        }
      }

      source: Size? = match input {
        :field(field) => field
        :mapping(earlier) => deepest[earlier]
      }

      if levels(crosswalk, source) > levels(crosswalk, best) { best = source }
    }

    deepest.push(best)
  }

  deepest
}
