// Works out the boxes and wires in the gap between the outlines, apart from where they go.
import ./crosswalk { Crosswalk, Input, Mapping }
import ./flags { Repeating }
import ./pairing { Fold }
import ./view { View }

pub type End = source(Size) | box(Size) | target(Size)  // a box has its mapping's id

// What a wire carries. A band carries a whole folded group.
pub type Load = single | repeating | squeezed | band

pub data Wire { from: End, to: End, load: Load }

pub data Wiring {
  // Each mapping's column, counted from the form's side. A copy is only a wire, and has none.
  columns: List<Size?>,
  wires: List<Wire>,
}

// A copy runs straight to its field. Any other mapping runs into its box, and out again.
pub spec fn connects(mapping: Mapping, id: Size, from: End, to: End) -> Bool {
  is_read = match from {
    :source(field) => mapping.inputs.has(:field(field))
    :box(earlier) => any input in mapping.inputs {
      input is :mapping(maker, _) and maker == earlier
    }
    :target(_) => false
  }

  is_filled = to is :target(field) and mapping.outputs.has(:field(field))
  if mapping.action is :apply(:plain_copy) {
    is_read and is_filled
  } else {
    (is_read and to == :box(id)) or (from == :box(id) and is_filled)
  }
}

pub spec fn has_wire(wires: [Wire], from: End, to: End) -> Bool {
  any wire in wires {
    wire.from == from and wire.to == to and wire.load is not :band
  }
}

// A copy has no wire if its field is inside a fold.
pub spec fn is_drawn(mapping: Mapping, view: View) -> Bool {
  mapping.action is not :apply(:plain_copy)
    or any output in mapping.outputs { output is :field(target) and view.form_rows.has(target) }
}

fn band(fold: Fold) -> Wire {
  claim result.from == :source(fold.source)
    and result.to == :target(fold.target)
    and result.load is :band

  Wire { from: :source(fold.source), to: :target(fold.target), load: :band }
}

// From the mapping `start` on, each box stands to the right of the boxes that feed it.
pub spec fn runs_forward(mappings: [Mapping], columns: [Size?], start: Int) -> Bool {
  columns.size == mappings.size and every id, mapping in mappings {
    (columns[id] is none) == (mapping.action is :apply(:plain_copy))
      and (id < start or every input in mapping.inputs { is_fed_from_left(columns, id, input) })
  }
}

pub spec fn is_fed_from_left(columns: [Size?], id: Size, input: Input) -> Bool {
  if input is :mapping(earlier, _)
      and earlier < id < columns.size
      and columns[earlier] is some(before)
      and columns[id] is some(here) {
    before > here
  } else {
    true
  }
}

pub fn of(crosswalk: Crosswalk, view: View) -> Wiring {
  // Each fold has a band between its own two groups, and each mapping that's drawn has its wires.
  claim every fold in view.folds { result.wires.has(band(fold)) }
  claim every id, mapping in crosswalk.mappings {
    if is_drawn(mapping, view) { has_wires_of(result.wires, mapping, id) }
  }

  // There are no others.
  claim every wire in result.wires { is_warranted(crosswalk, view, wire) }

  claim runs_forward(crosswalk.mappings, result.columns, 0)

  deepest = flags.deepest_sources(crosswalk)
  room = room_downstream(crosswalk)
  shown = Set.of(view.form_rows)
  var wires = view.folds.map(fold => band(fold))
  for id, mapping in crosswalk.mappings {
    invariant every done in 0..id {
      if is_drawn(crosswalk.mappings[done], view) {
        has_wires_of(wires, crosswalk.mappings[done], done)
      }
    }

    invariant every wire in wires { is_warranted(crosswalk, view, wire) }

    if mapping.copied_to() is some(target) and not shown.has(target) { continue }
    wires.append(wires_of(crosswalk, id, deepest, room[id]))
  }

  // Two working values can run between the same two boxes.
  Wiring { columns: columns(crosswalk.mappings), wires: Set.of(wires).keys() }
}

pub spec fn has_wires_of(wires: [Wire], mapping: Mapping, id: Size) -> Bool {
  every from: End {
    every to: End {
      if connects(mapping, id, from, to) { has_wire(wires, from, to) }
    }
  }
}

pub spec fn is_warranted(crosswalk: Crosswalk, view: View, wire: Wire) -> Bool {
  if wire.load is :band {
    any fold in view.folds {
      wire.from == :source(fold.source) and wire.to == :target(fold.target)
    }
  } else {
    any id, mapping in crosswalk.mappings {
      is_drawn(mapping, view) and connects(mapping, id, wire.from, wire.to)
    }
  }
}

fn wires_of(crosswalk: Crosswalk, id: Size, deepest: [Repeating?], room: Size?) -> List<Wire> {
  proved require id < crosswalk.mappings.size
  claim has_wires_of(result, crosswalk.mappings[id], id)
  claim every wire in result {
    wire.load is not :band and connects(crosswalk.mappings[id], id, wire.from, wire.to)
  }

  mapping = crosswalk.mappings[id]
  to: End = if mapping.copied_to() is some(target) { :target(target) } else { :box(id) }
  inward = mapping.inputs.map(input => {
    from: End = match input {
      :field(field) => :source(field)
      :mapping(earlier, _) => :box(earlier)
    }

    Wire { from, to, load: load(flags.levels(flags.arriving(crosswalk, deepest, input)), room) }
  })

  if mapping.action is :apply(:plain_copy) { return inward }

  inward + mapping.targets().map(target => {
    carried = load(flags.levels(deepest[id]), crosswalk.form.fields[target].levels)
    Wire { from: :box(id), to: :target(target), load: carried }
  })
}

fn load(levels: Size, room: Size?) -> Load {
  if room is some(most) and levels > most {
    :squeezed
  } else if levels > 0 {
    :repeating
  } else {
    :single
  }
}

// For each mapping, the most `[]` that can go into it and fit every field of the form that it leads
// to.
fn room_downstream(crosswalk: Crosswalk) -> List<Size?> {
  var room = crosswalk.mappings.map(mapping => {
    mapping.targets().map(target => crosswalk.form.fields[target].levels).min()
  })

  for id, mapping in reverse crosswalk.mappings {
    here = (room[id] else continue) + mapping.levels_taken()
    room[id] = here
    for input in mapping.inputs {
      if input is :mapping(earlier, _) { room[earlier] = min(room[earlier] else here, here) }
    }
  }

  room
}

// Each box stands as near to the form as the boxes that it feeds allow.
fn columns(mappings: [Mapping]) -> List<Size?> {
  proved require every id, mapping in mappings {
    every input in mapping.inputs {
      if input is :mapping(earlier, _) { earlier < id }
    }
  }

  claim runs_forward(mappings, result, 0)

  var found: List<Size?> =
    mappings.map(mapping => if mapping.action is :apply(:plain_copy) { none } else { 0 })
  for id, mapping in reverse mappings {
    here = found[id] else continue
    for at, input in mapping.inputs {
      invariant runs_forward(mappings, found, id + 1) and found[id] == here
      invariant every seen in mapping.inputs[..at] { is_fed_from_left(found, id, seen) }

      if input is :mapping(earlier, _) and found[earlier] is some(column) {
        found[earlier] = max(column, here + 1)
      }
    }
  }

  found
}
