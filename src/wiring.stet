// Works out the boxes and wires in the gap between the outlines, apart from where they go.
import ./crosswalk { Crosswalk, Input, Mapping }
import ./flags
import ./folding { View }

pub type End = source(Size) | box(Size) | target(Size)  // a box has its mapping's id

// What a wire carries. A band carries a whole folded group.
pub type Load = single | repeating | squeezed | band

pub data Wire { from: End, to: End, load: Load }

pub data Wiring {
  // Each mapping's column, counted from the form's side. A copy is only a wire, and has none.
  columns: List<Size?>,
  wires: List<Wire>,
}

pub fn of(crosswalk: Crosswalk, view: View) -> Wiring {
  deepest = flags.deepest_sources(crosswalk)
  room = room_downstream(crosswalk)
  shown = Set.of(view.form_rows)
  var wires = Set<Wire>()  // Two working values can run between the same two boxes.
  for fold in view.folds {
    wires.add(Wire { from: :source(fold.source), to: :target(fold.target), load: :band })
  }

  for id, mapping in crosswalk.mappings {
    is_copy = mapping.operation is :plain_copy
    if is_copy and not shown.has(mapping.outputs[0]) { continue }

    for input in mapping.inputs {
      (from, source): (End, Size?) = match input {
        :field(field) => (:source(field), field)
        :mapping(earlier) => (:box(earlier), deepest[earlier])
      }

      to: End = if is_copy { :target(mapping.outputs[0]) } else { :box(id) }
      wires.add(Wire { from, to, load: load(flags.levels(crosswalk, source), room[id]) })
    }

    if is_copy { continue }

    for target in mapping.outputs {
      carried = load(flags.levels(crosswalk, deepest[id]), crosswalk.form.fields[target].levels)
      wires.add(Wire { from: :box(id), to: :target(target), load: carried })
    }
  }

  Wiring { columns: columns(crosswalk.mappings), wires: wires.keys() }
}

fn load(levels: Size, room: Size?) -> Load {
  if room is some(most) and levels > most {
    :squeezed
  } else if levels > 0 {
    :repeating
  } else {
    :single
  }
}

// For each mapping, the fewest levels of repeats in any field of the form that it leads to.
fn room_downstream(crosswalk: Crosswalk) -> List<Size?> {
  var room = crosswalk.mappings.map(mapping => {
    mapping.outputs.map(target => crosswalk.form.fields[target].levels).min()
  })

  for id, mapping in reverse crosswalk.mappings {
    here = room[id] else continue
    for input in mapping.inputs {
      if input is :mapping(earlier) { room[earlier] = min(room[earlier] else here, here) }
    }
  }

  room
}

// Each box stands as near to the form as the boxes that it feeds allow.
fn columns(mappings: [Mapping]) -> List<Size?> {
  var found: List<Size?> =
    mappings.map(mapping => if mapping.operation is :plain_copy { none } else { 0 })
  for id, mapping in reverse mappings {
    here = found[id] else continue
    for input in mapping.inputs {
      if input is :mapping(earlier) and found[earlier] is some(column) {
        found[earlier] = max(column, here + 1)
      }
    }
  }

  found
}
