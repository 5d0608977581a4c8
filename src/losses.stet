// Decides which fields of the record are "not sent" or "partly sent", so that no entry is dropped
// in silence.
import ./crosswalk { Crosswalk, Mapping }
import ./picks { Place, Position, includes, is_read }

// Whether a field of the record holds a value that the store never gets.
pub fn is_lost(crosswalk: Crosswalk, source: Size) -> Bool {
  claim result
    == (crosswalk.record.fields[source].end == source + 1
      and every mapping in crosswalk.mappings { not mapping.inputs.has(:field(source)) })

  not crosswalk.record.is_group(source) and crosswalk.readers[source].is_empty()
}

pub spec fn is_only_picked(mappings: [Mapping], source: Size) -> Bool {
  (any mapping in mappings { mapping.inputs.has(:field(source)) }) and every mapping in mappings {
    if mapping.inputs.has(:field(source)) { not mapping.picks.is_empty() }
  }
}

// A source of the field that has no other pick reads this place of `list`.
pub spec fn is_picked_alone(mappings: [Mapping], source: Size, list: Size, place: Place) -> Bool {
  any mapping in mappings {
    mapping.inputs.has(:field(source))
      and mapping.picks is [pick]
      and pick.list == list
      and includes(pick.choice, place.position)
  }
}

pub spec fn is_covered(mappings: [Mapping], source: Size, list: Size) -> Bool {
  every place: Place {
    place.position < 1 or is_picked_alone(mappings, source, list, place)
  }
}

// A mapping is sure to read the field's value at this position in each of the record's lists.
pub spec fn is_value_read(
  mappings: [Mapping],
  source: Size,
  positions: Map<Size, Position>,
) -> Bool {
  any mapping in mappings {
    mapping.inputs.has(:field(source))
      and every pick in mapping.picks { includes(pick.choice, positions.get(pick.list) else 1) }
  }
}

proof fn cover_reads_all(crosswalk: Crosswalk, source: Size, positions: Map<Size, Position>) {
  claim (every list: Size { not is_covered(crosswalk.mappings, source, list) })
    or is_value_read(crosswalk.mappings, source, positions)

  prove every list: Size {
    if is_covered(crosswalk.mappings, source, list) {
      is_value_read(crosswalk.mappings, source, positions)
    }
  } by {
    prove is_picked_alone(crosswalk.mappings, source, list, Place {
      position: positions.get(list) else 1,
    })
  }
}

// Whether a field of the record is read only through picks, which may leave an entry out.
pub fn is_partly_sent(crosswalk: Crosswalk, source: Size) -> Bool {
  claim result
    == (is_only_picked(crosswalk.mappings, source)
      and every list: Size { not is_covered(crosswalk.mappings, source, list) })

  // No entry is dropped in silence: with no mark, a field that's read at all is read everywhere.
  claim every positions: Map<Size, Position> {
    result
      or crosswalk.readers[source].is_empty()
      or is_value_read(crosswalk.mappings, source, positions)
  } by {
    cover_reads_all(crosswalk, source, positions)
  }

  readers = crosswalk.readers[source]
  if readers.is_empty() or readers.any(id => crosswalk.mappings[id].picks.is_empty()) {
    return false
  }

  prove is_only_picked(crosswalk.mappings, source)
  lists = Set.of(readers.map(id => crosswalk.mappings[id].picks[0].list))
  prove every list: Size {
    if is_covered(crosswalk.mappings, source, list) { lists.has(list) }
  } by {
    prove is_picked_alone(crosswalk.mappings, source, list, Place { position: 1 })
  }

  not lists.any(list => covers(crosswalk, source, list))
}

fn covers(crosswalk: Crosswalk, source: Size, list: Size) -> Bool {
  claim result == is_covered(crosswalk.mappings, source, list)

  choices = crosswalk.readers[source].filter_map(id => {
    if crosswalk.mappings[id].picks is [pick] and pick.list == list {
      copy pick.choice
    } else {
      none
    }
  })

  picks.cover_all(choices)
}

pub fn partly_sent(crosswalk: Crosswalk) -> List<Size> {
  var found = List<Size>()
  for source in 0..crosswalk.record.fields.size {
    if is_partly_sent(crosswalk, source) { found.push(source) }
  }

  found
}
