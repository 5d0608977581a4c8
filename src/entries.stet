// Finds the slots of a form's repeating groups that are filled from lists that don't go together.
import ./crosswalk { Crosswalk }
import ./outline { Outline, is_at_or_around }
import ./picks { Pick }

// A list of the record, with a route's picks at it and at the names around it.
pub data PickedList { id: Size, picks: List<Pick> }

// Two lists are separate unless they're the same, or one is inside the other. They're also separate
// if they're picked differently at a name that both of their paths share.
pub spec fn are_separate(record: Outline, a: PickedList, b: PickedList) -> Bool {
  not (is_at_or_around(record, a.id, b.id) or is_at_or_around(record, b.id, a.id))
    or any pick: Pick {
      is_at_or_around(record, pick.list, a.id)
        and is_at_or_around(record, pick.list, b.id)
        and a.picks.has(pick) != b.picks.has(pick)
    }
}

// The innermost `[]` on the field `from` or around it, of those where no single entry is picked.
pub spec fn innermost_left(record: Outline, from: Size?, picks: [Pick]) -> Size? {
  decreases (from else -1) + 1

  id = try from
  field = try record.fields.get(id)
  is_taken = any pick in picks { pick.list == id and pick.choice is :position(_) | :words(_) }
  if field.repeats and not is_taken { id } else { innermost_left(record, field.parent, picks) }
}

pub spec fn is_list_of(record: Outline, from: Size?, picks: [Pick], list: PickedList) -> Bool {
  innermost_left(record, from, picks) == list.id
    and list.picks == picks.filter(pick => pick.list <= list.id)
}

// `list` is what a merge leaves of `inner`.
pub spec fn is_next_around(record: Outline, inner: PickedList, list: PickedList) -> Bool {
  inner.id < record.fields.size
    and is_list_of(record, record.fields[inner.id].parent, inner.picks, list)
}

// By some route, a field comes out of the mapping `id` with `list` as its innermost `[]` that's
// left.
pub spec fn list_feeds(crosswalk: Crosswalk, list: PickedList, id: Size) -> Bool {
  decreases 2 * id + 1

  id < crosswalk.mappings.size
    and if crosswalk.mappings[id].action is :apply(:merge) {
      any inner: PickedList {
        list_enters(crosswalk, inner, id) and is_next_around(crosswalk.record, inner, list)
      }
    } else {
      list_enters(crosswalk, list, id)
    }
}

pub spec fn list_enters(crosswalk: Crosswalk, list: PickedList, id: Size) -> Bool {
  decreases 2 * id

  id < crosswalk.mappings.size and any input in crosswalk.mappings[id].inputs {
    match input {
      :field(source) => is_list_of(crosswalk.record, source, crosswalk.mappings[id].picks, list)
      :mapping(earlier, _) => earlier < id and list_feeds(crosswalk, list, earlier)
    }
  }
}

// A field whose list is `list` reaches the form's field `target`.
pub spec fn list_reaches(crosswalk: Crosswalk, list: PickedList, target: Size) -> Bool {
  any id, mapping in crosswalk.mappings {
    mapping.outputs.has(:field(target)) and list_feeds(crosswalk, list, id)
  }
}

pub spec fn is_slot_of(form: Outline, entry: Size, id: Size) -> Bool {
  id < form.fields.size
    and form.fields[id].end == id + 1
    and not form.fields[id].repeats
    and form.fields[id].list == entry
}

// Lists reach both slots of one entry, and each of the one's is separate from each of the other's.
pub spec fn clash(crosswalk: Crosswalk, slot: Size, other: Size) -> Bool {
  (any entry: Size {
    is_slot_of(crosswalk.form, entry, slot) and is_slot_of(crosswalk.form, entry, other)
  })
    and (any list: PickedList { list_reaches(crosswalk, list, slot) })
    and (any list: PickedList { list_reaches(crosswalk, list, other) })
    and every a: PickedList {
      every b: PickedList {
        if list_reaches(crosswalk, a, slot) and list_reaches(crosswalk, b, other) {
          are_separate(crosswalk.record, a, b)
        }
      }
    }
}

pub proof fn clash_is_mutual(crosswalk: Crosswalk, slot: Size, other: Size) {
  claim if clash(crosswalk, slot, other) { clash(crosswalk, other, slot) }
}

// `found` is the first slot that `slot` clashes with, or none if there isn't one.
pub spec fn is_first_clash(crosswalk: Crosswalk, slot: Size, found: Size?) -> Bool {
  (if found is some(first) { clash(crosswalk, slot, first) }) and every other: Size {
    if clash(crosswalk, slot, other) { found is some(first) and first <= other }
  }
}

// Some of the record's lists, in order. Mappings that pass on the same ones share them.
type Lists = Frozen<List<PickedList>>

// A slot's entry, and the lists that reach it.
data Filling { entry: Size, lists: Lists }

// For each field of the form, the first slot that it clashes with.
pub fn first_clashes(crosswalk: Crosswalk) -> List<Size?> {
  claim result.size == crosswalk.form.fields.size
  claim every slot, found in result { is_first_clash(crosswalk, slot, found) }

  carried = carried_lists(crosswalk)
  fillings = List.filled_by(crosswalk.form.fields.size, id => filling(crosswalk, carried, id))
  prove every slot, own in fillings {
    every id, other in fillings {
      clash(crosswalk, slot, id) == are_at_odds(crosswalk.record, own, other)
    }
  } by {
    clash_by_fillings(crosswalk, slot, own, id, other)
  }

  first_at_odds(crosswalk.record, fillings)
}

proof fn clash_by_fillings(
  crosswalk: Crosswalk,
  slot: Size,
  own: Filling?,
  id: Size,
  other: Filling?,
) {
  require is_filling(crosswalk, slot, own) and is_filling(crosswalk, id, other)
  claim clash(crosswalk, slot, id) == are_at_odds(crosswalk.record, own, other)
}

spec fn are_at_odds(record: Outline, own: Filling?, other: Filling?) -> Bool {
  own is some(one)
    and other is some(two)
    and one.entry == two.entry
    and every a in one.lists.value {
      every b in two.lists.value { are_separate(record, a, b) }
    }
}

spec fn is_first_at_odds(
  record: Outline,
  fillings: [Filling?],
  own: Filling?,
  found: Size?,
) -> Bool {
  (if found is some(first) {
    first < fillings.size and are_at_odds(record, own, fillings[first])
  })
    and every id, other in fillings {
      if are_at_odds(record, own, other) { found is some(first) and first <= id }
    }
}

// An entry may have a great many slots, so those that are filled alike are compared only once.
fn first_at_odds(record: Outline, fillings: [Filling?]) -> List<Size?> {
  claim result.size == fillings.size
  claim every slot, found in result { is_first_at_odds(record, fillings, fillings[slot], found) }

  distinct = distinct_slots(fillings)
  var answers = List<Size?>(), known = Map<Filling, Size?>()
  for slot, found in fillings {
    invariant answers.size == slot
    invariant every own, answer in known { is_first_at_odds(record, fillings, own, answer) }

    own = found else {
      answers.push(none)
      continue
    }

    answers.push(
      known.get_or_insert_by(own, () => search(record, fillings, distinct[own.entry], own))
    )
  }

  answers
}

fn search(record: Outline, fillings: [Filling?], slots: [Size], own: Filling) -> Size? {
  proved require stand_for(fillings, own.entry, slots, fillings.size)
  claim is_first_at_odds(record, fillings, own, result)

  slots.first_where(
    id => fillings[id] is some(other) and all_separate(record, own.lists, other.lists)
  )
}

fn all_separate(record: Outline, lists: [PickedList], others: [PickedList]) -> Bool {
  claim result == every a in lists {
    every b in others { are_separate(record, a, b) }
  }

  lists.all(a => others.all(b => is_separate(record, a, b)))
}

fn is_separate(record: Outline, a: PickedList, b: PickedList) -> Bool {
  claim result == are_separate(record, a, b)

  if record.fields[a.id].end <= b.id or record.fields[b.id].end <= a.id { return true }
  if a.picks.is_empty() and b.picks.is_empty() { return false }  // only for speed

  has_pick_of_its_own(record, a, b) or has_pick_of_its_own(record, b, a)
}

fn has_pick_of_its_own(record: Outline, list: PickedList, other: PickedList) -> Bool {
  claim result == any pick in list.picks {
    is_at_or_around(record, pick.list, list.id)
      and is_at_or_around(record, pick.list, other.id)
      and not other.picks.has(pick)
  }

  list.picks.any(pick => {
    record.is_on_path(pick.list, list.id)
      and record.is_on_path(pick.list, other.id)
      and not other.picks.has(pick)
  })
}

// `slots` are some of the entry's, in order, and have the first with each filling before `end`.
spec fn stand_for(fillings: [Filling?], entry: Size, slots: [Size], end: Size) -> Bool {
  end <= fillings.size
    and (every at, id in slots {
      id < end and fillings[id]?.entry == entry and every earlier in 0..at { slots[earlier] < id }
    })
    and every id in 0..end {
      if fillings[id]?.entry == entry {
        any first in slots { first <= id and fillings[first] == fillings[id] }
      }
    }
}

// For each entry, its first slot with each filling.
fn distinct_slots(fillings: [Filling?]) -> List<List<Size>> {
  claim every entry, slots in result { stand_for(fillings, entry, slots, fillings.size) }

  var distinct = List.filled(fillings.size, List<Size>()), seen = Set<Filling>()
  for slot, found in fillings {
    invariant every entry, slots in distinct { stand_for(fillings, entry, slots, slot) }
    invariant every own in seen {
      own.entry < distinct.size and any first in distinct[own.entry] { fillings[first] == own }
    }

    if found is some(own) and seen.add(own) { distinct[own.entry].push(slot) }
  }

  distinct
}

spec fn is_filling(crosswalk: Crosswalk, id: Size, found: Filling?) -> Bool {
  if found is some(own) {
    is_slot_of(crosswalk.form, own.entry, id)
      and not own.lists.is_empty()
      and every list: PickedList { own.lists.has(list) == list_reaches(crosswalk, list, id) }
  } else {
    (every entry: Size { not is_slot_of(crosswalk.form, entry, id) })
      or every list: PickedList { not list_reaches(crosswalk, list, id) }
  }
}

// Returns none unless the field is a slot of an entry, and a list reaches it.
fn filling(crosswalk: Crosswalk, carried: [Lists], id: Size) -> Filling? {
  proved require carried.size == crosswalk.mappings.size
  proved require every writer, lists in carried { is_carried(crosswalk, writer, lists) }
  claim is_filling(crosswalk, id, result)

  field = crosswalk.form.fields[id]
  if field.repeats or crosswalk.form.is_group(id) { return none }

  entry = try field.list
  lists = united(crosswalk.writers[id].map(writer => copy carried[writer]))
  if lists.is_empty() { none } else { Filling { entry, lists } }
}

spec fn is_carried(crosswalk: Crosswalk, id: Size, lists: Lists) -> Bool {
  every list: PickedList { lists.has(list) == list_feeds(crosswalk, list, id) }
}

// For each mapping, the lists of the record's fields as they come out of it.
fn carried_lists(crosswalk: Crosswalk) -> List<Lists> {
  claim result.size == crosswalk.mappings.size
  claim every id, lists in result { is_carried(crosswalk, id, lists) }

  var carried = List<Lists>()
  for id, mapping in crosswalk.mappings {
    invariant carried.size == id
    invariant every earlier, lists in carried { is_carried(crosswalk, earlier, lists) }

    entering = united(mapping.inputs.map(input => match input {
      :field(source) => own_list(crosswalk.record, source, mapping.picks)
      :mapping(earlier, _) => copy carried[earlier]
    }))

    carried.push(
      if mapping.action is :apply(:merge) {
        outer_lists(crosswalk.record, entering)
      } else {
        entering
      }
    )
  }

  carried
}

// The list of the field `from`, if these picks leave it one.
fn own_list(record: Outline, from: Size?, picks: [Pick]) -> Lists {
  claim every list: PickedList { result.has(list) == is_list_of(record, from, picks, list) }

  var around = from
  while around is some(id) {
    invariant innermost_left(record, around, picks) == innermost_left(record, from, picks)

    if record.fields[id].repeats
        and not picks.any(pick => pick.list == id and pick.is_one_entry()) {
      return Frozen.of([PickedList { id, picks: picks.filter(pick => pick.list <= id) }])
    }

    around = record.fields[id].parent
  }

  Frozen.of([])
}

// What's left of each list after a merge.
fn outer_lists(record: Outline, lists: Lists) -> Lists {
  claim every list: PickedList {
    result.has(list) == any inner in lists.value { is_next_around(record, inner, list) }
  }

  united(lists.map(inner => own_list(record, record.fields[inner.id].parent, inner.picks)))
}

// If one of the parts already has all the lists, it's shared, so that a long chain needs one copy.
fn united(parts: [Lists]) -> Lists {
  claim every list: PickedList {
    result.has(list) == any part in parts { part.has(list) }
  }

  if parts is [first, ..] and parts[1..].all(part => part == first) { return first }

  var lists = List<PickedList>()
  for at, part in parts {
    invariant every list: PickedList {
      lists.has(list) == any done in parts[..at] { done.has(list) }
    }

    lists.extend(part)
  }

  all = Frozen.of(without_repeats(lists))
  parts.first_where(part => part == all) else all
}

// Sorting is quicker than a Set, but picks have no order, so it may leave their repeats apart.
fn without_repeats(take lists: List<PickedList>) -> List<PickedList> {
  claim every list: PickedList { result.has(list) == (old lists).has(list) }

  lists.sort_by_int(list => list.id)
  prove every list: PickedList { lists.has(list) == (old lists).has(list) }
  lists.dedup()
  prove every list: PickedList { lists.has(list) == (old lists).has(list) }
  if lists.any(list => not list.picks.is_empty()) { Set.of(lists).keys() } else { lists }
}
