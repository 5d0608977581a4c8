// Finds the slots of a form's repeating groups that are filled from lists that don't go together.
import ./crosswalk { Crosswalk }
import ./flags { reaches }
import ./outline { Outline }

// Two lists are separate unless they're the same, or one is inside the other.
pub spec fn are_separate(record: Outline, a: Size, b: Size) -> Bool {
  a < record.fields.size
    and b < record.fields.size
    and not a <= b < record.fields[a].end
    and not b <= a < record.fields[b].end
}

// A field whose list is `list` reaches the form's field `target`.
pub spec fn list_reaches(crosswalk: Crosswalk, list: Size, target: Size) -> Bool {
  any source, field in crosswalk.record.fields {
    field.list == list and reaches(crosswalk, source, target)
  }
}

pub spec fn is_slot_of(form: Outline, entry: Size, id: Size) -> Bool {
  id < form.fields.size
    and form.fields[id].end == id + 1
    and not form.fields[id].repeats
    and form.fields[id].list == entry
}

// Lists reach both slots of one entry, and each of the one's is separate from each of the other's.
pub spec fn clash(crosswalk: Crosswalk, slot: Size, other: Size) -> Bool {
  (any entry: Size {
    is_slot_of(crosswalk.form, entry, slot) and is_slot_of(crosswalk.form, entry, other)
  })
    and (any list: Size { list_reaches(crosswalk, list, slot) })
    and (any list: Size { list_reaches(crosswalk, list, other) })
    and every a: Size {
      every b: Size {
        if list_reaches(crosswalk, a, slot) and list_reaches(crosswalk, b, other) {
          are_separate(crosswalk.record, a, b)
        }
      }
    }
}
