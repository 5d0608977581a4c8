// Says which entries of a list a source reads.

pub type Position = Int where it >= 1

// A range includes both of its ends. With no last position, it runs to the end of the list.
pub type Choice = position(Position) | words(Text) | range(Position, Position?)

// `list` is a field of the record that repeats.
pub data Pick { list: Size, choice: Choice }

// A range is still a list.
pub fn Pick.is_one_entry(self) -> Bool { @choice is not :range(_, _) }

pub fn Choice.written(self) -> Text {
  match self {
    :position(at) => "[{at}]"
    :words(words) => "[\"{words}\"]"
    :range(first, some(last)) => "[{first}..{last}]"
    :range(first, none) => "[{first}..]"
  }
}

// The entry at this position is sure to be read. Words may describe any entry, so they promise
// none.
pub spec fn includes(choice: Choice, position: Int) -> Bool {
  match choice {
    :position(at) => position == at
    :words(_) => false
    :range(first, last) => first <= position <= (last else position)
  }
}

// Whether the choices together read every position, however long the list is.
pub fn cover_all(choices: [Choice]) -> Bool {
  claim result == every position: Size {
    position == 0 or any choice in choices { includes(choice, position) }
  }

  var covered = 0  // all the positions up to this one
  for (first, last) in choices.filter_map(choice => choice.span()).sorted_by(span => span.0) {
    if first - 1 > covered { return false }
    covered = max(covered, last else return true)
  }

  false
}

fn Choice.span(self) -> (Position, Position?)? {
  match self {
    :position(at) => (at, at)
    :words(_) => none
    :range(first, last) => (first, last)
  }
}
