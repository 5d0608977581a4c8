// Says which entries of a list a source reads.

pub type Position = Int where it >= 1

// A range includes both of its ends. With no last position, it runs to the end of the list.
pub type Choice = position(Position) | words(Text) | range(Position, Position?)

// `list` is a field of the record that repeats.
pub data Pick { list: Size, choice: Choice }

// A range is still a list.
pub fn Pick.is_one_entry(self) -> Bool { @choice is not :range(_, _) }

pub fn Choice.written(self) -> Text {
  match self {
    :position(at) => "[{at}]"
    :words(words) => "[\"{words}\"]"
    :range(first, some(last)) => "[{first}..{last}]"
    :range(first, none) => "[{first}..]"
  }
}

// The entry at this position is sure to be read. Words may describe any entry, so they promise
// none.
pub spec fn includes(choice: Choice, position: Int) -> Bool {
  match choice {
    :position(at) => position == at
    :words(_) => false
    :range(first, last) => first <= position <= (last else position)
  }
}

// A position in a list of any length, which may be past all that a pick can name.
pub spec data Place { position: Int }

pub spec fn is_read(choices: [Choice], place: Place) -> Bool {
  any choice in choices { includes(choice, place.position) }
}

// Whether the choices together read every position, however long the list is.
pub fn cover_all(choices: [Choice]) -> Bool {
  claim result == every place: Place { place.position < 1 or is_read(choices, place) }

  spans = choices.filter_map(choice => choice.span()).sorted_by(span => span.first)

  var covered = 0  // all the positions up to this one
  for at, span in spans {
    invariant covered >= 0
    invariant every place: Place {
      if 1 <= place.position <= covered { is_read(choices, place) }
    }

    invariant every done in spans[..at] { done.last is some(last) and last <= covered }

    if span.first - 1 > covered {
      // The spans that are left begin later still, so none reads the next position.
      prove not is_read(choices, Place { position: covered + 1 })
      return false
    }

    covered = max(covered, span.last else return true)
  }

  false
}

data Span { first: Position, last: Position? }

fn Choice.span(self) -> Span? {
  match self {
    :position(at) => Span { first: at, last: at }
    :words(_) => none
    :range(first, last) => Span { first, last }
  }
}
