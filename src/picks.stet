// Says which entries of a list a source reads.

pub type Position = Int where it >= 1

// A range includes both of its ends. With no last position, it runs to the end of the list.
pub type Choice = position(Position) | words(Text) | range(Position, Position?)

// `list` is a field of the record that repeats.
pub data Pick { list: Size, choice: Choice }

// A range is still a list.
pub fn Pick.is_one_entry(self) -> Bool { @choice is not :range(_, _) }

pub fn Choice.written(self) -> Text {
  match self {
    :position(at) => "[{at}]"
    :words(words) => "[\"{words}\"]"
    :range(first, some(last)) => "[{first}..{last}]"
    :range(first, none) => "[{first}..]"
  }
}
