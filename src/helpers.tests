import random { Rng }
import unicode
import ./crosswalk { Crosswalk }
import ./hiding
import ./parse
import ./picture
import ./view { View }

// Writes a file with one store. Each part has ";" between its lines, and a space for each level.
pub fn file_of(record: Str, form: Str, mappings: Str) -> Text {
  "record R\n{indented(record)}\nstore S\n{indented(form)}\nmappings\n{indented(mappings)}\n"
}

fn indented(lines: Str) -> Text { " " + lines.replace(";", "\n ") }

pub fn store_of(record: Str, form: Str, mappings: Str) -> Crosswalk {
  parse.crosswalks(file_of(record, form, mappings))[0]
}

pub fn view_of(store: Crosswalk, is_folding: Bool, is_hiding: Bool) -> View {
  whole = view.of(store, is_folding)
  if is_hiding { hiding.used_only(store, whole) } else { whole }
}

// The picture of a file's first store.
pub fn svg_of(file: Str, is_folding: Bool = true, is_hiding: Bool = false) -> Text {
  store = parse.crosswalks(file)[0]
  picture.svg(store, view_of(store, is_folding, is_hiding))
}

// The characters that have a Unicode property, in runs of neighbors.
pub fn runs_of(property: Str) -> List<List<Char>> {
  ends = unicode.property_ranges(property) else panic("no property {property}")
  List.filled_by(ends.size / 2, at => {
    (first, last) = (ends[2 * at], ends[2 * at + 1])
    List.filled_by(last - first + 1, step => Char.of(u32(first + step)) else panic("no character"))
  })
}

// Every space and every invisible character that can be inside a line.
pub const spaces = runs_of("White_Space").map(run => run.filter(c => c != '\n'))
pub const invisibles = runs_of("Default_Ignorable_Code_Point")

// A run is chosen first, so that the thousands of reserved characters don't crowd out the rest.
pub fn one_of(edit rng: Rng, runs: [List<Char>]) -> Text {
  run = runs[rng.below(runs.size)]
  "{run[rng.below(run.size)]}"
}

// A mix of up to four spaces and invisible characters.
pub fn blanks(edit rng: Rng) -> Text {
  List
    .filled_by(
      rng.below(5),
      _ => one_of(edit rng, if rng.chance(0.5) { spaces } else { invisibles }),
    )
    .join("")
}
