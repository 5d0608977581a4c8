import ./crosswalk { Crosswalk }
import ./parse

// Writes a file with one store. Each part has ";" between its lines, and a space for each level.
pub fn file_of(record: Str, form: Str, mappings: Str) -> Text {
  "record R\n{indented(record)}\nstore S\n{indented(form)}\nmappings\n{indented(mappings)}\n"
}

fn indented(lines: Str) -> Text { " " + lines.replace(";", "\n ") }

pub fn store_of(record: Str, form: Str, mappings: Str) -> Crosswalk {
  parse.crosswalks(file_of(record, form, mappings))[0]
}
