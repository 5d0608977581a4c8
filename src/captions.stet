// Words what a box says, and its tooltip.
import unicode
import ./crosswalk { Crosswalk, Input, Mapping, Operation, Output }
import ./outline { Outline }
import ./picks { Pick }

const note_columns = 24

pub fn keyword(mapping: Mapping) -> Str {
  match mapping.action {
    :apply(operation) => operation.keyword
    :pick => "pick"
  }
}

// What a box shows after its keyword. Picks aren't cut short, since it's their ends that tell them
// apart.
pub fn note(record: Outline, mapping: Mapping) -> Text {
  match mapping.action {
    :apply(operation) =>
      quoted(operation, unicode.truncate(mapping.note else return "", note_columns))
    :pick => describe_picks(record, mapping.picks)
  }
}

fn whole_note(record: Outline, mapping: Mapping) -> Text {
  match mapping.action {
    :apply(operation) => quoted(operation, mapping.note else return "")
    :pick => describe_picks(record, mapping.picks)
  }
}

// A constant's value and a separator are quoted, so that spaces show. A table's name isn't.
fn quoted(operation: Operation, text: Str) -> Text {
  if operation is :lookup { text } else { "“{text}”" }
}

fn describe_picks(record: Outline, picks: [Pick]) -> Text {
  picks.map(pick => record.fields[pick.list].name + pick.choice.written()).join(", ")
}

// The paths of the fields that copies take each `$name` into, in the copies' order.
pub type Copies = Map<Text, List<Text>>

pub fn copies_by_name(crosswalk: Crosswalk) -> Copies {
  var copies: Copies = Map()
  for mapping in crosswalk.mappings {
    if mapping.copied_to() is some(target) and mapping.inputs is [:mapping(_, :named(name))] {
      copies.get_or_insert(name, []).push(crosswalk.form.path(target))
    }
  }

  copies
}

// The wires can't show the order of a join's inputs or a split's outputs, so this does.
pub fn tooltip(crosswalk: Crosswalk, copies: Copies, mapping: Mapping) -> Text {
  var lines: List<Text> = ["{keyword(mapping)} {whole_note(crosswalk.record, mapping)}".trim()]
  for input in mapping.inputs { lines.push("from {describe_input(crosswalk, input)}") }
  for output in mapping.outputs {
    lines.push("to {describe_output(crosswalk.form, copies, output)}")
  }

  lines.join("\n")
}

fn describe_input(crosswalk: Crosswalk, input: Input) -> Text {
  match input {
    :field(source) => crosswalk.record.path(source)
    :mapping(_, :named(name)) => "${name}"
    :mapping(id, :picked) => {
      pick = crosswalk.mappings[id]
      source = describe_input(crosswalk, pick.inputs[0])
      "{source}, picking {describe_picks(crosswalk.record, pick.picks)}"
    }
  }
}

// A copy has no box, so the box that makes its `$name` says where it goes.
fn describe_output(form: Outline, copies: Copies, output: Output) -> Text {
  match output {
    :field(target) => form.path(target)
    :working(name) if copies.get(name) is some(paths) => "${name} ({paths.join(", ")})"
    :working(name) => "${name}"
  }
}
