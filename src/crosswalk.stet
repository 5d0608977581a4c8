// How the record feeds one store.
import unicode
import ./outline { Outline }
import ./picks { Pick }

// What a mapping's line can ask for.
pub table Operation | keyword: Str {
  plain_copy        | "copy"
  join              | "join"
  merge             | "merge"
  split             | "split"
  lookup            | "lookup"
  constant          | "constant"
}

// A pick has no line of its own. It's made for each picked source, and feeds that source's mapping.
pub type Action = apply(Operation) | pick

// A mapping reads fields of the record, and what earlier mappings made.
pub type Input = field(Size) | mapping(id: Size, Handover)

// How a mapping's line asks for what an earlier mapping made: by a `$name`, or by a picked source.
pub type Handover = named(Text) | picked

// A mapping fills fields of the form, and makes `$names` for later mappings.
pub type Output = field(Size) | working(Text)

pub data Mapping {
  action: Action,
  note: Text? = none,      // a separator, a lookup table's name or a constant's value
  picks: List<Pick> = [],  // from the outside in
  inputs: List<Input>,
  outputs: List<Output>,
}

// The fields of the form that a mapping fills.
pub fn Mapping.targets(self) -> List<Size> {
  @outputs.filter_map(output => if output is :field(field) { field } else { none })
}

// The field that a copy fills, or none for any other operation.
pub fn Mapping.copied_to(self) -> Size? {
  if @action is :apply(:plain_copy) and @outputs is [:field(field)] { field } else { none }
}

// How many `[]` a mapping takes off each field that reaches it, if the field has as many left.
pub fn Mapping.levels_taken(self) -> Size {
  if @action is :apply(:merge) { 1 } else { @picks.count(pick => pick.is_one_entry()) }
}

pub type Crosswalk {
  pub readonly record: Outline,
  pub readonly form: Outline,
  pub readonly mappings: List<Mapping>,
  pub readonly readers: List<Set<Size>>,  // the mappings that read each field of the record
  pub readonly writers: List<Set<Size>>,  // the mappings that fill each field of the form
}
  claim @readers.size == @record.fields.size and @writers.size == @form.fields.size
  // Only a constant makes something from nothing, and no mapping feeds itself.
  claim every id, mapping in @mappings {
    (mapping.action is :apply(:constant)) == mapping.inputs.is_empty()
      and (every input in mapping.inputs { is_available(input, @record.fields.size, id) })
      and (every output in mapping.outputs { is_in_form(output, @form.fields.size) })
  }
  // A copy has one source and one target.
  claim every mapping in @mappings {
    if mapping.action is :apply(:plain_copy) {
      mapping.inputs.size == 1 and mapping.outputs is [:field(_)]
    }
  }
  // Only a pick has picks, and it reads one field of the record.
  claim every mapping in @mappings { has_picks_in_place(mapping) }
  // The two indexes say just what the mappings do.
  claim every field, ids in @readers {
    every id: Size {
      ids.has(id) == (id < @mappings.size and @mappings[id].inputs.has(:field(field)))
    }
  }
  claim every field, ids in @writers {
    every id: Size {
      ids.has(id) == (id < @mappings.size and @mappings[id].outputs.has(:field(field)))
    }
  }

fn is_available(input: Input, field_count: Int, mapping_count: Int) -> Bool {
  match input {
    :field(field) => field < field_count
    :mapping(id, _) => id < mapping_count
  }
}

fn is_in_form(output: Output, field_count: Int) -> Bool {
  if output is :field(field) { field < field_count } else { true }
}

fn has_picks_in_place(mapping: Mapping) -> Bool {
  if mapping.action is :pick {
    not mapping.picks.is_empty() and mapping.inputs is [:field(_)]
  } else {
    mapping.picks.is_empty()
  }
}

// Each pick is on another of the field's `[]`, so none is taken off twice.
fn fit_field(record: Outline, picks: [Pick], field: Size) -> Bool {
  every at, pick in picks {
    record.is_on_path(pick.list, field)
      and record.fields[pick.list].repeats
      and (at == 0 or picks[at - 1].list < pick.list)
  }
}

pub fn Crosswalk.new(take record: Outline, take form: Outline) -> Crosswalk {
  readers = List.filled(record.fields.size, Set<Size>())
  writers = List.filled(form.fields.size, Set<Size>())
  Crosswalk { record, form, mappings: [], readers, writers }
}

pub fn Crosswalk.add(edit self, take mapping: Mapping) {
  require (mapping.action is :apply(:constant)) == mapping.inputs.is_empty()
  require mapping.inputs.all(input => is_available(input, @record.fields.size, @mappings.size))
  require mapping.outputs.all(output => is_in_form(output, @form.fields.size))
  require if mapping.action is :apply(:plain_copy) {
    mapping.inputs.size == 1 and mapping.outputs is [:field(_)]
  }

  require has_picks_in_place(mapping)
  require if mapping.inputs is [:field(field)] { fit_field(@record, mapping.picks, field) }

  claim @mappings == old @mappings + [mapping]
  claim identical(@record, old @record) and identical(@form, old @form)

  id = @mappings.size
  for at, input in mapping.inputs {
    invariant every field, ids in @readers {
      every other: Size {
        ids.has(other)
          == ((old @readers)[field].has(other)
            or (other == id and mapping.inputs[..at].has(:field(field))))
      }
    }

    if input is :field(field) { @readers[field].add(id) }
  }

  for at, output in mapping.outputs {
    invariant every field, ids in @writers {
      every other: Size {
        ids.has(other)
          == ((old @writers)[field].has(other)
            or (other == id and mapping.outputs[..at].has(:field(field))))
      }
    }

    if output is :field(field) { @writers[field].add(id) }
  }

  @mappings.push(mapping)
}

// The name of a store's picture, without its extension. It's empty if the title has no words.
pub fn slug(title: Str) -> Text {
  folded = unicode.lower(unicode.nfc(title))
  words = unicode.split_where(folded, c => c.is_space() or unicode.is_punctuation_or_symbol(c))
  words.filter(word => not word.is_empty()).join("-")
}

// Two titles with the same key name the same store, since a disk may take their files for one.
pub fn store_key(title: Str) -> Text { unicode.name_key(slug(title)) }

test slug {
  "Pageturn Books" => "pageturn-books"
  "../B&N (UK)"    => "b-n-uk"
  "Ève 書店"       => "ève-書店"
  "..."            => ""
}
