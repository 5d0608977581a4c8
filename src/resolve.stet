// Turns the names in a store's mapping lines into fields and earlier mappings.
import unicode
import ./crosswalk { Crosswalk, Input, Mapping, Output }
import ./outline { Outline, leads_to }
import ./picks { Pick }
import ./syntax { MappingLine, Problem, Reference, WrittenPick }

data WorkingValue { maker: Size, line: Int, is_used: Bool = false }

pub type Resolver { pub readonly crosswalk: Crosswalk, working: Map<Text, WorkingValue> = Map() }

pub fn Resolver.new(take crosswalk: Crosswalk) -> Resolver { Resolver { crosswalk } }

pub fn Resolver.add(edit self, line: MappingLine, number: Int) {
  if line.operation is :plain_copy
      and line.sources is [:path(from, written)]
      and line.targets is [:path(to, _)] {
    source = find(@crosswalk.record, from)
    target = find(@crosswalk.form, to)
    if @crosswalk.record.is_group(source) and @crosswalk.form.is_group(target) {
      return @copy_group(source, find_picks(@crosswalk.record, source, written), target)
    }
  }

  var inputs = List<Input>(), outputs = List<Output>()
  for source in line.sources { inputs.push(@read(source)) }
  for target in line.targets {
    match target {
      :working(name) => {
        @make(name, number)
        outputs.push(:working(name))
      }
      :path(names, _) => outputs.push(:field(find_leaf(@crosswalk.form, names)))
    }
  }

  if Set.of(outputs).size < outputs.size { fail Problem { message: "a target is named twice" } }
  @crosswalk.add(Mapping { action: :apply(line.operation), note: line.note, inputs, outputs })
}

// The name and the line of the first `$name` that nothing reads.
pub fn Resolver.first_unused(self) -> (Text, Int)? {
  for name, value in @working {
    if not value.is_used { return (name, value.line) }
  }

  none
}

// Copies each field of the record's group to its namesake in the store's.
fn Resolver.copy_group(edit self, from: Size, picks: [Pick], to: Size) {
  for source in @crosswalk.record.leaves(from) {
    names = @crosswalk.form.names(to) + @crosswalk.record.names(source, start: from)
    target = find_leaf(@crosswalk.form, names)
    input = @read_field(source, picks)
    @crosswalk.add(Mapping {
      action: :apply(:plain_copy),
      inputs: [input],
      outputs: [:field(target)],
    })
  }
}

// A picked field is read through a mapping of its own.
fn Resolver.read_field(edit self, source: Size, picks: [Pick]) -> Input {
  if picks.is_empty() { return :field(source) }

  @crosswalk.add(Mapping { action: :pick, picks, inputs: [:field(source)], outputs: [] })
  :mapping(@crosswalk.mappings.size - 1, :picked)
}

fn Resolver.read(edit self, source: Reference) -> Input {
  match source {
    :path(names, written) => {
      field = find_leaf(@crosswalk.record, names)
      @read_field(field, find_picks(@crosswalk.record, field, written))
    }
    :working(name) => {
      edit value = @working.get(name) else fail Problem { message: "no line above makes `${name}`" }
      value.is_used = true
      :mapping(value.maker, :named(name))
    }
  }
}

fn Resolver.make(edit self, name: Str, line: Int) {
  if @working.get(name) is some(earlier) {
    fail Problem { message: "`${name}` is already made on line {earlier.line}" }
  }

  @working[name] = WorkingValue { maker: @crosswalk.mappings.size, line }
}

fn find(outline: Outline, names: [Text]) -> Size {
  outline.find(names) else {
    var message = "{outline.title} has no field `{names.join(".")}`"
    if lookalike_line(outline, names) is some(line) {
      message.add("; line {line} spells it with other characters")
    }

    fail Problem { message }
  }
}

// Where a path breaks off, the line of that group's first field that looks like the missing one.
fn lookalike_line(outline: Outline, names: [Text]) -> Int? {
  var group: Size? = none
  for name in names {
    group = outline.child(group, name) else {
      look = appearance(name)
      return outline.fields.first_where(
        it => it.parent == group and appearance(it.name) == look
      )?.line
    }
  }

  none
}

// Invisible characters go first, since one can keep an accent from joining its letter.
fn appearance(name: Str) -> Text {
  var seen = ""
  for c in name.chars {
    if not unicode.is_default_ignorable(c) {
      seen.push_char(if c.is_space() { ' ' } else { c })
    }
  }

  unicode.nfc(seen)
}

// Finds the list that each pick is on, along the path to `field`.
fn find_picks(record: Outline, field: Size, written: [WrittenPick]) -> List<Pick> {
  var picks = List<Pick>(), list = field
  for pick in reverse written {
    while record.fields[list].depth > pick.depth {
      list = record.fields[list].parent else panic("only a field at the top has no group")
    }

    if not record.fields[list].repeats {
      fail Problem { message: "`{record.path(list)}` has no [], so it can't have a pick" }
    }

    picks.push(Pick { list, choice: pick.choice })
  }

  picks.reversed()
}

fn find_leaf(outline: Outline, names: [Text]) -> Size {
  claim if succeeds {
    leads_to(outline.fields, names, result) and outline.fields[result].end == result + 1
  }

  id = find(outline, names)
  if outline.is_group(id) {
    fail Problem { message: "`{outline.path(id)}` is a group, so name a field inside it" }
  }

  id
}
