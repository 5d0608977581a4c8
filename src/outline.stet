// A nested list of fields: the publisher's record, or one store's form.
import unicode

// A field's id is its position in the outline. The fields inside a group come right after it.
pub data Field {
  name: Text,
  caseless_name: Text,
  line: Int,  // in the file
  parent: Size?,
  depth: Size,
  end: Size,  // the id after the last field inside this one
  repeats: Bool,
  levels: Size,  // how many of this field and the groups around it repeat
  list: Size?,   // the nearest of those
  is_required: Bool,
}

pub type Outline {
  pub readonly title: Text,
  pub readonly fields: List<Field> = [],
  ids: Map<(Size?, Text), Size> = Map(),  // by parent and name
}
  claim every id, field in @fields { id < field.end <= @fields.size }
  claim every field in @fields { field.caseless_name == unicode.fold_full(field.name) }
  // A field is one deeper than its group, and repeats at each of its group's levels and its own.
  claim every id, field in @fields {
    (field.parent else -1) < id
      and field.depth == depth_inside(@fields, field.parent)
      and field.levels == levels_inside(@fields, field.parent) + Int(field.repeats)
  }
  claim every id, field in @fields {
    field.list == if field.repeats { id } else { list_inside(@fields, field.parent) }
  }
  // A group spans its own fields and theirs, and no others.
  claim every group, around in @fields {
    every id, field in @fields {
      (group < id < around.end) == (field.parent is some(parent) and group <= parent < around.end)
    }
  }
  // The index has just the fields, so no two fields of one group share a name.
  claim every id, field in @fields { @ids.get((field.parent, field.name)) == id }
  claim every key, id in @ids {
    id < @fields.size and key == (@fields[id].parent, @fields[id].name)
  }

spec fn depth_inside(fields: [Field], group: Size?) -> Int {
  if group is some(id) and id < fields.size { fields[id].depth + 1 } else { 0 }
}

spec fn levels_inside(fields: [Field], group: Size?) -> Int {
  if group is some(id) and id < fields.size { fields[id].levels } else { 0 }
}

spec fn list_inside(fields: [Field], group: Size?) -> Size? {
  if group is some(id) and id < fields.size { fields[id].list } else { none }
}

// Where a field stands in an outline, for the claims. The code has its own methods for this, below.

pub spec fn is_inside(outline: Outline, group: Size, id: Int) -> Bool {
  group < outline.fields.size and group < id < outline.fields[group].end
}

pub spec fn is_at_or_around(outline: Outline, step: Size, id: Size) -> Bool {
  step < outline.fields.size and (step == id or is_inside(outline, step, id))
}

pub spec fn is_leaf_of(outline: Outline, group: Size, id: Size) -> Bool {
  is_inside(outline, group, id) and id < outline.fields.size and outline.fields[id].end == id + 1
}

// What's inside a group ends no later than the group does.
pub proof fn spans_nest(outline: Outline, group: Size, id: Size) {
  require group < outline.fields.size and group <= id < outline.fields[group].end
  claim outline.fields[id].end <= outline.fields[group].end
}

pub fn Outline.new(title: Str) -> Outline { Outline { title } }

// Adds a field at the end, so `parent` has to be the last field or a group around it.
pub fn Outline.add(
  edit self,
  parent: Size?,
  name: Str,
  line: Int,
  repeats: Bool = false,
  is_required: Bool = false,
) -> Size {
  require if parent is some(group) { group < @fields.size and @fields[group].end == @fields.size }
  proved require every field in @fields { field.parent != parent or field.name != name }

  // The new field is as it was described, and those above it change only in where they end.
  claim result == (old @fields).size and @fields.size == result + 1
  claim @fields[result] == Field { ..@fields[result], name, line, parent, repeats, is_required }
  claim every id, field in old @fields { @fields[id] == Field { ..field, end: @fields[id].end } }

  id = @fields.size
  var depth = 0, levels = if repeats { 1 } else { 0 }, around = parent
  while around is some(group) {
    invariant @fields.size == id
    invariant if around is some(next) {
      parent is some(inner) and next <= inner and (old @fields)[next].end == id
    }

    // The groups that have been passed now end after the new field.
    invariant every at, field in old @fields {
      is_passed = parent is some(inner) and (around else -1) < at <= inner < field.end
      @fields[at] == Field { ..field, end: if is_passed { id + 1 } else { field.end } }
    }

    invariant depth + depth_inside(old @fields, around) == depth_inside(old @fields, parent)
    invariant levels + levels_inside(old @fields, around)
      == Int(repeats) + levels_inside(old @fields, parent)

    depth += 1
    if @fields[group].repeats { levels += 1 }
    @fields[group].end = id + 1
    around = @fields[group].parent
  }

  list: Size? = if repeats {
    id
  } else if parent is some(group) {
    @fields[group].list
  } else {
    none
  }

  @fields.push(Field {
    name,
    caseless_name: unicode.fold_full(name),
    line,
    parent,
    depth,
    end: id + 1,
    repeats,
    levels,
    list,
    is_required,
  })

  @ids[(parent, name)] = id
  id
}

pub fn Outline.child(self, parent: Size?, name: Str) -> Size? {
  claim if result is some(id) { id < @fields.size }
  claim every id, field in @fields {
    (result == id) == (field.parent == parent and field.name == name)
  }

  @ids.get((parent, name))
}

// `names` leads from the top down to `end`.
pub spec fn leads_to(fields: [Field], names: [Text], end: Size?) -> Bool {
  decreases names.size

  name = names.last() else return end is none
  end is some(id)
    and id < fields.size
    and fields[id].name == name
    and leads_to(fields, names[..names.size - 1], fields[id].parent)
}

// Follows `names` down from the top.
pub fn Outline.find(self, names: [Text]) -> Size? {
  claim if result is some(id) { leads_to(@fields, names, id) }

  var found: Size? = none
  for at, name in names {
    invariant leads_to(@fields, names[..at], found)

    found = try @child(found, name)
  }

  found
}

pub fn Outline.is_group(self, id: Size) -> Bool { @fields[id].end > id + 1 }

// Whether `step` is the field `id`, or a group around it.
pub fn Outline.is_on_path(self, step: Size, id: Size) -> Bool {
  step < @fields.size and step <= id < @fields[step].end
}

pub fn Outline.has_leaf(self, group: Size, id: Size) -> Bool {
  group < id < @fields[group].end and not @is_group(id)
}

// The fields that hold values inside a group, or the field itself if it isn't one.
pub fn Outline.leaves(self, id: Size) -> List<Size> {
  claim id < @fields.size
  claim every inner, field in @fields {
    result.has(inner) == (id <= inner < @fields[id].end and field.end == inner + 1)
  }

  claim every at, leaf in result {
    id <= leaf < @fields[id].end and every earlier in 0..at { result[earlier] < leaf }
  }

  var leaves = List<Size>()
  for inner in id..@fields[id].end {
    if not @is_group(inner) { leaves.push(inner) }
  }

  leaves
}

// The names that lead down to a field, from the group `start` or from the top.
pub fn Outline.names(self, id: Size, start: Size? = none) -> List<Text> {
  var names = List<Text>(), at: Size? = id
  while at != start and at is some(current) {
    names.push(@fields[current].name)
    at = @fields[current].parent
  }

  names.reversed()
}

pub fn Outline.path(self, id: Size) -> Text { @names(id).join(".") }
