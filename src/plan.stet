// Works out which fields a record has after a list of changes, and where each one's value is from.
import ./header { Entry, Malformed }
import ./kind { Kind }
import ./name { Name, NewName, is_operand }

pub type FieldChange = add(NewName, Kind) | drop(Name) | rename(from: Name, to: NewName)

// `source` is the field's index before the changes, or none if it's new.
pub data Planned { name: Name, kind: Kind, source: Size? }

// Why a change can't be made at its turn.
pub type Conflict = missing(Name) | in_use(Name)

// The fields after the changes, or none if one of them can't be made.
pub spec fn after_changes(entries: [Entry], changes: [FieldChange]) -> List<Planned>? {
  claim if result is some(fields) {
    keeps_kinds(fields, entries) and (has_twin_fields(entries) or are_in_order(fields))
  }

  claim if result is some(fields) {
    every field in fields {
      is_operand(field.name) or any entry in entries { entry.name == field.name }
    }
  }

  last = changes.last() else return unchanged(entries)
  after_change(try after_changes(entries, changes[..changes.size - 1]), last)
}

spec fn unchanged(entries: [Entry]) -> List<Planned> {
  List.filled_by(entries.size, i => Planned {
    name: entries[i].name,
    kind: entries[i].kind,
    source: Size.of(i),
  })
}

spec fn after_change(fields: [Planned], change: FieldChange) -> List<Planned>? {
  claim if are_in_order(fields) and result is some(next) { are_in_order(next) } by {
    if change is :drop(name) { dropping_keeps_order(fields, name) }
  }

  match change {
    :add(name, kind) if not has_field(fields, name) =>
      fields + [Planned { name, kind, source: none }]
    :drop(name) if has_field(fields, name) => dropped(fields, name)
    :rename(from, to) if has_field(fields, from) and not has_field(fields, to) =>
      renamed(fields, from, to)
    else => none
  }
}

spec fn dropped(fields: [Planned], name: Name) -> List<Planned> {
  fields.filter(field => field.name != name)
}

spec fn renamed(fields: [Planned], from: Name, to: Name) -> List<Planned> {
  fields.map(field => if field.name == from { Planned { ..field, name: to } } else { field })
}

spec fn has_field(fields: [Planned], name: Str) -> Bool {
  any field in fields { field.name == name }
}

// Whether each field that stays was there before, with the same kind.
pub spec fn keeps_kinds(plan: [Planned], entries: [Entry]) -> Bool {
  every field in plan {
    if field.source is some(source) { source < entries.size and entries[source].kind == field.kind }
  }
}

// Whether no two fields share a name or a source, and those that stay come first, in their old
// order.
spec fn are_in_order(fields: [Planned]) -> Bool {
  every later in 0..fields.size {
    every earlier in 0..later { may_precede(fields[earlier], fields[later]) }
  }
}

spec fn may_precede(first: Planned, second: Planned) -> Bool {
  first.name != second.name
    and if second.source is some(later) { first.source is some(earlier) and earlier < later }
}

proof fn dropping_keeps_order(fields: [Planned], name: Name) {
  require are_in_order(fields)
  claim are_in_order(dropped(fields, name))

  if fields.last() is some(last) {
    rest = fields[..fields.size - 1]
    dropping_keeps_order(rest, name)
  }
}

// A header that repeats a name is malformed, since a change couldn't say which field it means.
pub fn plan_fields(entries: [Entry], changes: [FieldChange]) -> List<Planned>
    fails Conflict | Malformed {
  claim if succeeds {
    after_changes(entries, changes) == result and keeps_kinds(result, entries)
  }

  claim if fails Conflict(_) { after_changes(entries, changes) is none }
  claim (fails Malformed(_)) == has_twin_fields(entries)

  var draft = Draft {}
  for source, entry in entries {
    invariant present(draft.slots) == unchanged(entries)[..source]

    if draft.has(entry.name) { fail Malformed {} }
    draft.push(Planned { name: entry.name, kind: entry.kind, source })
  }

  for at, change in changes {
    invariant after_changes(entries, changes[..at]) == present(draft.slots)

    proof a_conflict_is_final(entries, changes, at + 1)
    draft.apply(change)
  }

  draft.slots.filter_map(held => held)
}

proof fn a_conflict_is_final(entries: [Entry], changes: [FieldChange], count: Int) {
  require 0 <= count <= changes.size
  claim if after_changes(entries, changes[..count]) is none {
    after_changes(entries, changes) is none
  }

  if count < changes.size {
    a_conflict_is_final(entries, changes[..changes.size - 1], count)
  }
}

pub spec fn has_twin_fields(entries: [Entry]) -> Bool {
  any later in 0..entries.size {
    any earlier in 0..later { entries[earlier].name == entries[later].name }
  }
}

// A dropped field leaves an empty slot, so a change takes the same time however many fields there
// are. Nothing limits their number on the way.
type Draft { slots: List<Planned?> = [], positions: Map<Text, Size> = Map() }
  claim every at, held in @slots {
    if held is some(field) { @positions.get(field.name) == at }
  }

  claim every name, at in @positions {
    at < @slots.size and @slots[at] is some(field) and field.name == name
  }

spec fn present(slots: [Planned?]) -> List<Planned> { slots.filter_map(held => held) }

fn Draft.has(self, name: Str) -> Bool {
  claim result == has_field(present(@slots), name)

  @positions.has(name)
}

fn Draft.push(edit self, field: Planned) {
  proved require not @positions.has(field.name)
  claim present(@slots) == present(old @slots) + [field]

  @positions[field.name] = @slots.size
  @slots.push(field)
}

fn Draft.apply(edit self, change: FieldChange) fails Conflict {
  claim after_change(present(old @slots), change) == if succeeds { present(@slots) } else { none }

  match change {
    :add(name, kind) => {
      if @has(name) { fail Conflict.in_use(name) }
      @push(Planned { name, kind, source: none })
    }
    :drop(name) => {
      if not @has(name) { fail Conflict.missing(name) }
      at = @positions.swap_remove(name) else never
      proof changing_a_slot(@slots, at, @slots[at] else never, name)
      @slots[at] = none
    }
    :rename(from, to) => {
      if not @has(from) { fail Conflict.missing(from) }
      if @has(to) { fail Conflict.in_use(to) }
      at = @positions.swap_remove(from) else never
      field = @slots[at] else never
      proof changing_a_slot(@slots, at, field, to)
      @slots[at] = Planned { ..field, name: to }
      @positions[to] = at
    }
  }
}

proof fn present_names(slots: [Planned?], name: Str) {
  claim has_field(present(slots), name)
    == any held in slots { held is some(field) and field.name == name }

  if slots.size > 0 { present_names(slots[..slots.size - 1], name) }
}

// Only one slot has a given name, so a drop or a rename needn't look at the others.
proof fn changing_a_slot(slots: [Planned?], at: Int, field: Planned, to: Name) {
  require 0 <= at < slots.size and slots[at] == field
  require every i, held in slots {
    if held is some(other) and i != at { other.name != field.name }
  }

  claim present(slots.with_item_at(at, none)) == dropped(present(slots), field.name)
  claim present(slots.with_item_at(at, Planned { ..field, name: to }))
    == renamed(present(slots), field.name, to)

  rest = slots[..slots.size - 1]
  if at < rest.size {
    changing_a_slot(rest, at, field, to)
  } else {
    present_names(rest, field.name)
    prove dropped(present(rest), field.name) == present(rest)
    prove renamed(present(rest), field.name, to) == present(rest)
  }
}
