// Works out which fields a record has after a list of changes, and where each one's value is from.
import ./header { Entry, Malformed }
import ./kind { Kind }
import ./name { Name }

pub type FieldChange = add(Name, Kind) | drop(Name) | rename(from: Name, to: Name)

// `source` is the field's index before the changes, or none if it's new.
pub data Planned { name: Name, kind: Kind, source: Size? }

// Why a change can't be made at its turn.
pub type Conflict = missing(Name) | in_use(Name)

// The fields after the changes, or none if one of them can't be made.
pub spec fn after_changes(entries: [Entry], changes: [FieldChange]) -> List<Planned>? {
  last = changes.last() else return unchanged(entries)
  after_change(try after_changes(entries, changes[..changes.size - 1]), last)
}

spec fn unchanged(entries: [Entry]) -> List<Planned> {
  List.filled_by(entries.size, i => Planned {
    name: entries[i].name,
    kind: entries[i].kind,
    source: Size.of(i),
  })
}

spec fn after_change(fields: [Planned], change: FieldChange) -> List<Planned>? {
  match change {
    :add(name, kind) if not has_field(fields, name) =>
      fields + [Planned { name, kind, source: none }]
    :drop(name) if has_field(fields, name) => fields.filter(field => field.name != name)
    :rename(from, to) if has_field(fields, from) and not has_field(fields, to) =>
      fields.map(field => if field.name == from { Planned { ..field, name: to } } else { field })
    else => none
  }
}

spec fn has_field(fields: [Planned], name: Str) -> Bool {
  any field in fields { field.name == name }
}

// Whether each field that stays was there before, with the same kind.
pub spec fn keeps_kinds(plan: [Planned], entries: [Entry]) -> Bool {
  every field in plan {
    if field.source is some(source) { source < entries.size and entries[source].kind == field.kind }
  }
}

// A header that repeats a name is malformed, since a change couldn't say which field it means.
pub fn plan_fields(entries: [Entry], changes: [FieldChange]) -> List<Planned>
    fails Conflict | Malformed {
  claim if succeeds {
    after_changes(entries, changes) == result and keeps_kinds(result, entries)
  }

  claim if fails Conflict(_) { after_changes(entries, changes) is none }
  claim if fails Malformed(_) { has_twin_fields(entries) }

  var draft = Draft {}
  for source, entry in entries {
    if draft.has(entry.name) { fail Malformed {} }
    draft.push(Planned { name: entry.name, kind: entry.kind, source })
  }

  for change in changes { draft.apply(change) }

  draft.slots.filter_map(held => held)
}

pub spec fn has_twin_fields(entries: [Entry]) -> Bool {
  any later in 0..entries.size {
    any earlier in 0..later { entries[earlier].name == entries[later].name }
  }
}

// A dropped field leaves an empty slot, so a change takes the same time however many fields there
// are. Nothing limits their number on the way.
type Draft { slots: List<Planned?> = [], positions: Map<Text, Size> = Map() }

fn Draft.has(self, name: Str) -> Bool { @positions.has(name) }

fn Draft.push(edit self, field: Planned) {
  @positions[field.name] = @slots.size
  @slots.push(field)
}

fn Draft.apply(edit self, change: FieldChange) fails Conflict {
  match change {
    :add(name, kind) => {
      if @has(name) { fail Conflict.in_use(name) }
      @push(Planned { name, kind, source: none })
    }
    :drop(name) => {
      at = @positions.swap_remove(name) else fail Conflict.missing(name)
      @slots[at] = none
    }
    :rename(from, to) => {
      if not @has(from) { fail Conflict.missing(from) }
      if @has(to) { fail Conflict.in_use(to) }
      at = @positions.swap_remove(from) else never
      field = @slots[at] else never
      @slots[at] = Planned { ..field, name: to }
      @positions[to] = at
    }
  }
}
