// What the commands do to a store, in terms of names and text. Nothing here touches a file.
import ./kind { Kind }
import ./name { Name, NewName, is_operand }
import ./page { Declaration, Page }
import ./plan { FieldChange, after_changes }
import ./power { PowerCut }
import ./store { AlterError, CreateError, Store }

// A request that can't be met. Nothing has been written for it.
pub data Refused { message: Text }

// The value of a record's field, or none if there's no such field.
spec fn value_of(flash: Store, record: Str, field: Str) -> u32? {
  block = try flash.find(record)
  flash.value(block, try flash.page(block).find_field(field))
}

spec fn kind_of(flash: Store, record: Str, field: Str) -> Kind? {
  current = flash.page(try flash.find(record))
  current.fields[try current.find_field(field)].kind
}

// Whether every field but this one reads as it did, in every record.
spec fn keeps_all_but_field(before: Store, after: Store, record: Str, field: Str) -> Bool {
  every other_record: Text {
    every other_field: Text {
      (other_record == record and other_field == field)
        or value_of(after, other_record, other_field) == value_of(before, other_record, other_field)
    }
  }
}

// Whether every record but this one reads as it did.
spec fn keeps_all_but_record(before: Store, after: Store, record: Str) -> Bool {
  every other: Text {
    every field: Text {
      other == record or value_of(after, other, field) == value_of(before, other, field)
    }
  }
}

spec fn keeps_all_values(before: Store, after: Store) -> Bool {
  every record: Text {
    every field: Text {
      value_of(after, record, field) == value_of(before, record, field)
    }
  }
}

const no_fields_message = "a record needs at least one field"

fn too_large_message(flash: Store, record: Str, needed: Size) -> Text {
  "{record} needs {needed} bytes, and a block has {flash.chip.block_size}"
}

// Each field is given as NAME:KIND.
pub fn create(edit flash: Store, record: NewName, fields: [Text]) {
  // The new record's fields are all zero, and they only exist if it finishes.
  claim every any_record: Text {
    every field: Text {
      if succeeds and any_record == record {
        value_of(old flash, record, field) is none and (value_of(flash, record, field) else 0) == 0
      } else {
        value_of(flash, any_record, field) == value_of(old flash, any_record, field)
      }
    }
  }

  // It has each field that was given, and it's refused only by the parser or the store.
  claim if succeeds {
    flash.find(record) is some(block)
      and flash.page(block).is_new(record, fields.map(field => parse_declaration(field)))
  }

  // None of its names can be taken for an option.
  claim if succeeds and flash.find(record) is some(block) {
    is_operand(record)
      and every entry in flash.page(block).header.entries { is_operand(entry.name) }
  }

  claim if fails Refused(_) { parse_declaration failed or Store.create failed }
  claim if fails Refused(_) { flash.chip == old flash.chip }
  claim if old flash.chip.power is :steady { never fails PowerCut(_) }

  declared = fields.map(field => parse_declaration(field))
  flash.create(record, declared) catch CreateError(reason) {
    fail Refused {
      message: match reason {
        :exists => "there's already a record named {record}"
        :no_fields => no_fields_message
        :repeated_field(field) => "two fields are named {field}"
        :too_large(needed) => too_large_message(flash, record, needed)
        :no_block => "the flash is full: its last free block has to stay a spare"
      },
    }
  }
}

fn parse_declaration(text: Str) -> Declaration {
  claim if succeeds { is_operand(result.name) }

  (field, kind_name) = text.cut(':')
  if NewName.of(field) is some(name)
      and kind_name is some(word)
      and Kind.from_name(word) is some(kind) {
    return Declaration { name, kind }
  }

  fail Refused { message: "{text} should be NAME:counter, NAME:flag or NAME:color" }
}

// Each change is given as add:NAME:KIND, drop:NAME or rename:OLD:NEW.
pub fn alter(edit flash: Store, record: Str, texts: [Text]) {
  // If it finishes, the record has just the fields and values that the changes give.
  claim if succeeds {
    (old flash).find(record) is some(was_at)
      and (old flash).pages[was_at] is some(was)
      and after_changes(was.header.entries, texts.map(text => parse_change(text))) is some(fields)
      and flash.find(record) is some(block)
      and flash.page(block)
        .follows(flash.chip.cells(block), fields, was, (old flash).chip.cells(was_at))
  }

  // It gains no name that can be taken for an option.
  claim every field: Text {
    is_operand(field)
      or value_of(flash, record, field) is none
      or value_of(old flash, record, field) is not none
  }

  claim if fails { flash.pages == old flash.pages }
  claim keeps_all_but_record(old flash, flash, record)
  claim if fails { keeps_all_values(old flash, flash) }
  claim if fails Refused(_) {
    (old flash).find(record) is none
      or texts.is_empty()
      or parse_change failed
      or Store.alter failed
  }

  claim if fails Refused(_) { flash.chip == old flash.chip }
  claim if old flash.chip.power is :steady { never fails PowerCut(_) }

  block = locate_record(flash, record)
  if texts.is_empty() { fail Refused { message: "alter needs at least one change" } }
  changes = texts.map(text => parse_change(text))
  _ = flash.alter(block, changes) catch AlterError(reason) {
    fail Refused {
      message: match reason {
        :conflict(:missing(field)) => "{record} has no field named {field}"
        :conflict(:in_use(field)) => "{record} already has a field named {field}"
        :no_fields => no_fields_message
        :too_large(needed) => too_large_message(flash, record, needed)
      },
    }
  }
}

fn parse_change(text: Str) -> FieldChange {
  match text.split(':').list() {
    ["add", field, word]
      if NewName.of(field) is some(name) and Kind.from_name(word) is some(kind) => :add(name, kind)
    ["drop", field] if Name.of(field) is some(name) => :drop(name)
    ["rename", field, word] if Name.of(field) is some(from) and NewName.of(word) is some(to) =>
      :rename(from, to)
    else => fail Refused {
      message: "{text} should be add:NAME:counter, add:NAME:flag, add:NAME:color, drop:NAME"
        + " or rename:OLD:NEW",
    }
  }
}

pub fn remove(edit flash: Store, record: Str) {
  // If it finishes, the record is unknown. Otherwise it reads as it did, as all the others do.
  claim if succeeds { flash.find(record) is none }
  claim keeps_all_but_record(old flash, flash, record)
  claim if fails { keeps_all_values(old flash, flash) }
  claim (fails Refused(_)) == ((old flash).find(record) is none)
  claim if fails Refused(_) { flash.chip == old flash.chip }
  claim if old flash.chip.power is :steady { never fails PowerCut(_) }

  flash.remove(locate_record(flash, record))
}

// Sets the named fields to zero, or all of the record's if none is named.
pub fn reset(edit flash: Store, record: Str, fields: [Text]) {
  // If it finishes, those fields are zero. Every other value stays, in every record.
  claim keeps_all_but_record(old flash, flash, record)
  claim if fails { keeps_all_values(old flash, flash) }
  claim every field: Text {
    value_of(flash, record, field)
      == value_of(old flash, record, field)
        .map(value => if succeeds and is_reset(field, fields) { u32(0) } else { value })
  }

  // The record keeps its fields' names, kinds and order.
  claim (old flash).find(record).map(block => declared_in((old flash).page(block)))
    == flash.find(record).map(block => declared_in(flash.page(block)))

  // If the fields are all zero already, no bits flip.
  claim if (old flash).find(record) is some(block)
      and (every i, entry in (old flash).page(block).header.entries {
        not is_reset(entry.name, fields) or (old flash).value(block, i) == 0
      }) {
    (succeeds or fails Refused(_)) and flash.chip == old flash.chip
  }

  claim (fails Refused(_))
    == not ((old flash).find(record) is some(block)
      and are_distinct_fields((old flash).page(block), fields))
  claim if fails Refused(_) { flash.chip == old flash.chip }
  claim if old flash.chip.power is :steady { never fails PowerCut(_) }

  block = locate_record(flash, record)
  _ = flash.reset(block, choose_fields(flash.page(block), fields))
}

spec fn is_reset(field: Str, named: [Text]) -> Bool {
  named.is_empty() or any name in named { name == field }
}

spec fn declared_in(current: Page) -> List<Declaration> {
  current.header.entries.map(entry => Declaration { name: entry.name, kind: entry.kind })
}

spec fn are_distinct_fields(current: Page, names: [Text]) -> Bool {
  every at, name in names {
    current.find_field(name) is not none and every earlier in 0..at { names[earlier] != name }
  }
}

// Says of each of the page's fields whether it's to be reset.
fn choose_fields(current: Page, names: [Text]) -> List<Bool> {
  claim succeeds == are_distinct_fields(current, names)
  claim if succeeds {
    result.size == current.fields.size and every i, is_chosen in result {
      is_chosen == (names.is_empty() or any name in names { current.find_field(name) == i })
    }
  }

  var chosen = List.filled(current.fields.size, names.is_empty())
  for name in names {
    index = locate_field(current, name)
    if chosen[index] { fail Refused { message: "{name} is named twice" } }
    chosen[index] = true
  }

  chosen
}

pub fn get(flash: Store, record: Str, field: Str) -> Text {
  claim succeeds == (value_of(flash, record, field) is not none)
  claim if succeeds {
    kind_of(flash, record, field) is some(kind)
      and value_of(flash, record, field) is some(value)
      and result == kind.format(value)
  }

  place = locate(flash, record, field)
  place.kind.format(flash.value(place.block, place.index))
}

pub fn set(edit flash: Store, record: Str, field: Str, text: Str) {
  spec wanted = if kind_of(old flash, record, field) is some(kind) {
    kind.parse(text)
  } else {
    none
  }

  claim (fails Refused(_)) == (wanted is none)
  claim value_of(flash, record, field)
    == if succeeds { wanted } else { value_of(old flash, record, field) }
  claim keeps_all_but_field(old flash, flash, record, field)
  claim if fails Refused(_) { flash.chip == old flash.chip }
  claim if old flash.chip.power is :steady { never fails PowerCut(_) }

  place = locate(flash, record, field)
  value = place.kind.parse(text) else fail Refused {
    message: "{field} is a {place.kind.name}, so it takes {place.kind.expected}",
  }

  write(edit flash, record, field, place, value)
}

pub fn add(edit flash: Store, record: Str, field: Str, text: Str) {
  spec before = value_of(old flash, record, field)
  spec amount = Kind.counter.parse(text)
  claim (fails Refused(_))
    == not (kind_of(old flash, record, field) == Kind.counter
      and before is some(count)
      and amount is some(steps)
      and count + steps <= 4_294_967_295)
  claim if succeeds {
    value_of(flash, record, field) is some(after) and after == (before else 0) + (amount else 0)
  } else {
    value_of(flash, record, field) == before
  }

  claim keeps_all_but_field(old flash, flash, record, field)
  claim if fails Refused(_) { flash.chip == old flash.chip }
  claim if old flash.chip.power is :steady { never fails PowerCut(_) }

  place = locate(flash, record, field)
  if place.kind is not :counter {
    fail Refused { message: "{field} is a {place.kind.name}, and only a counter can be added to" }
  }

  steps = place.kind.parse(text)
    else fail Refused { message: "the amount to add has to be {place.kind.expected}" }
  value = flash.value(place.block, place.index).checked_add(steps)
    else fail Refused { message: "{field} can't go above {place.kind.max}" }
  write(edit flash, record, field, place, value)
}

fn write(edit flash: Store, record: Str, field: Str, place: Place, value: u32) {
  proved require flash.find(record) == place.block
    and flash.page(place.block).find_field(field) == place.index
  claim value_of(flash, record, field)
    == if succeeds { value } else { value_of(old flash, record, field) }
  claim keeps_all_but_field(old flash, flash, record, field) by {
    prove every other_record: Text {
      every other_field: Text {
        if other_record != record {
          value_of(flash, other_record, other_field)
            == value_of(old flash, other_record, other_field)
        }
      }
    } by {
      if other_record != record {
        prove flash.find(other_record) == (old flash).find(other_record)
      }
    }

    prove every other_field: Text {
      if other_field != field {
        value_of(flash, record, other_field) == value_of(old flash, record, other_field)
      }
    } by {
      if flash.find(record) is some(now_at) {
        prove flash.page(now_at).find_field(other_field)
          == (old flash).page(place.block).find_field(other_field)
      }
    }
  }

  _ = flash.set(place.block, place.index, value)
}

data Place { block: Size, index: Size, kind: Kind }

fn locate_record(flash: Store, record: Str) -> Size {
  flash.find(record) else fail Refused { message: "there's no record named {record}" }
}

fn locate_field(current: Page, field: Str) -> Size {
  current.find_field(field)
    else fail Refused { message: "{current.header.record} has no field named {field}" }
}

fn locate(flash: Store, record: Str, field: Str) -> Place {
  block = locate_record(flash, record)
  index = locate_field(flash.page(block), field)
  Place { block, index, kind: flash.page(block).fields[index].kind }
}
