// What the commands do to a store, in terms of names and text. Nothing here touches a file.
import ./kind { Kind }
import ./name { Name }
import ./page { Declaration }
import ./store { CreateError, Store }

// A request that can't be met. Nothing has been written for it.
pub data Refused { message: Text }

// Each field is given as NAME:KIND.
pub fn create(edit flash: Store, record: Name, fields: [Text]) {
  declared = fields.map(field => parse_declaration(field))
  block_size = flash.chip.block_size
  flash.create(record, declared) catch CreateError(reason) {
    fail Refused {
      message: match reason {
        :exists => "there's already a record named {record}"
        :no_fields => "a record needs at least one field"
        :repeated_field(field) => "two fields are named {field}"
        :too_large(needed) => "{record} needs {needed} bytes, and a block has {block_size}"
        :no_block => "the flash is full: its last free block has to stay a spare"
      },
    }
  }
}

fn parse_declaration(text: Str) -> Declaration {
  (field, kind_name) = text.cut(':')
  if Name.of(field) is some(name)
      and kind_name is some(word)
      and Kind.from_name(word) is some(kind) {
    return Declaration { name, kind }
  }

  fail Refused { message: "{text} should be NAME:counter, NAME:flag or NAME:color" }
}

pub fn get(flash: Store, record: Str, field: Str) -> Text {
  place = locate(flash, record, field)
  place.kind.format(flash.value(place.block, place.index))
}

pub fn set(edit flash: Store, record: Str, field: Str, text: Str) {
  place = locate(flash, record, field)
  value = place.kind.parse(text) else fail Refused {
    message: "{field} is a {place.kind.name}, so it takes {place.kind.expected}",
  }

  _ = flash.set(place.block, place.index, value)
}

pub fn add(edit flash: Store, record: Str, field: Str, text: Str) {
  place = locate(flash, record, field)
  if place.kind is not :counter {
    fail Refused { message: "{field} is a {place.kind.name}, and only a counter can be added to" }
  }

  steps = place.kind.parse(text)
    else fail Refused { message: "the amount to add has to be {place.kind.expected}" }
  value = flash.value(place.block, place.index).checked_add(steps)
    else fail Refused { message: "{field} can't go above {place.kind.max}" }
  _ = flash.set(place.block, place.index, value)
}

data Place { block: Size, index: Size, kind: Kind }

fn locate(flash: Store, record: Str, field: Str) -> Place {
  block = flash.find(record) else fail Refused { message: "there's no record named {record}" }
  index = flash.page(block).find_field(field)
    else fail Refused { message: "{record} has no field named {field}" }
  Place { block, index, kind: flash.page(block).fields[index].kind }
}
