// A page holds one record and fills one block: a header, and then each field's room. A page with no
// fields is a tombstone, which says that its record has been removed.
import ./bits { can_become, erased_byte }
import ./chip { BlockSize, Chip, differ_only_in, only_wrote }
import ./field { Field }
import ./header { Entry, Header, Malformed }
import ./kind { Kind }
import ./label { Label }
import ./layout { Division, Usage }
import ./name { Name }
import ./plan { Planned, keeps_kinds }
import ./power { PowerCut }
import ./seal
import ./tally
import ./usage

// `fields` says where each of the header's entries has its room.
pub type Page {
  pub readonly header: Header,
  pub readonly fields: List<Field>,
  pub readonly header_size: Size,
  pub readonly size: BlockSize,
}
  claim @fields.size == @header.entries.size and @header_size <= @size
  claim every field in @fields { @header_size <= field.at and field.end <= @size }
  claim every field in @fields { field.room() >= field.kind.min_room }

  // The header and the size decide everything else, so a page can be rebuilt from its block.
  claim @header_size == seal.overhead + @header.contents().size
  claim every i, entry in @header.entries {
    is_possible(entry) and is_placed(entry, @fields[i], start_of(@fields, i, @header_size))
  }

  claim @fields.is_empty() or start_of(@fields, @fields.size, @header_size) == @size

  // No two fields share a byte.
  claim every later in 0..@fields.size {
    every earlier in 0..later { @fields[earlier].end <= @fields[later].at }
  }

pub data Declaration { name: Name, kind: Kind }

// Fails unless the header's entries are possible, and their rooms exactly fill the page. A
// tombstone's header only has to fit.
pub fn Page.of(take header: Header, size: BlockSize) -> Page fails Malformed {
  claim if succeeds { result.header == old header and result.size == size }
  claim every page: Page {
    if page.header == old header and page.size == size { succeeds and result == page }
  }

  header_size = header.size()
  var fields = List<Field>(), at = header_size
  for i, entry in header.entries {
    invariant fields.size == i and header_size <= at
    invariant at == start_of(fields, i, header_size)
    invariant every j in 0..i {
      is_possible(header.entries[j])
        and is_placed(header.entries[j], fields[j], start_of(fields, j, header_size))
    }

    invariant every page: Page {
      if page.header == header and page.size == size { fields == page.fields[..i] }
    }

    end = at + entry.tally_size + entry.patch_size
    if end > size or not is_possible(entry) { fail Malformed {} }
    fields.push(Field { kind: entry.kind, base: entry.base, at, split: at + entry.tally_size, end })
    at = end
  }

  if at > size or (at < size and not fields.is_empty()) { fail Malformed {} }
  Page { header, fields, header_size, size }
}

fn is_possible(entry: Entry) -> Bool {
  entry.base <= entry.kind.max
    and entry.tally_size + entry.patch_size >= entry.kind.min_room
    and (entry.kind is :counter or entry.tally_size == 0)
}

spec fn is_placed(entry: Entry, field: Field, at: Int) -> Bool {
  field.kind == entry.kind
    and field.base == entry.base
    and field.at == at
    and field.split == at + entry.tally_size
    and field.end == field.split + entry.patch_size
}

spec fn start_of(fields: [Field], index: Int, header_size: Int) -> Int {
  require 0 <= index <= fields.size

  if index == 0 { header_size } else { fields[index - 1].end }
}

// The size of the smallest page that can hold such a record.
pub fn size_needed(record: Name, declared: [Declaration]) -> Size {
  claim fits(record, declared, result) and not fits(record, declared, result - 1)

  header.size_for(record, declared.map(field => field.name))
    + declared.sum(field => field.kind.min_room)
}

// Whether a block has room for such a record's header, and for one update of each field.
pub spec fn fits(record: Str, declared: [Declaration], size: Int) -> Bool {
  17 + record.size + declared.sum(field => 10 + field.name.size + field.kind.min_room) <= size
}

// Whether this is a record's first page, with just the fields that were declared, and all at zero.
pub spec fn Page.is_new(self, record: Str, declared: [Declaration]) -> Bool {
  @header.record == record and @fields.size == declared.size and every i, field in declared {
    @header.entries[i].name == field.name and @fields[i].kind == field.kind and @fields[i].base == 0
  }
}

// A field with no patch slot would need a rewrite for each change that a tally can't hold.
pub spec fn Page.has_a_slot_for_each_field(self) -> Bool {
  every field in @fields { field.patches().slots() > 0 }
}

// Every new page is put together here. Its entries' rooms have to fill all that the header leaves.
fn Page.assemble(
  record: Name,
  generation: Size,
  take entries: List<Entry>,
  size: BlockSize,
) -> Page {
  Page.of(Header { record, generation, entries }, size) catch _ { panic("a layout fills its page") }
}

fn Page.next_generation(self, take entries: List<Entry>) -> Page {
  Page.assemble(@header.record, @header.generation + 1, entries, @size)
}

// The room that isn't tally is patch slots.
fn entry_in_room(name: Name, kind: Kind, base: u32, room: Size, tally_size: Size) -> Entry {
  Entry { name, kind, base, tally_size, patch_size: room - tally_size }
}

// A field starts at zero, whether `create` or `alter` adds it.
fn new_entry(name: Name, kind: Kind, room: Size) -> Entry {
  entry_in_room(name, kind, base: 0, room, tally.first_size(kind, room))
}

// A new record's page, in which every value is zero. Returns none if the record doesn't fit.
pub fn Page.first(
  record: Name,
  declared: [Declaration],
  size: BlockSize,
  generation: Size = 0,
) -> Page? {
  require declared.size > 0
  claim if result is some(page) { page.size == size and page.is_new(record, declared) }
  claim if result is some(page) { page.header.generation == generation }
  claim (result is not none) == fits(record, declared, size)
  claim if result is some(page) { page.has_a_slot_for_each_field() }

  kinds = declared.map(field => field.kind)
  space = size - header.size_for(record, declared.map(field => field.name))
  if space < kinds.sum(kind => kind.min_room) { return none }

  rooms = layout.first_rooms(kinds, space)
  entries = List.filled_by(declared.size, i => new_entry(declared[i].name, kinds[i], rooms[i]))
  Page.assemble(record, generation, entries, size)
}

pub fn Page.is_tombstone(self) -> Bool { @fields.is_empty() }

pub fn Page.label(self) -> Label {
  Label { record: @header.record, generation: @header.generation, is_tombstone: @is_tombstone() }
}

// The page that replaces this one when its record is removed.
pub fn Page.tombstone(self) -> Page {
  claim result.size == @size and result.is_tombstone()
  claim result.header.record == @header.record
  claim result.header.generation == @header.generation + 1

  @next_generation(entries: [])
}

// Whether a block holds this page, with any edits. For none, whether it's blank or torn. A block
// that holds neither is damaged.
pub spec fn holds(cells: [u8], found: Page?) -> Bool {
  opaque

  64 <= cells.size <= 65_536
    and if found is some(page) {
      page.size == cells.size and page.header.is_in(cells)
    } else {
      seal.open(cells) is :torn
    }
}

// Returns none if the block has no whole page.
pub fn Page.read(cells: [u8]) -> Page? fails Malformed {
  require 64 <= cells.size <= 65_536
  claim if succeeds and result is some(page) { page.size == cells.size }
  claim never panics
  claim terminates
  claim if succeeds { holds(cells, result) }
  claim every found: Page? {
    if holds(cells, found) { succeeds and result == found }
  }

  Page.of(try header.read(cells), cells.size)
}

// What a block holds just after this page has been written to it.
pub fn Page.image(self) -> List<u8> {
  claim result.size == @size and holds(result, self)
  claim every i in @header_size..@size { result[i] == erased_byte }
  claim every field in @fields { field.value(result) == field.base }

  var cells = List.filled(@size, erased_byte)
  sealed = @header.sealed()
  cells[..@header_size].copy_from(sealed)
  proof seal.only_a_whole_header_opens(sealed, cells)
  cells
}

// A page is there for just as long as its header is intact. Any ones in place of that header's
// zeros, as an interrupted write or erase leaves, make the block torn.
pub proof fn Page.lasts_while_its_header_does(self, before: [u8], after: [u8]) {
  require holds(before, self), after.size == before.size
  require before.size == @size, can_become(after[..@header_size], before[..@header_size])
  claim if after[..@header_size] == before[..@header_size] {
    holds(after, self)
  } else {
    holds(after, none)
  }

  seal.only_a_whole_header_opens(before[..@header_size], after)
}

// An interrupted erase leaves what the block held, or nothing.
pub proof fn erasing_only_tears(before: [u8], after: [u8], found: Page?) {
  require holds(before, found), can_become(after, before)
  claim holds(after, found) or holds(after, none)

  if found is some(page) {
    page.lasts_while_its_header_does(before, after)
  } else {
    seal.a_torn_header_stays_torn(before, after)
  }
}

// No write can turn one whole page into another.
pub proof fn Page.cannot_be_overwritten(self, cells: [u8], fresh: Page, image: [u8]) {
  require holds(cells, self), holds(image, fresh), self != fresh
  claim not can_become(cells, image)

  if can_become(cells, image) {
    erasing_only_tears(image, cells, fresh)
    prove (Page.read(cells) catch _ { none }) == self
  }
}

pub fn Page.find_field(self, name: Str) -> Size? {
  claim if result is some(index) { index < @fields.size and @header.entries[index].name == name }
  claim every i in 0..(result else @fields.size) { @header.entries[i].name != name }

  try @header.entries.find_where(entry => entry.name == name)
}

// Changes one field in place. Returns false, and writes nothing, if its room is used up.
pub fn Page.update(self, edit chip: Chip, block: Size, index: Size, value: u32) -> Bool
    fails PowerCut {
  require block < chip.blocks.size, chip.block_size == @size
  require index < @fields.size, value <= @fields[index].kind.max
  spec before = (old chip).cells(block)

  // If it finishes, that field has the new value. Nothing else changes, wherever the power fails.
  claim every i, field in @fields {
    field.value(chip.cells(block))
      == if i == index and succeeds and result { value } else { field.value(before) }
  } by {
    if i != index { field.reads_only_its_room(before, chip.cells(block)) }
  }

  claim if holds(before, self) { holds(chip.cells(block), self) } by {
    // An edit never touches the header.
    prove chip.cells(block)[..@header_size] == before[..@header_size]
    @lasts_while_its_header_does(before, chip.cells(block))
  }

  claim differ_only_in(old chip, chip, block, @header_size, @size)
  claim only_wrote(old chip, chip, block, was_cut: fails)
  claim if succeeds and @fields[index].has_room_for(before, value) { result }
  claim if succeeds { result == @fields[index].can_take(before, value) }
  claim if succeeds and not result { chip == old chip }
  claim if value == @fields[index].value(before) { succeeds and result and chip == old chip }

  @fields[index].update(edit chip, block, value)
}

// A list of updates has an item for each field: its new value, or none if it keeps its own.
pub fn Page.one_update(self, index: Size, value: u32) -> List<u32?> {
  List.filled_by(@fields.size, i => if i == index { value } else { none })
}

// The page that replaces this one when the updates can't be made in place.
pub fn Page.successor(self, cells: [u8], updates: [u32?]) -> Page {
  require cells.size == @size, updates.size == @fields.size, not @is_tombstone()
  claim result.size == @size and result.carries_on(self, cells, updates)
  claim result.gives_priority(self, cells, updates)
  claim result.has_a_slot_for_each_field()

  usages = List.filled_by(@fields.size, i => {
    overflowed = updates[i] is some(value) and not @fields[i].can_take(cells, value)
    usage.observe(@fields[i], cells, overflowed)
  })

  Division { rooms, is_equally_busy } =
    layout.next_rooms(usages, usages.sum(observed => observed.room))
  entries = List.filled_by(@fields.size, i => {
    field = @fields[i]

    // Of many equally busy counters, the one with the least room is likely to cause the next
    // rewrite, so none of them can afford to waste a byte.
    tally_size = tally.next_size(field, cells, rooms[i], takes_spare_bytes: is_equally_busy[i])
    base = updates[i] else field.value(cells)
    entry_in_room(@header.entries[i].name, field.kind, base, rooms[i], tally_size)
  })

  @next_generation(entries)
}

// Whether this is the next generation of the same record, with the same fields. Each starts at its
// update, or else at the value that it had in `cells`.
pub spec fn Page.carries_on(self, was: Page, cells: [u8], updates: [u32?]) -> Bool {
  require cells.size == was.size, updates.size == was.fields.size

  @header.record == was.header.record
    and @header.generation == was.header.generation + 1
    and @fields.size == was.fields.size
    and every i, field in was.fields {
      @header.entries[i].name == was.header.entries[i].name
        and @fields[i].kind == field.kind
        and @fields[i].base == (updates[i] else field.value(cells))
    }
}

// Whether each field that used up its room in `was` keeps it. It also has to gain a slot's worth,
// unless each field with room left is already within that much of its minimum.
pub spec fn Page.gives_priority(self, was: Page, cells: [u8], updates: [u32?]) -> Bool {
  require cells.size == was.size, updates.size == was.fields.size

  @fields.size == was.fields.size and every i, field in was.fields {
    if is_used_up(field, cells, updates[i]) {
      @fields[i].room() >= field.room()
        and (@fields[i].room() >= field.room() + field.kind.min_room
          or every j, other in was.fields {
            is_used_up(other, cells, updates[j])
              or @fields[j].room() - other.kind.min_room < field.kind.min_room
          })
    }
  }
}

spec fn is_used_up(field: Field, cells: [u8], update: u32?) -> Bool {
  require field.end <= cells.size

  usage.is_full(field, cells) or (update is some(value) and not field.can_take(cells, value))
}

pub fn declarations(plan: [Planned]) -> List<Declaration> {
  plan.map(field => Declaration { name: field.name, kind: field.kind })
}

// A field that stays keeps its value, and a new one starts at zero.
fn Page.planned_value(self, cells: [u8], planned: Planned) -> u32 {
  if planned.source is some(source) { @fields[source].value(cells) } else { 0 }
}

// Whether this page, in `cells`, has just the planned fields. Those that stay have the values that
// `was` had in `before`, and the new ones are zero.
pub spec fn Page.follows(self, cells: [u8], plan: [Planned], was: Page, before: [u8]) -> Bool {
  require cells.size == @size, before.size == was.size

  @fields.size == plan.size and every i, planned in plan {
    @header.entries[i].name == planned.name
      and @fields[i].kind == planned.kind
      and if planned.source is some(source) {
        source < was.fields.size and @fields[i].value(cells) == was.fields[source].value(before)
      } else {
        @fields[i].value(cells) == 0
      }
  }
}

// Whether the plan leaves the names, kinds, order and values all as they are.
pub fn Page.is_unchanged_by(self, cells: [u8], plan: [Planned]) -> Bool {
  require cells.size == @size
  proved require keeps_kinds(plan, @header.entries)
  claim result == @follows(cells, plan, self, cells)

  @fields.size == plan.size and every i, planned in plan {
    @header.entries[i].name == planned.name
      and @fields[i].kind == planned.kind
      and @fields[i].value(cells) == @planned_value(cells, planned)
  }
}

// The page that replaces this one when its record is altered. Returns none if it doesn't fit.
pub fn Page.altered(self, cells: [u8], plan: [Planned]) -> Page? {
  require cells.size == @size, plan.size > 0
  proved require keeps_kinds(plan, @header.entries)
  claim (result is not none) == fits(@header.record, declarations(plan), @size)
  claim if result is some(page) {
    page.size == @size
      and page.header.record == @header.record
      and page.header.generation == @header.generation + 1
      and page.fields.size == plan.size
      and every i, planned in plan {
        page.header.entries[i].name == planned.name
          and page.fields[i].kind == planned.kind
          and page.fields[i].base
            == if planned.source is some(source) { @fields[source].value(cells) } else { 0 }
      }
  }

  claim if result is some(page) { page.serves_full_fields_first(plan, self, cells) }
  claim if result is some(page) { page.has_a_slot_for_each_field() }

  kinds = plan.map(planned => planned.kind)
  space = @size - header.size_for(@header.record, plan.map(planned => planned.name))
  if space < kinds.sum(kind => kind.min_room) { return none }

  usages = @planned_usages(cells, plan, layout.first_rooms(kinds, space))
  rooms = layout.next_rooms(usages, space).rooms
  entries = List.filled_by(plan.size, i => @planned_entry(cells, plan[i], rooms[i]))
  @next_generation(entries)
}

// A new field counts as idle, in the room that a new record would have given it.
fn Page.planned_usages(self, cells: [u8], plan: [Planned], first_rooms: [Size]) -> List<Usage> {
  List.filled_by(plan.size, i => {
    if plan[i].source is some(source) {
      usage.observe(@fields[source], cells, overflowed: false)
    } else {
      Usage { kind: plan[i].kind, room: first_rooms[i], used: 0, is_used_up: false }
    }
  })
}

fn Page.planned_entry(self, cells: [u8], planned: Planned, room: Size) -> Entry {
  source = planned.source else return new_entry(planned.name, planned.kind, room)
  field = @fields[source]

  // Unlike `successor`, an alter gives no tally the spare bytes, even among equally busy counters.
  // Those bytes are for pages that edits keep rewriting, so they wait for the next such rewrite.
  tally_size = tally.next_size(field, cells, room, takes_spare_bytes: false)
  entry_in_room(planned.name, planned.kind, field.value(cells), room, tally_size)
}

// Whether each staying field that had used up its room in `was` keeps it, unless all the fields
// that hadn't are at their minimums. It also has to gain a slot's worth, unless they're within that
// much.
pub spec fn Page.serves_full_fields_first(self, plan: [Planned], was: Page, cells: [u8]) -> Bool {
  require cells.size == was.size

  @fields.size == plan.size and every i, field in @fields {
    if was.used_up_room(cells, plan[i]) is some(room) {
      every j, other in @fields {
        if was.used_up_room(cells, plan[j]) is none {
          extra = other.room() - other.kind.min_room
          (field.room() >= room or extra == 0)
            and (field.room() >= room + field.kind.min_room or extra < field.kind.min_room)
        }
      }
    }
  }
}

// The room that a planned field has used up in this page, or none if it's new or has some left.
spec fn Page.used_up_room(self, cells: [u8], planned: Planned) -> Size? {
  require cells.size == @size

  field = try @fields.get(try planned.source)
  if usage.is_full(field, cells) { field.room() } else { none }
}
