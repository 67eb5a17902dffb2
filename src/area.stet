// A part of a page that's reserved for edits. It's a row of slots, which are used from left to
// right. Each slot has one mark bit and `width` bytes of data:
//
//     | the marks, padded to a whole byte | data of slot 0 | data of slot 1 | ...
//
// Only the last cleared mark counts, so every edit takes effect by clearing a single bit, which a
// power cut can't leave half done. A tally is an area whose slots have no data.
import ./bits { can_become, erased_byte, is_between, is_clear }
import ./chip { Chip, differ_only_in, only_wrote }
import ./power { PowerCut }

pub type Offset = Int where 0 <= it <= 65_536
pub type Width = Int where 0 <= it <= 4

// Bytes `at..end` of a block.
pub data Area { at: Offset, end: Offset, width: Width } where at <= end

pub fn Area.slots(self) -> Size {
  claim (result + 7) / 8 + result * @width <= @end - @at

  // One more wouldn't fit, so no erase is caused by room that's wasted.
  claim (result + 8) / 8 + (result + 1) * @width > @end - @at

  8 * (@end - @at) / (8 * @width + 1)
}

pub fn Area.is_marked(self, cells: [u8], slot: Size) -> Bool {
  require @end <= cells.size, slot < @slots()

  is_clear(cells[@at + slot / 8], slot % 8)
}

// The number of slots up to and including the last marked one.
pub fn Area.used(self, cells: [u8]) -> Size {
  require @end <= cells.size
  claim result <= @slots()
  claim result == 0 or @is_marked(cells, result - 1)
  claim every slot in result..@slots() { not @is_marked(cells, slot) }

  // Most of a large area is blank, so this first skips whole bytes.
  marks = cells[@at..@at + (@slots() + 7) / 8]
  last_byte = marks.find_last_where(byte => byte != erased_byte) else return 0
  for slot in reverse 0..min(8 * last_byte + 8, @slots()) {
    if @is_marked(cells, slot) { return slot + 1 }
  }

  0
}

pub fn Area.marked_slots(self, cells: [u8]) -> List<Size> {
  require @end <= cells.size

  var marked = List<Size>()
  for slot in 0..@used(cells) {
    if @is_marked(cells, slot) { marked.push(slot) }
  }

  marked
}

// Moves a tally on by `steps`, however many they are, by clearing one bit.
pub fn Area.advance(self, edit chip: Chip, block: Size, steps: Size) fails PowerCut {
  require block < chip.blocks.size, @end <= chip.block_size
  proved require steps > 0 and @used(chip.cells(block)) + steps <= @slots()
  claim differ_only_in(old chip, chip, block, @at, @at + (@slots() + 7) / 8)
  claim only_wrote(old chip, chip, block, was_cut: fails)
  claim if succeeds {
    @used(chip.cells(block)) == @used((old chip).cells(block)) + steps
  }

  claim if fails { differ_only_in(old chip, chip, block, 0, 0) }

  slot = @used(chip.cells(block)) + steps - 1
  at = @at + slot / 8
  byte = chip.cells(block)[at]
  marked = byte & ~(u8(1) << (slot % 8))

  // Only one bit changes, so a power cut has no halfway state to leave.
  prove every cut: u8 {
    if is_between(byte, cut, marked) { cut == byte or cut == marked }
  }

  chip.write(block, at, [marked])
}

fn Area.data_at(self, slot: Size) -> Size {
  require slot < @slots()
  claim @at + (@slots() + 7) / 8 <= result and result + @width <= @end

  @at + (@slots() + 7) / 8 + slot * @width
}

pub fn Area.data(self, cells: [u8], slot: Size) -> [u8] {
  require @end <= cells.size, slot < @slots()
  claim result.size == @width

  cells[@data_at(slot)..@data_at(slot) + @width]
}

// The data of the newest patch.
pub fn Area.latest(self, cells: [u8]) -> [u8]? {
  require @end <= cells.size

  used = @used(cells)
  if used == 0 { none } else { @data(cells, used - 1) }
}

// The first slot after the newest patch that can take `data`. A slot that a power cut left half
// written is passed over only if it has a zero where the data needs a one.
pub fn Area.free_slot(self, cells: [u8], data: [u8]) -> Size? {
  require @end <= cells.size
  claim if result is some(slot) {
    @used(cells) <= slot < @slots() and can_become(@data(cells, slot), data)
  }

  claim every slot in @used(cells)..(result else @slots()) {
    not can_become(@data(cells, slot), data)
  }

  for slot in @used(cells)..@slots() {
    if can_become(@data(cells, slot), data) { return slot }
  }

  none
}

pub spec fn Area.has_no_slot_for(self, cells: [u8], data: [u8]) -> Bool {
  require @end <= cells.size

  every slot in @used(cells)..@slots() { not can_become(@data(cells, slot), data) }
}

pub spec fn Area.has_blank_slot(self, cells: [u8]) -> Bool {
  require @end <= cells.size

  any slot in @used(cells)..@slots() {
    every byte in @data(cells, slot) { byte == erased_byte }
  }
}

// Makes `data` the newest patch. Returns false, and writes nothing, if no slot can take it.
pub fn Area.patch(self, edit chip: Chip, block: Size, data: [u8]) -> Bool fails PowerCut {
  require block < chip.blocks.size, @end <= chip.block_size, data.size == @width
  spec before = (old chip).cells(block)
  claim differ_only_in(old chip, chip, block, @at, @end)
  claim only_wrote(old chip, chip, block, was_cut: fails)
  claim if succeeds { result == not @has_no_slot_for(before, data) }
  claim if succeeds and @has_blank_slot(before) { result }
  claim if succeeds and not result { chip == old chip }
  claim if succeeds and result {
    @used(chip.cells(block)) > 0 and @data(chip.cells(block), @used(chip.cells(block)) - 1) == data
  }

  claim if succeeds and result and @width == 0 { @used(chip.cells(block)) == @used(before) + 1 }

  // Wherever the power fails, the newest patch is the one from before.
  claim if fails { @reads_same(before, chip.cells(block)) }

  slot = @free_slot(chip.cells(block), data) else return false
  steps = slot + 1 - @used(chip.cells(block))

  // The data has to be complete before its mark is cleared.
  chip.write(block, @data_at(slot), data)
  @advance(edit chip, block, steps)
  true
}

pub spec fn Area.reads_same(self, before: [u8], after: [u8]) -> Bool {
  require @end <= before.size, @end <= after.size

  used = @used(before)
  @used(after) == used and (used == 0 or @data(after, used - 1) == @data(before, used - 1))
}
