// A part of a page that's reserved for edits. It's a row of slots, which are used from left to
// right. Each slot has one mark bit and `width` bytes of data:
//
//     | the marks, padded to a whole byte | data of slot 0 | data of slot 1 | ...
//
// Only the last cleared mark counts, so every edit takes effect by clearing a single bit, which a
// power cut can't leave half done. A tally is an area whose slots have no data.
import ./bits { is_between, is_clear }
import ./chip { Chip, differ_only_in }
import ./power { PowerCut }

pub type Offset = Int where 0 <= it <= 65_536
pub type Width = Int where 0 <= it <= 4

// Bytes `at..end` of a block.
pub data Area { at: Offset, end: Offset, width: Width } where at <= end

pub fn Area.slots(self) -> Size {
  claim (result + 7) / 8 + result * @width <= @end - @at

  8 * (@end - @at) / (8 * @width + 1)
}

pub fn Area.is_marked(self, cells: [u8], slot: Size) -> Bool {
  require @end <= cells.size, slot < @slots()

  is_clear(cells[@at + slot / 8], slot % 8)
}

// The number of slots up to and including the last marked one.
pub fn Area.used(self, cells: [u8]) -> Size {
  require @end <= cells.size
  claim result <= @slots()
  claim result == 0 or @is_marked(cells, result - 1)
  claim every slot in result..@slots() { not @is_marked(cells, slot) }

  for slot in reverse 0..@slots() {
    if @is_marked(cells, slot) { return slot + 1 }
  }

  0
}

// Moves a tally on by `steps`, however many they are, by clearing one bit.
pub fn Area.advance(self, edit chip: Chip, block: Size, steps: Size) fails PowerCut {
  require block < chip.blocks.size, @end <= chip.block_size
  proved require steps > 0 and @used(chip.cells(block)) + steps <= @slots()
  claim differ_only_in(old chip, chip, block, @at, @at + (@slots() + 7) / 8)
  claim if succeeds {
    @used(chip.cells(block)) == @used((old chip).cells(block)) + steps
  }

  claim if fails { differ_only_in(old chip, chip, block, 0, 0) }

  slot = @used(chip.cells(block)) + steps - 1
  at = @at + slot / 8
  byte = chip.cells(block)[at]
  marked = byte & ~(u8(1) << (slot % 8))
  prove every cut: u8 {
    if is_between(byte, cut, marked) { cut == byte or cut == marked }
  }

  chip.write(block, at, [marked])
}
