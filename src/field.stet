// One field of a page, and how it's updated in place.
import ./area { Area, Offset }
import ./chip { Chip, differ_only_in, only_wrote }
import ./kind { Kind }
import ./power { PowerCut }

// The field's room is bytes `at..end` of its block. Those before `split` are the tally, which only
// a counter has, and the rest are patch slots. `base` is the value when the page was written.
pub data Field { kind: Kind, base: u32, at: Offset, split: Offset, end: Offset }
  where at <= split <= end, base <= kind.max

// Whether a counter's step takes no more bits in its tally than in a patch slot.
pub fn suits_tally(step: Int) -> Bool { 0 < step <= Kind.counter.patch_bits() }

pub fn Field.room(self) -> Size { @end - @at }

pub fn Field.tally(self) -> Area { Area { at: @at, end: @split, width: 0 } }

pub fn Field.patches(self) -> Area { Area { at: @split, end: @end, width: @kind.width } }

pub fn Field.value(self, cells: [u8]) -> u32 {
  require @end <= cells.size
  claim result <= @kind.max

  match @kind {
    // A counter's patch holds its value less the tally, so a reset needn't clear the tally. That
    // difference is meant to wrap.
    :counter => @patched(cells) +% u32(@tally().used(cells))
    :flag => @base ^ u32(@patches().used(cells) % 2)
    :color => @patched(cells)
  }
}

fn Field.patched(self, cells: [u8]) -> u32 {
  require @end <= cells.size

  if @patches().latest(cells) is some(data) { patch_number(data) } else { @base }
}

pub spec fn Field.has_room_for(self, cells: [u8], value: u32) -> Bool {
  require @end <= cells.size

  step = value - @value(cells)
  step == 0
    or @patches().has_blank_slot(cells)
    or (@kind is :counter and 0 < step <= @tally().slots() - @tally().used(cells))
}

// Whether an update would fit in place. It may, even in a slot that a power cut left half written.
pub fn Field.can_take(self, cells: [u8], value: u32) -> Bool {
  require @end <= cells.size

  tallied = @tally().used(cells)
  step = Int(value) - Int(@value(cells))
  step == 0 or match @kind {
    :counter => 0 < step <= @tally().slots() - tallied
      or @patches().free_slot(cells, (value -% u32(tallied)).le_bytes()) is not none
    :flag => @patches().free_slot(cells, []) is not none
    :color => @patches().free_slot(cells, value.le_bytes()[..3]) is not none
  }
}

// Changes the value in place. Returns false, and writes nothing, if the room is used up.
pub fn Field.update(self, edit chip: Chip, block: Size, value: u32) -> Bool fails PowerCut {
  require block < chip.blocks.size, @end <= chip.block_size, value <= @kind.max
  spec old_value = @value((old chip).cells(block))

  // An update reads as the new value if it finishes, and as the old one if the power fails.
  claim @value(chip.cells(block)) == if succeeds and result { value } else { old_value }
  claim differ_only_in(old chip, chip, block, @at, @end)
  claim only_wrote(old chip, chip, block, was_cut: fails)
  claim if succeeds and @has_room_for((old chip).cells(block), value) { result }
  claim if succeeds { result == @can_take((old chip).cells(block), value) }

  if value == @value(chip.cells(block)) { return true }

  match @kind {
    :counter => @update_counter(edit chip, block, value)
    :flag => @patches().patch(edit chip, block, [])
    :color => @patches().patch(edit chip, block, value.le_bytes()[..3])
  }
}

// Uses the cheaper of the tally and a patch slot, or the other if that one has no room.
fn Field.update_counter(self, edit chip: Chip, block: Size, value: u32) -> Bool fails PowerCut {
  require block < chip.blocks.size, @end <= chip.block_size, @kind is :counter
  proved require value != @value(chip.cells(block))
  spec old_value = @value((old chip).cells(block))
  claim @value(chip.cells(block)) == if succeeds and result { value } else { old_value }
  claim differ_only_in(old chip, chip, block, @at, @end)
  claim only_wrote(old chip, chip, block, was_cut: fails)
  claim if succeeds and @has_room_for((old chip).cells(block), value) { result }
  claim if succeeds { result == @can_take((old chip).cells(block), value) }

  tallied = @tally().used(chip.cells(block))
  step = Int(value) - Int(@value(chip.cells(block)))
  fits_tally = 0 < step <= @tally().slots() - tallied

  if not (fits_tally and suits_tally(step)) {
    if @patches().patch(edit chip, block, (value -% u32(tallied)).le_bytes()) { return true }
  }

  if fits_tally { @tally().advance(edit chip, block, step) }
  fits_tally
}

// A patch's data is a little-endian number.
pub fn patch_number(data: [u8]) -> u32 {
  require data.size <= 4

  var bytes = [u8(0); 4]
  bytes[..data.size].copy_from(data)
  bytes.load_le32(0)
}

// A field's value depends only on the bytes in its room.
pub proof fn Field.reads_only_its_room(self, before: [u8], after: [u8]) {
  require @end <= before.size, @end <= after.size
  require every i in @at..@end { before[i] == after[i] }
  claim @value(before) == @value(after)
}
