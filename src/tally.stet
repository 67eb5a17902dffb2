// Decides how many bytes of a field's room in a new page are tally. The rest are patch slots, and
// only a counter has a tally at all.
import ./field { Field, suits_tally }
import ./kind { Kind }
import ./layout
import ./usage

// However it's used, a counter keeps a byte of tally and the bytes that one patch slot takes.
const min_size = 1
const slot_size = 5

expect slot_size == Kind.counter.patch_bits().ceil_div(8)
expect min_size + slot_size == Kind.counter.min_room

// With no use to go by, a new counter's room is about half tally.
pub fn first_size(kind: Kind, room: Size) -> Size {
  if kind is :counter { min_size + (room - kind.min_room) / 2 } else { 0 }
}

// The size for a field that was in the last page, which goes by its use in `cells`.
pub fn next_size(field: Field, cells: [u8], room: Size, takes_spare_bytes: Bool) -> Size {
  require field.end <= cells.size, room >= field.kind.min_room
  claim result <= room
  claim if field.kind is :counter { min_size <= result <= room - slot_size } else { result == 0 }

  if field.kind is not :counter { return 0 }

  // When the tally or the slots are full, steps spill into the other. So this goes by where each
  // step would best have gone, and not by where it went.
  steps = usage.counter_steps(field, cells)
  tally_bits = steps.filter(step => suits_tally(step)).sum()
  patch_bits = steps.count(step => not suits_tally(step)) * field.kind.patch_bits()

  shares = layout.fair_shares(
    room - field.kind.min_room,
    before: [field.split - field.at, field.end - field.split],
    used: [tally_bits, patch_bits],
    guess: [1, 1],
  )
  size = min_size + shares[0]
  if takes_spare_bytes { with_spare_bytes(size, room) } else { size }
}

// A counter's tally size, once it's given the bytes of its room that make no whole slot.
fn with_spare_bytes(tally_size: Size, room: Size) -> Size {
  require tally_size + slot_size <= room
  claim tally_size <= result <= room - slot_size

  slot_bits = Kind.counter.patch_bits()
  slots = 8 * (room - tally_size) / slot_bits
  room - (slots * slot_bits).ceil_div(8)
}
