import ./power { Power }

test "a tally jumps ahead by clearing one bit" {
  var chip = Chip.blank(1, 64)
  tally = Area { at: 1, end: 3, width: 0 }
  expect tally.slots() == 16 and tally.used(chip.cells(0)) == 0

  tally.advance(edit chip, 0, 1)
  tally.advance(edit chip, 0, 10)
  expect tally.used(chip.cells(0)) == 11
  expect chip.cells(0)[..4] == [0xff, 0b1111_1110, 0b1111_1011, 0xff]

  chip.power = Power.cut_after(0, seed: 0)
  expect tally.advance(edit chip, 0, 5) fails PowerCut {}
  expect tally.used(chip.cells(0)) == 11
}

// It has three slots.
const patches = Area { at: 0, end: 7, width: 2 }

test "patches fill the slots in order, until there's no room" {
  var chip = Chip.blank(1, 64)
  expect patches.latest(chip.cells(0)) is none
  for n in 1..=3 {
    expect patches.patch(edit chip, 0, [u8(n), 0xff])
    expect patches.latest(chip.cells(0)) == [u8(n), 0xff]
  }

  expect not patches.patch(edit chip, 0, [4, 0xff])
  expect chip.cells(0)[..8] == [0b1111_1000, 1, 0xff, 2, 0xff, 3, 0xff, 0xff]
}

test "a half-written slot is used again if it can be, and skipped if not" {
  var chip = Chip.blank(1, 64)
  chip.power = Power.cut_after(each(1..=8), seed: 0)
  expect patches.patch(edit chip, 0, [0x00, 0xff]) fails PowerCut {}
  expect patches.latest(chip.cells(0)) is none

  chip.power = :steady
  (first_byte, used) = each((u8(0x00), 1), (u8(0xff), 2))
  expect patches.patch(edit chip, 0, [first_byte, 7])
  expect patches.used(chip.cells(0)) == used
  expect patches.latest(chip.cells(0)) == [first_byte, 7]
}
