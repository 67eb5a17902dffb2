import ./power { Power }

test "a tally jumps ahead by clearing one bit" {
  var chip = Chip.blank(1, 64)
  tally = Area { at: 1, end: 3, width: 0 }
  expect tally.slots() == 16 and tally.used(chip.cells(0)) == 0

  tally.advance(edit chip, 0, 1)
  tally.advance(edit chip, 0, 10)
  expect tally.used(chip.cells(0)) == 11
  expect chip.cells(0)[..4] == [0xff, 0b1111_1110, 0b1111_1011, 0xff]

  chip.power = Power.cut_after(0, seed: 0)
  expect tally.advance(edit chip, 0, 5) fails PowerCut {}
  expect tally.used(chip.cells(0)) == 11
}
