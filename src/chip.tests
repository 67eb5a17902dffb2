test "a write clears bits, and an erase sets those of one block" {
  var chip = Chip.blank(2, 64)
  chip.write(0, 3, [0b1110, 0x00])
  chip.write(0, 3, [0b0110])
  chip.write(1, 63, [0x7f])
  expect chip.cells(0)[2..6] == [0xff, 0b0110, 0x00, 0xff]

  chip.erase(0)
  expect chip.blocks[0] == Block { cells: List.filled(64, 0xff), erases: 1 }
  expect chip.cells(1)[63] == 0x7f and chip.blocks[1].erases == 0
}

fn zeros(chip: Chip) -> Int { chip.cells(0).sum(cell => 8 - cell.count_ones()) }

test "a cut leaves a write half done, and nothing happens after it" {
  var chip = Chip.blank(1, 64)
  chip.power = Power.cut_after(5, seed: 1)
  expect chip.write(0, 0, [0, 0]) fails PowerCut {}
  expect chip.write(0, 2, [0]) fails PowerCut {}
  expect chip.erase(0) fails PowerCut {}
  expect zeros(chip) == 5 and chip.blocks[0].erases == 0
}

test "an erase counts once it has begun" {
  var chip = Chip.blank(1, 64)
  chip.write(0, 0, [0, 0])
  chip.power = Power.cut_after(1, seed: 1)
  expect chip.erase(0) fails PowerCut {}
  expect zeros(chip) == 15 and chip.blocks[0].erases == 1
}
