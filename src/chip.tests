test "a write clears bits, and an erase sets those of one block" {
  var chip = Chip.blank(2, 64)
  chip.write(0, 3, [0b1110, 0x00])
  chip.write(0, 3, [0b0110])
  chip.write(1, 63, [0x7f])
  expect chip.cells(0)[2..6] == [0xff, 0b0110, 0x00, 0xff]

  chip.erase(0)
  expect chip.blocks[0] == Block { cells: List.filled(64, 0xff), erases: 1 }
  expect chip.cells(1)[63] == 0x7f and chip.blocks[1].erases == 0
}
