test "the format, worked by hand" {
  expect wrap([0xfe, 0x0f]) == [2, 0, 0xfd, 0xff, 5, 0, 0, 0, 0xfe, 0x0f]
  expect open(wrap("abc") + [0xff, 0x00]) == :whole("abc")
  expect open(List.filled(64, u8(0xff))) == :torn
}

test "any ones in place of zeros make a header torn" (contents: List<u8>, ones: List<(u8, u8)>) {
  sealed = wrap(contents)
  var cells = copy sealed
  for (at, mask) in ones { cells[Int(at) % cells.size] |= mask }
  expect open(cells) == if cells == sealed { :whole(contents) } else { :torn }
}

test "a zero in place of a one is damage" {
  var cells = wrap("abc")
  cells[each(0, 2, 4, 9)] = 0
  expect open(cells) == :damaged
  expect open(wrap("abc")[..10]) == :damaged
}
