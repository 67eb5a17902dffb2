const sample = Header {
  record: "r",
  generation: 258,
  entries: [Entry { name: "c", kind: :color, base: 0xff8800, tally_size: 0, patch_size: 35 }],
}

// Images that are already saved depend on these bytes.
test "the format, worked by hand" {
  record: List<u8> = [2, 1, 0, 0, 0, 0, 0, 0, 1, 'r']
  field: List<u8> = [1, 'c', 2, 0x00, 0x88, 0xff, 0, 0, 0, 35, 0]
  expect sample.sealed() == seal.wrap(record + field)
}

test "a header reads back" (generation: Size, fields: List<(Kind, u32, u16, u16)>) {
  var entries = List<Entry>()
  for i, (kind, base, tally_size, patch_size) in fields {
    entries.push(Entry { name: "field{i}", kind, base, tally_size, patch_size })
  }

  header = Header { record: "face", generation, entries }
  expect header.sealed().size == header.size()
  expect read(header.sealed()) == header
}

test "a well-sealed header that makes no sense is refused" {
  var contents = copy sample.sealed()[seal.overhead..]
  expect read(seal.wrap(contents[..contents.size - 1])) fails Malformed {}

  // These are the generation's highest byte, the record's name and the field's kind.
  contents[each(7, 9, 12)] = each(0x7f, 0xff)
  expect read(seal.wrap(contents)) fails Malformed {}
}
