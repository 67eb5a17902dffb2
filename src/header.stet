// The header at the start of a page, which is written once and never edited. Inside its seal it
// has:
//
//     the generation (8 bytes) and the record's name
//     for each field: its name, kind (1 byte), base value (4), tally size (2) and patch size (2)
//
// A name is a size byte and then the text. Numbers are little-endian. They all have a fixed width,
// so a record's header never grows, and a record that fitted in a page once always will.
import cursor { Cursor }
import ./kind { Kind }
import ./name { Name }
import ./seal

// Of the pages that have the same record's name, the one with the highest generation is current.
pub data Header { record: Name, generation: Int, entries: List<Entry> }

// The fields' rooms follow the header in this order. Their sizes are in bytes.
pub data Entry { name: Name, kind: Kind, base: u32, tally_size: Size, patch_size: Size }

pub data Malformed {}

// The size of a sealed header with these names.
pub fn size_for(record: Name, fields: [Name]) -> Size {
  seal.overhead + 9 + record.size + fields.sum(field => 10 + field.size)
}

pub fn Header.size(self) -> Size { size_for(@record, @entries.map(entry => entry.name)) }

pub fn Header.sealed(self) -> List<u8> {
  var contents = List<u8>()
  contents.put_le64(u64(@generation))
  put_name(edit contents, @record)
  for entry in @entries {
    put_name(edit contents, entry.name)
    contents.push(u8(Int(entry.kind)))
    contents.put_le32(entry.base)
    contents.put_le16(u16(entry.tally_size))
    contents.put_le16(u16(entry.patch_size))
  }

  seal.wrap(contents)
}

// Returns none if the block has no whole header.
pub fn read(cells: [u8]) -> Header? fails Malformed {
  require cells.size >= seal.overhead

  match seal.open(cells) {
    :whole(contents) => decode(contents) catch _ { fail Malformed {} }
    :torn => none
    :damaged => fail Malformed {}
  }
}

fn decode(contents: [u8]) -> Header {
  var input = cursor.new(contents), entries = List<Entry>()
  generation = Size.of(input.le64()) else fail Malformed {}
  record = read_name(edit input)
  while not input.is_at_end() {
    name = read_name(edit input)
    kind = Kind.all.get(input.u8()) else fail Malformed {}
    (base, tally_size, patch_size) = (input.le32(), input.le16(), input.le16())
    entries.push(Entry { name, kind, base, tally_size, patch_size })
  }

  Header { record, generation, entries }
}

fn put_name(edit contents: List<u8>, name: Name) {
  contents.push(u8(name.size))
  contents.extend(name)
}

fn read_name(edit input: Cursor) -> Name {
  size = input.u8()
  text = input.bytes(size).utf8() else fail Malformed {}
  Name.of(text) else fail Malformed {}
}
