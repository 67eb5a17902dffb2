// The header at the start of a page, which is written once and never edited. Inside its seal it
// has:
//
//     the generation (8 bytes) and the record's name
//     for each field: its name, kind (1 byte), base value (4), tally size (2) and patch size (2)
//
// A name is a size byte and then the text. Numbers are little-endian. They all have a fixed width,
// so a record's header never grows, and a record that fitted in a page once always will.
import cursor { Cursor }
import ./kind { Kind }
import ./name { Name }
import ./seal

// Of the pages that have the same record's name, the one with the highest generation is current.
pub data Header { record: Name, generation: Size, entries: List<Entry> }

// No chip lasts for this many rewrites, and no higher generation can be read.
pub const last_generation = 1 << 56

pub type AreaSize = Int where 0 <= it <= 0xffff

// The fields' rooms follow the header in this order. Their sizes are in bytes.
pub data Entry { name: Name, kind: Kind, base: u32, tally_size: AreaSize, patch_size: AreaSize }

pub data Malformed {}

// The size of a sealed header with these names.
pub fn size_for(record: Name, fields: [Name]) -> Size {
  seal.overhead + 9 + record.size + fields.sum(field => 10 + field.size)
}

pub fn Header.size(self) -> Size {
  claim result == seal.overhead + @contents().size

  proof size_of_entries(@entries)
  size_for(@record, @entries.map(entry => entry.name))
}

// What's inside this header's seal.
pub spec fn Header.contents(self) -> List<u8> {
  little_endian_bytes(@generation, 8) + name_bytes(@record) + @entries.flat_map(entry_bytes)
}

spec fn entry_bytes(entry: Entry) -> List<u8> {
  opaque

  claim result.size == 10 + entry.name.size

  name_bytes(entry.name)
    + [u8(Int(entry.kind))]
    + little_endian_bytes(entry.base, 4)
    + little_endian_bytes(entry.tally_size, 2)
    + little_endian_bytes(entry.patch_size, 2)
}

proof fn size_of_entries(entries: [Entry]) {
  claim entries.flat_map(entry_bytes).size
    == entries.map(entry => entry.name).sum(field => 10 + field.size)

  if entries.size > 0 { size_of_entries(entries[..entries.size - 1]) }
}

proof fn next_entry(entries: [Entry], at: Int) {
  claim if 0 <= at < entries.size {
    entries[at..].flat_map(entry_bytes)
      == entry_bytes(entries[at]) + entries[at + 1..].flat_map(entry_bytes)
  }
}

spec fn name_bytes(name: Str) -> List<u8> { [u8(name.size % 256)] + name.bytes }

spec fn little_endian_bytes(number: Int, count: Int) -> List<u8> {
  require number >= 0, count >= 0

  big_endian_bytes(number, count).reversed()
}

pub fn Header.sealed(self) -> List<u8> {
  claim seal.is_sealed(result) and result[seal.overhead..] == @contents()

  var contents = List<u8>()
  contents.put_le64(u64(@generation))
  put_name(edit contents, @record)
  spec start = contents
  for i, entry in @entries {
    invariant contents == start + @entries[..i].flat_map(entry_bytes)

    put_entry(edit contents, entry)
  }

  seal.wrap(contents)
}

// Whether a block begins with all of this header.
pub spec fn Header.is_in(self, cells: [u8]) -> Bool {
  require seal.overhead <= cells.size <= 65_536

  seal.open(cells) is :whole(contents) and contents == @contents()
}

// Returns none if the block has no whole header.
pub fn read(cells: [u8]) -> Header? fails Malformed {
  require seal.overhead <= cells.size <= 65_536
  claim (succeeds and result is none) == (seal.open(cells) is :torn)
  claim if succeeds and result is some(header) { header.is_in(cells) }
  claim every header: Header {
    if header.is_in(cells) { succeeds and result == header }
  }

  match seal.open(cells) {
    :whole(contents) => decode(contents) catch _ { fail Malformed {} }
    :torn => none
    :damaged => fail Malformed {}
  }
}

fn decode(contents: [u8]) -> Header {
  claim if succeeds { result.contents() == contents }
  claim every header: Header {
    if contents == header.contents() { succeeds and result == header }
  }

  var input = cursor.new(contents), entries = List<Entry>()
  generation = read_generation(edit input)
  record = read_name(edit input)
  while not input.is_at_end() {
    invariant contents
      == little_endian_bytes(generation, 8)
        + name_bytes(record)
        + entries.flat_map(entry_bytes)
        + input.rest
    invariant every header: Header {
      if contents == header.contents() {
        generation == header.generation
          and record == header.record
          and entries.size <= header.entries.size
          and entries == header.entries[..entries.size]
          and input.rest == header.entries[entries.size..].flat_map(entry_bytes)
      }
    }

    prove every header: Header {
      if contents == header.contents() {
        entries.size < header.entries.size
          and input.rest
            == entry_bytes(header.entries[entries.size])
              + header.entries[entries.size + 1..].flat_map(entry_bytes)
      }
    } by {
      next_entry(header.entries, entries.size)
    }

    entries.push(read_entry(edit input))
  }

  Header { record, generation, entries }
}

fn read_generation(edit input: Cursor) -> Size {
  claim if succeeds {
    old input.rest == little_endian_bytes(result, 8) + input.rest
  }

  claim every generation: Size {
    if (old input.rest).starts_with(little_endian_bytes(generation, 8)) {
      succeeds and result == generation
    }
  }

  Size.of(input.le64()) else fail Malformed {}
}

fn put_entry(edit contents: List<u8>, entry: Entry) {
  claim contents == old contents + entry_bytes(entry)

  put_name(edit contents, entry.name)
  contents.push(u8(Int(entry.kind)))
  contents.put_le32(entry.base)
  contents.put_le16(u16(entry.tally_size))
  contents.put_le16(u16(entry.patch_size))
}

fn read_entry(edit input: Cursor) -> Entry {
  claim if succeeds { old input.rest == entry_bytes(result) + input.rest }
  claim every entry: Entry {
    if (old input.rest).starts_with(entry_bytes(entry)) { succeeds and result == entry }
  }

  name = read_name(edit input)
  kind = Kind.all.get(input.u8()) else fail Malformed {}
  (base, tally_size, patch_size) = (input.le32(), input.le16(), input.le16())
  Entry { name, kind, base, tally_size, patch_size }
}

fn put_name(edit contents: List<u8>, name: Name) {
  claim contents == old contents + name_bytes(name)

  contents.push(u8(name.size))
  contents.extend(name)
}

fn read_name(edit input: Cursor) -> Name {
  claim if succeeds { old input.rest == name_bytes(result) + input.rest }
  claim every name: Name {
    if (old input.rest).starts_with(name_bytes(name)) { succeeds and result == name }
  }

  size = input.u8()
  text = input.bytes(size).utf8() else fail Malformed {}
  Name.of(text) else fail Malformed {}
}
