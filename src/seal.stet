// Wraps a page's header so that a whole one can be told from a torn one, with no chance of error.
//
//     2 bytes   the size of the contents
//     2 bytes   that size with every bit inverted
//     4 bytes   the number of zero bits in the contents
//     the rest  the contents
//
// An interrupted write and an interrupted erase do the same harm: they leave ones where there
// should be zeros. That can only lower the zeros in the contents, and only raise the number that
// counts them, so the two never agree again. This is a Berger code. A checksum would only make it
// unlikely.
import ./bits { can_become, only_clears }

pub const overhead = 8

// A torn block is blank, half written or half erased. No power cut can leave a damaged one.
pub type Opened = whole(contents: [u8]) | torn | damaged

pub fn wrap(contents: [u8]) -> List<u8> {
  require contents.size <= 0xffff
  claim is_sealed(result) and result[overhead..] == contents

  var sealed = List.filled(overhead, u8(0))
  sealed.extend(contents)
  sealed.store_le16(0, u16(contents.size))
  sealed.store_le16(2, ~u16(contents.size))
  sealed.store_le32(4, u32(zeros(contents)))
  sealed
}

// Reads the header at the start of a block.
pub fn open(cells: [u8]) -> Opened {
  require cells.size >= overhead
  claim if result is :whole(contents) {
    overhead + contents.size <= cells.size
      and is_sealed(cells[..overhead + contents.size])
      and cells[overhead..overhead + contents.size] == contents
  }

  (size, inverted) = (cells.load_le16(0), cells.load_le16(2))
  if size & inverted != 0 { return :torn }
  if size != ~inverted or overhead + Int(size) > cells.size { return :damaged }

  contents = cells[overhead..overhead + Int(size)]
  (found, counted) = (zeros(contents), Int(cells.load_le32(4)))
  if found == counted { :whole(contents) } else if found < counted { :torn } else { :damaged }
}

// A header that's missing any of its zeros reads as torn, and one that has them all reads back.
pub proof fn only_a_whole_header_opens(sealed: [u8], cells: [u8]) {
  require is_sealed(sealed), sealed.size <= cells.size <= 65_536
  require can_become(cells[..sealed.size], sealed)
  claim if cells[..sealed.size] == sealed {
    open(cells) is :whole(contents) and contents == sealed[overhead..]
  } else {
    open(cells) is :torn
  }

  prove every i in 0..sealed.size { only_clears(cells[i], sealed[i]) }
  prove only_clears(cells[0], sealed[0]) and only_clears(cells[1], sealed[1])
  prove only_clears(cells[2], sealed[2]) and only_clears(cells[3], sealed[3])
  prove only_clears(cells[4], sealed[4]) and only_clears(cells[5], sealed[5])
  prove only_clears(cells[6], sealed[6]) and only_clears(cells[7], sealed[7])
  prove cells.load_le32(4) >= sealed.load_le32(4)
  prove if cells.load_le16(0) & cells.load_le16(2) == 0 {
    cells[0] == sealed[0]
      and cells[1] == sealed[1]
      and cells[2] == sealed[2]
      and cells[3] == sealed[3]
  }

  tearing_loses_zeros(cells[overhead..sealed.size], sealed[overhead..])
}

// An interrupted erase can't make a torn header whole or damaged, whatever had torn it.
pub proof fn a_torn_header_stays_torn(before: [u8], after: [u8]) {
  require overhead <= before.size <= 65_536, can_become(after, before)
  require open(before) is :torn
  claim open(after) is :torn

  prove every i in 0..before.size { only_clears(after[i], before[i]) }
  prove only_clears(after[0], before[0]) and only_clears(after[1], before[1])
  prove only_clears(after[2], before[2]) and only_clears(after[3], before[3])
  prove only_clears(after[4], before[4]) and only_clears(after[5], before[5])
  prove only_clears(after[6], before[6]) and only_clears(after[7], before[7])
  prove after.load_le32(4) >= before.load_le32(4)

  if after.load_le16(0) & after.load_le16(2) == 0 {
    prove before.load_le16(0) & before.load_le16(2) == 0
    prove before.load_le16(0) == ~before.load_le16(2)
    prove after.load_le16(0) == before.load_le16(0) and after.load_le16(2) == before.load_le16(2)
    end = overhead + before.load_le16(0)
    tearing_loses_zeros(after[overhead..end], before[overhead..end])
  }
}

pub spec fn is_sealed(sealed: [u8]) -> Bool {
  overhead <= sealed.size <= overhead + 0xffff
    and sealed.load_le16(0) == sealed.size - overhead
    and sealed.load_le16(2) == ~sealed.load_le16(0)
    and sealed.load_le32(4) == zeros(sealed[overhead..])
}

fn zeros(bytes: [u8]) -> Size {
  claim result <= 8 * bytes.size

  bytes.sum(byte => zeros_in(byte))
}

fn zeros_in(byte: u8) -> Int { 8 - byte.count_ones() }

proof fn tearing_loses_zeros(torn: [u8], whole: [u8]) {
  require torn.size == whole.size
  require every i in 0..torn.size { only_clears(torn[i], whole[i]) }
  claim torn == whole or torn.sum(byte => zeros_in(byte)) < whole.sum(byte => zeros_in(byte))

  if torn.size > 0 {
    prove torn[0] == whole[0] or zeros_in(torn[0]) < zeros_in(whole[0])
    tearing_loses_zeros(torn[1..], whole[1..])
  }
}
