// What flash can do to bits. An erased bit is a one, and a write can only clear it to a zero.

pub const erased_byte: u8 = 0xff

// Whether a write can turn the byte `from` into the byte `to`.
pub fn only_clears(from: u8, to: u8) -> Bool {
  claim result == every bit in 0..8 { is_clear(to, bit) or not is_clear(from, bit) }

  to & ~from == 0
}

// Whether a write can turn the bytes `from` into the bytes `to`.
pub fn can_become(from: [u8], to: [u8]) -> Bool {
  from.size == to.size and every i in 0..from.size { only_clears(from[i], to[i]) }
}

// Whether each bit of `middle` is as it was in `from`, or as it was going to be in `to`. This is
// all that's known of a byte after a power cut.
pub spec fn is_between(from: u8, middle: u8, to: u8) -> Bool {
  (middle ^ from) & (middle ^ to) == 0
}

pub fn is_clear(byte: u8, bit: Int) -> Bool {
  require 0 <= bit < 8

  (byte >> bit) & 1 == 0
}

test only_clears {
  0b1111, 0b0101 => true
  0b0101, 0b0101 => true
  0b0101, 0b0110 => false
}
