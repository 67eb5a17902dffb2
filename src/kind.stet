// The kinds of field. Every value is held as a u32, and a kind says how it's written as text.

// `width` is the bytes of data in one of its patch slots. A flag's has none: a patch is only
// written when the value changes, so its mark alone says that the flag has flipped.
// `min_room` is the bytes that one slot takes, with a byte of tally for a counter.
pub table Kind | width: Int | min_room: Size | max: u32    | expected: Str {
  counter      | 4          | 6              | 0xffff_ffff | "a number from 0 to 4294967295"
  flag         | 0          | 1              | 1           | "on or off"
  color        | 3          | 4              | 0xff_ffff   | "six hex digits, as in ff8800"
}

// The bits that one patch takes, with its mark.
pub fn Kind.patch_bits(self) -> Size { 8 * @width + 1 }

pub fn Kind.parse(self, text: Str) -> u32? {
  claim if result is some(value) { value <= @max }

  number = try match self {
    :counter => text.parse_digits(10)
    :flag => if text == "on" { 1 } else if text == "off" { 0 } else { none }
    :color => {
      digits = text.trim_prefix("#")
      if digits.size == 6 { digits.parse_digits(16) } else { none }
    }
  }

  if 0 <= number <= @max { u32(number) } else { none }
}

pub fn Kind.format(self, value: u32) -> Text {
  match self {
    :counter => "{value}"
    :flag => if value == 0 { "off" } else { "on" }
    :color => "#{value.hex(6)}"
  }
}

test Kind.parse {
  :counter, "4294967295" => 4_294_967_295
  :counter, "4294967296" => none
  :counter, "-1"         => none
  :counter, ""           => none
  :flag, "on"            => 1
  :flag, "1"             => none
  :color, "#FF8800"      => 0xff8800
  :color, "00ff00"       => 0x00ff00
  :color, "#f80"         => none
}

test "a value reads back from its text" (kind: Kind, number: u32) {
  value = number & kind.max
  expect kind.parse(kind.format(value)) == value
}
