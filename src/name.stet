// The name of a record or a field. A page holds its size in one byte.
pub type Name = Text where is_name(it), "must be 1 to 255 letters, digits, dashes or underscores"

pub fn is_name(text: Str) -> Bool {
  1 <= text.size <= 255
    and text.bytes.all(byte => byte.is_letter() or byte.is_digit() or byte is '-' | '_')
}

test is_name {
  "dark_mode-2" => true
  ""            => false
  "two words"   => false
  "steps:flag"  => false
}

expect is_name("n".repeat(255)) and not is_name("n".repeat(256))
