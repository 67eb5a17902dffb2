// The name of a record or a field. A page holds its size in one byte.
pub type Name = Text where is_name(it)

// A name that may be given out. One that begins with a dash could be taken for an option on the
// command line, so it's only found in old images.
pub type NewName = Text
  where is_name(it) and not it.starts_with("-"),
    "must be 1 to 255 letters, digits, dashes or underscores, and can't begin with a dash"

pub fn is_name(text: Str) -> Bool {
  1 <= text.size <= 255
    and text.bytes.all(byte => byte.is_letter() or byte.is_digit() or byte is '-' | '_')
}

// Whether the command line takes this word for a name, even with no `--` before it.
pub spec fn is_operand(word: Str) -> Bool { word.size > 0 and word[0] != '-' }

test is_name {
  "dark_mode-2" => true
  ""            => false
  "two words"   => false
  "steps:flag"  => false
}

expect is_name("n".repeat(255)) and not is_name("n".repeat(256))
