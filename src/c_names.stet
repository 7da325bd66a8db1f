// The names that all of the printed C shares: its prefix and its integer types.
import ./expression { name_bytes }
import ./source { Bits }

// The start of each name that the C file exports. With a suffix, it can't be one of C's keywords.
pub type Prefix = Text where is_name(it), "has to be a name in C"

fn is_name(text: Str) -> Bool {
  text.get(0) is some(first) and first.is_letter() and text.bytes.all(byte => name_bytes.has(byte))
}

pub fn c_type(bits: Bits) -> Text { "int{c_width(bits)}_t" }

pub table c_width(bits: Bits) -> Int {
  2..=8   => 8
  9..=16  => 16
  17..=32 => 32
  else    => 64
}
