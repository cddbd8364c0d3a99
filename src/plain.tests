// Slow and obvious versions of the format, for tests to compare with. They call none of the
// program.

pub fn plain_character(byte: u8) -> u8 {
  if 32 <= byte <= 126 { byte } else { '.' }
}

// A row with these two columns, which needn't agree.
pub fn plain_columns(offset: Int, digits: [u8], characters: [u8]) -> Text {
  var text = "{offset.hex(8)}  "
  for at in 0..16 {
    text.add(if at < digits.size { "{digits[at].hex(2)} " } else { "   " })
    if at == 7 { text.add(" ") }
  }

  "{text} |{characters.utf8_lossy()}|"
}

pub fn plain_row(offset: Int, bytes: [u8]) -> Text {
  plain_columns(offset, bytes, bytes.map(plain_character))
}
