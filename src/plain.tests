// Slow and obvious versions of the format, for tests to compare with. They call none of the
// program.

pub fn plain_character(byte: u8) -> u8 {
  if 32 <= byte <= 126 { byte } else { '.' }
}

// A row with these two columns, which needn't agree.
pub fn plain_columns(offset: Int, digits: [u8], characters: [u8]) -> Text {
  var text = "{offset.hex(8)}  "
  for at in 0..16 {
    text.add(if at < digits.size { "{digits[at].hex(2)} " } else { "   " })
    if at == 7 { text.add(" ") }
  }

  "{text} |{characters.utf8_lossy()}|"
}

pub fn plain_row(offset: Int, bytes: [u8]) -> Text {
  plain_columns(offset, bytes, bytes.map(plain_character))
}

// The spec's rule for one byte, which gives none if its columns were edited to disagree.
pub fn plain_byte(original: u8, digits: u8, character: u8) -> u8? {
  if character == plain_character(original) { return digits }
  if digits == original { return character }
  if character == plain_character(digits) { digits } else { none }
}

// The first dot for which a row is refused, by the three conditions in README.md.
pub fn plain_unclear_dot(original: [u8], digits: [u8], characters: [u8]) -> Int? {
  unprintable = List.filled_by(
    original.size,
    at => not 32 <= original[at] <= 126 and digits[at] == original[at],
  )
  for at in 1..original.size {
    is_typed = unprintable[at] and characters[at] != '.'
    is_after_dot = unprintable[at - 1] and characters[at - 1] == '.'
    if is_typed and is_after_dot and (at == 1 or characters[at - 2] != '.') { return at - 1 }
  }

  none
}

pub fn plain_checksum(file: [u8]) -> u32 {
  var register = ~u32(0)
  for byte in file {
    register ^= u32(byte)
    for _ in 0..8 {
      register = (register >> 1) ^ (if register % 2 == 1 { 0xedad_90fe } else { 0 })
    }
  }

  ~register
}

pub fn plain_listing(file: [u8]) -> Text { plain_partial_listing(file, file.map(_ => true)) }

// `selected` has an item for each byte of the file.
pub fn plain_partial_listing(file: [u8], selected: [Bool]) -> Text {
  all_rows = file.chunks(16).list()
  listed = selected.chunks(16).map(row => row.has(true))
  var text = "", at = 0
  while at < all_rows.size {
    var count = 1
    if listed[at] {
      while listed.get(at + count) == true and all_rows[at + count] == all_rows[at] { count += 1 }
      text.add(plain_row(16 * at, all_rows[at]))
      text.add(if count > 1 { " * {count}\n" } else { "\n" })
    } else {
      while listed.get(at + count) == false { count += 1 }
      text.add("{(16 * at).hex(8)}  keep until {min(16 * (at + count), file.size).hex(8)}\n")
    }

    at += count
  }

  "{text}{file.size.hex(8)}  end, original size {file.size}, checksum {plain_checksum(file).hex(8)}\n"
}

// A generated file is made of these, so that its rows often repeat.
pub type Piece = zeros(u8) | repeated(row: [u8; 16], count: Few) | bytes(List<u8>)
pub type Few = Int where 1 <= it <= 12
pub type Pieces = List<Piece> where it.size <= 6

pub fn file_of(pieces: Pieces) -> List<u8> {
  pieces.flat_map(piece => match piece {
    :zeros(size) => List.filled(size, u8(0))
    :repeated(row, count) => row.repeat(count)
    :bytes(bytes) => copy bytes
  })
}

// Takes several reads, some of which end in the middle of a run, and ends with a short row.
pub fn long_file() -> List<u8> {
  List.filled_by(200_003, at => if at % 50_000 < 30_000 { u8(0) } else { u8(at * at / 7 % 251) })
}

// Which of the file's bytes are part of an occurrence of the pattern.
pub fn plain_matches(file: [u8], pattern: [u8]) -> List<Bool> {
  var selected = file.map(_ => false)
  for at in 0..file.size {
    if file[at..].starts_with(pattern) { selected[at..at + pattern.size].fill(true) }
  }

  selected
}
