// Writes or recognizes one row of a listing, in the layout of `hexdump -C`:
//
//     00000010  48 65 6c 6c 6f 2c 20 77  6f 72 6c 64 21 0a 00 ff  |Hello, world!...|
//
// Each small array here is a vector, and each loop over one is a few instructions. The functions
// are inline so that they become part of the `simd fn` that calls them.
import masks

pub const row_size = 16
pub type Row = [u8; row_size]

// What lies between the offset and the characters. H and L stand for a byte's high and low digits.
const layout = "  HL HL HL HL HL HL HL HL  HL HL HL HL HL HL HL HL  |"

// The most that `write` touches: an offset of 16 digits, the layout, the characters and a bar.
pub const max_text_size = 16 + layout.size + row_size + 1

const hex_digits: [u8; 16] = [
  '0', '1', '2', '3', '4', '5', '6', '7', '8', '9', 'a', 'b', 'c', 'd', 'e', 'f',
]

// A vector's worth of the layout. For each lane, it has the byte of the row that goes there, a mask
// for each of that byte's digits, and the spacing if the lane has no digit.
type Shuffle { source: [u8; 32], high: [u8; 32], low: [u8; 32], spacing: [u8; 32] }

fn shuffle_at(start: Size) -> Shuffle {
  require start + 32 <= layout.size

  var shuffle = Shuffle { source: [0; 32], high: [0; 32], low: [0; 32], spacing: [0; 32] }
  for k in 0..32 {
    shuffle.source[k] = u8(layout[..start + k].count("L") % row_size)
    match layout[start + k] {
      'H' => shuffle.high[k] = 15
      'L' => shuffle.low[k] = 15
      else => shuffle.spacing[k] = layout[start + k]
    }
  }

  shuffle
}

// Two vectors cover the layout, and overlap in the middle.
const right_start = layout.size - 32
const left = shuffle_at(0)
const right = shuffle_at(right_start)

// The character that stands for a byte: itself if it's printable ASCII, and otherwise a dot.
pub inline fn character_of(byte: u8) -> u8 {
  claim result == if ' ' <= byte <= '~' { byte } else { '.' }

  if byte -% ' ' <= '~' - ' ' { byte } else { '.' }
}

pub inline fn load(bytes: [u8], at: Size) -> Row {
  require at + row_size <= bytes.size

  var row = [u8(0); row_size]
  for k in 0..row_size { row[k] = bytes[at + k] }
  row
}

pub inline fn is_same(a: Row, b: Row) -> Bool { masks.bitmask_x16(k => a[k] != b[k]) == 0 }

// An offset has 8 digits, or as many more as it needs.
inline fn offset_width(offset: Size) -> Size { max(8, (offset.bit_width() + 3) / 4) }

// The offset's digits are in the first `offset_width` lanes.
inline fn offset_digits(offset: Size) -> [u8; 16] {
  bytes = (u64(offset) <<% (64 - 4 * offset_width(offset))).be_bytes()
  var lanes = [u8(0); 16]
  for k in 0..16 {
    lanes[k] = if k % 2 == 0 { bytes[k / 2] >> 4 } else { bytes[k / 2] & 15 }
  }

  for k in 0..16 { lanes[k] = hex_digits[Int(lanes[k] & 15)] }
  lanes
}

// Spreads the row's bytes over the lanes of their digits, and puts the spacing between them.
inline fn spread(row: Row, shuffle: Shuffle) -> [u8; 32] {
  var lanes = [u8(0); 32]
  for k in 0..32 { lanes[k] = row[Int(shuffle.source[k] & 15)] }
  for k in 0..32 {
    lanes[k] = ((lanes[k] >> 4) & shuffle.high[k]) | (lanes[k] & shuffle.low[k])
  }

  for k in 0..32 { lanes[k] = hex_digits[Int(lanes[k] & 15)] }
  for k in 0..32 {
    lanes[k] = if shuffle.spacing[k] == 0 { lanes[k] } else { shuffle.spacing[k] }
  }

  lanes
}

inline fn characters(row: Row) -> Row {
  var lanes = [u8(0); row_size]
  for k in 0..row_size { lanes[k] = character_of(row[k]) }
  lanes
}

inline fn store<n>(lanes: [u8; n], edit out: [u8], at: Size) {
  require at + n <= out.size

  for k in 0..n { out[at + k] = lanes[k] }
}

// Writes a row's text, with no line ending, at the start of `out`, and returns its size.
pub inline fn write(offset: Size, row: Row, edit out: [u8]) -> Size {
  require out.size >= max_text_size

  width = offset_width(offset)
  store(offset_digits(offset), edit out, 0)  // The next store covers the lanes that aren't needed.
  store(spread(row, left), edit out, width)
  store(spread(row, right), edit out, width + right_start)
  store(characters(row), edit out, width + layout.size)
  out[width + layout.size + row_size] = '|'
  width + layout.size + row_size + 1
}

// Has a bit for each lane that differs from the text.
inline fn differences<n>(lanes: [u8; n], text: [u8], at: Size) -> u32 {
  require n <= 32, at + n <= text.size

  var found: u32 = 0
  for k in 0..n {
    found |= if lanes[k] != text[at + k] { u32(1) << k } else { 0 }
  }

  found
}

// If `text` starts with what `write` would write, returns the size of that.
pub inline fn match_text(offset: Size, row: Row, text: [u8]) -> Size? {
  require text.size >= max_text_size

  width = offset_width(offset)
  found = (differences(offset_digits(offset), text, 0) & ((u32(1) << width) - 1))
    | differences(spread(row, left), text, width)
    | differences(spread(row, right), text, width + right_start)
    | differences(characters(row), text, width + layout.size)
  last = width + layout.size + row_size
  if found == 0 and text[last] == '|' { last + 1 } else { none }
}

// Like `write`, for the last row of a file whose size isn't a multiple of 16.
pub fn write_short(offset: Size, bytes: [u8], edit out: [u8]) -> Size {
  require bytes.size < row_size, out.size >= max_text_size

  var row = [u8(0); row_size]
  row[..bytes.size].copy_from(bytes)
  _ = write(offset, row, edit out)

  // Blank out the digits of the padding, and move the last bar up to the last character.
  width = offset_width(offset)
  padding_start = 2 + 3 * bytes.size + bytes.size / 8
  out[width + padding_start..width + layout.size - 1].fill(' ')
  out[width + layout.size + bytes.size] = '|'
  width + layout.size + bytes.size + 1
}
