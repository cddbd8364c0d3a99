// Writes or reads one row of a listing, in the layout of `hexdump -C`:
//
//     00000010  48 65 6c 6c 6f 2c 20 77  6f 72 6c 64 21 0a 00 ff  |Hello, world!...|
//
// Each small array here is a vector, and each loop over one is a few instructions. The functions
// are inline so that they become part of the `simd fn` that calls them.
import masks
import ./model/layout as model { digit_columns, hex_digit, hex_text, row_text, shown }

pub const row_size = 16
pub type Row = [u8; row_size]

// What lies between the offset and the characters. H and L stand for a byte's high and low digits.
const layout = "  HL HL HL HL HL HL HL HL  HL HL HL HL HL HL HL HL  |"

// These count from the end of the offset, and stop before the last bar.
pub const characters_start = layout.size
pub const columns_size = layout.size + row_size

// An offset is stored as a whole vector, however few digits it has.
pub const number_room = 16

// The most that `write` touches: an offset, the columns and a bar.
pub const max_text_size = number_room + columns_size + 1

const hex_digits: [u8; 16] = [
  '0', '1', '2', '3', '4', '5', '6', '7', '8', '9', 'a', 'b', 'c', 'd', 'e', 'f',
]

// A row's 32 digits in order, with no spacing.
type Digits = [u8; 32]

// Two pieces of the layout, of 16 bytes each, which make one vector. The first shows only digits of
// the row's first half, and the second of its second half, since a shuffle that stays within each
// half of a vector is a single instruction.
//
// For each lane, it has the digit that goes there, or else the spacing. For each digit, it has the
// lane where that goes, or `no_lane`.
type Window { first: Size, second: Size, digit: [u8; 32], spacing: [u8; 32], lane: [u8; 32] }

spec fn Window.column(self, lane: Int) -> Int {
  if lane < 16 { @first + lane } else { @second + lane - 16 }
}

const no_lane = 255

fn window_at(first: Size, second: Size) -> Window {
  require first + 16 <= layout.size, second + 16 <= layout.size

  var window = Window { first, second, digit: [0; 32], spacing: [0; 32], lane: [no_lane; 32] }
  for k in 0..32 {
    at = if k < 16 { first + k } else { second + k - 16 }
    if layout[at] is 'H' | 'L' {
      digit = 2 * (layout[..at].count("L") % row_size) + Int(layout[at] == 'L')
      (window.digit[k], window.lane[digit]) = (u8(digit), u8(k))
    } else {
      window.spacing[k] = layout[at]
    }
  }

  window
}

// Two windows cover the layout, with some overlap.
const left = window_at(0, 25)
const right = window_at(11, layout.size - 16)

// The character that stands for a byte: itself if it's printable ASCII, and otherwise a dot.
pub inline fn character_of(byte: u8) -> u8 {
  claim result == shown(byte)

  // As signed numbers, 0x7f and all above it come out too low, so one comparison is enough.
  if i8.wrap(byte +% 1) > 32 { byte } else { '.' }
}

pub inline fn load(bytes: [u8], at: Size) -> Row {
  require at + row_size <= bytes.size
  claim result == bytes[at..at + row_size]

  var row = [u8(0); row_size]
  for k in 0..row_size { row[k] = bytes[at + k] }
  row
}

pub inline fn is_same(a: Row, b: Row) -> Bool {
  claim result == (a == b)

  masks.bitmask_x16(k => a[k] != b[k]) == 0
}

pub type Width = Int where 8 <= it <= 15

// An offset has 8 digits, or as many more as it needs.
pub inline fn offset_width(offset: Size) -> Width {
  claim result == model.width_of(offset)

  max(8, (offset.bit_width() + 3) / 4)
}

// The offset's digits are in the first `width` lanes.
inline fn offset_digits(offset: Int, width: Width) -> [u8; 16] {
  claim if offset >= 0 { result[..width] == hex_text(offset, width) }

  bytes = (u64.wrap(offset) <<% (64 - 4 * width)).be_bytes()
  var lanes = [u8(0); 16]
  for k in 0..16 {
    lanes[k] = if k % 2 == 0 { bytes[k / 2] >> 4 } else { bytes[k / 2] & 15 }
  }

  for k in 0..16 { lanes[k] = hex_digits[Int(lanes[k] & 15)] }
  lanes
}

spec fn are_digits_of(digits: Digits, row: Row) -> Bool {
  every k in 0..row_size {
    digits[2 * k] == hex_digit(row[k] / 16) and digits[2 * k + 1] == hex_digit(row[k])
  }
}

inline fn digits_of(row: Row) -> Digits {
  claim are_digits_of(result, row)

  // Written by way of pairs, this compiles to an interleave and needs no blend.
  var pairs = [u16(0); row_size], lanes = [u8(0); 32]
  for k in 0..row_size { pairs[k] = u16(row[k] >> 4) | (u16(row[k]) << 8) }
  for k in 0..32 { lanes[k] = u8.wrap(pairs[k / 2] >> (8 * (k % 2))) }
  for k in 0..32 { lanes[k] = hex_digits[Int(lanes[k] & 15)] }
  lanes
}

spec fn spread_lane(digits: Digits, window: Window, lane: Int) -> u8 {
  require 0 <= lane < 32

  if window.spacing[lane] == 0 { digits[window.digit[lane] % 32] } else { window.spacing[lane] }
}

// The windows' tables put each digit and each blank in its column.
proof fn windows_draw(row: Row, digits: Digits, lane: Int) {
  require are_digits_of(digits, row), 0 <= lane < 32
  claim spread_lane(digits, left, lane) == digit_columns(row)[left.column(lane)] by { cases lane }
  claim spread_lane(digits, right, lane) == digit_columns(row)[right.column(lane)] by { cases lane }
}

// Moves the digits to their lanes, and puts the spacing between them.
inline fn spread(digits: Digits, window: Window) -> [u8; 32] {
  claim every k in 0..32 { result[k] == spread_lane(digits, window, k) }

  var lanes = [u8(0); 32]
  for k in 0..32 {
    lanes[k] = if window.spacing[k] == 0 {
      digits[Int(window.digit[k] & 31)]
    } else {
      window.spacing[k]
    }
  }

  lanes
}

inline fn load_window(text: [u8], window: Window) -> [u8; 32] {
  require window.first + 16 <= text.size, window.second + 16 <= text.size
  claim every k in 0..32 { result[k] == text[window.column(k)] }

  var lanes = [u8(0); 32]
  for k in 0..16 { lanes[k] = text[window.first + k] }
  for k in 0..16 { lanes[16 + k] = text[window.second + k] }
  lanes
}

inline fn store_window(lanes: [u8; 32], edit text: [u8], window: Window) {
  require window.first + 16 <= text.size, window.second + 16 <= text.size
  proved require window.first + 16 <= window.second
  claim every k in 0..text.size {
    text[k]
      == if window.first <= k < window.first + 16 {
        lanes[k - window.first]
      } else if window.second <= k < window.second + 16 {
        lanes[16 + k - window.second]
      } else {
        (old text)[k]
      }
  }

  for k in 0..16 { text[window.first + k] = lanes[k] }
  for k in 0..16 { text[window.second + k] = lanes[16 + k] }
}

inline fn characters(row: Row) -> Row {
  claim every k in 0..row_size { result[k] == shown(row[k]) }

  var lanes = [u8(0); row_size]
  for k in 0..row_size { lanes[k] = character_of(row[k]) }
  lanes
}

pub inline fn store(lanes: Row, edit out: [u8], at: Size) {
  require at + row_size <= out.size
  claim every k in 0..out.size {
    out[k] == if at <= k < at + row_size { lanes[k - at] } else { (old out)[k] }
  }

  for k in 0..row_size { out[at + k] = lanes[k] }
}

// Writes a number as an offset is written, and returns its size.
pub fn write_number(number: Size, edit out: [u8]) -> Width {
  require out.size >= number_room
  claim out[..result] == hex_text(number, model.width_of(number))

  width = offset_width(number)
  store(offset_digits(number, width), edit out, 0)
  width
}

// Writes a row's text, with no line ending, at the start of `out`, and returns its size.
pub inline fn write(offset: Size, row: Row, edit out: [u8]) -> Size {
  require out.size >= max_text_size
  claim result <= max_text_size and out[..result] == row_text(offset, row)

  width = offset_width(offset)

  // The next store covers the lanes that aren't needed.
  store(offset_digits(offset, width), edit out, 0)
  edit text = out[width..]
  digits = digits_of(row)
  store_window(spread(digits, left), edit text, left)
  store_window(spread(digits, right), edit text, right)

  prove text[..layout.size] == digit_columns(row)
  store(characters(row), edit text, characters_start)
  text[columns_size] = '|'
  width + columns_size + 1
}

// The rows of one page of 4,096 bytes have the same offset but for two digits, which are the third
// and second from last. `mask` has the lanes of all the others.
pub const page_size = 4096
pub type PageOffset { digits: [u8; 16], mask: [u8; 16] }

pub spec fn PageOffset.fits(self, offset: Int, width: Width) -> Bool {
  opaque

  every k in 0..width {
    k == width - 3
      or k == width - 2
      or (@mask[k] == 255 and @digits[k] == hex_text(offset, width)[k])
  }
}

// Whether `offset` is a whole number of rows from `first`, and in its page.
pub spec fn shares_page(first: Int, offset: Int) -> Bool {
  first >= 0
    and offset >= 0
    and offset / page_size == first / page_size
    and offset % row_size == first % row_size
}

pub proof fn page_fits_its_rows(page: PageOffset, first: Int, offset: Int, width: Width) {
  require page.fits(first, width), shares_page(first, offset)
  claim page.fits(offset, width)

  unfold page.fits(first, width)
  unfold page.fits(offset, width)
  prove every digit in 3..15 { offset >> (4 * digit) == first >> (4 * digit) }
}

pub inline fn PageOffset.new(offset: Int, width: Width) -> PageOffset {
  claim if offset >= 0 { result.fits(offset, width) }

  PageOffset { digits: offset_digits(offset, width), mask: page_masks[width] }
}

const page_masks = List.filled_by(16, width => {
  var mask = [u8(0); 16]
  for k in 0..width {
    if k != width - 3 and k != width - 2 { mask[k] = 255 }
  }

  mask
})

const digit_pairs =
  List.filled_by(256, n => u16(hex_digits[n / 16]) | (u16(hex_digits[n % 16]) << 8))

pub spec fn has_page_digits(line: [u8], offset: Int, width: Width) -> Bool {
  line.size >= width
    and line[width - 3] == hex_digit(offset >> 8)
    and line[width - 2] == hex_digit(offset >> 4)
}

// Whether `line` has the two digits that place this offset within its page.
pub inline fn has_place_in_page(line: [u8], offset: Int, width: Width) -> Bool {
  require line.size >= 16
  claim if result and offset >= 0 { has_page_digits(line, offset, width) }

  line.load_le16(width - 3) == digit_pairs[(offset >> 4) & 255]
}

// Whether `line` is what `write` gives this row, apart from those two digits and the last bar.
pub inline fn shows(line: [u8], page: PageOffset, width: Width, row: Row) -> Bool {
  require line.size >= max_text_size
  claim if result { model.has_digits(line[width..], row) }
  claim if result {
    every k in 0..row_size { line[width + characters_start + k] == shown(row[k]) }
  }

  claim every offset: Int {
    if result and page.fits(offset, width) and has_page_digits(line, offset, width) {
      line[..width] == hex_text(offset, width)
    }
  }

  text = line[width..]
  (left_text, right_text) = (load_window(text, left), load_window(text, right))
  digits = digits_of(row)
  (left_drawn, right_drawn) = (spread(digits, left), spread(digits, right))
  var wide = [u8(0); 32], narrow = characters(row)
  for k in 0..32 {
    invariant every j in 0..k {
      if wide[j] == 0 {
        left_drawn[j] == left_text[j] and right_drawn[j] == right_text[j]
      }
    }

    wide[k] = (left_drawn[k] ^ left_text[k]) | (right_drawn[k] ^ right_text[k])
  }

  for k in 0..16 {
    invariant every j in k..16 { narrow[j] == shown(row[j]) }
    invariant every j in 0..k {
      if narrow[j] == 0 {
        text[characters_start + j] == shown(row[j])
          and (page.mask[j] != 255 or line[j] == page.digits[j])
          and wide[j] == 0
          and wide[16 + j] == 0
      }
    }

    narrow[k] = (narrow[k] ^ text[characters_start + k])
      | ((line[k] ^ page.digits[k]) & page.mask[k])
      | wide[k]
      | wide[16 + k]
  }

  is_shown = masks.bitmask_x16(k => narrow[k] == 0) == 0xffff
  prove if is_shown {
    every k in 0..16 { narrow[k] == 0 }
  }

  prove if is_shown {
    every k in 0..32 { narrow[k % 16] == 0 and wide[k] == 0 }
  }

  prove every k in 0..32 {
    left_drawn[k] == digit_columns(row)[left.column(k)]
      and right_drawn[k] == digit_columns(row)[right.column(k)]
  } by {
    windows_draw(row, digits, k)
  }

  prove if is_shown {
    every k in 0..32 {
      left_text[k] == digit_columns(row)[left.column(k)]
        and right_text[k] == digit_columns(row)[right.column(k)]
    }
  }

  prove if is_shown {
    every k in 0..layout.size { text[k] == digit_columns(row)[k] }
  }

  is_shown
}

// Has a lane that isn't 0 unless `line` starts with this offset, which has `width` digits.
pub inline fn offset_faults(line: [u8], offset: Int, width: Width) -> [u8; 16] {
  require line.size >= 16
  claim if offset >= 0 and (every k in 0..16 { result[k] == 0 }) {
    line[..width] == hex_text(offset, width)
  }

  var lanes = offset_digits(offset, width)
  for k in 0..16 {
    lanes[k] = (lanes[k] ^ line[k]) & (if i8(k) < i8(width) { u8(255) } else { 0 })
  }

  lanes
}

// Returns the bytes that the digits in `text` stand for, and lanes that are all 0 only if it has
// the layout and they're hexadecimal.
pub inline fn read_digits(text: [u8]) -> (Row, [u8; 32]) {
  require text.size >= layout.size
  claim if (every k in 0..32 { result.1[k] == 0 }) { model.has_digits(text, result.0) }

  (left_text, right_text) = (load_window(text, left), load_window(text, right))
  var values = [u8(0); 32], faults = [u8(0); 32]
  for k in 0..32 {
    values[k] = if left.lane[k] != no_lane {
      left_text[Int(left.lane[k] & 31)]
    } else {
      right_text[Int(right.lane[k] & 31)]
    }
  }

  for k in 0..32 { values[k] = digit_value(values[k]) }
  for k in 0..32 {
    faults[k] = (values[k] & 0xf0)
      | spacing_fault(left_text[k], left.spacing[k])
      | spacing_fault(right_text[k], right.spacing[k])
  }

  var pairs = [u16(0); row_size], row = [u8(0); row_size]
  for k in 0..row_size { pairs[k] = u16(values[2 * k]) * 16 + u16(values[2 * k + 1]) }
  for k in 0..row_size { row[k] = u8.wrap(pairs[k]) }  // Only a fault can be over 255.
  spec is_clean = every k in 0..32 { faults[k] == 0 }
  prove every k in 0..row_size {
    values[2 * k] == digit_value(text[model.pair_column(k)])
      and values[2 * k + 1] == digit_value(text[model.pair_column(k) + 1])
  }

  prove if is_clean {
    every k in 0..32 { values[k] < 16 }
  }

  prove if is_clean {
    every k in 0..row_size { row[k] == 16 * Int(values[2 * k]) + values[2 * k + 1] }
  }

  prove if is_clean {
    every k in 0..32 { has_spacing(text, left, k) and has_spacing(text, right, k) }
  }

  proof if is_clean { windows_read(text, row) }
  (row, faults)
}

spec fn has_spacing(text: [u8], window: Window, lane: Int) -> Bool {
  require 0 <= lane < 32

  window.spacing[lane] == 0 or text.get(window.column(lane)) == window.spacing[lane]
}

// Between them, the windows check every column.
proof fn windows_read(text: [u8], row: Row) {
  require text.size >= layout.size
  require every k in 0..32 { has_spacing(text, left, k) and has_spacing(text, right, k) }
  require every k in 0..row_size {
    model.is_typed_as(text[model.pair_column(k)], hex_digit(row[k] / 16))
      and model.is_typed_as(text[model.pair_column(k) + 1], hex_digit(row[k]))
  }

  claim model.has_digits(text, row)
}

inline fn spacing_fault(found: u8, spacing: u8) -> u8 {
  (if spacing == 0 { 0 } else { found }) ^ spacing
}

// Returns more than 15 for anything but a hexadecimal digit.
inline fn digit_value(digit: u8) -> u8 {
  claim if result < 16 { model.is_typed_as(digit, hex_digit(result)) }

  (number, letter) = (digit -% '0', (digit | 0x20) -% 'a')
  if number <= 9 { number } else { min(letter, 6) + 10 }
}

// Like `write`, for the last row of a file whose size isn't a multiple of 16.
pub fn write_short(offset: Size, bytes: [u8], edit out: [u8]) -> Size {
  require bytes.size < row_size, out.size >= max_text_size
  claim result <= max_text_size and out[..result] == row_text(offset, bytes)

  var row = [u8(0); row_size]
  row[..bytes.size].copy_from(bytes)
  _ = write(offset, row, edit out)

  // Blank out the digits of the padding, and move the last bar up to the last character.
  width = offset_width(offset)
  padding_start = 2 + 3 * bytes.size + bytes.size / 8
  out[width + padding_start..width + layout.size - 1].fill(' ')
  out[width + layout.size + bytes.size] = '|'
  width + layout.size + bytes.size + 1
}
