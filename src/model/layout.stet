// The layout that a dump gives a row, and the proof that such a line reads back.
import ./reading { Entry, is_printable, max_file_size, reading_of }

// The character that stands for a byte.
pub spec fn shown(byte: u8) -> u8 {
  if is_printable(byte) { byte } else { '.' }
}

// The digit for the lowest four bits.
pub spec fn hex_digit(number: Int) -> u8 {
  value = number.floor_mod(16)
  u8(if value < 10 { '0' + value } else { 'a' + value - 10 })
}

pub spec fn hex_text(number: Int, width: Int) -> List<u8> {
  opaque

  require 0 <= width
  claim result.size == width
  claim every k in 0..width { result[k] == hex_digit(number >> (4 * (width - 1 - k))) }

  range_list(0, width).map(k => hex_digit(number >> (4 * (width - 1 - k))))
}

// How far it is from the end of the offset to the first bar.
pub const bar_column = 52

// Two blanks, and then a pair of digits and a blank for each byte, with one more blank after eight.
pub spec fn pair_column(index: Int) -> Int { 2 + 3 * index + index / 8 }

// What's in one column between the offset and the first bar.
pub spec fn digit_column_at(bytes: [u8], column: Int) -> u8 {
  index = (if column < pair_column(8) { column - 2 } else { column - 3 }) / 3
  if not 0 <= index < bytes.size { return ' ' }
  if column == pair_column(index) { return hex_digit(bytes[index] / 16) }
  if column == pair_column(index) + 1 { hex_digit(bytes[index]) } else { ' ' }
}

// An offset has 8 digits, or as many more as it needs.
pub spec fn width_of(offset: Int) -> Int {
  claim result >= 8 and offset < 1 << (4 * result)
  claim result == 8 or offset >= 1 << (4 * (result - 1))

  if offset < 1 << 32 { 8 } else { width_of(offset / 16) + 1 }
}

// The digits of up to 16 bytes, with their spacing and the first bar.
pub spec fn digit_columns(bytes: [u8]) -> List<u8> {
  opaque

  claim result.size == bar_column + 1 and result[bar_column] == '|'
  claim every column in 0..bar_column { result[column] == digit_column_at(bytes, column) }

  range_list(0, bar_column).map(column => digit_column_at(bytes, column)) + ['|']
}

// A row's line up to its last bar, as `hexdump -C` prints it.
pub spec fn row_text(offset: Int, bytes: [u8]) -> List<u8> {
  hex_text(offset, width_of(offset)) + digit_columns(bytes) + bytes.map(byte => shown(byte)) + ['|']
}

// A digit may be typed as a capital.
pub spec fn is_typed_as(typed: u8, drawn: u8) -> Bool {
  typed == drawn or ('A' <= typed <= 'F' and typed + 32 == drawn)
}

pub spec fn has_offset(line: [u8], width: Int, offset: Int) -> Bool {
  1 <= width <= line.size
    and 0 <= offset < 1 << (4 * width)
    and line[..width] == hex_text(offset, width)
}

// Whether `text` starts with the digits of these bytes, and the first bar.
pub spec fn has_digits(text: [u8], bytes: [u8]) -> Bool {
  opaque

  text.size > bar_column
    and (every column in 0..bar_column {
      is_typed_as(text[column], digit_column_at(bytes, column))
    })
    and text[bar_column] == '|'
}

// Whether `text` is the last bar, any count, and LF or CR LF.
pub spec fn is_ending(text: [u8], count: Int) -> Bool {
  opaque

  claim if result { text.size >= 2 and 1 <= count }

  if not text.starts_with("|") or not text.ends_with("\n") { return false }
  suffix = text[1..text.size - if text.ends_with("\r\n") { 2 } else { 1 }]
  if suffix.is_empty() { return count == 1 }
  suffix.starts_with(" * ")
    and suffix[3..].parse_digits(10) == count
    and 1 <= count <= max_file_size
}

// Whether `line` is this entry in a dump's layout, with an offset of `width` digits.
pub spec fn is_laid_out(line: [u8], width: Int, entry: Entry) -> Bool {
  start = width + bar_column + 1
  end = start + entry.characters.size
  entry.is_well_formed()
    and end <= line.size
    and has_offset(line, width, entry.offset)
    and has_digits(line[width..], entry.digits)
    and line[start..end] == entry.characters
    and is_ending(line[end..], entry.count)
}

// The parser reads such a line as that entry, and it's just one line.
pub proof fn laid_out_line_reads_back(line: [u8], width: Int, entry: Entry) {
  require is_laid_out(line, width, entry), entry.offset <= max_file_size
  claim reading_of(line) == :row(entry)
  claim line.find('\n') == line.size - 1 and line[0] < 128

  bar = width + bar_column
  last_bar = bar + 1 + entry.characters.size
  end = line.size - if line.ends_with("\r\n") { 2 } else { 1 }
  hex_text_reads_back(entry.offset, width)
  digits_read_back(line[width..], entry.digits)
  ending_reads_back(line[last_bar..], entry.count)
  prove line[last_bar..].ends_with("\r\n") == line.ends_with("\r\n")

  // Any `#` is among the characters, so the line has no comment.
  offset_is_one_word(line[..bar], width)
  prove line[..bar].word_list().size == 1 + entry.characters.size
  prove every k in 0..bar { line[k] != '#' and line[k] != '|' }
  prove reading.comment_start(line) == line.size

  text = line[..end]
  prove text.find_in(reading.blanks) == width
  rest = text[width + 1..]
  prove rest[bar_column..][entry.characters.size + 1..] == line[last_bar..][1..end - last_bar]
  prove reading.entry_in(entry.offset, rest) == entry
}

pub proof fn offset_is_one_word(text: [u8], width: Int) {
  require 0 < width < text.size, text[width].is_space()
  require every k in 0..width { digit_of(text[k]) < 16 }
  claim text.word_list().size == 1 + text[width + 1..].word_list().size
}

pub spec fn is_visible(byte: u8) -> Bool { byte > ' ' }

// Trimming leaves the part between the first and last bytes that can be seen.
pub proof fn trims_to(text: [u8], start: Int, end: Int) {
  require 0 <= start < end <= text.size, is_visible(text[start]), is_visible(text[end - 1])
  require every k in 0..start { text[k] == ' ' }
  require every k in end..text.size { text[k] is '\r' | '\n' }
  claim text.trim() == text[start..end]
}

pub proof fn hex_text_reads_back(number: Int, width: Int) {
  require 1 <= width, 0 <= number < 1 << (4 * width), number <= max_file_size
  claim hex_text(number, width).parse_digits(16) == number
  claim every digit in hex_text(number, width) { digit_of(digit) < 16 }

  text = hex_text(number, width)
  prove every k in 0..width + 1 {
    value_of_digits(text[..k], 16) == number >> (4 * (width - k))
  }
}

proof fn ending_reads_back(text: [u8], count: Int) {
  require is_ending(text, count)

  spec end = text.size - if text.ends_with("\r\n") { 2 } else { 1 }
  claim 1 <= end and text[0] == '|' and is_visible(text[end - 1]) and text[text.size - 1] == '\n'
  claim every k in 1..end { text[k] is not '|' | '#' | '\n' }
  claim reading.count_in(text[1..end]) == count
}

proof fn digits_read_back(text: [u8], bytes: [u8]) {
  require has_digits(text, bytes), 1 <= bytes.size <= 16
  claim text.size > bar_column and text[bar_column] == '|'
  claim text[0] == ' '
    and text[1] == ' '
    and text[4] == ' '
    and digit_of(text[2]) < 16
    and digit_of(text[3]) < 16
  claim every k in 0..bar_column { text[k] == ' ' or digit_of(text[k]) < 16 }
  claim reading.digits_in(text[1..bar_column]) == bytes

  words_read_back(text, bytes, 0)
}

// Where the blanks before a byte's digits start.
spec fn gap_column(index: Int) -> Int {
  if index == 0 { 1 } else { pair_column(index - 1) + 2 }
}

proof fn pair_reads_back(text: [u8], bytes: [u8], index: Int) {
  require has_digits(text, bytes), 0 <= index < bytes.size <= 16

  spec at = pair_column(index)
  claim at + 2 < bar_column < text.size and text[at + 2] == ' '
  claim every k in gap_column(index)..at { text[k] == ' ' }
  claim digit_of(text[at]) == bytes[index] / 16 and digit_of(text[at + 1]) == bytes[index] % 16
}

proof fn words_read_back(text: [u8], bytes: [u8], from: Int) {
  require has_digits(text, bytes), text.size > bar_column, 0 <= from <= bytes.size <= 16
  decreases bytes.size - from

  spec words = text[gap_column(from)..bar_column].word_list()
  claim words.size == bytes.size - from
  claim every k in 0..words.size {
    reading.is_pair(words[k]) and reading.byte_in(words[k]) == bytes[from + k]
  }

  if from == bytes.size {} else {
    pair_reads_back(text, bytes, from)
    words_read_back(text, bytes, from + 1)
  }
}
