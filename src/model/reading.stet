// How one line of a listing reads. Like all of this folder, it's only for claims, and calls none of
// the program.
import ./checking { Fingerprint, crc32_polynomial, own_polynomial }

// A row's line: the bytes that its digits spell, its characters, and how many times it appears.
pub spec data Entry { offset: Int, digits: List<u8>, characters: List<u8>, count: Int }

pub spec type Reading =
  | blank
  | row(Entry)
  | keep(start: Int, end: Int)
  | end(size: Int, fingerprint: Fingerprint)

pub const max_file_size = 1 << 56

pub const blanks = ascii_set(" \t")

pub spec fn is_printable(byte: u8) -> Bool { ' ' <= byte <= '~' }

// Returns none for a line that has a mistake.
pub spec fn reading_of(line: [u8]) -> Reading? {
  opaque

  claim if result is some(:row(entry)) { entry.is_well_formed() }
  claim if result is some(:keep(start, end)) { 0 <= start < end }

  bare_reading_of(line[..comment_start(line)].trim())
}

// A comment starts at the first `#` that isn't among a row's characters, or else the line has none.
pub spec fn comment_start(line: [u8]) -> Int {
  opaque

  claim 0 <= result <= line.size

  hash = line.find_or_end('#')
  bar = line[..hash].find('|') else return hash
  end = characters_end(line, bar)
  end + line[end..].find_or_end('#')
}

// A row has a character for each word between its offset and its first bar, and then another bar.
// One that doesn't is a mistake, wherever its comment starts.
pub spec fn characters_end(line: [u8], bar: Int) -> Int {
  require 0 <= bar < line.size
  claim bar <= result <= line.size

  end = bar + line[..bar].word_list().size
  if line.get(end) == '|' { end } else { bar + 1 + line[bar + 1..].find_or_end('|') }
}

// How a line reads without its comment, and without the white space around it.
pub spec fn bare_reading_of(text: [u8]) -> Reading? {
  if text.is_empty() { return :blank }
  gap = try text.find_in(blanks)
  offset = try size_in(text[..gap], 16)
  rest = text[gap + 1..]
  if rest.trim().starts_with("end") { return :end(offset, try fingerprint_in(rest.trim())) }
  if rest.trim().starts_with("keep") { return :keep(offset, try keep_end_in(offset, rest)) }
  :row(try entry_in(offset, rest))
}

pub spec fn Entry.is_well_formed(self) -> Bool {
  0 <= @offset
    and 1 <= @digits.size <= 16
    and @characters.size == @digits.size
    and 1 <= @count
    and every character in @characters { is_printable(character) }
}

// Where the bytes that a row stands for end.
pub spec fn Entry.end(self) -> Int { @offset + @digits.size * @count }

pub spec fn size_in(text: [u8], radix: Int) -> Int? {
  require 2 <= radix <= 36

  number = try text.parse_digits(radix)
  if number <= max_file_size { number } else { none }
}

// A keep line's second offset, which has to be above its first.
pub spec fn keep_end_in(start: Int, text: [u8]) -> Int? {
  opaque

  claim if result is some(end) { start < end }

  words = text.word_list()
  if words.size != 3 or words[0] != "keep" or words[1] != "until" { return none }
  end = try size_in(words[2], 16)
  if end > start { end } else { none }
}

pub spec fn fingerprint_in(text: [u8]) -> Fingerprint? {
  if text.strip_prefix("end, original size ") is some(rest) {
    comma = try rest.find(',')
    return Fingerprint {
      polynomial: own_polynomial,
      checksum: try crc_in(try rest[comma + 1..].strip_prefix(" checksum ")),
      size: try size_in(rest[..comma], 10),
    }
  }

  if text.strip_prefix("end, original checksum ") is some(digits) {
    return Fingerprint { polynomial: own_polynomial, checksum: try crc_in(digits), size: none }
  }

  Fingerprint {
    polynomial: crc32_polynomial,
    checksum: try crc_in(try text.strip_prefix("end, original crc32 ")),
    size: none,
  }
}

pub spec fn crc_in(digits: [u8]) -> Int? {
  number = try digits.parse_digits(16)
  if digits.size == 8 and number < 1 << 32 { number } else { none }
}

// The digits are before the first bar, and the characters are between that and the last.
pub spec fn entry_in(offset: Int, text: [u8]) -> Entry? {
  opaque

  claim if result is some(entry) and offset >= 0 { entry.is_well_formed() }

  bar = try text.find('|')
  rest = text[bar + 1..]
  last_bar = try rest.find_last('|')
  digits = try digits_in(text[..bar])
  characters = rest[..last_bar]
  if characters.size != digits.size or not every c in characters { is_printable(c) } { return none }
  Entry { offset, digits, characters, count: try count_in(rest[last_bar + 1..]) }
}

pub spec fn digits_in(column: [u8]) -> List<u8>? {
  opaque

  claim if result is some(digits) { 1 <= digits.size <= 16 }

  words = column.word_list()
  if not 1 <= words.size <= 16 or not every word in words { is_pair(word) } { return none }
  words.map(word => byte_in(word))
}

pub spec fn is_pair(word: [u8]) -> Bool {
  word.size == 2 and digit_of(word[0]) < 16 and digit_of(word[1]) < 16
}

pub spec fn byte_in(word: [u8]) -> u8 {
  if is_pair(word) { u8(16 * digit_of(word[0]) + digit_of(word[1])) } else { 0 }
}

pub spec fn count_in(suffix: [u8]) -> Int? {
  claim if result is some(count) { count >= 1 }

  if suffix.is_empty() { return 1 }
  count = try size_in((try suffix.trim().strip_prefix("*")).trim(), 10)
  if count >= 1 { count } else { none }
}
