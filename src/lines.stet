// Reads one line of an edited listing. Blanks between its parts and the case of its digits are
// free, and it may end with a comment.
must not panic

import ./checksums
import ./model/reading { Entry, Reading }
import ./rows { Row, row_size }

pub type RowSize = Int where 1 <= it <= row_size
pub type Count = Size where it >= 1

// A row as it's written in the listing. Only the first `size` items of each column are used.
pub data ParsedRow { offset: Size, size: RowSize, digits: Row, characters: Row, count: Count }

pub type Line =
  | blank
  | row(ParsedRow)
  | keep(start: Size, end: Size)
  | end(offset: Size, fingerprint: checksums.Fingerprint)

pub spec fn ParsedRow.entry(self) -> Entry {
  Entry {
    offset: @offset,
    digits: @digits[..@size],
    characters: @characters[..@size],
    count: @count,
  }
}

pub spec fn Line.reading(self) -> Reading {
  match self {
    :blank => :blank
    :row(parsed) => :row(parsed.entry())
    :keep(start, end) => :keep(start, end)
    :end(offset, fingerprint) => :end(offset, fingerprint.reading())
  }
}

pub table Mistake | message: Str {
  bad_offset      | "expected an offset in hexadecimal"
  no_bars         | "expected characters between two bars"
  bad_digits      | "expected two hexadecimal digits for each byte"
  bad_size        | "a row needs from 1 to 16 bytes"
  bad_character   | "only printable ASCII can be typed as a character, so use the digits"
  uneven_columns  | "the digits and the characters have different numbers of bytes"
  bad_count       | "expected nothing after the last bar, or a count such as * 2"
  bad_keep        | "expected the keep line to go on with until and an offset, and nothing else"
  empty_keep      | "a keep line's second offset has to be above its first"
  endless_keep    | "the keep line goes past the end of any file"
  bad_end         | "expected the end line to go on with the original's size and checksum, as they were listed"
}

const blanks = ascii_set(" \t")

pub fn parse(line: [u8]) -> Line {
  claim reading.reading_of(line) == if succeeds { some(result.reading()) } else { none }

  text = line[..comment_start(line)].trim()
  if text.is_empty() { return :blank }
  (first_word, after) = text.cut_in(blanks)
  number = first_word.parse_digits(16) else fail Mistake.bad_offset
  offset = Size.of(number) else fail Mistake.bad_offset
  rest = after else fail Mistake.no_bars
  if rest.trim().starts_with("end") { return :end(offset, parse_fingerprint(rest.trim())) }
  if rest.trim().starts_with("keep") { return :keep(offset, parse_keep(offset, rest)) }
  :row(parse_row(offset, rest))
}

// Returns the line's size if it has no comment. A row's characters and its comment may both hold
// bars and `#`, so only the number of its digits can tell where the characters end.
fn comment_start(line: [u8]) -> Size {
  claim result == reading.comment_start(line)

  hash = line.find('#') else return line.size
  bar = line[..hash].find('|') else return hash
  pairs = line[..bar].words().count() - 1  // The first word is the offset.

  // If no bar follows that many characters, the row will be refused. The next bar then does for
  // its last, so that the report is about its columns, and not about its comment.
  size = if line.get(bar + 1 + pairs) == '|' { pairs } else { line[bar + 1..].find_or_end('|') }
  last_bar = bar + 1 + size
  last_bar + line[last_bar..].find_or_end('#')
}

// Returns the second offset.
fn parse_keep(start: Size, text: [u8]) -> Size {
  claim reading.keep_end_in(start, text) == if succeeds { some(Int(result)) } else { none }

  [first, second, digits] = text.words().list() else fail Mistake.bad_keep
  if first != "keep" or second != "until" { fail Mistake.bad_keep }
  if digits.any(digit => digit.to_digit(16) is none) { fail Mistake.bad_keep }
  number = digits.parse_digits(16) else fail Mistake.endless_keep
  end = Size.of(number) else fail Mistake.endless_keep
  if end <= start { fail Mistake.empty_keep }
  end
}

fn parse_fingerprint(text: [u8]) -> checksums.Fingerprint {
  claim reading.fingerprint_in(text) == if succeeds { some(result.reading()) } else { none }

  if text.strip_prefix("end, original size ") is some(rest) {
    (size_digits, some(after)) = rest.cut(',') else fail Mistake.bad_end
    number = size_digits.parse_digits(10) else fail Mistake.bad_end
    size = Size.of(number) else fail Mistake.bad_end
    return :sized(size, parse_crc(after.strip_prefix(" checksum ") else fail Mistake.bad_end))
  }

  if text.strip_prefix("end, original checksum ") is some(digits) { return :own(parse_crc(digits)) }
  :crc32(parse_crc(text.strip_prefix("end, original crc32 ") else fail Mistake.bad_end))
}

fn parse_crc(digits: [u8]) -> u32 {
  claim reading.crc_in(digits) == if succeeds { some(Int(result)) } else { none }

  if digits.size != 8 { fail Mistake.bad_end }
  number = digits.parse_digits(16) else fail Mistake.bad_end
  u32.of(number) else fail Mistake.bad_end
}

fn parse_row(offset: Size, text: [u8]) -> ParsedRow {
  claim reading.entry_in(offset, text) == if succeeds { some(result.entry()) } else { none }

  // The characters may include bars, so they lie between the first bar and the last.
  (digit_column, some(rest)) = text.cut('|') else fail Mistake.no_bars
  (character_column, some(suffix)) = rest.cut_last('|') else fail Mistake.no_bars
  (digits, size) = parse_digit_column(digit_column)
  characters = parse_character_column(character_column, size)
  ParsedRow { offset, size, digits, characters, count: parse_count(suffix) }
}

fn parse_digit_column(column: [u8]) -> (Row, RowSize) {
  claim if succeeds { reading.digits_in(column) == result.0[..result.1] }
  claim if fails { reading.digits_in(column) is none }

  var digits = [u8(0); row_size], size: Size = 0
  spec words = column.word_list()
  for word in column.words() {
    invariant size <= row_size and size <= words.size and _rest.remaining() == words[size..]
    invariant every k in 0..size {
      reading.is_pair(words[k]) and digits[k] == reading.byte_in(words[k])
    }

    if size >= row_size { fail Mistake.bad_size }
    [first, second] = word else fail Mistake.bad_digits
    high = first.to_digit(16) else fail Mistake.bad_digits
    low = second.to_digit(16) else fail Mistake.bad_digits
    digits[size] = u8(16 * high + low)
    size += 1
  }

  (digits, RowSize.of(size) else fail Mistake.bad_size)
}

fn parse_character_column(column: [u8], size: RowSize) -> Row {
  if column.any(character => character < ' ' or character > '~') { fail Mistake.bad_character }
  if column.size != size { fail Mistake.uneven_columns }
  var characters = [u8(0); row_size]
  characters[..size].copy_from(column)
  characters
}

fn parse_count(suffix: [u8]) -> Count {
  claim reading.count_in(suffix) == if succeeds { some(Int(result)) } else { none }

  if suffix.is_empty() { return 1 }
  digits = suffix.trim().strip_prefix("*") else fail Mistake.bad_count
  number = digits.trim().parse_digits(10) else fail Mistake.bad_count
  Count.of(number) else fail Mistake.bad_count
}
