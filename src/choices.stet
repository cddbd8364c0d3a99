// Reads the options that say which bytes a dump is to list.
must not panic

import codec

pub const max_pattern_size = 256
pub type Pattern = List<u8> where 1 <= it.size <= max_pattern_size

// A range may run past the file's end.
pub type Choice = range(start: Size, size: Size) | pattern(Pattern)

pub table Mistake | message: Str {
  bad_range       | "expected START..END, START+LENGTH or START.."
  bad_number      | "expected a number in decimal, or in hexadecimal after 0x"
  leading_zero    | "a decimal can't start with 0, so put 0x before an offset from a listing"
  too_large       | "the number is too large for any file"
  empty_range     | "the range is empty"
  backward_range  | "the range ends before it starts"
  bad_digits      | "expected pairs of hexadecimal digits, with any spaces between the pairs"
  bad_size        | "a pattern needs from 1 to 256 bytes"
}

pub fn from_offset(start: Size) -> Choice { :range(start, Size.largest()) }

pub fn parse_range(text: [u8]) -> Choice {
  if text.cut('+') is (first, some(length)) {
    return range_of(parse_number(first), parse_number(length))
  }

  (first, some(last)) = text.cut_bytes("..") else fail Mistake.bad_range
  start = parse_number(first)
  if last.is_empty() { return from_offset(start) }
  range_of(start, Size.of(parse_number(last) - start) else fail Mistake.backward_range)
}

fn range_of(start: Size, size: Size) -> Choice {
  if size == 0 { fail Mistake.empty_range }
  :range(start, size)
}

fn parse_number(text: [u8]) -> Size {
  (digits, radix) = if text.strip_prefix("0x") is some(rest) { (rest, 16) } else { (text, 10) }
  if digits.is_empty() or digits.any(digit => digit.to_digit(radix) is none) {
    fail Mistake.bad_number
  }

  if radix == 10 and digits is ['0', _, ..] { fail Mistake.leading_zero }
  Size.of(digits.parse_digits(radix) else fail Mistake.too_large) else fail Mistake.too_large
}

pub fn pattern_of(take bytes: List<u8>) -> Choice {
  :pattern(Pattern.of(bytes) else fail Mistake.bad_size)
}

pub fn parse_hex(text: [u8]) -> Choice {
  var bytes = List<u8>()
  for pairs in text.split(' ') {
    bytes.append(codec.from_hex(pairs) else fail Mistake.bad_digits)
  }

  pattern_of(bytes)
}
