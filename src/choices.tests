test "a range has three forms, and its numbers two" {
  expect parse_range(each("16..42", "0x10..0x2A", "0x00000010+26", "16+0x1a")) == :range(16, 26)
  expect parse_range(each("0..", "0x0..", "0..0x100000000000000")) == :range(0, 1 << 56)
  expect parse_range("72057594037927936+72057594037927936") == :range(1 << 56, 1 << 56)
}

test "each mistake in a range is named" {
  for text in ["", "5", "5-9", "5.9"] { expect parse_range(text) fails :bad_range }
  for text in ["..", "..5", "+5", "5+", "5++1", "5..+9", "1...5", "1..2..3", "-1..5", "1 ..5"] {
    expect parse_range(text) fails :bad_number
  }

  for number in ["0x", "0X10", "1f", "0xg", "1_0", "0x-1"] {
    expect parse_range("{number}..") fails :bad_number
  }

  for text in ["00000040+16", "00..5", "0..010", "0+01"] {
    expect parse_range(text) fails :leading_zero
  }

  for text in ["5..5", "5+0", "0..0"] { expect parse_range(text) fails :empty_range }
  for text in ["5..4", "0x10..15"] { expect parse_range(text) fails :backward_range }
}

test "a number that's too large for any file is refused, wherever it is" {
  large = each("72057594037927937", "0x100000000000001", "9".repeat(30), "0x{"f".repeat(16)}")
  expect parse_range(each("{large}..", "0..{large}", "0+{large}")) fails :too_large
}

test "a pattern's digits come in pairs, in either case" {
  expect parse_hex(each("790a4B", "79 0A 4b", "790A  4b", " 79 0a4b ")) == :pattern("y\nK".bytes)
  for text in ["7", "7 9", "790", "79 0 a", "7g", "0x79", "79,0a", "79\t0a", "+7"] {
    expect parse_hex(text) fails :bad_digits
  }
}

test "a pattern has from 1 to 256 bytes" {
  for size in [1, 256] {
    expect parse_hex("61 ".repeat(size)) == pattern_of("a".repeat(size).into_bytes())
  }

  for size in [0, 257] {
    expect parse_hex("61 ".repeat(size)) fails :bad_size
    expect pattern_of("a".repeat(size).into_bytes()) fails :bad_size
  }
}
