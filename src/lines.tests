import ./plain { plain_character, plain_columns }

fn padded(bytes: [u8]) -> Row {
  var row = [u8(0); row_size]
  row[..bytes.size].copy_from(bytes)
  row
}

fn row_line(offset: Size, digits: [u8], characters: [u8], count: Count) -> Line {
  :row(ParsedRow {
    offset,
    size: digits.size,
    digits: padded(digits),
    characters: padded(characters),
    count,
  })
}

test "a row reads back as it was written" (
  offset: Size,
  digits: Row,
  others: Row,
  size: RowSize,
  count: Count,
) {
  characters = others[..size].map(plain_character)
  text = plain_columns(offset, digits[..size], characters)
  expect parse(text) == row_line(offset, digits[..size], characters, 1)
  expect parse("{text} * {count}") == row_line(offset, digits[..size], characters, count)
}

test "blanks and the case of digits are free, except among the characters" {
  expect parse(" 1F\t4A  6b| k|*2 \r") == row_line(31, "Jk", " k", 2)
  expect parse(" \t") == :blank
  expect parse("00000047  end, original size 32, checksum 0000BEef ")
    == :end(0x47, :sized(32, 0xbeef))
  expect parse("00000047  end, original checksum 0000BEef ") == :end(0x47, :own(0xbeef))
  expect parse("00000047  end, original crc32 0000BEef ") == :end(0x47, :crc32(0xbeef))
}

test "characters can look like the rest of a line" {
  expect parse("0 7c 2a 32 ||*2|") == row_line(0, "|*2", "|*2", 1)
  expect parse("0 65 6e 64 |end|") == row_line(0, "end", "end", 1)
}

test "a keep line's blanks and the case of its digits are as free as a row's" {
  expect parse("00000040  keep until 00000060") == :keep(0x40, 0x60)
  expect parse(" 1F\tkeep \t until  aB \r") == :keep(0x1f, 0xab)
  expect parse("0 keep until 100000000000000") == :keep(0, 1 << 56)
}

test "each mistake in a keep line is named" {
  expect parse(
    "0 keep{each("", " until", " 10", " to 10", "until 10", "s until 10", " UNTIL 10")}"
  ) fails :bad_keep
  expect parse(
    "0 keep until {each("0x10", "+10", "1g", "1 0", "10 * 2", "10 |a|")}"
  ) fails :bad_keep
  expect parse("10 keep until {each("10", "f", "0")}") fails :empty_keep
  expect parse("0 keep until {each("100000000000001", "f".repeat(20))}") fails :endless_keep
}

test "an end line's size is a decimal, and its checksum has to follow" {
  expect parse("0 end, original size {1 << 56}, checksum 0000beef")
    == :end(0, :sized(1 << 56, 0xbeef))
  size = each("", "-1", "+1", "1f", "0x10", "1,000", "{(1 << 56) + 1}", "9".repeat(30))
  expect parse("0 end, original size {size}, checksum 0000beef") fails :bad_end
  rest = each("", ",", " checksum 0000beef", ", checksum beef", ", crc32 0000beef")
  expect parse("0 end, original size 1{rest}") fails :bad_end
}

test "each mistake in an offset, a row or an end line is named" {
  expect parse(
    each("x 61 |a|", "-0 61 |a|", "0: 61 |a|", "*", "100000000000001 end")
  ) fails :bad_offset
  expect parse(each("0", "0 61", "0 61 |a")) fails :no_bars
  expect parse(
    each("0 end", "0 end, original checksum 1234567", "0 end, original crc32 1234567")
  ) fails :bad_end
  expect parse("0 6 |a|") fails :bad_digits
  expect parse("0 6g |a|") fails :bad_digits
  expect parse("0 6162 |ab|") fails :bad_digits
  expect parse("0 ||") fails :bad_size
  expect parse("0 {"61 ".repeat(17)}|{"a".repeat(17)}|") fails :bad_size
  expect parse("0 c3 a9 |é|") fails :bad_character
  expect parse("0 09 |\t|") fails :bad_character
  expect parse("0 61 |ab|") fails :uneven_columns
  expect parse("0 61 62 |a|") fails :uneven_columns
  expect parse(
    "0 61 |a|{each(" 2", " *", " * 0", " * -1", " * 1f", " * 99999999999999999999")}"
  ) fails :bad_count
}

test "a comment may have a line to itself, or follow any line" {
  comment = each("", " note", "#", "5", " * 3", "|", "a| * 2", " é\t→\r!", " 0 62 |b| * 2")
  after = each("", " ", " \t") + "#{comment}" + each("", "\n", "\r\n")
  expect parse(after) == :blank
  expect parse("0 61 |a|{after}") == row_line(0, "a", "a", 1)
  expect parse("0 61 |a| * 2{after}") == row_line(0, "a", "a", 2)
  expect parse("0 keep until 10{after}") == :keep(0, 16)
  expect parse("10 end, original size 9, checksum 0000beef{after}") == :end(16, :sized(9, 0xbeef))
  expect parse("10 end, original checksum 0000beef{after}") == :end(16, :own(0xbeef))
  expect parse("10 end, original crc32 0000beef{after}") == :end(16, :crc32(0xbeef))
}

// What could be taken for another part of a line.
table Mark | text: Str {
  bar      | "|"
  hash     | "#"
  blank    | " "
  star     | "*"
  digit    | "2"
}

type Marks = List<Mark> where 1 <= it.size <= row_size

test "characters and comments are told apart, however alike they look" (
  marks: Marks,
  comment: List<Mark>,
  count: Count,
) {
  characters = marks.map(mark => mark.text).join("")
  row = plain_columns(0, characters, characters)
  after = each("", " ") + "#" + comment.map(mark => mark.text).join("")
  expect parse(row) == row_line(0, characters, characters, 1)
  expect parse(row + after) == row_line(0, characters, characters, 1)
  expect parse("{row} * {count}{after}") == row_line(0, characters, characters, count)
}

test "a comment doesn't supply what a line lacks, or change its report" {
  after = each("", " ") + "#" + each("", "1", " 10", " 61 |a|", " é | x", "|a| * 2")
  expect parse("0{after}") fails :no_bars
  expect parse("0 61{after}") fails :no_bars
  expect parse("0 61 |a| *{after}") fails :bad_count
  expect parse("0 61 |a#b|{after}") fails :uneven_columns
  expect parse("0 {"61 ".repeat(16)}|aa#|{after}") fails :uneven_columns
  expect parse("0 keep until{after}") fails :bad_keep
  expect parse("0 end, original checksum 1234567{after}") fails :bad_end
}

// It could be a row that's three characters short, with a comment. NOTES.md says why it isn't.
test "characters that look like a last bar and a comment are still characters" {
  expect parse("0 61 62 63 64 |a| #|") == row_line(0, "abcd", "a| #", 1)
}
