import ./lines
import ./plain { Few, plain_character, plain_columns, plain_row, plain_unclear_dot }

// What the fast path stands in for: the parser and the checks, on a listing's first lines. It
// returns none if they wouldn't accept that many.
fn by_the_parser(
  listing: [u8],
  original: [u8],
  offset: Size,
  line_count: Size,
) -> (Merged, List<u8>)? {
  var bytes = List<u8>(), text_size = 0
  for line in listing.split('\n').list()[..line_count] {
    :row(parsed) = (lines.parse(line) catch _ { return none }) else return none
    if parsed.offset != offset + bytes.size { return none }
    row = columns.merge_row(original[bytes.size..], parsed) catch _ { return none }
    bytes.append(row[..parsed.size].repeat(parsed.count))
    text_size += line.size + 1
  }

  (Merged { line_count, text_size, size: bytes.size }, bytes)
}

// Returns how many lines the fast path takes, once it has checked that the parser agrees on them.
fn checked_lines(text: [u8], original: [u8], offset: Size) -> Size {
  listing = concat([text, " ".repeat(lookahead)])  // Or the listing's end would stop it.
  var out = List.filled(original.size, u8(0))
  merged = merge_rows(listing, original, offset, edit out)
  expect by_the_parser(listing, original, offset, merged.line_count)
    == (merged, copy out[..merged.size])
  merged.line_count
}

fn listing_of(original: [u8], offset: Size, ending: Str) -> List<u8> {
  [0, 16, 32]
    .map(at => plain_row(offset + at, original[at..at + 16]) + ending)
    .join("")
    .into_bytes()
}

test "unedited rows are merged, with either line ending" (original: [u8; 48]) {
  offset = each(0, 7, 0xffff_ffd0, 1 << 32, 1 << 55)
  expect checked_lines(listing_of(original, offset, each("\n", "\r\n")), original, offset) == 3
}

test "the fast path stops where offsets gain a digit, and goes on from there" {
  original = List.filled(48, u8('a'))
  listing = listing_of(original, 0xffff_fff0, "\n")
  expect checked_lines(listing, original, 0xffff_fff0) == 1
  expect checked_lines(listing[79..], original[16..], 1 << 32) == 2
  expect checked_lines(listing.replace("100000000", "00000000"), original, 0xffff_fff0) == 1
}

// `in_digits` and `in_characters` have a bit for each byte that's typed over in that column.
test "edits are merged, unless a dot is unclear" (
  row: Row,
  typed: Row,
  in_digits: u16,
  in_characters: u16,
  count: Few,
) {
  digits = List.filled_by(16, k => if (in_digits >> k) & 1 == 1 { typed[k] } else { row[k] })
  characters = List.filled_by(16, k => {
    plain_character(if (in_characters >> k) & 1 == 1 { typed[k] } else { row[k] })
  })

  line = plain_columns(32, digits, characters)
  text = if each(true, false) { line[..60].upper_ascii() + line[60..] } else { line }
  ending = each("\n", "\r\n", " * {count}\n", " * {count}\r\n")
  is_clear = plain_unclear_dot(row, digits, characters) is none
  expect checked_lines(text + ending, row.repeat(count), 32) == Int(is_clear)
}

test "whatever byte is typed anywhere in a line, the fast path agrees with the parser" {
  set_time_limit(120s)

  original = List.filled_by(48, at => u8(5 * at + 16))
  offset = each(0, 1 << 32, 1 << 55)
  line = (plain_row(offset, original[..16]) + each("\n", " * 2\r\n")).into_bytes()
  for at in 0..line.size {
    for byte in 0..256 {
      var changed = copy line
      changed[at] = u8(byte)
      _ = checked_lines(changed, original, offset)
    }
  }
}

// Long enough for several groups, and to cross into another page.
test "a long listing is merged up to its first mistake" (edited: [u8; 40], wrong: u8, digit: u8) {
  original = List.filled_by(16 * 256, at => u8(at * at / 7 % 251))
  offset = each(0x800, 0xff7, 0x1_0000_0f00)
  var texts = List.filled_by(256, n => {
    row = original[16 * n..16 * n + 16]
    plain_columns(
      offset + 16 * n,
      if edited.has(u8(n)) { row.reversed() } else { copy row },
      row.map(plain_character),
    ).into_bytes() + ['\n']
  })

  expect checked_lines(texts.flatten(), original, offset) == 256
  texts[wrong][digit % 8] ^= 1
  expect checked_lines(texts.flatten(), original, offset) == wrong
}

test "a row whose columns disagree is left for the parser" {
  original = List.filled(48, u8('a'))
  listing = listing_of(original, 0, "\n").replace("10  61", "10  62").replace("|a", "|c")
  expect checked_lines(listing, original, 0) == 1
}

test "a row with an unclear dot is left for the parser" {
  original = List.filled(48, u8(0))
  listing = listing_of(original, 0, each("\n", "\r\n"))
  var typed = copy listing
  typed[listing.size / 3 + 62] = 'a'
  expect checked_lines(typed, original, 0) == 1
}

test "a line that's only partly buffered, or doesn't fit, is left for the parser" {
  original = List.filled(48, u8('a'))
  listing = listing_of(original, 0, "\n")
  var out = [u8(0); 48]
  expect merge_rows(listing, original[..31], 0, edit out).line_count == 1
  expect merge_rows(listing, original, 0, edit out[..31]).line_count == 1
  expect merge_rows(listing[..2 * 79 - 1], original, 0, edit out).line_count == 1
  count = each("4", "0", "", "1000003")
  expect checked_lines("{plain_row(0, original[..16])} * {count}\n", original, 0) == 0
}
