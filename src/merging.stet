// The fast path of a rebuild. Nearly every line keeps the layout that the dump gave it, even if
// it's edited, so this reads such lines with vectors. It accepts only what the parser and the
// checks would, and stops at anything else, for them to handle or report.
import masks
import ./columns
import ./rows { Row, row_size }

// How many lines were merged, how many bytes of the listing they take, and how many they stand for.
pub data Merged { line_count: Size, text_size: Size, size: Size }

// A longer count wouldn't fit in a block, and is left for the parser.
const max_count_digits = 5

// The most that's looked at for one line: its text, a count and CR LF.
pub const max_line_size = rows.max_text_size + " * ".size + max_count_digits + 2

// Merges the lines at the start of `listing` with `original`, which starts at `offset`, and puts
// their bytes in `out`. It also stops near the end of any of the three.
pub simd fn merge_rows(listing: [u8], original: [u8], offset: Size, edit out: [u8]) -> Merged {
  // Stopping where offsets gain a digit keeps each part of a line in one place.
  width = rows.offset_width(offset)
  limit = min(min(original.size, out.size), (1 << (4 * width)) - offset)
  var line_count: Size = 0, at: Size = 0, size: Size = 0
  while size <= limit - row_size and at <= listing.size - max_line_size {
    line = listing[at..at + max_line_size]
    if not rows.has_offset(line, offset + size, width) { break }
    text = line[width..]
    var row = rows.load(original, size)
    if not rows.shows(text, row) { row = merge_edits(text, row) else break }
    rows.store(row, edit out, size)

    if text[rows.columns_size..].starts_with("|\n") {
      at += width + rows.columns_size + 2
      size += row_size
    } else {
      (count, ending_size) = read_ending(text[rows.columns_size..]) else break
      if count * row_size > limit - size { break }
      for k in 1..count { rows.store(row, edit out, size + k * row_size) }
      at += width + rows.columns_size + ending_size
      size += count * row_size
    }

    line_count += 1
  }

  Merged { line_count, text_size: at, size }
}

// Returns none if the text isn't laid out as a row, or its columns disagree.
inline fn merge_edits(text: [u8], original: Row) -> Row? {
  require text.size >= rows.columns_size

  digits = try rows.read_digits(text)
  characters = rows.load(text, rows.characters_start)
  if masks.bitmask_x16(k => columns.merge_lane(original[k], digits[k], characters[k]).1) != 0xffff {
    return none
  }

  var merged = [u8(0); row_size]
  for k in 0..row_size {
    merged[k] = columns.merge_lane(original[k], digits[k], characters[k]).0
  }

  merged
}

// Reads the last bar, any count and the line's ending, and returns the count and their size.
inline fn read_ending(text: [u8]) -> (Size, Size)? {
  require text.size >= "| * ".size + max_count_digits + 2

  if text[0] != '|' { return none }
  var count = 1, at = 1
  if text.starts_with("| * ") {
    (count, at) = (0, "| * ".size)
    while at < "| * ".size + max_count_digits and text[at].is_digit() {
      count = 10 * count + Int(text[at] - '0')
      at += 1
    }
  }

  if text[at] == '\r' { at += 1 }
  if count > 0 and text[at] == '\n' { (count, at + 1) } else { none }
}
