// The fast path of a rebuild. Nearly every line keeps the layout that the dump gave it, even if
// it's edited, so this reads such lines with vectors. It accepts only what the parser and the
// checks would, and stops at anything else, for them to handle or report.
part proofs/merging

import masks
import ./columns
import ./model/layout
import ./model/meaning { asks_for }
import ./model/reading { Entry }
import ./model/steps { makes }
import ./rows { Row, Width, row_size }

// How many lines were merged, how many bytes of the listing they take, and how many they stand for.
pub data Merged { line_count: Size, text_size: Size, size: Size }

// A longer count wouldn't fit in a block, and is left for the parser.
const max_count_digits = 5

// The most that's looked at for one line: its text, a count and CR LF.
pub const lookahead = rows.max_text_size + " * ".size + max_count_digits + 2

// Merges the lines at the start of `listing` with `original`, which starts at `offset`, and puts
// their bytes in `out`. It also stops near the end of any of the three.
pub simd fn merge_rows(listing: [u8], original: [u8], offset: Size, edit out: [u8]) -> Merged {
  claim (result.size > 0) == (result.text_size > 0)
  claim result.text_size <= listing.size and result.size <= min(original.size, out.size)

  // The lines that it takes are at the right offsets, their columns agree, and these are their
  // bytes.
  claim makes(listing[..result.text_size], original[..result.size], offset, out[..result.size])

  // Stopping where offsets gain a digit keeps each part of a line in one place.
  width = rows.offset_width(offset)
  limit = min(min(original.size, out.size), (1 << (4 * width)) - offset)
  var line_count: Size = 0, at: Size = 0, size: Size = 0
  proof steps.no_lines_make_nothing(offset)
  while size <= limit - row_size and at <= listing.size - lookahead {
    invariant at <= listing.size and size <= limit and (size > 0) == (at > 0)
    invariant makes(listing[..at], original[..size], offset, out[..size])

    spec done = out[..size]
    count =
      merge_group(listing[at..], original[size..limit], offset + size, width, edit out[size..limit])
    prove out[..size] == done
    if count > 0 {
      proof lines_are_added(
        listing,
        at,
        count * plain_size(width),
        original,
        offset,
        out,
        size,
        count * row_size,
      )
      (line_count, at, size) =
        (line_count + count, at + count * plain_size(width), size + count * row_size)
      continue
    }

    line = listing[at..at + lookahead]
    row = merge_line(line, offset + size, width, rows.load(original, size)) else break
    (copies, ending_size) = read_ending(line[width + rows.columns_size..]) else break
    if copies * row_size > limit - size { break }
    for k in 0..copies {
      invariant out[..size] == done and out[size..size + k * row_size] == row.repeat(k)

      rows.store(row, edit out, size + k * row_size)
    }

    spec line_size = width + rows.columns_size + ending_size
    proof {
      merged_line_makes(
        line,
        line_size,
        offset + size,
        width,
        original[size..size + copies * row_size],
        row,
        copies,
      )
      lines_are_added(listing, at, line_size, original, offset, out, size, copies * row_size)
    }

    line_count += 1
    at += width + rows.columns_size + ending_size
    size += copies * row_size
  }

  Merged { line_count, text_size: at, size }
}

// A plain line ends with just a bar and LF.
const plain_ending = "|\n"

inline fn plain_size(width: Width) -> Size { width + rows.columns_size + plain_ending.size }

// Merges up to 64 plain lines of one page, and returns how many. It copies all of their rows, and
// then redoes those that were edited, since a branch on each line would often be mispredicted.
inline fn merge_group(
  listing: [u8],
  original: [u8],
  offset: Int,
  width: Width,
  edit out: [u8],
) -> Size {
  require listing.size >= lookahead, out.size == original.size, offset >= 0
  proved require offset + original.size <= 1 << (4 * width)
  claim result * plain_size(width) <= listing.size and result * row_size <= original.size
  claim makes(
    listing[..result * plain_size(width)],
    original[..result * row_size],
    offset,
    out[..result * row_size],
  )

  rows_in_page = (rows.page_size - offset % rows.page_size + row_size - 1) / row_size
  most = min(min(64, rows_in_page), original.size / row_size)
  page = rows.PageOffset(offset, width)
  var count: Size = 0, at: Size = 0, edited: u64 = 0
  while count < most and at <= listing.size - lookahead {
    invariant count <= most and at == count * plain_size(width) and at <= listing.size
    invariant every k in 0..count { is_plain(listing, width, k) }

    // Each line so far is done, or else is marked to be redone.
    invariant every k in 0..count {
      has_bit(edited, k) or is_done(listing, original, offset, width, out, k)
    }

    (line, start) = (listing[at..at + lookahead], count * row_size)
    if not line[width + rows.columns_size..].starts_with(plain_ending) { break }
    if not rows.has_place_in_page(line, offset + start, width) { break }
    row = rows.load(original, start)
    rows.store(row, edit out, start)
    is_unedited = rows.shows(line, page, width, row)
    edited |= u64(Int(not is_unedited)) << count
    proof {
      rows.page_fits_its_rows(page, offset, offset + start, width)
      if is_unedited {
        unedited_line_is_merged(line, offset + start, width, row)
        line_is_done(listing, original, offset, width, out, count)
      }
    }

    (count, at) = (count + 1, at + plain_size(width))
  }

  while edited != 0 {
    invariant every k in count..64 { not has_bit(edited, k) }
    invariant every k in 0..count {
      has_bit(edited, k) or is_done(listing, original, offset, width, out, k)
    }

    spec was_out = out
    index = masks.first_set_bit(edited)
    (line, start) = (listing[index * plain_size(width)..], index * row_size)
    proof group_makes(listing, original, offset, width, out, index)
    row = merge_line(line, offset + start, width, rows.load(original, start)) else return index
    rows.store(row, edit out, start)
    proof {
      others_stay_done(listing, original, offset, width, was_out, out, index)
      line_is_done(listing, original, offset, width, out, index)
    }

    edited = masks.clear_first_set_bit(edited)
  }

  proof group_makes(listing, original, offset, width, out, count)
  count
}

// Returns none if the line isn't laid out as a row at this offset, or its columns have a conflict.
inline fn merge_line(line: [u8], offset: Int, width: Width, original: Row) -> Row? {
  require line.size >= rows.max_text_size
  proved require 0 <= offset < 1 << (4 * width)
  claim if result is some(row) {
    is_merged(line[..width + rows.columns_size], offset, width, original, row)
  }

  (digits, digit_faults) = rows.read_digits(line[width..])
  characters = rows.load(line, width + rows.characters_start)
  var merged = [u8(0); row_size], faults = rows.offset_faults(line, offset, width)
  spec offset_faults = faults
  for k in 0..row_size {
    invariant every j in 0..k {
      if faults[j] == 0 {
        offset_faults[j] == 0
          and digit_faults[j] == 0
          and digit_faults[16 + j] == 0
          and reading.is_printable(characters[j])
          and meaning.byte_asked(original[j], digits[j], characters[j]) == merged[j]
      }
    }

    (byte, is_accepted) = columns.merge_lane(original[k], digits[k], characters[k])
    merged[k] = byte
    faults[k] |= digit_faults[k] | digit_faults[16 + k] | (if is_accepted { u8(0) } else { 255 })
  }

  if masks.bitmask_x16(k => faults[k] == 0) != 0xffff { return none }
  if columns.has_unclear_dot(original, digits, characters) { return none }
  prove every k in 0..16 { faults[k] == 0 }
  prove every k in 0..32 { faults[k % 16] == 0 and digit_faults[k] == 0 }
  proof line_is_merged(line, offset, width, original, digits, merged)
  merged
}

// Reads the last bar, any count and the line's ending, and returns the count and their size.
inline fn read_ending(text: [u8]) -> (Size, Size)? {
  require text.size >= "| * ".size + max_count_digits + 2
  claim if result is some((count, size)) {
    size <= text.size and layout.is_ending(text[..size], count)
  }

  if text[0] != '|' { return none }
  var count = 1, at = 1
  if text.starts_with("| * ") {
    (count, at) = (0, "| * ".size)
    while at < "| * ".size + max_count_digits and text[at].is_digit() {
      invariant 4 <= at <= 9
        and count == value_of_digits(text[4..at], 10)
        and 0 <= count < Int(10).power(at - 4)

      count = 10 * count + Int(text[at] - '0')
      at += 1
    }
  }

  if text[at] == '\r' { at += 1 }
  if count > 0 and text[at] == '\n' { (count, at + 1) } else { none }
}
