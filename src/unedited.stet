// The fast path of a rebuild. Nearly every line is just what the dump wrote, so this draws the
// original's rows again and compares them with the listing, without parsing anything.
import ./rows { row_size }

// How many lines matched, and how many bytes of the listing they take.
pub data Match { row_count: Size, text_size: Size }

// Matches the lines at the start of `listing` with the rows of `original`, which starts at
// `offset`. It stops at a line that's edited or folded, and near the end of either input.
pub simd fn match_rows(listing: [u8], original: [u8], offset: Size) -> Match {
  var row_count: Size = 0, at: Size = 0
  while row_count < original.size / row_size and at + rows.max_text_size + 2 <= listing.size {
    start = row_count * row_size
    size = rows.match_text(offset + start, rows.load(original, start), listing[at..]) else break
    if listing[at + size] == '\n' {
      at += size + 1
    } else if listing[at + size] == '\r' and listing[at + size + 1] == '\n' {
      at += size + 2
    } else {
      break
    }

    row_count += 1
  }

  Match { row_count, text_size: at }
}
