import ./plain { plain_row }

// Three rows, and then enough text that the end of the listing doesn't stop the match.
fn listing_of(original: [u8], offset: Size, ending: Str) -> List<u8> {
  texts = [0, 16, 32].map(at => plain_row(offset + at, original[at..at + 16]) + ending)
  concat([texts.join(""), " ".repeat(100)])
}

test "unedited rows are matched, with either line ending" (original: [u8; 48]) {
  offset = each(0, 7, 0xffff_fff0, 1 << 55)
  listing = listing_of(original, offset, each("\n", "\r\n"))
  expect match_rows(listing, original, offset)
    == Match { row_count: 3, text_size: listing.size - 100 }
}

test "a change anywhere in a line stops the match there" {
  original = List.filled_by(48, at => u8(5 * at))
  offset = each(0, 1 << 32, 1 << 55)
  listing = listing_of(original, offset, each("\n", "\r\n"))
  line_size = listing.find_or_end('\n') + 1
  for at in line_size..2 * line_size {
    for bit in 0..8 {
      var changed = copy listing
      changed[at] ^= u8(1) << bit
      expect match_rows(changed, original, offset) == Match { row_count: 1, text_size: line_size }
    }
  }
}

test "a row that's only partly buffered is left for the parser" {
  original = List.filled(48, u8('a'))
  listing = listing_of(original, 0, "\n")
  expect match_rows(listing, original[..31], 0) == Match { row_count: 1, text_size: 79 }
  expect match_rows(listing[..2 * 79 - 1], original, 0) == Match { row_count: 1, text_size: 79 }
}
