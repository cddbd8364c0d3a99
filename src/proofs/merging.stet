// Why the lines that the fast path takes make the bytes that it gives.
part of merging

// Whether `text` is a row of 16 bytes at this offset, in the dump's layout and without its last
// bar, whose columns ask for `row`.
spec fn is_merged(text: [u8], offset: Int, width: Width, original: [u8], row: [u8]) -> Bool {
  opaque

  text.size == width + rows.columns_size
    and layout.has_offset(text, width, offset)
    and any digits: Row {
      layout.has_digits(text[width..], digits)
        and asks_for(entry_of(text, offset, width, digits, 1), original, row)
    }
}

spec fn entry_of(line: [u8], offset: Int, width: Width, digits: [u8], count: Int) -> Entry {
  require line.size >= width + rows.columns_size

  Entry {
    offset,
    digits,
    characters: line[width + rows.characters_start..width + rows.columns_size],
    count,
  }
}

proof fn line_is_merged(
  line: [u8],
  offset: Int,
  width: Width,
  original: Row,
  digits: Row,
  row: Row,
) {
  require line.size >= width + rows.columns_size, layout.has_offset(line, width, offset)
  require layout.has_digits(line[width..], digits)
  require asks_for(entry_of(line, offset, width, digits, 1), original, row)
  claim is_merged(line[..width + rows.columns_size], offset, width, original, row)
}

proof fn unedited_line_is_merged(line: [u8], offset: Int, width: Width, row: Row) {
  require line.size >= width + rows.columns_size, layout.has_offset(line, width, offset)
  require layout.has_digits(line[width..], row)
  require every k in 0..row_size {
    line[width + rows.characters_start + k] == layout.shown(row[k])
  }

  claim is_merged(line[..width + rows.columns_size], offset, width, row, row)
}

// The first `size` bytes of `line` are a merged row and its ending.
proof fn merged_line_makes(
  line: [u8],
  size: Int,
  offset: Int,
  width: Width,
  part: [u8],
  row: [u8],
  count: Int,
) {
  spec end = width + rows.columns_size

  require end <= size <= min(line.size, lookahead), count >= 1, part.size == count * row_size
  require is_merged(line[..end], offset, width, part[..row_size], row),
    layout.is_ending(line[end..size], count)

  claim makes(line[..size], part, offset, row.repeat(count))

  text = line[..end]
  prove every digits: Row {
    if layout.has_digits(text[width..], digits)
        and asks_for(entry_of(text, offset, width, digits, 1), part[..row_size], row) {
      makes(line[..size], part, offset, row.repeat(count))
    }
  } by {
    steps.line_makes(line[..size], width, entry_of(text, offset, width, digits, count), part, row)
  }
}

// The next `more` bytes of the listing make the next `added` bytes of `out`.
proof fn lines_are_added(
  listing: [u8],
  at: Int,
  more: Int,
  original: [u8],
  offset: Int,
  out: [u8],
  size: Int,
  added: Int,
) {
  require 0 <= at, 0 <= more, at + more <= listing.size
  require 0 <= size, 0 <= added, size + added <= min(original.size, out.size)
  require makes(listing[..at], original[..size], offset, out[..size])
  require makes(
    listing[at..at + more],
    original[size..size + added],
    offset + size,
    out[size..size + added],
  )
  claim makes(listing[..at + more], original[..size + added], offset, out[..size + added])

  steps.parts_add_up(
    listing[..at + more],
    at,
    original[..size + added],
    offset,
    out[..size + added],
    size,
  )
}

// Whether a group's line with this index has a plain ending.
spec fn is_plain(listing: [u8], width: Width, index: Int) -> Bool {
  end = (index + 1) * plain_size(width)
  index >= 0 and end <= listing.size and listing[end - 2] == '|' and listing[end - 1] == '\n'
}

// Whether it's also right, and its bytes are in `out`.
spec fn is_done(
  listing: [u8],
  original: [u8],
  offset: Int,
  width: Width,
  out: [u8],
  index: Int,
) -> Bool {
  opaque

  claim if result {
    index >= 0
      and (index + 1) * plain_size(width) <= listing.size
      and (index + 1) * row_size <= min(original.size, out.size)
  }

  (at, start) = (index * plain_size(width), index * row_size)
  is_plain(listing, width, index)
    and start + row_size <= min(original.size, out.size)
    and makes(
      listing[at..at + plain_size(width)],
      original[start..start + row_size],
      offset + start,
      out[start..start + row_size],
    )
}

proof fn line_is_done(
  listing: [u8],
  original: [u8],
  offset: Int,
  width: Width,
  out: [u8],
  index: Int,
) {
  spec at = index * plain_size(width)
  spec start = index * row_size

  require is_plain(listing, width, index), start + row_size <= min(original.size, out.size)
  require is_merged(
    listing[at..at + width + rows.columns_size],
    offset + start,
    width,
    original[start..start + row_size],
    out[start..start + row_size],
  )

  claim is_done(listing, original, offset, width, out, index)

  line = listing[at..at + plain_size(width)]
  row = out[start..start + row_size]
  merged_line_makes(
    line,
    line.size,
    offset + start,
    width,
    original[start..start + row_size],
    row,
    1,
  )
}

proof fn others_stay_done(
  listing: [u8],
  original: [u8],
  offset: Int,
  width: Width,
  was: [u8],
  out: [u8],
  index: Int,
) {
  require out.size == was.size, every k in 0..out.size { k / row_size == index or out[k] == was[k] }
  claim every k in 0..64 {
    if k != index and is_done(listing, original, offset, width, was, k) {
      is_done(listing, original, offset, width, out, k)
    }
  }
}

proof fn group_makes(
  listing: [u8],
  original: [u8],
  offset: Int,
  width: Width,
  out: [u8],
  count: Int,
) {
  require 0 <= count, every k in 0..count { is_done(listing, original, offset, width, out, k) }
  decreases count
  claim count * plain_size(width) <= listing.size
    and count * row_size <= min(original.size, out.size)
  claim makes(
    listing[..count * plain_size(width)],
    original[..count * row_size],
    offset,
    out[..count * row_size],
  )

  if count == 0 {} else {
    last = count - 1
    group_makes(listing, original, offset, width, out, last)
    lines_are_added(
      listing,
      last * plain_size(width),
      plain_size(width),
      original,
      offset,
      out,
      last * row_size,
      row_size,
    )
  }
}
