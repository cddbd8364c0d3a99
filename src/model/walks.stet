// The walks over a listing's lines by which the promises are proved. In each, the lines from `from`
// on are accepted after those that stop at `offset`, and ask for `rest`.
part of promises

// Where the next line has to start, if the one at `at` starts at `offset`.
spec fn offset_after(listing: [u8], at: Int, offset: Int) -> Int {
  span_at(listing, at)?.end else offset
}

// No line is passed over: a row or a keep line is applied at its own offset, and an end line fits.
proof fn line_is_reached(
  listing: [u8],
  from: Int,
  original: [u8],
  offset: Int,
  rest: [u8],
  at: Int,
) {
  require rebuilt_from(listing, from, original, offset) == rest
  require is_line_start(listing, at), from <= at, from <= 0 or listing.get(from - 1) == '\n'
  decreases listing.size - from
  claim if span_at(listing, at) is some(span) {
    offset <= span.start <= offset + rest.size
      and rebuilt_from(listing, at, original, span.start) == rest[span.start - offset..]
  }

  claim if line_at(listing, at) is some(:end(_, fingerprint)) { fingerprint.fits(original) }

  if from < at {
    next = line_end(listing, from)
    if line_at(listing, from) is some(:end(_, _)) {
      line_is_blank(listing, next, at)
    } else {
      end = offset_after(listing, from, offset)
      line_is_reached(listing, next, original, end, rest[end - offset..], at)
    }
  }
}

proof fn line_is_blank(listing: [u8], from: Int, at: Int) {
  require is_blank_from(listing, from), is_line_start(listing, at), 0 <= from <= at
  decreases listing.size - from
  claim line_at(listing, at) == :blank

  if from < at { line_is_blank(listing, line_end(listing, from), at) }
}

// No line is missing: each byte of `rest` has one, and then comes the end line.
proof fn lines_go_on_to_the_end(listing: [u8], from: Int, original: [u8], offset: Int, rest: [u8]) {
  require rebuilt_from(listing, from, original, offset) == rest
  require from <= 0 or listing.get(from - 1) == '\n'
  decreases listing.size - from
  claim every byte in offset..offset + rest.size {
    any at in 0..listing.size { covers(listing, at, byte) }
  }

  claim any at in 0..listing.size { has_end(listing, at, offset + rest.size, original) }

  if line_at(listing, from) is not some(:end(_, _)) {
    next = line_end(listing, from)
    end = offset_after(listing, from, offset)
    lines_go_on_to_the_end(listing, next, original, end, rest[end - offset..])
  }
}
