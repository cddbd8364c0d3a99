// What a user relies on, proved of the model. Each is about any line of a listing that's accepted.
part walks

import ./layout { shown }
import ./meaning { byte_asked, is_blank_from, line_at, line_end, rebuilt, rebuilt_from }
import ./reading { Entry }
import ./steps

pub spec fn is_line_start(listing: [u8], at: Int) -> Bool {
  0 <= at < listing.size and (at == 0 or listing[at - 1] == '\n')
}

spec fn has_row(listing: [u8], at: Int, entry: Entry) -> Bool {
  is_line_start(listing, at) and line_at(listing, at) == :row(entry)
}

spec fn has_end(listing: [u8], at: Int, file_size: Int, original: [u8]) -> Bool {
  is_line_start(listing, at)
    and line_at(listing, at) is some(:end(size, fingerprint))
    and size == file_size
    and fingerprint.fits(original)
}

// The bytes that a row or a keep line stands for.
pub spec data Span { start: Int, end: Int }

pub spec fn span_at(listing: [u8], at: Int) -> Span? {
  if not is_line_start(listing, at) { return none }
  match try line_at(listing, at) {
    :row(entry) => Span { start: entry.offset, end: entry.end() }
    :keep(start, end) => Span { start, end }
    :blank | :end(_, _) => none
  }
}

pub spec fn covers(listing: [u8], at: Int, byte: Int) -> Bool {
  span_at(listing, at) is some(span) and span.start <= byte < span.end
}

spec fn fits_both(listing: [u8], original: [u8], other: [u8]) -> Bool {
  any at in 0..listing.size {
    is_line_start(listing, at)
      and line_at(listing, at) is some(:end(_, fingerprint))
      and fingerprint.fits(original)
      and fingerprint.fits(other)
  }
}

// Of any two rows or keep lines, the later one starts where the earlier one ends, or after that.
pub proof fn lines_never_overlap(
  listing: [u8],
  original: [u8],
  first_at: Int,
  first: Span,
  second_at: Int,
  second: Span,
) {
  require span_at(listing, first_at) == first,
    span_at(listing, second_at) == second,
    first_at < second_at
  claim if rebuilt(listing, original) is not none { first.end <= second.start }

  if rebuilt(listing, original) is some(file) {
    line_is_reached(listing, 0, original, 0, file, first_at)
    next = line_end(listing, first_at)
    if rebuilt_from(listing, next, original, first.end) is some(rest) {
      line_is_reached(listing, next, original, first.end, rest, second_at)
    }
  }
}

// In each copy of each row, a byte is what was typed in either column, or else stays as it was.
// If both were edited they agree, since a new listing would show both as they were typed.
pub proof fn edits_end_up_in_the_file(
  listing: [u8],
  original: [u8],
  file: [u8],
  at: Int,
  entry: Entry,
  fold: Int,
  index: Int,
) {
  require rebuilt(listing, original) == file, has_row(listing, at, entry), entry.is_well_formed()
  require 0 <= fold < entry.count, 0 <= index < entry.digits.size

  spec was = original.get(entry.offset + index)
  spec now = file.get(entry.offset + entry.digits.size * fold + index)
  spec digits_edited = was != entry.digits[index]
  spec character_edited = not (was is some(byte) and shown(byte) == entry.characters[index])
  claim if digits_edited { now == entry.digits[index] }
  claim if character_edited { now is some(byte) and shown(byte) == entry.characters[index] }
  claim if not digits_edited and not character_edited { now == was }

  line_is_reached(listing, 0, original, 0, file, at)
  if meaning.row_asked(entry, meaning.tail(original, entry.offset)) is some(row) {
    steps.copy_in_repeat(row, entry.count, fold, index)
  }
}

// Where a character is typed over an unprintable byte, in that column alone, a single dot before it
// means what it seems to: it's a real dot in the file, unless its own digits were edited.
pub proof fn a_dot_in_typed_text_is_never_lost(
  listing: [u8],
  original: [u8],
  file: [u8],
  at: Int,
  entry: Entry,
  dot: Int,
) {
  require rebuilt(listing, original) == file, has_row(listing, at, entry), entry.is_well_formed()
  require 0 <= dot < entry.digits.size - 1, entry.characters[dot] == '.'
  require dot == 0 or entry.characters[dot - 1] != '.'

  spec next = dot + 1

  require original.get(entry.offset + next) == entry.digits[next]
  require not reading.is_printable(entry.digits[next]), entry.characters[next] != '.'

  claim if original.get(entry.offset + dot) == entry.digits[dot] {
    file.get(entry.offset + dot) == '.'
  }

  line_is_reached(listing, 0, original, 0, file, at)
  part = meaning.tail(original, entry.offset)
  if meaning.row_asked(entry, part) is some(row) {
    // The row was accepted, so the dot's byte was printable, and a dot over that is a real one.
    prove not meaning.is_unclear_dot(entry.digits, entry.characters, part, dot)
    steps.copy_in_repeat(row, entry.count, 0, dot)
  }
}

// Kept bytes are the original's, at the same offsets.
pub proof fn kept_bytes_stay_as_they_are(
  listing: [u8],
  original: [u8],
  file: [u8],
  at: Int,
  start: Int,
  end: Int,
) {
  require rebuilt(listing, original) == file
  require is_line_start(listing, at), line_at(listing, at) == :keep(start, end)
  claim 0 <= start < end <= min(file.size, original.size)
    and file[start..end] == original[start..end]

  line_is_reached(listing, 0, original, 0, file, at)
}

// Every byte of the file is on some row or keep line, so no part of the listing was missing.
pub proof fn no_byte_is_left_out(listing: [u8], original: [u8], file: [u8], byte: Int) {
  require rebuilt(listing, original) == file, 0 <= byte < file.size
  claim any at in 0..listing.size { covers(listing, at, byte) }

  lines_go_on_to_the_end(listing, 0, original, 0, file)
}

// A listing has an end line, with the size of the new file and the fingerprint of the original.
pub proof fn the_end_line_matches(listing: [u8], original: [u8], file: [u8]) {
  require rebuilt(listing, original) == file
  claim any at in 0..listing.size { has_end(listing, at, file.size, original) }

  lines_go_on_to_the_end(listing, 0, original, 0, file)
}

// No listing is accepted with two originals, unless a fingerprint that it gives fits them both.
pub proof fn another_original_is_refused(listing: [u8], original: [u8], other: [u8]) {
  require rebuilt(listing, original) is not none
  claim if not fits_both(listing, original, other) { rebuilt(listing, other) is none }

  if rebuilt(listing, original) is some(file) and rebuilt(listing, other) is some(other_file) {
    the_end_line_matches(listing, original, file)
    prove every at in 0..listing.size {
      if has_end(listing, at, file.size, original) { fits_both(listing, original, other) }
    } by {
      line_is_reached(listing, 0, other, 0, other_file, at)
    }
  }
}

// A listing that gives its original's size is never accepted with an original of another size.
pub proof fn another_size_is_refused(listing: [u8], original: [u8], at: Int, size: Int) {
  require is_line_start(listing, at)
  require line_at(listing, at) is some(:end(_, fingerprint)) and fingerprint.size == size
  claim if original.size != size { rebuilt(listing, original) is none }

  if rebuilt(listing, original) is some(file) { line_is_reached(listing, 0, original, 0, file, at) }
}
