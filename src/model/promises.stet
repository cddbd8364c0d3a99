// What a user relies on, proved of the model. Each is about any line of a listing that's accepted.
import ./layout { shown }
import ./meaning { byte_asked, is_blank_from, line_at, line_end, rebuilt, rebuilt_from }
import ./reading { Entry }
import ./steps

pub spec fn is_line_start(listing: [u8], at: Int) -> Bool {
  0 <= at < listing.size and (at == 0 or listing[at - 1] == '\n')
}

spec fn has_row(listing: [u8], at: Int, entry: Entry) -> Bool {
  is_line_start(listing, at) and line_at(listing, at) == :row(entry)
}

spec fn has_end(listing: [u8], at: Int, file_size: Int, original: [u8]) -> Bool {
  is_line_start(listing, at)
    and line_at(listing, at) is some(:end(size, checksum))
    and size == file_size
    and checksum.fits(original)
}

// Of any two rows, the later one starts where the earlier one ends, or after that.
pub proof fn rows_never_overlap(
  listing: [u8],
  original: [u8],
  first_at: Int,
  first: Entry,
  second_at: Int,
  second: Entry,
) {
  require has_row(listing, first_at, first),
    has_row(listing, second_at, second),
    first_at < second_at
  claim if rebuilt(listing, original) is not none { first.end() <= second.offset }

  if rebuilt(listing, original) is some(file) {
    row_is_reached(listing, 0, original, 0, file, first_at, first)
    next = line_end(listing, first_at)
    if rebuilt_from(listing, next, original, first.end()) is some(rest) {
      row_is_reached(listing, next, original, first.end(), rest, second_at, second)
    }
  }
}

// In each copy of each row, a byte is what was typed in either column, or else stays as it was.
// If both were edited they agree, since a new listing would show both as they were typed.
pub proof fn edits_end_up_in_the_file(
  listing: [u8],
  original: [u8],
  file: [u8],
  at: Int,
  entry: Entry,
  fold: Int,
  index: Int,
) {
  require rebuilt(listing, original) == file, has_row(listing, at, entry), entry.is_well_formed()
  require 0 <= fold < entry.count, 0 <= index < entry.digits.size

  spec was = original.get(entry.offset + index)
  spec now = file.get(entry.offset + entry.digits.size * fold + index)
  spec digits_edited = was != entry.digits[index]
  spec character_edited = not (was is some(byte) and shown(byte) == entry.characters[index])
  claim if digits_edited { now == entry.digits[index] }
  claim if character_edited { now is some(byte) and shown(byte) == entry.characters[index] }
  claim if not digits_edited and not character_edited { now == was }

  row_is_reached(listing, 0, original, 0, file, at, entry)
  if meaning.row_asked(entry, meaning.tail(original, entry.offset)) is some(row) {
    steps.copy_in_repeat(row, entry.count, fold, index)
  }
}

// Every byte of the file is on some row, so no part of the listing was missing.
pub proof fn no_byte_is_left_out(listing: [u8], original: [u8], file: [u8], byte: Int) {
  require rebuilt(listing, original) == file, 0 <= byte < file.size
  claim any at in 0..listing.size { is_line_start(listing, at) and covers(listing, at, byte) }

  byte_is_reached(listing, 0, original, 0, file, byte)
}

spec fn covers(listing: [u8], at: Int, byte: Int) -> Bool {
  0 <= at < listing.size
    and line_at(listing, at) is some(:row(entry))
    and entry.offset <= byte < entry.end()
}

// A listing has an end line, with the size of the new file and the checksum of the original.
pub proof fn the_end_line_matches(listing: [u8], original: [u8], file: [u8]) {
  require rebuilt(listing, original) == file
  claim any at in 0..listing.size { has_end(listing, at, file.size, original) }

  end_is_reached(listing, 0, original, 0, file)
}

// No listing is accepted with two originals, unless a checksum that it gives fits them both.
pub proof fn another_original_is_refused(listing: [u8], original: [u8], other: [u8]) {
  require rebuilt(listing, original) is not none
  claim if not fits_both(listing, original, other) { rebuilt(listing, other) is none }

  one_checksum(listing, 0, original, other, 0)
}

spec fn fits_both(listing: [u8], original: [u8], other: [u8]) -> Bool {
  any at in 0..listing.size {
    is_line_start(listing, at)
      and line_at(listing, at) is some(:end(_, checksum))
      and checksum.fits(original)
      and checksum.fits(other)
  }
}

proof fn row_is_reached(
  listing: [u8],
  from: Int,
  original: [u8],
  offset: Int,
  rest: [u8],
  at: Int,
  entry: Entry,
) {
  require rebuilt_from(listing, from, original, offset) == rest,
    has_row(listing, at, entry),
    from <= at
  decreases listing.size - from
  claim offset <= entry.offset <= offset + rest.size
  claim rebuilt_from(listing, at, original, entry.offset) == rest[entry.offset - offset..]

  if from < at {
    next = line_end(listing, from)
    if line_at(listing, from) is some(:end(_, _)) {
      line_is_blank(listing, next, at)
    } else {
      end = if line_at(listing, from) is some(:row(earlier)) { earlier.end() } else { offset }
      row_is_reached(listing, next, original, end, rest[end - offset..], at, entry)
    }
  }
}

proof fn line_is_blank(listing: [u8], from: Int, at: Int) {
  require is_blank_from(listing, from), is_line_start(listing, at), 0 <= from <= at
  decreases listing.size - from
  claim line_at(listing, at) == :blank

  if from < at { line_is_blank(listing, line_end(listing, from), at) }
}

proof fn byte_is_reached(
  listing: [u8],
  from: Int,
  original: [u8],
  offset: Int,
  rest: [u8],
  byte: Int,
) {
  require rebuilt_from(listing, from, original, offset) == rest, offset <= byte < offset + rest.size
  require from <= 0 or listing.get(from - 1) == '\n'
  decreases listing.size - from
  claim any at in 0..listing.size { is_line_start(listing, at) and covers(listing, at, byte) }

  next = line_end(listing, from)
  end = if line_at(listing, from) is some(:row(entry)) { entry.end() } else { offset }
  if byte < end {} else {
    byte_is_reached(listing, next, original, end, rest[end - offset..], byte)
  }
}

proof fn end_is_reached(listing: [u8], from: Int, original: [u8], offset: Int, rest: [u8]) {
  require rebuilt_from(listing, from, original, offset) == rest
  require from <= 0 or listing.get(from - 1) == '\n'
  decreases listing.size - from
  claim any at in 0..listing.size { has_end(listing, at, offset + rest.size, original) }

  if line_at(listing, from) is not some(:end(_, _)) {
    next = line_end(listing, from)
    end = if line_at(listing, from) is some(:row(entry)) { entry.end() } else { offset }
    end_is_reached(listing, next, original, end, rest[end - offset..])
  }
}

proof fn one_checksum(listing: [u8], from: Int, original: [u8], other: [u8], offset: Int) {
  require not 0 <= from < listing.size or is_line_start(listing, from)
  decreases listing.size - from
  claim if rebuilt_from(listing, from, original, offset) is not none
      and rebuilt_from(listing, from, other, offset) is not none {
    fits_both(listing, original, other)
  }

  if 0 <= from < listing.size {
    end = if line_at(listing, from) is some(:row(entry)) { entry.end() } else { offset }
    one_checksum(listing, line_end(listing, from), original, other, end)
  }
}
