// The file that a listing asks for, given the original. This is the spec, written as plainly as it
// can be, and a rebuild is proved to follow it.
import ./layout { shown }
import ./reading { Entry, Reading, is_printable, max_file_size, reading_of }

// A line's ending counts toward this.
pub const max_line_size = 4096

// Returns none if both columns were edited, and disagree. `original` is none past the original's
// end, where both count as edited.
pub spec fn byte_asked(original: u8?, digits: u8, character: u8) -> u8? {
  if original is some(byte) and character == shown(byte) { return digits }
  if original == digits { return character }
  if character == shown(digits) { digits } else { none }
}

// Whether a row's byte is unprintable in the original, and its digits are unchanged.
pub spec fn is_still_unprintable(digits: [u8], original: [u8], at: Int) -> Bool {
  0 <= at < min(digits.size, original.size)
    and digits[at] == original[at]
    and not is_printable(original[at])
}

// Whether there's no telling if a dot was typed or left alone. It stands for an unprintable byte,
// a character is typed over the next one, and no dot comes before it.
pub spec fn is_unclear_dot(digits: [u8], characters: [u8], original: [u8], at: Int) -> Bool {
  is_still_unprintable(digits, original, at)
    and is_still_unprintable(digits, original, at + 1)
    and characters.get(at) == '.'
    and characters.get(at + 1) != '.'
    and characters.get(at - 1) != '.'
}

pub spec fn has_unclear_dot(digits: [u8], characters: [u8], original: [u8]) -> Bool {
  any at in 0..digits.size { is_unclear_dot(digits, characters, original, at) }
}

// Whether a row's columns ask for these bytes. `original` starts at the row's offset.
pub spec fn asks_for(entry: Entry, original: [u8], row: [u8]) -> Bool {
  entry.is_well_formed()
    and row.size == entry.digits.size
    and not has_unclear_dot(entry.digits, entry.characters, original)
    and every k in 0..row.size {
      byte_asked(original.get(k), entry.digits[k], entry.characters[k]) == row[k]
    }
}

// The bytes of one copy of a row, or none if its columns disagree, or it has an unclear dot.
pub spec fn row_asked(entry: Entry, original: [u8]) -> List<u8>? {
  opaque

  require entry.is_well_formed()
  claim if result is some(row) { asks_for(entry, original, row) }
  claim (result is none)
    == (has_unclear_dot(entry.digits, entry.characters, original) or any k in 0..entry.digits.size {
      byte_asked(original.get(k), entry.digits[k], entry.characters[k]) is none
    })

  if has_unclear_dot(entry.digits, entry.characters, original) { return none }
  bytes = range_list(0, entry.digits.size).map(k => {
    byte_asked(original.get(k), entry.digits[k], entry.characters[k])
  })

  if any k in 0..bytes.size { bytes[k] is none } { return none }
  bytes.map(byte => byte else 0)
}

// What's left of a file from an offset on, which is nothing past its end.
pub spec fn tail(file: [u8], offset: Int) -> [u8] { file[offset.clamp(0, file.size)..] }

// Where the line that starts at `at` ends, which is after any LF.
pub spec fn line_end(listing: [u8], at: Int) -> Int {
  opaque

  require 0 <= at < listing.size
  claim at < result <= listing.size and (result == listing.size or listing[result - 1] == '\n')
  claim every k in at..result - 1 { listing[k] != '\n' }

  if listing[at..].find('\n') is some(size) { at + size + 1 } else { listing.size }
}

// How the line that starts at `at` reads. The first may have a byte-order mark.
pub spec fn line_at(listing: [u8], at: Int) -> Reading? {
  opaque

  require 0 <= at < listing.size
  claim if result is some(:row(entry)) { entry.is_well_formed() }
  claim if result is some(:keep(start, end)) { 0 <= start < end }

  line = listing[at..line_end(listing, at)]
  if line.size > max_line_size { return none }
  reading_of(if at == 0 { line.strip_prefix("\u{feff}") else line } else { line })
}

pub spec fn is_blank_from(listing: [u8], at: Int) -> Bool {
  opaque

  decreases listing.size - at

  if not 0 <= at < listing.size { return true }
  line_at(listing, at) == :blank and is_blank_from(listing, line_end(listing, at))
}

// The file that a listing asks for, or none if it has to be refused.
pub spec fn rebuilt(listing: [u8], original: [u8]) -> List<u8>? {
  rebuilt_from(listing, 0, original, 0)
}

// The same for the lines from `at` on, when those before them stop at `offset`.
pub spec fn rebuilt_from(listing: [u8], at: Int, original: [u8], offset: Int) -> List<u8>? {
  opaque

  decreases listing.size - at

  if not 0 <= at < listing.size { return none }
  next = line_end(listing, at)
  match try line_at(listing, at) {
    :blank => rebuilt_from(listing, next, original, offset)
    :row(entry) => {
      if entry.offset != offset or entry.end() > max_file_size { return none }
      row = try row_asked(entry, tail(original, offset))
      prepend(row.repeat(entry.count), rebuilt_from(listing, next, original, entry.end()))
    }
    :keep(start, end) => {
      if start != offset or end > original.size { return none }
      prepend(original[start..end], rebuilt_from(listing, next, original, end))
    }
    :end(size, fingerprint) => {
      is_right = size == offset and fingerprint.fits(original)
      if is_right and is_blank_from(listing, next) { [] } else { none }
    }
  }
}

pub spec fn prepend(bytes: [u8], rest: List<u8>?) -> List<u8>? { bytes + try rest }
