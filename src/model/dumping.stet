// The listing that a dump gives a file, and the proof that it rebuilds that file.
import ../choices { Choice }
import ./checking { Fingerprint, checksum_of, own_polynomial }
import ./choosing { is_listed }
import ./layout { hex_text, row_text, shown, width_of }
import ./meaning { rebuilt, rebuilt_from }
import ./reading { Entry, max_file_size }
import ./steps

pub spec fn listing_of(file: [u8], choices: [Choice]) -> List<u8> {
  lines_from(file, choices, 0, [], 0)
}

// The lines from `offset` on, when `count` copies of `row` have been seen there so far. A row that
// isn't listed counts as empty, so all such rows are alike.
pub spec fn lines_from(
  file: [u8],
  choices: [Choice],
  offset: Int,
  row: [u8],
  count: Int,
) -> List<u8> {
  opaque

  require offset >= 0, count >= 0
  decreases file.size - (offset + 16 * count)

  next = offset + 16 * count
  if next + 16 > file.size {
    return last_lines(offset, row, count, meaning.tail(file, next), is_listed(choices, file, next))
      + end_line(file.size, checksum_of(file))
  }

  next_row = if is_listed(choices, file, next) { file[next..next + 16] } else { [] }
  if next_row == row { return lines_from(file, choices, offset, row, count + 1) }
  line_of(offset, row, count) + lines_from(file, choices, next, next_row, 1)
}

pub spec fn line_of(offset: Int, row: [u8], count: Int) -> List<u8> {
  if row.is_empty() { keep_line(offset, offset + 16 * count) } else { run_line(offset, row, count) }
}

pub spec fn keep_line(start: Int, end: Int) -> List<u8> {
  opaque

  claim if end <= start { result == [] }

  if end <= start { return [] }
  hex_text(start, width_of(start)) + "  keep until ".bytes + hex_text(end, width_of(end)) + ['\n']
}

pub spec fn run_line(offset: Int, row: [u8], count: Int) -> List<u8> {
  opaque

  claim if count <= 0 { result == [] }

  if count <= 0 { [] } else { row_text(offset, row) + count_text(count) + ['\n'] }
}

pub spec fn count_text(count: Int) -> List<u8> {
  if count > 1 { " * ".bytes + decimal(count) } else { [] }
}

// The lines for the last whole rows and for `rest`, the bytes after them, which may share one.
pub spec fn last_lines(
  offset: Int,
  row: [u8],
  count: Int,
  rest: [u8],
  is_rest_listed: Bool,
) -> List<u8> {
  next = offset + 16 * count
  if is_rest_listed {
    line_of(offset, row, count) + run_line(next, rest, min(rest.size, 1))
  } else if row.is_empty() {
    keep_line(offset, next + rest.size)
  } else {
    run_line(offset, row, count) + keep_line(next, next + rest.size)
  }
}

pub spec fn end_line(size: Int, checksum: Int) -> List<u8> {
  opaque

  hex_text(size, width_of(size))
    + "  end, original size ".bytes
    + decimal(size)
    + ", checksum ".bytes
    + hex_text(checksum, 8)
    + ['\n']
}

// A listing that hasn't been edited is accepted, and gives the file back exactly.
pub proof fn an_unedited_listing_rebuilds_the_file(file: [u8], choices: [Choice]) {
  require file.size <= max_file_size
  claim rebuilt(listing_of(file, choices), file) == file

  lines_read_back(listing_of(file, choices), 0, file, choices, 0, [], 0)
}

// A dump's end line fits the file that was listed, and no file of another size.
pub proof fn an_end_line_fits_no_other_size(file: [u8], other: [u8]) {
  require file.size <= max_file_size
  claim reading.reading_of(end_line(file.size, checksum_of(file))) is some(:end(_, fingerprint))
    and fingerprint.fits(file)
    and if fingerprint.fits(other) { other.size == file.size }

  end_line_reads_back(file.size, checksum_of(file))
}

proof fn lines_read_back(
  listing: [u8],
  at: Int,
  file: [u8],
  choices: [Choice],
  offset: Int,
  row: [u8],
  count: Int,
) {
  spec next = offset + 16 * count

  require 0 <= offset, 0 <= count, next <= file.size <= max_file_size
  require row.is_empty() or (row.size == 16 and file[offset..next] == row.repeat(count))
  require 0 <= at <= listing.size, listing[at..] == lines_from(file, choices, offset, row, count)
  decreases file.size - next

  claim rebuilt_from(listing, at, file, offset) == file[offset..]

  if next + 16 > file.size {
    last_lines_read_back(listing, at, file, offset, row, count, is_listed(choices, file, next))
  } else {
    next_row = if is_listed(choices, file, next) { file[next..next + 16] } else { [] }
    if next_row == row {
      lines_read_back(listing, at, file, choices, offset, row, count + 1)
    } else {
      line_reads_back(listing, at, file, offset, row, count)
      lines_read_back(
        listing,
        at + line_of(offset, row, count).size,
        file,
        choices,
        next,
        next_row,
        1,
      )
    }
  }
}

proof fn last_lines_read_back(
  listing: [u8],
  at: Int,
  file: [u8],
  offset: Int,
  row: [u8],
  count: Int,
  is_rest_listed: Bool,
) {
  spec next = offset + 16 * count

  require 0 <= offset, 0 <= count, next <= file.size <= max_file_size, file.size < next + 16
  require row.is_empty() or (row.size == 16 and file[offset..next] == row.repeat(count))
  require 0 <= at <= listing.size,
    listing[at..]
      == last_lines(offset, row, count, file[next..], is_rest_listed)
        + end_line(file.size, checksum_of(file))

  claim rebuilt_from(listing, at, file, offset) == file[offset..]

  rest = file[next..]
  if row.is_empty() and not is_rest_listed {
    keep_reads_back(listing, at, file, offset, file.size)
  } else {
    line_reads_back(listing, at, file, offset, row, count)
    rest_at = at + line_of(offset, row, count).size
    if not is_rest_listed {
      keep_reads_back(listing, rest_at, file, next, file.size)
    } else if rest.size > 0 {
      run_reads_back(listing, rest_at, file, next, rest, 1)
    }
  }

  last = end_line(file.size, checksum_of(file))
  end_line_reads_back(file.size, checksum_of(file))
  steps.line_is_found(listing, listing.size - last.size, last)
  prove rebuilt_from(listing, listing.size - last.size, file, file.size) == []
}

proof fn line_reads_back(listing: [u8], at: Int, file: [u8], offset: Int, row: [u8], count: Int) {
  spec next = offset + 16 * count
  spec line = line_of(offset, row, count)

  require 0 <= offset, 0 <= count, next <= file.size <= max_file_size
  require row.is_empty() or (row.size == 16 and file[offset..next] == row.repeat(count))
  require appears_at(listing, line, at)

  claim steps.leads(listing, at, at + line.size, file, offset, file[offset..next])

  if row.is_empty() {
    keep_reads_back(listing, at, file, offset, next)
  } else {
    run_reads_back(listing, at, file, offset, row, count)
  }
}

proof fn keep_reads_back(listing: [u8], at: Int, file: [u8], start: Int, end: Int) {
  spec line = keep_line(start, end)

  require 0 <= start <= end <= file.size <= max_file_size, appears_at(listing, line, at)

  claim steps.leads(listing, at, at + line.size, file, start, file[start..end])

  if start < end {
    keep_line_reads_back(start, end)
    steps.line_is_found(listing, at, line)
  }
}

pub proof fn keep_line_reads_back(start: Int, end: Int) {
  spec line = keep_line(start, end)

  require 0 <= start < end <= max_file_size

  claim 1 <= line.size <= meaning.max_line_size
    and line.find('\n') == line.size - 1
    and line[0] < 128
  claim reading.reading_of(line) == :keep(start, end)

  (width, digits) = (width_of(start), hex_text(end, width_of(end)))
  prove width <= 15 and digits.size <= 15 and line.size == width + digits.size + 14
  layout.hex_text_reads_back(start, width)
  layout.hex_text_reads_back(end, digits.size)
  prove line[..width] == hex_text(start, width)
  prove line[width..width + 13] == "  keep until "
  prove line[width + 13..line.size - 1] == digits
  prove every k in 0..width {
    line[k] == hex_text(start, width)[k] and digit_of(line[k]) < 16
  }

  prove every k in width + 13..line.size - 1 {
    line[k] == digits[k - width - 13] and digit_of(line[k]) < 16
  }

  prove every k in 0..line.size { line[k] != '#' }
  prove reading.comment_start(line) == line.size
  layout.trims_to(line, 0, line.size - 1)
  text = line[..line.size - 1]
  prove text.find_in(reading.blanks) == width
  rest = text[width + 1..]
  layout.trims_to(rest, 1, rest.size)
  prove rest == " keep until ".bytes + digits
  keep_words_read_back(rest, digits)
  prove reading.keep_end_in(start, rest) == end
  prove rest.trim().starts_with("keep") and not rest.trim().starts_with("end")
}

proof fn keep_words_read_back(text: [u8], digits: [u8]) {
  require text == " keep until ".bytes + digits
  require digits.size > 0, every digit in digits { digit_of(digit) < 16 }

  spec words = text.word_list()
  claim words.size == 3 and words[0] == "keep" and words[1] == "until" and words[2] == digits

  prove text[11..].word_list() == [digits]
  prove text[5..].word_start(0) == 1 and text[5..].word_end(2) == 6
  prove text.word_list() == [text[1..5]] + text[5..].word_list()
}

proof fn run_reads_back(listing: [u8], at: Int, file: [u8], offset: Int, row: [u8], count: Int) {
  spec next = offset + row.size * count
  spec line = run_line(offset, row, count)

  require 0 <= offset, 0 <= count, 1 <= row.size <= 16, next <= file.size <= max_file_size
  require file[offset..next] == row.repeat(count)
  require 0 <= at, at + line.size <= listing.size, listing[at..at + line.size] == line

  claim steps.leads(listing, at, at + line.size, file, offset, file[offset..next])

  if count > 0 {
    entry = Entry { offset, digits: row, characters: row.map(byte => shown(byte)), count }
    run_is_laid_out(entry)

    steps.line_leads(listing, at, line, width_of(offset), entry, file, row)
  }
}

pub proof fn run_is_laid_out(entry: Entry) {
  spec line = run_line(entry.offset, entry.digits, entry.count)

  require 0 <= entry.offset <= max_file_size,
    1 <= entry.count <= max_file_size,
    1 <= entry.digits.size <= 16
  require entry.characters == entry.digits.map(byte => shown(byte))

  claim layout.is_laid_out(line, width_of(entry.offset), entry)
    and line.size <= meaning.max_line_size

  count_reads_back(entry.count)
}

proof fn count_reads_back(count: Int) {
  spec ending = ['|'] + count_text(count) + ['\n']

  require 1 <= count <= max_file_size

  claim layout.is_ending(ending, count) and ending.size <= 24

  number_reads_back(count, 0)
}

pub proof fn end_line_reads_back(size: Int, checksum: u32) {
  spec line = end_line(size, checksum)

  require 0 <= size <= max_file_size

  claim 1 <= line.size <= meaning.max_line_size
    and line.find('\n') == line.size - 1
    and line[0] < 128
  claim reading.reading_of(line)
    == :end(size, Fingerprint { polynomial: own_polynomial, checksum, size })

  (width, digits) = (width_of(size), decimal(size))
  comma = width + 21 + digits.size
  number_reads_back(size, 0)
  prove width <= 15 and digits.size <= 17 and line.size == comma + 20
  layout.hex_text_reads_back(size, width)
  layout.hex_text_reads_back(checksum, 8)
  prove line[..width] == hex_text(size, width)
  prove line[width..width + 21] == "  end, original size "
  prove line[width + 21..comma] == digits
  prove line[comma..comma + 11] == ", checksum "
  prove line[comma + 11..comma + 19] == hex_text(checksum, 8)
  prove every k in 0..width {
    line[k] == hex_text(size, width)[k] and digit_of(line[k]) < 16
  }

  prove every k in width + 21..comma {
    line[k] == digits[k - width - 21] and digit_of(line[k]) < 10
  }

  prove every k in comma + 11..comma + 19 {
    line[k] == hex_text(checksum, 8)[k - comma - 11] and digit_of(line[k]) < 16
  }

  prove every k in 0..line.size - 1 { line[k] is not '#' | '\n' }
  prove reading.comment_start(line) == line.size
  layout.trims_to(line, 0, line.size - 1)
  text = line[..line.size - 1]
  prove text.find_in(reading.blanks) == width
  rest = text[width + 1..]
  layout.trims_to(rest, 1, rest.size)
  prove rest.trim() == end_words(size, checksum)
  end_words_read_back(size, checksum)
}

spec fn end_words(size: Int, checksum: Int) -> List<u8> {
  "end, original size ".bytes + decimal(size) + ", checksum ".bytes + hex_text(checksum, 8)
}

proof fn end_words_read_back(size: Int, checksum: u32) {
  require 0 <= size <= max_file_size
  claim reading.fingerprint_in(end_words(size, checksum))
    == Fingerprint { polynomial: own_polynomial, checksum, size }

  layout.hex_text_reads_back(checksum, 8)
}
