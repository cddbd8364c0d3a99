// Ways to say that some of a listing's lines have been dealt with, and how such parts add up.
import ./layout { is_laid_out, laid_out_line_reads_back }
import ./meaning {
  asks_for, line_at, line_end, max_line_size, prepend, rebuilt_from, row_asked, tail,
}
import ./reading { Entry, max_file_size }

// Whether the lines from `at` up to `next` are accepted after those that stop at `offset`, and ask
// for these bytes: the rest of the listing then gives the rest of the file.
pub spec fn leads(
  listing: [u8],
  at: Int,
  next: Int,
  original: [u8],
  offset: Int,
  bytes: [u8],
) -> Bool {
  rebuilt_from(listing, at, original, offset)
    == prepend(bytes, rebuilt_from(listing, next, original, offset + bytes.size))
}

// The same, for code that sees only a part of each file: whether these lines are accepted and ask
// for these bytes, in any listing, if the original has `part` at `offset`.
pub spec fn makes(lines: [u8], part: [u8], offset: Int, bytes: [u8]) -> Bool {
  opaque

  claim if result { part.size == bytes.size }

  part.size == bytes.size and every listing: List<u8> {
    every original: List<u8> {
      every at in 0..=listing.size {
        if appears_at(listing, lines, at) and appears_at(original, part, offset) {
          leads(listing, at, at + lines.size, original, offset, bytes)
        }
      }
    }
  }
}

pub proof fn no_lines_make_nothing(offset: Int) { claim makes([], [], offset, []) }

// A line in the dump's layout makes the copies of the row that its columns ask for.
pub proof fn line_makes(line: [u8], width: Int, entry: Entry, part: [u8], row: [u8]) {
  require is_laid_out(line, width, entry), line.size <= max_line_size
  require asks_for(entry, part, row), part.size == row.size * entry.count
  claim makes(line, part, entry.offset, row.repeat(entry.count))

  prove every listing: List<u8> {
    every original: List<u8> {
      every at in 0..=listing.size {
        if appears_at(listing, line, at) and appears_at(original, part, entry.offset) {
          leads(listing, at, at + line.size, original, entry.offset, row.repeat(entry.count))
        }
      }
    }
  } by {
    line_leads(listing, at, line, width, entry, original, row)
  }
}

pub proof fn line_leads(
  listing: [u8],
  at: Int,
  line: [u8],
  width: Int,
  entry: Entry,
  original: [u8],
  row: [u8],
) {
  require appears_at(listing, line, at), is_laid_out(line, width, entry), line.size <= max_line_size
  require asks_for(entry, tail(original, entry.offset), row), entry.end() <= max_file_size
  claim leads(listing, at, at + line.size, original, entry.offset, row.repeat(entry.count))

  laid_out_line_reads_back(line, width, entry)
  line_is_found(listing, at, line)
  prove row_asked(entry, tail(original, entry.offset)) == row
}

pub proof fn line_is_found(listing: [u8], at: Int, line: [u8]) {
  require appears_at(listing, line, at), 1 <= line.size <= max_line_size
  require line.find('\n') == line.size - 1, line[0] < 128
  claim line_end(listing, at) == at + line.size and line_at(listing, at) == reading.reading_of(line)
}

// The first `at` bytes of `lines` make the first `size` bytes, and the rest make the rest.
pub proof fn parts_add_up(lines: [u8], at: Int, part: [u8], offset: Int, bytes: [u8], size: Int) {
  require 0 <= at <= lines.size, 0 <= size <= bytes.size, part.size == bytes.size
  require makes(lines[..at], part[..size], offset, bytes[..size])
  require makes(lines[at..], part[size..], offset + size, bytes[size..])
  claim makes(lines, part, offset, bytes)

  prove every listing: List<u8> {
    every original: List<u8> {
      every start in 0..=listing.size {
        if appears_at(listing, lines, start) and appears_at(original, part, offset) {
          leads(listing, start, start + lines.size, original, offset, bytes)
        }
      }
    }
  }
}

pub proof fn copy_in_repeat(row: [u8], count: Int, fold: Int, index: Int) {
  require 0 <= fold < count, 0 <= index < row.size
  decreases count
  claim row.repeat(count).get(row.size * fold + index) == row[index]

  if fold < count - 1 { copy_in_repeat(row, count - 1, fold, index) }
}
