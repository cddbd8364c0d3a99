// Takes one line of a listing from its reader. This uses `fill`, since that's the read of which a
// proof knows what it returns.
import io
import system
import ./lines
import ./model/meaning { is_blank_from, line_at, line_end }

// Far longer than any row. Without it, a binary file that's given as the listing could fill memory.
pub const max_line_size = 4096

pub type LineTooLong {}
pub type NotBlank {}

// Whether a reader that stops at `end` has only whole lines.
pub spec fn is_line_boundary(listing: [u8], end: Int) -> Bool {
  end <= 0 or end >= listing.size or listing[end - 1] == '\n'
}

// Returns none at the reader's end.
pub fn next_line(edit reader: io.Reader) -> lines.Line? {
  spec at = (old reader).position()
  claim reader.name == old reader.name and reader.end == old reader.end
  claim if succeeds and result is some(:row(parsed)) { parsed.entry().is_well_formed() }
  claim if succeeds and result is some(:keep(start, end)) { start < end }
  claim every listing: List<u8> {
    if io.holds(reader.name, listing)
        and is_line_boundary(listing, reader.end)
        and not fails io.Error(_) {
      if succeeds and result is none {
        at >= min(listing.size, reader.end) and reader.position() == at
      } else {
        at < listing.size
          and if succeeds and result is some(line) {
            line_at(listing, at) == line.reading() and reader.position() == line_end(listing, at)
          } else {
            line_at(listing, at) is none
          }
      }
    }
  }

  if reader.fill(max_line_size + 1) == 0 { return none }
  buffered = reader.buffered()
  size = min(buffered.find_or_end('\n') + 1, buffered.size)
  prove every listing: List<u8> {
    if io.holds(reader.name, listing) and is_line_boundary(listing, reader.end) {
      appears_at(listing, buffered, at)
        and if size > max_line_size {
          line_end(listing, at) - at > max_line_size
        } else {
          line_end(listing, at) == at + size and listing[at..at + size] == buffered[..size]
        }
    }
  }

  if size > max_line_size { fail LineTooLong {} }
  text = buffered[..size]
  line =
    lines.parse(if reader.position() == 0 { text.strip_prefix("\u{feff}") else text } else { text })
  reader.skip(size)
  line
}

// Reads all the lines that are left, and counts them.
pub fn expect_only_blanks(edit reader: io.Reader, edit line_number: Size) {
  proved require reader.end == system.no_limit
  spec at = (old reader).position()
  claim reader.name == old reader.name and reader.end == old reader.end
  claim every listing: List<u8> {
    if not fails io.Error(_) and io.holds(reader.name, listing) {
      succeeds == is_blank_from(listing, at)
    }
  }

  loop {
    invariant every listing: List<u8> {
      if io.holds(reader.name, listing) {
        is_blank_from(listing, reader.position()) == is_blank_from(listing, at)
      }
    }

    line_number += 1
    line = next_line(edit reader) else return
    if line is not :blank { fail NotBlank {} }
  }
}
