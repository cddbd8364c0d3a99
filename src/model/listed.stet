// What a user relies on in a partial listing: it has the rows that were asked for, and no others.
import ../choices { Choice }
import ./checking { checksum_of }
import ./choosing { is_listed, selects }
import ./dumping { end_line, keep_line, last_lines, line_of, lines_from, listing_of, run_line }
import ./layout { shown }
import ./meaning { line_at }
import ./promises { covers, is_line_start }
import ./reading { Entry, max_file_size }
import ./steps

pub spec fn is_selected(choices: [Choice], file: [u8], byte: Int) -> Bool {
  any choice in choices { selects(choice, file, byte) }
}

pub proof fn every_selected_byte_is_on_a_row(file: [u8], choices: [Choice], byte: Int) {
  spec listing = listing_of(file, choices)

  require file.size <= max_file_size, is_selected(choices, file, byte)

  claim any at in 0..listing.size {
    covers(listing, at, byte) and line_at(listing, at) is some(:row(_))
  }

  dumping.an_unedited_listing_rebuilds_the_file(file, choices)
  promises.no_byte_is_left_out(listing, file, file, byte)
  lines_are_as_chosen(listing, 0, file, choices, 0, [], 0)
}

// That goes for each copy of a folded row. A row also starts at a multiple of 16, and is whole.
pub proof fn every_row_holds_a_selected_byte(
  file: [u8],
  choices: [Choice],
  at: Int,
  entry: Entry,
  fold: Int,
) {
  spec listing = listing_of(file, choices)
  spec start = entry.offset + 16 * fold

  require is_line_start(listing, at), line_at(listing, at) == :row(entry)
  require file.size <= max_file_size, 0 <= fold < entry.count

  claim start % 16 == 0 and entry.digits.size == min(16, file.size - start)
  claim any byte in start..start + entry.digits.size { is_selected(choices, file, byte) }

  lines_are_as_chosen(listing, 0, file, choices, 0, [], 0)
  prove is_as_chosen(listing, at, file, choices)
  prove is_listed(choices, file, start)
}

// Whether these are whole rows of the file, which are all listed.
spec fn are_rows(file: [u8], choices: [Choice], offset: Int, size: Int, count: Int) -> Bool {
  offset % 16 == 0 and every k in 0..count {
    size == min(16, file.size - (offset + 16 * k)) and is_listed(choices, file, offset + 16 * k)
  }
}

spec fn has_none_selected(file: [u8], choices: [Choice], start: Int, end: Int) -> Bool {
  every byte in start..end { not is_selected(choices, file, byte) }
}

spec fn is_as_chosen(listing: [u8], at: Int, file: [u8], choices: [Choice]) -> Bool {
  opaque

  if not is_line_start(listing, at) { return true }
  match line_at(listing, at) {
    some(:row(entry)) => are_rows(file, choices, entry.offset, entry.digits.size, entry.count)
    some(:keep(start, end)) => has_none_selected(file, choices, start, end)
    else => true
  }
}

// The same, of each line that starts in these `size` bytes of the listing.
spec fn are_as_chosen(listing: [u8], from: Int, size: Int, file: [u8], choices: [Choice]) -> Bool {
  every at in from..from + size { is_as_chosen(listing, at, file, choices) }
}

// What's known of the rows that `lines_from` has seen so far.
spec fn is_run(file: [u8], choices: [Choice], offset: Int, row: [u8], count: Int) -> Bool {
  0 <= offset
    and offset % 16 == 0
    and 0 <= count
    and offset + 16 * count <= file.size <= max_file_size
    and if row.is_empty() {
      has_none_selected(file, choices, offset, offset + 16 * count)
    } else {
      row.size == 16 and are_rows(file, choices, offset, 16, count)
    }
}

proof fn lines_are_as_chosen(
  listing: [u8],
  at: Int,
  file: [u8],
  choices: [Choice],
  offset: Int,
  row: [u8],
  count: Int,
) {
  spec next = offset + 16 * count

  require is_run(file, choices, offset, row, count)
  require 0 <= at <= listing.size, listing[at..] == lines_from(file, choices, offset, row, count)
  decreases file.size - next

  claim are_as_chosen(listing, at, listing.size - at, file, choices)

  if next + 16 > file.size {
    last_lines_are_as_chosen(listing, at, file, choices, offset, row, count)
  } else {
    next_row = if is_listed(choices, file, next) { file[next..next + 16] } else { [] }
    if next_row == row {
      lines_are_as_chosen(listing, at, file, choices, offset, row, count + 1)
    } else {
      line_is_as_chosen(listing, at, file, choices, offset, row, count)
      lines_are_as_chosen(
        listing,
        at + line_of(offset, row, count).size,
        file,
        choices,
        next,
        next_row,
        1,
      )
    }
  }
}

proof fn last_lines_are_as_chosen(
  listing: [u8],
  at: Int,
  file: [u8],
  choices: [Choice],
  offset: Int,
  row: [u8],
  count: Int,
) {
  spec next = offset + 16 * count
  spec is_rest_listed = is_listed(choices, file, next)
  spec last = end_line(file.size, checksum_of(file))

  require is_run(file, choices, offset, row, count), file.size < next + 16
  require 0 <= at <= listing.size,
    listing[at..] == last_lines(offset, row, count, file[next..], is_rest_listed) + last

  claim are_as_chosen(listing, at, listing.size - at, file, choices)

  if row.is_empty() and not is_rest_listed {
    keep_is_as_chosen(listing, at, file, choices, offset, file.size)
  } else {
    line_is_as_chosen(listing, at, file, choices, offset, row, count)
    rest_at = at + line_of(offset, row, count).size
    if is_rest_listed {
      run_is_as_chosen(listing, rest_at, file, choices, next, file[next..], 1)
    } else {
      keep_is_as_chosen(listing, rest_at, file, choices, next, file.size)
    }
  }

  dumping.end_line_reads_back(file.size, checksum_of(file))
  steps.line_is_found(listing, listing.size - last.size, last)
}

proof fn line_is_as_chosen(
  listing: [u8],
  at: Int,
  file: [u8],
  choices: [Choice],
  offset: Int,
  row: [u8],
  count: Int,
) {
  spec line = line_of(offset, row, count)

  require is_run(file, choices, offset, row, count), appears_at(listing, line, at)

  claim are_as_chosen(listing, at, line.size, file, choices)

  if row.is_empty() {
    keep_is_as_chosen(listing, at, file, choices, offset, offset + 16 * count)
  } else if count > 0 {
    run_is_as_chosen(listing, at, file, choices, offset, row, count)
  }
}

proof fn keep_is_as_chosen(
  listing: [u8],
  at: Int,
  file: [u8],
  choices: [Choice],
  start: Int,
  end: Int,
) {
  spec line = keep_line(start, end)

  require 0 <= start <= end <= max_file_size, has_none_selected(file, choices, start, end)
  require appears_at(listing, line, at)

  claim are_as_chosen(listing, at, line.size, file, choices)

  if start < end {
    dumping.keep_line_reads_back(start, end)
    steps.line_is_found(listing, at, line)
  }
}

proof fn run_is_as_chosen(
  listing: [u8],
  at: Int,
  file: [u8],
  choices: [Choice],
  offset: Int,
  row: [u8],
  count: Int,
) {
  spec line = run_line(offset, row, count)

  require 0 <= offset <= max_file_size, 1 <= count <= max_file_size, 1 <= row.size <= 16
  require are_rows(file, choices, offset, row.size, count), appears_at(listing, line, at)

  claim are_as_chosen(listing, at, line.size, file, choices)

  entry = Entry { offset, digits: row, characters: row.map(byte => shown(byte)), count }
  dumping.run_is_laid_out(entry)
  layout.laid_out_line_reads_back(line, layout.width_of(offset), entry)
  steps.line_is_found(listing, at, line)
}
