// Why the matches that are found in a window mark the rows that the whole file's would.
part of selections

// Whether a window's row holds any of its bytes from `start` up to `end`.
spec fn overlaps(index: Int, start: Int, end: Int) -> Bool {
  start < end and start < row_size * (index + 1) and row_size * index < end
}

// Whether it holds part of a match that starts before `limit`.
spec fn has_match(window: [u8], pattern: [u8], index: Int, limit: Int) -> Bool {
  any at in 0..limit {
    appears_at(window, pattern, at) and overlaps(index, at, at + pattern.size)
  }
}

proof fn window_decides(choice: Choice, file: [u8], window: [u8], offset: Int, index: Int) {
  spec margin = if choice is :pattern(_) { choices.max_pattern_size } else { 0 }
  spec row = offset + row_size * index

  require 0 <= index, surrounds(file, window, offset, index, margin)

  claim selects_row(choice, file, row) == match choice {
    :range(start, size) =>
      overlaps(index, max(start - offset, 0), min(start + size - offset, window.size))
    :pattern(pattern) => has_match(window, pattern, index, window.size)
  }

  match choice {
    :range(start, size) => {
      prove if overlaps(index, max(start - offset, 0), min(start + size - offset, window.size)) {
        selects(choice, file, max(start, row))
      }
    }
    :pattern(pattern) => {
      prove every at in row - pattern.size + 1..row + row_size {
        appears_at(file, pattern, at) == appears_at(window, pattern, at - offset)
      }

      prove every at in 0..window.size {
        if appears_at(window, pattern, at) and overlaps(index, at, at + pattern.size) {
          selects_row(choice, file, row)
        }
      } by {
        prove selects(choice, file, max(offset + at, row))
      }
    }
  }
}
