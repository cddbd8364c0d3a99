// Works out which rows a dump lists, for one window of the file at a time.
part proofs/selections

import ./choices { Choice, Pattern }
import ./model/choosing { is_listed, selects, selects_row }
import ./rows { row_size }

// `has_matched` says, for each choice, whether it has selected any byte so far.
pub type Selection { pub readonly choices: List<Choice>, pub readonly has_matched: List<Bool> }
  where has_matched.size == choices.size

// With no choices, it's the whole file.
pub fn Selection.new(take given: List<Choice>) -> Selection {
  claim if not given.is_empty() { result.choices == given }
  claim every file: List<u8> {
    every offset in 0..file.size {
      if given.is_empty() { is_listed(result.choices, file, offset) }
    }
  }

  chosen: List<Choice> = if given.is_empty() { [choices.from_offset(0)] } else { given }
  Selection { has_matched: List.filled(chosen.size, false), choices: chosen }
}

// How many bytes on each side of a row have a say in whether it's listed, in whole rows.
pub fn Selection.margin(self) -> Size {
  if @choices.any(choice => choice is :pattern(_)) { choices.max_pattern_size } else { 0 }
}

// Whether the window is the file's at `offset`, and has its row at `index` with a margin on each
// side, or as much of that as the file does.
pub spec fn surrounds(file: [u8], window: [u8], offset: Int, index: Int, margin: Int) -> Bool {
  appears_at(file, window, offset)
    and (offset == 0 or row_size * index >= margin)
    and (offset + window.size == file.size or row_size * (index + 1) + margin <= window.size)
}

// Returns whether each row of `window` is listed, including a short one at its end. The window is
// the part of the file at `offset`, which is a row's. A mark too near its edges may be missing.
pub fn Selection.mark(edit self, window: [u8], offset: Size) -> List<Bool> {
  claim @choices == old @choices and @margin() == (old self).margin()
  claim result.size == window.size / row_size + 1
  claim every file: List<u8> {
    every k in 0..result.size {
      if surrounds(file, window, offset, k, @margin()) {
        result[k] == is_listed(@choices, file, offset + row_size * k)
      }
    }
  }

  var marks = List.filled(window.size / row_size + 1, false)
  for index, choice in @choices {
    invariant marks.size == window.size / row_size + 1
    invariant every file: List<u8> {
      every k in 0..marks.size {
        if surrounds(file, window, offset, k, @margin()) {
          marks[k] == any j in 0..index { selects_row(@choices[j], file, offset + row_size * k) }
        }
      }
    }

    if mark_choice(choice, window, offset, edit marks) { @has_matched[index] = true }
  }

  marks
}

// Returns whether the choice selects any of the window's bytes.
fn mark_choice(choice: Choice, window: [u8], offset: Size, edit marks: [Bool]) -> Bool {
  require marks.size > window.size / row_size

  spec margin = if choice is :pattern(_) { choices.max_pattern_size } else { 0 }
  claim every file: List<u8> {
    every k in 0..marks.size {
      if surrounds(file, window, offset, k, margin) {
        marks[k] == ((old marks)[k] or selects_row(choice, file, offset + row_size * k))
      }
    }
  } by {
    window_decides(choice, file, window, offset, k)
  }

  match choice {
    :range(start, size) => {
      (from, to) = (max(start - offset, 0), min(start + size - offset, window.size))
      if from < to { mark_bytes(from, to, edit marks) }
      from < to
    }
    :pattern(pattern) => mark_matches(window, pattern, edit marks)
  }
}

// Returns whether there's any match.
//
// Matches may overlap, and a run of zeros can have one at every byte. So each search skips those
// that end in a row that's marked already, which leaves at most one search for each row.
fn mark_matches(window: [u8], pattern: Pattern, edit marks: [Bool]) -> Bool {
  require marks.size > window.size / row_size
  claim result == window.contains(pattern)
  claim every k in 0..marks.size {
    marks[k] == ((old marks)[k] or has_match(window, pattern, k, window.size))
  }

  var from: Size = 0
  while window[from..].find_bytes(pattern) is some(distance) {
    invariant every k in 0..marks.size {
      marks[k] == ((old marks)[k] or has_match(window, pattern, k, from))
    }

    end = from + distance + pattern.size
    mark_bytes(from + distance, end, edit marks)
    from = min(end.round_up(row_size), window.size) - pattern.size + 1
  }

  from > 0
}

// Marks the rows that hold any of the window's bytes from `start` up to `end`.
fn mark_bytes(start: Size, end: Size, edit marks: [Bool]) {
  require start < end <= row_size * marks.size
  claim every k in 0..marks.size { marks[k] == ((old marks)[k] or overlaps(k, start, end)) }

  marks[start / row_size..end.ceil_div(row_size)].fill(true)
}
