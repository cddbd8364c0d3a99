// Works out which rows a dump lists, for one window of the file at a time.
import ./choices { Choice, Pattern }
import ./rows { row_size }

// `has_matched` says, for each choice, whether it has selected any byte so far.
pub type Selection { pub readonly choices: List<Choice>, pub readonly has_matched: List<Bool> }
  where has_matched.size == choices.size

// With no choices, it's the whole file.
pub fn Selection.new(take given: List<Choice>) -> Selection {
  chosen: List<Choice> = if given.is_empty() { [choices.from_offset(0)] } else { given }
  Selection { has_matched: List.filled(chosen.size, false), choices: chosen }
}

// How many bytes on each side of a row have a say in whether it's listed, in whole rows.
pub fn Selection.margin(self) -> Size {
  if @choices.any(choice => choice is :pattern(_)) { choices.max_pattern_size } else { 0 }
}

// Returns whether each row of `window` is listed, including a short one at its end. The window is
// the part of the file at `offset`, which is a row's. A row's mark is only right if the window has
// its margins, or as much of them as the file does.
pub fn Selection.mark(edit self, window: [u8], offset: Size) -> List<Bool> {
  var marks = List.filled(window.size / row_size + 1, false)
  for index, choice in @choices {
    is_found = match choice {
      :range(start, size) =>
        mark_range(window.size, start - offset, start + size - offset, edit marks)
      :pattern(pattern) => mark_matches(window, pattern, edit marks)
    }

    if is_found { @has_matched[index] = true }
  }

  marks
}

// The range counts from the window's start. Returns whether any of it is in the window.
fn mark_range(window_size: Size, start: Int, end: Int, edit marks: [Bool]) -> Bool {
  (from, to) = (max(start, 0), min(end, window_size))
  if from < to { mark_bytes(from, to, edit marks) }
  from < to
}

// Returns whether there's any match.
//
// Matches may overlap, and a run of zeros can have one at every byte. So each search skips those
// that end in a row that's marked already, which leaves at most one search for each row.
fn mark_matches(window: [u8], pattern: Pattern, edit marks: [Bool]) -> Bool {
  var from: Size = 0
  while window[from..].find_bytes(pattern) is some(distance) {
    end = from + distance + pattern.size
    mark_bytes(from + distance, end, edit marks)
    from = min(end.round_up(row_size), window.size) - pattern.size + 1
  }

  from > 0
}

// Marks the rows that hold any of the window's bytes from `start` up to `end`.
fn mark_bytes(start: Size, end: Size, edit marks: [Bool]) {
  marks[start / row_size..end.ceil_div(row_size)].fill(true)
}
