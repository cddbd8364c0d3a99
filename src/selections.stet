// Works out which rows a dump lists, for one window of the file at a time.
import ./choices { Choice, Pattern }
import ./rows { row_size }

pub type Selection { pub readonly choices: List<Choice> }

// With no choices, it's the whole file.
pub fn Selection.new(take chosen: List<Choice>) -> Selection {
  Selection { choices: if chosen.is_empty() { [choices.from_offset(0)] } else { chosen } }
}

// How many bytes on each side of a row have a say in whether it's listed, in whole rows.
pub fn Selection.margin(self) -> Size {
  if @choices.any(choice => choice is :pattern(_)) { choices.max_pattern_size } else { 0 }
}

// Returns whether each row of `window` is listed, including a short one at its end. The window is
// the part of the file at `offset`, which is a row's. A row's mark is only right if the window has
// its margins, or as much of them as the file does.
pub fn Selection.mark(self, window: [u8], offset: Size) -> List<Bool> {
  var marks = List.filled(window.size / row_size + 1, false)
  for choice in @choices {
    match choice {
      :range(start, size) => {
        (from, to) = (max(start - offset, 0), min(start + size - offset, window.size))
        if from < to { mark_bytes(from, to, edit marks) }
      }
      :pattern(pattern) => mark_matches(window, pattern, edit marks)
    }
  }

  marks
}

// Matches may overlap, and a run of zeros can have one at every byte. So each search skips those
// that end in a row that's marked already, which leaves at most one search for each row.
fn mark_matches(window: [u8], pattern: Pattern, edit marks: [Bool]) {
  var from: Size = 0
  while window[from..].find_bytes(pattern) is some(distance) {
    end = from + distance + pattern.size
    mark_bytes(from + distance, end, edit marks)
    from = min(end.round_up(row_size), window.size) - pattern.size + 1
  }
}

// Marks the rows that hold any of the window's bytes from `start` up to `end`.
fn mark_bytes(start: Size, end: Size, edit marks: [Bool]) {
  marks[start / row_size..end.ceil_div(row_size)].fill(true)
}
