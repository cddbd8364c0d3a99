// Works out which rows a dump lists, for one window of the file at a time.
import ./choices { Choice }
import ./rows { row_size }

pub type Selection { pub readonly choices: List<Choice> }

// With no choices, it's the whole file.
pub fn Selection.new(take chosen: List<Choice>) -> Selection {
  Selection { choices: if chosen.is_empty() { [choices.from_offset(0)] } else { chosen } }
}

// Returns whether each row of `window` is listed, including a short one at its end. The window is
// the part of the file at `offset`, which is a row's.
pub fn Selection.mark(self, window: [u8], offset: Size) -> List<Bool> {
  var marks = List.filled(window.size / row_size + 1, false)
  for choice in @choices {
    match choice {
      :range(start, size) => {
        (from, to) = (max(start - offset, 0), min(start + size - offset, window.size))
        if from < to { mark_bytes(from, to, edit marks) }
      }
    }
  }

  marks
}

// Marks the rows that hold any of the window's bytes from `start` up to `end`.
fn mark_bytes(start: Size, end: Size, edit marks: [Bool]) {
  marks[start / row_size..end.ceil_div(row_size)].fill(true)
}
