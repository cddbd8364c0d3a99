// Follows a file a batch of rows at a time, and finds the runs that become the lines of its
// listing.
import io
import system
import ./checksums
import ./choices { Choice }
import ./drawing { Run, draw_ending, draw_listed_run, draw_run, ending_room, line_room }
import ./model/checking { checksum_of }
import ./model/choosing { is_listed }
import ./model/dumping { lines_from, listing_of }
import ./outputs { Sent }
import ./rows { row_size }
import ./selections { Selection }

// The kernel takes a write fastest if it's large, and starts at a multiple of its size. A block
// should also stay in the processor's cache until it has been written.
pub const usual_block_size = 256 << 10

// The lines that are still to come, starting with this run's.
spec fn lines_left(run: Run, file: [u8], choices: [Choice]) -> List<u8> {
  lines_from(file, choices, run.offset, run.listed_row(), run.count)
}

// The reader stays the selection's margin behind the run's end, and `checksum` covers the bytes
// before the reader.
pub type Lister {
  pub readonly input: io.Reader,
  pub readonly selection: Selection,
  run: Run = Run { offset: 0, is_listed: false, row: [0; row_size], count: 0 },
  checksum: u32 = 0,
  pub readonly has_ended: Bool = false,
}

pub fn Lister.new(take input: io.Reader, take selection: Selection) -> Lister {
  proved require input.position() == 0 and input.end == system.no_limit
  claim every file: List<u8> {
    result.is_in_step(file) and result.text_left(file) == listing_of(file, selection.choices)
  }

  Lister { input, selection }
}

// The part of the file's listing that hasn't been written yet.
pub spec fn Lister.text_left(self, file: [u8]) -> List<u8> {
  if @has_ended { [] } else { lines_left(@run, file, @selection.choices) }
}

// Whether the reader and the checksum are where they should be, for the rows of this file so far.
pub spec fn Lister.is_in_step(self, file: [u8]) -> Bool {
  (at, next) = (@input.position(), @run.offset + row_size * @run.count)
  @has_ended
    or (@input.end == system.no_limit
      and at == max(next - @selection.margin(), 0)
      and next % row_size == 0
      and next <= file.size
      and @checksum == checksum_of(file[0..at]))
}

pub spec fn Lister.reads(self, file: [u8]) -> Bool {
  io.holds(@input.name, file) and @is_in_step(file)
}

// Passes on the lines as soon as their bytes have been read, for a pipe or a terminal.
pub fn Lister.write_listing(edit self, add: fn([u8]) fails io.Error) -> Sent {
  claim every file: List<u8> {
    if succeeds and (old self).reads(file) { result.bytes == (old self).text_left(file) }
  }

  var out = List.filled(usual_block_size, u8(0)), sent = Sent.nothing_at(0)
  while not @has_ended {
    invariant every file: List<u8> {
      if (old self).reads(file) {
        @is_in_step(file) and sent.bytes + @text_left(file) == (old self).text_left(file)
      }
    }

    written = @list_batch(edit out)
    sent.add(out[..written], (_, text) => add(text))
  }

  sent
}

// Writes the lines for the next piece of the input, or as many as fit, and returns their size.
pub fn Lister.list_batch(edit self, edit out: [u8]) -> Size {
  require out.size >= ending_room
  proved require not @has_ended
  claim @input.name == old @input.name and if succeeds { result <= out.size }
  claim every file: List<u8> {
    if succeeds and (old self).reads(file) {
      @is_in_step(file) and (old self).text_left(file) == out[..result] + @text_left(file)
    }
  }

  (margin, behind) = (@selection.margin(), @run.end() - @input.position())
  wanted = behind + row_size + margin
  is_last = @input.fill(wanted) < wanted
  window = @input.buffered()
  marks = @selection.mark(window, @input.position())

  // A match that has only partly been read may still reach the rows in the margin.
  ready = window[behind..if is_last { window.size } else { window.size - margin }]
  first = behind / row_size
  if ready.size < row_size {
    @has_ended = true
    return draw_ending(@run, ready, marks[first], checksums.update(@checksum, window), edit out)
  }

  (used, written) =
    list_marked_rows(ready, marks[first..first + ready.size / row_size], edit @run, edit out)

  passed = max(behind + used - margin, 0)
  @checksum = checksums.update(@checksum, window[..passed])
  @input.skip(passed)
  written
}

// Writes a line for each run that ends within `bytes`, until `out` is full. Returns how many bytes
// it used, and the size of their lines. The last run is left open, since the next batch may
// continue it. `marks` says which of the rows are listed.
fn list_marked_rows(bytes: [u8], marks: [Bool], edit run: Run, edit out: [u8]) -> (Size, Size) {
  require marks.size == bytes.size / row_size
  spec start = old run.offset + row_size * old run.count
  claim result.0 <= bytes.size and result.1 <= out.size
  claim run.offset + row_size * run.count == start + result.0
  claim every file: List<u8> {
    every chosen: List<Choice> {
      if appears_at(file, bytes, start) and are_marked(chosen, file, start, marks) {
        lines_left(old run, file, chosen) == out[..result.1] + lines_left(run, file, chosen)
      }
    }
  }

  var used: Size = 0, written: Size = 0
  while used <= bytes.size - row_size and written <= out.size - line_room {
    invariant used <= bytes.size and used % row_size == 0 and written <= out.size
    invariant run.offset + row_size * run.count == start + used
    invariant every file: List<u8> {
      every chosen: List<Choice> {
        if appears_at(file, bytes, start) and are_marked(chosen, file, start, marks) {
          lines_left(old run, file, chosen) == out[..written] + lines_left(run, file, chosen)
        }
      }
    }

    (size, text_size) =
      list_span(bytes[used..], marks[used / row_size..], edit run, edit out[written..])
    (used, written) = (used + size, written + text_size)
  }

  (used, written)
}

// Does that for as long as the rows' marks are like the run's. If the first isn't, this ends the
// run, and starts one of the other kind.
fn list_span(bytes: [u8], marks: [Bool], edit run: Run, edit out: [u8]) -> (Size, Size) {
  require marks.size == bytes.size / row_size, marks.size > 0, out.size >= line_room
  spec start = old run.offset + row_size * old run.count
  claim result.0 <= bytes.size and result.1 <= out.size and result.0 % row_size == 0
  claim run.offset + row_size * run.count == start + result.0
  claim every file: List<u8> {
    every chosen: List<Choice> {
      if appears_at(file, bytes, start) and are_marked(chosen, file, start, marks) {
        lines_left(old run, file, chosen) == out[..result.1] + lines_left(run, file, chosen)
      }
    }
  }

  count = marks.find(not run.is_listed) else marks.size
  if count == 0 {
    written = draw_run(run, edit out)
    run = Run { ..run, offset: run.end(), is_listed: not run.is_listed, count: 0 }
    return (0, written)
  }

  if run.is_listed {
    return list_rows(bytes[..row_size * count], edit run, edit out)
  }

  prove every file: List<u8> {
    every chosen: List<Choice> {
      if appears_at(file, bytes, start) and are_marked(chosen, file, start, marks) {
        lines_from(file, chosen, run.offset, [], run.count)
          == lines_from(file, chosen, run.offset, [], run.count + count)
      }
    }
  } by {
    kept_rows_add_up(file, chosen, run.offset, run.count, count)
  }

  run.count += count
  (row_size * count, 0)
}

proof fn kept_rows_add_up(file: [u8], chosen: [Choice], offset: Int, count: Int, more: Int) {
  require 0 <= offset, 0 <= count, 0 <= more, offset + row_size * (count + more) <= file.size
  require are_listed(chosen, file, offset + row_size * count, more, false)
  decreases more
  claim lines_from(file, chosen, offset, [], count)
    == lines_from(file, chosen, offset, [], count + more)

  if more > 0 { kept_rows_add_up(file, chosen, offset, count, more - 1) }
}

// Whether `marks` is right about each of the rows from `start` on.
spec fn are_marked(chosen: [Choice], file: [u8], start: Int, marks: [Bool]) -> Bool {
  every k in 0..marks.size { marks[k] == is_listed(chosen, file, start + row_size * k) }
}

// Whether `count` rows from `start` on are all listed, or else all left out.
spec fn are_listed(chosen: [Choice], file: [u8], start: Int, count: Int, mark: Bool) -> Bool {
  every k in 0..count { is_listed(chosen, file, start + row_size * k) == mark }
}

// Does what `list_marked_rows` does, for rows that are all listed.
simd fn list_rows(bytes: [u8], edit open_run: Run, edit out: [u8]) -> (Size, Size) {
  proved require open_run.is_listed
  spec start = old open_run.offset + row_size * old open_run.count
  claim result.0 <= bytes.size and result.1 <= out.size and result.0 % row_size == 0
  claim open_run.offset + row_size * open_run.count == start + result.0
  claim every file: List<u8> {
    every chosen: List<Choice> {
      if appears_at(file, bytes, start)
          and are_listed(chosen, file, start, bytes.size / row_size, true) {
        lines_left(old open_run, file, chosen)
          == out[..result.1] + lines_left(open_run, file, chosen)
      }
    }
  }

  var run = open_run, used: Size = 0, written: Size = 0
  while used <= bytes.size - row_size and written <= out.size - line_room {
    // What's been written, and then what's left, is all that was left at the start.
    invariant every file: List<u8> {
      every chosen: List<Choice> {
        if appears_at(file, bytes, start)
            and are_listed(chosen, file, start, bytes.size / row_size, true) {
          lines_left(open_run, file, chosen) == out[..written] + lines_left(run, file, chosen)
        }
      }
    }

    row = rows.load(bytes, used)
    used += row_size
    if rows.is_same(row, run.row) {
      run.count += 1
    } else {
      if run.count > 0 {
        written += draw_listed_run(run, edit out[written..written + line_room])
      }

      run = Run { offset: run.end(), is_listed: true, row, count: 1 }
    }
  }

  open_run = run
  (used, written)
}
