// Turns a file into a listing, a batch of rows at a time.
import io
import system
import ./checksums
import ./choices { Choice }
import ./model/checking { checksum_of }
import ./model/choosing { is_listed }
import ./model/dumping {
  count_text, end_line, keep_line, last_lines, line_of, lines_from, listing_of, run_line,
}
import ./outputs { Sent }
import ./rows { Row, row_size }
import ./selections { Selection }

// The kernel takes a write fastest if it's large, and starts at a multiple of its size. A block
// should also stay in the processor's cache until it has been written.
pub const usual_block_size = 256 << 10

// A row's text, a count of up to 19 digits, and the line's ending.
const max_line_size = rows.max_text_size + " * ".size + 19 + 1

// The last run, a short row and the end line.
pub const max_ending_size = 3 * max_line_size

// Rows that follow one another and become one line, because they're identical, or because none of
// them is listed. `count` is 0 before its first row.
type Run { offset: Size, is_listed: Bool, row: Row, count: Size }

fn Run.end(self) -> Size { @offset + row_size * @count }

spec fn Run.listed_row(self) -> [u8] {
  if @is_listed { @row[..] } else { [] }
}

spec fn Run.line(self) -> List<u8> { line_of(@offset, @listed_row(), @count) }

// The lines that are still to come, starting with this run's.
spec fn Run.lines_left(self, file: [u8], choices: [Choice]) -> List<u8> {
  lines_from(file, choices, @offset, @listed_row(), @count)
}

// The reader stays the selection's margin behind the run's end, and `checksum` covers the bytes
// before the reader.
pub type Lister {
  pub readonly input: io.Reader,
  pub readonly selection: Selection,
  run: Run = Run { offset: 0, is_listed: false, row: [0; row_size], count: 0 },
  checksum: u32 = 0,
  pub readonly has_ended: Bool = false,
}

pub fn Lister.new(take input: io.Reader, take selection: Selection) -> Lister {
  proved require input.position() == 0 and input.end == system.no_limit
  claim every file: List<u8> {
    result.is_in_step(file) and result.text_left(file) == listing_of(file, selection.choices)
  }

  Lister { input, selection }
}

// The part of the file's listing that hasn't been written yet.
pub spec fn Lister.text_left(self, file: [u8]) -> List<u8> {
  if @has_ended { [] } else { @run.lines_left(file, @selection.choices) }
}

// Whether the reader and the checksum are where they should be, for the rows of this file so far.
pub spec fn Lister.is_in_step(self, file: [u8]) -> Bool {
  (at, next) = (@input.position(), @run.offset + row_size * @run.count)
  @has_ended
    or (@input.end == system.no_limit
      and at == max(next - @selection.margin(), 0)
      and next % row_size == 0
      and next <= file.size
      and @checksum == checksum_of(file[0..at]))
}

pub spec fn Lister.reads(self, file: [u8]) -> Bool {
  io.holds(@input.name, file) and @is_in_step(file)
}

// Passes on the lines as soon as their bytes have been read, for a pipe or a terminal.
pub fn Lister.write_listing(edit self, add: fn([u8]) fails io.Error) -> Sent {
  claim every file: List<u8> {
    if succeeds and (old self).reads(file) { result.bytes == (old self).text_left(file) }
  }

  var out = List.filled(usual_block_size, u8(0)), sent = Sent.nothing_at(0)
  while not @has_ended {
    invariant every file: List<u8> {
      if (old self).reads(file) {
        @is_in_step(file) and sent.bytes + @text_left(file) == (old self).text_left(file)
      }
    }

    written = @write_batch(edit out)
    sent.add(out[..written], (_, text) => add(text))
  }

  sent
}

// Writes the lines for the next piece of the input, or as many as fit, and returns their size.
pub fn Lister.write_batch(edit self, edit out: [u8]) -> Size {
  require out.size >= max_ending_size
  proved require not @has_ended
  claim @input.name == old @input.name and if succeeds { result <= out.size }
  claim every file: List<u8> {
    if succeeds and (old self).reads(file) {
      @is_in_step(file) and (old self).text_left(file) == out[..result] + @text_left(file)
    }
  }

  (margin, behind) = (@selection.margin(), @run.end() - @input.position())
  wanted = behind + row_size + margin
  is_last = @input.fill(wanted) < wanted
  window = @input.buffered()
  marks = @selection.mark(window, @input.position())

  // A match that has only partly been read may still reach the rows in the margin.
  ready = window[behind..if is_last { window.size } else { window.size - margin }]
  first = behind / row_size
  if ready.size < row_size {
    @has_ended = true
    return write_ending(@run, ready, marks[first], checksums.update(@checksum, window), edit out)
  }

  (used, written) =
    write_marked_rows(ready, marks[first..first + ready.size / row_size], edit @run, edit out)

  passed = max(behind + used - margin, 0)
  @checksum = checksums.update(@checksum, window[..passed])
  @input.skip(passed)
  written
}

// `rest` is what's left after the last whole row.
fn write_ending(run: Run, rest: [u8], is_rest_listed: Bool, checksum: u32, edit out: [u8]) -> Size {
  require rest.size < row_size, out.size >= max_ending_size
  claim result <= out.size
    and out[..result]
      == last_lines(run.offset, run.listed_row(), run.count, rest, is_rest_listed)
        + end_line(run.end() + rest.size, checksum)

  written = write_last_lines(run, rest, is_rest_listed, edit out)
  written + write_end_line(run.end() + rest.size, checksum, edit out[written..])
}

fn write_last_lines(run: Run, rest: [u8], is_rest_listed: Bool, edit out: [u8]) -> Size {
  require rest.size < row_size, out.size >= 2 * max_line_size
  claim result <= 2 * max_line_size
    and out[..result] == last_lines(run.offset, run.listed_row(), run.count, rest, is_rest_listed)

  file_size = run.end() + rest.size
  if not run.is_listed and not is_rest_listed { return write_keep(run.offset, file_size, edit out) }
  written = write_line(run, edit out)
  if is_rest_listed {
    return written + write_rest(run.end(), rest, edit out[written..])
  }

  written + write_keep(run.end(), file_size, edit out[written..])
}

fn write_keep(start: Size, end: Size, edit out: [u8]) -> Size {
  require out.size >= max_line_size
  claim result <= max_line_size and out[..result] == keep_line(start, end)

  if end <= start { return 0 }
  words = "  keep until "
  width = rows.write_number(start, edit out)
  out[width..width + words.size].copy_from(words)
  size = width + words.size + rows.write_number(end, edit out[width + words.size..])
  out[size] = '\n'
  size + 1
}

fn write_rest(offset: Size, rest: [u8], edit out: [u8]) -> Size {
  require rest.size < row_size, out.size >= max_line_size
  claim result <= max_line_size and out[..result] == run_line(offset, rest, min(rest.size, 1))

  if rest.is_empty() { return 0 }
  size = rows.write_short(offset, rest, edit out)
  out[size] = '\n'
  size + 1
}

fn write_end_line(file_size: Size, checksum: u32, edit out: [u8]) -> Size {
  require out.size >= max_line_size
  claim result <= max_line_size and out[..result] == end_line(file_size, checksum)

  words = "  end, original size {file_size}, checksum "
  width = rows.write_number(file_size, edit out)
  out[width..width + words.size].copy_from(words)
  size = width + words.size + rows.write_number(checksum, edit out[width + words.size..])
  out[size] = '\n'
  size + 1
}

// Writes a line for each run that ends within `bytes`, until `out` is full. Returns how many bytes
// it used, and the size of their lines. The last run is left open, since the next batch may
// continue it. `marks` says which of the rows are listed.
fn write_marked_rows(bytes: [u8], marks: [Bool], edit run: Run, edit out: [u8]) -> (Size, Size) {
  require marks.size == bytes.size / row_size
  spec start = old run.offset + row_size * old run.count
  claim result.0 <= bytes.size and result.1 <= out.size
  claim run.offset + row_size * run.count == start + result.0
  claim every file: List<u8> {
    every chosen: List<Choice> {
      if appears_at(file, bytes, start) and are_marked(chosen, file, start, marks) {
        (old run).lines_left(file, chosen) == out[..result.1] + run.lines_left(file, chosen)
      }
    }
  }

  var used: Size = 0, written: Size = 0
  while used <= bytes.size - row_size and written <= out.size - max_line_size {
    invariant used <= bytes.size and used % row_size == 0 and written <= out.size
    invariant run.offset + row_size * run.count == start + used
    invariant every file: List<u8> {
      every chosen: List<Choice> {
        if appears_at(file, bytes, start) and are_marked(chosen, file, start, marks) {
          (old run).lines_left(file, chosen) == out[..written] + run.lines_left(file, chosen)
        }
      }
    }

    (size, text_size) =
      write_span(bytes[used..], marks[used / row_size..], edit run, edit out[written..])
    (used, written) = (used + size, written + text_size)
  }

  (used, written)
}

// Does that for as long as the rows' marks are like the run's. If the first isn't, this ends the
// run, and starts one of the other kind.
fn write_span(bytes: [u8], marks: [Bool], edit run: Run, edit out: [u8]) -> (Size, Size) {
  require marks.size == bytes.size / row_size, marks.size > 0, out.size >= max_line_size
  spec start = old run.offset + row_size * old run.count
  claim result.0 <= bytes.size and result.1 <= out.size and result.0 % row_size == 0
  claim run.offset + row_size * run.count == start + result.0
  claim every file: List<u8> {
    every chosen: List<Choice> {
      if appears_at(file, bytes, start) and are_marked(chosen, file, start, marks) {
        (old run).lines_left(file, chosen) == out[..result.1] + run.lines_left(file, chosen)
      }
    }
  }

  count = marks.find(not run.is_listed) else marks.size
  if count == 0 {
    written = write_line(run, edit out)
    run = Run { ..run, offset: run.end(), is_listed: not run.is_listed, count: 0 }
    return (0, written)
  }

  if run.is_listed {
    return write_rows(bytes[..row_size * count], edit run, edit out)
  }

  prove every file: List<u8> {
    every chosen: List<Choice> {
      if appears_at(file, bytes, start) and are_marked(chosen, file, start, marks) {
        lines_from(file, chosen, run.offset, [], run.count)
          == lines_from(file, chosen, run.offset, [], run.count + count)
      }
    }
  } by {
    kept_rows_add_up(file, chosen, run.offset, run.count, count)
  }

  run.count += count
  (row_size * count, 0)
}

proof fn kept_rows_add_up(file: [u8], chosen: [Choice], offset: Int, count: Int, more: Int) {
  require 0 <= offset, 0 <= count, 0 <= more, offset + row_size * (count + more) <= file.size
  require are_listed(chosen, file, offset + row_size * count, more, false)
  decreases more
  claim lines_from(file, chosen, offset, [], count)
    == lines_from(file, chosen, offset, [], count + more)

  if more > 0 { kept_rows_add_up(file, chosen, offset, count, more - 1) }
}

// Whether `marks` is right about each of the rows from `start` on.
spec fn are_marked(chosen: [Choice], file: [u8], start: Int, marks: [Bool]) -> Bool {
  every k in 0..marks.size { marks[k] == is_listed(chosen, file, start + row_size * k) }
}

// Whether `count` rows from `start` on are all listed, or else all left out.
spec fn are_listed(chosen: [Choice], file: [u8], start: Int, count: Int, mark: Bool) -> Bool {
  every k in 0..count { is_listed(chosen, file, start + row_size * k) == mark }
}

// Does what `write_marked_rows` does, for rows that are all listed.
simd fn write_rows(bytes: [u8], edit open_run: Run, edit out: [u8]) -> (Size, Size) {
  proved require open_run.is_listed
  spec start = old open_run.offset + row_size * old open_run.count
  claim result.0 <= bytes.size and result.1 <= out.size and result.0 % row_size == 0
  claim open_run.offset + row_size * open_run.count == start + result.0
  claim every file: List<u8> {
    every chosen: List<Choice> {
      if appears_at(file, bytes, start)
          and are_listed(chosen, file, start, bytes.size / row_size, true) {
        (old open_run).lines_left(file, chosen)
          == out[..result.1] + open_run.lines_left(file, chosen)
      }
    }
  }

  var run = open_run, used: Size = 0, written: Size = 0
  while used <= bytes.size - row_size and written <= out.size - max_line_size {
    // What's been written, and then what's left, is all that was left at the start.
    invariant every file: List<u8> {
      every chosen: List<Choice> {
        if appears_at(file, bytes, start)
            and are_listed(chosen, file, start, bytes.size / row_size, true) {
          open_run.lines_left(file, chosen) == out[..written] + run.lines_left(file, chosen)
        }
      }
    }

    row = rows.load(bytes, used)
    used += row_size
    if rows.is_same(row, run.row) {
      run.count += 1
    } else {
      if run.count > 0 {
        written += write_run(run, edit out[written..written + max_line_size])
      }

      run = Run { offset: run.end(), is_listed: true, row, count: 1 }
    }
  }

  open_run = run
  (used, written)
}

fn write_line(run: Run, edit out: [u8]) -> Size {
  require out.size >= max_line_size
  claim result <= max_line_size and out[..result] == run.line()

  if run.count == 0 { return 0 }
  if run.is_listed { write_run(run, edit out) } else { write_keep(run.offset, run.end(), edit out) }
}

inline fn write_run(run: Run, edit out: [u8]) -> Size {
  require run.count > 0, out.size >= max_line_size
  claim result <= max_line_size and out[..result] == run_line(run.offset, run.row, run.count)

  var size = rows.write(run.offset, run.row, edit out)
  if run.count > 1 { size += write_count(run.count, edit out[size..]) }
  out[size] = '\n'
  size + 1
}

// This doesn't format a Text, which would allocate for each line of a file with many short runs.
inline fn write_count(count: Size, edit out: [u8]) -> Size {
  require count > 0, out.size >= 22
  claim result <= 22 and out[..result] == " * ".bytes + decimal(count)

  size = " * ".size + count.ilog10() + 1
  out[..3].copy_from(" * ")
  var rest = count
  prove size == 3 + decimal(count).size
  for at in reverse 3..size {
    invariant out[..3] == " * " and size <= out.size
    invariant if at > 3 {
      decimal(rest).size == at - 3 and decimal(count) == decimal(rest) + out[at..size]
    } else {
      decimal(count) == out[3..size]
    }

    out[at] = '0' + u8(rest % 10)
    rest /= 10
  }

  size
}
