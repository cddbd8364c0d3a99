// Draws the lines of a listing. Each function puts its text at the start of `out`, and returns the
// text's size.
import ./model/dumping { end_line, keep_line, last_lines, line_of, run_line }
import ./model/layout { hex_text, width_of }
import ./rows { Row, row_size }

// The most digits that an Int has in decimal.
const max_decimal_size = 19

const max_count_size = " * ".size + max_decimal_size

// The words of an end line, which are longer than a keep line's.
const max_words_size = "  end, original size , checksum ".size + max_decimal_size

// The room that any line needs, with its LF. That's a row and its count, or else the words of a
// keep line or the end line, between two numbers.
pub const line_room =
  max(rows.max_text_size + max_count_size, max_words_size + 2 * rows.number_room) + 1

// The last run, a short row and the end line.
pub const ending_room = 3 * line_room

// Rows that follow one another and become one line, because they're identical, or because none of
// them is listed. `count` is 0 before its first row.
pub data Run { offset: Size, is_listed: Bool, row: Row, count: Size }

pub fn Run.end(self) -> Size { @offset + row_size * @count }

pub spec fn Run.listed_row(self) -> [u8] {
  if @is_listed { @row[..] } else { [] }
}

pub spec fn Run.line(self) -> List<u8> { line_of(@offset, @listed_row(), @count) }

pub fn draw_run(run: Run, edit out: [u8]) -> Size {
  require out.size >= line_room
  claim result <= line_room and out[..result] == run.line()

  if run.count == 0 { return 0 }
  if run.is_listed {
    draw_listed_run(run, edit out)
  } else {
    draw_keep(run.offset, run.end(), edit out)
  }
}

pub inline fn draw_listed_run(run: Run, edit out: [u8]) -> Size {
  require run.count > 0, out.size >= line_room
  claim result <= line_room and out[..result] == run_line(run.offset, run.row, run.count)

  var size = rows.write(run.offset, run.row, edit out)
  if run.count > 1 { size += draw_count(run.count, edit out[size..]) }
  out[size] = '\n'
  size + 1
}

// This doesn't format a Text, which would allocate for each line of a file with many short runs.
inline fn draw_count(count: Size, edit out: [u8]) -> Size {
  require count > 0, out.size >= max_count_size
  claim result <= max_count_size and out[..result] == " * ".bytes + decimal(count)

  size = " * ".size + count.ilog10() + 1
  out[..3].copy_from(" * ")
  var rest = count
  prove size == 3 + decimal(count).size
  for at in reverse 3..size {
    invariant out[..3] == " * " and size <= out.size
    invariant if at > 3 {
      decimal(rest).size == at - 3 and decimal(count) == decimal(rest) + out[at..size]
    } else {
      decimal(count) == out[3..size]
    }

    out[at] = '0' + u8(rest % 10)
    rest /= 10
  }

  size
}

// Draws all the lines that are left at the file's end. `rest` is what follows the last whole row.
pub fn draw_ending(
  run: Run,
  rest: [u8],
  is_rest_listed: Bool,
  checksum: u32,
  edit out: [u8],
) -> Size {
  require rest.size < row_size, out.size >= ending_room
  claim result <= out.size
    and out[..result]
      == last_lines(run.offset, run.listed_row(), run.count, rest, is_rest_listed)
        + end_line(run.end() + rest.size, checksum)

  written = draw_last_lines(run, rest, is_rest_listed, edit out)
  written + draw_end_line(run.end() + rest.size, checksum, edit out[written..])
}

fn draw_last_lines(run: Run, rest: [u8], is_rest_listed: Bool, edit out: [u8]) -> Size {
  require rest.size < row_size, out.size >= 2 * line_room
  claim result <= 2 * line_room
    and out[..result] == last_lines(run.offset, run.listed_row(), run.count, rest, is_rest_listed)

  file_size = run.end() + rest.size
  if not run.is_listed and not is_rest_listed { return draw_keep(run.offset, file_size, edit out) }
  written = draw_run(run, edit out)
  if is_rest_listed {
    return written + draw_short_row(run.end(), rest, edit out[written..])
  }

  written + draw_keep(run.end(), file_size, edit out[written..])
}

fn draw_short_row(offset: Size, rest: [u8], edit out: [u8]) -> Size {
  require rest.size < row_size, out.size >= line_room
  claim result <= line_room and out[..result] == run_line(offset, rest, min(rest.size, 1))

  if rest.is_empty() { return 0 }
  size = rows.write_short(offset, rest, edit out)
  out[size] = '\n'
  size + 1
}

fn draw_keep(start: Size, end: Size, edit out: [u8]) -> Size {
  require out.size >= line_room
  claim result <= line_room and out[..result] == keep_line(start, end)

  if end <= start { return 0 }
  draw_words_between(start, "  keep until ", end, edit out)
}

fn draw_end_line(file_size: Size, checksum: u32, edit out: [u8]) -> Size {
  require out.size >= line_room
  claim result <= line_room and out[..result] == end_line(file_size, checksum)

  draw_words_between(file_size, "  end, original size {file_size}, checksum ", checksum, edit out)
}

// Draws a whole line, whose two numbers are in hexadecimal. It's inline so that copying a keep
// line's words needs no call.
inline fn draw_words_between(first: Size, words: [u8], last: Size, edit out: [u8]) -> Size {
  require words.size <= max_words_size, out.size >= line_room
  claim result <= line_room
  claim out[..result]
    == hex_text(first, width_of(first)) + words + hex_text(last, width_of(last)) + ['\n']

  width = rows.write_number(first, edit out)
  out[width..width + words.size].copy_from(words)
  size = width + words.size + rows.write_number(last, edit out[width + words.size..])
  out[size] = '\n'
  size + 1
}
