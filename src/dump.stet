// Turns a file into a listing, a batch of rows at a time.
import crc
import io
import ./drafts { Draft }
import ./rows { Row, row_size }

// A batch's text should stay in the processor's cache until it has been written.
const batch_rows = 4096

// A row's text, a count of up to 19 digits, and the line's ending.
const max_line_size = rows.max_text_size + " * ".size + 19 + 1

// Identical rows that follow one another, and become one line. `count` is 0 before the first row.
type Run { offset: Size, row: Row, count: Size }

fn Run.end(self) -> Size { @offset + row_size * @count }

pub fn save_listing(edit input: io.Reader, draft: Draft) {
  var at: Size = 0
  write_listing(edit input, text => {
    draft.write_at(at, text)
    at += text.size
  })
}

pub fn write_listing(edit input: io.Reader, add: fn([u8]) fails io.Error) {
  var out = List.filled(batch_rows * max_line_size, u8(0))
  var run = Run { offset: 0, row: [0; row_size], count: 0 }, checksum: u32 = 0
  while input.fill(row_size) >= row_size {
    size = min(input.buffered().size / row_size, batch_rows) * row_size
    batch = input.buffered()[..size]
    checksum = crc.crc32(checksum, batch)
    written = write_rows(batch, edit run, edit out)
    add(out[..written])
    input.skip(size)
  }

  if run.count > 0 {
    written = write_run(run, edit out)
    add(out[..written])
  }

  rest = input.buffered()
  if not rest.is_empty() {
    written = rows.write_short(run.end(), rest, edit out)
    add(concat([out[..written], "\n"]))
  }

  add("{(run.end() + rest.size).hex(8)}  end, original crc32 {crc.crc32(checksum, rest).hex(8)}\n")
}

// Writes a line for each run that ends within `bytes`, and returns the size of those lines. The
// last run is left in `open_run`, since the next batch may continue it.
simd fn write_rows(bytes: [u8], edit open_run: Run, edit out: [u8]) -> Size {
  require bytes.size % row_size == 0, out.size >= bytes.size / row_size * max_line_size

  var run = open_run, written: Size = 0
  for index in 0..bytes.size / row_size {
    row = rows.load(bytes, index * row_size)
    if rows.is_same(row, run.row) {
      run.count += 1
    } else {
      if run.count > 0 {
        written += write_run(run, edit out[written..written + max_line_size])
      }

      run = Run { offset: run.end(), row, count: 1 }
    }
  }

  open_run = run
  written
}

inline fn write_run(run: Run, edit out: [u8]) -> Size {
  require run.count > 0, out.size >= max_line_size

  var size = rows.write(run.offset, run.row, edit out)
  if run.count > 1 { size += write_count(run.count, edit out[size..]) }
  out[size] = '\n'
  size + 1
}

// This doesn't format a Text, which would allocate for each line of a file with many short runs.
inline fn write_count(count: Size, edit out: [u8]) -> Size {
  require count > 0

  size = " * ".size + count.ilog10() + 1
  out[..3].copy_from(" * ")
  var rest = count
  for at in reverse 3..size {
    out[at] = '0' + u8(rest % 10)
    rest /= 10
  }

  size
}
