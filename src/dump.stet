// Turns a file into a listing, a batch of rows at a time.
import cores
import io
import system
import tasks
import ./checksums
import ./drafts { Draft }
import ./model/checking { checksum_of }
import ./model/dumping { count_text, end_line, last_lines, lines_from, listing_of, run_line }
import ./outputs { Sent }
import ./rows { Row, row_size }

// The kernel takes a write fastest if it's large, and starts at a multiple of its size. A block
// should also stay in the processor's cache until it has been written.
const usual_block_size = 256 << 10

// A row's text, a count of up to 19 digits, and the line's ending.
const max_line_size = rows.max_text_size + " * ".size + 19 + 1

// The last run, a short row and the end line.
const max_ending_size = 3 * max_line_size

// Identical rows that follow one another, and become one line. `count` is 0 before the first row.
type Run { offset: Size, row: Row, count: Size }

fn Run.end(self) -> Size { @offset + row_size * @count }

spec fn Run.line(self) -> List<u8> { run_line(@offset, @row, @count) }

// The lines that are still to come, starting with this run's.
spec fn Run.lines_left(self, file: [u8]) -> List<u8> { lines_from(file, @offset, @row, @count) }

pub type Lister {
  input: io.Reader,
  run: Run = Run { offset: 0, row: [0; row_size], count: 0 },
  checksum: u32 = 0,
  has_ended: Bool = false,
}

pub fn Lister.new(take input: io.Reader) -> Lister {
  proved require input.position() == 0 and input.end == system.no_limit
  claim every file: List<u8> {
    result.is_in_step(file) and result.text_left(file) == listing_of(file)
  }

  Lister { input }
}

// The part of the file's listing that hasn't been written yet.
pub spec fn Lister.text_left(self, file: [u8]) -> List<u8> {
  if @has_ended { [] } else { @run.lines_left(file) }
}

// Whether it has read just the rows up to the end of its run, and has their checksum.
pub spec fn Lister.is_in_step(self, file: [u8]) -> Bool {
  at = @input.position()
  @has_ended
    or (@input.end == system.no_limit
      and at == @run.offset + row_size * @run.count
      and at <= file.size
      and @checksum == checksum_of(file[0..at]))
}

pub spec fn Lister.reads(self, file: [u8]) -> Bool {
  io.holds(@input.name, file) and @is_in_step(file)
}

// Passes on the lines as soon as their bytes have been read, for a pipe or a terminal.
pub fn Lister.write_listing(edit self, add: fn([u8]) fails io.Error) -> Sent {
  claim every file: List<u8> {
    if succeeds and (old self).reads(file) { result.bytes == (old self).text_left(file) }
  }

  var out = List.filled(usual_block_size, u8(0)), sent = Sent.nothing_at(0)
  while not @has_ended {
    invariant every file: List<u8> {
      if (old self).reads(file) {
        @is_in_step(file) and sent.bytes + @text_left(file) == (old self).text_left(file)
      }
    }

    written = @write_batch(edit out)
    sent.add(out[..written], (_, text) => add(text))
  }

  sent
}

// A part of the listing, and where it goes.
type Block { at: Size, text: List<u8> }

// Cuts a listing into blocks of one size. `rest` is what ran over the end of the last one.
type Blocks { lister: Lister, size: drafts.Step, rest: Block = Block { at: 0, text: [] } }

// One core draws the next block while another writes the last. A file takes one write at a time,
// and that's the slower half, so more cores wouldn't help.
pub fn save_listing(
  take input: io.Reader,
  draft: Draft,
  block_size: drafts.Step = usual_block_size,
) {
  proved require input.position() == 0 and input.end == system.no_limit

  var blocks = Blocks { lister: Lister(input), size: block_size }

  // A short listing isn't worth a thread.
  for _ in 0..4 {
    block = blocks.next() else return
    draft.write_at(block.at, block.text)
  }

  cores.at_most(2)
  _ = cores.fold_stream(
    blocks,
    Blocks.next,
    :any_order,
    (),
    block => draft.write_at(block.at, block.text),
    (edit _total, take _result) => {},
  )
}

spec fn Blocks.text_left(self, file: [u8]) -> List<u8> { @rest.text + @lister.text_left(file) }

fn Blocks.next(edit self) -> Block? {
  // Each block is the next part of the listing, at its place, and they go on until its end.
  claim @lister.input.name == old @lister.input.name
  claim if succeeds and result is some(block) {
    block.at == old @rest.at and @rest.at == block.at + block.text.size
  }

  claim every file: List<u8> {
    if succeeds and (old @lister).reads(file) {
      if result is some(block) {
        @lister.is_in_step(file) and (old self).text_left(file) == block.text + @text_left(file)
      } else {
        (old self).text_left(file) == []
      }
    }
  }

  if @lister.has_ended and @rest.text.is_empty() { return none }
  var text = List.filled(@size + max_ending_size, u8(0)), size = @rest.text.size
  text[..size].copy_from(@rest.text)
  while size < @size and not @lister.has_ended {
    invariant every file: List<u8> {
      if (old @lister).reads(file) {
        @lister.is_in_step(file)
          and (old self).text_left(file) == text[..size] + @lister.text_left(file)
      }
    }

    // A long run is read without anything being written, and Ctrl-C still has to stop it.
    if not tasks.yield_now() {
      fail io.Error { path: @lister.input.name, reason: :canceled }
    }

    size += @lister.write_batch(edit text[size..])
  }

  (at, end) = (@rest.at, min(size, @size))
  @rest = Block { at: at + end, text: copy text[end..size] }
  text.truncate(end)
  Block { at, text }
}

// Writes the lines for the next piece of the input, or as many as fit, and returns their size.
fn Lister.write_batch(edit self, edit out: [u8]) -> Size {
  require out.size >= max_ending_size
  proved require not @has_ended
  claim @input.name == old @input.name and if succeeds { result <= out.size }
  claim every file: List<u8> {
    if succeeds and (old self).reads(file) {
      @is_in_step(file) and (old self).text_left(file) == out[..result] + @text_left(file)
    }
  }

  if @input.fill(row_size) < row_size {
    @has_ended = true
    return write_ending(
      @run,
      @input.buffered(),
      checksums.update(@checksum, @input.buffered()),
      edit out,
    )
  }

  (used, written) = write_rows(@input.buffered(), edit @run, edit out)

  @checksum = checksums.update(@checksum, @input.buffered()[..used])
  @input.skip(used)
  written
}

// `rest` is what's left after the last whole row.
fn write_ending(run: Run, rest: [u8], checksum: u32, edit out: [u8]) -> Size {
  require rest.size < row_size, out.size >= max_ending_size
  claim result <= out.size and out[..result] == run.line() + last_lines(run.end(), rest, checksum)

  run_size = if run.count > 0 { write_run(run, edit out) } else { 0 }
  written = run_size + write_rest(run.end(), rest, edit out[run_size..])
  written + write_end_line(run.end() + rest.size, checksum, edit out[written..])
}

fn write_rest(offset: Size, rest: [u8], edit out: [u8]) -> Size {
  require rest.size < row_size, out.size >= max_line_size
  claim result <= max_line_size and out[..result] == run_line(offset, rest, min(rest.size, 1))

  if rest.is_empty() { return 0 }
  size = rows.write_short(offset, rest, edit out)
  out[size] = '\n'
  size + 1
}

fn write_end_line(file_size: Size, checksum: u32, edit out: [u8]) -> Size {
  require out.size >= max_line_size
  claim result <= max_line_size and out[..result] == end_line(file_size, checksum)

  words = "  end, original checksum "
  width = rows.write_number(file_size, edit out)
  out[width..width + words.size].copy_from(words)
  size = width + words.size + rows.write_number(checksum, edit out[width + words.size..])
  out[size] = '\n'
  size + 1
}

// Writes a line for each run that ends within `bytes`, until `out` is full. Returns how many bytes
// it used, and the size of their lines. The last run is left in `open_run`, since the next batch
// may continue it.
simd fn write_rows(bytes: [u8], edit open_run: Run, edit out: [u8]) -> (Size, Size) {
  spec start = old open_run.offset + row_size * old open_run.count
  claim result.0 <= bytes.size and result.1 <= out.size
  claim open_run.offset + row_size * open_run.count == start + result.0
  claim every file: List<u8> {
    if appears_at(file, bytes, start) {
      (old open_run).lines_left(file) == out[..result.1] + open_run.lines_left(file)
    }
  }

  var run = open_run, used: Size = 0, written: Size = 0
  while used <= bytes.size - row_size and written <= out.size - max_line_size {
    // What's been written, and then what's left, is all that was left at the start.
    invariant every file: List<u8> {
      if appears_at(file, bytes, start) {
        open_run.lines_left(file) == out[..written] + run.lines_left(file)
      }
    }

    row = rows.load(bytes, used)
    used += row_size
    if rows.is_same(row, run.row) {
      run.count += 1
    } else {
      if run.count > 0 {
        written += write_run(run, edit out[written..written + max_line_size])
      }

      run = Run { offset: run.end(), row, count: 1 }
    }
  }

  open_run = run
  (used, written)
}

inline fn write_run(run: Run, edit out: [u8]) -> Size {
  require run.count > 0, out.size >= max_line_size
  claim result <= max_line_size and out[..result] == run.line()

  var size = rows.write(run.offset, run.row, edit out)
  if run.count > 1 { size += write_count(run.count, edit out[size..]) }
  out[size] = '\n'
  size + 1
}

// This doesn't format a Text, which would allocate for each line of a file with many short runs.
inline fn write_count(count: Size, edit out: [u8]) -> Size {
  require count > 0, out.size >= 22
  claim result <= 22 and out[..result] == " * ".bytes + decimal(count)

  size = " * ".size + count.ilog10() + 1
  out[..3].copy_from(" * ")
  var rest = count
  prove size == 3 + decimal(count).size
  for at in reverse 3..size {
    invariant out[..3] == " * " and size <= out.size
    invariant if at > 3 {
      decimal(rest).size == at - 3 and decimal(count) == decimal(rest) + out[at..size]
    } else {
      decimal(count) == out[3..size]
    }

    out[at] = '0' + u8(rest % 10)
    rest /= 10
  }

  size
}
