// Turns a file into a listing, a batch of rows at a time.
import cores
import crc
import io
import tasks
import ./drafts { Draft }
import ./rows { Row, row_size }

// The kernel takes a write fastest if it's large, and starts at a multiple of its size. A block
// should also stay in the processor's cache until it has been written.
const usual_block_size = 256 << 10

// A row's text, a count of up to 19 digits, and the line's ending.
const max_line_size = rows.max_text_size + " * ".size + 19 + 1

// The last run, a short row and the end line.
const max_ending_size = 3 * max_line_size

// Identical rows that follow one another, and become one line. `count` is 0 before the first row.
type Run { offset: Size, row: Row, count: Size }

fn Run.end(self) -> Size { @offset + row_size * @count }

pub type Lister {
  input: io.Reader,
  run: Run = Run { offset: 0, row: [0; row_size], count: 0 },
  checksum: u32 = 0,
  has_ended: Bool = false,
}

pub fn Lister.new(take input: io.Reader) -> Lister { Lister { input } }

// Passes on the lines as soon as their bytes have been read, for a pipe or a terminal.
pub fn Lister.write_listing(edit self, add: fn([u8]) fails io.Error) {
  var out = List.filled(usual_block_size, u8(0))
  while not @has_ended {
    written = @write_batch(edit out)
    add(out[..written])
  }
}

// A part of the listing, and where it goes.
type Block { at: Size, text: List<u8> }

// Cuts a listing into blocks of one size. `rest` is what ran over the end of the last one.
type Blocks { lister: Lister, size: drafts.Step, rest: Block = Block { at: 0, text: [] } }

// One core draws the next block while another writes the last. A file takes one write at a time,
// and that's the slower half, so more cores wouldn't help.
pub fn save_listing(
  take input: io.Reader,
  draft: Draft,
  block_size: drafts.Step = usual_block_size,
) {
  var blocks = Blocks { lister: Lister(input), size: block_size }

  // A short listing isn't worth a thread.
  for _ in 0..4 {
    block = blocks.next() else return
    draft.write_at(block.at, block.text)
  }

  cores.at_most(2)
  _ = cores.fold_stream(
    blocks,
    Blocks.next,
    :any_order,
    (),
    block => draft.write_at(block.at, block.text),
    (edit _total, take _result) => {},
  )
}

fn Blocks.next(edit self) -> Block? {
  if @lister.has_ended and @rest.text.is_empty() { return none }
  var text = List.filled(@size + max_ending_size, u8(0)), size = @rest.text.size
  text[..size].copy_from(@rest.text)
  while size < @size and not @lister.has_ended {
    // A long run is read without anything being written, and Ctrl-C still has to stop it.
    if not tasks.yield_now() {
      fail io.Error { path: @lister.input.name, reason: :canceled }
    }

    size += @lister.write_batch(edit text[size..])
  }

  (at, end) = (@rest.at, min(size, @size))
  @rest = Block { at: at + end, text: copy text[end..size] }
  text.truncate(end)
  Block { at, text }
}

// Writes the lines for the next piece of the input, or as many as fit, and returns their size.
fn Lister.write_batch(edit self, edit out: [u8]) -> Size {
  require out.size >= max_ending_size

  if @input.fill(row_size) < row_size { return @write_ending(edit out) }
  (used, written) = write_rows(@input.buffered(), edit @run, edit out)
  @checksum = crc.crc32(@checksum, @input.buffered()[..used])
  @input.skip(used)
  written
}

fn Lister.write_ending(edit self, edit out: [u8]) -> Size {
  require out.size >= max_ending_size

  var written = if @run.count > 0 { write_run(@run, edit out) } else { 0 }
  rest = @input.buffered()
  if not rest.is_empty() {
    written += rows.write_short(@run.end(), rest, edit out[written..])
    out[written] = '\n'
    written += 1
  }

  checksum = crc.crc32(@checksum, rest)
  end_line = "{(@run.end() + rest.size).hex(8)}  end, original crc32 {checksum.hex(8)}\n"
  out[written..written + end_line.size].copy_from(end_line)
  @has_ended = true
  written + end_line.size
}

// Writes a line for each run that ends within `bytes`, until `out` is full. Returns how many bytes
// it used, and the size of their lines. The last run is left in `open_run`, since the next batch
// may continue it.
simd fn write_rows(bytes: [u8], edit open_run: Run, edit out: [u8]) -> (Size, Size) {
  var run = open_run, used: Size = 0, written: Size = 0
  while used <= bytes.size - row_size and written <= out.size - max_line_size {
    row = rows.load(bytes, used)
    used += row_size
    if rows.is_same(row, run.row) {
      run.count += 1
    } else {
      if run.count > 0 {
        written += write_run(run, edit out[written..written + max_line_size])
      }

      run = Run { offset: run.end(), row, count: 1 }
    }
  }

  open_run = run
  (used, written)
}

inline fn write_run(run: Run, edit out: [u8]) -> Size {
  require run.count > 0, out.size >= max_line_size

  var size = rows.write(run.offset, run.row, edit out)
  if run.count > 1 { size += write_count(run.count, edit out[size..]) }
  out[size] = '\n'
  size + 1
}

// This doesn't format a Text, which would allocate for each line of a file with many short runs.
inline fn write_count(count: Size, edit out: [u8]) -> Size {
  require count > 0

  size = " * ".size + count.ilog10() + 1
  out[..3].copy_from(" * ")
  var rest = count
  for at in reverse 3..size {
    out[at] = '0' + u8(rest % 10)
    rest /= 10
  }

  size
}
