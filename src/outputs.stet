// Gathers a rebuilt file's bytes into blocks that end at multiples of their size.
import io
import ./drafts { Step }
import ./rows { row_size }

// Each core has a block. Larger ones are no faster, and smaller ones are slower.
const usual_block_size = 128 << 10

// The first `filled` bytes of `buffer` belong at the offset `start`, and haven't been written yet.
// The buffer is a row longer than a block, since a row may cross a block's end.
pub type Output { buffer: List<u8>, block_size: Step, start: Size, filled: Size = 0 }

pub fn Output.new(start: Size, block_size: Step = usual_block_size) -> Output {
  Output { buffer: List.filled(block_size + row_size, u8(0)), block_size, start }
}

// Where the block that's being filled ends in the buffer.
fn Output.block_end(self) -> Size { @block_size - @start % @block_size }

// Where the next bytes go, which always has space for a row. Call `advance` to keep them.
pub fn Output.room(self) -> edit [u8] { @buffer[@filled..@block_end() + row_size - 1] }

pub fn Output.advance(edit self, size: Size, write: fn(Size, [u8]) fails io.Error) {
  @filled += size
  while @filled >= @block_end() {
    end = @block_end()
    write(@start, @buffer[..end])
    @buffer.copy_items(end, 0, @filled - end)
    (@start, @filled) = (@start + end, @filled - end)
  }
}

pub fn Output.repeat(edit self, row: [u8], count: Size, write: fn(Size, [u8]) fails io.Error) {
  require 1 <= row.size <= row_size

  var left = count * row.size
  while left > 0 {
    size = min(left, @room().size / row.size * row.size)
    fill_with(row, edit @room()[..size])
    @advance(size, write)
    left -= size
  }
}

// Each copy doubles the part that's filled.
fn fill_with(row: [u8], edit out: [u8]) {
  out[..row.size].copy_from(row)
  var filled = row.size
  while filled < out.size {
    size = min(filled, out.size - filled)
    out.copy_items(0, filled, size)
    filled += size
  }
}

// Writes the last block, which is short.
pub fn Output.finish(edit self, write: fn(Size, [u8]) fails io.Error) {
  if @filled > 0 { write(@start, @buffer[..@filled]) }
  (@start, @filled) = (@start + @filled, 0)
}
