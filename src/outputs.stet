// Gathers a rebuilt file's bytes into blocks that end at multiples of their size.
import io
import ./saving/drafts { Step }
import ./rows { row_size }

// Each core has a block. Larger ones are no faster, and smaller ones are slower.
const usual_block_size = 128 << 10

// A part of the file that has been sent to be written. Only proofs keep its bytes, and only `add`
// can put any there. That it passes the same bytes to `write` is only tested.
pub type Sent {
  pub readonly start: Size,
  pub readonly end: Size,
  pub readonly bytes: ProofOnly<List<u8>>,
}
  claim @end == @start + @bytes.size

pub fn Sent.nothing_at(start: Size) -> Sent {
  claim result.start == start and result.bytes == []

  Sent { start, end: start, bytes: proof_only([]) }
}

pub fn Sent.add(edit self, block: [u8], write: fn(Size, [u8]) fails io.Error) {
  claim @start == old @start and if succeeds { @bytes == old @bytes + block }

  write(@end, block)
  (@end, @bytes) = (@end + block.size, proof_only(@bytes + block))
}

pub fn Sent.followed_by(self, next: Sent) -> Sent {
  require next.start == @end
  claim result.start == @start and result.bytes == @bytes + next.bytes

  Sent { start: @start, end: next.end, bytes: proof_only(@bytes + next.bytes) }
}

// The first `filled` bytes of `buffer` come after those that are written. The buffer is a row
// longer than a block, since a row may cross a block's end.
pub type Output { pub readonly sent: Sent, buffer: List<u8>, block_size: Step, filled: Size = 0 }
  where filled <= buffer.size
  claim every method except [room] { @sent.start == old @sent.start }

pub fn Output.new(take sent: Sent, block_size: Step = usual_block_size) -> Output {
  claim result.sent.start == sent.start and result.bytes() == sent.bytes

  Output { sent, buffer: List.filled(block_size + row_size, u8(0)), block_size }
}

// All the bytes so far, whether or not they've been written.
pub spec fn Output.bytes(self) -> List<u8> { @sent.bytes + @buffer[..@filled] }

// Where the block that's being filled ends in the buffer.
fn Output.block_end(self) -> Size { @block_size - @sent.end % @block_size }

// Where the next bytes go, which always has space for a row. Call `advance` to keep them.
pub fn Output.room(self) -> edit [u8] { @buffer[@filled..@block_end() + row_size - 1] }

// The bytes that `advance` would keep.
pub spec fn Output.spare(self) -> [u8] { @buffer[@filled..] }

pub fn Output.advance(edit self, size: Size, write: fn(Size, [u8]) fails io.Error) {
  require size <= @buffer.size - @filled
  claim if succeeds { @bytes() == (old self).bytes() + (old self).spare()[..size] }

  @filled += size
  while @filled >= @block_end() {
    end = @block_end()
    @sent.add(@buffer[..end], write)
    @buffer.copy_items(end, 0, @filled - end)
    @filled -= end
  }
}

pub fn Output.add(edit self, bytes: [u8], write: fn(Size, [u8]) fails io.Error) {
  claim if succeeds { @bytes() == (old self).bytes() + bytes }

  var done: Size = 0
  while done < bytes.size {
    // The output has grown by just the part that's done.
    invariant done <= bytes.size and @bytes() == (old self).bytes() + bytes[..done]

    size = min(bytes.size - done, @room().size)
    @room()[..size].copy_from(bytes[done..done + size])
    @advance(size, write)
    done += size
  }
}

pub fn Output.repeat(edit self, row: [u8], count: Size, write: fn(Size, [u8]) fails io.Error) {
  require 1 <= row.size <= row_size
  claim if succeeds { @bytes() == (old self).bytes() + row.repeat(count) }

  var left = count
  while left > 0 {
    invariant @bytes() == (old self).bytes() + row.repeat(count - left)

    copies = min(left, @room().size / row.size)
    fill_with(row, copies, edit @room()[..copies * row.size])
    @advance(copies * row.size, write)
    proof repeats_add_up(row, count - left, copies)
    left -= copies
  }
}

// Each copy doubles the part that's filled.
fn fill_with(row: [u8], count: Size, edit out: [u8]) {
  require count >= 1, out.size == count * row.size
  claim out == row.repeat(count)

  out[..row.size].copy_from(row)
  var filled = 1
  while filled < count {
    invariant 1 <= filled <= count and out[..filled * row.size] == row.repeat(filled)

    more = min(filled, count - filled)
    proof repeats_add_up(row, more, filled - more)
    proof repeats_add_up(row, filled, more)
    out.copy_items(0, filled * row.size, more * row.size)
    filled += more
  }
}

proof fn repeats_add_up(row: [u8], first: Int, second: Int) {
  require 0 <= first, 0 <= second
  claim row.repeat(first) + row.repeat(second) == row.repeat(first + second)
}

// Writes the last block, which is short.
pub fn Output.finish(edit self, write: fn(Size, [u8]) fails io.Error) {
  claim if succeeds { @sent.bytes == (old self).bytes() }

  if @filled > 0 { @sent.add(@buffer[..@filled], write) }
  @filled = 0
}
