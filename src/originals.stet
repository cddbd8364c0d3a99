// Reads the original file once, in order, and keeps a checksum of every byte that it passes. That
// shows whether the edits were compared with the file that was listed.
import crc
import io

pub type Original { reader: io.Reader, pub readonly checksum: u32 }

// `checksum` is that of any bytes that count as passed already.
pub fn Original.new(take reader: io.Reader, checksum: u32) -> Original {
  Original { reader, checksum }
}

pub fn Original.name(self) -> Str { @reader.name }

// Buffers at least `size` bytes, or all that are left.
pub fn Original.fill(edit self, size: Size) { _ = @reader.fill(size) }

pub fn Original.buffered(self) -> [u8] { @reader.buffered() }

// Stops early at the file's end, since a listing may make the file longer.
pub fn Original.skip(edit self, size: Size) {
  var left = size
  while left > 0 and @reader.fill(1) > 0 {
    step = min(left, @buffered().size)
    @checksum = crc.crc32(@checksum, @buffered()[..step])
    @reader.skip(step)
    left -= step
  }
}

// Reads the rest of the file, and returns the CRC-32 of all of it.
pub fn Original.finish(edit self) -> u32 {
  while @reader.fill(1) > 0 { @skip(@buffered().size) }
  @checksum
}
