// Reads the original file once, in order, and keeps a checksum of every byte that it passes. That
// shows whether the edits were compared with the file that was listed.
import crc
import io
import system

// `checksum` covers the bytes from `start` up to the reader's position.
pub type Original { reader: io.Reader, pub readonly start: Size, pub readonly checksum: u32 }
  claim every method { @reader.name == old @reader.name and @start == old @start }

// `checksum` is that of any bytes from `start` on that count as passed already.
pub fn Original.new(take reader: io.Reader, start: Size, checksum: u32) -> Original {
  Original { reader, start, checksum }
}

pub fn Original.name(self) -> Str { @reader.name }

// Whether this has passed the bytes of `file` before `offset`, and has their checksum.
pub spec fn Original.is_at(self, file: [u8], offset: Int) -> Bool {
  position = @reader.position()
  @reader.end == system.no_limit
    and position == min(offset, file.size)
    and @start <= position
    and @checksum == crc.crc32_of(0, file[@start..position])
}

// Buffers at least `size` bytes, or all that are left.
pub fn Original.fill(edit self, size: Size) {
  claim every file: List<u8> {
    every offset: Size {
      if succeeds and io.holds(@name(), file) and (old self).is_at(file, offset) {
        @is_at(file, offset)
          and appears_at(file, @buffered(), min(offset, file.size))
          and @buffered().size >= min(size, file.size - offset)
      }
    }
  }

  _ = @reader.fill(size)
}

pub fn Original.buffered(self) -> [u8] { @reader.buffered() }

// Stops early at the file's end, since a listing may make the file longer.
pub fn Original.skip(edit self, size: Size) {
  claim every file: List<u8> {
    every offset: Size {
      if succeeds and io.holds(@name(), file) and (old self).is_at(file, offset) {
        @is_at(file, offset + size)
      }
    }
  }

  spec from = @reader.position()
  var left = size
  while left > 0 and @reader.fill(1) > 0 {
    invariant @reader.name == old @reader.name and @start == old @start
    invariant left <= size and @reader.end == old @reader.end
    invariant every file: List<u8> {
      if io.holds(@name(), file) and (old self).is_at(file, from) {
        from + size - left <= file.size and @is_at(file, from + size - left)
      }
    }

    step = min(left, @buffered().size)
    spec at = @reader.position()
    prove every file: List<u8> {
      if io.holds(@name(), file) and (old self).is_at(file, from) {
        at + step <= file.size
          and crc.crc32_of(@checksum, @buffered()[..step])
            == crc.crc32_of(0, file[@start..at + step])
      }
    } by {
      prove @buffered()[..step] == file[at..at + step]
      checksum_goes_on(file, @start, at, at + step)
    }

    @checksum = crc.crc32(@checksum, @buffered()[..step])
    @reader.skip(step)
    left -= step
  }
}

pub proof fn checksum_goes_on(file: [u8], start: Int, at: Int, end: Int) {
  require 0 <= start <= at <= end <= file.size
  claim crc.crc32_of(crc.crc32_of(0, file[start..at]), file[at..end])
    == crc.crc32_of(0, file[start..end])
}

// Reads the rest of the file, and returns the CRC-32 of all of it.
pub fn Original.finish(edit self) -> u32 {
  claim every file: List<u8> {
    every offset: Size {
      if succeeds and io.holds(@name(), file) and (old self).is_at(file, offset) {
        result == crc.crc32_of(0, file[@start..])
      }
    }
  }

  @skip(Size.largest())
  @checksum
}
