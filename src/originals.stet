// Reads the original file once, in order, and keeps checksums of every byte that it passes. That
// shows whether the edits were compared with the file that was listed.
import io
import system
import ./checksums { Checksums }

// `checksums` cover the bytes from `start` up to the reader's position.
pub type Original { reader: io.Reader, pub readonly start: Size, pub readonly checksums: Checksums }
  claim every method { @reader.name == old @reader.name and @start == old @start }

// `checksums` are those of any bytes from `start` on that count as passed already.
pub fn Original.new(take reader: io.Reader, start: Size, checksums: Checksums) -> Original {
  Original { reader, start, checksums }
}

pub fn Original.name(self) -> Str { @reader.name }

// Whether this has passed the bytes of `file` before `offset`, and has their checksum.
pub spec fn Original.is_at(self, file: [u8], offset: Int) -> Bool {
  position = @reader.position()
  @reader.end == system.no_limit
    and position == min(offset, file.size)
    and @start <= position
    and @checksums.are_of(file[@start..position])
}

// Buffers at least `size` bytes, or all that are left.
pub fn Original.fill(edit self, size: Size) {
  claim every file: List<u8> {
    every offset: Size {
      if succeeds and io.holds(@name(), file) and (old self).is_at(file, offset) {
        @is_at(file, offset)
          and appears_at(file, @buffered(), min(offset, file.size))
          and @buffered().size >= min(size, file.size - offset)
      }
    }
  }

  _ = @reader.fill(size)
}

pub fn Original.buffered(self) -> [u8] { @reader.buffered() }

// Stops early at the file's end, since a listing may make the file longer.
pub fn Original.skip(edit self, size: Size) {
  claim every file: List<u8> {
    every offset: Size {
      if succeeds and io.holds(@name(), file) and (old self).is_at(file, offset) {
        @is_at(file, offset + size)
      }
    }
  }

  spec from = @reader.position()
  var left = size
  while left > 0 and @reader.fill(1) > 0 {
    invariant @reader.name == old @reader.name and @start == old @start
    invariant left <= size and @reader.end == old @reader.end
    invariant every file: List<u8> {
      if io.holds(@name(), file) and (old self).is_at(file, from) {
        from + size - left <= file.size and @is_at(file, from + size - left)
      }
    }

    step = min(left, @buffered().size)
    spec at = @reader.position()
    prove every file: List<u8> {
      if io.holds(@name(), file) and (old self).is_at(file, from) {
        at + step <= file.size and file[@start..at] + @buffered()[..step] == file[@start..at + step]
      }
    }

    @checksums = @checksums.after(@buffered()[..step])
    @reader.skip(step)
    left -= step
  }
}

// Reads the rest of the file, and returns its size. The checksums then cover all of it.
pub fn Original.finish(edit self) -> Size {
  claim every file: List<u8> {
    every offset: Size {
      if succeeds and io.holds(@name(), file) and (old self).is_at(file, offset) {
        result == file.size and @checksums.are_of(file[@start..])
      }
    }
  }

  @skip(Size.largest())
  @reader.position()
}
