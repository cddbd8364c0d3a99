// What stays true of a Rebuild from one line to the next.
part of rebuild

// What no method changes.
spec data Setup {
  listing: List<u8>,
  listing_end: Int,
  original: List<u8>,
  original_start: Int,
  output_start: Int,
  limit: Int,
}

spec fn Rebuild.setup(self) -> Setup {
  Setup {
    listing: @listing.name,
    listing_end: @listing.end,
    original: @original.name(),
    original_start: @original.start,
    output_start: @output.sent.start,
    limit: @coverage.limit,
  }
}

// Whether it gives up at some offset that a listing may go past, as a stretch does.
spec fn Rebuild.has_limit(self) -> Bool { @coverage.limit < reading.max_file_size }

// The bytes of all the rows so far, including those that wait to be written.
spec fn Rebuild.bytes(self) -> List<u8> {
  if @pending is some(fold) {
    @output.bytes() + fold.row[..fold.size].repeat(fold.count)
  } else {
    @output.bytes()
  }
}

// Those bytes, followed by what the rest of the listing asks for. No step changes this.
spec fn Rebuild.outcome(self, text: [u8], file: [u8]) -> List<u8>? {
  prepend(@bytes(), rebuilt_from(text, @listing.position(), file, @coverage.end))
}

// Whether the original and the output are both at the offset where the next line has to start.
spec fn Rebuild.is_in_step(self, text: [u8], file: [u8]) -> Bool {
  listings.is_line_boundary(text, @listing.end)
    and @original.is_at(file, @coverage.end)
    and @output.sent.start + @bytes().size == @coverage.end
    and file.size <= @coverage.limit
}

// The condition of a method's claims: it starts in step, and the two files hold these bytes.
spec fn Rebuild.reads(self, text: [u8], file: [u8]) -> Bool {
  io.holds(@listing.name, text) and io.holds(@original.name(), file) and @is_in_step(text, file)
}

spec fn Rebuild.follows(self, earlier: Rebuild, text: [u8], file: [u8]) -> Bool {
  @is_in_step(text, file) and @outcome(text, file) == earlier.outcome(text, file)
}

// The same, when this line has been read but not yet dealt with.
spec fn Rebuild.outcome_after(self, line: reading.Reading, text: [u8], file: [u8]) -> List<u8>? {
  outcome_of(@bytes(), line, text, @listing.position(), file, @coverage.end)
}

spec fn outcome_of(
  bytes: [u8],
  line: reading.Reading,
  text: [u8],
  next: Int,
  file: [u8],
  offset: Int,
) -> List<u8>? {
  opaque

  claim if line is :blank {
    result == prepend(bytes, rebuilt_from(text, next, file, offset))
  }

  match line {
    :blank => prepend(bytes, rebuilt_from(text, next, file, offset))
    :row(entry) => {
      if not entry.is_well_formed()
          or entry.offset != offset
          or entry.end() > reading.max_file_size {
        return none
      }

      row = try row_asked(entry, tail(file, offset))
      prepend(bytes + row.repeat(entry.count), rebuilt_from(text, next, file, entry.end()))
    }
    :keep(start, end) => {
      if start != offset or not 0 <= start < end <= file.size { return none }
      prepend(bytes + file[start..end], rebuilt_from(text, next, file, end))
    }
    :end(size, fingerprint) => {
      is_right = size == offset and fingerprint.fits(file)
      if is_right and meaning.is_blank_from(text, next) { bytes } else { none }
    }
  }
}

spec fn outcome_of_line(bytes: [u8], text: [u8], at: Int, file: [u8], offset: Int) -> List<u8>? {
  if not 0 <= at < text.size { return none }
  outcome_of(bytes, try meaning.line_at(text, at), text, meaning.line_end(text, at), file, offset)
}

spec fn goes_on(
  before: [u8],
  text: [u8],
  at: Int,
  next: Int,
  file: [u8],
  offset: Int,
  bytes: [u8],
) -> Bool {
  prepend(before, rebuilt_from(text, at, file, offset))
    == prepend(before + bytes, rebuilt_from(text, next, file, offset + bytes.size))
}

// What the fast path found in the two buffers holds for the files that they were read from.
proof fn merged_lines_go_on(
  before: [u8],
  text: [u8],
  at: Int,
  buffered_text: [u8],
  text_size: Int,
  file: [u8],
  offset: Int,
  buffered_file: [u8],
  bytes: [u8],
) {
  require text.size <= Size.max_items(), file.size <= Size.max_items()
  require 0 <= text_size <= buffered_text.size, 0 < bytes.size <= buffered_file.size
  require appears_at(text, buffered_text, at), appears_at(file, buffered_file, offset)
  require makes(buffered_text[..text_size], buffered_file[..bytes.size], offset, bytes)
  claim goes_on(before, text, at, at + text_size, file, offset, bytes)
}

proof fn only_its_own_bytes_matter(entry: reading.Entry, original: [u8], other: [u8]) {
  require entry.is_well_formed(),
    every k in 0..entry.digits.size { original.get(k) == other.get(k) }
  claim row_asked(entry, original) == row_asked(entry, other)
}
