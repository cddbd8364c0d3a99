// Reads an edited listing beside its original, and writes the bytes that the listing asks for.
import io
import system
import ./columns
import ./lines { ListedRow }
import ./listings
import ./merging
import ./offsets { Coverage }
import ./originals { Original }
import ./outputs { Output }
import ./rows { Row, row_size }

// What's wrong with the listing has been reported.
pub type Refused {}

type Problem = no_end | text_after_end | wrong_original(name: Text)

// Rows that have been worked out, but not written yet.
type Fold { row: Row, size: lines.RowSize, count: lines.Count }

// How many of the listing's bytes and lines have been accepted, and the size and checksum of the
// part of the original that they stand for.
pub data Progress { text_size: Size = 0, line_count: Size = 0, size: Size = 0, checksum: u32 = 0 }

// Some lines that were accepted by themselves: where they are in the listing, and the part of the
// original that they stand for, with its checksum.
pub data Stretch {
  text_start: Size,
  text_end: Size,
  line_count: Size,
  start: Size,
  end: Size,
  checksum: u32,
}

type Rebuild {
  listing: io.Reader,
  original: Original,
  output: Output,
  coverage: Coverage,
  line_number: Size,
  has_conflicts: Bool = false,

  // A line waits here until the next line's offset has confirmed its count. Otherwise a mistyped
  // count could fill the disk before it was refused.
  pending: Fold? = none,
}

fn Rebuild.new(take listing: io.Reader, take original: io.Reader, done: Progress) -> Rebuild {
  Rebuild {
    listing,
    original: Original(original, 0, done.checksum),
    output: Output(outputs.Sent.nothing_at(done.size)),
    coverage: Coverage(done.size),
    line_number: done.line_count,
  }
}

// Rebuilds all that isn't `done`, which is where both readers have to start.
//
// Reports every row whose columns disagree. Any other mistake ends the run, since the lines after
// it can't be matched with the original. After a failure, the caller has to discard what was
// written.
pub fn write_file(
  take listing: io.Reader,
  take original: io.Reader,
  done: Progress,
  write: fn(Size, [u8]) fails io.Error,
) {
  // A listing is never accepted once a row has disagreed, or a line has been out of place.
  claim if succeeds { columns.merge_row never failed _ }
  claim if succeeds {
    Coverage.place never failed _ and Coverage.check never failed _
  }

  var rebuild = Rebuild(listing, original, done)
  rebuild.run(write) catch e {
    rebuild.report(match e {
      lines.Mistake(mistake) => copy mistake.message
      listings.LineTooLong(_) => "the line is too long to be part of a listing"
      offsets.Misplaced(misplaced) => describe_misplaced(misplaced)
      Problem(problem) => describe_problem(problem)
      io.Error(error) => fail error
    })

    fail Refused {}
  }

  if rebuild.has_conflicts { fail Refused {} }
}

// Rebuilds some whole lines from the middle of a listing. Returns none, and reports nothing, if any
// has a mistake or is the end line. No later line confirms the last one's count, so this also gives
// up at the original's end, and a mistyped count can't fill the disk.
pub fn try_stretch(
  take listing: io.Reader,
  original: io.File,
  write: fn(Size, [u8]) fails io.Error,
) -> Stretch? {
  claim if succeeds and result is not none {
    columns.merge_row never failed _ and Coverage.place never failed _
  }

  text_start = listing.position()
  start = try first_offset(edit listing)
  original_size = original.size()
  if start > original_size { return none }
  var rebuild = Rebuild(listing, original.reader(at: start), Progress { size: start })
  is_accepted = rebuild.run_stretch(original_size, write) catch e {
    match e {
      io.Error(error) => fail error
      else => false
    }
  }

  if not is_accepted { return none }
  Stretch {
    text_start,
    text_end: rebuild.listing.position(),
    line_count: rebuild.line_number,
    start,
    end: rebuild.coverage.end,
    checksum: rebuild.original.checksum,
  }
}

// Looks at the offset of the first line that isn't blank, without taking it from the reader.
fn first_offset(edit listing: io.Reader) -> Size? {
  _ = listing.fill(listings.max_line_bytes)
  text = listing.buffered()
  word = try (text.strip_prefix("\u{feff}") else text).words().first()
  Size.of(try word.parse_digits(16))
}

fn Rebuild.run_stretch(
  edit self,
  original_size: Size,
  write: fn(Size, [u8]) fails io.Error,
) -> Bool {
  loop {
    @merge_usual_lines(write)
    if @listing.fill(1) == 0 { break }
    line = @next_line() else return false
    match line {
      :blank => {}
      :row(listed) if listed.size * listed.count <= original_size - listed.offset =>
        @add_row(listed, write)
      else => return false
    }
  }

  @finish(write)
  true
}

fn Rebuild.run(edit self, write: fn(Size, [u8]) fails io.Error) {
  claim if succeeds and not @has_conflicts { columns.merge_row never failed _ }
  claim if succeeds {
    Coverage.place never failed _ and Coverage.check never failed _
  }

  loop {
    @merge_usual_lines(write)
    line = @next_line() else fail Problem.no_end
    match line {
      :blank => {}
      :row(listed) => @add_row(listed, write) catch columns.Conflict(conflict) {
        @has_conflicts = true
        @report(describe_conflict(listed.offset, conflict))
      }
      :end(offset, checksum) => {
        @coverage.check(offset)
        if @original.finish() != checksum { fail Problem.wrong_original(@original.name()) }
        break
      }
    }
  }

  while @next_line() is some(line) {
    if line is not :blank { fail Problem.text_after_end }
  }

  @finish(write)
}

fn Rebuild.finish(edit self, write: fn(Size, [u8]) fails io.Error) {
  @write_pending(write)
  @output.finish(write)
}

// Takes the fast path for as long as it accepts the lines.
fn Rebuild.merge_usual_lines(edit self, write: fn(Size, [u8]) fails io.Error) {
  claim if succeeds {
    Coverage.place never failed _ and Coverage.check never failed _
  }

  claim @has_conflicts == old @has_conflicts

  // The line after a fold is parsed, since it has to confirm the count before the fold is written.
  if @pending is some(fold) and fold.count > 1 { return }
  @write_pending(write)
  loop {
    _ = @listing.fill(merging.max_line_size)
    @original.fill(row_size)
    merged = merging.merge_rows(
      @listing.buffered(),
      @original.buffered(),
      @coverage.end,
      edit @output.room(),
    )
    if merged.size == 0 { return }
    @coverage.place(@coverage.end, 1, merged.size)
    @output.advance(merged.size, write)
    @original.skip(merged.size)
    @listing.skip(merged.text_size)
    @line_number += merged.line_count
  }
}

fn Rebuild.next_line(edit self) -> lines.Line? {
  @line_number += 1
  listings.next_line(edit @listing)
}

// A folded row is compared with the original once, at its own offset, and then repeated. After
// a conflict, the rebuild can go on with the next line.
fn Rebuild.add_row(edit self, listed: ListedRow, write: fn(Size, [u8]) fails io.Error) {
  claim if succeeds { columns.merge_row never failed _ }
  claim if succeeds or fails columns.Conflict { .. } {
    Coverage.place never failed _ and Coverage.check never failed _
  }

  claim @has_conflicts == old @has_conflicts

  @coverage.place(listed.offset, listed.size, listed.count)
  @write_pending(write)
  @original.fill(listed.size)
  row = columns.merge_row(@original.buffered(), listed) catch conflict {
    @original.skip(listed.size * listed.count)
    fail conflict
  }

  @original.skip(listed.size * listed.count)
  @pending = Fold { row, size: listed.size, count: listed.count }
}

fn Rebuild.write_pending(edit self, write: fn(Size, [u8]) fails io.Error) {
  fold = @pending.take() else return
  @output.repeat(fold.row[..fold.size], fold.count, write)
}

fn Rebuild.report(self, message: Str) {
  Log.line("hexed: {system.unquoted_line("{@listing.name}:{@line_number}: {message}")}")
}

fn describe_conflict(row_offset: Size, conflict: columns.Conflict) -> Text {
  "in row {row_offset.hex(8)}, byte {(row_offset + conflict.index).hex(8)} has the digits "
    + "{conflict.digits.hex(2)}, but the character '{Char(conflict.character)}', which is "
    + conflict.character.hex(2)
}

fn describe_misplaced(misplaced: offsets.Misplaced) -> Text {
  match misplaced {
    :overlap(offset, expected) =>
      "offset {offset.hex(8)} overlaps the rows above, so expected {expected.hex(8)}"
    :gap(offset, expected) => "offset {offset.hex(8)} leaves a gap, so expected {expected.hex(8)}"
    :too_large => "the count is too large for any file"
  }
}

fn describe_problem(problem: Problem) -> Text {
  match problem {
    :no_end => "the listing stops without its end line"
    :text_after_end => "the listing goes on after its end line"
    :wrong_original(name) => "this listing wasn't made from {name}, or that file has changed"
  }
}
