// Reads an edited listing beside its original, and writes the bytes that the listing asks for.
part proofs/rebuild

import io
import system
import ./checksums { Checksums, Fingerprint }
import ./columns
import ./lines { ParsedRow }
import ./listings
import ./merging
import ./model/meaning { prepend, rebuilt, rebuilt_from, row_asked, tail }
import ./model/reading
import ./model/steps { makes }
import ./offsets { Coverage }
import ./originals { Original }
import ./outputs { Output, Sent }
import ./reports { Problem }
import ./rows { Row, row_size }

// What's wrong with the listing has been reported.
pub type Refused {}

// Rows that have been worked out, but not written yet.
type Fold { row: Row, size: lines.RowSize, count: lines.Count }

// Writing this many bytes takes far longer than parsing a line.
const max_short_fold_size = 64 << 10

// Some lines that were accepted by themselves: where they are in the listing, what was written for
// them, and the checksums of the same part of the original.
pub data Stretch {
  text_start: Size = 0,
  text_end: Size = 0,
  line_count: Size = 0,
  sent: Sent = Sent.nothing_at(0),
  checksums: Checksums = Checksums {},
}

// All that a rebuild has done so far, which is `Stretch {}` before its first line.
pub type FirstStretch = Stretch where it.text_start == 0 and it.sent.start == 0

// Whether its lines ask for what was sent, and the same part of the original has its checksums.
pub spec fn Stretch.is_right(self, listing: [u8], original: [u8]) -> Bool {
  opaque

  steps.leads(listing, @text_start, @text_end, original, @sent.start, @sent.bytes)
    and @sent.end <= original.size
    and @checksums.are_of(original[@sent.start..@sent.end])
}

// These are about the checks that a call has made, so they need no condition on what the files
// hold. A method only claims them if it has a loop, which its caller's proof can't see through.
spec fn had_no_conflict() -> Bool { columns.merge_row never failed _ }

spec fn had_no_misplaced_line() -> Bool {
  Coverage.place never failed _ and Coverage.check never failed _
}

// Why `add_lines` stopped.
type Stop =
  | conflict(row_offset: Size, conflict: columns.Conflict)
  | end_line(offset: Size, fingerprint: Fingerprint)
  | out_of_lines

type Rebuild {
  listing: io.Reader,
  original: Original,
  output: Output,
  coverage: Coverage,
  line_number: Size,
  has_conflicts: Bool = false,

  // How many lines missed the fast path. The file comes out the same, so tests watch this.
  parsed_count: Size = 0,

  // A long fold waits here until the next line's offset has confirmed its count. Otherwise a
  // mistyped count could fill the disk before it was refused.
  pending: Fold? = none,
}
  claim every method { @setup() == (old self).setup() }

fn Rebuild.new(
  take listing: io.Reader,
  take original: io.Reader,
  sent: Sent,
  checksums: Checksums = Checksums {},
  line_number: Size = 0,
  limit: Size = Size.largest(),
) -> Rebuild {
  proved require sent.end <= limit

  Rebuild {
    listing,
    original: Original(original, sent.start, checksums),
    output: Output(sent),
    coverage: Coverage(sent.end, limit),
    line_number,
  }
}

// Rebuilds all that isn't `done`, which is where both readers have to start.
//
// Reports every row whose columns disagree, or that has an unclear dot. Any other mistake ends the
// run, since the lines after it can't be matched with the original. After a failure, the caller has
// to discard what was written.
pub fn write_file(
  take listing: io.Reader,
  take original: io.Reader,
  done: FirstStretch,
  write: fn(Size, [u8]) fails io.Error,
) -> Sent {
  proved require listing.position() == done.text_end and listing.end == system.no_limit
  proved require original.position() == done.sent.end and original.end == system.no_limit

  // It writes just the file that the listing asks for, and refuses only if there's none.
  claim every text: List<u8> {
    every file: List<u8> {
      if io.holds(listing.name, text)
          and io.holds(original.name, file)
          and done.is_right(text, file) {
        (if succeeds { result.start == 0 and rebuilt(text, file) == result.bytes })
          and (if fails Refused(_) { rebuilt(text, file) is none })
      }
    }
  }

  // That says nothing if a file changes while it's read. Even then, a listing is never accepted
  // once a row has had a conflict, or a line has been out of place.
  claim if succeeds { had_no_conflict() and had_no_misplaced_line() }

  var rebuild = Rebuild(listing, original, done.sent, done.checksums, done.line_count)

  // If the earlier lines were rebuilt, it starts with the outcome of the whole listing.
  prove every text: List<u8> {
    every file: List<u8> {
      if done.is_right(text, file) {
        rebuild.is_in_step(text, file) and rebuild.outcome(text, file) == rebuilt(text, file)
      }
    }
  }

  rebuild.run(write) catch e {
    rebuild.report(match e {
      lines.Mistake(mistake) => copy mistake.message
      listings.LineTooLong(_) => reports.line_too_long
      listings.NotBlank(_) => reports.text_after_the_end
      offsets.Misplaced(misplaced) => reports.describe_misplaced(misplaced)
      Problem(problem) => reports.describe_problem(problem)
      io.Error(error) => fail error
    })

    fail Refused {}
  }

  if rebuild.has_conflicts { fail Refused {} }
  rebuild.output.sent
}

// Rebuilds some whole lines from the middle of a listing, which have to begin at the offset
// `start`. Returns none, and reports nothing, if any has a mistake or is the end line. No later
// line confirms the last one's count, so this also gives up at the original's end, and a mistyped
// count can't fill the disk.
pub fn try_stretch(
  take listing: io.Reader,
  start: Size,
  original: io.File,
  write: fn(Size, [u8]) fails io.Error,
) -> Stretch? {
  // This holds even if a file changes while it's read, when the next claim says nothing.
  claim if succeeds and result is not none { had_no_conflict() and had_no_misplaced_line() }

  claim every text: List<u8> {
    every file: List<u8> {
      if succeeds
          and result is some(stretch)
          and io.holds(listing.name, text)
          and io.holds(original.name, file)
          and listings.is_line_boundary(text, listing.end) {
        stretch.is_right(text, file)
      }
    }
  }

  text_start = listing.position()
  original_size = original.size()
  if start > original_size { return none }
  var rebuild =
    Rebuild(listing, original.reader(at: start), Sent.nothing_at(start), limit: original_size)

  stop = rebuild.add_lines(write) catch e {
    match e {
      io.Error(error) => fail error
      else => return none
    }
  }

  if stop is not :out_of_lines { return none }
  rebuild.finish(write)
  Stretch {
    text_start,
    text_end: rebuild.listing.position(),
    line_count: rebuild.line_number - 1,  // It had gone on to a line that wasn't there.
    sent: rebuild.output.sent,
    checksums: rebuild.original.checksums,
  }
}

// Goes on to the end of a whole listing, and reports each conflict on the way.
fn Rebuild.run(edit self, write: fn(Size, [u8]) fails io.Error) {
  proved require not @has_conflicts and not @has_limit()
  proved require @original.start == 0 and @listing.end == system.no_limit
  claim if succeeds and not @has_conflicts { had_no_conflict() }
  claim if succeeds { had_no_misplaced_line() }

  // Each row that has a conflict gets a report. The model only says that the listing is refused.
  claim after Rebuild.add_row failed columns.Conflict(_) { Rebuild.report called }

  claim every text: List<u8> {
    every file: List<u8> {
      if not fails io.Error(_) and (old self).reads(text, file) {
        if succeeds and not @has_conflicts {
          (old self).outcome(text, file) == @output.sent.bytes
        } else {
          (old self).outcome(text, file) is none
        }
      }
    }
  }

  loop {
    invariant @setup() == (old self).setup()
    invariant every text: List<u8> {
      every file: List<u8> {
        if (old self).reads(text, file) {
          if @has_conflicts {
            (old self).outcome(text, file) is none
          } else {
            @follows(old self, text, file)
          }
        }
      }
    }

    match @add_lines(write) {
      :conflict(row_offset, conflict) => {
        @has_conflicts = true
        @report(reports.describe_conflict(row_offset, conflict))
      }
      :end_line(offset, fingerprint) => return @accept_end(offset, fingerprint, write)
      :out_of_lines => fail Problem.no_end
    }
  }
}

// Adds rows and keep lines until it comes to something that a stretch and a whole listing treat
// differently. After a conflict, it can be called again for the lines that follow.
fn Rebuild.add_lines(edit self, write: fn(Size, [u8]) fails io.Error) -> Stop {
  claim @has_conflicts == old @has_conflicts
  claim if succeeds { had_no_misplaced_line() }
  claim if succeeds and result is not :conflict(_, _) { had_no_conflict() }

  // No conflict is passed over, so that each can be reported.
  claim if not (succeeds and result is :conflict(_, _)) {
    Rebuild.add_row never failed columns.Conflict(_)
  }

  claim every text: List<u8> {
    every file: List<u8> {
      if not fails io.Error(_) and (old self).reads(text, file) {
        outcome = (old self).outcome(text, file)
        if succeeds and result is :out_of_lines {
          @follows(old self, text, file) and (@listing.end < text.size or outcome is none)
        } else if succeeds and result is :end_line(offset, fingerprint) {
          @is_in_step(text, file)
            and outcome == @outcome_after(:end(offset, fingerprint.reading()), text, file)
        } else {
          outcome is none or @has_limit()
        }
      }
    }
  }

  loop {
    invariant @setup() == (old self).setup() and @has_conflicts == old @has_conflicts
    invariant every text: List<u8> {
      every file: List<u8> {
        if (old self).reads(text, file) { @follows(old self, text, file) }
      }
    }

    @merge_usual_lines(write)
    line = @next_line() else return :out_of_lines
    match line {
      :blank => {}
      :row(parsed) => @add_row(parsed, write) catch columns.Conflict(conflict) {
        return :conflict(parsed.offset, conflict)
      }
      :keep(start, end) => @keep(start, end, write)
      :end(offset, fingerprint) => return :end_line(offset, fingerprint)
    }
  }
}

// Checks the end line and all that follows it, and only then writes the last bytes.
fn Rebuild.accept_end(
  edit self,
  offset: Size,
  fingerprint: Fingerprint,
  write: fn(Size, [u8]) fails io.Error,
) {
  proved require @original.start == 0 and @listing.end == system.no_limit
  claim @has_conflicts == old @has_conflicts
  claim every text: List<u8> {
    every file: List<u8> {
      if not fails io.Error(_) and (old self).reads(text, file) {
        outcome = (old self).outcome_after(:end(offset, fingerprint.reading()), text, file)
        if succeeds { outcome == @output.sent.bytes } else { outcome is none }
      }
    }
  }

  @coverage.check(offset)
  original_size = @original.finish()
  if not fingerprint.fits(@original.checksums, original_size) {
    fail Problem.wrong_original(@original.name())
  }

  listings.expect_only_blanks(edit @listing, edit @line_number)
  @finish(write)
}

fn Rebuild.finish(edit self, write: fn(Size, [u8]) fails io.Error) {
  claim if succeeds { @output.sent.bytes == (old self).bytes() }
  claim @has_conflicts == old @has_conflicts

  @write_pending(write)
  @output.finish(write)
}

// Takes the fast path for as long as it accepts the lines.
fn Rebuild.merge_usual_lines(edit self, write: fn(Size, [u8]) fails io.Error) {
  claim if succeeds { had_no_misplaced_line() }
  claim @has_conflicts == old @has_conflicts

  claim every text: List<u8> {
    every file: List<u8> {
      if not fails io.Error(_) and (old self).reads(text, file) {
        succeeds and @follows(old self, text, file)
      }
    }
  }

  // The line after a long fold is parsed, since it has to confirm the count before that's written.
  // A short one can't fill the disk, and waiting for each would keep a run of them off this path.
  if @pending is some(fold) and fold.size * fold.count > max_short_fold_size { return }
  @write_pending(write)
  while @merge_buffered_lines(write) {
    invariant @setup() == (old self).setup() and @pending is none
    invariant every text: List<u8> {
      every file: List<u8> {
        if (old self).reads(text, file) { @follows(old self, text, file) }
      }
    }
  }
}

// Returns false if the fast path doesn't take the next line.
inline fn Rebuild.merge_buffered_lines(edit self, write: fn(Size, [u8]) fails io.Error) -> Bool {
  proved require @pending is none
  claim if succeeds { @pending is none }
  claim @has_conflicts == old @has_conflicts
  claim every text: List<u8> {
    every file: List<u8> {
      if not fails io.Error(_) and (old self).reads(text, file) {
        succeeds and @follows(old self, text, file)
      }
    }
  }

  _ = @listing.fill(merging.lookahead)
  @original.fill(row_size)
  spec (at, offset, before) = (@listing.position(), @coverage.end, @output.bytes())
  merged = merging.merge_rows(
    @listing.buffered(),
    @original.buffered(),
    @coverage.end,
    edit @output.room(),
  )
  prove @output.bytes() == before
  if merged.size == 0 { return false }
  spec bytes = @output.spare()[..merged.size]
  prove makes(
    @listing.buffered()[..merged.text_size],
    @original.buffered()[..merged.size],
    offset,
    bytes,
  )
  prove every text: List<u8> {
    every file: List<u8> {
      if (old self).reads(text, file) {
        offset + merged.size <= file.size
          and goes_on(before, text, at, at + merged.text_size, file, offset, bytes)
      }
    }
  } by {
    merged_lines_go_on(
      before,
      text,
      at,
      @listing.buffered(),
      merged.text_size,
      file,
      offset,
      @original.buffered(),
      bytes,
    )
  }

  @coverage.place(@coverage.end, 1, merged.size)
  @output.advance(merged.size, write)
  @original.skip(merged.size)
  @listing.skip(merged.text_size)
  @line_number += merged.line_count
  prove @output.bytes() == before + bytes and @listing.position() == at + merged.text_size
  true
}

fn Rebuild.next_line(edit self) -> lines.Line? {
  claim @has_conflicts == old @has_conflicts
  claim if succeeds and result is some(:row(parsed)) { parsed.entry().is_well_formed() }
  claim if succeeds and result is some(:keep(start, end)) { start < end }
  claim every text: List<u8> {
    every file: List<u8> {
      if not fails io.Error(_) and (old self).reads(text, file) {
        if fails {
          (old self).outcome(text, file) is none
        } else if result is some(line) {
          @is_in_step(text, file)
            and (old self).outcome(text, file) == @outcome_after(line.reading(), text, file)
        } else {
          @follows(old self, text, file)
            and (@listing.end < text.size or (old self).outcome(text, file) is none)
        }
      }
    }
  }

  spec at = @listing.position()
  @line_number += 1
  @parsed_count += 1
  prove every text: List<u8> {
    every file: List<u8> {
      if (old self).reads(text, file) {
        @outcome(text, file) == outcome_of_line(@bytes(), text, at, file, @coverage.end)
      }
    }
  }

  listings.next_line(edit @listing)
}

// A folded row is compared with the original once, at its own offset, and then repeated. After
// a conflict, the rebuild can go on with the next line.
fn Rebuild.add_row(edit self, parsed: ParsedRow, write: fn(Size, [u8]) fails io.Error) {
  claim @has_conflicts == old @has_conflicts

  spec entry = parsed.entry()
  proved require entry.is_well_formed()
  claim every text: List<u8> {
    every file: List<u8> {
      if not fails io.Error(_) and (old self).reads(text, file) {
        outcome = (old self).outcome_after(:row(entry), text, file)
        if succeeds {
          @is_in_step(text, file) and @outcome(text, file) == outcome
        } else {
          outcome is none or @has_limit()
        }
      }
    }
  }

  @coverage.place(parsed.offset, parsed.size, parsed.count)
  @write_pending(write)
  @original.fill(parsed.size)
  prove every text: List<u8> {
    every file: List<u8> {
      if (old self).reads(text, file) {
        row_asked(entry, @original.buffered()) == row_asked(entry, tail(file, parsed.offset))
      }
    }
  } by {
    only_its_own_bytes_matter(entry, @original.buffered(), tail(file, parsed.offset))
  }

  row = columns.merge_row(@original.buffered(), parsed) catch conflict {
    @original.skip(parsed.size * parsed.count)
    fail conflict
  }

  @original.skip(parsed.size * parsed.count)
  @pending = Fold { row, size: parsed.size, count: parsed.count }
  prove @bytes() == (old self).bytes() + row[..parsed.size].repeat(parsed.count)
}

// Copies the original's bytes from `start` up to `end`.
fn Rebuild.keep(edit self, start: Size, end: Size, write: fn(Size, [u8]) fails io.Error) {
  proved require start < end
  claim if succeeds { had_no_misplaced_line() }
  claim @has_conflicts == old @has_conflicts
  claim every text: List<u8> {
    every file: List<u8> {
      if not fails io.Error(_) and (old self).reads(text, file) {
        outcome = (old self).outcome_after(:keep(start, end), text, file)
        if succeeds {
          @is_in_step(text, file) and @outcome(text, file) == outcome
        } else {
          outcome is none
        }
      }
    }
  }

  @coverage.place(start, 1, end - start)
  var at = start
  while at < end {
    invariant @setup() == (old self).setup() and start <= at <= end
    invariant every text: List<u8> {
      every file: List<u8> {
        if (old self).reads(text, file) {
          @original.is_at(file, at)
            and if at == start {
              @bytes() == (old self).bytes()
            } else {
              at <= file.size and @bytes() == (old self).bytes() + file[start..at]
            }
        }
      }
    }

    @original.fill(1)
    if @original.buffered().is_empty() { fail Problem.past_the_end(end, @original.name()) }

    // A line that starts past the end doesn't confirm the count of a fold above it.
    @write_pending(write)
    size = min(end - at, @original.buffered().size)
    @output.add(@original.buffered()[..size], write)
    @original.skip(size)
    at += size
  }
}

fn Rebuild.write_pending(edit self, write: fn(Size, [u8]) fails io.Error) {
  claim if succeeds { @pending is none and @bytes() == (old self).bytes() }

  fold = @pending.take() else return
  @output.repeat(fold.row[..fold.size], fold.count, write)
}

fn Rebuild.report(self, message: Str) { reports.print(@listing.name, @line_number, message) }
