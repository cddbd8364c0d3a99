// Rebuilds a long listing on all cores. Each line has its offset, so any stretch of lines can be
// rebuilt by itself, and the stretches are then checked to fit together.
//
// Nothing is reported here. At the first stretch that has a mistake, or doesn't fit, this stops and
// leaves the rest to `rebuild.write_file`, so the reports are those of a run on one core.
import cores
import io
import ./saving/drafts { Draft, Step }
import ./listings
import ./model/meaning { rebuilt }
import ./model/steps
import ./outputs { Sent }
import ./rebuild { FirstStretch, Stretch }

// Set at the first stretch that doesn't fit, so that the later ones are skipped. A fold that failed
// would stop too, but a proof can't follow one.
type Flag { is_raised: Bool = false }

fn Flag.set(edit self) { @is_raised = true }
fn Flag.is_set(self) -> Bool { @is_raised }

locked port Stop = Flag { set, is_set }

spec fn reads(listing: io.File, text: [u8], original: io.File, file: [u8]) -> Bool {
  io.holds(listing.name, text) and io.holds(original.name, file)
}

// Gives the same file and reports as `rebuild.write_file`.
pub fn rebuild_on_all_cores(
  listing: io.File,
  original: io.File,
  draft: Draft,
  stretch_size: Step = 16 << 20,
) -> Sent {
  // It writes just the file that the listing asks for, and refuses only if there's none.
  claim every text: List<u8> {
    every file: List<u8> {
      if reads(listing, text, original, file) {
        (if succeeds { result.start == 0 and rebuilt(text, file) == result.bytes })
          and (if fails rebuild.Refused(_) { rebuilt(text, file) is none })
      }
    }
  }

  done = write_most(listing, original, draft, stretch_size)
  rebuild.write_file(
    listing.reader(at: done.text_end),
    original.reader(at: done.sent.end),
    done,
    (at, block) => draft.write_at(at, block),
  )
}

// Returns how far it got, and leaves just those bytes in the draft. That never includes the last
// stretch, which has the end line.
fn write_most(
  listing: io.File,
  original: io.File,
  draft: Draft,
  stretch_size: Step,
) -> FirstStretch {
  claim every text: List<u8> {
    every file: List<u8> {
      if succeeds and reads(listing, text, original, file) { result.is_right(text, file) }
    }
  }

  // What later stretches wrote doesn't stay in the draft.
  claim if succeeds {
    try_lines_between never called or Draft.cut_to(size: result.sent.end) returned _
  }

  nothing = nothing_done()
  (listing_stat, original_stat) = (listing.stat(), original.stat())
  count = listing_stat.size / stretch_size
  if listing_stat.kind is not :file or original_stat.kind is not :file or count < 2 {
    return nothing
  }

  // A file takes one write at a time, so more cores than this would only wait and use memory.
  cores.at_most(8)
  done = with Stop = Flag {} {
    cores.fold(
      List.filled_by(count, index => index * stretch_size),
      :in_order,
      nothing,
      at => try_lines_between(listing, at, at + stretch_size, original, draft),
      (edit done, take stretch) => add(edit done, stretch),
    )
  }

  draft.cut_to(done.sent.end)
  done
}

fn nothing_done() -> FirstStretch {
  claim every text: List<u8> {
    every file: List<u8> { result.is_right(text, file) }
  }

  Stretch {}
}

fn add(edit done: FirstStretch, next: Stretch?) {
  claim every text: List<u8> {
    every file: List<u8> {
      if (old done).is_right(text, file)
          and (if next is some(stretch) { stretch.is_right(text, file) }) {
        done.is_right(text, file)
      }
    }
  }

  if join(done, next) is some(joined) { done = joined } else { Stop.set() }
}

// Rebuilds the lines that start from `from` up to `to` in the listing.
fn try_lines_between(
  listing: io.File,
  from: Size,
  to: Size,
  original: io.File,
  draft: Draft,
) -> Stretch? {
  claim every text: List<u8> {
    every file: List<u8> {
      if succeeds and result is some(stretch) and reads(listing, text, original, file) {
        stretch.is_right(text, file)
      }
    }
  }

  if Stop.is_set() { return none }
  (start, end) = (try line_start(listing, from), try line_start(listing, to))
  if end < start { return none }
  offset = try first_offset(listing.reader(at: start, max_bytes: end - start))

  // If two stretches overlap, the draft refuses whichever comes to those bytes second.
  rebuild.try_stretch(
    listing.reader(at: start, max_bytes: end - start),
    offset,
    original,
    (at, block) => draft.write_at(at, block),
  ) catch io.Error { reason: :exists, .. } {
    none
  }
}

// Returns the offset of the first line that isn't blank or a comment, if it's a row or a keep line.
fn first_offset(take listing: io.Reader) -> Size? {
  loop {
    line = listings.next_line(edit listing) catch e {
      match e {
        io.Error(error) => fail error
        else => none
      }
    }

    match try line {
      :blank => {}
      :row(parsed) => return parsed.offset
      :keep(start, _) => return start
      :end(_, _) => return none
    }
  }
}

// Returns where the first line at or after `at` starts, or none if the one before is too long or
// has no ending.
fn line_start(listing: io.File, at: Size) -> Size? {
  claim every text: List<u8> {
    if succeeds and result is some(start) and io.holds(listing.name, text) {
      listings.is_line_boundary(text, start)
    }
  }

  if at == 0 { return 0 }
  var bytes = [u8(0); listings.max_line_size]
  size = listing.read_at(at - 1, edit bytes)
  at + try bytes[..size].find('\n')
}

// Returns none unless the stretch goes on just where the earlier ones stop, in both files.
fn join(earlier: FirstStretch, next: Stretch?) -> FirstStretch? {
  // No byte and no line is in two stretches, or left out between them.
  claim (result is not none)
    == (next is some(stretch)
      and stretch.sent.start == earlier.sent.end
      and stretch.text_start == earlier.text_end)
  claim if result is some(joined) and next is some(stretch) {
    joined.sent.end == stretch.sent.end and joined.text_end == stretch.text_end
  }

  claim every text: List<u8> {
    every file: List<u8> {
      if result is some(joined)
          and next is some(stretch)
          and earlier.is_right(text, file)
          and stretch.is_right(text, file) {
        joined.is_right(text, file)
      }
    }
  }

  stretch = try next
  if stretch.sent.start != earlier.sent.end or stretch.text_start != earlier.text_end {
    return none
  }

  Stretch {
    text_end: stretch.text_end,
    line_count: earlier.line_count + stretch.line_count,
    sent: earlier.sent.followed_by(stretch.sent),
    checksums: earlier.checksums.followed_by(
      stretch.checksums,
      stretch.sent.end - stretch.sent.start,
    ),
  }
}
