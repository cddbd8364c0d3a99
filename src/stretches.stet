// Rebuilds a long listing on all cores. Each line has its offset, so any stretch of lines can be
// rebuilt by itself, and the stretches are then checked to fit together.
//
// Nothing is reported here. At the first stretch that has a mistake, or doesn't fit, this stops and
// leaves the rest to `rebuild.write_file`, so the reports are those of a run on one core.
import cores
import io
import ./checksums
import ./drafts { Draft, Step }
import ./listings
import ./rebuild { Progress, Stretch }

// Ends the fold early.
type Stopped { progress: Progress }

// Does what `rebuild.write_file` does.
pub fn write_file(
  listing: io.File,
  original: io.File,
  draft: Draft,
  stretch_size: Step = 16 << 20,
) {
  done = write_most(listing, original, draft, stretch_size)
  _ = rebuild.write_file(
    listing.reader(at: done.text_size),
    original.reader(at: done.sent.end),
    done,
    (at, block) => draft.write_at(at, block),
  )
}

// Returns how far it got, and leaves just those bytes in the draft. That never includes the last
// stretch, which has the end line.
fn write_most(listing: io.File, original: io.File, draft: Draft, stretch_size: Step) -> Progress {
  (listing_stat, original_stat) = (listing.stat(), original.stat())
  count = listing_stat.size / stretch_size
  if listing_stat.kind is not :file or original_stat.kind is not :file or count < 2 {
    return Progress {}
  }

  // A file takes one write at a time, so more cores than this would only wait and use memory.
  cores.at_most(8)
  progress = cores.fold(
    List.filled_by(count, index => index * stretch_size),
    :in_order,
    Progress {},
    at => try_stretch(listing, at, at + stretch_size, original, draft),
    (edit progress, take stretch) => {
      progress = join(progress, stretch) else fail Stopped { progress }
    },
  ) catch Stopped(stopped) {
    stopped.progress
  }

  draft.cut_to(progress.sent.end)
  progress
}

// Rebuilds the lines that start from `from` up to `to` in the listing.
fn try_stretch(
  listing: io.File,
  from: Size,
  to: Size,
  original: io.File,
  draft: Draft,
) -> Stretch? {
  (start, end) = (try line_start(listing, from), try line_start(listing, to))
  if end < start { return none }

  // If two stretches overlap, the draft refuses whichever comes to those bytes second.
  rebuild.try_stretch(
    listing.reader(at: start, max_bytes: end - start),
    original,
    (at, block) => draft.write_at(at, block),
  ) catch io.Error { reason: :exists, .. } {
    none
  }
}

// Returns where the first line at or after `at` starts, or none if the one before is too long or
// has no ending.
fn line_start(listing: io.File, at: Size) -> Size? {
  if at == 0 { return 0 }
  var text = [u8(0); listings.max_line_bytes]
  size = listing.read_at(at - 1, edit text)
  at + try text[..size].find('\n')
}

// Returns none unless the stretch goes on just where the earlier ones stop, in both files.
fn join(earlier: Progress, next: Stretch?) -> Progress? {
  // No byte and no line is in two stretches, or left out between them.
  claim (result is not none)
    == (next is some(stretch)
      and stretch.sent.start == earlier.sent.end
      and stretch.text_start == earlier.text_size)
  claim if result is some(joined) and next is some(stretch) {
    joined.sent.end == stretch.sent.end and joined.text_size == stretch.text_end
  }

  stretch = try next
  if stretch.sent.start != earlier.sent.end or stretch.text_start != earlier.text_size {
    return none
  }

  Progress {
    text_size: stretch.text_end,
    line_count: earlier.line_count + stretch.line_count,
    sent: earlier.sent.followed_by(stretch.sent),
    checksum: checksums.combine(
      earlier.checksum,
      stretch.checksum,
      stretch.sent.end - stretch.sent.start,
    ),
  }
}
