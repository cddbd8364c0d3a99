import system { FakeDisk }
import ./plain { plain_listing }

with Fs, Disk, FileInfo, FileControl = FakeDisk.new()

// Rebuilds the file, and returns how many lines were parsed. Each of those takes about twenty times
// as long as on the fast path.
fn parsed_line_count(listing: Str, file: [u8]) -> Int {
  io.save("listing", listing)
  io.save("in", file)
  var rebuild = Rebuild(io.reader("listing"), io.reader("in"), Sent.nothing_at(0))
  var written = List<u8>(), count = 0
  loop {
    rebuild.merge_usual_lines((_, block) => written.extend(block))
    count += 1
    match rebuild.next_line() else panic("a listing has an end line") {
      :blank => {}
      :row(listed) => rebuild.add_row(listed, (_, block) => written.extend(block))
      :keep(start, end) => rebuild.keep(start, end, (_, block) => written.extend(block))
      :end(_, _) => break
    }
  }

  rebuild.finish((_, block) => written.extend(block))
  expect written == file
  count
}

// Each count gives a line of its own.
fn file_of_folds(counts: [Int]) -> List<u8> {
  var file = List<u8>()
  for number, count in counts { file.extend(number.zero_pad(16).repeat(count)) }
  file
}

test "one comment doesn't slow the folded rows after it" {
  file = file_of_folds(List.filled(500, 2))
  listing = plain_listing(file)
  commented = listing.replace("0004| * 2", "0004| * 2  # note")
  expect parsed_line_count(commented, file) == parsed_line_count(listing, file) + 1
}

test "nor does a fold that crosses the end of a read or a block" {
  file = file_of_folds(List.filled(6000, 3))
  expect parsed_line_count(plain_listing(file), file) < 60
}
