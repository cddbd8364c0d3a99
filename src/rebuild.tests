import system { FakeDisk }
import ./plain { Few, plain_listing }

with Fs, Disk, FileInfo, FileControl = FakeDisk.new()

// Rebuilds the file, and returns how many lines were parsed. Each of those takes about twenty times
// as long as on the fast path.
fn parsed_line_count(listing: Str, file: [u8]) -> Int {
  io.save("listing", listing)
  io.save("in", file)
  var rebuild = Rebuild(io.reader("listing"), io.reader("in"), Sent.nothing_at(0))
  var written = List<u8>()
  rebuild.run((_, block) => written.extend(block))
  expect written == file
  rebuild.parsed_count
}

// Each count gives a line of its own.
fn file_of_folds(counts: [Int]) -> List<u8> {
  var file = List<u8>()
  for number, count in counts { file.extend(number.zero_pad(16).repeat(count)) }
  file
}

test "one comment doesn't slow the folded rows after it" {
  file = file_of_folds(List.filled(500, 2))
  listing = plain_listing(file)
  commented = listing.replace("0004| * 2", "0004| * 2  # note")
  expect parsed_line_count(commented, file) == parsed_line_count(listing, file) + 1
}

test "a fold that crosses the end of a read or a block doesn't slow the rows after it" {
  file = file_of_folds(List.filled(6000, 3))
  expect parsed_line_count(plain_listing(file), file) < 60
}

// What sends a line to the parser.
type Detour = comment | comment_above | blank_above | indent | keep

fn with_detour(line: Str, detour: Detour, end: Int) -> Text {
  match detour {
    :comment => "{line}  # note"
    :comment_above => "# note\n{line}"
    :blank_above => "\n{line}"
    :indent => " {line}"
    :keep => "{line.cut(' ').0}  keep until {end.hex(8)}"
  }
}

// A long fold may be more than a read or a block.
type Many = Int where 1 <= it <= 10_000
type Copies = few(Few) | many(Many)
type Oddities = List<(Copies, Detour?)> where it.size <= 3

test "whatever a line is, the ordinary ones after it take the fast path" (
  oddities: Oddities,
  usual_counts: [Few; 2],
) {
  // Each odd line is followed by 100 ordinary ones.
  var counts = List<Int>()
  for (copies, _) in oddities {
    counts.push(match copies {
      :few(count) => Int(count)
      :many(count) => Int(count)
    })

    for at in 0..100 { counts.push(usual_counts[at % 2]) }
  }

  file = file_of_folds(counts)
  var all_lines = plain_listing(file).lines().map(line => copy line)
  for number, (_, detour) in oddities {
    at = 101 * number
    if detour is some(kind) {
      all_lines[at] = with_detour(all_lines[at], kind, 16 * counts[..=at].sum())
    }
  }

  // An odd line may take the next one with it, and a fold may cross the end of a read or a block.
  expect parsed_line_count(all_lines.join("\n"), file) <= 5 * oddities.size + 1
}
