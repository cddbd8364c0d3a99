import crc
import sim
import system { FakeDisk, FakeLog }
import ./lines
import ./plain { Pieces, file_of, long_file, plain_checksum, plain_listing }
import ./tests/samples { wrong_original_report }

with Fs, Disk, FileInfo, FileControl = FakeDisk.new(), Log = FakeLog {}

// The file that "listing" makes from "in", or none if it's refused, and what was reported.
fn outcome(stretch_size: Step) -> (List<u8>?, List<Text>) {
  io.remove("out")
  earlier = Log.lines.size
  drafts.save_to("out", draft => {
    _ = rebuild_on_all_cores(io.open("listing"), io.open("in"), draft, stretch_size)
  }) catch rebuild.Refused(_) {}

  (if io.exists("out") { io.read("out") } else { none }, copy Log.lines[earlier..])
}

const one_stretch = 1 << 40

// What's done to one line of a listing.
type Change =
  | delete
  | double
  | blank_after
  | comment_above
  | comment_after
  | comment_out
  | indent
  | bom
  | digits
  | character
  | both
  | unclear_dot
  | count
  | end_here
  | long
  | keep
  | keep_too_much

fn changed(line: Str, change: Change, end_line: Str) -> Text {
  match change {
    :delete => ""
    :double => "{line}\n{line}"
    :blank_after => line + "\n".repeat(200)
    :comment_above => "# 10 is next\n".repeat(10) + line
    :comment_after => "{line}# was {line}"
    :comment_out => "#{line}"
    :indent => "  {line}\r"
    :bom => "\u{feff}{line}"
    :digits => line.replace(" 00", " 41")
    :character => line.replace("|.", "|B")
    :both => line.replace(" 00", " 41").replace("|.", "|B")
    :unclear_dot => line.replace("|..", "|.B")
    :count => "{line} * 1099511627776"
    :end_here => "{line.cut(' ').0} {end_line.cut(' ').1 else ""}"
    :long => line + " ".repeat(5000)
    :keep => kept(line, 0)
    :keep_too_much => kept(line, 16)
  }
}

// A keep line in place of a row, which goes on for `extra` bytes more.
fn kept(line: Str, extra: Size) -> Text {
  :row(row) = (lines.parse(line) catch _ { return line }) else return line
  "{row.offset.hex(8)}  keep until {(row.offset + row.size * row.count + extra).hex(8)}"
}

fn save_inputs(file: [u8], changes: [(u8, Change)]) {
  var all_lines = plain_listing(file).lines().map(line => copy line)
  end_line = copy all_lines[all_lines.size - 1]
  for (index, change) in changes {
    edit line = all_lines[index % all_lines.size]
    line = changed(line, change, end_line)
  }

  io.save("in", file)
  io.save("listing", all_lines.join("\n"))
}

type Changes = List<(u8, Change)> where it.size <= 3

test "stretches give the same file and reports as one core" (pieces: Pieces, changes: Changes) {
  save_inputs(file_of(pieces), changes)
  expect outcome(each(79, 100, 300)) == outcome(one_stretch)
}

fn sample() -> List<u8> {
  List.filled_by(200, at => if at % 100 < 50 { u8(0) } else { u8(at % 16 * at / 20) })
}

test "each change at a stretch's start, middle or end has the same outcome as on one core" {
  save_inputs(sample(), [(u8(each(0..10)), each(Change.all))])
  expect outcome(each(79, 200)) == outcome(one_stretch)
}

test "the stretches cover all but the end of a good listing, and have its checksum" {
  file = long_file()
  save_inputs(file, [(0, :bom), (5, :indent), (7, :keep)])
  drafts.save_to("out", draft => {
    done = write_most(io.open("listing"), io.open("in"), draft, 10_000)
    expect done.text_end > io.open("listing").size() - 10_000
    expect done.checksums.own == plain_checksum(file[..done.sent.end])
    expect done.checksums.crc32 == crc.crc32(0, file[..done.sent.end])
  })

  expect outcome(10_000) == (file, [])
}

// Otherwise the rest would be left to one core.
test "a stretch may start with comments, even with more than one read of them" {
  file = long_file()
  save_inputs(file, [(5, :comment_after)])
  header = each("# Why.\n", "\u{feff}#10\r\n\n", "# {"x".repeat(4000)}\n".repeat(2))
  io.save("listing", header + io.read_text("listing").replace("|\n", "|\n  # A note on the row.\n"))
  drafts.save_to("out", draft => {
    done = write_most(io.open("listing"), io.open("in"), draft, 10_000)
    expect done.text_end > io.open("listing").size() - 10_000
  })

  expect outcome(10_000) == (file, [])
}

test "stretches may finish in any order" {
  save_inputs(sample(), [(3, :digits), (6, each(Change.character, :both, :delete))])
  expected = outcome(one_stretch)
  expect simulate(only: [], () => outcome(100)) == expected
}

// Each stretch is accepted here, since columns that agree pass for an edit. Only the checksum
// that's put together from theirs can tell.
test "stretches refuse an original that isn't the one that was listed, wherever it differs" {
  file = sample()
  save_inputs(file, [])
  var others: List<List<u8>> = [file[..199], file[..100], file + [0], file[64..] + file[..64]]
  for at in 0..file.size by 13 {
    var other = copy file
    other[at] ^= 1
    others.push(other)
  }

  io.save("in", others[each(0..others.size)])
  end_line = plain_listing(file).lines().size
  expect outcome(each(79, 200)) == (none, ["hexed: listing:{wrong_original_report(end_line)}"])
}

test "stretches refuse an original that has the right checksum but another size" {
  file = concat([[0xff; 4], [0; 12], sample()])
  save_inputs(file, [])
  io.save("in", concat([[0xff; 4], [0; 28], sample()]))
  expect plain_checksum(io.read("in")) == plain_checksum(file)
  end_line = plain_listing(file).lines().size
  expect outcome(each(79, 200)) == (none, ["hexed: listing:{wrong_original_report(end_line)}"])
}

test "stretches that overlap get the report of one core, whichever writes first" {
  save_inputs(sample(), [])
  all_lines = io.read_text("listing").lines().map(line => copy line)
  io.save("listing", (all_lines[..each(4, 6)] + all_lines).join("\n"))
  expected = outcome(one_stretch)
  expect expected.0 is none
  expect simulate(only: [], () => outcome(79)) == expected
}
