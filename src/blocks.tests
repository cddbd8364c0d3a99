import system { FakeDisk }
import ./choices { Choice }
import ./plain { Pieces, file_of, long_file, plain_listing, plain_matches, plain_partial_listing }

with Fs, Disk, FileInfo, FileControl = FakeDisk.new()

fn saved_listing(file: [u8], block_size: drafts.Step, chosen: List<Choice> = []) -> Text {
  io.save("in", file)
  drafts.save_to("out", draft => {
    _ = save_listing(io.reader("in"), Selection(chosen), draft, block_size)
  })

  io.read_text("out")
}

test "a saved listing matches the plain version, wherever its blocks end" (pieces: Pieces) {
  file = file_of(pieces)
  expect saved_listing(file, each(7, 79, 500)) == plain_listing(file)
}

test "a long saved listing matches the plain version" {
  expect saved_listing(long_file(), each(4096, usual_block_size)) == plain_listing(long_file())
}

test "a listing's blocks may be written in any order" {
  file = List.filled_by(200, at => u8(at))
  expect simulate(only: [], () => saved_listing(file, 100)) == plain_listing(file)
}

test "a long partial listing matches the plain version" {
  file = long_file()
  starts = List.filled_by(40, n => 5003 * n)
  selected = List.filled_by(file.size, at => at % 5003 < 2000)
  expect saved_listing(file, each(4096, usual_block_size), starts.map(at => Choice.range(at, 2000)))
    == plain_partial_listing(file, selected)
}

test "a pattern's matches are listed, even if they overlap or cross reads and blocks" {
  file = long_file()
  pattern = each(List.filled(256, u8(0)), copy file[30_000..30_256], copy file[30_000..30_001])
  expect saved_listing(file, 4096, [choices.pattern_of(pattern)])
    == plain_partial_listing(file, plain_matches(file, pattern))
}

test "a save knows what matched, whether or not it took a second core" {
  io.save("in", long_file())
  chosen: List<Choice> = [
    :range(200_003, 1),
    :range(200_002, 1),
    choices.pattern_of([255]),
    choices.pattern_of([0]),
  ]
  drafts.save_to("out", draft => {
    has_matched = save_listing(io.reader("in"), Selection(chosen), draft, each(4096, 1 << 20))
    expect has_matched == [false, true, false, true]
  })
}
