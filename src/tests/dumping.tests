// A whole file's listing, and that it gives the file back.
import server/scenarios { CommandResult, read_file, run_command, start_command }
import ../main { rebuilt, with_file }
import ../plain { Pieces, file_of, long_file, plain_listing }
import ./samples { sample, sample_listing }

test "dump prints rows, and folds the repeated ones into a count" with scenarios {
  with_file(sample(), () => {
    expect run_command("dump in") == CommandResult { stdout: sample_listing }
    expect run_command("dump -", input: sample()) == CommandResult { stdout: sample_listing }
    expect run_command("dump in -o listing") == CommandResult {}
    expect read_file("listing") == sample_listing
  })
}

test "dump matches the plain version" (pieces: Pieces) with scenarios {
  file = file_of(pieces)
  with_file(file, () => {
    expect run_command("dump in") == CommandResult { stdout: plain_listing(file) }
  })
}

test "dump matches the plain version on an empty file and a long one" with scenarios {
  file = if each(true, false) { long_file() } else { List<u8>() }
  with_file(file, () => {
    expect run_command("dump in") == CommandResult { stdout: plain_listing(file) }
  })
}

test "an empty standard input is listed as just an end line" with scenarios {
  with_file("", () => {
    expect run_command("dump -")
      == CommandResult { stdout: "00000000  end, original size 0, checksum 00000000\n" }
  })
}

test "an unedited listing rebuilds the file" (pieces: Pieces) with scenarios {
  file = file_of(pieces)
  with_file(file, () => { expect rebuilt(run_command("dump in").stdout) == file })
}

test "an unedited listing rebuilds an empty file and a long one" with scenarios {
  file = if each(true, false) { long_file() } else { List<u8>() }
  with_file(file, () => { expect rebuilt(run_command("dump in").stdout) == file })
}

test "a dump whose reader goes away exits with 141" with scenarios {
  with_file(sample(), () => {
    process = start_command("dump in")
    process.close_output()
    expect process.wait_for_exit(1m) == 141
  })
}
