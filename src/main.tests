// These tests run the real main on a simulated machine.
import server/scenarios { CommandResult, read_file, run_command, start_command, write_file }
import ./plain { Pieces, file_of, long_file, plain_listing }

fn sample() -> List<u8> { concat(["Hello, world!\n", [0; 50], "|a * 2|"]) }

const sample_listing = """
  00000000  48 65 6c 6c 6f 2c 20 77  6f 72 6c 64 21 0a 00 00  |Hello, world!...|
  00000010  00 00 00 00 00 00 00 00  00 00 00 00 00 00 00 00  |................| * 3
  00000040  7c 61 20 2a 20 32 7c                              ||a * 2||
  00000047  end

  """

// Runs a test's commands on a machine where the file "in" has these bytes.
fn with_file(file: [u8], scene: fn()) {
  scenarios.run(main, autostart: false, () => {
    write_file("in", file)
    scene()
  })
}

test "dump prints rows, and folds the repeated ones into a count" with scenarios {
  with_file(sample(), () => {
    expect run_command("dump in") == CommandResult { stdout: sample_listing }
    expect run_command("dump -", input: sample()) == CommandResult { stdout: sample_listing }
    expect run_command("dump in -o listing") == CommandResult {}
    expect read_file("listing") == sample_listing
  })
}

test "dump matches the plain version" (pieces: Pieces) with scenarios {
  file = file_of(pieces)
  with_file(file, () => {
    expect run_command("dump in") == CommandResult { stdout: plain_listing(file) }
  })
}

test "dump matches the plain version on an empty file and a long one" with scenarios {
  file = if each(true, false) { long_file() } else { List<u8>() }
  with_file(file, () => {
    expect run_command("dump in") == CommandResult { stdout: plain_listing(file) }
  })
}

test "dump reports a missing file, and won't overwrite its input" with scenarios {
  with_file("abc", () => {
    expect run_command("dump x")
      == CommandResult { exit_code: 2, stderr: "hexed: x: no such file or folder\n" }
    expect run_command("dump in -o ./in")
      == CommandResult { exit_code: 2, stderr: "hexed: --out would overwrite the input\n" }
    expect read_file("in") == "abc"
  })
}

test "a reader that goes away ends the tool with 141" with scenarios {
  with_file(sample(), () => {
    process = start_command("dump in")
    process.close_output()
    expect process.wait_for_exit(1m) == 141
  })
}
