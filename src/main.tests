// Helpers that run the real main on a simulated machine. The tests that use them are in tests/,
// which has a file for each subject.
import file_details
import server/scenarios { CommandResult, read_file, read_file_bytes, run_command, write_file }

// Runs a test's commands on a machine where the file "in" has these bytes.
pub fn with_file(file: [u8], scene: fn()) {
  scenarios.run(main, autostart: false, () => {
    write_file("in", file)
    scene()
  })
}

// Returns the file that the listing makes from "in".
pub fn rebuilt(listing: Str) -> List<u8> {
  expect run_command("rebuild - in -o out", input: listing) == CommandResult {}
  read_file_bytes("out") else panic("a rebuild that succeeds saves its output")
}

// Expects these reports, each starting with its line's number, and that the output is left alone.
pub fn expect_refused(listing: Str, reports: [Text]) {
  write_file("listing", listing)
  write_file("out", "old")
  stderr =
    reports.map(report => "hexed: listing:{report}\n").join("") + "hexed: nothing was written\n"
  expect run_command("rebuild listing in -o out") == CommandResult { exit_code: 1, stderr }
  expect read_file("out") == "old"
}

// Makes "link" a symbolic link.
pub fn make_link(target: Path = "in") {
  scenarios.main_host().edit_disk(disk => {
    with Fs, Disk, FileInfo, FileControl = edit disk { file_details.make_symlink(target, "link") }
  })
}
