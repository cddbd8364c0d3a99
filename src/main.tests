// These tests run the real main on a simulated machine.
import file_details
import sim
import server/scenarios {
  CommandResult, check_all_or_nothing, check_concurrent, read_file, read_file_bytes, run_command,
  start_command, write_file,
}
import ./tests/samples { sample, sample_listing }

// Runs a test's commands on a machine where the file "in" has these bytes.
pub fn with_file(file: [u8], scene: fn()) {
  scenarios.run(main, autostart: false, () => {
    write_file("in", file)
    scene()
  })
}

// Returns the file that the listing makes from "in".
pub fn rebuilt(listing: Str) -> List<u8> {
  expect run_command("rebuild - in -o out", input: listing) == CommandResult {}
  read_file_bytes("out") else panic("a rebuild that succeeds saves its output")
}

// Expects these reports, each starting with its line's number, and that the output is left alone.
pub fn expect_refused(listing: Str, reports: [Text]) {
  write_file("listing", listing)
  write_file("out", "old")
  stderr =
    reports.map(report => "hexed: listing:{report}\n").join("") + "hexed: nothing was written\n"
  expect run_command("rebuild listing in -o out") == CommandResult { exit_code: 1, stderr }
  expect read_file("out") == "old"
}

// Makes "link" a symbolic link.
pub fn make_link(target: Path = "in") {
  scenarios.main_host().edit_disk(disk => {
    with Fs, Disk, FileInfo, FileControl = edit disk { file_details.make_symlink(target, "link") }
  })
}

test "dump reports a missing file, and won't overwrite its input" with scenarios {
  with_file("abc", () => {
    expect run_command("dump x")
      == CommandResult { exit_code: 2, stderr: "hexed: x: no such file or folder\n" }
    expect run_command("dump in -o ./in")
      == CommandResult { exit_code: 2, stderr: "hexed: --out would overwrite the input\n" }
    expect read_file("in") == "abc"
  })
}

test "rebuild may replace the original, but not the listing" with scenarios {
  with_file(sample(), () => {
    write_file("listing", sample_listing.replace("Hello", "Jello"))
    expect run_command("rebuild listing in -o listing")
      == CommandResult { exit_code: 2, stderr: "hexed: --out would overwrite the input\n" }
    expect run_command("rebuild listing in -o in") == CommandResult {}
    expect read_file_bytes("in") == sample().replace("Hello", "Jello")
  })
}

fn set_mode(path: Path, mode: Int) {
  scenarios.main_host().edit_disk(disk => {
    with Fs, Disk, FileInfo, FileControl = edit disk { file_details.chmod(path, mode) }
  })
}

// The mode of each regular file, including hidden ones.
fn modes() -> Map<Text, Int> {
  var found = Map<Text, Int>()
  scenarios.main_host().edit_disk(disk => {
    with Fs, Disk, FileInfo, FileControl = edit disk {
      for name in Fs.files.keys() {
        if name.starts_with("\0") { continue }  // The fake keeps removed files under such keys.
        if file_details.metadata("./{name}", false) is some(file) and file.kind is :file {
          found[name] = file.mode
        }
      }
    }
  })

  found
}

test "a rebuild doesn't replace an original that has changed since it began" with scenarios {
  with_file(sample(), () => {
    make_link()
    out = each("in", "link")
    slow = start_command("rebuild - in -o {out}")
    slow.type_text(sample_listing.replace("Hello", "Jello"))
    expect slow.wait_for_exit(1s) is none
    write_file("in", concat([sample(), "more"]))
    slow.close_input()
    expect slow.wait_for_exit(1m) == 2
    expect slow.stderr() == "hexed: {out}: it has changed since it was read\n"
    expect read_file_bytes("in") == concat([sample(), "more"])
  })
}

test "whenever another program changes the original, a rebuild in place keeps that" with scenarios {
  changed = each(sample().replace("world", "there"), sample() + [0], sample()[..70].list())
  with_file(sample(), () => {
    write_file("listing", sample_listing.replace("Hello", "Jello"))
    make_link()
    out = each("in", "link")
    var operation = 0, lost_at = List<Int>()
    loop {
      operation += 1
      write_file("in", sample())
      (outcome, some(_)) = sim.pause_at_file_operation(
        operation,
        1m,
        () => run_command("rebuild listing in -o {out}"),
        _ => write_file("in", changed),
      ) else break
      if read_file_bytes("in") != changed {
        expect outcome.exit_code == 0
        lost_at.push(operation)
      }
    }

    // No rename can be made to depend on the old file, so a change just before that one is lost.
    expect operation > 5 and lost_at.size <= 1
  })
}

test "of two rebuilds in place, neither loses the other's edit" with scenarios {
  with_file(sample(), () => {
    write_file("first", sample_listing.replace("Hello", "Jello"))
    write_file("second", sample_listing.replace("world", "there"))
    make_link()
    check_concurrent(
      "rebuild first in -o {each("in", "link")}",
      "rebuild second in -o {each("in", "link")}",
      busy: ["busy"],
    )
  })
}

test "whatever fails, the output is the old file or the new one" with scenarios {
  with_file(sample(), () => {
    write_file("listing", sample_listing.replace("Hello", "Jello"))
    write_file("out", "old")
    check_all_or_nothing("rebuild listing in -o {each("out", "in")}")
  })
}

test "whatever fails, a saved listing is the old one or the new one" with scenarios {
  with_file(sample(), () => {
    write_file("listing", "old")
    check_all_or_nothing("dump in -o listing")
  })
}

test "a private file's listing is private, and so is what's rebuilt from it" with scenarios {
  with_file(sample(), () => {
    set_mode("in", 0o600)
    expect run_command("dump in -o listing") == CommandResult {}
    expect run_command("rebuild listing in -o out") == CommandResult {}
    expect modes() == Map.of_pairs([("in", 0o600), ("listing", 0o600), ("out", 0o600)])
  })
}

// Each way to save a file that's made from "in".
table Save | command: Str {
  whole    | "dump in"
  partial  | "dump in --find world"
  rebuild  | "rebuild listing in"
  piped    | "rebuild - in"
}

fn Save.run(self, out: Str) -> CommandResult {
  run_command("{@command} -o {out}", input: sample_listing)
}

// Runs a test's commands where `Save` has its inputs, and "link" leads to "out", which is missing.
fn with_mode(mode: Int, scene: fn()) {
  with_file(sample(), () => {
    write_file("listing", sample_listing)
    set_mode("in", mode)
    make_link("out")
    scene()
  })
}

// A save makes fewer calls to the disk than this.
const max_calls = 60

fn new_modes() -> List<Int> {
  modes().filter_map((name, mode) => if name is "in" | "listing" { none } else { mode })
}

test "a new output is private just if others can't read its source" with scenarios {
  (mode, expected) =
    each((0o400, 0o600), (0o640, 0o600), (0o773, 0o600), (0o404, 0o644), (0o777, 0o644))
  with_mode(mode, () => {
    expect each(Save.all).run(each("out", "link")) == CommandResult {}
    expect new_modes() == [expected]
  })
}

test "others can't read a private file's new output at any point in the run" with scenarios {
  (save, out) = (each(Save.all), each("out", "link"))
  with_mode(0o600, () => {
    var operation = 0, seen = List<Int>()
    loop {
      operation += 1
      (_, some(now)) =
        sim.pause_at_file_operation(operation, 1m, () => save.run(out), _ => new_modes()) else break
      seen.append(now)
      if read_file_bytes("out") is not none { scenarios.remove_file("out") }
    }

    expect seen.size > 2 and seen.all(mode => mode == 0o600)
  })
}

test "nor if any one call to the disk fails" with scenarios {
  (save, out) = (each(Save.all), each("out", "link"))
  with_mode(0o600, () => {
    for calls_before in 0..max_calls {
      scenarios.main_host().edit_disk(disk => disk.failing_calls = [calls_before])
      outcome = save.run(out)
      scenarios.main_host().edit_disk(disk => disk.failing_calls = [])
      expect new_modes().all(mode => mode == 0o600)
      expect outcome.exit_code == 0 or calls_before < max_calls - 1
      if read_file_bytes("out") is not none { scenarios.remove_file("out") }
    }
  })
}

test "an output that exists keeps its mode, and standard input isn't a named file" with scenarios {
  with_mode(0o600, () => {
    expect run_command("dump - -o out", input: sample()) == CommandResult {}
    expect new_modes() == [0o644]
    expect each(Save.all).run(each("out", "link")) == CommandResult {}
    expect new_modes() == [0o644]
  })
}

test "a program that's patched in place keeps its set-group-ID bit" with scenarios {
  with_mode(0o2755, () => {
    expect run_command("rebuild listing in -o in") == CommandResult {}
    expect modes().get("in") == 0o2755
  })
}

type Mode = Int where 0 <= it <= 0o7777

test "an output that exists keeps all of its mode but set-user-ID" (drawn: Mode) with scenarios {
  set_time_limit(120s)

  mode = drawn | 0o200  // A read-only file isn't replaced.
  with_mode(each(0o600, 0o644), () => {
    write_file("out", "old")
    set_mode("out", mode)
    expect each(Save.all).run(each("out", "link")) == CommandResult {}
    expect new_modes() == [mode & ~0o4000]
  })
}
