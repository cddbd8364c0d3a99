// The mode that an output gets, and that a private file's bytes stay private.
import file_details
import sim
import server/scenarios { CommandResult, read_file_bytes, run_command, write_file }
import ../main { make_link, with_file }
import ./samples { sample, sample_listing }

fn set_mode(path: Path, mode: Int) {
  scenarios.main_host().edit_disk(disk => {
    with Fs, Disk, FileInfo, FileControl = edit disk { file_details.chmod(path, mode) }
  })
}

// The mode of each regular file, including hidden ones.
fn modes() -> Map<Text, Int> {
  var found = Map<Text, Int>()
  scenarios.main_host().edit_disk(disk => {
    with Fs, Disk, FileInfo, FileControl = edit disk {
      for name in Fs.files.keys() {
        if name.starts_with("\0") { continue }  // The fake keeps removed files under such keys.
        if file_details.metadata("./{name}", false) is some(file) and file.kind is :file {
          found[name] = file.mode
        }
      }
    }
  })

  found
}

fn new_modes() -> List<Int> {
  modes().filter_map((name, mode) => if name is "in" | "listing" { none } else { mode })
}

// Each way to save a file that's made from "in".
table Save | command: Str {
  whole    | "dump in"
  partial  | "dump in --find world"
  rebuild  | "rebuild listing in"
  piped    | "rebuild - in"
}

fn Save.run(self, out: Str) -> CommandResult {
  run_command("{@command} -o {out}", input: sample_listing)
}

// Runs a test's commands where `Save` has its inputs, and "link" leads to "out", which is missing.
fn with_mode(mode: Int, scene: fn()) {
  with_file(sample(), () => {
    write_file("listing", sample_listing)
    set_mode("in", mode)
    make_link("out")
    scene()
  })
}

test "a private file's listing is private, and so is what's rebuilt from it" with scenarios {
  with_file(sample(), () => {
    set_mode("in", 0o600)
    expect run_command("dump in -o listing") == CommandResult {}
    expect run_command("rebuild listing in -o out") == CommandResult {}
    expect modes() == Map.of_pairs([("in", 0o600), ("listing", 0o600), ("out", 0o600)])
  })
}

test "a new output is private just if others can't read its source" with scenarios {
  (mode, expected) =
    each((0o400, 0o600), (0o640, 0o600), (0o773, 0o600), (0o404, 0o644), (0o777, 0o644))
  with_mode(mode, () => {
    expect each(Save.all).run(each("out", "link")) == CommandResult {}
    expect new_modes() == [expected]
  })
}

test "others can't read a private file's new output at any point in the run" with scenarios {
  (save, out) = (each(Save.all), each("out", "link"))
  with_mode(0o600, () => {
    var operation = 0, seen = List<Int>()
    loop {
      operation += 1
      (_, some(now)) =
        sim.pause_at_file_operation(operation, 1m, () => save.run(out), _ => new_modes()) else break
      seen.append(now)
      if read_file_bytes("out") is not none { scenarios.remove_file("out") }
    }

    expect seen.size > 2 and seen.all(mode => mode == 0o600)
  })
}

// A save makes fewer calls to the disk than this.
const max_calls = 60

test "a private file's new output stays private if any one call to the disk fails" with scenarios {
  (save, out) = (each(Save.all), each("out", "link"))
  with_mode(0o600, () => {
    for calls_before in 0..max_calls {
      scenarios.main_host().edit_disk(disk => disk.failing_calls = [calls_before])
      outcome = save.run(out)
      scenarios.main_host().edit_disk(disk => disk.failing_calls = [])
      expect new_modes().all(mode => mode == 0o600)
      expect outcome.exit_code == 0 or calls_before < max_calls - 1
      if read_file_bytes("out") is not none { scenarios.remove_file("out") }
    }
  })
}

test "an output that exists keeps its mode, and standard input isn't a named file" with scenarios {
  with_mode(0o600, () => {
    expect run_command("dump - -o out", input: sample()) == CommandResult {}
    expect new_modes() == [0o644]
    expect each(Save.all).run(each("out", "link")) == CommandResult {}
    expect new_modes() == [0o644]
  })
}

test "a program that's patched in place keeps its set-group-ID bit" with scenarios {
  with_mode(0o2755, () => {
    expect run_command("rebuild listing in -o in") == CommandResult {}
    expect modes().get("in") == 0o2755
  })
}

type Mode = Int where 0 <= it <= 0o7777

test "an output that exists keeps all of its mode but set-user-ID" (drawn: Mode) with scenarios {
  set_time_limit(120s)

  mode = drawn | 0o200  // A read-only file isn't replaced.
  with_mode(each(0o600, 0o644), () => {
    write_file("out", "old")
    set_mode("out", mode)
    expect each(Save.all).run(each("out", "link")) == CommandResult {}
    expect new_modes() == [mode & ~0o4000]
  })
}
