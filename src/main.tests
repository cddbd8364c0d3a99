// These tests run the real main on a simulated machine.
import crc
import file_details
import sim
import server/scenarios {
  CommandResult, check_all_or_nothing, check_concurrent, read_file, read_file_bytes, run_command,
  start_command, write_file,
}
import ./plain { plain_checksum }
import ./tests/samples { image, image_end, sample, sample_listing, wrong_original_report }

// Runs a test's commands on a machine where the file "in" has these bytes.
pub fn with_file(file: [u8], scene: fn()) {
  scenarios.run(main, autostart: false, () => {
    write_file("in", file)
    scene()
  })
}

// Returns the file that the listing makes from "in".
pub fn rebuilt(listing: Str) -> List<u8> {
  expect run_command("rebuild - in -o out", input: listing) == CommandResult {}
  read_file_bytes("out") else panic("a rebuild that succeeds saves its output")
}

// Expects these reports, each starting with its line's number, and that the output is left alone.
pub fn expect_refused(listing: Str, reports: [Text]) {
  write_file("listing", listing)
  write_file("out", "old")
  stderr =
    reports.map(report => "hexed: listing:{report}\n").join("") + "hexed: nothing was written\n"
  expect run_command("rebuild listing in -o out") == CommandResult { exit_code: 1, stderr }
  expect read_file("out") == "old"
}

// Makes "link" a symbolic link.
pub fn make_link(target: Path = "in") {
  scenarios.main_host().edit_disk(disk => {
    with Fs, Disk, FileInfo, FileControl = edit disk { file_details.make_symlink(target, "link") }
  })
}

test "dump reports a missing file, and won't overwrite its input" with scenarios {
  with_file("abc", () => {
    expect run_command("dump x")
      == CommandResult { exit_code: 2, stderr: "hexed: x: no such file or folder\n" }
    expect run_command("dump in -o ./in")
      == CommandResult { exit_code: 2, stderr: "hexed: --out would overwrite the input\n" }
    expect read_file("in") == "abc"
  })
}

test "a file that isn't the one that was listed is refused" with scenarios {
  other = each(sample().replace("world", "World"), sample()[..70].list(), sample() + [0], [])
  with_file(other, () => { expect_refused(sample_listing, [wrong_original_report(4)]) })
}

test "a listing from an earlier version still rebuilds its own original" with scenarios {
  (words, mislabeled) =
    each(("crc32 24634a1e", "checksum 24634a1e"), ("checksum 0a055fa9", "crc32 0a055fa9"))
  with_file(sample(), () => {
    listing = sample_listing.replace("size 71, checksum 0a055fa9", words)
    expect rebuilt(listing.replace("Hello", "Jello")) == sample().replace("Hello", "Jello")

    expect_refused(listing.replace(words, mislabeled), [wrong_original_report(4)])
    write_file("in", sample().replace("world", "World"))
    expect_refused(listing, [wrong_original_report(4)])
  })
}

// Against version 2, the digits would look like an edit that asks for a 1.
test "another version of a firmware image that ends with its own CRC-32 is refused" with scenarios {
  with_file(concat(["version 1", crc.crc32(0, "version 1").le_bytes()]), () => {
    listing = run_command("dump in").stdout.replace("version 1", "version 2")
    write_file("in", concat(["version 2", crc.crc32(0, "version 2").le_bytes()]))
    expect_refused(listing, [wrong_original_report(2)])
  })
}

// The CRCs that formats put after their data, with the bits of each polynomial reversed.
table Seal   | polynomial: u64       | size: Size {
  zip        | 0xedb8_8320           | 4
  castagnoli | 0x82f6_3b78           | 4
  koopman    | 0xeb31_d82e           | 4
  autosar    | 0xc8df_352f           | 4
  cd_rom     | 0xd801_8001           | 4
  modbus     | 0xa001                | 2
  kermit     | 0x8408                | 2
  xz         | 0xc96c_5795_d787_0f42 | 8
  nvme       | 0x9a6c_9329_ac4b_c9b5 | 8
}

fn sealed(data: [u8], seal: Seal) -> List<u8> {
  concat([data, crc.Crc64.of(seal.polynomial).update_raw(0, data).le_bytes()[..seal.size]])
}

test "no CRC inside a file hides that it isn't the one that was listed" (
  header: List<u8>,
  record: [u8; 12],
  other_record: [u8; 12],
  trailer: List<u8>,
) with scenarios {
  if record == other_record { return }
  seal = each(Seal.all)
  with_file(concat([header, sealed(record, seal), trailer]), () => {
    listing = run_command("dump in").stdout
    write_file("in", concat([header, sealed(other_record, seal), trailer]))
    expect_refused(listing, [wrong_original_report(listing.lines().size)])
  })
}

// A CRC doesn't see the zeros that follow these four bytes.
fn padded_header(zeros: Size) -> List<u8> {
  concat([[0xff; 4], List.filled(zeros, u8(0)), "mode=old;port=80"])
}

test "an original with more padding is refused, though its checksum is the same" with scenarios {
  with_file(padded_header(12), () => {
    listing = run_command("dump in --range 0+1").stdout
    write_file("in", padded_header(28))
    expect run_command("rebuild - in -o in", input: listing).exit_code == 1
    expect read_file_bytes("in") == padded_header(28)
  })
}

test "the end line gives the new file's size, and then the original's" with scenarios {
  with_file("", () => {
    row_lines = """
      00000000  ff ff ff ff 00 00 00 00  00 00 00 00 00 00 00 00  |................|
      00000010  00 00 00 00 00 00 00 00  00 00 00 00 00 00 00 00  |................|
      00000020  6d 6f 64 65 3d 6f 6c 64  3b 70 6f 72 74 3d 38 30  |mode=old;port=80|
      """
    listing = "{row_lines}\n00000030  end, original size 0, checksum 00000000\n"
    expect rebuilt(listing) == padded_header(28)
    expect run_command("dump out").stdout
      == "{row_lines}\n00000030  end, original size 48, checksum f30b8876\n"
    expect_refused(listing.replace("size 0", "size 48"), [wrong_original_report(4)])
  })
}

// The four bytes after `head` cancel it, so the checksum depends on `tail` alone.
fn with_checksum_of_tail(head: [u8], tail: [u8]) -> List<u8> {
  concat([head, (~plain_checksum(head)).le_bytes(), tail])
}

test "an original of another size is refused, whatever its checksum" (
  head: List<u8>,
  other_head: List<u8>,
  tail: List<u8>,
) with scenarios {
  if head.size == other_head.size { return }
  (file, other) = (with_checksum_of_tail(head, tail), with_checksum_of_tail(other_head, tail))
  expect plain_checksum(file) == plain_checksum(other)
  with_file(file, () => {
    listing = run_command("dump in").stdout
    write_file("in", other)
    expect_refused(listing, [wrong_original_report(listing.lines().size)])
  })
}

// Against the new file, the digits would look like an edit that puts the old letter back.
test "a listing that's applied twice doesn't undo its own edit" with scenarios {
  with_file(sample(), () => {
    write_file("listing", sample_listing.replace("Hello", "Jello"))
    expect run_command("rebuild listing in -o in") == CommandResult {}
    expect run_command("rebuild listing in -o in").exit_code == 1
    expect read_file_bytes("in") == sample().replace("Hello", "Jello")
  })
}

test "rebuild may replace the original, but not the listing" with scenarios {
  with_file(sample(), () => {
    write_file("listing", sample_listing.replace("Hello", "Jello"))
    expect run_command("rebuild listing in -o listing")
      == CommandResult { exit_code: 2, stderr: "hexed: --out would overwrite the input\n" }
    expect run_command("rebuild listing in -o in") == CommandResult {}
    expect read_file_bytes("in") == sample().replace("Hello", "Jello")
  })
}

fn set_mode(path: Path, mode: Int) {
  scenarios.main_host().edit_disk(disk => {
    with Fs, Disk, FileInfo, FileControl = edit disk { file_details.chmod(path, mode) }
  })
}

// The mode of each regular file, including hidden ones.
fn modes() -> Map<Text, Int> {
  var found = Map<Text, Int>()
  scenarios.main_host().edit_disk(disk => {
    with Fs, Disk, FileInfo, FileControl = edit disk {
      for name in Fs.files.keys() {
        if name.starts_with("\0") { continue }  // The fake keeps removed files under such keys.
        if file_details.metadata("./{name}", false) is some(file) and file.kind is :file {
          found[name] = file.mode
        }
      }
    }
  })

  found
}

test "a rebuild doesn't replace an original that has changed since it began" with scenarios {
  with_file(sample(), () => {
    make_link()
    out = each("in", "link")
    slow = start_command("rebuild - in -o {out}")
    slow.type_text(sample_listing.replace("Hello", "Jello"))
    expect slow.wait_for_exit(1s) is none
    write_file("in", concat([sample(), "more"]))
    slow.close_input()
    expect slow.wait_for_exit(1m) == 2
    expect slow.stderr() == "hexed: {out}: it has changed since it was read\n"
    expect read_file_bytes("in") == concat([sample(), "more"])
  })
}

test "whenever another program changes the original, a rebuild in place keeps that" with scenarios {
  changed = each(sample().replace("world", "there"), sample() + [0], sample()[..70].list())
  with_file(sample(), () => {
    write_file("listing", sample_listing.replace("Hello", "Jello"))
    make_link()
    out = each("in", "link")
    var operation = 0, lost_at = List<Int>()
    loop {
      operation += 1
      write_file("in", sample())
      (outcome, some(_)) = sim.pause_at_file_operation(
        operation,
        1m,
        () => run_command("rebuild listing in -o {out}"),
        _ => write_file("in", changed),
      ) else break
      if read_file_bytes("in") != changed {
        expect outcome.exit_code == 0
        lost_at.push(operation)
      }
    }

    // No rename can be made to depend on the old file, so a change just before that one is lost.
    expect operation > 5 and lost_at.size <= 1
  })
}

test "of two rebuilds in place, neither loses the other's edit" with scenarios {
  with_file(sample(), () => {
    write_file("first", sample_listing.replace("Hello", "Jello"))
    write_file("second", sample_listing.replace("world", "there"))
    make_link()
    check_concurrent(
      "rebuild first in -o {each("in", "link")}",
      "rebuild second in -o {each("in", "link")}",
      busy: ["busy"],
    )
  })
}

test "whatever fails, the output is the old file or the new one" with scenarios {
  with_file(sample(), () => {
    write_file("listing", sample_listing.replace("Hello", "Jello"))
    write_file("out", "old")
    check_all_or_nothing("rebuild listing in -o {each("out", "in")}")
  })
}

test "whatever fails, a saved listing is the old one or the new one" with scenarios {
  with_file(sample(), () => {
    write_file("listing", "old")
    check_all_or_nothing("dump in -o listing")
  })
}

test "a private file's listing is private, and so is what's rebuilt from it" with scenarios {
  with_file(sample(), () => {
    set_mode("in", 0o600)
    expect run_command("dump in -o listing") == CommandResult {}
    expect run_command("rebuild listing in -o out") == CommandResult {}
    expect modes() == Map.of_pairs([("in", 0o600), ("listing", 0o600), ("out", 0o600)])
  })
}

// Each way to save a file that's made from "in".
table Save | command: Str {
  whole    | "dump in"
  partial  | "dump in --find world"
  rebuild  | "rebuild listing in"
  piped    | "rebuild - in"
}

fn Save.run(self, out: Str) -> CommandResult {
  run_command("{@command} -o {out}", input: sample_listing)
}

// Runs a test's commands where `Save` has its inputs, and "link" leads to "out", which is missing.
fn with_mode(mode: Int, scene: fn()) {
  with_file(sample(), () => {
    write_file("listing", sample_listing)
    set_mode("in", mode)
    make_link("out")
    scene()
  })
}

// A save makes fewer calls to the disk than this.
const max_calls = 60

fn new_modes() -> List<Int> {
  modes().filter_map((name, mode) => if name is "in" | "listing" { none } else { mode })
}

test "a new output is private just if others can't read its source" with scenarios {
  (mode, expected) =
    each((0o400, 0o600), (0o640, 0o600), (0o773, 0o600), (0o404, 0o644), (0o777, 0o644))
  with_mode(mode, () => {
    expect each(Save.all).run(each("out", "link")) == CommandResult {}
    expect new_modes() == [expected]
  })
}

test "others can't read a private file's new output at any point in the run" with scenarios {
  (save, out) = (each(Save.all), each("out", "link"))
  with_mode(0o600, () => {
    var operation = 0, seen = List<Int>()
    loop {
      operation += 1
      (_, some(now)) =
        sim.pause_at_file_operation(operation, 1m, () => save.run(out), _ => new_modes()) else break
      seen.append(now)
      if read_file_bytes("out") is not none { scenarios.remove_file("out") }
    }

    expect seen.size > 2 and seen.all(mode => mode == 0o600)
  })
}

test "nor if any one call to the disk fails" with scenarios {
  (save, out) = (each(Save.all), each("out", "link"))
  with_mode(0o600, () => {
    for calls_before in 0..max_calls {
      scenarios.main_host().edit_disk(disk => disk.failing_calls = [calls_before])
      outcome = save.run(out)
      scenarios.main_host().edit_disk(disk => disk.failing_calls = [])
      expect new_modes().all(mode => mode == 0o600)
      expect outcome.exit_code == 0 or calls_before < max_calls - 1
      if read_file_bytes("out") is not none { scenarios.remove_file("out") }
    }
  })
}

test "an output that exists keeps its mode, and standard input isn't a named file" with scenarios {
  with_mode(0o600, () => {
    expect run_command("dump - -o out", input: sample()) == CommandResult {}
    expect new_modes() == [0o644]
    expect each(Save.all).run(each("out", "link")) == CommandResult {}
    expect new_modes() == [0o644]
  })
}

test "a program that's patched in place keeps its set-group-ID bit" with scenarios {
  with_mode(0o2755, () => {
    expect run_command("rebuild listing in -o in") == CommandResult {}
    expect modes().get("in") == 0o2755
  })
}

type Mode = Int where 0 <= it <= 0o7777

test "an output that exists keeps all of its mode but set-user-ID" (drawn: Mode) with scenarios {
  set_time_limit(120s)

  mode = drawn | 0o200  // A read-only file isn't replaced.
  with_mode(each(0o600, 0o644), () => {
    write_file("out", "old")
    set_mode("out", mode)
    expect each(Save.all).run(each("out", "link")) == CommandResult {}
    expect new_modes() == [mode & ~0o4000]
  })
}

test "an original that differs only in kept bytes is refused" with scenarios {
  with_file(each(image.replace("old", "new"), image + "!"), () => {
    expect_refused("0 keep until 83\n{image_end}", [wrong_original_report(2)])
  })
}
