// These tests run the real main on a simulated machine.
import crc
import file_details
import sim
import server/scenarios {
  CommandResult, check_all_or_nothing, check_concurrent, read_file, read_file_bytes, run_command,
  start_command, write_file,
}
import ./plain { Pieces, file_of, long_file, plain_checksum, plain_listing }
import ./tests/samples { image, image_end, sample, sample_listing, wrong_original_report }

// Runs a test's commands on a machine where the file "in" has these bytes.
pub fn with_file(file: [u8], scene: fn()) {
  scenarios.run(main, autostart: false, () => {
    write_file("in", file)
    scene()
  })
}

// Returns the file that the listing makes from "in".
pub fn rebuilt(listing: Str) -> List<u8> {
  expect run_command("rebuild - in -o out", input: listing) == CommandResult {}
  read_file_bytes("out") else panic("a rebuild that succeeds saves its output")
}

// Expects these reports, each starting with its line's number, and that the output is left alone.
pub fn expect_refused(listing: Str, reports: [Text]) {
  write_file("listing", listing)
  write_file("out", "old")
  stderr =
    reports.map(report => "hexed: listing:{report}\n").join("") + "hexed: nothing was written\n"
  expect run_command("rebuild listing in -o out") == CommandResult { exit_code: 1, stderr }
  expect read_file("out") == "old"
}

// Makes "link" a symbolic link.
pub fn make_link(target: Path = "in") {
  scenarios.main_host().edit_disk(disk => {
    with Fs, Disk, FileInfo, FileControl = edit disk { file_details.make_symlink(target, "link") }
  })
}

test "dump reports a missing file, and won't overwrite its input" with scenarios {
  with_file("abc", () => {
    expect run_command("dump x")
      == CommandResult { exit_code: 2, stderr: "hexed: x: no such file or folder\n" }
    expect run_command("dump in -o ./in")
      == CommandResult { exit_code: 2, stderr: "hexed: --out would overwrite the input\n" }
    expect read_file("in") == "abc"
  })
}

test "what an editor does to line endings doesn't matter" with scenarios {
  with_file(sample(), () => {
    expect rebuilt("\u{feff}" + sample_listing.replace("\n", "\r\n")) == sample()
    expect rebuilt(sample_listing.replace("\n", " \n\n")) == sample()
    expect rebuilt(sample_listing.trim()) == sample()
  })
}

test "overlapping offsets are refused, even if the rows have the same bytes" with scenarios {
  with_file(sample(), () => {
    first_row = sample_listing.lines()[0]
    expect_refused("{first_row}\n{sample_listing}", [
      "2: offset 00000000 overlaps the rows above, so expected 00000010",
    ])
    expect_refused(sample_listing.replace("00000010", "0000000f"), [
      "2: offset 0000000f overlaps the rows above, so expected 00000010",
    ])
    expect_refused(sample_listing.replace("00000047", "00000046"), [
      "4: offset 00000046 overlaps the rows above, so expected 00000047",
    ])

    // This is refused at once, and not after 16 TB have been written.
    expect_refused(sample_listing.replace("* 3", "* {1 << 40}"), [
      "3: offset 00000040 overlaps the rows above, so expected 100000000010",
    ])
  })
}

test "a listing with a part missing or a line that's wrong is refused" with scenarios {
  with_file(sample(), () => {
    line = sample_listing.lines()
    expect_refused(line[1..].join("\n"), ["1: offset 00000010 leaves a gap, so expected 00000000"])
    expect_refused(sample_listing.replace(" * 3", ""), [
      "3: offset 00000040 leaves a gap, so expected 00000020",
    ])
    expect_refused(line[..3].join("\n"), ["4: the listing stops without its end line"])
    expect_refused("", ["1: the listing stops without its end line"])
    expect_refused(sample_listing + "47 21 |!|", ["5: the listing goes on after its end line"])
    expect_refused(sample_listing.replace("Hello", "Hi"), [
      "1: the digits and the characters have different numbers of bytes",
    ])
    expect_refused(sample_listing.replace("* 3", "* {1 << 55}"), [
      "2: the count is too large for any file",
    ])
    expect_refused("0".repeat(5000), ["1: the line is too long to be part of a listing"])
  })
}

test "a file that isn't the one that was listed is refused" with scenarios {
  other = each(sample().replace("world", "World"), sample()[..70].list(), sample() + [0], [])
  with_file(other, () => { expect_refused(sample_listing, [wrong_original_report(4)]) })
}

test "a listing from an earlier version still rebuilds its own original" with scenarios {
  (words, mislabeled) =
    each(("crc32 24634a1e", "checksum 24634a1e"), ("checksum 0a055fa9", "crc32 0a055fa9"))
  with_file(sample(), () => {
    listing = sample_listing.replace("size 71, checksum 0a055fa9", words)
    expect rebuilt(listing.replace("Hello", "Jello")) == sample().replace("Hello", "Jello")

    expect_refused(listing.replace(words, mislabeled), [wrong_original_report(4)])
    write_file("in", sample().replace("world", "World"))
    expect_refused(listing, [wrong_original_report(4)])
  })
}

// Against version 2, the digits would look like an edit that asks for a 1.
test "another version of a firmware image that ends with its own CRC-32 is refused" with scenarios {
  with_file(concat(["version 1", crc.crc32(0, "version 1").le_bytes()]), () => {
    listing = run_command("dump in").stdout.replace("version 1", "version 2")
    write_file("in", concat(["version 2", crc.crc32(0, "version 2").le_bytes()]))
    expect_refused(listing, [wrong_original_report(2)])
  })
}

// The CRCs that formats put after their data, with the bits of each polynomial reversed.
table Seal   | polynomial: u64       | size: Size {
  zip        | 0xedb8_8320           | 4
  castagnoli | 0x82f6_3b78           | 4
  koopman    | 0xeb31_d82e           | 4
  autosar    | 0xc8df_352f           | 4
  cd_rom     | 0xd801_8001           | 4
  modbus     | 0xa001                | 2
  kermit     | 0x8408                | 2
  xz         | 0xc96c_5795_d787_0f42 | 8
  nvme       | 0x9a6c_9329_ac4b_c9b5 | 8
}

fn sealed(data: [u8], seal: Seal) -> List<u8> {
  concat([data, crc.Crc64.of(seal.polynomial).update_raw(0, data).le_bytes()[..seal.size]])
}

test "no CRC inside a file hides that it isn't the one that was listed" (
  header: List<u8>,
  record: [u8; 12],
  other_record: [u8; 12],
  trailer: List<u8>,
) with scenarios {
  if record == other_record { return }
  seal = each(Seal.all)
  with_file(concat([header, sealed(record, seal), trailer]), () => {
    listing = run_command("dump in").stdout
    write_file("in", concat([header, sealed(other_record, seal), trailer]))
    expect_refused(listing, [wrong_original_report(listing.lines().size)])
  })
}

// A CRC doesn't see the zeros that follow these four bytes.
fn padded_header(zeros: Size) -> List<u8> {
  concat([[0xff; 4], List.filled(zeros, u8(0)), "mode=old;port=80"])
}

test "an original with more padding is refused, though its checksum is the same" with scenarios {
  with_file(padded_header(12), () => {
    listing = run_command("dump in --range 0+1").stdout
    write_file("in", padded_header(28))
    expect run_command("rebuild - in -o in", input: listing).exit_code == 1
    expect read_file_bytes("in") == padded_header(28)
  })
}

test "the end line gives the new file's size, and then the original's" with scenarios {
  with_file("", () => {
    row_lines = """
      00000000  ff ff ff ff 00 00 00 00  00 00 00 00 00 00 00 00  |................|
      00000010  00 00 00 00 00 00 00 00  00 00 00 00 00 00 00 00  |................|
      00000020  6d 6f 64 65 3d 6f 6c 64  3b 70 6f 72 74 3d 38 30  |mode=old;port=80|
      """
    listing = "{row_lines}\n00000030  end, original size 0, checksum 00000000\n"
    expect rebuilt(listing) == padded_header(28)
    expect run_command("dump out").stdout
      == "{row_lines}\n00000030  end, original size 48, checksum f30b8876\n"
    expect_refused(listing.replace("size 0", "size 48"), [wrong_original_report(4)])
  })
}

// The four bytes after `head` cancel it, so the checksum depends on `tail` alone.
fn with_checksum_of_tail(head: [u8], tail: [u8]) -> List<u8> {
  concat([head, (~plain_checksum(head)).le_bytes(), tail])
}

test "an original of another size is refused, whatever its checksum" (
  head: List<u8>,
  other_head: List<u8>,
  tail: List<u8>,
) with scenarios {
  if head.size == other_head.size { return }
  (file, other) = (with_checksum_of_tail(head, tail), with_checksum_of_tail(other_head, tail))
  expect plain_checksum(file) == plain_checksum(other)
  with_file(file, () => {
    listing = run_command("dump in").stdout
    write_file("in", other)
    expect_refused(listing, [wrong_original_report(listing.lines().size)])
  })
}

// Against the new file, the digits would look like an edit that puts the old letter back.
test "a listing that's applied twice doesn't undo its own edit" with scenarios {
  with_file(sample(), () => {
    write_file("listing", sample_listing.replace("Hello", "Jello"))
    expect run_command("rebuild listing in -o in") == CommandResult {}
    expect run_command("rebuild listing in -o in").exit_code == 1
    expect read_file_bytes("in") == sample().replace("Hello", "Jello")
  })
}

test "rebuild may replace the original, but not the listing" with scenarios {
  with_file(sample(), () => {
    write_file("listing", sample_listing.replace("Hello", "Jello"))
    expect run_command("rebuild listing in -o listing")
      == CommandResult { exit_code: 2, stderr: "hexed: --out would overwrite the input\n" }
    expect run_command("rebuild listing in -o in") == CommandResult {}
    expect read_file_bytes("in") == sample().replace("Hello", "Jello")
  })
}

fn set_mode(path: Path, mode: Int) {
  scenarios.main_host().edit_disk(disk => {
    with Fs, Disk, FileInfo, FileControl = edit disk { file_details.chmod(path, mode) }
  })
}

// The mode of each regular file, including hidden ones.
fn modes() -> Map<Text, Int> {
  var found = Map<Text, Int>()
  scenarios.main_host().edit_disk(disk => {
    with Fs, Disk, FileInfo, FileControl = edit disk {
      for name in Fs.files.keys() {
        if name.starts_with("\0") { continue }  // The fake keeps removed files under such keys.
        if file_details.metadata("./{name}", false) is some(file) and file.kind is :file {
          found[name] = file.mode
        }
      }
    }
  })

  found
}

test "a rebuild doesn't replace an original that has changed since it began" with scenarios {
  with_file(sample(), () => {
    make_link()
    out = each("in", "link")
    slow = start_command("rebuild - in -o {out}")
    slow.type_text(sample_listing.replace("Hello", "Jello"))
    expect slow.wait_for_exit(1s) is none
    write_file("in", concat([sample(), "more"]))
    slow.close_input()
    expect slow.wait_for_exit(1m) == 2
    expect slow.stderr() == "hexed: {out}: it has changed since it was read\n"
    expect read_file_bytes("in") == concat([sample(), "more"])
  })
}

test "whenever another program changes the original, a rebuild in place keeps that" with scenarios {
  changed = each(sample().replace("world", "there"), sample() + [0], sample()[..70].list())
  with_file(sample(), () => {
    write_file("listing", sample_listing.replace("Hello", "Jello"))
    make_link()
    out = each("in", "link")
    var operation = 0, lost_at = List<Int>()
    loop {
      operation += 1
      write_file("in", sample())
      (outcome, some(_)) = sim.pause_at_file_operation(
        operation,
        1m,
        () => run_command("rebuild listing in -o {out}"),
        _ => write_file("in", changed),
      ) else break
      if read_file_bytes("in") != changed {
        expect outcome.exit_code == 0
        lost_at.push(operation)
      }
    }

    // No rename can be made to depend on the old file, so a change just before that one is lost.
    expect operation > 5 and lost_at.size <= 1
  })
}

test "of two rebuilds in place, neither loses the other's edit" with scenarios {
  with_file(sample(), () => {
    write_file("first", sample_listing.replace("Hello", "Jello"))
    write_file("second", sample_listing.replace("world", "there"))
    make_link()
    check_concurrent(
      "rebuild first in -o {each("in", "link")}",
      "rebuild second in -o {each("in", "link")}",
      busy: ["busy"],
    )
  })
}

test "whatever fails, the output is the old file or the new one" with scenarios {
  with_file(sample(), () => {
    write_file("listing", sample_listing.replace("Hello", "Jello"))
    write_file("out", "old")
    check_all_or_nothing("rebuild listing in -o {each("out", "in")}")
  })
}

test "whatever fails, a saved listing is the old one or the new one" with scenarios {
  with_file(sample(), () => {
    write_file("listing", "old")
    check_all_or_nothing("dump in -o listing")
  })
}

test "a private file's listing is private, and so is what's rebuilt from it" with scenarios {
  with_file(sample(), () => {
    set_mode("in", 0o600)
    expect run_command("dump in -o listing") == CommandResult {}
    expect run_command("rebuild listing in -o out") == CommandResult {}
    expect modes() == Map.of_pairs([("in", 0o600), ("listing", 0o600), ("out", 0o600)])
  })
}

// Each way to save a file that's made from "in".
table Save | command: Str {
  whole    | "dump in"
  partial  | "dump in --find world"
  rebuild  | "rebuild listing in"
  piped    | "rebuild - in"
}

fn Save.run(self, out: Str) -> CommandResult {
  run_command("{@command} -o {out}", input: sample_listing)
}

// Runs a test's commands where `Save` has its inputs, and "link" leads to "out", which is missing.
fn with_mode(mode: Int, scene: fn()) {
  with_file(sample(), () => {
    write_file("listing", sample_listing)
    set_mode("in", mode)
    make_link("out")
    scene()
  })
}

// A save makes fewer calls to the disk than this.
const max_calls = 60

fn new_modes() -> List<Int> {
  modes().filter_map((name, mode) => if name is "in" | "listing" { none } else { mode })
}

test "a new output is private just if others can't read its source" with scenarios {
  (mode, expected) =
    each((0o400, 0o600), (0o640, 0o600), (0o773, 0o600), (0o404, 0o644), (0o777, 0o644))
  with_mode(mode, () => {
    expect each(Save.all).run(each("out", "link")) == CommandResult {}
    expect new_modes() == [expected]
  })
}

test "others can't read a private file's new output at any point in the run" with scenarios {
  (save, out) = (each(Save.all), each("out", "link"))
  with_mode(0o600, () => {
    var operation = 0, seen = List<Int>()
    loop {
      operation += 1
      (_, some(now)) =
        sim.pause_at_file_operation(operation, 1m, () => save.run(out), _ => new_modes()) else break
      seen.append(now)
      if read_file_bytes("out") is not none { scenarios.remove_file("out") }
    }

    expect seen.size > 2 and seen.all(mode => mode == 0o600)
  })
}

test "nor if any one call to the disk fails" with scenarios {
  (save, out) = (each(Save.all), each("out", "link"))
  with_mode(0o600, () => {
    for calls_before in 0..max_calls {
      scenarios.main_host().edit_disk(disk => disk.failing_calls = [calls_before])
      outcome = save.run(out)
      scenarios.main_host().edit_disk(disk => disk.failing_calls = [])
      expect new_modes().all(mode => mode == 0o600)
      expect outcome.exit_code == 0 or calls_before < max_calls - 1
      if read_file_bytes("out") is not none { scenarios.remove_file("out") }
    }
  })
}

test "an output that exists keeps its mode, and standard input isn't a named file" with scenarios {
  with_mode(0o600, () => {
    expect run_command("dump - -o out", input: sample()) == CommandResult {}
    expect new_modes() == [0o644]
    expect each(Save.all).run(each("out", "link")) == CommandResult {}
    expect new_modes() == [0o644]
  })
}

test "a program that's patched in place keeps its set-group-ID bit" with scenarios {
  with_mode(0o2755, () => {
    expect run_command("rebuild listing in -o in") == CommandResult {}
    expect modes().get("in") == 0o2755
  })
}

type Mode = Int where 0 <= it <= 0o7777

test "an output that exists keeps all of its mode but set-user-ID" (drawn: Mode) with scenarios {
  set_time_limit(120s)

  mode = drawn | 0o200  // A read-only file isn't replaced.
  with_mode(each(0o600, 0o644), () => {
    write_file("out", "old")
    set_mode("out", mode)
    expect each(Save.all).run(each("out", "link")) == CommandResult {}
    expect new_modes() == [mode & ~0o4000]
  })
}

test "a line may have 4,096 bytes with its ending, and only the first a byte-order mark"
    with scenarios {
  with_file(sample(), () => {
    too_long = "the line is too long to be part of a listing"
    expect rebuilt(" ".repeat(4095) + "\n" + sample_listing + " ".repeat(4096)) == sample()
    expect_refused(" ".repeat(4096) + "\n" + sample_listing, ["1: {too_long}"])
    expect_refused(sample_listing + " ".repeat(4097), ["5: {too_long}"])
    expect_refused("\n\u{feff}{sample_listing}", ["2: expected an offset in hexadecimal"])
  })
}

test "rows among keep lines are edited, and may follow the last one" with scenarios {
  with_file(image, () => {
    write_file(
      "edited.hex",
      """
        00000000  keep until 00000020
        00000020  2b 2d 2d 2d 2d 2d 2d 2d  2d 2d 2d 2d 2d 2d 2d 2d  |----------------|
        00000030  keep until 00000050
        00000050  73 65 74 20 68 6f 73 74  3d 6f 6c 64 2e 65 78 61  |set host=new.exa|
        00000060  keep until 00000083
        00000083  21 0a                                             |!.|
        00000085  end, original size 131, checksum 7c285621

        """,
    )
    out = each("new", "in")
    expect run_command("rebuild edited.hex in -o {out}") == CommandResult {}
    expect run_command("dump {out}").stdout == """
      00000000  42 4f 4f 54 20 76 31 2e  30 20 72 65 61 64 79 0a  |BOOT v1.0 ready.|
      00000010  2d 2d 2d 2d 2d 2d 2d 2d  2d 2d 2d 2d 2d 2d 2d 2d  |----------------|
      00000020  2b 2d 2d 2d 2d 2d 2d 2d  2d 2d 2d 2d 2d 2d 2d 2d  |+---------------|
      00000030  2d 2d 2d 2d 2d 2d 2d 2d  2d 2d 2d 2d 2d 2d 2d 2d  |----------------| * 2
      00000050  73 65 74 20 68 6f 73 74  3d 6e 65 77 2e 65 78 61  |set host=new.exa|
      00000060  6d 70 6c 65 2e 6f 72 67  20 70 6f 72 74 3d 38 30  |mple.org port=80|
      00000070  66 69 6c 6c 65 72 20 72  6f 77 20 68 65 72 65 0a  |filler row here.|
      00000080  65 6e 64 21 0a                                    |end!.|
      00000085  end, original size 133, checksum 48ef84c9

      """
  })
}

test "a keep line may have any offsets, and the last may shorten the file" with scenarios {
  with_file(image, () => {
    expect rebuilt("0 keep until 1\r\n1\tkeep  until\t6\n6 32 |1|\n7 keep until 83\n{image_end}")
      == image.replace("v1", "v2").bytes
    expect rebuilt("0 keep until 7A\n7a end, original size 131, checksum 7c285621")
      == image.bytes[..0x7a]
  })
}

test "a keep line copies more than one read or one block" with scenarios {
  file = long_file()
  with_file(file, () => {
    end_line = plain_listing(file).lines().last() else panic("a listing has an end line")
    expect rebuilt("0 keep until 3\n3 21 |.|\n4 keep until 30d43\n{end_line}")
      == concat([file[..3], "!", file[4..]])
  })
}

test "a keep line has to start and stop where its neighbors do" with scenarios {
  with_file(image, () => {
    fold = "00000020  2d 2d 2d 2d 2d 2d 2d 2d  2d 2d 2d 2d 2d 2d 2d 2d  |----------------| * 2\n"
    (first, last) = ("00000000  keep until 00000020\n", "00000040  keep until 00000083\n")
    expect rebuilt(first + fold + last + image_end) == image.bytes
    expect_refused(first + fold.replace("* 2", "* 3") + last + image_end, [
      "3: offset 00000040 overlaps the rows above, so expected 00000050",
    ])
    expect_refused(first.replace("20", "21") + fold + last + image_end, [
      "2: offset 00000020 overlaps the rows above, so expected 00000021",
    ])
    expect_refused(first + first + fold + last + image_end, [
      "2: offset 00000000 overlaps the rows above, so expected 00000020",
    ])
    expect_refused(fold + last + image_end, [
      "1: offset 00000020 leaves a gap, so expected 00000000",
    ])
    expect_refused(first + last + image_end, [
      "2: offset 00000040 leaves a gap, so expected 00000020",
    ])
    expect_refused(first + fold + image_end, [
      "3: offset 00000083 leaves a gap, so expected 00000040",
    ])
    expect_refused(first + fold + last, ["4: the listing stops without its end line"])
    expect_refused(first + "20 keep until 20\n" + fold + last + image_end, [
      "2: a keep line's second offset has to be above its first",
    ])
  })
}

test "a keep line that goes beyond the original is refused" with scenarios {
  with_file(image, () => {
    expect_refused(
      """
        00000000  42 4f 4f 54 20 76 31 2e  30 20 72 65 61 64 79 0a  |BOOT v1.0 ready.|
        00000010  keep until 00000084
        00000084  end, original size 131, checksum 7c285621
        """,
      ["2: keeping until 00000084 goes past the end of in"],
    )

    // This is refused at once, and not after a terabyte has been written.
    expect_refused("0 21 |!| * {1 << 40}\n10000000000 keep until 10000000001", [
      "2: keeping until 10000000001 goes past the end of in",
    ])
  })
}

test "an original that differs only in kept bytes is refused" with scenarios {
  with_file(each(image.replace("old", "new"), image + "!"), () => {
    expect_refused("0 keep until 83\n{image_end}", [wrong_original_report(2)])
  })
}

test "a row after a keep line is compared with the bytes at its own offset" with scenarios {
  with_file(image, () => {
    expect_refused(
      "0 41 |C|\n1 keep until 80\n80 41 |e|\n81 41 |C|\n82 keep until 83\n{image_end}",
      [
        "1: in row 00000000, byte 00000000 has the digits 41, but the character 'C', which is 43",
        "4: in row 00000081, byte 00000081 has the digits 41, but the character 'C', which is 43",
      ],
    )
  })
}

test "comments may come before, among and after the lines of a partial listing" with scenarios {
  with_file(image, () => {
    write_file(
      "edited.hex",
      """
        # Move to the new server.
        #
        00000000  keep until 00000050  # the header
        00000050  73 65 74 20 68 6f 73 74  3d 6f 6c 64 2e 65 78 61  |set host=new.exa|  # was old
          \t# 00000050  73 65 74 20 68 6f 73 74  3d 6f 6c 64 2e 65 78 61  |set host=old.exa|
        00000060  keep until 00000083#the rest
        00000083  end, original size 131, checksum 7c285621 # version 1.0
        # Checked on the bench.

        """,
    )
    expect run_command("rebuild edited.hex in -o new") == CommandResult {}
    expect read_file("new") == image.replace("old", "new")
    expect run_command("dump new").stdout
      .ends_with("00000083  end, original size 131, checksum f08fb931\n")
  })
}

test "a comment may hold any text, even a copy of the old row" with scenarios {
  with_file(image, () => {
    listing = """
      \u{feff}# Révision 2\t→ bannière
      00000000  42 4f 4f 54 20 76 32 2e  30 20 72 65 61 64 79 0a  |BOOT v1.0 ready.|# was 00000000  42 4f 4f 54 20 76 31 2e  30 20 72 65 61 64 79 0a  |BOOT v1.0 ready.|
      00000010  2d 2d 2d 2d 2d 2d 2d 2d  2d 2d 2d 2d 2d 2d 2d 2d  |=---------------| * 2#5 on the list
      00000030  2d 2d 2d 2d 2d 2d 2d 2d  2d 2d 2d 2d 2d 2d 2d 2d  |----------------| * 2 # flags A|B * 3
      00000050  73 65 74 20 68 6f 73 74  3d 6f 6c 64 2e 65 78 61  |set host=old.exa| # * 2
      00000060  6d 70 6c 65 2e 6f 72 67  20 70 6f 72 74 3d 38 30  |mple.org port=80| ## port
      00000070  66 69 6c 6c 65 72 20 72  6f 77 20 68 65 72 65 0a  |filler row here.|
      00000080  65 6e 64                                          |end| #
      00000083  end, original size 131, checksum 7c285621#1
      """
    expect rebuilt(listing.replace("\n", "\r\n"))
      == concat(["BOOT v2.0 ready\n", "={"-".repeat(15)}".repeat(2), image[0x30..]])
    expect run_command("dump out").stdout
      .ends_with("00000083  end, original size 131, checksum 8ae9a4f4\n")
  })
}

test "line numbers count comments, and a row that's commented out leaves a gap" with scenarios {
  with_file(image, () => {
    row = "00000050  73 65 74 20 68 6f 73 74  3d 6f 6c 64 2e 65 78 61  |set host=old.exa|"
    (first, last) = ("00000000  keep until 00000050\n", "00000060  keep until 00000083\n")
    mistyped = row.replace("3d 6f", "3d 78").replace("old", "new")
    expect_refused(
      "# Two notes,\n# and then a mistake.\n{first}{mistyped}  # was old\n{last}{image_end}",
      ["4: in row 00000050, byte 00000059 has the digits 78, but the character 'n', which is 6e"],
    )
    expect_refused("{first}# {row}\n{last}{image_end}", [
      "3: offset 00000060 leaves a gap, so expected 00000050",
    ])
    expect_refused("{first}{row}\n{last}# {image_end}", [
      "5: the listing stops without its end line",
    ])
  })
}

test "the limit for a line includes its comment" with scenarios {
  with_file(image, () => {
    keep = "00000000  keep until 00000083"
    too_long = "the line is too long to be part of a listing"
    expect rebuilt("{keep}\n{"# ".pad_end(4095, 'x')}\n{image_end}") == image.bytes
    expect rebuilt("{"{keep} # ".pad_end(4095, 'x')}\n{image_end}") == image.bytes
    expect_refused("{keep}\n{"# ".pad_end(each(4096, 5000), 'x')}\n{image_end}", ["2: {too_long}"])
    expect_refused("{"{keep} # ".pad_end(4096, 'x')}\n{image_end}", ["1: {too_long}"])
  })
}

// A comment on one of a listing's lines, or else on a new line above it.
data Comment { line: u8, is_above: Bool, is_spaced: Bool, text: List<u8> }
type Comments = List<Comment> where it.size <= 6

test "generated comments never change the file" (pieces: Pieces, comments: Comments)
    with scenarios {
  file = concat(["#|# * 2|#| #|", file_of(pieces)])
  var all_lines = plain_listing(file).split('\n').map(line => copy line.bytes)
  for comment in comments {
    at = comment.line % all_lines.size
    if comment.is_above { all_lines.insert(at, []) }
    all_lines[at].extend(if comment.is_spaced { " \t#" } else { "#" })
    all_lines[at].extend(comment.text.first_items(600).replace("\n", "|"))
  }

  with_file(file, () => {
    listing = all_lines.join("\n".bytes)
    write_file("listing", listing)
    expect run_command("rebuild {each("listing", "-")} in -o out", input: listing)
      == CommandResult {}
    expect read_file_bytes("out") == file
  })
}
