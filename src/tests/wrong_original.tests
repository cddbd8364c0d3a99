// A listing is only applied to the file that it was made from.
import crc
import server/scenarios { CommandResult, read_file_bytes, run_command, write_file }
import ../main { expect_refused, rebuilt, with_file }
import ../plain { plain_checksum }
import ./samples { image, image_end, sample, sample_listing, wrong_original_report }

test "a file that isn't the one that was listed is refused" with scenarios {
  other = each(sample().replace("world", "World"), sample()[..70].list(), sample() + [0], [])
  with_file(other, () => { expect_refused(sample_listing, [wrong_original_report(4)]) })
}

test "an original that differs only in kept bytes is refused" with scenarios {
  with_file(each(image.replace("old", "new"), image + "!"), () => {
    expect_refused("0 keep until 83\n{image_end}", [wrong_original_report(2)])
  })
}

// Against the new file, the digits would look like an edit that puts the old letter back.
test "a listing that's applied twice doesn't undo its own edit" with scenarios {
  with_file(sample(), () => {
    write_file("listing", sample_listing.replace("Hello", "Jello"))
    expect run_command("rebuild listing in -o in") == CommandResult {}
    expect run_command("rebuild listing in -o in").exit_code == 1
    expect read_file_bytes("in") == sample().replace("Hello", "Jello")
  })
}

test "a listing from an earlier version still rebuilds its own original" with scenarios {
  (words, mislabeled) =
    each(("crc32 24634a1e", "checksum 24634a1e"), ("checksum 0a055fa9", "crc32 0a055fa9"))
  with_file(sample(), () => {
    listing = sample_listing.replace("size 71, checksum 0a055fa9", words)
    expect rebuilt(listing.replace("Hello", "Jello")) == sample().replace("Hello", "Jello")

    expect_refused(listing.replace(words, mislabeled), [wrong_original_report(4)])
    write_file("in", sample().replace("world", "World"))
    expect_refused(listing, [wrong_original_report(4)])
  })
}

// Against version 2, the digits would look like an edit that asks for a 1.
test "another version of a firmware image that ends with its own CRC-32 is refused" with scenarios {
  with_file(concat(["version 1", crc.crc32(0, "version 1").le_bytes()]), () => {
    listing = run_command("dump in").stdout.replace("version 1", "version 2")
    write_file("in", concat(["version 2", crc.crc32(0, "version 2").le_bytes()]))
    expect_refused(listing, [wrong_original_report(2)])
  })
}

// The CRCs that formats put after their data, with the bits of each polynomial reversed.
table Seal   | polynomial: u64       | size: Size {
  zip        | 0xedb8_8320           | 4
  castagnoli | 0x82f6_3b78           | 4
  koopman    | 0xeb31_d82e           | 4
  autosar    | 0xc8df_352f           | 4
  cd_rom     | 0xd801_8001           | 4
  modbus     | 0xa001                | 2
  kermit     | 0x8408                | 2
  xz         | 0xc96c_5795_d787_0f42 | 8
  nvme       | 0x9a6c_9329_ac4b_c9b5 | 8
}

fn sealed(data: [u8], seal: Seal) -> List<u8> {
  concat([data, crc.Crc64.of(seal.polynomial).update_raw(0, data).le_bytes()[..seal.size]])
}

test "no CRC inside a file hides that it isn't the one that was listed" (
  header: List<u8>,
  record: [u8; 12],
  other_record: [u8; 12],
  trailer: List<u8>,
) with scenarios {
  if record == other_record { return }
  seal = each(Seal.all)
  with_file(concat([header, sealed(record, seal), trailer]), () => {
    listing = run_command("dump in").stdout
    write_file("in", concat([header, sealed(other_record, seal), trailer]))
    expect_refused(listing, [wrong_original_report(listing.lines().size)])
  })
}

// A CRC doesn't see the zeros that follow these four bytes.
fn padded_header(zeros: Size) -> List<u8> {
  concat([[0xff; 4], List.filled(zeros, u8(0)), "mode=old;port=80"])
}

test "an original with more padding is refused, though its checksum is the same" with scenarios {
  with_file(padded_header(12), () => {
    listing = run_command("dump in --range 0+1").stdout
    write_file("in", padded_header(28))
    expect run_command("rebuild - in -o in", input: listing).exit_code == 1
    expect read_file_bytes("in") == padded_header(28)
  })
}

test "the end line gives the new file's size, and then the original's" with scenarios {
  with_file("", () => {
    row_lines = """
      00000000  ff ff ff ff 00 00 00 00  00 00 00 00 00 00 00 00  |................|
      00000010  00 00 00 00 00 00 00 00  00 00 00 00 00 00 00 00  |................|
      00000020  6d 6f 64 65 3d 6f 6c 64  3b 70 6f 72 74 3d 38 30  |mode=old;port=80|
      """
    listing = "{row_lines}\n00000030  end, original size 0, checksum 00000000\n"
    expect rebuilt(listing) == padded_header(28)
    expect run_command("dump out").stdout
      == "{row_lines}\n00000030  end, original size 48, checksum f30b8876\n"
    expect_refused(listing.replace("size 0", "size 48"), [wrong_original_report(4)])
  })
}

// The four bytes after `head` cancel it, so the checksum depends on `tail` alone.
fn with_checksum_of_tail(head: [u8], tail: [u8]) -> List<u8> {
  concat([head, (~plain_checksum(head)).le_bytes(), tail])
}

test "an original of another size is refused, whatever its checksum" (
  head: List<u8>,
  other_head: List<u8>,
  tail: List<u8>,
) with scenarios {
  if head.size == other_head.size { return }
  (file, other) = (with_checksum_of_tail(head, tail), with_checksum_of_tail(other_head, tail))
  expect plain_checksum(file) == plain_checksum(other)
  with_file(file, () => {
    listing = run_command("dump in").stdout
    write_file("in", other)
    expect_refused(listing, [wrong_original_report(listing.lines().size)])
  })
}
