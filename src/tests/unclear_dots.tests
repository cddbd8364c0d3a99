// A dot that may have been typed over an unprintable byte.
import server/scenarios { read_file_bytes, run_command }
import ../main { expect_refused, rebuilt, with_file }
import ../plain { plain_character, plain_listing }
import ./samples { wrong_original_report }

const host_listing = """
  00000000  68 6f 73 74 3d 61 00 00  00 00 00 00 00 00 00 00  |host=a..........|
  00000010  end, original size 16, checksum eab84b3d

  """

fn unclear_dot_report(line_number: Int, row: Int, byte: Int) -> Text {
  "{line_number}: in row {row.hex(8)}, byte {byte.hex(8)} has a dot that may have been typed: set "
    + "its digits to 2e for a real dot, or keep its 00 by typing the next byte's digits too"
}

test "a dot that's typed over a zero, in the middle of a name, isn't lost" with scenarios {
  with_file(concat(["host=a", [0; 10]]), () => {
    outcome = run_command("rebuild - in -o out", input: host_listing.replace("a......", "ab.c.io"))
    expect outcome.exit_code == 1 and outcome.stderr.contains("byte 00000007")
    expect read_file_bytes("out") is none
  })
}

test "a row's first unclear dot is reported, with both ways out" with scenarios {
  with_file(concat(["host=a", [0; 10]]), () => {
    typed = host_listing.replace("a......", "ab.c.io")
    expect_refused(typed, [unclear_dot_report(1, 0, 7)])
    expect_refused(typed.replace("61 00 00", "61 00 2e"), [unclear_dot_report(1, 0, 9)])
    expect rebuilt(typed.replace("61 00 00  00 00", "61 00 2e  00 2e"))
      == concat(["host=ab.c.io", [0; 4]])
    expect rebuilt(typed.replace("61 00 00  00 00 00", "61 00 00  63 00 69"))
      == concat(["host=ab\0c\0io", [0; 4]])
    expect_refused(host_listing.replace("size 16", "size 10"), [wrong_original_report(2)])
  })
}

test "a dot that starts a row is unclear, whatever is above it" with scenarios {
  with_file(concat(["server=primary-a", [0; 16]]), () => {
    expect_refused(
      """
        00000000  keep until 00000010
        00000010  00 00 00 00 00 00 00 00  00 00 00 00 00 00 00 00  |.io.............|
        00000020  end, original size 32, checksum 1efdfd49
        """,
      [unclear_dot_report(2, 0x10, 0x10)],
    )
  })
}

test "each row with an unclear dot is reported, but only once if it disagrees too" with scenarios {
  with_file([0; 9], () => {
    end_line = plain_listing([0; 9]).lines()[1]
    expect_refused("0 00 00 |.a| * 2\n4 00 00 41 |.aB|\n7 00 00 |.a|\n{end_line}", [
      unclear_dot_report(1, 0, 0),
      "2: in row 00000004, byte 00000006 has the digits 41, but the character 'B', which is 42",
      unclear_dot_report(3, 7, 7),
    ])
  })
}

test "dots are clear after digits, in UTF-16 and in a run" with scenarios {
  file = concat(["host=a", [0; 10], "key", [0; 13], "H\0i\0 \0t\0h\0e\0r\0e\0", [0; 16]])
  with_file(file, () => {
    _ = rebuilt("""
      00000000  68 6f 73 74 3d 61 00 2e  00 2e 00 00 00 00 00 00  |host=ab.c.io....|
      00000010  6b 65 79 00 76 00 00 00  00 00 00 00 00 00 00 00  |key.val.........|
      00000020  48 00 69 00 20 00 74 00  68 00 65 00 72 00 65 00  |H.o. .w.h.e.r.e.|
      00000030  00 00 00 00 00 00 00 00  00 00 00 00 00 00 00 00  |....name........|
      00000040  end, original size 64, checksum c2342c3c
      """)
    expect run_command("dump out").stdout == """
      00000000  68 6f 73 74 3d 61 62 2e  63 2e 69 6f 00 00 00 00  |host=ab.c.io....|
      00000010  6b 65 79 00 76 61 6c 00  00 00 00 00 00 00 00 00  |key.val.........|
      00000020  48 00 6f 00 20 00 77 00  68 00 65 00 72 00 65 00  |H.o. .w.h.e.r.e.|
      00000030  00 00 00 00 6e 61 6d 65  00 00 00 00 00 00 00 00  |....name........|
      00000040  end, original size 64, checksum d02c43b9

      """
  })
}

// Words with a dot between each two, as in a host name or a version.
type Word = Int where 1 <= it <= 3
type Words = List<Word> where 1 <= it.size <= 4

test "text that's typed over padding is either all in the file, or refused" (
  words: Words,
  start: u8,
) with scenarios {
  text = each("", ".") + words.map(size => "w".repeat(size)).join(".")
  (padding, at) = (each(u8(0), 0xff), start % (17 - text.size))
  file = concat(["x".repeat(at), List.filled(48 - at, padding)])
  typed = concat([file[..at], text, file[at + text.size..]])
  with_file(file, () => {
    listing = run_command("dump in").stdout.replace(
      "|{file[..16].map(plain_character).utf8_lossy()}|",
      "|{typed[..16].map(plain_character).utf8_lossy()}|",
    )
    outcome = run_command("rebuild - in -o out", input: listing)
    expect outcome.exit_code == if text.has('.') { 1 } else { 0 }
    if read_file_bytes("out") is some(out) { expect out[..16] == typed[..16] }
  })
}
